# Measurements and limits

[README.md](README.md) gives the planner's rules, and explains the words used here. This page says how well the planner does where those rules leave it room. The quicker search is the one for more than 12 jobs to a paper and finish. "At 8 to a sheet" means that a sheet has 8 positions.

## What the quicker search costs

These figures are for ample stock, before rounding, where one day suits all the jobs of a finish. On random lists of 13 it averages 1.1% above the best cost at 4 to a sheet and 2.4% at 8, and the worst list that was seen cost 10% more. Random lists of 1,000, at 4 or 8 to a sheet, come within 0.6%. On any list, it's at most one run above the best for each 256 jobs of a finish or part of 256, where that run prints the largest job from one position. None of this is promised for short stock.

Where no one day suits them all, the plan isn't the best possible either. On 2,000 drawn lists of 13 at 8 to a sheet, with artwork ready three to eight weeks early, it averaged 2.3% above the best, and the worst cost 12% more. On 2,000 with three new titles and ten reprints, those figures were 3.6% and 17%.

## Against planning by hand

By hand, you'd take the earliest deadline, plan together every cover that may be printed that day, and repeat with the rest.

These seasons were drawn with ample stock, 500 to 10,000 copies of each cover, and artwork ready three to eight weeks before each deadline. There are 8 to a sheet at 215.00 for a thousand, and a setup costs 180.00 and spoils 250 sheets. By hand, each day's covers were planned by this program as it was before it knew of dates.

| Covers | Due over | Finishes | Seasons | Saved in all | Seasons that were cheaper | Dearer |
|-:|-:|-:|-:|-:|-:|-:|
| 20 | 180 days | 1 | 200 | 2.3% | 157 | 0 |
| 60 | 180 days | 1 | 200 | 1.4% | 195 | 0 |
| 60 | 180 days | 3 | 200 | 4.7% | 200 | 0 |
| 200 | 365 days | 1 | 100 | 1.8% | 100 | 0 |
| 500 | 365 days | 1 | 50 | 1.5% | 50 | 0 |
| 2,000 | 365 days | 1 | 10 | 0.6% | 10 | 0 |
| 10,000 | 365 days | 1 | 10 | 0.3% | 10 | 0 |

The longest lists save the least, since each day already has enough covers to fill its sheets well. Each finish chooses its own days, so with several finishes the days that they'd share by hand can now and then be luckier.

The next seasons have ten new titles, due weekly and ready three days before, and 70 reprints that may print on any day up to the last of those. By hand, each new title in turn gets the seven remaining reprints that are nearest in size. The floor is ten runs with no surplus at all, which no plan can beat and few lists allow.

| Copies | Seasons | Saved in all | Worst against by hand | Above the floor in all | Worst against the floor |
|-:|-:|-:|-:|-:|-:|
| 200 to 1,500 | 1,000 | 2.0% | the same | 5% | 18% more |
| 500 to 3,000 | 1,000 | 2.6% | the same | 7% | 24% more |
| 500 to 10,000 | 1,000 | 5.1% | 0.04% less | 10% | 18% more |

## More paper can print fewer covers

With the quicker search and short stock, more paper now and then prints fewer covers. Drawn lists were planned at every 50 sheets from 70% to 100% of what they use with ample stock. Fifty more sheets printed fewer covers in 0.05% of those steps for lists of 13 to 40 with no first days, 0.2% for dated seasons of 60, and 0.4% for seasons of 80 with reprints. Of 200 lists of each kind, 13, 61 and 54 had such a step somewhere, and the most that was lost was two covers.

Buying just the sheets that a short plan used printed fewer in 2% of the tries with no first days, 7% with dated seasons, and none with reprints. In a list of any length, more paper can also bring a very large cover into the queue, where it holds up the less urgent.

## Time

An order of 10,000 covers at 8 to a sheet usually takes under a second. If nearly every finish has about 12 covers it takes two, or three when paper is short. With dates over a year they also take under a second. On 20 papers that all run short, either kind takes up to five.

Up to 500 covers on a paper usually take under half a second. The slowest that were found, where the stock runs out among large covers and hundreds of small ones follow, take about a second for each such paper, two with dates, or six or seven at 32 to a sheet.

With ample stock, 100,000 covers over a year take one to three seconds. Time grows with the square of the number of papers: 10,000 take a second. It also grows with a finish's days times its covers that can wait: 12,500 days and 87,500 reprints take half a minute.

## Memory

With ample stock, 10,000 covers take about 100 MB at most, and 100,000 take 200 to 600 MB.

With short stock, memory and time grow with the square of the finishes and days on one paper, and most of all if the setup spoils no sheets. Then 10,000 covers usually take under 150 MB, and the most that was seen is 1.4 GB, with 5,000 finishes and no spoiled sheets. In four finishes over a year, with no spoiled sheets, 25,000 take 1.8 GB and four seconds, and 100,000 take 8 GB and 25 seconds, or 1.1 GB and two seconds if 250 are spoiled. So for short stock, the limit in 2 GB is about 25,000 such covers on a paper.
