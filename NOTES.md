# Notes

## Rules that must always hold
1. Every accepted job gets at least its ordered quantity plus its spoilage allowance, from positions that fit on the sheet.
2. Jobs share a sheet only when their paper and finish match.
3. A run's charges add up to its cost, to the cent.
4. No title pays more than it would alone.
5. A plan never uses more of a paper than is in stock.
6. No job is lost, printed twice, split between runs or printed in part: each is whole in one run, or is postponed.
7. A job waits only when its paper has run out, and never while a less urgent job gets that paper, unless its artwork is late or the whole stock couldn't print it. The paper has run out when what's left couldn't print the next job, either alone or by adding it to a run on a day that suits them all. Every less urgent job on that paper then waits too, even a small one that would fit.
8. A stock that covers the sheets of a paper's plan with ample stock postpones nothing on that paper, and costs no more than that plan. That also holds for the jobs that remain once those that the whole stock couldn't print are set aside. README.md says what's ample.
9. The least urgent job on a paper, if it waits, changes nothing for the others: they get the runs and charges that they get without it, and the same ones wait. README.md gives the limit, of 500 other jobs.
10. Every run has a day on which each of its jobs may be printed: no later than its deadline, no earlier than its `ready`, and at most `days_early` before its deadline.
11. A job whose artwork is ready after its deadline is never printed, and changes nothing for the others. Rules 8 and 9 hold once such jobs are set aside.
12. Marking a cover as riding along changes only who pays. The runs, their positions and costs, each title's cost alone and the postponed covers stay the same.
13. A title that rides along pays only for its own paper, unless every title on its run that doesn't ride along already pays its whole cost alone.
14. With ample stock, no two runs would be cheaper as one, before rounding. README.md gives the limit, of 500 jobs on a paper.
15. The price of a setup never makes a cover wait: none waits that would be printed if setups cost nothing and spoiled the same sheets. The limit is the same.

## Other rules
- Of the plans that are found, the one that prints the most jobs is chosen, then the cheapest, and then the one that takes the least paper. Within one search, groupings tie if they cost the same before rounding. The grouping for free setups only counts if it prints more jobs, and is then used whatever it costs.
- If the quicker search leaves paper over, the next job gets a run of its own if that fits, even where joining a run would be cheaper. Otherwise it joins the run that it lengthens least, before it's postponed.
- If two titles' shares lose the same by rounding down, the more urgent pays the odd cent.
- A title's cost alone ignores the stock. A postponed job shows its cost alone, but is charged nothing and is left out of the totals.
- Runs, the titles in a run, and postponed jobs are listed by deadline.
- A first day that would fall before 0000-01-01, the earliest date, is that date.
- `Run.of` prints and charges a job twice if it's passed twice.
- Names are compared exactly, so "Gloss" and "gloss" don't share a sheet.
- A `ready` or a `days_early` that's null counts as left out. A null `rides_along` or `spoilage` is refused.
- An order is refused whole if it has a repeated title or paper, a job on an unlisted paper, a blank name, an unknown field, a quantity or positions below 1, a negative number, a price with a part of a cent, or sums too large for 64 bits. That's so even if the mistake is in a job whose artwork is late.
