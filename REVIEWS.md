# Reviews

## 2027-01-09, of abb3b9a

One bug was found, and it's a cent. In the examples, a setup costs 180.00 and spoils 250 sheets, and the paper has 8 positions and costs 215.00 for a thousand. Covers have one finish, no spoilage and no `ready`, unless it says otherwise.

### Bugs

1. **`Run.of` can charge a title a cent more or less than a plan does for the same sheet.**
   - Input: A is 4,000 copies, due on 2027-03-01, and B is 4,000, due on 2027-03-08. From another project, list them as `[B, A]`, and pass that list both to `plan` (with a stock of 1,000,000) and to `Run.of`.
   - Right answer: the same charges from both. README.md says that `Run.of` "charges them as a plan would", and the ticket that "the library charges the same way when we ask it to price our own grouping". NOTES.md's "takes its jobs as they're given" doesn't say that their order changes a charge.
   - What it did: the plan charges A 224.38 and B 224.37. `Run.of` charges A 224.37 and B 224.38. With `[A, B]` it agrees with the plan. The total is 448.75 each time.

### For the owner to decide

README.md or NOTES.md allows each of these, but they could hurt.

1. **A rider often pays more than its paper.** With A of 4,000 copies and a rider of 1,000, the rider pays 35.91, where the accounts would book 26.87. That's the open question in NOTES.md. The plan gives no warning beyond the 9.04 in its "Setup+waste" column.
2. **More paper can postpone a cover.** Take 13 covers, due on successive days, of 1,000, 5,000, 4,000, 4,000, 3,000, 2,000, 9,000, 2,000, 10,000, 7,000, 1,000, 1,000 and 2,000 copies. A stock of 7,800 prints them all, from 7,750 sheets. With 7,850, the last waits because "the paper ran out". Some stock did that for 20 of 600 drawn lists of 13 or 14.
3. **One more sheet can also hold up a small cover in a short list.** Take covers of 1,000, 8,000 and 1,000, due in that order. With 1,249 sheets, both small ones are printed. With 1,250, the large one is no longer set aside as more than the whole stock, so it still waits, and the last waits behind it.
4. **With dates, the quicker search can cost well over "a little more".** On 600 drawn lists of 13 with `ready` dates and ample stock, it averaged 2.3% above the best. The worst cost 1,983.13, where about 1,704.66 was possible, which is 16% more. On a drawn list of 500 over a year, one sheet less than the ample plan used took it from 72 runs and 94,554.57 to 109 runs and 99,920.86.
5. **Beyond 500 covers on a paper, a cover that waits can push others out.** With 520 covers and just the stock that their ample plan used, adding a later cover made more urgent ones wait too, in 30 of 100 drawn lists, and up to three of them.
6. **A slip in a name gives no warning.** Two covers of 4,000 cost 448.75 in "gloss", but 682.50 if one says "Gloss". The titles "B" and "B " are both printed and charged.
7. **The largest orders may run out of memory.** 100,000 covers in four finishes, due over a year with artwork up to three days before, and a setup that spoils no sheets, took 4 GB within 10 seconds, and were stopped there. 10,000 such covers took 630 MB.

### What was tried, and was right

- 12,000 drawn orders of up to 90 covers, with dates, riders, ties, free paper or setups, and ample, exact and short stock. The JSON's runs, charges and totals were worked out again apart from the program. The 8,000 orders of up to 10 covers were also compared with every possible grouping. Marking riders changed only charges.
- Buying the ample plan's sheets for the same covers listed in another order (28,000 orders). Adding a late or a least urgent cover, and dates that one day suits (3,000 each). Amounts at the edge of "too large" (2,000).
- Input that's empty, cut short, doubled, in UTF-16 or behind a link, a plan piped back in, repeated fields, odd numbers and dates, titles with control characters or wide letters, and a full disk.
- Times for 500, 10,000 and 100,000 covers, with and without dates, and at up to 32 to a sheet for the first two. The slowest of each took 4.5, 2 and 11 seconds, on a busy machine.
- `Run.of` from another project, with riders and with each kind of refusal.

## 2027-01-09, a second look, of 62d2c8a

This looked where the review above didn't. Two bugs were found. Both make a plan too dear, when a finish has more than 12 covers and no one day suits them all. The setup, the paper and the covers are as above, and the stock is ample unless it's given.

### Bugs

1. **A list that mixes new titles with reprints can cost 42% more than it need, with no warning.**
   - Input: 80 covers of 1,000 copies. Ten are new titles, due weekly from 2027-03-01 to 2027-05-03, and each is `ready` three days before its deadline. The other 70 are reprints, due on 2027-05-03, with no `ready`.
   - Right answer: 4,487.50 or near it, from 10 runs and 12,500 sheets, with seven reprints beside each new title. The program finds just that if the reprints' artwork comes later, with seven given each new title's `ready`. README.md says that the quicker search "may cost a little more", and that it moves covers between days "where that saves money".
   - What it did: 6,384.42, from 18 runs and 14,625 sheets. Nine new titles have a run to themselves. With a stock of 12,500, it postpones 12 reprints. At 250 copies each, it costs 4,753.17 against 2,875.00, which is 65% more.
   - It doesn't need equal quantities. On 180 drawn seasons of such a mix, with 200 to 1,500 copies, it was always dearer than filling the new titles' spare positions with reprints of like size, by 16% on average and up to 27%. It averaged 8% dearer at 500 to 3,000 copies, and was usually cheaper at 500 to 10,000. The review above saw 16% at worst, and left that to the owner.
2. **Two runs are left apart, though they're due on the same day, fit on one sheet and would be cheaper as one.**
   - Input: 14 covers. One of 1,000 copies is due on 2027-03-01. The rest are due on 2027-03-15: one of 1,000 that's `ready` that day, then ten of 1,000, and two of 4,000.
   - Right answer: at most 1,112.50. Runs 2 and 3 hold six covers, and the program itself plans those six as one run for 663.75. README.md says that it "merges runs and moves covers between days, where that saves money".
   - What it did: 1,238.75. Run 2 costs 341.25 and run 3 costs 448.75, and both are due on 2027-03-15.
   - Such a pair was left in 10 of 100 drawn seasons of 60 covers over 180 days, and in 26 of 100 of 200 over a year, with artwork ready three to eight weeks early. Merging it would have saved up to 182.15.

### For the owner to decide

README.md or NOTES.md allows each of these, but they could hurt.

1. **Buying just the sheets that a plan used can postpone a cover, even if that plan printed everything.** Take 13 covers, due on successive days, of 2,000, 5,000, 3,000, 2,000, 6,000, 8,000, 1,000, 8,000, 8,000, 3,000, 1,000, 1,000 and 10,000 copies. A stock of 8,800 prints them all from 8,667 sheets, and nothing in the plan says that the stock was short. With 8,667, one waits. More covers waited in 171 of 2,000 drawn lists of 13 to 40 with short stock.
2. **A cover can wait for paper although it would take none.** With a stock of 750, take three gloss covers of 1,000, a matte one of 1,000 and a gloss one of 500, due in that order. The first three share a run of 500 impressions, with two positions blank. The last would fit in one of them, but it waits behind the matte cover because "the paper ran out".

### What was tried, and was right

- 6,000 drawn orders on up to four papers, with riders, dates, short stock, and prices from nothing to 49,999.99. Every figure in the text agreed with the JSON. Planning each paper by itself, renaming titles and finishes, and moving all dates by up to two million days changed nothing else.
- 1,000 drawn orders through the library from another project. Its totals agreed with the command's, each order survived being written as JSON and read back, and `Run.of` gave each of the plan's runs again from that run's own list of jobs.
- Prices and quantities as strings, with exponents or with long fractions, dates with times, a byte-order mark, Latin-1, names of invisible characters, and deep nesting. Pipes, a folder, closed streams, and file names that begin with a dash or aren't UTF-8.
- Times for 4,000 drawn orders of 200 to 2,000 covers at up to 64 to a sheet, and 1,200 of 10,000 covers at up to 32, with tied, rising and very unequal quantities. None panicked. The slowest took 9 seconds (501 covers, 64 to a sheet, short stock), and the slowest at 8 to a sheet took under 2.
