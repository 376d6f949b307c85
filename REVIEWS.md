# Reviews

## 2027-01-09, of abb3b9a

One bug was found, and it's a cent. In the examples, a setup costs 180.00 and spoils 250 sheets, and the paper has 8 positions and costs 215.00 for a thousand. Covers have one finish, no spoilage and no `ready`, unless it says otherwise.

### Bugs

1. **`Run.of` can charge a title a cent more or less than a plan does for the same sheet.**
   - Input: A is 4,000 copies, due on 2027-03-01, and B is 4,000, due on 2027-03-08. From another project, list them as `[B, A]`, and pass that list both to `plan` (with a stock of 1,000,000) and to `Run.of`.
   - Right answer: the same charges from both. README.md says that `Run.of` "charges them as a plan would", and the ticket that "the library charges the same way when we ask it to price our own grouping". NOTES.md's "takes its jobs as they're given" doesn't say that their order changes a charge.
   - What it did: the plan charges A 224.38 and B 224.37. `Run.of` charges A 224.37 and B 224.38. With `[A, B]` it agrees with the plan. The total is 448.75 each time.

### For the owner to decide

README.md or NOTES.md allows each of these, but they could hurt.

1. **A rider often pays more than its paper.** With A of 4,000 copies and a rider of 1,000, the rider pays 35.91, where the accounts would book 26.87. That's the open question in NOTES.md. The plan gives no warning beyond the 9.04 in its "Setup+waste" column.
2. **More paper can postpone a cover.** Take 13 covers, due on successive days, of 1,000, 5,000, 4,000, 4,000, 3,000, 2,000, 9,000, 2,000, 10,000, 7,000, 1,000, 1,000 and 2,000 copies. A stock of 7,800 prints them all, from 7,750 sheets. With 7,850, the last waits because "the paper ran out". Some stock did that for 20 of 600 drawn lists of 13 or 14.
3. **One more sheet can also hold up a small cover in a short list.** Take covers of 1,000, 8,000 and 1,000, due in that order. With 1,249 sheets, both small ones are printed. With 1,250, the large one is no longer set aside as more than the whole stock, so it still waits, and the last waits behind it.
4. **With dates, the quicker search can cost well over "a little more".** On 600 drawn lists of 13 with `ready` dates and ample stock, it averaged 2.3% above the best. The worst cost 1,983.13, where about 1,704.66 was possible, which is 16% more. On a drawn list of 500 over a year, one sheet less than the ample plan used took it from 72 runs and 94,554.57 to 109 runs and 99,920.86.
5. **Beyond 500 covers on a paper, a cover that waits can push others out.** With 520 covers and just the stock that their ample plan used, adding a later cover made more urgent ones wait too, in 30 of 100 drawn lists, and up to three of them.
6. **A slip in a name gives no warning.** Two covers of 4,000 cost 448.75 in "gloss", but 682.50 if one says "Gloss". The titles "B" and "B " are both printed and charged.
7. **The largest orders may run out of memory.** 100,000 covers in four finishes, due over a year with artwork up to three days before, and a setup that spoils no sheets, took 4 GB within 10 seconds, and were stopped there. 10,000 such covers took 630 MB.

### What was tried, and was right

- 12,000 drawn orders of up to 90 covers, with dates, riders, ties, free paper or setups, and ample, exact and short stock. The JSON's runs, charges and totals were worked out again apart from the program. The 8,000 orders of up to 10 covers were also compared with every possible grouping. Marking riders changed only charges.
- Buying the ample plan's sheets for the same covers listed in another order (28,000 orders). Adding a late or a least urgent cover, and dates that one day suits (3,000 each). Amounts at the edge of "too large" (2,000).
- Input that's empty, cut short, doubled, in UTF-16 or behind a link, a plan piped back in, repeated fields, odd numbers and dates, titles with control characters or wide letters, and a full disk.
- Times for 500, 10,000 and 100,000 covers, with and without dates, and at up to 32 to a sheet for the first two. The slowest of each took 4.5, 2 and 11 seconds, on a busy machine.
- `Run.of` from another project, with riders and with each kind of refusal.
