# Notes

## Open questions about the spec
- **Does adding a job to an existing run count as changing how jobs are postponed?** The owner once asked that the rules for postponing stay as they are, and later named a job that waits although it could have shared a run as a gap. Here such a job is printed, since by rule 7 its paper hasn't run out.
- **Should rule 8 also protect the urgent part of a list that doesn't fit whole?** Here it doesn't, since the owner asked that postponing stay as it is below that stock. So if the stock just covers the plan for 13 covers, adding a less urgent 14th may postpone the 13th too. It does with the owner's own thirteen covers and 8,125 sheets, and in 2% of drawn lists of 13 to 24. The alternative is to try the plan with ample stock for each shorter list too, which is slower on long lists.
- **Should rule 8 also cover the sheets that a plan with short stock used?** Here it doesn't, for the same reason. One list of 13 is all printed from 7,188 sheets when the stock is 7,455, but a cover waits when the stock is 7,188. About one short plan in six is like that, on lists of 13 to 24. A better search would make it rarer, and would change who waits.
- **Should a job that's printed from leftover paper join a run whenever that's cheaper?** Here it gets a run of its own if that fits, so on rare lists it pays for a setup while another run has a blank position. Joining first would save that, but could take the position that the next job needs, and so change who waits.
- **May a later job use the paper that an earlier one couldn't?** Here it may not. Once a paper runs out for one job, every less urgent job on that paper waits too, even a small one that would fit. The exception is a job that the whole stock couldn't print: it waits without holding up the others.
- **Do deadlines limit which jobs share a sheet?** The spec gives no press speed or calendar, so here they only say which jobs are most urgent. A run is due when its most urgent job is.
- **Does a finish cost anything?** The spec gives no prices. Here a run costs one setup plus its sheets, and a finish only decides who may share.

## Rules that must always hold
1. Every accepted job gets at least its ordered quantity plus its spoilage allowance, from positions that fit on the sheet.
2. Jobs share a sheet only when their paper and finish match.
3. A run's charges add up to its cost, to the cent.
4. No title pays more than it would alone.
5. A plan never uses more of a paper than is in stock.
6. No job is lost or printed twice: each is in one run, or is postponed.
7. A job waits only when its paper has run out, and never while a less urgent job gets that paper, unless the whole stock couldn't print it. The paper has run out when what's left couldn't print the next job, either alone or by adding it to one of the runs.
8. A stock that covers the sheets of a paper's plan with ample stock postpones nothing on that paper, and costs no more than that plan. README.md says what's ample.

## Other rules
- Rule 8 also holds for the jobs that remain once those that the whole stock couldn't print are set aside.
- Of two jobs that are due on the same day, the one that needs fewer copies is more urgent, and then the one that's listed first.
- If the quicker search leaves paper over, the next job gets a run of its own if that fits, and otherwise joins the run that it lengthens least.
- A job is printed whole in one run. It's never split between runs, or printed in part.
- Surplus is the copies beyond the quantity and the spoilage allowance. A position that no job needs is left blank, so a job gets the fewest positions that serve it.
- Of two groupings that cost the same before rounding, the one that takes less paper is chosen.
- A title's cost alone ignores the stock. A postponed job shows its cost alone, but is charged nothing and is left out of the totals.
- Runs, the titles in a run, and postponed jobs are listed by deadline.
- `Run.of` takes its jobs as they're given, so a job that's passed twice is printed and charged twice.
- Names are compared exactly, so "Gloss" and "gloss" don't share a sheet.
- An order is refused whole if it has a repeated title or paper, a job on an unlisted paper, a blank name, an unknown field, a quantity or positions below 1, a negative number, a price with a part of a cent, or sums too large for 64 bits.
