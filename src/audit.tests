import ./plans { Postponed, Reason }
import ./runs { Run }
import ./samples { board, cover, date, usual_setup }

// Each of these takes 150 sheets alone.
const early: Job = cover("early", 400, day: 1)
const late: Job = cover("late", 400, day: 2)

// Audits a plan that gives each printed job its own run.
fn verdict(
  stock: Int,
  printed: [Job],
  waiting: [Job],
  reason: Reason = :paper_ran_out,
  ordered: [Job] = [early, late],
) -> Breach? {
  paper = board(4, stock)
  plan = Plan {
    runs: printed.map(job => Run.of([job], paper, usual_setup)),
    postponed: waiting.map(job => Postponed { job, reason, sheets_alone: 150, cost_alone: 130 }),
  }

  breach(Order { setup: usual_setup, papers: [paper], jobs: ordered }, plan)
}

expect verdict(300, [early, late], []) is none
expect verdict(249, [early], [late]) is none
expect verdict(149, [], [early, late], :exceeds_stock) is none

expect verdict(300, [early], []) == :job_lost_or_repeated
expect verdict(300, [early, early], []) == :job_lost_or_repeated
expect verdict(300, [early, late], [late]) == :job_lost_or_repeated
expect verdict(300, [early, Job { ..late, quantity: 399 }], []) == :job_lost_or_repeated
expect verdict(299, [early, late], []) == :stock_exceeded
expect verdict(299, [late], [early]) == :overtaken
expect verdict(300, [early], [late]) == :postponed_needlessly
expect verdict(150, [], [early, late]) == :postponed_needlessly

test "a job can't wait if it could have shared a run" {
  // Together, these two take 250 sheets.
  expect verdict(each(250, 299), [early], [late]) == :postponed_needlessly

  matte = Job { ..late, finish: "matte" }
  expect verdict(299, [early], [matte], ordered: [early, matte]) is none
}

test "a job can wait if no day suits both it and the run that has room" {
  in_time = Job { ..late, ready: early.deadline }
  expect verdict(299, [early], [in_time], ordered: [early, in_time]) == :postponed_needlessly

  too_soon = Job { ..late, ready: late.deadline }
  expect verdict(299, [early], [too_soon], ordered: [early, too_soon]) is none
}

test "the reason for a wait has to be the true one" {
  expect verdict(149, [], [early, late], :paper_ran_out) == :wrong_reason
  expect verdict(299, [early], [late], :exceeds_stock) == :wrong_reason
  expect verdict(150, [], [early, late], :exceeds_stock) == :wrong_reason
}

test "a job waits for its artwork just when that's late, and then holds up nobody" {
  unready = Job { ..early, ready: date("2027-03-02") }
  ordered = [unready, late]
  expect verdict(300, [late], [unready], :artwork_late, ordered) is none
  expect verdict(0, [], [unready], :artwork_late, [unready]) is none
  expect verdict(0, [], [unready], :exceeds_stock, [unready]) == :wrong_reason
  expect verdict(150, [late], [unready], :paper_ran_out, ordered) == :wrong_reason

  just_ready = Job { ..early, ready: early.deadline }
  expect verdict(300, [], [just_ready], :artwork_late, [just_ready]) == :wrong_reason
}

test "on the same day, a larger job can't go before a smaller one" {
  larger = cover("larger", 390, day: 1, spoilage: 11)
  expect verdict(151, [early], [larger], ordered: [larger, early]) is none
  expect verdict(151, [larger], [early], ordered: [larger, early]) == :overtaken
}

test "of two jobs that tie, the one that's listed first has to go first" {
  twin = Job { ..early, title: "twin" }
  expect verdict(150, [twin], [early], ordered: [twin, early]) is none
  expect verdict(150, [early], [twin], ordered: [twin, early]) == :overtaken
}

test "a run has to use the order's own paper and setup" {
  order = Order { setup: usual_setup, papers: [board()], jobs: [early] }
  run = each(Run.of([early], board(8), usual_setup), Run.of([early], board(), Setup { cost: 0 }))
  expect breach(order, Plan { runs: [run], postponed: [] }) == :wrong_terms
}
