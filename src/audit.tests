import ./plans { Postponed }
import ./runs { Run }
import ./samples { board, cover, usual_setup }

// Each of these takes 150 sheets alone.
const early: Job = cover("early", 400, day: 1)
const late: Job = cover("late", 400, day: 2)

// Audits a plan that gives each printed job its own run.
fn verdict(stock: Int, printed: [Job], waiting: [Job]) -> Breach? {
  paper = board(4, stock)
  plan = Plan {
    runs: printed.map(job => Run.of([job], paper, usual_setup)),
    postponed: waiting.map(job => Postponed {
      job,
      reason: :paper_ran_out,
      sheets_alone: 150,
      cost_alone: 130,
    }),
  }

  breach(Order { setup: usual_setup, papers: [paper], jobs: [early, late] }, plan)
}

expect verdict(300, [early, late], []) is none
expect verdict(299, [early], [late]) is none
expect verdict(149, [], [early, late]) is none

expect verdict(300, [early], []) == :job_lost_or_repeated
expect verdict(300, [early, early], []) == :job_lost_or_repeated
expect verdict(300, [early, late], [late]) == :job_lost_or_repeated
expect verdict(300, [early, Job { ..late, quantity: 399 }], []) == :job_lost_or_repeated
expect verdict(299, [early, late], []) == :stock_exceeded
expect verdict(299, [late], [early]) == :overtaken
expect verdict(300, [early], [late]) == :postponed_needlessly
expect verdict(150, [], [early, late]) == :postponed_needlessly

test "a run has to use the order's own paper and setup" {
  order = Order { setup: usual_setup, papers: [board()], jobs: [early] }
  run = each(Run.of([early], board(8), usual_setup), Run.of([early], board(), Setup { cost: 0 }))
  expect breach(order, Plan { runs: [run], postponed: [] }) == :wrong_terms
}
