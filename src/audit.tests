import ./plans { Postponed, Reason }
import ./runs { Run }
import ./samples { board, cover, date, usual_setup }

// Each of these takes 150 sheets alone.
const sooner: Job = cover("sooner", 400, day: 1)
const later: Job = cover("later", 400, day: 2)

// Audits a plan that gives each printed job its own run.
fn verdict(
  stock: Int,
  printed: [Job],
  waiting: [Job],
  reason: Reason = :paper_ran_out,
  ordered: [Job] = [sooner, later],
) -> Breach? {
  paper = board(4, stock)
  plan = Plan {
    runs: printed.map(job => Run.of([job], paper, usual_setup)),
    postponed: waiting.map(job => Postponed { job, reason, sheets_alone: 150, cost_alone: 130 }),
  }

  breach(Order { setup: usual_setup, papers: [paper], jobs: ordered }, plan)
}

expect verdict(300, [sooner, later], []) is none
expect verdict(249, [sooner], [later]) is none
expect verdict(149, [], [sooner, later], :exceeds_stock) is none

expect verdict(300, [sooner], []) == :job_lost_or_repeated
expect verdict(300, [sooner, sooner], []) == :job_lost_or_repeated
expect verdict(300, [sooner, later], [later]) == :job_lost_or_repeated
expect verdict(300, [sooner, Job { ..later, quantity: 399 }], []) == :job_lost_or_repeated
expect verdict(299, [sooner, later], []) == :stock_exceeded
expect verdict(299, [later], [sooner]) == :overtaken
expect verdict(300, [sooner], [later]) == :postponed_needlessly
expect verdict(150, [], [sooner, later]) == :postponed_needlessly

test "a job can't wait if it could have shared a run" {
  // Together, these two take 250 sheets.
  expect verdict(each(250, 299), [sooner], [later]) == :postponed_needlessly

  matte = Job { ..later, finish: "matte" }
  expect verdict(299, [sooner], [matte], ordered: [sooner, matte]) is none
}

test "a job can wait if no day suits both it and the run that has room" {
  in_time = Job { ..later, ready: sooner.deadline }
  expect verdict(299, [sooner], [in_time], ordered: [sooner, in_time]) == :postponed_needlessly

  too_soon = Job { ..later, ready: later.deadline }
  expect verdict(299, [sooner], [too_soon], ordered: [sooner, too_soon]) is none
}

test "the reason for a wait has to be the true one" {
  expect verdict(149, [], [sooner, later], :paper_ran_out) == :wrong_reason
  expect verdict(299, [sooner], [later], :exceeds_stock) == :wrong_reason
  expect verdict(150, [], [sooner, later], :exceeds_stock) == :wrong_reason
}

test "a job waits for its artwork just when that's late, and then holds up nobody" {
  unready = Job { ..sooner, ready: date("2027-03-02") }
  ordered = [unready, later]
  expect verdict(300, [later], [unready], :artwork_late, ordered) is none
  expect verdict(0, [], [unready], :artwork_late, [unready]) is none
  expect verdict(0, [], [unready], :exceeds_stock, [unready]) == :wrong_reason
  expect verdict(150, [later], [unready], :paper_ran_out, ordered) == :wrong_reason

  just_ready = Job { ..sooner, ready: sooner.deadline }
  expect verdict(300, [], [just_ready], :artwork_late, [just_ready]) == :wrong_reason
}

test "on the same day, a larger job can't go before a smaller one" {
  larger = cover("larger", 390, day: 1, spoilage: 11)
  expect verdict(151, [sooner], [larger], ordered: [larger, sooner]) is none
  expect verdict(151, [larger], [sooner], ordered: [larger, sooner]) == :overtaken
}

test "of two jobs that tie, the one that's listed first has to go first" {
  twin = Job { ..sooner, title: "twin" }
  expect verdict(150, [twin], [sooner], ordered: [twin, sooner]) is none
  expect verdict(150, [sooner], [twin], ordered: [twin, sooner]) == :overtaken
}

test "a run has to use the order's own paper and setup" {
  order = Order { setup: usual_setup, papers: [board()], jobs: [sooner] }
  run = each(Run.of([sooner], board(8), usual_setup), Run.of([sooner], board(), Setup { cost: 0 }))
  expect breach(order, Plan { runs: [run], postponed: [] }) == :wrong_terms
}
