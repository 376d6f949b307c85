// Plans lists whose stock is only enough if setups are added to save paper.
import random
import ./draws { drawn_dated_order }
import ./planner
import ./samples { lettered, plan_on_silk, waiting }

test "a little more paper doesn't postpone the last of thirteen covers" {
  jobs = lettered([1000, 5000, 4000, 4000, 3000, 2000, 9000, 2000, 10_000, 7000, 1000, 1000, 2000])
  expect waiting(plan_on_silk(jobs, each(7750, 7800, 7850, 7999))) == ""
}

test "thirteen covers are all printed from just the sheets that they took from a short stock" {
  jobs = lettered([2000, 5000, 3000, 2000, 6000, 8000, 1000, 8000, 8000, 3000, 1000, 1000, 10_000])
  expect waiting(plan_on_silk(jobs, each(8800, 8667))) == ""
}

test "no cover waits that would be printed if setups cost nothing" (seed: u32) {
  set_time_limit(120s)
  var rng = random.new(seed)
  var order = drawn_dated_order(edit rng)
  if each(false, true) {
    order.setup.days_early = none
    for edit job in order.jobs { job.ready = none }
  }

  var free = copy order
  free.setup.cost = 0
  used = planner.plan(free).sheets_used(free.papers[0])
  for stock in [used, used * (60 + rng.below(40)) / 100] {
    order.papers[0].stock = stock
    free.papers[0].stock = stock
    would_wait = planner.plan(free).postponed.map(one => one.job)
    expect planner.plan(order).postponed.all(one => would_wait.has(one.job))
  }
}
