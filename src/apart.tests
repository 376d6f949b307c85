// Looks for two runs of a plan that would be cheaper as one.
import random
import ./draws { drawn_jobs, with_dates }
import ./model { Usage, price, shared_run }
import ./orders { Job, Money, Order, Paper, Setup }
import ./planner
import ./samples { ample, cover, lettered, plan_on_silk, silk, waiting }

test "two runs that are due on the same day become one, if the stock allows" {
  due_later =
    List.filled_by(13, i => cover("{i}", if i < 11 { 1000 } else { 4000 }, 15, paper: "Silk"))
  jobs: List<Job> = [
    cover("soon", 1000, day: 1, paper: "Silk"),
    Job { ..due_later[0], ready: due_later[0].deadline },
  ] + due_later[1..]

  plan = plan_on_silk(jobs, ample)
  expect (plan.runs.size, plan.sheets_used(silk(ample)), plan.cost()) == (2, 3500, 1112.50)

  short = plan_on_silk(jobs, 3250)
  expect waiting(short) == "" and short.cost() == 1238.75
}

test "two runs of covers with no first days become one, if that's cheaper" {
  jobs = lettered([2000, 3000, 4000, 5000, 5000, 5000, 6000, 6000, 6000, 6000, 9000, 9000, 10_000])
  plan = plan_on_silk(jobs, ample)
  expect waiting(plan) == "" and plan.cost() <= 2832.50
}

test "with ample stock, no two runs would be cheaper as one" (seed: u32) {
  set_time_limit(120s)
  var rng = random.new(seed)
  var order = Order {
    setup: Setup { cost: Money.units(rng.below(60_000)), sheets: rng.below(300) },
    papers: [
      Paper {
        name: "board",
        positions: 2 + rng.below(9),
        stock: ample,
        price_per_1000: Money.units(rng.below(40_000) * min(rng.below(16), 1)),
      },
    ],
    jobs: drawn_jobs(edit rng, "board"),
  }

  if each(false, true) { order = with_dates(edit rng, order) }
  (planned, paper, setup) = (planner.plan(order).runs, order.papers[0], order.setup)
  for i, a in planned {
    for b in planned[..i] {
      as_one = shared_run(a.jobs() + b.jobs(), paper, setup) else continue
      apart = Usage { runs: 2, sheets: a.sheets + b.sheets }
      expect price(as_one, paper, setup) >= price(apart, paper, setup)
    }
  }
}

test "a stock that's too small for the merged runs still prints them apart" {
  quantities = [9, 6, 2, 9, 6, 2, 1, 3, 6, 9, 7, 3, 9, 10]
  jobs = List.filled_by(14, i => cover("{i}", 1000 * quantities[i], i + 1, paper: "Silk"))
  expect plan_on_silk(jobs, ample).sheets_used(silk(ample)) == 11_750

  short = plan_on_silk(jobs, 11_375)
  expect waiting(short) == "" and short.cost() == 3165.63
}
