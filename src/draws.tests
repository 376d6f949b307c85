// Draws orders and their parts at random, for tests.
import random
import ./orders { Job, Money, Order, Paper, Positive, Setup }
import ./samples { board, cover, days_on }

pub fn drawn_setup(edit rng: random.Rng) -> Setup {
  Setup { cost: Money.units(rng.below(30_000)), sheets: rng.below(300) }
}

// The paper "board" at any price, with ample stock.
pub fn drawn_board(edit rng: random.Rng, positions: Positive) -> Paper {
  Paper { ..board(positions), price_per_1000: Money.units(rng.below(40_000)) }
}

// The same, with up to ten positions.
pub fn drawn_paper(edit rng: random.Rng) -> Paper {
  positions = 1 + rng.below(10)
  drawn_board(edit rng, positions)
}

// Up to three finishes on one paper. The first is too long for the exact search, and the others
// may be. Round quantities are the likeliest to fill a sheet exactly.
pub fn drawn_jobs(edit rng: random.Rng, paper: Str) -> List<Job> {
  step = [1, 500][rng.below(2)]
  var jobs = List<Job>()
  for finish in 0..=rng.below(3) {
    count = if finish == 0 or rng.below(2) == 0 { 13 + rng.below(12) } else { 1 + rng.below(6) }
    for _ in 0..count {
      jobs.push(
        cover(
          "{paper} {jobs.size}",
          quantity: step * (1 + rng.below(10_000 / step)),
          day: 1 + rng.below(28),
          spoilage: 50 * rng.below(2),
          paper: paper,
          finish: "{finish}",
        )
      )
    }
  }

  jobs
}

// Gives the jobs new deadlines in March, and first days of either kind or both. A few are late.
pub fn with_dates(edit rng: random.Rng, take order: Order) -> Order {
  (days, longest) = (1 + rng.below(31), 1 + rng.below(20))
  if rng.below(2) == 0 { order.setup.days_early = rng.below(longest) }
  for edit job in order.jobs {
    job.deadline = days_on(rng.below(days))
    if rng.below(4) > 0 { job.ready = job.deadline.plus_days(-rng.below(longest)) }
    if rng.below(16) == 0 { job.ready = job.deadline.plus_days(1) }
  }

  order
}

// A long list with dates, on one paper with ample stock.
pub fn drawn_dated_order(edit rng: random.Rng) -> Order {
  setup = drawn_setup(edit rng)
  jobs = drawn_jobs(edit rng, "board")
  paper = drawn_paper(edit rng)
  with_dates(edit rng, Order { setup, papers: [paper], jobs })
}
