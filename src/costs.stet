// What printing costs, and how a run's cost is split among its titles.
import ./impossible { impossible }
import ./layout
import ./orders { Job, Money, Paper, Positive, Setup }
import ./tariff

// One setup, and the sheets rounded up to a cent. Rounding up means that fewer sheets in one run
// never cost more than they would in several.
pub fn run_cost(sheets: Int, paper: Paper, setup: Setup) -> Money {
  claim result.units == tariff.run_cents(sheets, paper, setup)

  setup.cost + Money.units((sheets * paper.price_per_1000.units).ceil_div(1000))
}

// The sheets that a job takes in a run of its own, with every position to itself.
pub fn sheets_alone(job: Job, paper: Paper, setup: Setup) -> Int {
  claim result == tariff.lone_sheets(job, paper, setup)

  job.need().ceil_div(paper.positions) + setup.sheets
}

// The sheets that some jobs take in one run.
pub fn sheets_shared(jobs: [Job], paper: Paper, setup: Setup) -> Int {
  claim result == tariff.shared_sheets(jobs, paper, setup)

  needs: List<Positive> = jobs.map(job => job.need())
  layout.shortest_run(needs, paper.positions) + setup.sheets
}

pub fn cost_alone(job: Job, paper: Paper, setup: Setup) -> Money {
  claim result.units == tariff.lone_cents(job, paper, setup)

  run_cost(sheets_alone(job, paper, setup), paper, setup)
}

// The price of the paper under the copies that a job needs, rounded down to a cent. The rest of a
// run's cost is setup and waste.
pub fn own_paper_cost(job: Job, paper: Paper) -> Money {
  claim result.units == tariff.own_paper_cents(job, paper)

  Money.units(job.need() * paper.price_per_1000.units / paper.positions / 1000)
}

// The least and the most that a title can be charged.
pub data Bounds { own_paper: Money, alone: Money } where own_paper <= alone

// Each title pays for its own paper. What's left is setup and waste, which is split in proportion
// to the setup and waste that each would have had alone.
pub fn split(cost: Money, titles: [Bounds]) -> List<Money> {
  require titles.sum(title => title.own_paper) <= cost <= titles.sum(title => title.alone)
  proved require titles.sum(title => title.own_paper) <= cost <= titles.sum(title => title.alone)
  claim result.size == titles.size
  claim result.sum() == cost
  claim every i in 0..titles.size { titles[i].own_paper <= result[i] <= titles[i].alone }
  claim every i in 0..titles.size {
    tariff.is_in_proportion(
      share: result[i].units - titles[i].own_paper.units,
      amount: cost.units - titles.sum(title => title.own_paper.units),
      weight: titles[i].alone.units - titles[i].own_paper.units,
      whole: titles.sum(title => title.alone.units - title.own_paper.units),
    )
  }

  shared = cost - titles.sum(title => title.own_paper)
  if shared == 0 { return titles.map(title => title.own_paper) }

  weights = titles.map(title => (title.alone - title.own_paper).units)
  shares =
    shared.split_by_weights(weights) else impossible("the weights add up to at least `shared`")

  var charges = List<Money>()
  for i, title in titles { charges.push(title.own_paper + shares[i]) }
  charges
}
