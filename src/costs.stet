// What printing costs, and how a run's cost is split among its titles.
import ./impossible { impossible }
import ./layout
import ./orders { Job, Money, Paper, Positive, Setup }
import ./tariff

// One setup, and the sheets rounded up to a cent. Rounding up means that fewer sheets in one run
// never cost more than they would in several.
pub fn run_cost(sheets: Int, paper: Paper, setup: Setup) -> Money {
  claim result.units == tariff.run_cents(sheets, paper, setup)

  setup.cost + Money.units((sheets * paper.price_per_1000.units).ceil_div(1000))
}

// What some setups and sheets come to before any rounding, in thousandths of a cent.
pub fn exact_cost(runs: Int, sheets: Int, paper: Paper, setup: Setup) -> Int {
  claim result == tariff.exact_price(runs, sheets, paper, setup)

  runs * setup.cost.units * 1000 + sheets * paper.price_per_1000.units
}

// The sheets that a job takes in a run of its own, with every position to itself.
pub fn sheets_alone(job: Job, paper: Paper, setup: Setup) -> Int {
  claim result == tariff.lone_sheets(job, paper, setup)

  job.need().ceil_div(paper.positions) + setup.sheets
}

// The sheets that some jobs take in one run.
pub fn sheets_shared(jobs: [Job], paper: Paper, setup: Setup) -> Int {
  claim result == tariff.shared_sheets(jobs, paper, setup)

  needs: List<Positive> = jobs.map(job => job.need())
  layout.shortest_run(needs, paper.positions) + setup.sheets
}

pub fn cost_alone(job: Job, paper: Paper, setup: Setup) -> Money {
  claim result.units == tariff.lone_cents(job, paper, setup)

  run_cost(sheets_alone(job, paper, setup), paper, setup)
}

// What some jobs cost with a run each.
fn cost_apart(jobs: [Job], paper: Paper, setup: Setup) -> Money {
  claim result.units == jobs.sum(job => tariff.lone_cents(job, paper, setup))

  jobs.sum(job => cost_alone(job, paper, setup))
}

// What it takes to print a group of jobs. They share one run, unless that would cost more than a
// run each, and then they're printed apart.
pub data Quote { is_apart: Bool, sheets: Int, cost: Money }

// `shared` is the sheets that they'd take in one run, which most callers have worked out already.
pub fn Quote.of(jobs: [Job], shared: Int, paper: Paper, setup: Setup) -> Quote {
  proved require shared == tariff.shared_sheets(jobs, paper, setup)
  claim result.is_apart == tariff.is_dearer_shared(jobs, paper, setup)
  claim result.sheets
    == if result.is_apart { jobs.sum(job => tariff.lone_sheets(job, paper, setup)) } else { shared }

  together = run_cost(shared, paper, setup)
  apart = cost_apart(jobs, paper, setup)
  if together <= apart {
    return Quote { is_apart: false, sheets: shared, cost: together }
  }

  Quote { is_apart: true, sheets: jobs.sum(job => sheets_alone(job, paper, setup)), cost: apart }
}

// The price of the paper under the copies that a job needs, rounded down to a cent. The rest of a
// run's cost is setup and waste.
pub fn own_paper_cost(job: Job, paper: Paper) -> Money {
  claim result.units == tariff.own_paper_cents(job, paper)

  Money.units(job.need() * paper.price_per_1000.units / paper.positions / 1000)
}

// The least and the most that a title can be charged, and whether it's to pay as little as it can.
pub data Bounds { own_paper: Money, alone: Money, rides_along: Bool } where own_paper <= alone

pub fn bounds_for(jobs: [Job], paper: Paper, setup: Setup) -> List<Bounds> {
  claim result.size == jobs.size
  claim every i in 0..jobs.size {
    result[i].own_paper.units == tariff.own_paper_cents(jobs[i], paper)
      and result[i].alone.units == tariff.lone_cents(jobs[i], paper, setup)
      and result[i].rides_along == jobs[i].rides_along
  }

  jobs.map(job => Bounds {
    own_paper: own_paper_cost(job, paper),
    alone: cost_alone(job, paper, setup),
    rides_along: job.rides_along,
  })
}

// Each title pays for its own paper. What's left is setup and waste, which the titles that don't
// ride along pay, up to their cost alone. Those that ride along pay any that remains, which is all
// of it if there are no others. Each part is split in proportion to the setup and waste that its
// titles would have had alone.
pub fn split(cost: Money, titles: [Bounds]) -> List<Money> {
  require titles.sum(title => title.own_paper) <= cost <= titles.sum(title => title.alone)
  proved require titles.sum(title => title.own_paper) <= cost <= titles.sum(title => title.alone)
  claim result.size == titles.size
  claim result.sum() == cost
  claim every i in 0..titles.size { titles[i].own_paper <= result[i] <= titles[i].alone }
  claim every i in 0..titles.size {
    tariff.is_fair_share(
      share: result[i].units - titles[i].own_paper.units,
      amount: cost.units - titles.sum(title => title.own_paper.units),
      weight: titles[i].alone.units - titles[i].own_paper.units,
      rides_along: titles[i].rides_along,
      leads: titles.sum(title => title.weight_among(riders: false)),
      riders: titles.sum(title => title.weight_among(riders: true)),
    )
  }

  claim every i in 0..titles.size {
    if titles[i].rides_along and result[i] != titles[i].own_paper {
      every k in 0..titles.size { titles[k].rides_along or result[k] == titles[k].alone }
    }
  }

  shared = cost - titles.sum(title => title.own_paper)
  leads = titles.map(title => title.weight_among(riders: false))
  riders = titles.map(title => title.weight_among(riders: true))
  for_leads = min(shared, Money.units(leads.sum()))
  lead_shares = share_out(for_leads, leads)
  rider_shares = share_out(shared - for_leads, riders)

  var charges = List<Money>()
  for i, title in titles {
    charges.push(title.own_paper + lead_shares[i] + rider_shares[i])
  }

  charges
}

// The cents of setup and waste that the title would have had alone, or 0 if it's of the other kind.
pub fn Bounds.weight_among(self, riders: Bool) -> Int {
  if @rides_along == riders { (@alone - @own_paper).units } else { 0 }
}

fn share_out(amount: Money, weights: [Int]) -> List<Money> {
  proved require 0 <= amount.units <= weights.sum() and every weight in weights { weight >= 0 }
  claim result.size == weights.size and result.sum() == amount
  claim every i in 0..weights.size { 0 <= result[i].units <= weights[i] }
  claim every i in 0..weights.size {
    tariff.is_in_proportion(result[i].units, amount.units, weights[i], weights.sum())
  }

  claim if amount.units == weights.sum() {
    every i in 0..weights.size { result[i].units == weights[i] }
  }

  if amount == 0 { return List.filled(weights.size, amount) }
  amount.split_by_weights(weights) else impossible("the weights add up to at least the amount")
}
