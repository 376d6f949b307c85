// What the prices mean, for claims to use. None of this runs, and its arithmetic is exact. The
// figures are defined apart from costs.stet, so that a slip there can't change them too.
import ./layout
import ./orders { Job, Paper, Setup }

// What some setups and sheets come to before any rounding, in thousandths of a cent.
pub spec fn exact_price(runs: Int, sheets: Int, paper: Paper, setup: Setup) -> Int {
  runs * setup.cost.units * 1000 + sheets * paper.price_per_1000.units
}

// A run costs the fewest whole cents that cover one setup and its sheets.
pub spec fn run_cents(sheets: Int, paper: Paper, setup: Setup) -> Int {
  claim (result - 1) * 1000 < exact_price(1, sheets, paper, setup) <= result * 1000

  exact_price(1, sheets, paper, setup).ceil_div(1000)
}

// Alone, a job takes the fewest sheets that hold its copies, and those that a setup spoils.
pub spec fn lone_sheets(job: Job, paper: Paper, setup: Setup) -> Int {
  claim (result - setup.sheets) * paper.positions >= job.quantity + job.spoilage
  claim (result - setup.sheets - 1) * paper.positions < job.quantity + job.spoilage

  setup.sheets + job.exact_need().ceil_div(paper.positions)
}

pub spec fn lone_cents(job: Job, paper: Paper, setup: Setup) -> Int {
  run_cents(lone_sheets(job, paper, setup), paper, setup)
}

pub spec fn needs_of(jobs: [Job]) -> List<Int> { jobs.map(job => job.exact_need()) }

// The fewest sheets that these jobs could take in one run.
pub spec fn shared_sheets(jobs: [Job], paper: Paper, setup: Setup) -> Int {
  setup.sheets + layout.least_length(needs_of(jobs), paper.positions)
}

pub proof fn alone_is_shortest(job: Job, paper: Paper, setup: Setup) {
  claim shared_sheets([job], paper, setup) == lone_sheets(job, paper, setup)

  need = job.exact_need()
  length = need.ceil_div(paper.positions)
  least = layout.least_length([need], paper.positions)
  prove layout.positions_taken([need], length) <= paper.positions
  prove least * paper.positions >= need
}

pub spec fn is_dearer_shared(jobs: [Job], paper: Paper, setup: Setup) -> Bool {
  run_cents(shared_sheets(jobs, paper, setup), paper, setup)
    > jobs.sum(job => lone_cents(job, paper, setup))
}

// This stock would print every job in a run of its own, even at one position each.
pub spec fn ample_stock(jobs: [Job], setup: Setup) -> Int {
  jobs.sum(job => job.exact_need() + setup.sheets)
}

// What the jobs would take in the fewest runs, with no surplus and no blank position.
pub spec fn floor_sheets(jobs: [Job], paper: Paper, setup: Setup) -> Int {
  jobs.sum(job => job.exact_need()).ceil_div(paper.positions)
    + jobs.size.ceil_div(paper.positions) * setup.sheets
}

// A title's own paper is the whole cents in the price of the positions under its copies.
pub spec fn own_paper_cents(job: Job, paper: Paper) -> Int {
  spec per_cent = 1000 * paper.positions
  spec price = (job.quantity + job.spoilage) * paper.price_per_1000.units

  claim result * per_cent <= price < (result + 1) * per_cent

  job.exact_need() * paper.price_per_1000.units / (1000 * paper.positions)
}

// A title's share of a run's setup and waste, which come to `amount`. Its weight is the setup and
// waste that it would have had alone. The weights of the titles that ride along add up to `riders`,
// and the others' to `leads`. The riders only share what the leads couldn't pay within their cost
// alone.
pub spec fn is_fair_share(
  share: Int,
  amount: Int,
  weight: Int,
  rides_along: Bool,
  leads: Int,
  riders: Int,
) -> Bool {
  if rides_along {
    is_in_proportion(share, max(amount - leads, 0), weight, riders)
  } else {
    is_in_proportion(share, min(amount, leads), weight, leads)
  }
}

// A share is less than a cent away from the amount's exact part `weight / whole`.
pub spec fn is_in_proportion(share: Int, amount: Int, weight: Int, whole: Int) -> Bool {
  opaque

  if whole == 0 { share == 0 } else { (share - 1) * whole < amount * weight < (share + 1) * whole }
}
