// Compares the planner with a slow model that tries every way to group the jobs and to deal out the
// positions. The model calls nothing of the planner's.
import ./orders { Job, Money, Order, Paper, Setup }
import ./planner
import ./samples { cover }

// What some runs take, not counting their price.
data Usage { runs: Int, sheets: Int }

// The fewest impressions for these jobs, if they can share a sheet.
fn impressions(jobs: [Job], positions: Int) -> Int? {
  first = jobs.first() else return 0
  if jobs.any(job => job.finish != first.finish) { return none }

  var lengths = List<Int>()
  for given in 1..=positions {
    rest = impressions(jobs[1..], positions - given) else continue
    lengths.push(max(rest, (first.quantity + first.spoilage + given - 1) / given))
  }

  lengths.min()
}

fn partitions(jobs: [Job]) -> List<List<List<Job>>> {
  first = jobs.first() else return [[]]
  var all = List<List<List<Job>>>()
  for groups in partitions(jobs[1..]) {
    for i in 0..=groups.size {
      var extended = copy groups
      if i == groups.size { extended.push([first]) } else { extended[i].push(first) }
      all.push(extended)
    }
  }

  all
}

// Every way to print all these jobs from the stock.
fn ways(jobs: [Job], paper: Paper, setup: Setup) -> List<Usage> {
  all = partitions(jobs).filter_map(groups => {
    var sheets = 0
    for group in groups {
      sheets += setup.sheets + (try impressions(group, paper.positions))
    }

    Usage { runs: groups.size, sheets }
  })

  all.filter(way => way.sheets <= paper.stock)
}

// Drops the least urgent job until the rest fit.
fn accepted_jobs(jobs: [Job], paper: Paper, setup: Setup) -> List<Job> {
  var kept = jobs.filter(job => not ways([job], paper, setup).is_empty())
  kept.sort_by(job => (job.deadline, job.quantity + job.spoilage))
  while ways(kept, paper, setup).is_empty() { _ = kept.pop() }
  kept
}

// In thousandths of a cent.
fn price(way: Usage, paper: Paper, setup: Setup) -> Int {
  1000 * way.runs * setup.cost.units + way.sheets * paper.price_per_1000.units
}

type Quantity = Int where 1 <= it <= 2000
type Day = Int where 1 <= it <= 3
type Positions = Int where 1 <= it <= 6
type Stock = Int where 0 <= it <= 3000
data Draft { quantity: Quantity, spoilage: u8, day: Day, is_matte: Bool }

test "a small order gets the model's jobs, at the model's lowest cost" (
  drafts: List<Draft>,
  positions: Positions,
  stock: Stock,
  paper_cents: u16,
  setup_cents: u16,
  setup_sheets: u8,
) {
  setup = Setup { cost: Money.units(setup_cents), sheets: setup_sheets }
  paper = Paper { name: "board", positions, stock, price_per_1000: Money.units(paper_cents) }
  var jobs = List<Job>()
  for i, draft in drafts.first_items(6) {
    finish = if draft.is_matte { "matte" } else { "gloss" }
    jobs.push(cover("{i}", draft.quantity, draft.day, draft.spoilage, finish: finish))
  }

  plan = planner.plan(Order { setup, papers: [paper], jobs })
  accepted = accepted_jobs(jobs, paper, setup)
  expect plan.runs.flat_map(run => run.titles.map(title => title.job.title)).sorted()
    == accepted.map(job => job.title).sorted()

  used = Usage { runs: plan.runs.size, sheets: plan.sheets_used(paper) }
  expect (price(used, paper, setup), used.sheets)
    == ways(accepted, paper, setup).map(way => (price(way, paper, setup), way.sheets)).min()

  for run in plan.runs {
    expect run.cost.units
      == (price(Usage { runs: 1, sheets: run.sheets }, paper, setup) + 999) / 1000
    for title in run.titles {
      alone = ways([title.job], paper, setup)[0]
      expect title.cost_alone.units == (price(alone, paper, setup) + 999) / 1000
    }
  }

  for waiting in plan.postponed {
    expect (waiting.reason is :exceeds_stock) == ways([waiting.job], paper, setup).is_empty()
  }
}
