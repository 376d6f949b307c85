// Compares the planner with a slow model that tries every way to group the jobs and to deal out the
// positions, and on larger orders with a quicker one. The models call nothing of the planner's.
import random
import time
import ./draws { drawn_board, drawn_setup, with_dates }
import ./orders { Job, Money, Order, Paper, Setup }
import ./planner
import ./samples { board, cover, date }

// What some runs take, not counting their price.
pub data Usage { runs: Int, sheets: Int }

pub fn may_print(job: Job, day: time.Date, setup: Setup) -> Bool {
  if job.ready is some(ready) and day < ready { return false }
  if day > job.deadline { return false }

  most = setup.days_early else return true
  job.deadline <= (day.plus_days(most) else panic("the tests' dates are far from the last"))
}

// Every job that the models see is due in March, so no other day could help.
const march: List<time.Date> = date("2027-03-01").through(date("2027-03-31"))

// The days that suit all these jobs.
fn days_for(jobs: [Job], setup: Setup) -> List<time.Date> {
  march.filter(day => jobs.all(job => may_print(job, day, setup)))
}

// The fewest impressions for these jobs, if they can share a sheet.
fn impressions(jobs: [Job], positions: Int) -> Int? {
  first = jobs.first() else return 0
  if jobs.any(job => job.finish != first.finish) { return none }

  var lengths = List<Int>()
  for given in 1..=positions {
    rest = impressions(jobs[1..], positions - given) else continue
    lengths.push(max(rest, (first.quantity + first.spoilage + given - 1) / given))
  }

  lengths.min()
}

// What one run of all these jobs would take, if they can share a sheet.
pub fn shared_run(jobs: [Job], paper: Paper, setup: Setup) -> Usage? {
  if jobs.size > paper.positions or days_for(jobs, setup).is_empty() { return none }
  Usage { runs: 1, sheets: setup.sheets + (try impressions(jobs, paper.positions)) }
}

fn partitions(jobs: [Job]) -> List<List<List<Job>>> {
  first = jobs.first() else return [[]]
  var all = List<List<List<Job>>>()
  for groups in partitions(jobs[1..]) {
    for i in 0..=groups.size {
      var extended = copy groups
      if i == groups.size { extended.push([first]) } else { extended[i].push(first) }
      all.push(extended)
    }
  }

  all
}

// Every way to print all these jobs from the stock.
fn ways(jobs: [Job], paper: Paper, setup: Setup) -> List<Usage> {
  all = partitions(jobs).filter_map(groups => {
    var sheets = 0
    for group in groups {
      if days_for(group, setup).is_empty() { return none }
      sheets += setup.sheets + (try impressions(group, paper.positions))
    }

    Usage { runs: groups.size, sheets }
  })

  all.filter(way => way.sheets <= paper.stock)
}

// Twelve jobs have four million groupings, which is too many to list. This works out the same
// answers for each set of the jobs from those for smaller sets. A set has a bit for each job.
//
// It returns the fewest impressions in all, for each number of runs that could print these jobs.
fn fewest_impressions(alike: [Job], positions: Int, setup: Setup) -> Map<Int, Int> {
  // `days[set]` has a bit for each day of March that suits that set.
  var days: List<Int> = [-1]
  for job in alike {
    own = days_for([job], setup).sum(day => 1 << day.day)
    days.extend(days.map(others => others & own))
  }

  // `lengths[set][n]` is the shortest run for that set on n positions.
  var lengths: List<List<Int?>> = [List.filled(positions + 1, some(0))]
  for job in alike {
    lengths.extend(lengths.map(others => List.filled_by(positions + 1, n => {
      List
        .filled_by(n, i => i + 1)
        .filter_map(
          given => max(try others[n - given], (job.quantity + job.spoilage + given - 1) / given)
        )
        .min()
    })))
  }

  // `totals[set][n]` is the fewest impressions for that set in n runs.
  var totals: List<List<Int?>> = [[0]]
  for _ in alike {
    // The sets so far are those without this job. Its run takes any part of each.
    bit = totals.size
    for others in 0..bit {
      var best: List<Int?> = List.filled(totals[others].size + 1, none), part = others
      loop {
        if days[bit + part] != 0 and lengths[bit + part][positions] is some(length) {
          for runs, found in totals[others - part] {
            total = length + (found else continue)
            best[runs + 1] = min(total, best[runs + 1] else total)
          }
        }

        if part == 0 { break }
        part = (part - 1) & others
      }

      totals.push(best)
    }
  }

  var by_runs = Map<Int, Int>()
  for runs, found in totals[totals.size - 1] { by_runs[runs] = found else continue }
  by_runs
}

// Of the ways to print all these jobs from the stock, the one with the fewest sheets for each
// number of runs.
pub fn best_ways(jobs: [Job], paper: Paper, setup: Setup) -> List<Usage> {
  var all: List<Usage> = [Usage { runs: 0, sheets: 0 }]
  for _, alike in jobs.group_by(job => job.finish) {
    options = fewest_impressions(alike, paper.positions, setup)
    all = all.flat_map(way => options.map((runs, length) => Usage {
      runs: way.runs + runs,
      sheets: way.sheets + length + runs * setup.sheets,
    }))
  }

  best_of(all.filter(way => way.sheets <= paper.stock))
}

fn best_of(all: [Usage]) -> List<Usage> {
  var best = all.sorted_by(way => (way.runs, way.sheets))
  best.dedup_by(way => way.runs)
  best
}

// Drops the least urgent job until the rest fit.
fn accepted_jobs(jobs: [Job], paper: Paper, setup: Setup) -> (List<Job>, List<Usage>) {
  var kept = jobs.filter(job => not ways([job], paper, setup).is_empty())
  kept.sort_by(job => (job.deadline, job.quantity + job.spoilage))
  loop {
    found = best_ways(kept, paper, setup)
    if not found.is_empty() { return (kept, found) }
    _ = kept.pop()
  }
}

// In thousandths of a cent.
pub fn price(way: Usage, paper: Paper, setup: Setup) -> Int {
  1000 * way.runs * setup.cost.units + way.sheets * paper.price_per_1000.units
}

type Quantity = Int where 1 <= it <= 2000
type Day = Int where 1 <= it <= 3
type Positions = Int where 1 <= it <= 6
type Stock = Int where 0 <= it <= 3000
data Draft { quantity: Quantity, spoilage: u8, day: Day, is_matte: Bool }

test "a small order gets the model's jobs, at the model's lowest cost" (
  drafts: List<Draft>,
  positions: Positions,
  stock: Stock,
  paper_cents: u16,
  setup_cents: u16,
  setup_sheets: u8,
) {
  setup = Setup { cost: Money.units(setup_cents), sheets: setup_sheets }
  paper = Paper { name: "board", positions, stock, price_per_1000: Money.units(paper_cents) }
  var jobs = List<Job>()
  for i, draft in drafts.first_items(6) {
    finish = if draft.is_matte { "matte" } else { "gloss" }
    jobs.push(cover("{i}", draft.quantity, draft.day, draft.spoilage, finish: finish))
  }

  // This tries the two models against each other too.
  (accepted, best) = accepted_jobs(jobs, paper, setup)
  expect best == best_of(ways(accepted, paper, setup))
  expect best_ways(jobs, paper, setup) == best_of(ways(jobs, paper, setup))
  expect_models_plan(jobs, paper, setup)
}

test "a small order with dates gets the model's jobs, at the model's lowest cost" (seed: u32) {
  var rng = random.new(seed)
  Order { setup, papers, jobs } = with_dates(edit rng, Order {
    setup: drawn_setup(edit rng),
    papers: [board(1 + rng.below(6), rng.below(4000))],
    jobs: List.filled_by(rng.below(7), i => cover("{i}", 1 + rng.below(2000))),
  })

  expect best_ways(jobs, papers[0], setup) == best_of(ways(jobs, papers[0], setup))
  expect_models_plan(jobs, papers[0], setup)
}

test "up to twelve jobs to each finish are planned as well as the model plans them" (seed: u32) {
  set_time_limit(120s)
  var rng = random.new(seed)
  expect_models_plans(edit rng, has_dates: false)
}

test "up to twelve dated jobs to each finish, besides late ones, are planned as the model does" (
  seed: u32,
) {
  set_time_limit(120s)
  var rng = random.new(seed)
  expect_models_plans(edit rng, has_dates: true)
}

fn expect_models_plans(edit rng: random.Rng, has_dates: Bool) {
  var setup = drawn_setup(edit rng)
  positions = 2 + rng.below(12)

  // Round quantities are the likeliest to tie, and to fill a sheet exactly.
  step = [1, 500][rng.below(2)]
  var jobs = List<Job>()
  for finish, count in [12, rng.below(13), rng.below(7)] {
    for _ in 0..count {
      quantity = step * (1 + rng.below(10_000 / step))
      spoilage = 50 * rng.below(2)
      jobs.push(cover("{jobs.size}", quantity, 1 + rng.below(4), spoilage, finish: "{finish}"))
    }
  }

  if has_dates {
    dated = with_dates(edit rng, Order { setup, papers: [], jobs })
    (setup, jobs) = (dated.setup, dated.jobs)
    jobs.push(Job { ..cover("late", 1000, finish: "0"), ready: march[1] })
  }

  rng.shuffle(edit jobs)
  roomy = drawn_board(edit rng, positions)

  // With a sheet less than the cheapest plan takes, it has to add a setup or postpone a job.
  used = expect_models_plan(jobs, roomy, setup)
  expect_models_plan(jobs, Paper { ..roomy, stock: used - 1 }, setup)
  expect_models_plan(jobs, Paper { ..roomy, stock: rng.below(used) }, setup)
}

// Returns the sheets that the plan uses.
fn expect_models_plan(jobs: List<Job>, paper: Paper, setup: Setup) -> ignorable Int {
  plan = planner.plan(Order { setup, papers: [paper], jobs })
  (accepted, best) = accepted_jobs(jobs, paper, setup)
  expect plan.runs.flat_map(run => run.titles.map(title => title.job.title)).sorted()
    == accepted.map(job => job.title).sorted()

  used = Usage { runs: plan.runs.size, sheets: plan.sheets_used(paper) }
  expect (price(used, paper, setup), used.sheets)
    == best.map(way => (price(way, paper, setup), way.sheets)).min()

  for run in plan.runs {
    from = max(run.from() else march[0], march[0])
    expect days_for(run.jobs(), setup) == from.through(run.due())
    expect run.cost.units
      == (price(Usage { runs: 1, sheets: run.sheets }, paper, setup) + 999) / 1000
    for title in run.titles {
      alone = ways([title.job], paper, setup)[0]
      expect title.cost_alone.units == (price(alone, paper, setup) + 999) / 1000
    }
  }

  for waiting in plan.postponed {
    is_late = days_for([waiting.job], setup).is_empty()
    expect (waiting.reason is :artwork_late) == is_late
    expect (waiting.reason is :exceeds_stock)
      == (not is_late and ways([waiting.job], paper, setup).is_empty())
  }

  used.sheets
}
