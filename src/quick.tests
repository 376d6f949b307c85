// Limits what the quicker search, for more than twelve jobs to a finish, may cost above the best.
import random
import ./draws { drawn_paper, drawn_setup }
import ./model { Usage, best_ways, price }
import ./orders { Job, Order, Paper, Setup }
import ./planner
import ./samples { ample, cover, silk, silk_setup }

fn drawn_covers(edit rng: random.Rng, count: Size) -> List<Job> {
  List.filled_by(count, i => cover("{i}", 500 + rng.below(9501), paper: "Silk"))
}

// In thousandths of a cent.
fn planned_price(jobs: List<Job>, paper: Paper, setup: Setup) -> Int {
  plan = planner.plan(Order { setup, papers: [paper], jobs })
  expect plan.postponed.is_empty()
  price(Usage { runs: plan.runs.size, sheets: plan.sheets_used(paper) }, paper, setup)
}

// No plan is cheaper than one with the fewest runs, and no surplus or blank position.
fn floor_price(jobs: [Job], paper: Paper, setup: Setup) -> Int {
  runs = jobs.size.ceil_div(paper.positions)
  impressions = jobs.sum(job => job.quantity + job.spoilage).ceil_div(paper.positions)
  price(Usage { runs, sheets: impressions + runs * setup.sheets }, paper, setup)
}

// In hundredths of a percent, rounded up.
fn excess(paid: Int, least: Int) -> Int { ((paid - least) * 10_000).ceil_div(least) }

// The orders are always the same ones, since these limits are measurements and not guarantees.
test "thirteen covers cost a few percent more than the best grouping" {
  set_time_limit(120s)
  (positions, on_average, at_worst) = each((2, 0, 0), (4, 150, 500), (8, 275, 800), (16, 225, 600))
  paper = Paper { ..silk(ample), positions }
  var rng = random.new(1)
  excesses = List.filled_by(40, _ => {
    jobs = drawn_covers(edit rng, 13)
    best = best_ways(jobs, paper, silk_setup).map(way => price(way, paper, silk_setup)).min()
    excess(planned_price(jobs, paper, silk_setup), best else panic("the stock is ample"))
  })

  expect excesses.all(found => 0 <= found <= at_worst)
  expect excesses.sum() <= on_average * excesses.size
}

// Nothing can work out the best for these, but it's no lower than the floor.
test "a long list comes closer to the floor, the longer it is" {
  set_time_limit(120s)
  (count, at_worst) = each((40, 1250), (200, 300), (1000, 60))
  var rng = random.new(each(1, 2, 3))
  jobs = drawn_covers(edit rng, count)
  paper = Paper { ..silk(ample), positions: each(4, 8) }
  expect excess(planned_price(jobs, paper, silk_setup), floor_price(jobs, paper, silk_setup))
    <= at_worst
}

// This limit holds for any order. Among the groupings that the search tries is one that fills each
// sheet with neighbors in size, from the largest down, at one position each. There, every run but
// the first is no longer than the average need in the run before it.
test "each 256 jobs cost at most one run of the largest more than the floor" (seed: u32) {
  set_time_limit(120s)
  var rng = random.new(seed)
  setup = drawn_setup(edit rng)
  paper = drawn_paper(edit rng)

  // The needs may be all the same, close together or far apart.
  (least, spread) = (1 + rng.below(5000), 1 << rng.below(17))
  count = 13 + rng.below([30, 300][rng.below(2)])
  jobs = List.filled_by(count, i => cover("{i}", least + rng.below(spread)))

  largest = jobs.map(job => job.quantity).max() else panic("there are jobs")
  one_run = price(Usage { runs: 1, sheets: largest + setup.sheets }, paper, setup)
  expect planned_price(jobs, paper, setup)
    <= floor_price(jobs, paper, setup) + count.ceil_div(256) * one_run
}
