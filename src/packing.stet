// Chooses the runs for one paper's jobs. Each finish is grouped separately, but they all draw on
// the same stock, so the choice among their groupings is made together.
import ./exchanges
import ./grouping { Grouping }
import ./orders { Job, Paper, Positive, Setup }
import ./tradeoffs { Route, Step, Tradeoffs }

// A search takes time and memory by the square of its size, so a longer list is cut into batches.
// Each cut may cost one more run, which is little among this many jobs.
const most_in_batch = 256

// Jobs of one finish, smallest first, and the ways to group them.
data Batch { jobs: List<Job>, needs: List<Positive>, candidates: List<Grouping> }

fn batches(jobs: [Job], paper: Paper, setup: Setup) -> List<Batch> {
  var all = List<Batch>()
  for _, alike in jobs.group_by(job => job.finish) {
    by_size = alike.sorted_by(job => job.need())
    for part in by_size.chunks(most_in_batch) {
      needs: List<Positive> = part.map(job => job.need())
      candidates = grouping.candidates(needs, paper.positions, setup.sheets)
      all.push(Batch { jobs: part, needs, candidates })
    }
  }

  all
}

// No grouping takes fewer sheets than this, which counts every sheet as full and every copy as
// needed. It takes no search.
pub fn sheets_at_least(jobs: [Job], paper: Paper, setup: Setup) -> Int {
  runs = jobs.size.ceil_div(paper.positions)
  jobs.sum(job => job.need()).ceil_div(paper.positions) + runs * setup.sheets
}

// Whether `cheapest` would find a grouping.
pub fn fits_stock(jobs: [Job], paper: Paper, setup: Setup) -> Bool {
  fewest_sheets = batches(jobs, paper, setup)
    .sum(batch => batch.candidates.last()?.sheets else panic("covers can always be printed apart"))

  fewest_sheets <= paper.stock
}

pub data Choice {
  groups: List<List<Job>>,  // the jobs of each run

  // The least stock with which the search makes this choice. It's counted before the exchanges, so
  // the groups may take fewer sheets.
  stock_asked: Int,
}

// The cheapest grouping that was found within the paper's stock. Of two that cost the same, it's
// the one that takes less paper.
pub fn cheapest(jobs: [Job], paper: Paper, setup: Setup) -> Choice? {
  all = batches(jobs, paper, setup)

  // A state is the number of batches whose grouping has been chosen.
  var search = Tradeoffs.new(all.size)
  for i, batch in all {
    invariant every step in search.offered { step.from < i }

    for candidate in batch.candidates {
      invariant every step in search.offered { step.from <= i }

      search.offer(Step {
        from: i,
        to: i + 1,
        runs: candidate.groups.size,
        sheets: candidate.sheets,
      })
    }
  }

  in_stock = search.routes().filter(route => route.sheets <= paper.stock)
  best = try in_stock.min_by(route => (exact_cost(route, paper, setup), route.sheets))

  var groups = List<List<Job>>()
  for step in best.steps {
    batch = all[step.from]
    chosen = batch.candidates.first_where(candidate => candidate.groups.size == step.runs)
      else panic("each step was made from a candidate")
    var indexes = copy chosen.groups
    if batch.jobs.size > grouping.most_for_exact_search {
      exchanges.improve(edit indexes, batch.needs, paper.positions)
    }

    for group in indexes { groups.push(group.map(i => batch.jobs[i])) }
  }

  Choice { groups, stock_asked: best.sheets }
}

// In thousandths of a cent, before each run's cost is rounded.
fn exact_cost(route: Route, paper: Paper, setup: Setup) -> Int {
  route.runs * setup.cost.units * 1000 + route.sheets * paper.price_per_1000.units
}
