// Divides one paper's jobs into groups, each for one run. Each finish is grouped separately, but
// they all draw on the same stock, so the choice among their groupings is made together. These are
// the stages, in order:
// 1. `Search.new` cuts each finish into batches, and finds the ways to group each (grouping.stet).
// 2. `Search.cheapest` picks a way for each batch, and improves it (exchanges.stet). Where a finish
//    was cut by day, it then merges and exchanges across the days (rescheduling.stet).
// 3. `Search.held_back` tries holding covers back to fill later days' sheets (filling.stet).
// 4. If stock is no limit, `Search.with_ample_stock` follows stage 3 by merging any two runs that
//    would be cheaper as one (merging.stet).
part proofs/packing

import ./calendar { Window, share_a_day }
import ./costs { exact_cost, sheets_shared }
import ./cutting { cut_by_size, is_cut_by_day }
import ./exchanges
import ./grouping { Grouping }
import ./impossible { impossible }
import ./merging
import ./orders { Count, Job, Paper, Positive, Setup }
import ./proofs/counting { shares_out }
import ./rescheduling
import ./sharing { fits_a_sheet, has_one_finish, none_is_late, windows_of }
import ./tariff
import ./tradeoffs { Route, Step, Tradeoffs }

// A search takes time and memory by the square of its size, so a longer list is cut into batches.
// Each cut may cost one more run, which is little among this many jobs.
const most_in_batch = 256

// Every pair of runs is only compared where a paper has no more jobs than this.
pub const most_to_merge = 500

// Jobs of one finish, smallest first, and the ways to group them.
data Batch {
  jobs: List<Job>,
  needs: List<Positive>,
  windows: List<Window>,
  candidates: List<Grouping>,
}

// The candidates that have been found already, for some lists of needs and their windows.
type Known = Map<(List<Positive>, List<Window>), List<Grouping>>

// The ways to group some jobs on a paper, whatever its stock. Finding them is the slow part.
pub type Search {
  pub readonly jobs: ProofOnly<List<Job>>,
  pub readonly paper: Paper,
  pub readonly setup: Setup,
  batches: List<Batch>,
}
  claim every batch in @batches { batch.is_sound(@paper, @setup) }
  claim shares_out(@batches.map(batch => batch.jobs), @jobs)
  claim are_cut_from(@batches, @jobs, @setup)

pub fn Search.new(jobs: [Job], paper: Paper, setup: Setup) -> Search {
  proved require none_is_late(jobs)
  claim result.jobs == jobs and result.paper == paper and result.setup == setup

  Search { jobs: proof_only(jobs), paper, setup, batches: batches(jobs, paper, setup, Known()) }
}

// The same search for other jobs. It doesn't repeat a batch that either of these has searched.
pub fn Search.reusing(jobs: [Job], first: Search, second: Search) -> Search {
  proved require first.paper == second.paper and first.setup == second.setup and none_is_late(jobs)
  claim result.jobs == jobs and result.paper == first.paper and result.setup == first.setup

  var known = Known()
  for batch in first.batches { known[(batch.needs, batch.windows)] = batch.candidates }
  for batch in second.batches { known[(batch.needs, batch.windows)] = batch.candidates }
  Search {
    jobs: proof_only(jobs),
    paper: first.paper,
    setup: first.setup,
    batches: batches(jobs, first.paper, first.setup, known),
  }
}

// What a search reuses makes no difference to it.
pub proof fn searches_agree(a: Search, b: Search) {
  require a.jobs == b.jobs, a.paper == b.paper, a.setup == b.setup
  claim identical(a, b)
}

fn batches(jobs: [Job], paper: Paper, setup: Setup, known: Known) -> List<Batch> {
  proved require are_sound(known, paper, setup) and none_is_late(jobs)
  claim every batch in result { batch.is_sound(paper, setup) }
  claim shares_out(result.map(batch => batch.jobs), jobs) and are_cut_from(result, jobs, setup)

  cut_up(jobs, setup).map(part => Batch.new(part, paper, setup, known))
}

// The jobs of each batch.
fn cut_up(jobs: [Job], setup: Setup) -> List<List<Job>> {
  proved require none_is_late(jobs)
  claim shares_out(result, jobs) and every part in result { fits_a_batch(part, setup) }

  by_finish = jobs.group_by(job => job.finish)
  var all = List<List<Job>>()
  for finish, alike in by_finish {
    invariant every part in all { fits_a_batch(part, setup) }
    invariant every job: Job {
      all.sum(part => part.count_of(job))
        == if _rest.has(job.finish) { 0 } else { jobs.count_of(job) }
    }

    prove every job: Job {
      alike.count_of(job) == if job.finish == finish { jobs.count_of(job) } else { 0 }
    }

    all.append(cut_up_one_finish(alike, setup))
  }

  all
}

fn cut_up_one_finish(jobs: [Job], setup: Setup) -> List<List<Job>> {
  proved require has_one_finish(jobs) and none_is_late(jobs)
  claim shares_out(result, jobs) and every part in result { fits_a_batch(part, setup) }

  if not is_cut_by_day(jobs.size, () => calendar.common_days(jobs, setup)) {
    return cut_by_size(jobs, most_in_batch)
  }

  var all = List<List<Job>>()
  days = calendar.cut_by_day(jobs, setup)
  proof counting.parts_have_no_others(days, jobs)
  for i, day in days {
    invariant every job: Job {
      all.sum(part => part.count_of(job)) == days[..i].sum(done => done.count_of(job))
    }

    all.append(cut_by_size(day, most_in_batch))
  }

  all
}

fn Batch.new(jobs: [Job], paper: Paper, setup: Setup, known: Known) -> Batch {
  proved require are_sound(known, paper, setup)
  proved require fits_a_batch(jobs, setup)
  claim result.jobs == jobs and result.is_sound(paper, setup)

  needs: List<Positive> = jobs.map(job => job.need())
  windows = jobs.map(job => Window.of(job, setup))
  if known.get((needs, windows)) is some(candidates) {
    return Batch { jobs, needs, windows, candidates }
  }

  candidates = grouping.candidates(needs, windows, paper.positions, setup.sheets)
  Batch { jobs, needs, windows, candidates }
}

// A route only counts the runs beyond the fewest for each batch. Its table then stays small, even
// where thousands of days have a batch each.
fn Batch.extra_runs(self, candidate: Grouping) -> Int {
  candidate.groups.size - @candidates[0].groups.size
}

// Choosing this candidate, for the batch at this place in the list.
fn Batch.step_for(self, candidate: Grouping, at: Size) -> Step {
  Step { from: at, to: at + 1, runs: @extra_runs(candidate), sheets: candidate.sheets }
}

// The jobs of each run, in the grouping that the step was made from.
fn Batch.groups(self, step: Step, paper: Paper, setup: Setup) -> List<List<Job>> {
  proved require @is_sound(paper, setup) and @has_candidate(step)
  claim shares_out(result, @jobs)
  claim every group in result { fits_a_sheet(group, paper, setup) }
  claim result.sum(group => tariff.shared_sheets(group, paper, setup)) <= step.sheets
  claim result.size == @candidates[0].groups.size + step.runs

  chosen = @candidates.first_where(
    found => @extra_runs(found) == step.runs and found.sheets == step.sheets
  ) else impossible("each step was made from a candidate")
  prove chosen.is_sound(@needs, paper.positions, setup.sheets)
  var indexes = copy chosen.groups
  if @jobs.size > grouping.most_for_exact_search {
    exchanges.improve(edit indexes, @needs, @windows, paper.positions)
  }

  groups: List<List<Job>> = indexes.map(group => group.map(i => @jobs[i]))
  proof sharing.looked_up(groups, indexes, @jobs, paper, setup)
  prove indexes.sum(group => grouping.length_of(group, @needs, paper.positions) + setup.sheets)
    <= chosen.sheets
  groups
}

// No grouping takes fewer sheets than this, which counts every sheet as full and every copy as
// needed. It takes no search.
pub fn sheets_at_least(jobs: [Job], paper: Paper, setup: Setup) -> Int {
  claim result == tariff.floor_sheets(jobs, paper, setup)

  runs = jobs.size.ceil_div(paper.positions)
  jobs.sum(job => job.need()).ceil_div(paper.positions) + runs * setup.sheets
}

// Whether `cheapest` would find a grouping.
pub fn Search.fits(self, stock: Count) -> Bool {
  claim result == (@least_stock() <= stock)

  @batches.sum(batch => batch.fewest_sheets()) <= stock
}

fn Batch.fewest_sheets(self) -> Int {
  proved require @candidates.size > 0
  claim result == @least_sheets()

  @candidates.last()?.sheets else impossible("covers can always be printed apart")
}

pub data Choice {
  groups: List<List<Job>>,  // the jobs of each run

  // The most sheets that the groups took after any stage so far, from the pick of a way for each
  // batch onward. A later exchange, merge or holding back may have saved some, so the groups may
  // take fewer.
  stock_asked: Int,
}

// The groups hold the search's jobs, and take no more than the stock that was asked for.
pub spec fn Search.allows(self, choice: Choice) -> Bool {
  shares_out(choice.groups, @jobs)
    and (every group in choice.groups { fits_a_sheet(group, @paper, @setup) })
    and choice.groups.sum(group => tariff.shared_sheets(group, @paper, @setup))
      <= choice.stock_asked
    and choice.stock_asked <= tariff.ample_stock(@jobs, @setup)
}

// The cheapest grouping that was found within the stock. Of two that cost the same, it's
// the one that takes less paper.
pub fn Search.cheapest(self, stock: Count) -> Choice? {
  claim if result is some(choice) { @allows(choice) and choice.stock_asked <= stock }
  claim if @jobs.is_empty() or stock == Int.max_value() { result is not none }
  claim if @least_stock() <= stock { result is not none }

  prove if @jobs.is_empty() { @batches.is_empty() } by {
    if @batches.first() is some(batch) { prove @jobs.has(batch.jobs[0]) }
  }

  best = try cheapest_route(@batches, stock, @paper, @setup)
  proof route_fits_ample_stock(best, @batches, @jobs, @paper, @setup)

  var groups = List<List<Job>>()
  for i, step in best.steps {
    invariant every job: Job {
      groups.sum(group => group.count_of(job))
        == @batches[..i].sum(batch => batch.jobs.count_of(job))
    }

    invariant groups.sum(group => tariff.shared_sheets(group, @paper, @setup))
      <= best.steps[..i].sum(done => done.sheets)

    groups.append(@batches[i].groups(step, @paper, @setup))
  }

  spare = stock - best.sheets
  @choose(rescheduling.merge_and_exchange(groups, spare, @paper, @setup), best.sheets)
}

// The same choice, or a cheaper one within the stock that holds some covers back for later days.
pub fn Search.held_back(self, choice: Choice, stock: Count) -> Choice {
  proved require @allows(choice) and choice.stock_asked <= stock
  claim @allows(result) and result.stock_asked <= stock

  spare = stock - choice.stock_asked
  @choose(rescheduling.hold_back(choice.groups, spare, @paper, @setup), choice.stock_asked)
}

// The same choice, made as cheap as it can be with a stock that's no limit.
pub fn Search.with_ample_stock(self, choice: Choice) -> Choice {
  proved require @allows(choice)
  claim @allows(result)
  claim @jobs.size > most_to_merge or merging.are_merged(result.groups, @paper, @setup)

  later = @held_back(choice, Int.max_value())
  proof counting.sum_by_parts(later.groups, @jobs, _ => 1)
  if later.groups.sum(group => group.size) > most_to_merge { return later }
  @choose(merging.merge_all(later.groups, @paper, @setup), later.stock_asked)
}

// These groups, which were reached by way of others that asked for this stock.
fn Search.choose(self, take groups: List<List<Job>>, asked: Int) -> Choice {
  proved require shares_out(groups, @jobs) and asked <= tariff.ample_stock(@jobs, @setup)
  proved require every group in groups { fits_a_sheet(group, @paper, @setup) }
  claim @allows(result) and result.groups == old groups
  claim result.stock_asked == max(asked, sharing.sheets_of(result.groups, @paper, @setup))

  proof groups_fit_ample_stock(groups, @jobs, @paper, @setup)
  taken = groups.sum(group => sheets_shared(group, @paper, @setup))
  Choice { groups, stock_asked: max(asked, taken) }
}

// The cheapest way to choose a grouping for every batch, within the stock.
fn cheapest_route(all: [Batch], stock: Count, paper: Paper, setup: Setup) -> Route? {
  proved require every batch in all { batch.candidates.size > 0 }
  claim if result is some(route) { picks_from_each(route, all) and route.sheets <= stock }
  claim if least_sheets(all) <= stock or stock == Int.max_value() { result is not none }

  // Batches only compete when paper is short. Weighing them against each other takes time and
  // memory by the square of their number, so first each is given its own cheapest.
  steps = List.filled_by(all.size, i => all[i].cheapest_step(i, paper, setup))
  sheets = steps.sum(step => step.sheets)
  if sheets <= stock {
    return Route { runs: steps.sum(step => step.runs), sheets, steps }
  }

  routes_through(all)
    .filter(route => route.sheets <= stock)
    .min_by(route => (exact_cost(route.runs, route.sheets, paper, setup), route.sheets))
}

fn Batch.cheapest_step(self, at: Size, paper: Paper, setup: Setup) -> Step {
  proved require @candidates.size > 0
  claim @has_candidate(result)

  best = @candidates.min_by(
    found => (exact_cost(found.groups.size, found.sheets, paper, setup), found.sheets)
  ) else impossible("covers can always be printed apart")
  @step_for(best, at)
}

// The ways worth having to choose a grouping for every batch.
fn routes_through(all: [Batch]) -> List<Route> {
  proved require every batch in all { batch.candidates.size > 0 }
  claim every route in result { picks_from_each(route, all) }
  claim result.last() is some(route) and route.sheets <= least_sheets(all)

  // A state is the number of batches whose grouping has been chosen.
  var search = Tradeoffs.new(all.size)
  for i, batch in all {
    invariant every step in search.offered { step.from < i and picks_one(step, all) }

    for k, candidate in batch.candidates {
      invariant offers_last_of_each(
        search.offered,
        all,
        if k == batch.candidates.size { i + 1 } else { i },
      )

      search.offer(batch.step_for(candidate, i))
    }
  }

  proof last_candidates_are_a_route(search, all, all.size)
  routes = search.routes()
  prove every route in routes { picks_from_each(route, all) } by {
    one_batch_at_a_time(route.steps, all.size)
  }

  routes
}
