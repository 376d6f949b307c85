// Chooses the runs for one paper's queue, and how far down the queue its stock goes. These are the
// stages, in order:
// 1. `contenders` leaves out the back of the queue, which the stock couldn't reach.
// 2. `unrationed` plans as if stock were no limit. If the stock covers all that the search asked
//    for, that's the only option. Otherwise its runs are one option, if they fit.
// 3. `options` looks for more within the stock, in one of two ways:
//    - If the search can fit the whole queue, or the queue is too long to step through,
//      `rationed_runs` plans as many jobs as fit, and `with_leftover` adds those that it then can.
//    - Otherwise it goes back to stage 2 without the last job, and `with_last` adds that job to
//      each option that has room.
// 4. `best_of` chooses among the options.
// 5. If a job still waits, `retried_with_free_setups` goes through stages 1 to 4 once more.
part proofs/rationing

import ./impossible { impossible }
import ./layout
import ./orders { Count, Job, Paper, Setup }
import ./packing { Search }
import ./printing {
  add_if_room, cents_for, cost, is_repriced, job_count, repriced, runs_for_each, sheets, sheets_for,
  sheets_to_print, title_count, unlimited,
}
import ./promises {
  has_run_out_for, jobs_in, leaves_none_apart, prints, times_printed, total_cents, total_sheets,
}
import ./proofs/counting
import ./queues { can_queue }
import ./runs { Run }
import ./sharing
import ./tariff

// A queue that doesn't fit is shortened one job at a time, which takes a search for each. This many
// lets a job be added to 500 others. A longer queue is halved instead, and then a job that waits
// may affect the others.
pub const most_to_step_through = 501

// A queue that's longer than this isn't retried with free setups, which doubles the searches. With
// a lower limit than the one above, a job that waits could cost the others their retry.
pub const most_to_retry = most_to_step_through

// Runs for the front of the queue. If the stock covers the runs that ample stock would get, these
// print the whole queue too, and cost no more.
pub fn best_runs(queue: [Job], paper: Paper, setup: Setup) -> List<Run> {
  proved require can_queue(queue, paper)
  claim serves_front(result, queue, paper, setup)
  claim follows_ample_choice(
    queue,
    title_count(result) == queue.size,
    total_sheets(result),
    total_cents(result),
    paper,
    setup,
  )

  claim if is_ample_and_few(queue, paper, setup) { leaves_none_apart(result, paper, setup) }

  planned = runs_at_price(queue, paper, setup)
  retried_with_free_setups(queue, job_count(planned), paper, setup) else planned
}

// Stages 1 to 4, from searches that all go by this setup's price.
fn runs_at_price(queue: [Job], paper: Paper, setup: Setup) -> List<Run> {
  proved require can_queue(queue, paper)
  claim serves_front(result, queue, paper, setup)
  claim follows_ample_choice(
    queue,
    title_count(result) == queue.size,
    total_sheets(result),
    total_cents(result),
    paper,
    setup,
  )

  claim if is_ample_and_few(queue, paper, setup) { leaves_none_apart(result, paper, setup) }

  front = contenders(queue, paper, setup)
  planned = best_of(options(front, Search.new(front, unlimited(paper), setup), paper, setup))
  proof rest_would_wait(planned, front, queue, paper, setup)
  planned
}

// The front of the queue that's worth a search. It ends at the first job that the stock couldn't
// stretch to even with no waste, if that's among those that are stepped through.
fn contenders(queue: [Job], paper: Paper, setup: Setup) -> [Job] {
  claim result.size <= queue.size and result == queue[..result.size]
  claim result.size == queue.size or tariff.floor_sheets(result, paper, setup) > paper.stock
  claim every count in 0..min(result.size, most_to_step_through + 1) {
    tariff.floor_sheets(queue[..count], paper, setup) <= paper.stock
  }

  for count in 0..=min(queue.size, most_to_step_through) {
    if packing.sheets_at_least(queue[..count], paper, setup) > paper.stock { return queue[..count] }
  }

  queue
}

// Some ways to print the front of the queue from the stock. If none of them prints the last job,
// they're just the ways for the queue without it, so that job can't affect the others.
fn options(queue: [Job], take search: Search, paper: Paper, setup: Setup) -> List<List<Run>> {
  proved require is_search_of(search, queue, paper, setup)
  proved require can_queue(queue, paper)
  decreases queue.size
  claim result.size > 0
  claim every planned in result { serves_front(planned, queue, paper, setup) }
  claim offers_ample_choice(result, (old search).ample_choice(), queue, paper, setup)
  claim if is_ample_and_few(queue, paper, setup)
      and tariff.floor_sheets(queue, paper, setup) <= paper.stock {
    every planned in result { leaves_none_apart(planned, paper, setup) }
  }

  claim if 0 < queue.size <= most_to_step_through and none_is_whole(result, queue) {
    options_without_last(queue, old search, paper, setup) == some(result)
  }

  var as_if_ample = List<List<Run>>()
  if unrationed(queue, search, paper, setup) is some(whole) {
    if whole.is_final { return [whole.runs] }
    as_if_ample.push(whole.runs)
  }

  if search.fits(paper.stock) or queue.size > most_to_step_through {
    return [rationed_runs(queue, search, paper, setup)] + as_if_ample
  }

  // Every option is kept, since a dearer one may be the only one with room for a later job.
  others = queue[..queue.size - 1]
  search = Search.reusing(others, search, search)
  with_last(options(others, search, paper, setup), queue, paper, setup) + as_if_ample
}

// Runs for the whole queue that fit the stock, from a search that ignored it.
data Unrationed {
  runs: List<Run>,

  // Whether the stock also covers every grouping on the way to those of ample stock. If it doesn't,
  // a search within the stock goes another way, and what that finds may be better or worse.
  is_final: Bool,
}

// The runs that ample stock would get. If those don't fit, it's the runs from before their last
// savings, which may have taken more paper. It's none if neither fits.
fn unrationed(queue: [Job], search: Search, paper: Paper, setup: Setup) -> Unrationed? {
  proved require is_search_of(search, queue, paper, setup)
  proved require can_queue(queue, paper)
  claim if result is some(whole) {
    serves_front(whole.runs, queue, paper, setup)
      and title_count(whole.runs) == queue.size
      and (whole.is_final or paper.stock < tariff.ample_stock(queue, setup))
      and (not is_ample_and_few(queue, paper, setup) or leaves_none_apart(whole.runs, paper, setup))
  }

  claim offers_ample_choice(
    if result is some(whole) { [whole.runs] } else { [] },
    search.ample_choice(),
    queue,
    paper,
    setup,
  )

  // This test only saves a search for runs that couldn't fit.
  if packing.sheets_at_least(queue, paper, setup) > paper.stock { return none }

  first = search.cheapest(Int.max_value()) else impossible("any jobs fit an ample stock")
  ample = search.with_ample_stock(first)
  proof printing.printing_takes_no_more(ample.groups, unlimited(paper), setup)
  if sheets_to_print(ample.groups, paper, setup) <= paper.stock {
    planned = runs_for_each(ample.groups, proof_only(queue), paper, setup)
    proof printing.merged_groups_leave_none_apart(ample.groups, planned, paper, setup)
    return Unrationed { runs: planned, is_final: ample.stock_asked <= paper.stock }
  }

  if sheets_to_print(first.groups, paper, setup) > paper.stock { return none }
  Unrationed { runs: runs_for_each(first.groups, proof_only(queue), paper, setup), is_final: false }
}

// Runs for as many jobs from the front of the queue as a search within the stock finds room for.
fn rationed_runs(queue: [Job], take whole: Search, paper: Paper, setup: Setup) -> List<Run> {
  proved require is_search_of(whole, queue, paper, setup)
  proved require can_queue(queue, paper)
  claim serves_front(result, queue, paper, setup)
  claim if (old whole).least_stock() <= paper.stock { title_count(result) == queue.size }

  (fitting, search) = most_that_fit(queue, whole, paper.stock)
  first = search.cheapest(paper.stock) else impossible("these jobs fit the stock")
  choice = search.held_back(first, paper.stock)
  planned = runs_for_each(choice.groups, proof_only(queue[..fitting]), paper, setup)
  with_leftover(planned, queue, paper, setup)
}

// Among many jobs the search isn't exact, so it may leave paper over. This adds the next jobs in
// the queue for as long as there's room.
fn with_leftover(take planned: List<Run>, queue: [Job], paper: Paper, setup: Setup) -> List<Run> {
  proved require can_queue(queue, paper) and total_sheets(planned) <= paper.stock
  proved require 0 <= title_count(planned) <= queue.size
    and prints(planned, queue[..title_count(planned)], paper, setup)
  claim serves_front(result, queue, paper, setup)
  claim title_count(result) >= title_count(old planned)

  var accepted = job_count(planned)
  while accepted < queue.size {
    invariant title_count(old planned) <= accepted <= queue.size
      and accepted == title_count(planned)

    // The runs always print the front of the queue, from the stock.
    invariant prints(planned, queue[..accepted], paper, setup)
      and total_sheets(planned) <= paper.stock

    if not add_if_room(edit planned, queue[accepted], paper, setup) { break }
    accepted += 1
  }

  planned
}

// How many jobs from the front of the queue the stock is enough for, and the search for those.
fn most_that_fit(queue: [Job], take whole: Search, stock: Count) -> (Int, Search) {
  proved require whole.jobs == queue and sharing.none_is_late(queue)
  claim 0 <= result.0 <= queue.size and result.1.jobs == queue[..result.0]
  claim result.1.paper == (old whole).paper and result.1.setup == (old whole).setup
  claim result.0 == 0 or result.1.least_stock() <= stock
  claim if (old whole).least_stock() <= stock { result.0 == queue.size }

  if whole.fits(stock) { return (queue.size, whole) }

  // As the two ends close in, most finishes have the same jobs in the middle as at one of them.
  var fitting = 0, below = Search.new([], whole.paper, whole.setup)
  var too_many = queue.size, above = whole
  while too_many - fitting > 1 {
    middle = (fitting + too_many) / 2
    search = Search.reusing(queue[..middle], below, above)
    if search.fits(stock) {
      (fitting, below) = (middle, search)
    } else {
      (too_many, above) = (middle, search)
    }
  }

  (fitting, below)
}

// Adds the last job to each option that prints all the others, and has room for it.
fn with_last(
  take found: List<List<Run>>,
  queue: [Job],
  paper: Paper,
  setup: Setup,
) -> List<List<Run>> {
  proved require queue.size > 0 and can_queue(queue, paper)
  proved require every planned in found {
    serves_front(planned, queue[..queue.size - 1], paper, setup)
  }

  claim result.size == (old found).size
  claim every planned in result { serves_front(planned, queue, paper, setup) }
  claim if none_is_whole(result, queue) { result == old found }

  last = queue.size - 1
  for edit planned in found {
    if job_count(planned) == last { _ = add_if_room(edit planned, queue[last], paper, setup) }
  }

  prove every i in 0..found.size {
    title_count(found[i]) == queue.size or found[i] == (old found)[i]
  }

  found
}

// The option that prints the most jobs, for the least money, and then from the least paper.
fn best_of(found: [List<Run>]) -> List<Run> {
  proved require found.size > 0
  claim found.has(result)
  claim every other in found {
    title_count(other) < title_count(result)
      or (title_count(other) == title_count(result) and total_cents(other) >= total_cents(result))
  }

  found.min_by(planned => (-job_count(planned), cost(planned), sheets(planned)))
    else impossible("there's an option")
}

// The search weighs paper against setups, and the quicker one may then miss a grouping that fits.
// With free setups it only saves paper. That's dearer, so this is none unless it prints more than
// the jobs that are printed already.
fn retried_with_free_setups(queue: [Job], printed: Int, paper: Paper, setup: Setup) -> List<Run>? {
  proved require can_queue(queue, paper)
  claim if result is some(planned) {
    serves_front(planned, queue, paper, setup) and title_count(planned) > printed
  }

  if printed == queue.size or setup.cost == 0 { return none }
  if contenders(queue, paper, setup).size > most_to_retry { return none }

  thrifty = runs_at_price(queue, paper, setup.free())
  if job_count(thrifty) <= printed { return none }
  charged = repriced(thrifty, setup)
  proof repricing_serves_the_same(thrifty, charged, queue, paper, setup)
  charged
}
