// Why the chosen runs print the front of the queue, and how they compare with those for another
// stock, another price or one job fewer.
part of rationing

// The runs print the front of the queue from the stock, which has run out for the job after that.
pub spec fn serves_front(planned: [Run], queue: [Job], paper: Paper, setup: Setup) -> Bool {
  count = title_count(planned)
  0 <= count <= queue.size
    and prints(planned, queue[..count], paper, setup)
    and total_sheets(planned) <= paper.stock
    and (count == queue.size or has_run_out_for(queue[count], planned, paper, setup))
}

spec fn is_search_of(search: Search, queue: [Job], paper: Paper, setup: Setup) -> Bool {
  search.jobs == queue and search.paper == unlimited(paper) and search.setup == setup
}

pub spec fn is_ample_and_few(queue: [Job], paper: Paper, setup: Setup) -> Bool {
  paper.stock >= tariff.ample_stock(queue, setup) and queue.size <= packing.most_to_merge
}

// With ample stock, a plan takes just what those groups do. With a stock that covers them, it's
// complete and no dearer. Below the floor, a stock isn't ample, and the whole queue may not be
// searched.
pub spec fn follows_ample_choice(
  queue: [Job],
  is_complete: Bool,
  used: Int,
  cents: Int,
  paper: Paper,
  setup: Setup,
) -> Bool {
  is_ample = paper.stock >= tariff.ample_stock(queue, setup)
  floor = tariff.floor_sheets(queue, paper, setup)
  if paper.stock < floor { return not is_ample }
  if not sharing.none_is_late(queue) { return false }

  choice = Search.new(queue, unlimited(paper), setup).ample_choice() else return not is_ample
  ample_sheets = choice.groups.sum(group => sheets_for(group, unlimited(paper), setup))
  ample_cents = choice.groups.sum(group => cents_for(group, unlimited(paper), setup))
  (not is_ample or (is_complete and floor <= used == ample_sheets and cents == ample_cents))
    and (paper.stock < ample_sheets or (is_complete and cents <= ample_cents))
}

// The same, of the options that the best is chosen from.
spec fn offers_ample_choice(
  found: [List<Run>],
  cheapest: packing.Choice?,
  queue: [Job],
  paper: Paper,
  setup: Setup,
) -> Bool {
  is_ample = paper.stock >= tariff.ample_stock(queue, setup)
  if paper.stock < tariff.floor_sheets(queue, paper, setup) { return true }

  choice = cheapest else return not is_ample
  ample_sheets = choice.groups.sum(group => sheets_for(group, unlimited(paper), setup))
  ample_cents = choice.groups.sum(group => cents_for(group, unlimited(paper), setup))
  is_offered = any planned in found {
    title_count(planned) == queue.size
      and total_sheets(planned) == ample_sheets
      and total_cents(planned) == ample_cents
  }

  (not is_ample or (is_offered and found.size == 1)) and (paper.stock < ample_sheets or is_offered)
}

// A queue that `contenders` cuts short runs out within the front, and the stock doesn't cover it.
proof fn rest_would_wait(planned: [Run], front: [Job], queue: [Job], paper: Paper, setup: Setup) {
  require front.size <= queue.size, front == queue[..front.size]
  require front.size == queue.size or tariff.floor_sheets(front, paper, setup) > paper.stock
  require serves_front(planned, front, paper, setup)
  claim serves_front(planned, queue, paper, setup)
  claim front.size == queue.size or tariff.floor_sheets(queue, paper, setup) > paper.stock
  claim title_count(planned) < front.size
    or tariff.floor_sheets(queue, paper, setup) <= total_sheets(planned)

  floor_rises(queue, front.size, paper, setup)
  if title_count(planned) == front.size { floor_is_below_runs(planned, front, paper, setup) }
}

proof fn floor_rises(jobs: [Job], count: Int, paper: Paper, setup: Setup) {
  require 0 <= count <= jobs.size
  claim tariff.floor_sheets(jobs[..count], paper, setup) <= tariff.floor_sheets(jobs, paper, setup)
}

proof fn floor_is_below_runs(planned: [Run], jobs: [Job], paper: Paper, setup: Setup) {
  require prints(planned, jobs, paper, setup)
  claim tariff.floor_sheets(jobs, paper, setup) <= total_sheets(planned)

  groups = planned.map(run => jobs_in(run))
  prove every run in planned { sheets_for(jobs_in(run), paper, setup) <= run.sheets } by {
    if tariff.is_dearer_shared(jobs_in(run), paper, setup) {
      printing.dearer_takes_more_paper(jobs_in(run), paper, setup)
    }
  }

  floor_is_below_groups(groups, jobs, paper, setup)
}

proof fn floor_is_below_groups(groups: [List<Job>], jobs: [Job], paper: Paper, setup: Setup) {
  require counting.shares_out(groups, jobs),
    every group in groups { sharing.fits_a_sheet(group, paper, setup) }
  claim tariff.floor_sheets(jobs, paper, setup)
    <= groups.sum(group => sheets_for(group, paper, setup))

  counting.sum_by_parts(groups, jobs, job => job.exact_need())
  counting.sum_by_parts(groups, jobs, _ => 1)
  groups_hold_their_copies(groups, paper, setup)
  impressions = groups.sum(group => sheets_for(group, paper, setup)) - groups.size * setup.sheets
  prove jobs.sum(job => job.exact_need()).ceil_div(paper.positions) <= impressions
}

proof fn groups_hold_their_copies(groups: [List<Job>], paper: Paper, setup: Setup) {
  require every group in groups { sharing.fits_a_sheet(group, paper, setup) }
  claim groups.sum(group => group.sum(_ => 1)) <= groups.size * paper.positions
  claim groups.sum(group => group.sum(job => job.exact_need()))
    <= (groups.sum(group => sheets_for(group, paper, setup)) - groups.size * setup.sheets)
      * paper.positions

  if groups.last() is some(last) {
    groups_hold_their_copies(groups[..groups.size - 1], paper, setup)
    group_holds_its_copies(last, paper, setup)
  }
}

proof fn group_holds_its_copies(group: [Job], paper: Paper, setup: Setup) {
  require sharing.fits_a_sheet(group, paper, setup)
  claim group.sum(job => job.exact_need())
    <= (sheets_for(group, paper, setup) - setup.sheets) * paper.positions

  needs = tariff.needs_of(group)
  length = layout.least_length(needs, paper.positions)
  layout.positions_hold_the_copies(needs, length)
  prove needs.sum() == group.sum(job => job.exact_need())
  apart_holds_the_copies(group, paper, setup)
}

proof fn apart_holds_the_copies(jobs: [Job], paper: Paper, setup: Setup) {
  claim jobs.sum(job => job.exact_need())
    <= (jobs.sum(job => tariff.lone_sheets(job, paper, setup)) - jobs.size * setup.sheets)
      * paper.positions

  if jobs.size > 0 { apart_holds_the_copies(jobs[..jobs.size - 1], paper, setup) }
}

proof fn repricing_serves_the_same(
  free: [Run],
  charged: [Run],
  queue: [Job],
  paper: Paper,
  setup: Setup,
) {
  require serves_front(free, queue, paper, setup.free()), charged.size == free.size
  require every i in 0..free.size { is_repriced(charged[i], free[i], setup) }
  claim serves_front(charged, queue, paper, setup) and title_count(charged) == title_count(free)

  prove every i in 0..free.size { charged[i].titles.size == free[i].titles.size }
  prove every job: Job { times_printed(charged, job) == times_printed(free, job) }

  if queue.get(title_count(free)) is some(next) {
    left = paper.stock - total_sheets(free)
    prove every i in 0..free.size { not charged[i].has_room_for(next, left) } by {
      prove not free[i].has_room_for(next, left)
      printing.price_is_ignored(jobs_in(free[i]) + [next], paper, setup)
    }
  }
}

pub proof fn free_setups_reach_no_further(queue: List<Job>, paper: Paper, setup: Setup) {
  require can_queue(queue, paper), queue.size <= most_to_retry
  claim if best_runs(queue, paper, setup) returns priced
      and best_runs(queue, paper, setup.free()) returns free {
    title_count(free) <= title_count(priced)
  }
}

// A claim of `options` can only be used elsewhere if it calls `options` through another function.
// To a proof, this is none if the call doesn't return.
fn options_without_last(
  queue: [Job],
  search: Search,
  paper: Paper,
  setup: Setup,
) -> List<List<Run>>? {
  proved require queue.size > 0 and is_search_of(search, queue, paper, setup)
  proved require can_queue(queue, paper)

  others = queue[..queue.size - 1]
  options(others, Search.reusing(others, search, search), paper, setup)
}

spec fn none_is_whole(found: [List<Run>], queue: [Job]) -> Bool {
  every planned in found { title_count(planned) < queue.size }
}

proof fn options_agree(
  others: List<Job>,
  fewer: Search,
  queue: List<Job>,
  search: Search,
  paper: Paper,
  setup: Setup,
) {
  require 0 < queue.size <= most_to_step_through, others == queue[..queue.size - 1]
  require can_queue(queue, paper)
  require is_search_of(fewer, others, paper, setup), is_search_of(search, queue, paper, setup)
  claim if options(others, fewer, paper, setup) returns before
      and options(queue, search, paper, setup) returns after {
    if none_is_whole(after, queue) { after == before }
  }

  if options(queue, search, paper, setup) returns after and none_is_whole(after, queue) {
    reused = Search.reusing(queue[..queue.size - 1], search, search)
    packing.searches_agree(reused, fewer)
  }
}

proof fn last_job_changes_no_search(
  others: List<Job>,
  queue: List<Job>,
  paper: Paper,
  setup: Setup,
) {
  require 0 < queue.size <= most_to_step_through, others == queue[..queue.size - 1]
  require can_queue(queue, paper)
  claim if runs_at_price(others, paper, setup) returns before
      and runs_at_price(queue, paper, setup) returns after {
    title_count(after) == queue.size or after == before
  }

  if runs_at_price(others, paper, setup) returns before
      and runs_at_price(queue, paper, setup) returns after {
    if contenders(queue, paper, setup).size < queue.size {
      // Both queues are cut short at the same job.
      prove contenders(others, paper, setup) == contenders(queue, paper, setup)
      prove after == before
    } else if title_count(after) < queue.size {
      fewer = Search.new(others, unlimited(paper), setup)
      options_agree(others, fewer, queue, Search.new(queue, unlimited(paper), setup), paper, setup)
    }
  }
}

proof fn last_job_changes_no_retry(
  others: List<Job>,
  queue: List<Job>,
  printed: Int,
  paper: Paper,
  setup: Setup,
) {
  require 0 < queue.size <= most_to_step_through, others == queue[..queue.size - 1]
  require can_queue(queue, paper), printed <= others.size
  claim if retried_with_free_setups(others, printed, paper, setup) returns before
      and retried_with_free_setups(queue, printed, paper, setup) returns after {
    (after is some(planned) and title_count(planned) == queue.size) or after == before
  }

  last_job_changes_no_search(others, queue, paper, setup.free())
}

pub proof fn last_job_changes_nothing(
  others: List<Job>,
  queue: List<Job>,
  paper: Paper,
  setup: Setup,
) {
  require 0 < queue.size <= most_to_step_through, others == queue[..queue.size - 1]
  require can_queue(queue, paper)
  claim if best_runs(others, paper, setup) returns before
      and best_runs(queue, paper, setup) returns after {
    title_count(after) == queue.size or after == before
  }

  last_job_changes_no_search(others, queue, paper, setup)
  if best_runs(others, paper, setup) returns _ and best_runs(queue, paper, setup) returns _ {
    printed = job_count(runs_at_price(others, paper, setup))
    last_job_changes_no_retry(others, queue, printed, paper, setup)
  }
}
