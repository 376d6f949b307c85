// Makes one run of two, where that's cheaper. Each group is the jobs of one run. There are two
// passes, which weigh a pair differently:
// - `merge_nearby` may spend the last of a short stock, so it wants a saving that shows on the
//   bill. It compares the runs' costs once each is rounded up to a cent.
// - `merge_all` keeps the promise that no two runs would be cheaper as one. That promise is about
//   costs before rounding, so it compares those.
// They only disagree where a cent is at stake, but using either test for both would change plans.
part proofs/merging

import ./calendar { Window, share_a_day }
import ./costs { Quote, run_cost, sheets_shared }
import ./layout
import ./orders { Count, Job, Paper, Positive, Setup }
import ./sharing {
  are_alike, are_cheaper_as_one, fit_sheets, fits_a_sheet, have_same_jobs, sheets_of, times_grouped,
}
import ./tariff

// Runs that are far apart in date seldom share a day. Looking only this far back keeps
// `merge_nearby` linear.
const most_runs_back = 8

// Adds each run's jobs to an earlier run nearby, if that's cheaper. The runs are of one finish, and
// in order of their days. Any more sheets that they take come out of `spare`.
pub fn merge_nearby(
  groups: [List<Job>],
  edit spare: Count,
  paper: Paper,
  setup: Setup,
) -> List<List<Job>> {
  proved require fit_sheets(groups, paper, setup) and are_alike(groups)
  claim fit_sheets(result, paper, setup) and have_same_jobs(result, groups) and are_alike(result)
  claim sheets_of(result, paper, setup) + spare <= sheets_of(groups, paper, setup) + old spare

  var all = List<List<Job>>()
  for i, group in groups {
    // The merged runs hold just the jobs of the groups so far.
    invariant fit_sheets(all, paper, setup) and have_same_jobs(all, groups[..i])
    invariant every done in all {
      every job in done { job.finish == groups[0][0].finish }
    }

    invariant sheets_of(all, paper, setup) + spare
      <= sheets_of(groups[..i], paper, setup) + old spare

    if not join_earlier(edit all, group, edit spare, paper, setup) { all.push(group) }
  }

  all
}

fn join_earlier(
  edit earlier: [List<Job>],
  group: [Job],
  edit spare: Count,
  paper: Paper,
  setup: Setup,
) -> Bool {
  for at in max(earlier.size - most_runs_back, 0)..earlier.size {
    added = sheets_to_merge(earlier[at], group, paper, setup) else continue
    if added > spare { continue }

    earlier[at].extend(group)
    spare -= max(added, 0)
    return true
  }

  false
}

// How many more sheets two runs would take as one, which may be negative. It's none if they can't
// share a sheet, or wouldn't save a cent.
fn sheets_to_merge(a: [Job], b: [Job], paper: Paper, setup: Setup) -> Int? {
  claim if result is some(added) {
    a.size + b.size <= paper.positions
      and share_a_day(a + b, setup)
      and added
        == tariff.shared_sheets(a + b, paper, setup)
          - tariff.shared_sheets(a, paper, setup)
          - tariff.shared_sheets(b, paper, setup)
  }

  if a.size + b.size > paper.positions
      or calendar.common_days(a, setup).overlap(calendar.common_days(b, setup)).is_empty() {
    return none
  }

  (for_a, for_b) = (sheets_shared(a, paper, setup), sheets_shared(b, paper, setup))
  for_both = sheets_shared(a + b, paper, setup)
  apart = run_cost(for_a, paper, setup) + run_cost(for_b, paper, setup)
  if run_cost(for_both, paper, setup) >= apart { return none }
  for_both - for_a - for_b
}

// Merges runs until no two would be cheaper as one. It takes whatever paper that needs, and time by
// the square of the runs of a finish.
pub fn merge_all(groups: [List<Job>], paper: Paper, setup: Setup) -> List<List<Job>> {
  proved require fit_sheets(groups, paper, setup)
  claim have_same_jobs(result, groups) and fit_sheets(result, paper, setup)
  claim are_merged(result, paper, setup)

  var all = List<List<Job>>()
  by_finish = groups.group_by(group => finish_of(group))
  for finish, alike in by_finish {
    invariant fit_sheets(all, paper, setup) and are_merged(all, paper, setup)
    invariant every group in all { not _rest.has(finish_of(group)) }
    invariant every job: Job {
      times_grouped(all, job)
        == if _rest.has(some(job.finish)) { 0 } else { times_grouped(groups, job) }
    }

    proof finish_has_its_jobs(groups, alike, finish, paper, setup)
    merged = merge_alike(alike, proof_only(finish), paper, setup)
    proof finishes_stay_apart(all, merged, finish, paper, setup)
    all.append(merged)
  }

  all
}

fn finish_of(group: [Job]) -> Text? { group.first()?.finish }

fn merge_alike(
  groups: [List<Job>],
  finish: ProofOnly<Text?>,
  paper: Paper,
  setup: Setup,
) -> List<List<Job>> {
  proved require every group in groups {
    fits_a_sheet(group, paper, setup) and finish_of(group) == finish
  }

  claim have_same_jobs(result, groups) and are_merged(result, paper, setup)
  claim every group in result {
    fits_a_sheet(group, paper, setup) and finish_of(group) == finish
  }

  var settled = List<Sheet>()
  for i, group in groups {
    invariant are_settled(settled, finish, paper, setup)
    invariant every job: Job { times_on(settled, job) == times_grouped(groups[..i], job) }

    sheet = Sheet.of(group, paper, setup)
    if not Quote.of(group, sheet.length + setup.sheets, paper, setup).is_apart {
      settle(edit settled, sheet, paper, setup)
      continue
    }

    // These jobs would be printed apart, and some of those runs might be cheaper as one.
    for k, alone in group {
      invariant every job: Job {
        times_on(settled, job) == times_grouped(groups[..i], job) + group[..k].count_of(job)
      }

      proof can_run_alone(alone, group, paper, setup)
      settle(edit settled, Sheet.of([alone], paper, setup), paper, setup)
    }
  }

  settled.map(sheet => sheet.jobs)
}

// Adds a run to some that can't be merged, once it has taken in each that it's cheaper with.
fn settle(edit settled: List<Sheet>, take sheet: Sheet, paper: Paper, setup: Setup) {
  spec finish = (old sheet).finish()

  proved require are_settled(settled, sheet.finish(), paper, setup)
  proved require sheet.is_sound(paper, setup)
    and not tariff.is_dearer_shared(sheet.jobs, paper, setup)
  claim are_settled(settled, finish, paper, setup)
  claim every job: Job {
    times_on(settled, job) == times_on(old settled, job) + (old sheet).jobs.count_of(job)
  }

  loop {
    decreases settled.size
    invariant are_settled(settled, finish, paper, setup)

    // Each job is on a settled sheet, or on the one that's growing.
    invariant every job: Job {
      times_on(settled, job) + sheet.jobs.count_of(job)
        == times_on(old settled, job) + (old sheet).jobs.count_of(job)
    }

    at = partner_for(sheet, settled, paper, setup) else break
    proof merging_is_not_dearer(settled[at].jobs, sheet.jobs, paper, setup)
    sheet = Sheet.of(settled.remove(at).jobs + sheet.jobs, paper, setup)
  }

  settled.push(sheet)
}

fn partner_for(sheet: Sheet, others: [Sheet], paper: Paper, setup: Setup) -> Size? {
  proved require sheet.is_sound(paper, setup)
  proved require every other in others {
    other.is_sound(paper, setup) and other.finish() == sheet.finish()
  }

  claim if result is some(at) {
    at < others.size and are_cheaper_as_one(others[at].jobs, sheet.jobs, paper, setup)
  }

  claim if result is none {
    every other in others { not are_cheaper_as_one(other.jobs, sheet.jobs, paper, setup) }
  }

  for at, other in others {
    if other.is_cheaper_with(sheet, paper, setup) { return at }
  }

  none
}

// A run's jobs, with the figures that each pair of runs is compared by.
data Sheet { jobs: List<Job>, needs: List<Positive>, days: Window, length: Positive }

fn Sheet.of(take jobs: List<Job>, paper: Paper, setup: Setup) -> Sheet {
  proved require fits_a_sheet(jobs, paper, setup)
  claim result.jobs == old jobs and result.is_sound(paper, setup)

  needs: List<Positive> = jobs.map(job => job.need())
  days = calendar.common_days(jobs, setup)
  length = layout.shortest_run(needs, paper.positions)
  Sheet { jobs, needs, days, length }
}

// Trying one length is much quicker than finding the shortest.
fn Sheet.is_cheaper_with(self, other: Sheet, paper: Paper, setup: Setup) -> Bool {
  proved require @is_sound(paper, setup) and other.is_sound(paper, setup)
  proved require @finish() == other.finish()
  claim result == are_cheaper_as_one(@jobs, other.jobs, paper, setup)

  if @needs.size + other.needs.size > paper.positions { return false }
  if @days.overlap(other.days).is_empty() { return false }

  spec both = @needs + other.needs
  spec shortest = layout.least_length(both, paper.positions)
  proof compared_by_length(self, other, shortest, paper, setup)
  longest = longest_that_saves(@length + other.length, paper, setup) else return false
  proof fits_from_shortest(both, longest, paper.positions)
  taken = layout.total_positions(@needs, longest) + layout.total_positions(other.needs, longest)
  prove taken == layout.positions_taken(both, longest)
  taken <= paper.positions
}

// The most impressions with which one run costs less than two that have these between them.
fn longest_that_saves(apart: Positive, paper: Paper, setup: Setup) -> Positive? {
  claim every length: Positive {
    (result is some(longest) and length <= longest)
      == (tariff.exact_price(1, length + setup.sheets, paper, setup)
        < tariff.exact_price(2, apart + 2 * setup.sheets, paper, setup))
  }

  price = paper.price_per_1000.units
  if price == 0 {
    return if setup.cost > 0 { Int.max_value() } else { none }
  }

  Positive.of(apart + setup.sheets + (setup.cost.units * 1000).ceil_div(price) - 1)
}
