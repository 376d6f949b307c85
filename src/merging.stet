// Merges runs until no two would be cheaper as one. It takes whatever paper that needs, and time by
// the square of the runs of a finish.
part proofs/merging

import ./calendar { Window, share_a_day }
import ./costs { cost_apart, run_cost }
import ./layout { positions_for }
import ./orders { Job, Paper, Positive, Setup }
import ./packing { fits_a_sheet }
import ./promises { are_cheaper_as_one }
import ./rescheduling { fit_sheets, have_same_jobs, times_in }
import ./tariff

// Each group is the jobs of one run.
pub fn merge_all(groups: [List<Job>], paper: Paper, setup: Setup) -> List<List<Job>> {
  proved require fit_sheets(groups, paper, setup)
  claim have_same_jobs(result, groups) and fit_sheets(result, paper, setup)
  claim are_merged(result, paper, setup)

  var all = List<List<Job>>()
  for _, alike in groups.group_by(group => group[0].finish) {
    all.append(merge_alike(alike, paper, setup))
  }

  all
}

fn merge_alike(groups: [List<Job>], paper: Paper, setup: Setup) -> List<List<Job>> {
  var settled = List<Sheet>()
  for group in groups {
    sheet = Sheet.of(group, paper, setup)
    shared = run_cost(sheet.length + setup.sheets, paper, setup)
    if shared <= cost_apart(group, paper, setup) {
      settle(edit settled, sheet, paper, setup)
      continue
    }

    // These jobs would be printed apart, and some of those runs might be cheaper as one.
    for job in group {
      settle(edit settled, Sheet.of([job], paper, setup), paper, setup)
    }
  }

  settled.map(sheet => sheet.jobs)
}

// Adds a run to some that can't be merged, once it has taken in each that it's cheaper with.
fn settle(edit settled: List<Sheet>, take sheet: Sheet, paper: Paper, setup: Setup) {
  while settled.find_where(other => other.is_cheaper_with(sheet, paper, setup)) is some(at) {
    sheet = Sheet.of(settled.remove(at).jobs + sheet.jobs, paper, setup)
  }

  settled.push(sheet)
}

// A run's jobs, with the figures that each pair of runs is compared by.
data Sheet { jobs: List<Job>, needs: List<Positive>, days: Window, length: Positive }

fn Sheet.of(take jobs: List<Job>, paper: Paper, setup: Setup) -> Sheet {
  needs: List<Positive> = jobs.map(job => job.need())
  days = calendar.common_days(jobs, setup)
  length = layout.shortest_run(needs, paper.positions)
  Sheet { jobs, needs, days, length }
}

// Trying one length is much quicker than finding the shortest.
fn Sheet.is_cheaper_with(self, other: Sheet, paper: Paper, setup: Setup) -> Bool {
  if @needs.size + other.needs.size > paper.positions { return false }
  if @days.overlap(other.days).is_empty() { return false }

  longest = longest_that_saves(@length + other.length, paper, setup) else return false
  @needs.sum(need => positions_for(need, longest))
      + other.needs.sum(need => positions_for(need, longest))
    <= paper.positions
}

// The most impressions with which one run costs less than two that have these between them.
fn longest_that_saves(apart: Positive, paper: Paper, setup: Setup) -> Positive? {
  price = paper.price_per_1000.units
  if price == 0 {
    return if setup.cost > 0 { Int.max_value() } else { none }
  }

  Positive.of(apart + setup.sheets + (setup.cost.units * 1000).ceil_div(price) - 1)
}
