// Improves runs that were chosen one day at a time, by moving covers to other days that suit them.
import ./calendar { Window }
import ./costs { run_cost, sheets_shared }
import ./exchanges
import ./grouping
import ./orders { Count, Job, Paper, Positive, Setup }

// Each group is the jobs of one run, and those of a finish are in order of their days. The new runs
// may take up to `spare` more sheets in all, if that saves money.
pub fn improve(groups: [List<Job>], spare: Count, paper: Paper, setup: Setup) -> List<List<Job>> {
  var all = List<List<Job>>(), left: Count = spare
  for alike in groups.chunks_by(group => group[0].finish[..]) {
    if is_cut_by_day(alike.flat_map(group => group), setup) {
      all.append(exchanged(merged(alike, edit left, paper, setup), paper, setup))
    } else {
      all.extend(alike)
    }
  }

  all
}

// Adds each run's jobs to an earlier run nearby, if that's cheaper.
fn merged(groups: [List<Job>], edit spare: Count, paper: Paper, setup: Setup) -> List<List<Job>> {
  var all = List<List<Job>>()
  for group in groups {
    if not join_earlier(edit all, group, edit spare, paper, setup) { all.push(group) }
  }

  all
}

fn join_earlier(
  edit earlier: [List<Job>],
  group: [Job],
  edit spare: Count,
  paper: Paper,
  setup: Setup,
) -> Bool {
  for at in max(earlier.size - exchanges.reach, 0)..earlier.size {
    added = sheets_to_merge(earlier[at], group, paper, setup) else continue
    if added > spare { continue }

    earlier[at].extend(group)
    spare -= max(added, 0)
    return true
  }

  false
}

// How many more sheets two runs would take as one, which may be negative. It's none if they can't
// share a sheet, or would save nothing.
fn sheets_to_merge(a: [Job], b: [Job], paper: Paper, setup: Setup) -> Int? {
  if a.size + b.size > paper.positions
      or calendar.common_days(a, setup).overlap(calendar.common_days(b, setup)).is_empty() {
    return none
  }

  (for_a, for_b) = (sheets_shared(a, paper, setup), sheets_shared(b, paper, setup))
  for_both = sheets_shared(a + b, paper, setup)
  apart = run_cost(for_a, paper, setup) + run_cost(for_b, paper, setup)
  if run_cost(for_both, paper, setup) >= apart { return none }
  for_both - for_a - for_b
}

fn exchanged(groups: [List<Job>], paper: Paper, setup: Setup) -> List<List<Job>> {
  var jobs = List<Job>(), indexes = List<List<Size>>()
  for group in groups {
    indexes.push(List.filled_by(group.size, i => Size(jobs.size + i)))
    jobs.extend(group)
  }

  needs: List<Positive> = jobs.map(job => job.need())
  windows = jobs.map(job => Window.of(job, setup))

  // The exchanges only pair runs that are near each other in the list. Where a day has few runs,
  // it pays to pair those that are near in date, and where it has many, those of like length.
  exchanges.improve(edit indexes, needs, windows, paper.positions)
  indexes.sort_by_int(group => grouping.length(group, needs, paper.positions))
  exchanges.improve(edit indexes, needs, windows, paper.positions)
  indexes.map(group => group.map(i => jobs[i]))
}

// Whether the jobs of a finish have to be planned a day at a time. Only the exact search knows
// about dates, so the quicker one needs jobs that one day suits.
pub fn is_cut_by_day(jobs: [Job], setup: Setup) -> Bool {
  jobs.size > grouping.most_for_exact_search and not calendar.one_day_suits(jobs, setup)
}
