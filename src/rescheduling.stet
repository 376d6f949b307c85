// Improves runs that were chosen one day at a time, by moving covers to other days that suit them.
import ./calendar { Window }
import ./exchanges
import ./grouping
import ./orders { Job, Paper, Positive, Setup }

// Each group is the jobs of one run, and those of a finish are in order of their days.
pub fn improve(groups: [List<Job>], paper: Paper, setup: Setup) -> List<List<Job>> {
  var all = List<List<Job>>()
  for alike in groups.chunks_by(group => group[0].finish[..]) {
    all.append(improve_one_finish(alike, paper, setup))
  }

  all
}

fn improve_one_finish(groups: [List<Job>], paper: Paper, setup: Setup) -> List<List<Job>> {
  var jobs = List<Job>(), indexes = List<List<Size>>()
  for group in groups {
    indexes.push(List.filled_by(group.size, i => Size(jobs.size + i)))
    jobs.extend(group)
  }

  if not is_cut_by_day(jobs, setup) { return copy groups }

  needs: List<Positive> = jobs.map(job => job.need())
  windows = jobs.map(job => Window.of(job, setup))

  // The exchanges only pair runs that are near each other in the list. Where a day has few runs,
  // it pays to pair those that are near in date, and where it has many, those of like length.
  exchanges.improve(edit indexes, needs, windows, paper.positions)
  indexes.sort_by_int(group => grouping.length(group, needs, paper.positions))
  exchanges.improve(edit indexes, needs, windows, paper.positions)
  indexes.map(group => group.map(i => jobs[i]))
}

// Whether the jobs of a finish have to be planned a day at a time. Only the exact search knows
// about dates, so the quicker one needs jobs that one day suits.
pub fn is_cut_by_day(jobs: [Job], setup: Setup) -> Bool {
  jobs.size > grouping.most_for_exact_search and not calendar.one_day_suits(jobs, setup)
}
