// Why a grouping of indexes is a grouping of the jobs that they stand for.
part of sharing

// What's true of groups of indexes is true of the jobs that they stand for.
pub proof fn looked_up(
  groups: [List<Job>],
  indexes: [List<Size>],
  jobs: [Job],
  paper: Paper,
  setup: Setup,
) {
  spec needs = tariff.needs_of(jobs)

  require has_one_finish(jobs), grouping.divides(indexes, jobs.size, paper.positions)
  require groups.size == indexes.size, jobs.size <= 1 << 48
  require grouping.have_days(indexes, windows_of(jobs, setup))
  require every k in 0..groups.size { groups[k] == indexes[k].map(i => jobs[i]) }

  claim shares_out(groups, jobs)
  claim every group in groups { fits_a_sheet(group, paper, setup) }
  claim groups.sum(group => tariff.shared_sheets(group, paper, setup))
    == indexes.sum(group => grouping.length_of(group, needs, paper.positions) + setup.sheets)

  prove every k in 0..groups.size {
    tariff.needs_of(groups[k]) == indexes[k].map(i => tariff.needs_of(jobs).get(i) else 0)
  }

  prove every job: Job {
    groups.sum(group => group.count_of(job)) == jobs.count_of(job)
  } by {
    grouping.sum_by_group(indexes, jobs.size, paper.positions, i => Int(jobs.get(i) == job))
    prove every k in 0..groups.size {
      groups[k].count_of(job) == indexes[k].sum(i => Int(jobs.get(i) == job))
    }
  }
}
