// Why rescheduling keeps every job, in runs that a day suits.
part of rescheduling

// The groups hold just the jobs of these finishes, and take at most this many more sheets.
spec fn stand_in_for(
  groups: [List<Job>],
  finishes: [List<List<Job>>],
  added: Int,
  paper: Paper,
  setup: Setup,
) -> Bool {
  (every job: Job {
    times_grouped(groups, job) == finishes.sum(alike => times_grouped(alike, job))
  })
    and sheets_of(groups, paper, setup)
      <= finishes.sum(alike => sheets_of(alike, paper, setup)) + added
}

spec fn are_numbered(
  groups: [List<Job>],
  indexes: [List<Size>],
  jobs: [Job],
  positions: Int,
) -> Bool {
  divides(indexes, jobs.size, positions)
    and groups.size == indexes.size
    and (every job in jobs {
      any group in groups { group.has(job) }
    })
    and every k in 0..groups.size {
      groups[k].size == indexes[k].size
        and every i in 0..groups[k].size { jobs.get(indexes[k][i]) == groups[k][i] }
    }
}

proof fn indexes_have_days(
  groups: [List<Job>],
  indexes: [List<Size>],
  jobs: [Job],
  paper: Paper,
  setup: Setup,
) {
  require are_numbered(groups, indexes, jobs, paper.positions), fit_sheets(groups, paper, setup)
  claim have_days(indexes, sharing.windows_of(jobs, setup))
}

proof fn chunks_add_up(groups: [List<Job>], chunks: [List<List<Job>>], paper: Paper, setup: Setup) {
  require identical(chunks.flat_map(chunk => chunk), groups)
  claim every job: Job {
    chunks.sum(chunk => times_grouped(chunk, job)) == times_grouped(groups, job)
  }

  claim chunks.sum(chunk => sheets_of(chunk, paper, setup)) == sheets_of(groups, paper, setup)

  sum_by_pieces(groups, chunks, group => tariff.shared_sheets(group, paper, setup))
  prove every job: Job {
    chunks.sum(chunk => times_grouped(chunk, job)) == times_grouped(groups, job)
  } by {
    sum_by_pieces(groups, chunks, group => group.count_of(job))
  }
}

// What the exchanges keep of the indexes, they keep of the jobs that those stand for.
proof fn regrouping_is_no_worse(
  now: [List<Job>],
  indexes: [List<Size>],
  before: [List<Job>],
  indexes_before: [List<Size>],
  jobs: [Job],
  paper: Paper,
  setup: Setup,
) {
  require are_numbered(before, indexes_before, jobs, paper.positions), jobs.size <= 1 << 48
  require fit_sheets(before, paper, setup), are_alike(before)
  require is_no_worse(indexes, indexes_before, tariff.needs_of(jobs), paper.positions)
  require have_days(indexes, sharing.windows_of(jobs, setup)), now.size == indexes.size
  require every k in 0..now.size { now[k] == indexes[k].map(i => jobs[i]) }
  claim fit_sheets(now, paper, setup) and have_same_jobs(now, before)
  claim sheets_of(now, paper, setup) <= sheets_of(before, paper, setup)

  sharing.looked_up(before, indexes_before, jobs, paper, setup)
  sharing.looked_up(now, indexes, jobs, paper, setup)
}

proof fn flattening_keeps_jobs(groups: [List<Job>], jobs: [Job], paper: Paper, setup: Setup) {
  require fit_sheets(groups, paper, setup),
    are_alike(groups),
    jobs == groups.flat_map(group => group)
  claim counting.shares_out(groups, jobs) and has_one_finish(jobs) and sharing.none_is_late(jobs)

  prove every job: Job { jobs.count_of(job) == times_grouped(groups, job) } by {
    counting.flat_count(groups, job)
  }

  prove every group in groups { sharing.none_is_late(group) }
}
