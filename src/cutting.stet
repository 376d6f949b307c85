// Cuts a long list of jobs into shorter ones.
import ./calendar { Window }
import ./grouping
import ./orders { Job, Positive }
import ./proofs/counting { shares_out }

// Whether a finish has to be planned a day at a time, given how many jobs it has and the days that
// suit them all. Only the exact search knows about dates, so the quicker one needs jobs that one
// day suits. Most finishes are short, and then their days aren't worked out.
pub fn is_cut_by_day(job_count: Int, common_days: pure fn() -> Window) -> Bool {
  job_count > grouping.most_for_exact_search and common_days().is_empty()
}

// Lists of this many jobs each, from the smallest up. The last may be shorter.
pub fn cut_by_size(jobs: [Job], most: Positive) -> List<List<Job>> {
  claim shares_out(result, jobs)
  claim every part in result {
    0 < part.size <= min(most, jobs.size) and every job in part { jobs.has(job) }
  }

  by_size = jobs.sorted_by(job => job.need())
  prove every job: Job {
    by_size.chunks(most).remaining().sum(later => later.count_of(job)) == by_size.count_of(job)
  } by {
    counting.flat_count(by_size.chunks(most).remaining(), job)
  }

  var all = List<List<Job>>()
  for part in by_size.chunks(most) {
    invariant every job: Job {
      all.sum(done => done.count_of(job)) + _rest.remaining().sum(later => later.count_of(job))
        == jobs.count_of(job)
    }

    prove every job in part { jobs.has(job) }
    all.push(part)
  }

  all
}
