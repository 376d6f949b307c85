// Why the least urgent job changes nothing if it waits. It's last in its paper's queue, and
// `rationing.options` finds the same for a queue as for one job fewer, unless some option prints
// that job.
part of planner

// The runs are those that `best_runs` makes for these jobs, in any order.
spec fn are_best_runs(jobs: [Job], planned: [Run], paper: Paper, setup: Setup) -> Bool {
  opaque

  listed = printable(jobs, paper, setup)
  listed.size <= 1 << 48
    and by_urgency(listed) returns _
    and are_best_for(by_urgency(listed), planned, paper, setup)
}

spec fn are_best_for(queue: List<Job>, planned: [Run], paper: Paper, setup: Setup) -> Bool {
  opaque

  queue.size <= 1 << 48
    and (can_queue(queue, paper))
    and best_runs(queue, paper, setup) returns _
    and is_permutation(planned, best_runs(queue, paper, setup))
}

spec fn has_no_repeats(jobs: [Job]) -> Bool {
  every job: Job { jobs.count_of(job) <= 1 }
}

proof fn queues_agree(
  others: List<Job>,
  before: [Run],
  added: Job,
  queue: List<Job>,
  after: [Run],
  paper: Paper,
  setup: Setup,
) {
  require queue == others + [added], queue.size <= most_to_step_through
  require are_best_for(others, before, paper, setup), are_best_for(queue, after, paper, setup)
  require times_printed(after, added) == 0
  claim is_permutation(after, before)

  rationing.last_job_changes_nothing(others, queue, paper, setup)
  best = best_runs(queue, paper, setup)
  prove times_printed(best, added) == 0
}

// Jobs that all differ have only one order of urgency.
proof fn lines_agree(a: [Job], b: [Job], listed: [Job]) {
  require has_no_repeats(listed), is_permutation(a, b), is_in_line(a, listed), is_in_line(b, listed)
  claim a == b

  prove every x in a {
    every y in a {
      not (goes_before(x, y, listed) and goes_before(y, x, listed))
    }
  }

  permutation_sorted(a, b, (x, y) => goes_before(x, y, listed))
}

proof fn added_job_is_last(earlier: [Job], added: Job, later: [Job], others: [Job], queue: [Job]) {
  spec listed = earlier + [added] + later

  require has_no_repeats(listed), every job in earlier + later { goes_before(job, added, listed) }
  require is_permutation(others, earlier + later), is_in_line(others, earlier + later)
  require is_permutation(queue, listed), is_in_line(queue, listed)

  claim queue == others + [added]

  prove every a in others {
    every b in others {
      not goes_before(a, b, earlier + later) or goes_before(a, b, listed)
    }
  }

  lines_agree(queue, others + [added], listed)
}

spec fn listed_on(jobs: [Job], paper: Paper, setup: Setup) -> List<Job> {
  printable(jobs_on(jobs, paper), paper, setup)
}

proof fn listing_joins(a: [Job], b: [Job], paper: Paper, setup: Setup) {
  claim listed_on(a + b, paper, setup) == listed_on(a, paper, setup) + listed_on(b, paper, setup)
}

proof fn listing_adds_none(jobs: [Job], paper: Paper, setup: Setup) {
  claim every job: Job {
    listed_on(jobs, paper, setup).count_of(job) <= jobs.count_of(job)
  }

  claim every job in listed_on(jobs, paper, setup) {
    jobs.has(job) and job.paper == paper.name and not job.is_late()
  }

  claim listed_on(jobs, paper, setup).size
    <= jobs.count(job => job.paper == paper.name and not job.is_late())
}

// Leaving out the other papers' jobs, and those that are late or too large, keeps the added job
// last.
proof fn added_job_stays_last(
  earlier: [Job],
  added: Job,
  later: [Job],
  job: Job,
  paper: Paper,
  setup: Setup,
) {
  spec (kept_earlier, kept_later) =
    (listed_on(earlier, paper, setup), listed_on(later, paper, setup))

  require not later.has(added), not earlier.has(added), (kept_earlier + kept_later).has(job)
  require goes_before(job, added, earlier + [added] + later)

  claim goes_before(job, added, kept_earlier + [added] + kept_later)
}

spec fn is_last_of_few(added: Job, others: [Job], all: [Job]) -> Bool {
  others.count(job => is_rival(job, added)) < most_to_step_through
    and every job in others { not is_rival(job, added) or goes_before(job, added, all) }
}

proof fn late_job_is_not_printed(planned: [Run], job: Job) {
  require job.is_late()
  claim times_printed(planned, job) == 0

  prove every run in planned { not jobs_in(run).has(job) }
}

proof fn papers_agree(
  earlier: [Job],
  added: Job,
  later: [Job],
  before: [Run],
  after: [Run],
  paper: Paper,
  setup: Setup,
) {
  spec all = earlier + [added] + later

  require has_no_repeats(all), added.is_late() or is_last_of_few(added, earlier + later, all)
  require are_best_runs(jobs_on(earlier + later, paper), before, paper, setup)
  require are_best_runs(jobs_on(all, paper), after, paper, setup), times_printed(after, added) == 0

  claim is_permutation(after, before)

  (kept_earlier, kept_later) = (listed_on(earlier, paper, setup), listed_on(later, paper, setup))
  (fewer, listed) = (listed_on(earlier + later, paper, setup), listed_on(all, paper, setup))
  listing_joins(earlier, later, paper, setup)
  listing_joins(earlier, [added], paper, setup)
  listing_joins(earlier + [added], later, paper, setup)
  listing_adds_none(earlier + later, paper, setup)
  if added.paper == paper.name
      and not added.is_late()
      and tariff.lone_sheets(added, paper, setup) <= paper.stock {
    prove listed_on([added], paper, setup) == [added]
    prove not earlier.has(added) and not later.has(added)
    prove every job in kept_earlier + kept_later { goes_before(job, added, listed) } by {
      added_job_stays_last(earlier, added, later, job, paper, setup)
    }

    added_job_is_last(kept_earlier, added, kept_later, by_urgency(fewer), by_urgency(listed))
    prove fewer.size < most_to_step_through
    queues_agree(by_urgency(fewer), before, added, by_urgency(listed), after, paper, setup)
  } else {
    prove listed == fewer
  }
}

proof fn plans_agree(first: Order, before: Plan, added: Job, at: Int, second: Order, after: Plan) {
  require promises.adds_job(first, added, at, second), second.is_consistent()
  require added.is_late() or is_last_of_few(added, first.jobs, second.jobs)
  require promises.are_kept(first, before), promises.are_kept(second, after)
  require every paper in first.papers { is_served(first, paper, before.runs, before.postponed) }
  require every paper in second.papers { is_served(second, paper, after.runs, after.postponed) }
  require times_postponed(after.postponed, added) > 0
  claim is_permutation(after.runs, before.runs)
  claim every job in first.jobs {
    times_postponed(after.postponed, job) == times_postponed(before.postponed, job)
  }

  (earlier, later) = (first.jobs[..at], first.jobs[at..])
  prove has_no_repeats(second.jobs)
  prove not earlier.has(added) and not later.has(added)
  prove times_printed(after.runs, added) == 0
  prove every paper in first.papers {
    is_permutation(runs_on(after.runs, paper), runs_on(before.runs, paper))
  } by {
    papers_agree(
      earlier,
      added,
      later,
      runs_on(before.runs, paper),
      runs_on(after.runs, paper),
      paper,
      first.setup,
    )
  }
}
