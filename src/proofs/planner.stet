// Why a plan keeps its promises.
part of planner

proof fn printed_is_counted(planned: [Run], run: Run, job: Job) {
  require planned.has(run), jobs_in(run).has(job)
  claim times_printed(planned, job) > 0
}

// Printing the front of a queue that's in order keeps the rules about who waits.
proof fn front_is_fair(
  planned: [Run],
  set_aside: [Postponed],
  ran_out: [Postponed],
  queue: [Job],
  listed: [Job],
  paper: Paper,
  setup: Setup,
) {
  require serves_front(planned, queue, paper, setup), is_in_line(queue, listed)
  require ran_out.map(waiting => waiting.job) == queue[title_count(planned)..]
  require every waiting in set_aside { waiting.reason is not :paper_ran_out }
  require every waiting in ran_out { waiting.reason is :paper_ran_out }
  claim promises.prints_urgent_first(listed, planned, set_aside + ran_out)
  claim promises.waits_only_for_paper(listed, planned, set_aside + ran_out, paper, setup)

  count = title_count(planned)
  prove every run in planned {
    every title in run.titles { queue[..count].has(title.job) }
  } by {
    printed_is_counted(planned, run, title.job)
  }
}

proof fn none_is_lost(
  planned: [Run],
  set_aside: [Postponed],
  ran_out: [Postponed],
  queue: [Job],
  kept_out: [Job],
  jobs: [Job],
  paper: Paper,
  setup: Setup,
) {
  require serves_front(planned, queue, paper, setup)
  require ran_out.map(waiting => waiting.job) == queue[title_count(planned)..]
  require set_aside.map(waiting => waiting.job) == kept_out
  require every job: Job {
    kept_out.count_of(job) + queue.count_of(job) == jobs.count_of(job)
  }

  claim promises.accounts_for(jobs, planned, set_aside + ran_out)

  count = title_count(planned)
  prove every job: Job {
    times_printed(planned, job) + times_postponed(set_aside + ran_out, job) == jobs.count_of(job)
  } by {
    prove times_postponed(set_aside, job) == kept_out.count_of(job)
    prove times_postponed(ran_out, job) == queue[count..].count_of(job)
  }
}

spec fn is_served(order: Order, paper: Paper, planned: [Run], postponed: [Postponed]) -> Bool {
  (jobs, its_runs, waiting) =
    (jobs_on(order.jobs, paper), runs_on(planned, paper), postponed_on(postponed, paper))
  serves(jobs, its_runs, waiting, paper, order.setup)
    and follows_ample_plan(jobs, its_runs, waiting, paper, order.setup)
    and are_best_runs(jobs, its_runs, paper, order.setup)
}

spec fn is_among_first(order: Order, count: Int, name: Str) -> Bool {
  any k in 0..min(count, order.papers.size) { order.papers[k].name == name }
}

// These are the runs and the postponed jobs of the first so many papers.
spec fn has_planned(order: Order, count: Int, planned: [Run], postponed: [Postponed]) -> Bool {
  0 <= count <= order.papers.size
    and (every run in planned {
      any k in 0..count { order.papers[k] == run.paper }
    })
    and (every waiting in postponed { is_among_first(order, count, waiting.job.paper) })
    and (every k in 0..count { is_served(order, order.papers[k], planned, postponed) })
    and every job: Job {
      times_printed(planned, job) + times_postponed(postponed, job)
        == if is_among_first(order, count, job.paper) { order.jobs.count_of(job) } else { 0 }
    }
}

proof fn one_more_paper(
  order: Order,
  count: Int,
  planned: [Run],
  postponed: [Postponed],
  new_runs: [Run],
  new_postponed: [Postponed],
) {
  require order.is_consistent(),
    has_planned(order, count, planned, postponed),
    count < order.papers.size
  require serves(
    jobs_on(order.jobs, order.papers[count]),
    new_runs,
    new_postponed,
    order.papers[count],
    order.setup,
  )
  require follows_ample_plan(
    jobs_on(order.jobs, order.papers[count]),
    new_runs,
    new_postponed,
    order.papers[count],
    order.setup,
  )
  require are_best_runs(
    jobs_on(order.jobs, order.papers[count]),
    new_runs,
    order.papers[count],
    order.setup,
  )
  claim has_planned(order, count + 1, planned + new_runs, postponed + new_postponed)

  paper = order.papers[count]
  prove not is_among_first(order, count, paper.name)
  prove every waiting in new_postponed { waiting.job.paper == paper.name }
  prove runs_on(planned + new_runs, paper) == new_runs
  prove postponed_on(postponed + new_postponed, paper) == new_postponed
  prove every k in 0..count {
    runs_on(planned + new_runs, order.papers[k]) == runs_on(planned, order.papers[k])
      and postponed_on(postponed + new_postponed, order.papers[k])
        == postponed_on(postponed, order.papers[k])
  } by {
    prove order.papers[k].name != paper.name
    prove runs_on(new_runs, order.papers[k]).is_empty()
    prove postponed_on(new_postponed, order.papers[k]).is_empty()
  }
}

proof fn sorting_keeps_promises(order: Order, before: Plan, after: Plan) {
  require order.is_consistent(),
    has_planned(order, order.papers.size, before.runs, before.postponed)
  require is_permutation(after.runs, before.runs), is_permutation(after.postponed, before.postponed)
  claim promises.are_kept(order, after)
  claim every paper in order.papers { is_served(order, paper, after.runs, after.postponed) }

  prove every paper in order.papers { is_served(order, paper, after.runs, after.postponed) } by {
    reordering_still_serves(
      jobs_on(order.jobs, paper),
      runs_on(before.runs, paper),
      postponed_on(before.postponed, paper),
      runs_on(after.runs, paper),
      postponed_on(after.postponed, paper),
      paper,
      order.setup,
    )
  }
}

proof fn reordering_loses_nothing(
  jobs: [Job],
  planned: [Run],
  postponed: [Postponed],
  new_runs: [Run],
  new_postponed: [Postponed],
) {
  require is_permutation(new_runs, planned), is_permutation(new_postponed, postponed)
  require promises.accounts_for(jobs, planned, postponed)
  claim promises.accounts_for(jobs, new_runs, new_postponed)
}

proof fn reordering_still_serves(
  jobs: [Job],
  planned: [Run],
  postponed: [Postponed],
  new_runs: [Run],
  new_postponed: [Postponed],
  paper: Paper,
  setup: Setup,
) {
  require is_permutation(new_runs, planned), is_permutation(new_postponed, postponed)
  require serves(jobs, planned, postponed, paper, setup)
  require follows_ample_plan(jobs, planned, postponed, paper, setup)
  require are_best_runs(jobs, planned, paper, setup)
  claim serves(jobs, new_runs, new_postponed, paper, setup)
  claim follows_ample_plan(jobs, new_runs, new_postponed, paper, setup)
  claim are_best_runs(jobs, new_runs, paper, setup)

  reordering_loses_nothing(jobs, planned, postponed, new_runs, new_postponed)
  permutation_has_same_items(new_runs, planned)
  prove every waiting in postponed {
    if has_run_out_for(waiting.job, planned, paper, setup) {
      has_run_out_for(waiting.job, new_runs, paper, setup)
    }
  }

  prove promises.waits_only_for_paper(
    printable(jobs, paper, setup),
    new_runs,
    new_postponed,
    paper,
    setup,
  )
}
