// Why a stock that covers the plan with ample stock prints everything, for no more. Each plan is
// compared with the groups that the search chooses when there's no limit on paper.
part of planner

spec fn none_ran_out(postponed: [Postponed]) -> Bool {
  every waiting in postponed { waiting.reason is not :paper_ran_out }
}

spec fn follows_ample_plan(
  jobs: [Job],
  planned: [Run],
  postponed: [Postponed],
  paper: Paper,
  setup: Setup,
) -> Bool {
  opaque

  // No real list is longer than this, and a claim can't pass a longer one to `by_urgency`.
  listed = printable(jobs, paper, setup)
  listed.size <= 1 << 48
    and by_urgency(listed) returns _
    and follows_ample_choice(
      by_urgency(listed),
      none_ran_out(postponed),
      total_sheets(planned),
      total_cents(planned),
      paper,
      setup,
    )
}

proof fn ample_stock_prints_any_job(jobs: [Job], paper: Paper, setup: Setup) {
  require paper.stock >= tariff.ample_stock(on_time(jobs), setup)
  claim printable(jobs, paper, setup) == on_time(jobs)
}

proof fn covered_queue_is_printed(
  first: Order,
  ample: Paper,
  before: Plan,
  second: Order,
  bought: Paper,
  after: Plan,
) {
  require promises.is_restocked(first, ample, second, bought)
  require is_served(first, ample, before.runs, before.postponed),
    is_served(second, bought, after.runs, after.postponed)
  require printable(jobs_on(second.jobs, bought), bought, second.setup)
    == on_time(jobs_on(first.jobs, ample))
  claim if bought.stock >= total_sheets(runs_on(before.runs, ample)) {
    none_ran_out(postponed_on(after.postponed, bought))
      and total_cents(runs_on(after.runs, bought)) <= total_cents(runs_on(before.runs, ample))
  }

  jobs = jobs_on(first.jobs, ample)
  ample_stock_prints_any_job(jobs, ample, first.setup)
  prove tariff.ample_stock(by_urgency(on_time(jobs)), first.setup)
    == tariff.ample_stock(on_time(jobs), first.setup)
}

proof fn covered_list_is_printed(
  first: Order,
  ample: Paper,
  before: Plan,
  second: Order,
  bought: Paper,
  after: Plan,
) {
  require promises.is_restocked(first, ample, second, bought)
  require is_served(first, ample, before.runs, before.postponed),
    is_served(second, bought, after.runs, after.postponed)
  require on_time(jobs_on(second.jobs, bought)) == on_time(jobs_on(first.jobs, ample))
  claim if bought.stock >= total_sheets(runs_on(before.runs, ample)) {
    (every waiting in postponed_on(after.postponed, bought) { waiting.job.is_late() })
      and total_cents(runs_on(after.runs, bought)) <= total_cents(runs_on(before.runs, ample))
  }

  jobs = jobs_on(first.jobs, ample)
  if bought.stock >= total_sheets(runs_on(before.runs, ample)) {
    ample_plan_covers_each_job(
      jobs,
      runs_on(before.runs, ample),
      postponed_on(before.postponed, ample),
      ample,
      first.setup,
    )

    covered_queue_is_printed(first, ample, before, second, bought, after)
    none_is_set_aside(
      jobs_on(second.jobs, bought),
      runs_on(after.runs, bought),
      postponed_on(after.postponed, bought),
      bought,
      second.setup,
    )
  }
}

proof fn none_is_set_aside(
  jobs: [Job],
  planned: [Run],
  postponed: [Postponed],
  paper: Paper,
  setup: Setup,
) {
  require serves(jobs, planned, postponed, paper, setup), none_ran_out(postponed)
  require every job in on_time(jobs) { tariff.lone_sheets(job, paper, setup) <= paper.stock }
  claim every waiting in postponed { waiting.job.is_late() }

  if postponed.first_where(one => not one.job.is_late()) is some(waiting) {
    prove times_postponed(postponed, waiting.job) > 0 and times_printed(planned, waiting.job) >= 0
  }
}

// Every job that isn't late is in some run, which takes no fewer sheets than that job would alone.
proof fn ample_plan_covers_each_job(
  jobs: [Job],
  planned: [Run],
  postponed: [Postponed],
  paper: Paper,
  setup: Setup,
) {
  require serves(jobs, planned, postponed, paper, setup),
    follows_ample_plan(jobs, planned, postponed, paper, setup)
  require paper.stock >= tariff.ample_stock(on_time(jobs), setup)
  claim every job in on_time(jobs) {
    tariff.lone_sheets(job, paper, setup) <= total_sheets(planned)
  }

  ample_stock_prints_any_job(jobs, paper, setup)
  prove tariff.ample_stock(by_urgency(on_time(jobs)), setup)
    == tariff.ample_stock(on_time(jobs), setup)

  none_is_set_aside(jobs, planned, postponed, paper, setup)
  prove every job in on_time(jobs) {
    tariff.lone_sheets(job, paper, setup) <= total_sheets(planned)
  } by {
    prove jobs.has(job) and not job.is_late()
    prove times_postponed(postponed, job) == 0
    printed_job_is_covered(job, planned, paper, setup)
  }
}

proof fn printed_job_is_covered(job: Job, planned: [Run], paper: Paper, setup: Setup) {
  require times_printed(planned, job) > 0,
    every run in planned { run.paper == paper and run.setup == setup }
  claim tariff.lone_sheets(job, paper, setup) <= total_sheets(planned)

  prove every run in planned {
    every title in run.titles { tariff.lone_sheets(title.job, paper, setup) <= run.sheets }
  } by {
    prove title.positions <= run.titles.sum(other => other.positions)
  }
}
