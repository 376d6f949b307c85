// Why a stock that covers the plan with ample stock prints everything, for no more. Each plan is
// compared with the groups that the search chooses when there's no limit on paper.
part of planner

spec fn none_ran_out(postponed: [Postponed]) -> Bool {
  every waiting in postponed { waiting.reason is not :paper_ran_out }
}

spec fn follows_ample_plan(
  jobs: [Job],
  planned: [Run],
  postponed: [Postponed],
  paper: Paper,
  setup: Setup,
) -> Bool {
  opaque

  // No real list is longer than this, and a claim can't pass a longer one to `by_urgency`.
  listed = printable(jobs, paper, setup)
  listed.size <= 1 << 48
    and by_urgency(listed) returns _
    and follows_ample_choice(
      by_urgency(listed),
      none_ran_out(postponed),
      total_sheets(planned),
      total_cents(planned),
      paper,
      setup,
    )
}

// With ample stock, a plan takes just what those groups do. With a stock that covers them, it's
// complete and no dearer. Below the floor, a stock isn't ample, and the whole queue may not be
// searched.
spec fn follows_ample_choice(
  queue: [Job],
  is_complete: Bool,
  used: Int,
  cents: Int,
  paper: Paper,
  setup: Setup,
) -> Bool {
  is_ample = paper.stock >= tariff.ample_stock(queue, setup)
  floor = tariff.floor_sheets(queue, paper, setup)
  if paper.stock < floor { return not is_ample }
  if not sharing.none_is_late(queue) { return false }

  choice = Search.new(queue, unlimited(paper), setup).ample_choice() else return not is_ample
  ample_sheets = choice.groups.sum(group => sheets_for(group, unlimited(paper), setup))
  ample_cents = choice.groups.sum(group => cents_for(group, unlimited(paper), setup))
  (not is_ample or (is_complete and floor <= used == ample_sheets and cents == ample_cents))
    and (paper.stock < ample_sheets or (is_complete and cents <= ample_cents))
}

// The same, of the options that the best is chosen from.
spec fn offers_ample_choice(
  found: [List<Run>],
  cheapest: packing.Choice?,
  queue: [Job],
  paper: Paper,
  setup: Setup,
) -> Bool {
  is_ample = paper.stock >= tariff.ample_stock(queue, setup)
  if paper.stock < tariff.floor_sheets(queue, paper, setup) { return true }

  choice = cheapest else return not is_ample
  ample_sheets = choice.groups.sum(group => sheets_for(group, unlimited(paper), setup))
  ample_cents = choice.groups.sum(group => cents_for(group, unlimited(paper), setup))
  is_offered = any planned in found {
    title_count(planned) == queue.size
      and total_sheets(planned) == ample_sheets
      and total_cents(planned) == ample_cents
  }

  (not is_ample or (is_offered and found.size == 1)) and (paper.stock < ample_sheets or is_offered)
}

// A queue that `contenders` cuts short runs out within the front, and the stock doesn't cover it.
proof fn rest_would_wait(planned: [Run], front: [Job], queue: [Job], paper: Paper, setup: Setup) {
  require front.size <= queue.size, front == queue[..front.size]
  require front.size == queue.size or tariff.floor_sheets(front, paper, setup) > paper.stock
  require serves_front(planned, front, paper, setup)
  claim serves_front(planned, queue, paper, setup)
  claim front.size == queue.size or tariff.floor_sheets(queue, paper, setup) > paper.stock
  claim title_count(planned) < front.size
    or tariff.floor_sheets(queue, paper, setup) <= total_sheets(planned)

  floor_rises(queue, front.size, paper, setup)
  if title_count(planned) == front.size { floor_is_below_runs(planned, front, paper, setup) }
}

proof fn floor_rises(jobs: [Job], count: Int, paper: Paper, setup: Setup) {
  require 0 <= count <= jobs.size
  claim tariff.floor_sheets(jobs[..count], paper, setup) <= tariff.floor_sheets(jobs, paper, setup)
}

proof fn floor_is_below_runs(planned: [Run], jobs: [Job], paper: Paper, setup: Setup) {
  require prints(planned, jobs, paper, setup)
  claim tariff.floor_sheets(jobs, paper, setup) <= total_sheets(planned)

  groups = planned.map(run => jobs_in(run))
  prove every run in planned { sheets_for(jobs_in(run), paper, setup) <= run.sheets } by {
    if tariff.is_dearer_shared(jobs_in(run), paper, setup) {
      dearer_takes_more_paper(jobs_in(run), paper, setup)
    }
  }

  floor_is_below_groups(groups, jobs, paper, setup)
}

proof fn floor_is_below_groups(groups: [List<Job>], jobs: [Job], paper: Paper, setup: Setup) {
  require counting.shares_out(groups, jobs),
    every group in groups { sharing.fits_a_sheet(group, paper, setup) }
  claim tariff.floor_sheets(jobs, paper, setup)
    <= groups.sum(group => sheets_for(group, paper, setup))

  counting.sum_by_parts(groups, jobs, job => job.exact_need())
  counting.sum_by_parts(groups, jobs, _ => 1)
  groups_hold_their_copies(groups, paper, setup)
  impressions = groups.sum(group => sheets_for(group, paper, setup)) - groups.size * setup.sheets
  prove jobs.sum(job => job.exact_need()).ceil_div(paper.positions) <= impressions
}

proof fn groups_hold_their_copies(groups: [List<Job>], paper: Paper, setup: Setup) {
  require every group in groups { sharing.fits_a_sheet(group, paper, setup) }
  claim groups.sum(group => group.sum(_ => 1)) <= groups.size * paper.positions
  claim groups.sum(group => group.sum(job => job.exact_need()))
    <= (groups.sum(group => sheets_for(group, paper, setup)) - groups.size * setup.sheets)
      * paper.positions

  if groups.last() is some(last) {
    groups_hold_their_copies(groups[..groups.size - 1], paper, setup)
    group_holds_its_copies(last, paper, setup)
  }
}

proof fn group_holds_its_copies(group: [Job], paper: Paper, setup: Setup) {
  require sharing.fits_a_sheet(group, paper, setup)
  claim group.sum(job => job.exact_need())
    <= (sheets_for(group, paper, setup) - setup.sheets) * paper.positions

  needs = tariff.needs_of(group)
  length = layout.least_length(needs, paper.positions)
  layout.positions_hold_the_copies(needs, length)
  prove needs.sum() == group.sum(job => job.exact_need())
  apart_holds_the_copies(group, paper, setup)
}

proof fn apart_holds_the_copies(jobs: [Job], paper: Paper, setup: Setup) {
  claim jobs.sum(job => job.exact_need())
    <= (jobs.sum(job => tariff.lone_sheets(job, paper, setup)) - jobs.size * setup.sheets)
      * paper.positions

  if jobs.size > 0 { apart_holds_the_copies(jobs[..jobs.size - 1], paper, setup) }
}

proof fn ample_stock_prints_any_job(jobs: [Job], paper: Paper, setup: Setup) {
  require paper.stock >= tariff.ample_stock(on_time(jobs), setup)
  claim printable(jobs, paper, setup) == on_time(jobs)
}

proof fn covered_queue_is_printed(
  first: Order,
  ample: Paper,
  before: Plan,
  second: Order,
  bought: Paper,
  after: Plan,
) {
  require promises.is_restocked(first, ample, second, bought)
  require is_served(first, ample, before.runs, before.postponed),
    is_served(second, bought, after.runs, after.postponed)
  require printable(jobs_on(second.jobs, bought), bought, second.setup)
    == on_time(jobs_on(first.jobs, ample))
  claim if bought.stock >= total_sheets(runs_on(before.runs, ample)) {
    none_ran_out(postponed_on(after.postponed, bought))
      and total_cents(runs_on(after.runs, bought)) <= total_cents(runs_on(before.runs, ample))
  }

  jobs = jobs_on(first.jobs, ample)
  ample_stock_prints_any_job(jobs, ample, first.setup)
  prove tariff.ample_stock(by_urgency(on_time(jobs)), first.setup)
    == tariff.ample_stock(on_time(jobs), first.setup)
}

proof fn covered_list_is_printed(
  first: Order,
  ample: Paper,
  before: Plan,
  second: Order,
  bought: Paper,
  after: Plan,
) {
  require promises.is_restocked(first, ample, second, bought)
  require is_served(first, ample, before.runs, before.postponed),
    is_served(second, bought, after.runs, after.postponed)
  require on_time(jobs_on(second.jobs, bought)) == on_time(jobs_on(first.jobs, ample))
  claim if bought.stock >= total_sheets(runs_on(before.runs, ample)) {
    (every waiting in postponed_on(after.postponed, bought) { waiting.job.is_late() })
      and total_cents(runs_on(after.runs, bought)) <= total_cents(runs_on(before.runs, ample))
  }

  jobs = jobs_on(first.jobs, ample)
  if bought.stock >= total_sheets(runs_on(before.runs, ample)) {
    ample_plan_covers_each_job(
      jobs,
      runs_on(before.runs, ample),
      postponed_on(before.postponed, ample),
      ample,
      first.setup,
    )

    covered_queue_is_printed(first, ample, before, second, bought, after)
    none_is_set_aside(
      jobs_on(second.jobs, bought),
      runs_on(after.runs, bought),
      postponed_on(after.postponed, bought),
      bought,
      second.setup,
    )
  }
}

proof fn none_is_set_aside(
  jobs: [Job],
  planned: [Run],
  postponed: [Postponed],
  paper: Paper,
  setup: Setup,
) {
  require serves(jobs, planned, postponed, paper, setup), none_ran_out(postponed)
  require every job in on_time(jobs) { tariff.lone_sheets(job, paper, setup) <= paper.stock }
  claim every waiting in postponed { waiting.job.is_late() }

  if postponed.first_where(one => not one.job.is_late()) is some(waiting) {
    prove times_postponed(postponed, waiting.job) > 0 and times_printed(planned, waiting.job) >= 0
  }
}

// Every job that isn't late is in some run, which takes no fewer sheets than that job would alone.
proof fn ample_plan_covers_each_job(
  jobs: [Job],
  planned: [Run],
  postponed: [Postponed],
  paper: Paper,
  setup: Setup,
) {
  require serves(jobs, planned, postponed, paper, setup),
    follows_ample_plan(jobs, planned, postponed, paper, setup)
  require paper.stock >= tariff.ample_stock(on_time(jobs), setup)
  claim every job in on_time(jobs) {
    tariff.lone_sheets(job, paper, setup) <= total_sheets(planned)
  }

  ample_stock_prints_any_job(jobs, paper, setup)
  prove tariff.ample_stock(by_urgency(on_time(jobs)), setup)
    == tariff.ample_stock(on_time(jobs), setup)

  none_is_set_aside(jobs, planned, postponed, paper, setup)
  prove every job in on_time(jobs) {
    tariff.lone_sheets(job, paper, setup) <= total_sheets(planned)
  } by {
    prove jobs.has(job) and not job.is_late()
    prove times_postponed(postponed, job) == 0
    printed_job_is_covered(job, planned, paper, setup)
  }
}

proof fn printed_job_is_covered(job: Job, planned: [Run], paper: Paper, setup: Setup) {
  require times_printed(planned, job) > 0,
    every run in planned { run.paper == paper and run.setup == setup }
  claim tariff.lone_sheets(job, paper, setup) <= total_sheets(planned)

  prove every run in planned {
    every title in run.titles { tariff.lone_sheets(title.job, paper, setup) <= run.sheets }
  } by {
    prove title.positions <= run.titles.sum(other => other.positions)
  }
}
