// The rules about a whole plan, in the words that the planner's claims use. None of this runs.
import ./orders { Job, Order, Paper, Setup }
import ./plans { Plan, Postponed }
import ./runs { Run }
import ./sharing { are_cheaper_as_one }
import ./tariff { lone_cents, lone_sheets }

// All that a plan promises, beside what each Run does.
pub spec fn are_kept(order: Order, plan: Plan) -> Bool {
  accounts_for(order.jobs, plan.runs, plan.postponed)
    and (every run in plan.runs { order.papers.has(run.paper) })
    and every paper in order.papers {
      serves(
        jobs_on(order.jobs, paper),
        runs_on(plan.runs, paper),
        postponed_on(plan.postponed, paper),
        paper,
        order.setup,
      )
    }
}

pub spec fn jobs_on(jobs: [Job], paper: Paper) -> List<Job> {
  jobs.filter(job => job.paper == paper.name)
}

pub spec fn runs_on(runs: [Run], paper: Paper) -> List<Run> {
  runs.filter(run => run.paper.name == paper.name)
}

pub spec fn postponed_on(postponed: [Postponed], paper: Paper) -> List<Postponed> {
  postponed.filter(waiting => waiting.job.paper == paper.name)
}

// All that a plan promises about one paper. The jobs, runs and postponed jobs are that paper's.
pub spec fn serves(
  jobs: [Job],
  runs: [Run],
  postponed: [Postponed],
  paper: Paper,
  setup: Setup,
) -> Bool {
  opaque

  listed = printable(jobs, paper, setup)
  (every run in runs { run.paper == paper and run.setup == setup })
    and total_sheets(runs) <= paper.stock
    and accounts_for(jobs, runs, postponed)
    and (every waiting in postponed { is_explained(waiting, paper, setup) })
    and prints_urgent_first(listed, runs, postponed)
    and waits_only_for_paper(listed, runs, postponed, paper, setup)
}

// Each job is printed or postponed as often as it was ordered, and no other job is.
pub spec fn accounts_for(jobs: [Job], runs: [Run], postponed: [Postponed]) -> Bool {
  every job: Job {
    times_printed(runs, job) + times_postponed(postponed, job) == jobs.count_of(job)
  }
}

// The reason and the figures that are given for a wait are true.
pub spec fn is_explained(waiting: Postponed, paper: Paper, setup: Setup) -> Bool {
  waiting.job.paper == paper.name
    and (waiting.reason is :artwork_late) == waiting.job.is_late()
    and (waiting.reason is :exceeds_stock)
      == (not waiting.job.is_late() and lone_sheets(waiting.job, paper, setup) > paper.stock)
    and waiting.sheets_alone == lone_sheets(waiting.job, paper, setup)
    and waiting.cost_alone.units == lone_cents(waiting.job, paper, setup)
}

// Every job that's printed is more urgent than every job that the paper ran out for.
pub spec fn prints_urgent_first(listed: [Job], runs: [Run], postponed: [Postponed]) -> Bool {
  every waiting in postponed {
    every run in runs {
      every title in run.titles {
        waiting.reason is not :paper_ran_out or goes_before(title.job, waiting.job, listed)
      }
    }
  }
}

// If the paper is said to have run out, it did, at that job or at a more urgent one that waits too.
pub spec fn waits_only_for_paper(
  listed: [Job],
  runs: [Run],
  postponed: [Postponed],
  paper: Paper,
  setup: Setup,
) -> Bool {
  every waiting in postponed {
    waiting.reason is not :paper_ran_out or any next in postponed {
      next.reason is :paper_ran_out
        and (next.job == waiting.job or goes_before(next.job, waiting.job, listed))
        and has_run_out_for(next.job, runs, paper, setup)
    }
  }
}

// The earlier deadline goes first, then the fewer copies, and then the job that's listed first.
pub spec fn goes_before(a: Job, b: Job, listed: [Job]) -> Bool {
  opaque

  if a.deadline != b.deadline { return a.deadline < b.deadline }
  if a.exact_need() != b.exact_need() { return a.exact_need() < b.exact_need() }
  appears_before(listed, a, b)
}

// The first order has ample stock of a paper, and the second has the same paper with any stock.
pub spec fn is_restocked(first: Order, ample: Paper, second: Order, bought: Paper) -> Bool {
  first.papers.has(ample)
    and ample.stock >= tariff.ample_stock(on_time(jobs_on(first.jobs, ample)), first.setup)
    and second.papers.has(bought)
    and bought == Paper { ..ample, stock: bought.stock }
    and second.setup == first.setup
}

// The second order is the first with one more job, which is listed at this index.
pub spec fn adds_job(first: Order, added: Job, at: Int, second: Order) -> Bool {
  second.setup == first.setup
    and second.papers == first.papers
    and 0 <= at <= first.jobs.size
    and second.jobs == first.jobs[..at] + [added] + first.jobs[at..]
}

// It's less urgent than every other job on its paper that isn't late.
pub spec fn adds_least_urgent(first: Order, added: Job, at: Int, second: Order) -> Bool {
  adds_job(first, added, at, second) and every job in first.jobs {
    not is_rival(job, added) or goes_before(job, added, second.jobs)
  }
}

pub spec fn is_rival(job: Job, added: Job) -> Bool {
  job.paper == added.paper and not job.is_late()
}

pub spec fn on_time(jobs: [Job]) -> List<Job> { jobs.filter(job => not job.is_late()) }

// The jobs that aren't late, and that the whole stock could print, one at a time.
pub spec fn printable(jobs: [Job], paper: Paper, setup: Setup) -> List<Job> {
  on_time(jobs).filter(job => lone_sheets(job, paper, setup) <= paper.stock)
}

pub spec fn times_postponed(postponed: [Postponed], job: Job) -> Int {
  postponed.count(waiting => waiting.job == job)
}

pub spec fn jobs_in(run: Run) -> List<Job> { run.titles.map(title => title.job) }

pub spec fn times_printed(runs: [Run], job: Job) -> Int {
  runs.sum(run => jobs_in(run).count_of(job))
}

pub spec fn total_sheets(runs: [Run]) -> Int { runs.sum(run => run.sheets) }

pub spec fn total_cents(runs: [Run]) -> Int { runs.sum(run => run.cost.units) }

// The runs print these jobs and no others, once each, on this paper and with this setup.
pub spec fn prints(runs: [Run], jobs: [Job], paper: Paper, setup: Setup) -> Bool {
  (every run in runs { run.paper == paper and run.setup == setup })
    and every job: Job { times_printed(runs, job) == jobs.count_of(job) }
}

// What the runs leave of the stock couldn't print the job, either alone or in one of them.
pub spec fn has_run_out_for(job: Job, runs: [Run], paper: Paper, setup: Setup) -> Bool {
  left = paper.stock - total_sheets(runs)
  lone_sheets(job, paper, setup) > left and every run in runs { not run.has_room_for(job, left) }
}

// No two of these runs would be cheaper as one. Two that are equal are the same run, since no job
// is printed twice.
pub spec fn leaves_none_apart(runs: [Run], paper: Paper, setup: Setup) -> Bool {
  every a in runs {
    every b in runs {
      a == b or not are_cheaper_as_one(jobs_in(a), jobs_in(b), paper, setup)
    }
  }
}
