// What's proved of `plan` by comparing runs or plans, beside the promises in its own claims. The
// reasons are in proofs/.
part of planner

// If a paper's plan with ample stock uses N sheets, any stock of N or more prints all of that
// paper's jobs that aren't late, for no more money. The two orders may differ in their other papers
// and jobs.
pub proof fn covering_stock_is_enough(first: Order, ample: Paper, second: Order, bought: Paper) {
  require promises.is_restocked(first, ample, second, bought)
  require on_time(jobs_on(second.jobs, bought)) == on_time(jobs_on(first.jobs, ample))
  claim if plan(first) returns before and plan(second) returns after {
    if bought.stock >= total_sheets(runs_on(before.runs, ample)) {
      (every waiting in postponed_on(after.postponed, bought) { waiting.job.is_late() })
        and total_cents(runs_on(after.runs, bought)) <= total_cents(runs_on(before.runs, ample))
    }
  }

  if plan(first) returns before and plan(second) returns after {
    covered_list_is_printed(first, ample, before, second, bought, after)
  }
}

// That also holds for the jobs that remain, once those that the whole stock couldn't print are set
// aside.
pub proof fn covering_stock_is_enough_for_the_rest(
  first: Order,
  ample: Paper,
  second: Order,
  bought: Paper,
) {
  require promises.is_restocked(first, ample, second, bought)
  require printable(jobs_on(second.jobs, bought), bought, second.setup)
    == on_time(jobs_on(first.jobs, ample))
  claim if plan(first) returns before and plan(second) returns after {
    if bought.stock >= total_sheets(runs_on(before.runs, ample)) {
      (every waiting in postponed_on(after.postponed, bought) {
        waiting.reason is not :paper_ran_out
      }) and total_cents(runs_on(after.runs, bought)) <= total_cents(runs_on(before.runs, ample))
    }
  }

  if plan(first) returns before and plan(second) returns after {
    covered_queue_is_printed(first, ample, before, second, bought, after)
  }
}

// With ample stock of a paper that has up to 500 jobs, no two of its runs would be cheaper as one.
// Late jobs don't count.
pub proof fn no_two_runs_are_cheaper_as_one(order: Order, paper: Paper) {
  spec jobs = on_time(jobs_on(order.jobs, paper))

  require order.papers.has(paper), jobs.size <= 500
  require paper.stock >= tariff.ample_stock(jobs, order.setup)

  claim if plan(order) returns found {
    leaves_none_apart(runs_on(found.runs, paper), paper, order.setup)
  }

  if plan(order) returns found {
    ample_runs_are_merged(
      jobs_on(order.jobs, paper),
      runs_on(found.runs, paper),
      paper,
      order.setup,
    )
  }
}

// On a paper with up to 500 jobs, none waits that would be printed if setups cost nothing, and
// spoiled the same sheets. Late jobs don't count.
pub proof fn price_makes_no_job_wait(order: Order, free: Order, paper: Paper) {
  require free == Order { ..order, setup: Setup { ..order.setup, cost: 0 } }
  require order.papers.has(paper), on_time(jobs_on(order.jobs, paper)).size <= 500
  claim if plan(order) returns priced and plan(free) returns unpriced {
    every job: Job {
      times_postponed(postponed_on(priced.postponed, paper), job)
        <= times_postponed(postponed_on(unpriced.postponed, paper), job)
    }
  }

  if plan(order) returns priced and plan(free) returns unpriced {
    free_setups_print_no_more(
      jobs_on(order.jobs, paper),
      runs_on(priced.runs, paper),
      runs_on(unpriced.runs, paper),
      paper,
      order.setup,
    )
  }
}

// Add a job that's less urgent than every other on its paper, of which there are up to 500. If it
// waits, the others get the same runs, with the same charges, and the same ones wait. Late jobs
// don't count among the others on its paper.
pub proof fn waiting_job_changes_nothing(first: Order, added: Job, at: Int, second: Order) {
  require promises.adds_least_urgent(first, added, at, second)
  require first.jobs.count(job => is_rival(job, added)) <= 500
  claim if plan(first) returns before and plan(second) returns after {
    if times_postponed(after.postponed, added) > 0 {
      is_permutation(after.runs, before.runs) and every job in first.jobs {
        times_postponed(after.postponed, job) == times_postponed(before.postponed, job)
      }
    }
  }

  if plan(first) returns before and plan(second) returns after {
    if times_postponed(after.postponed, added) > 0 {
      plans_agree(first, before, added, at, second, after)
    }
  }
}

// Add a job whose artwork is late, to an order of any size. It waits, the others get the same runs,
// with the same charges, and the same ones wait.
pub proof fn late_job_changes_nothing(first: Order, added: Job, at: Int, second: Order) {
  require promises.adds_job(first, added, at, second), added.is_late()
  claim if plan(first) returns before and plan(second) returns after {
    times_postponed(after.postponed, added) > 0
      and is_permutation(after.runs, before.runs)
      and every job in first.jobs {
        times_postponed(after.postponed, job) == times_postponed(before.postponed, job)
      }
  }

  if plan(first) returns before and plan(second) returns after {
    late_job_is_not_printed(after.runs, added)
    plans_agree(first, before, added, at, second, after)
  }
}
