// Turns an order into a plan. It uses no files, clock or randomness. These are the stages, in
// order. The middle three are done for each paper by itself.
// 1. `Order.check` refuses an order that can't be planned.
// 2. queues.stet lines up the jobs by urgency, and sets aside those that are late or too large.
// 3. rationing.stet chooses runs for the front of the queue, in stages that it lists. It has
//    packing.stet search for groups of jobs, and printing.stet make their runs.
// 4. `postpone` gives each job that's left its reason to wait.
// 5. `draw_up` lists everything by deadline, and audit.stet checks the whole plan.
part theorems, proofs/planner, proofs/restock, proofs/waiting, proofs/apart, proofs/price

import ./audit
import ./costs { cost_alone, sheets_alone }
import ./orders { Job, Order, Paper, Problem, Setup }
import ./plans { Plan, Postponed, Reason }
import ./printing { job_count, title_count }
import ./promises {
  goes_before, has_run_out_for, is_rival, jobs_in, jobs_on, leaves_none_apart, on_time,
  postponed_on, runs_on, printable, serves, times_postponed, times_printed, total_cents,
  total_sheets,
}
import ./queues { Lineup, by_urgency, can_queue, is_in_line }
import ./rationing {
  best_runs, follows_ample_choice, is_ample_and_few, most_to_step_through, serves_front,
}
import ./runs { Run }
import ./tariff

pub fn plan(order: Order) -> Plan fails Problem {
  claim terminates
  claim if succeeds { order.is_consistent() and promises.are_kept(order, result) }
  claim if succeeds { audit.breach(order, result) is none }
  claim if order.is_consistent() { succeeds or fails :too_large }
  claim if order.is_consistent() and orders.are_modest(order.jobs, order.papers, order.setup) {
    succeeds
  }

  // This also ties the plan to those for other stocks and lists, for theorems.stet.
  claim if succeeds {
    every paper in order.papers { is_served(order, paper, result.runs, result.postponed) }
  }

  order.check()
  whole = draw_up(order)

  // The proofs don't rest on this. It's a second opinion, in case a promise is worded wrongly.
  if audit.breach(order, whole) is some(breach) { panic("the plan breaks a rule: {breach.name}") }
  whole
}

fn draw_up(order: Order) -> Plan {
  proved require order.is_consistent()
  claim promises.are_kept(order, result)
  claim every paper in order.papers { is_served(order, paper, result.runs, result.postponed) }

  var whole = Plan { runs: [], postponed: [] }
  by_paper = order.jobs.group_by(job => job.paper)
  for i, paper in order.papers {
    // The papers so far are served, and no other paper has a run or a postponed job yet.
    invariant has_planned(order, i, whole.runs, whole.postponed)

    jobs: [Job] = by_paper.get(paper.name) else []
    prove jobs == jobs_on(order.jobs, paper)
    part = plan_paper(jobs, paper, order.setup)
    proof one_more_paper(order, i, whole.runs, whole.postponed, part.runs, part.postponed)
    whole.runs.extend(part.runs)
    whole.postponed.extend(part.postponed)
  }

  spec unsorted = whole
  whole.runs.sort_by(run => run.due())
  whole.postponed.sort_by(waiting => waiting.job.deadline)
  proof sorting_keeps_promises(order, unsorted, whole)
  whole
}

// Papers have nothing in common, so each is planned by itself.
fn plan_paper(jobs: [Job], paper: Paper, setup: Setup) -> Plan {
  proved require every job in jobs { job.paper == paper.name }
  claim serves(jobs, result.runs, result.postponed, paper, setup)
  claim follows_ample_plan(jobs, result.runs, result.postponed, paper, setup)
  claim are_best_runs(jobs, result.runs, paper, setup)

  spec listed = printable(jobs, paper, setup)
  Lineup { queue, late, too_large } = Lineup.of(jobs, paper, setup)
  planned = best_runs(queue, paper, setup)
  set_aside =
    postpone(late, :artwork_late, paper, setup) + postpone(too_large, :exceeds_stock, paper, setup)
  ran_out = postpone(queue[job_count(planned)..], :paper_ran_out, paper, setup)
  proof front_is_fair(planned, set_aside, ran_out, queue, listed, paper, setup)
  proof none_is_lost(planned, set_aside, ran_out, queue, late + too_large, jobs, paper, setup)
  prove every waiting in set_aside + ran_out { promises.is_explained(waiting, paper, setup) }

  // This links `follows_ample_plan` to what `best_runs` claims.
  prove none_ran_out(set_aside + ran_out) == (title_count(planned) == queue.size)
  Plan { runs: planned, postponed: set_aside + ran_out }
}

fn postpone(jobs: [Job], reason: Reason, paper: Paper, setup: Setup) -> List<Postponed> {
  claim result.map(waiting => waiting.job) == jobs
  claim every waiting in result {
    waiting.reason == reason
      and waiting.sheets_alone == tariff.lone_sheets(waiting.job, paper, setup)
      and waiting.cost_alone.units == tariff.lone_cents(waiting.job, paper, setup)
  }

  jobs.map(job => Postponed {
    job,
    reason,
    sheets_alone: sheets_alone(job, paper, setup),
    cost_alone: cost_alone(job, paper, setup),
  })
}
