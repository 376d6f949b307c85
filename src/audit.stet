// Checks the rules about a whole plan as the program runs. They're proved too, in the words of
// promises.stet, and this is written apart from that so that one slip can't change both.
import time
import ./costs { sheets_alone }
import ./orders { Job, Order, Setup }
import ./plans { Plan }
import ./runs { Run }

pub type Breach =
  | job_lost_or_repeated
  | wrong_terms  // A run's paper or setup isn't the order's.
  | stock_exceeded
  | wrong_reason          // The reason that's given for a wait isn't the true one.
  | overtaken             // A job waits while a less urgent one gets its paper.
  | postponed_needlessly  // What's left of the paper would print the next job, alone or not.

// The first rule that the plan breaks. The order has to have passed its own check.
pub fn breach(order: Order, plan: Plan) -> Breach? {
  printed = plan.runs.flat_map(run => run.titles.map(title => title.job))
  waiting = plan.postponed.map(postponed => postponed.job)
  if by_title(printed + waiting) != by_title(order.jobs) { return :job_lost_or_repeated }
  if plan.runs.any(run => run.setup != order.setup or not order.papers.has(run.paper)) {
    return :wrong_terms
  }

  reasons = Map.of(plan.postponed, postponed => (postponed.job.title, postponed.reason))
  for paper in order.papers {
    left = paper.stock - plan.sheets_used(paper)
    if left < 0 { return :stock_exceeded }

    var queue = List<Job>()
    for job in order.jobs {
      if job.paper != paper.name { continue }
      is_late = job.deadline < (job.ready else job.deadline)
      if is_late != (reasons.get(job.title) is some(:artwork_late)) { return :wrong_reason }
      if is_late { continue }

      is_too_large = sheets_alone(job, paper, order.setup) > paper.stock
      if is_too_large != (reasons.get(job.title) is some(:exceeds_stock)) { return :wrong_reason }
      if not is_too_large { queue.push(job) }
    }

    // The sort is stable, so jobs that tie stay as they were listed.
    queue.sort_by(job => (job.deadline, job.need()))
    next = queue.find_where(job => reasons.has(job.title)) else continue
    if queue[next..].any(job => not reasons.has(job.title)) { return :overtaken }
    if sheets_alone(queue[next], paper, order.setup) <= left { return :postponed_needlessly }
    if plan.runs.any(run => could_share(run, queue[next], left)) { return :postponed_needlessly }
  }

  none
}

fn by_title(jobs: [Job]) -> List<Job> { jobs.sorted_by(job => job.title[..]) }

// Whether the job would fit on the run's sheet, if the run took all the sheets that are left.
fn could_share(run: Run, job: Job, left: Int) -> Bool {
  if job.paper != run.paper.name or job.finish != run.finish { return false }

  // If any day suits them all, the earliest deadline does.
  day = min(run.due(), job.deadline)
  if not (run.jobs() + [job]).all(one => may_start_by(one, day, run.setup)) { return false }

  longest = run.impressions + left
  taken = run.titles.sum(title => title.job.need().ceil_div(longest))
  job.need().ceil_div(longest) <= run.paper.positions - taken
}

fn may_start_by(job: Job, day: time.Date, setup: Setup) -> Bool {
  if job.ready is some(ready) and day < ready { return false }

  most = setup.days_early else return true
  job.deadline.day_number() - day.day_number() <= most
}
