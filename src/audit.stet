// Checks the rules that are about a whole plan. The rules about one run are claims on Run.
import ./costs { sheets_alone }
import ./orders { Job, Order, Paper, Setup }
import ./plans { Plan }

pub type Breach =
  | job_lost_or_repeated
  | wrong_terms  // A run's paper or setup isn't the order's.
  | stock_exceeded
  | overtaken             // A job waits while a less urgent one gets its paper.
  | postponed_needlessly  // What's left of the paper would print the next job.

// The first rule that the plan breaks. The order has to have passed its own check.
pub fn breach(order: Order, plan: Plan) -> Breach? {
  printed = plan.runs.flat_map(run => run.titles.map(title => title.job))
  waiting = plan.postponed.map(postponed => postponed.job)
  if by_title(printed + waiting) != by_title(order.jobs) { return :job_lost_or_repeated }
  if plan.runs.any(run => run.setup != order.setup or not order.papers.has(run.paper)) {
    return :wrong_terms
  }

  for paper in order.papers {
    left = paper.stock - plan.sheets_used(paper)
    if left < 0 { return :stock_exceeded }

    next = next_in_line(waiting, paper, order.setup) else continue
    if printed.any(job => job.paper == paper.name and job.deadline > next.deadline) {
      return :overtaken
    }

    if sheets_alone(next, paper, order.setup) <= left { return :postponed_needlessly }
  }

  none
}

fn by_title(jobs: [Job]) -> List<Job> { jobs.sorted_by(job => job.title[..]) }

// The most urgent of the waiting jobs that the paper's whole stock could print.
fn next_in_line(waiting: [Job], paper: Paper, setup: Setup) -> Job? {
  possible = waiting.filter(
    job => job.paper == paper.name and sheets_alone(job, paper, setup) <= paper.stock
  )

  possible.min_by(job => (job.deadline, job.need()))
}
