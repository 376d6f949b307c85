// The library's entry point: it turns an order into a plan. It uses no files, clock or randomness.
import ./audit
import ./costs { cost_alone, sheets_alone }
import ./orders { Count, Job, Money, Order, Paper, Problem, Setup }
import ./packing
import ./plans { Plan, Postponed, Reason }
import ./runs { Run }

pub fn plan(order: Order) -> Plan fails Problem {
  claim if succeeds { audit.breach(order, result) is none }

  order.check()

  var whole = Plan { runs: [], postponed: [] }
  by_paper = order.jobs.group_by(job => job.paper)
  for paper in order.papers {
    jobs = by_paper.get(paper.name) else continue
    part = plan_paper(jobs, paper, order.setup)
    whole.runs.extend(part.runs)
    whole.postponed.extend(part.postponed)
  }

  whole.runs.sort_by(run => run.due())
  whole.postponed.sort_by(waiting => waiting.job.deadline)

  // The search isn't proved, so a mistake in it has to stop here, before anything is printed.
  if audit.breach(order, whole) is some(breach) { panic("the plan breaks a rule: {breach.name}") }
  whole
}

// Papers have nothing in common, so each is planned by itself.
fn plan_paper(jobs: [Job], paper: Paper, setup: Setup) -> Plan {
  // Sharing never shortens a run, so a job that's too large alone can't be printed at all. It's
  // kept out of the queue, where it would hold up the others for nothing.
  var queue = List<Job>(), postponed = List<Postponed>()
  for job in by_urgency(jobs) {
    if sheets_alone(job, paper, setup) > paper.stock {
      postponed.push(postpone(job, :exceeds_stock, paper, setup))
    } else {
      queue.push(job)
    }
  }

  planned = best_runs(queue, paper, setup)
  for job in queue[job_count(planned)..] {
    postponed.push(postpone(job, :paper_ran_out, paper, setup))
  }

  Plan { runs: planned, postponed }
}

// Runs for the front of the queue. If the stock covers the runs that ample stock would get, these
// print the whole queue too, and cost no more.
fn best_runs(queue: [Job], paper: Paper, setup: Setup) -> List<Run> {
  // This only saves a search that couldn't succeed.
  if packing.sheets_at_least(queue, paper, setup) > paper.stock {
    return rationed_runs(queue, paper, setup)
  }

  choice = packing.cheapest(queue, Paper { ..paper, stock: Int.max_value() }, setup)
    else panic("any jobs fit an ample stock")
  ample = choice.groups.flat_map(group => runs_for(group, paper, setup))
  if choice.stock_asked <= paper.stock { return ample }

  // A search within this stock passes over that choice, though its finished runs may fit. What it
  // finds instead may be better or worse.
  rationed = rationed_runs(queue, paper, setup)
  if sheets(ample) > paper.stock { return rationed }
  if job_count(rationed) < queue.size { return ample }
  if (cost(rationed), sheets(rationed)) <= (cost(ample), sheets(ample)) { rationed } else { ample }
}

fn job_count(planned: [Run]) -> Int { planned.sum(run => run.titles.size) }
fn sheets(planned: [Run]) -> Int { planned.sum(run => run.sheets) }
fn cost(planned: [Run]) -> Money { planned.sum(run => run.cost) }

// Runs for as many jobs from the front of the queue as a search within the stock finds room for.
fn rationed_runs(queue: [Job], paper: Paper, setup: Setup) -> List<Run> {
  var accepted = most_that_fit(queue, paper, setup)
  choice = packing.cheapest(queue[..accepted], paper, setup) else panic("these jobs fit the stock")
  var planned = choice.groups.flat_map(group => runs_for(group, paper, setup))

  // Among many jobs the search isn't exact, so it may leave room for more.
  while queue.get(accepted) is some(next) and add_if_room(edit planned, next, paper, setup) {
    accepted += 1
  }

  planned
}

// Prints the job from the paper that's left, alone if that fits, or else in one of the runs.
fn add_if_room(edit planned: List<Run>, job: Job, paper: Paper, setup: Setup) -> Bool {
  left: Count = paper.stock - sheets(planned)
  if sheets_alone(job, paper, setup) <= left {
    planned.push(run_alone(job, paper, setup))
    return true
  }

  at = run_to_join(planned, job, left) else return false
  joined = planned.remove(at).jobs() + [job]
  planned.extend(runs_for(joined, paper, setup))
  true
}

// Which run could print the job too, for the fewest more sheets.
fn run_to_join(planned: [Run], job: Job, left: Count) -> Size? {
  var best: Size? = none, fewest = 0
  for at, run in planned {
    added = run.sheets_to_add(job, left) else continue
    if best is none or added < fewest { (best, fewest) = (at, added) }
  }

  best
}

// Of two jobs that are due on the same day, the smaller goes first, so that more are printed.
fn by_urgency(jobs: [Job]) -> List<Job> { jobs.sorted_by(job => (job.deadline, job.need())) }

// How many jobs from the front of the queue the stock is enough for.
fn most_that_fit(queue: [Job], paper: Paper, setup: Setup) -> Int {
  if packing.fits_stock(queue, paper, setup) { return queue.size }

  var fitting = 0, too_many = queue.size
  while too_many - fitting > 1 {
    middle = (fitting + too_many) / 2
    if packing.fits_stock(queue[..middle], paper, setup) {
      fitting = middle
    } else {
      too_many = middle
    }
  }

  fitting
}

// One shared run, or a run for each job if sharing would cost more. That only happens when the
// shared run takes more paper too, so splitting it can't overdraw the stock.
fn runs_for(group: [Job], paper: Paper, setup: Setup) -> List<Run> {
  jobs = by_urgency(group)
  run = Run.of(jobs, paper, setup) catch refusal {
    if refusal is not :dearer_than_alone { panic("the search proposed a bad run: {refusal.name}") }
    return jobs.map(job => run_alone(job, paper, setup))
  }

  [run]
}

fn run_alone(job: Job, paper: Paper, setup: Setup) -> Run {
  Run.of([job], paper, setup) catch refusal { panic("a job can't run alone: {refusal.name}") }
}

fn postpone(job: Job, reason: Reason, paper: Paper, setup: Setup) -> Postponed {
  Postponed {
    job,
    reason,
    sheets_alone: sheets_alone(job, paper, setup),
    cost_alone: cost_alone(job, paper, setup),
  }
}
