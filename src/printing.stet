// Makes runs from groups of jobs, and changes runs that have been made. It doesn't choose the
// groups.
part proofs/printing

import ./costs { Quote, sheets_alone, sheets_shared }
import ./impossible { impossible }
import ./layout
import ./merging { are_merged }
import ./orders { Count, Job, Money, Paper, Setup }
import ./promises {
  has_run_out_for, jobs_in, leaves_none_apart, prints, times_printed, total_cents, total_sheets,
}
import ./proofs/counting
import ./queues { by_urgency, can_queue }
import ./runs { Run, can_share }
import ./sharing
import ./tariff

// The runs for some groups, which hold these jobs between them.
pub fn runs_for_each(
  groups: [List<Job>],
  jobs: ProofOnly<List<Job>>,
  paper: Paper,
  setup: Setup,
) -> List<Run> {
  proved require counting.shares_out(groups, jobs)
  proved require every group in groups { sharing.fits_a_sheet(group, paper, setup) }
  proved require can_queue(jobs, paper)
  claim prints(result, jobs, paper, setup) and title_count(result) == jobs.size
  claim total_sheets(result) <= groups.sum(group => tariff.shared_sheets(group, paper, setup))
  claim total_sheets(result) == groups.sum(group => sheets_for(group, unlimited(paper), setup))
  claim total_cents(result) == groups.sum(group => cents_for(group, unlimited(paper), setup))
  claim has_a_run_for_each(result, groups, paper, setup)

  proof counting.parts_have_no_others(groups, jobs)
  proof counting.sum_by_parts(groups, jobs, _ => 1)
  var planned = List<Run>()
  for i, group in groups {
    invariant every job: Job {
      times_printed(planned, job) == groups[..i].sum(done => done.count_of(job))
    }

    invariant title_count(planned) == groups[..i].sum(done => done.sum(_ => 1))
    invariant total_sheets(planned)
      <= groups[..i].sum(done => tariff.shared_sheets(done, paper, setup))
    invariant total_sheets(planned)
      == groups[..i].sum(done => sheets_for(done, unlimited(paper), setup))
    invariant total_cents(planned)
      == groups[..i].sum(done => cents_for(done, unlimited(paper), setup))

    proof stock_is_ignored(group, paper, setup)
    planned.append(runs_for(group, paper, setup))
  }

  planned
}

// One shared run, or a run for each job if sharing would cost more. That only happens when the
// shared run takes more paper too, so splitting it can't overdraw the stock.
fn runs_for(group: [Job], paper: Paper, setup: Setup) -> List<Run> {
  proved require can_share(group, paper, setup)
  claim prints(result, group, paper, setup) and title_count(result) == group.size
  claim total_sheets(result) <= tariff.shared_sheets(group, paper, setup)
  claim total_sheets(result) == sheets_for(group, paper, setup)
  claim total_cents(result) == cents_for(group, paper, setup)
  claim if not tariff.is_dearer_shared(group, paper, setup) {
    result.size == 1 and is_permutation(jobs_in(result[0]), group)
  }

  jobs = by_urgency(group)
  proof runs.reordering_changes_nothing(jobs, group, paper, setup)
  run = runs.lay_out(jobs, paper, setup) catch refusal {
    if refusal is not :dearer_than_alone { impossible("the group can share a sheet") }
    proof dearer_takes_more_paper(jobs, paper, setup)
    return runs_apart(jobs, paper, setup)
  }

  [run]
}

// The sheets that `runs_for` would take for each, which is much quicker than making the runs.
pub fn sheets_to_print(groups: [List<Job>], paper: Paper, setup: Setup) -> Int {
  claim result == groups.sum(group => sheets_for(group, unlimited(paper), setup))

  groups.sum(group => group_sheets(group, paper, setup))
}

fn group_sheets(group: [Job], paper: Paper, setup: Setup) -> Int {
  claim result == sheets_for(group, unlimited(paper), setup)

  Quote.of(group, sheets_shared(group, paper, setup), paper, setup).sheets
}

fn runs_apart(jobs: [Job], paper: Paper, setup: Setup) -> List<Run> {
  proved require can_queue(jobs, paper)
  claim prints(result, jobs, paper, setup) and title_count(result) == jobs.size
  claim total_sheets(result) == jobs.sum(job => tariff.lone_sheets(job, paper, setup))
  claim total_cents(result) == jobs.sum(job => tariff.lone_cents(job, paper, setup))

  var planned = List<Run>()
  for i, job in jobs {
    invariant prints(planned, jobs[..i], paper, setup) and title_count(planned) == i
    invariant total_sheets(planned) == jobs[..i].sum(done => tariff.lone_sheets(done, paper, setup))
    invariant total_cents(planned) == jobs[..i].sum(done => tariff.lone_cents(done, paper, setup))

    planned.push(run_alone(job, paper, setup))
  }

  planned
}

fn run_alone(job: Job, paper: Paper, setup: Setup) -> Run {
  proved require job.paper == paper.name and not job.is_late()
  claim result.paper == paper and result.setup == setup and jobs_in(result) == [job]
  claim result.titles.size == 1 and result.sheets == tariff.lone_sheets(job, paper, setup)

  proof tariff.alone_is_shortest(job, paper, setup)
  runs.lay_out([job], paper, setup) catch _ { impossible("any job can run alone") }
}

// Prints the job from the paper that's left, alone if that fits, or else in one of the runs.
pub fn add_if_room(edit planned: List<Run>, job: Job, paper: Paper, setup: Setup) -> Bool {
  proved require job.paper == paper.name
    and not job.is_late()
    and total_sheets(planned) <= paper.stock
  proved require every run in planned { run.paper == paper and run.setup == setup }
  claim total_sheets(planned) <= paper.stock
  claim every run in planned { run.paper == paper and run.setup == setup }
  claim title_count(planned) == title_count(old planned) + Int(result)
  claim every other: Job {
    times_printed(planned, other)
      == times_printed(old planned, other) + Int(result and other == job)
  }

  claim if not result {
    planned == old planned and has_run_out_for(job, planned, paper, setup)
  }

  left: Count = paper.stock - sheets(planned)
  if sheets_alone(job, paper, setup) <= left {
    planned.push(run_alone(job, paper, setup))
    return true
  }

  at = run_to_join(planned, job, left) else return false
  joined = planned.remove(at).jobs() + [job]
  prove joined == jobs_in((old planned)[at]) + [job]
  planned.append(runs_for(joined, paper, setup))
  true
}

// Which run could print the job too, for the fewest more sheets.
fn run_to_join(planned: [Run], job: Job, left: Count) -> Size? {
  claim if result is some(at) { at < planned.size and planned[at].has_room_for(job, left) }
  claim if result is none {
    every run in planned { not run.has_room_for(job, left) }
  }

  var best: Size? = none, fewest = 0
  for at, run in planned {
    added = run.sheets_to_add(job, left) else continue
    if best is none or added < fewest { (best, fewest) = (at, added) }
  }

  best
}

// Runs that were planned with free setups, at their real price.
pub fn repriced(planned: [Run], setup: Setup) -> List<Run> {
  proved require every run in planned { run.setup == setup.free() }
  claim result.size == planned.size
  claim every i in 0..planned.size { is_repriced(result[i], planned[i], setup) }

  var charged = List<Run>()
  for i, run in planned {
    invariant charged.size == i
    invariant every k in 0..i { is_repriced(charged[k], planned[k], setup) }

    proof price_is_ignored(jobs_in(run), run.paper, setup)
    proof sharing_still_saves(run, setup)
    same = runs.lay_out(run.jobs(), run.paper, setup) catch _ {
      impossible("a dearer setup only makes sharing save more")
    }

    charged.push(same)
  }

  charged
}

pub fn job_count(planned: [Run]) -> Int { planned.sum(run => run.titles.size) }
pub fn sheets(planned: [Run]) -> Int { planned.sum(run => run.sheets) }
pub fn cost(planned: [Run]) -> Money { planned.sum(run => run.cost) }

// The paper as a search sees it, so that the search comes out the same for every stock.
pub fn unlimited(paper: Paper) -> Paper { Paper { ..paper, stock: Int.max_value() } }
