// Lines up one paper's jobs, most urgent first, and sets aside those that it couldn't print.
import ./costs { sheets_alone }
import ./orders { Job, Paper, Setup }
import ./promises { goes_before, printable }
import ./tariff

// A late job can't be printed at all, and nor can one that's too large alone, since sharing never
// shortens a run. They're kept out of the queue, where they'd hold up the others for nothing.
pub data Lineup { queue: List<Job>, late: List<Job>, too_large: List<Job> }

pub fn Lineup.of(jobs: [Job], paper: Paper, setup: Setup) -> Lineup {
  proved require every job in jobs { job.paper == paper.name }
  claim result.queue == by_urgency(printable(jobs, paper, setup))
  claim every job: Job {
    (result.late + result.too_large).count_of(job) + result.queue.count_of(job)
      == jobs.count_of(job)
  }

  claim every job in result.late { job.paper == paper.name and job.is_late() }
  claim can_queue(result.too_large, paper) and can_queue(result.queue, paper)
  claim every job in result.too_large { tariff.lone_sheets(job, paper, setup) > paper.stock }
  claim every job in result.queue { tariff.lone_sheets(job, paper, setup) <= paper.stock }

  late = jobs.filter(job => job.is_late())
  in_time = jobs.filter(job => not job.is_late())
  too_large = in_time.filter(job => sheets_alone(job, paper, setup) > paper.stock)
  listed = in_time.filter(job => sheets_alone(job, paper, setup) <= paper.stock)
  prove listed == printable(jobs, paper, setup)
  Lineup { queue: by_urgency(listed), late: by_urgency(late), too_large: by_urgency(too_large) }
}

pub fn by_urgency(jobs: [Job]) -> List<Job> {
  claim is_permutation(result, jobs) and is_in_line(result, jobs)

  jobs.sorted_by(job => job.urgency())
}

pub spec fn can_queue(jobs: [Job], paper: Paper) -> Bool {
  every job in jobs { job.paper == paper.name and not job.is_late() }
}

pub spec fn is_in_line(queue: [Job], listed: [Job]) -> Bool {
  every j in 0..queue.size {
    every i in 0..j { goes_before(queue[i], queue[j], listed) }
  }
}
