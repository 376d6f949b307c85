// The words that claims use about groups of jobs, where each group is meant for one run. None of
// this runs.
part proofs/sharing

import ./calendar { Window, share_a_day }
import ./grouping
import ./orders { Job, Paper, Setup }
import ./proofs/counting { shares_out }
import ./tariff

pub spec fn none_is_late(jobs: [Job]) -> Bool {
  every job in jobs { not job.is_late() }
}

pub spec fn has_one_finish(jobs: [Job]) -> Bool {
  every job in jobs { job.finish == jobs[0].finish }
}

pub spec fn fits_a_sheet(group: [Job], paper: Paper, setup: Setup) -> Bool {
  1 <= group.size <= paper.positions and has_one_finish(group) and share_a_day(group, setup)
}

pub spec fn fit_sheets(groups: [List<Job>], paper: Paper, setup: Setup) -> Bool {
  every group in groups { fits_a_sheet(group, paper, setup) }
}

// They all have the same finish.
pub spec fn are_alike(groups: [List<Job>]) -> Bool {
  every group in groups {
    every job in group { groups[0].size > 0 and job.finish == groups[0][0].finish }
  }
}

pub spec fn sheets_of(groups: [List<Job>], paper: Paper, setup: Setup) -> Int {
  groups.sum(group => tariff.shared_sheets(group, paper, setup))
}

pub spec fn times_grouped(groups: [List<Job>], job: Job) -> Int {
  groups.sum(group => group.count_of(job))
}

pub spec fn have_same_jobs(a: [List<Job>], b: [List<Job>]) -> Bool {
  every job: Job { times_grouped(a, job) == times_grouped(b, job) }
}

// The jobs of two runs could share a sheet on some day, and would cost less, before rounding.
pub spec fn are_cheaper_as_one(a: [Job], b: [Job], paper: Paper, setup: Setup) -> Bool {
  opaque

  apart = tariff.shared_sheets(a, paper, setup) + tariff.shared_sheets(b, paper, setup)
  fits_a_sheet(a + b, paper, setup)
    and tariff.exact_price(1, tariff.shared_sheets(a + b, paper, setup), paper, setup)
      < tariff.exact_price(2, apart, paper, setup)
}

pub spec fn windows_of(jobs: [Job], setup: Setup) -> List<Window> {
  jobs.map(job => Window.of(job, setup))
}
