// Why merging keeps every job, and leaves no two runs that would be cheaper as one.
part of merging

// Each group will be printed as one run, and no two would be cheaper as one.
pub spec fn are_merged(groups: [List<Job>], paper: Paper, setup: Setup) -> Bool {
  (every group in groups { not tariff.is_dearer_shared(group, paper, setup) })
    and every j in 0..groups.size {
      every i in 0..j { not are_cheaper_as_one(groups[i], groups[j], paper, setup) }
    }
}

spec fn Sheet.finish(self) -> Text? { @jobs.first()?.finish }

spec fn Sheet.is_sound(self, paper: Paper, setup: Setup) -> Bool {
  fits_a_sheet(@jobs, paper, setup)
    and @needs == tariff.needs_of(@jobs)
    and @length == layout.least_length(@needs, paper.positions)
    and are_common_days(@days, @jobs, setup)
}

spec fn are_common_days(days: Window, jobs: [Job], setup: Setup) -> Bool {
  opaque

  (every job in jobs {
    Window.of(job, setup).first <= days.first and days.last <= Window.of(job, setup).last
  })
    and (any job in jobs { Window.of(job, setup).first == days.first })
    and any job in jobs { Window.of(job, setup).last == days.last }
}

spec fn are_settled(sheets: [Sheet], finish: Text?, paper: Paper, setup: Setup) -> Bool {
  (every sheet in sheets {
    sheet.is_sound(paper, setup)
      and sheet.finish() == finish
      and not tariff.is_dearer_shared(sheet.jobs, paper, setup)
  })
    and every j in 0..sheets.size {
      every i in 0..j {
        not are_cheaper_as_one(sheets[i].jobs, sheets[j].jobs, paper, setup)
      }
    }
}

spec fn times_on(sheets: [Sheet], job: Job) -> Int { sheets.sum(sheet => sheet.jobs.count_of(job)) }

proof fn compared_by_length(a: Sheet, b: Sheet, shortest: Int, paper: Paper, setup: Setup) {
  require a.is_sound(paper, setup), b.is_sound(paper, setup)
  require fits_a_sheet(a.jobs + b.jobs, paper, setup)
  require shortest == layout.least_length(tariff.needs_of(a.jobs + b.jobs), paper.positions)
  claim are_cheaper_as_one(a.jobs, b.jobs, paper, setup)
    == (tariff.exact_price(1, shortest + setup.sheets, paper, setup)
      < tariff.exact_price(2, a.length + b.length + 2 * setup.sheets, paper, setup))
}

proof fn fits_from_shortest(needs: [Int], length: Int, positions: Int) {
  require length >= 1, needs.size <= positions, every need in needs { need >= 1 }
  claim (layout.positions_taken(needs, length) <= positions)
    == (layout.least_length(needs, positions) <= length)

  layout.shorter_takes_more(needs, layout.least_length(needs, positions), length)
}

proof fn can_run_alone(job: Job, group: [Job], paper: Paper, setup: Setup) {
  require fits_a_sheet(group, paper, setup), group.has(job)
  claim fits_a_sheet([job], paper, setup) and not tariff.is_dearer_shared([job], paper, setup)

  tariff.alone_is_shortest(job, paper, setup)
}

proof fn merging_is_not_dearer(a: [Job], b: [Job], paper: Paper, setup: Setup) {
  require are_cheaper_as_one(a, b, paper, setup)
  require not tariff.is_dearer_shared(a, paper, setup), not tariff.is_dearer_shared(b, paper, setup)
  claim fits_a_sheet(a + b, paper, setup) and not tariff.is_dearer_shared(a + b, paper, setup)
}

proof fn finish_has_its_jobs(
  groups: [List<Job>],
  alike: [List<Job>],
  finish: Text?,
  paper: Paper,
  setup: Setup,
) {
  require fit_sheets(groups, paper, setup)
  require alike == groups.filter(group => finish_of(group) == finish)
  claim every job: Job {
    times_grouped(alike, job)
      == if some(job.finish) == finish { times_grouped(groups, job) } else { 0 }
  }
}

proof fn finishes_stay_apart(
  all: [List<Job>],
  added: [List<Job>],
  finish: Text?,
  paper: Paper,
  setup: Setup,
) {
  require are_merged(all, paper, setup), are_merged(added, paper, setup)
  require every group in all { group.size > 0 and finish_of(group) != finish }
  require every group in added { group.size > 0 and finish_of(group) == finish }
  claim are_merged(all + added, paper, setup)
}
