// What the runs for some groups take, and why they keep what was true of the groups.
part of printing

pub spec fn title_count(planned: [Run]) -> Int { planned.sum(run => run.titles.size) }

// What `runs_for` makes of a group.
pub spec fn sheets_for(group: [Job], paper: Paper, setup: Setup) -> Int {
  opaque

  if tariff.is_dearer_shared(group, paper, setup) {
    return group.sum(job => tariff.lone_sheets(job, paper, setup))
  }

  tariff.shared_sheets(group, paper, setup)
}

pub spec fn cents_for(group: [Job], paper: Paper, setup: Setup) -> Int {
  opaque

  min(
    tariff.run_cents(tariff.shared_sheets(group, paper, setup), paper, setup),
    group.sum(job => tariff.lone_cents(job, paper, setup)),
  )
}

proof fn stock_is_ignored(group: [Job], paper: Paper, setup: Setup) {
  claim sheets_for(group, paper, setup) == sheets_for(group, unlimited(paper), setup)
  claim cents_for(group, paper, setup) == cents_for(group, unlimited(paper), setup)
}

// One run has one setup, and is rounded up once, so it's only dearer if it takes more sheets.
pub proof fn dearer_takes_more_paper(jobs: [Job], paper: Paper, setup: Setup) {
  require jobs.size > 0, tariff.is_dearer_shared(jobs, paper, setup)
  claim jobs.sum(job => tariff.lone_sheets(job, paper, setup))
    < tariff.shared_sheets(jobs, paper, setup)

  apart_costs_at_least(jobs, paper, setup)
}

proof fn apart_costs_at_least(jobs: [Job], paper: Paper, setup: Setup) {
  claim 1000 * jobs.sum(job => tariff.lone_cents(job, paper, setup)) >= tariff.exact_price(
    jobs.size,
    jobs.sum(job => tariff.lone_sheets(job, paper, setup)),
    paper,
    setup,
  )

  if jobs.size > 0 { apart_costs_at_least(jobs[..jobs.size - 1], paper, setup) }
}

pub proof fn printing_takes_no_more(groups: [List<Job>], paper: Paper, setup: Setup) {
  require every group in groups { group.size > 0 }
  claim groups.sum(group => sheets_for(group, paper, setup))
    <= groups.sum(group => tariff.shared_sheets(group, paper, setup))

  prove every group in groups {
    sheets_for(group, paper, setup) <= tariff.shared_sheets(group, paper, setup)
  } by {
    if tariff.is_dearer_shared(group, paper, setup) { dearer_takes_more_paper(group, paper, setup) }
  }
}

// Unless some group is dearer together, each has become one run.
pub spec fn has_a_run_for_each(
  planned: [Run],
  groups: [List<Job>],
  paper: Paper,
  setup: Setup,
) -> Bool {
  (any group in groups { tariff.is_dearer_shared(group, paper, setup) })
    or (planned.size == groups.size
      and every i in 0..groups.size { is_permutation(jobs_in(planned[i]), groups[i]) })
}

proof fn sheet_ignores_order(a: [Job], b: [Job], paper: Paper, setup: Setup) {
  require is_permutation(a, b)
  claim sharing.fits_a_sheet(a, paper, setup) == sharing.fits_a_sheet(b, unlimited(paper), setup)
  claim tariff.shared_sheets(a, paper, setup) == tariff.shared_sheets(b, unlimited(paper), setup)

  layout.order_is_ignored(tariff.needs_of(a), tariff.needs_of(b), paper.positions)
}

proof fn pair_ignores_order(a: [Job], b: [Job], c: [Job], d: [Job], paper: Paper, setup: Setup) {
  require is_permutation(a, c), is_permutation(b, d)
  require not sharing.are_cheaper_as_one(c, d, unlimited(paper), setup)
  claim not sharing.are_cheaper_as_one(a, b, paper, setup)
  claim not sharing.are_cheaper_as_one(b, a, paper, setup)

  sheet_ignores_order(a, c, paper, setup)
  sheet_ignores_order(b, d, paper, setup)
  sheet_ignores_order(a + b, c + d, paper, setup)
  sheet_ignores_order(b + a, c + d, paper, setup)
}

pub proof fn merged_groups_leave_none_apart(
  groups: [List<Job>],
  planned: [Run],
  paper: Paper,
  setup: Setup,
) {
  require has_a_run_for_each(planned, groups, paper, setup)
  claim if are_merged(groups, unlimited(paper), setup) { leaves_none_apart(planned, paper, setup) }

  if are_merged(groups, unlimited(paper), setup) {
    prove every group in groups { not tariff.is_dearer_shared(group, paper, setup) }
    prove every j in 0..planned.size {
      every i in 0..j {
        not sharing.are_cheaper_as_one(jobs_in(planned[i]), jobs_in(planned[j]), paper, setup)
          and not sharing.are_cheaper_as_one(jobs_in(planned[j]), jobs_in(planned[i]), paper, setup)
      }
    } by {
      pair_ignores_order(
        jobs_in(planned[i]),
        jobs_in(planned[j]),
        groups[i],
        groups[j],
        paper,
        setup,
      )
    }
  }
}

pub spec fn is_repriced(charged: Run, free: Run, setup: Setup) -> Bool {
  charged.paper == free.paper
    and charged.setup == setup
    and jobs_in(charged) == jobs_in(free)
    and charged.sheets == free.sheets
}

pub proof fn price_is_ignored(jobs: [Job], paper: Paper, setup: Setup) {
  claim can_share(jobs, paper, setup) == can_share(jobs, paper, setup.free())
  claim tariff.shared_sheets(jobs, paper, setup) == tariff.shared_sheets(jobs, paper, setup.free())
}

// A run pays for one setup, and its jobs would pay for one each.
proof fn sharing_still_saves(run: Run, setup: Setup) {
  spec jobs = jobs_in(run)

  require run.setup == setup.free()

  claim can_share(jobs, run.paper, run.setup)
  claim not tariff.is_dearer_shared(jobs, run.paper, setup)

  prove run.cost.units <= run.titles.sum(title => title.cost_alone.units)
  prove not tariff.is_dearer_shared(jobs, run.paper, run.setup)
  prove every job in jobs {
    tariff.lone_cents(job, run.paper, setup)
      == tariff.lone_cents(job, run.paper, run.setup) + setup.cost.units
  }

  prove jobs.sum(job => tariff.lone_cents(job, run.paper, setup))
    == jobs.sum(job => tariff.lone_cents(job, run.paper, run.setup)) + jobs.size * setup.cost.units
}
