// Why the chosen groups hold every job, and fit the stock.
part of packing

spec fn can_be_searched(jobs: [Job], setup: Setup) -> Bool {
  none_is_late(jobs) and (jobs.size <= grouping.most_for_exact_search or share_a_day(jobs, setup))
}

spec fn fits_a_batch(jobs: [Job], setup: Setup) -> Bool {
  has_one_finish(jobs) and 0 < jobs.size <= most_in_batch and can_be_searched(jobs, setup)
}

spec fn are_cut_from(all: [Batch], jobs: [Job], setup: Setup) -> Bool {
  opaque

  jobs.size <= 1 << 48
    and none_is_late(jobs)
    and cut_up(jobs, setup) returns _
    and all.map(batch => batch.jobs) == cut_up(jobs, setup)
}

spec fn are_found_for(
  candidates: [Grouping],
  needs: List<Positive>,
  windows: List<Window>,
  paper: Paper,
  setup: Setup,
) -> Bool {
  opaque

  needs.is_sorted()
    and windows.size == needs.size
    and grouping.can_be_searched(windows)
    and grouping.candidates(needs, windows, paper.positions, setup.sheets) returns _
    and candidates == grouping.candidates(needs, windows, paper.positions, setup.sheets)
}

spec fn Batch.is_sound(self, paper: Paper, setup: Setup) -> Bool {
  fits_a_batch(@jobs, setup)
    and are_found_for(@candidates, @needs, @windows, paper, setup)
    and @candidates.size > 0
    and @needs == tariff.needs_of(@jobs)
    and @windows == windows_of(@jobs, setup)
    and (every found in @candidates { grouping.have_days(found.groups, @windows) })
    and every found in @candidates { found.is_sound(@needs, paper.positions, setup.sheets) }
}

spec fn are_sound(known: Known, paper: Paper, setup: Setup) -> Bool {
  every (needs, windows), candidates in known {
    candidates.size > 0
      and are_found_for(candidates, needs, windows, paper, setup)
      and (every found in candidates { grouping.have_days(found.groups, windows) })
      and every found in candidates { found.is_sound(needs, paper.positions, setup.sheets) }
  }
}

spec fn Batch.has_candidate(self, step: Step) -> Bool {
  any found in @candidates {
    found.groups.size == @candidates[0].groups.size + step.runs and found.sheets == step.sheets
  }
}

spec fn picks_one(step: Step, all: [Batch]) -> Bool {
  step.to == step.from + 1 and step.from < all.size and all[step.from].has_candidate(step)
}

spec fn picks_from_each(route: Route, all: [Batch]) -> Bool {
  route.steps.size == all.size
    and route.sheets == route.steps.sum(step => step.sheets)
    and every i in 0..all.size { all[i].has_candidate(route.steps[i]) }
}

proof fn one_batch_at_a_time(steps: [Step], count: Int) {
  require tradeoffs.leads(steps, 0, count), every step in steps { step.to == step.from + 1 }
  claim steps.size == count and every i in 0..count { steps[i].from == i }

  prove every i in 0..steps.size { steps[i].from == i }
}

proof fn groups_fit_ample_stock(groups: [List<Job>], jobs: [Job], paper: Paper, setup: Setup) {
  require shares_out(groups, jobs), every group in groups { group.size > 0 }
  claim groups.sum(group => tariff.shared_sheets(group, paper, setup))
    <= tariff.ample_stock(jobs, setup)

  // It holds for each group, and so for their sum.
  prove every group in groups {
    tariff.shared_sheets(group, paper, setup) <= tariff.ample_stock(group, setup)
  }

  counting.sum_by_parts(groups, jobs, job => job.exact_need() + setup.sheets)
}

proof fn route_fits_ample_stock(
  route: Route,
  all: [Batch],
  jobs: [Job],
  paper: Paper,
  setup: Setup,
) {
  require picks_from_each(route, all), shares_out(all.map(batch => batch.jobs), jobs)
  require every batch in all { batch.is_sound(paper, setup) }
  claim route.sheets <= tariff.ample_stock(jobs, setup)

  prove every i in 0..all.size {
    route.steps[i].sheets <= tariff.ample_stock(all[i].jobs, setup)
  } by {
    step_fits_ample_stock(route.steps[i], all[i], paper, setup)
  }

  counting.sum_by_parts(all.map(batch => batch.jobs), jobs, job => job.exact_need() + setup.sheets)
}

proof fn step_fits_ample_stock(step: Step, batch: Batch, paper: Paper, setup: Setup) {
  require batch.is_sound(paper, setup), batch.has_candidate(step)
  claim step.sheets <= tariff.ample_stock(batch.jobs, setup)

  prove every found in batch.candidates {
    found.sheets <= batch.needs.sum(need => need + setup.sheets)
  } by {
    grouping.no_longer_than_apart(found, batch.needs, paper.positions, setup.sheets)
  }
}

spec fn Batch.least_sheets(self) -> Int { @candidates.last()?.sheets else 0 }

spec fn least_sheets(all: [Batch]) -> Int { all.sum(batch => batch.least_sheets()) }

pub spec fn Search.least_stock(self) -> Int { least_sheets(@batches) }

spec fn offers_last_of_each(steps: [Step], all: [Batch], count: Int) -> Bool {
  every i in 0..min(count, all.size) {
    any step in steps { is_last_of(step, all, i) }
  }
}

spec fn is_last_of(step: Step, all: [Batch], i: Int) -> Bool {
  0 <= i < all.size and step.from == i and step.to == i + 1 and step.sheets == all[i].least_sheets()
}

proof fn last_candidates_are_a_route(search: Tradeoffs, all: [Batch], count: Int) {
  require 0 <= count <= all.size, offers_last_of_each(search.offered, all, all.size)
  decreases count
  claim search.reaches(count, least_sheets(all[..count]))

  if search.offered.first_where(step => is_last_of(step, all, count - 1)) is some(last) {
    last_candidates_are_a_route(search, all, count - 1)
  }
}

// The grouping that ample stock gets. Only claims use this. `rationing.unrationed` takes the same
// two steps itself, since it also needs what the first one finds.
pub spec fn Search.ample_choice(self) -> Choice? {
  @with_ample_stock(try @cheapest(Int.max_value()))
}
