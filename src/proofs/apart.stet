// Why ample stock leaves no two runs that would be cheaper as one. Its runs are the merged groups.
part of planner

spec fn is_ample_and_few(queue: [Job], paper: Paper, setup: Setup) -> Bool {
  paper.stock >= tariff.ample_stock(queue, setup) and queue.size <= packing.most_to_merge
}

// Unless some group is dearer together, each has become one run.
spec fn has_a_run_for_each(
  planned: [Run],
  groups: [List<Job>],
  paper: Paper,
  setup: Setup,
) -> Bool {
  (any group in groups { tariff.is_dearer_shared(group, paper, setup) })
    or (planned.size == groups.size
      and every i in 0..groups.size { is_permutation(jobs_in(planned[i]), groups[i]) })
}

proof fn sheet_ignores_order(a: [Job], b: [Job], paper: Paper, setup: Setup) {
  require is_permutation(a, b)
  claim sharing.fits_a_sheet(a, paper, setup) == sharing.fits_a_sheet(b, unlimited(paper), setup)
  claim tariff.shared_sheets(a, paper, setup) == tariff.shared_sheets(b, unlimited(paper), setup)

  layout.order_is_ignored(tariff.needs_of(a), tariff.needs_of(b), paper.positions)
}

proof fn pair_ignores_order(a: [Job], b: [Job], c: [Job], d: [Job], paper: Paper, setup: Setup) {
  require is_permutation(a, c), is_permutation(b, d)
  require not sharing.are_cheaper_as_one(c, d, unlimited(paper), setup)
  claim not sharing.are_cheaper_as_one(a, b, paper, setup)
  claim not sharing.are_cheaper_as_one(b, a, paper, setup)

  sheet_ignores_order(a, c, paper, setup)
  sheet_ignores_order(b, d, paper, setup)
  sheet_ignores_order(a + b, c + d, paper, setup)
  sheet_ignores_order(b + a, c + d, paper, setup)
}

proof fn merged_groups_leave_none_apart(
  groups: [List<Job>],
  planned: [Run],
  paper: Paper,
  setup: Setup,
) {
  require has_a_run_for_each(planned, groups, paper, setup)
  claim if are_merged(groups, unlimited(paper), setup) { leaves_none_apart(planned, paper, setup) }

  if are_merged(groups, unlimited(paper), setup) {
    prove every group in groups { not tariff.is_dearer_shared(group, paper, setup) }
    prove every j in 0..planned.size {
      every i in 0..j {
        not sharing.are_cheaper_as_one(jobs_in(planned[i]), jobs_in(planned[j]), paper, setup)
          and not sharing.are_cheaper_as_one(jobs_in(planned[j]), jobs_in(planned[i]), paper, setup)
      }
    } by {
      pair_ignores_order(
        jobs_in(planned[i]),
        jobs_in(planned[j]),
        groups[i],
        groups[j],
        paper,
        setup,
      )
    }
  }
}

proof fn ample_runs_are_merged(jobs: [Job], planned: [Run], paper: Paper, setup: Setup) {
  require are_best_runs(jobs, planned, paper, setup), is_ample_and_few(on_time(jobs), paper, setup)
  claim leaves_none_apart(planned, paper, setup)

  ample_stock_prints_any_job(jobs, paper, setup)
  queue = by_urgency(on_time(jobs))
  prove is_ample_and_few(queue, paper, setup)
  permutation_has_same_items(planned, best_runs(queue, paper, setup))
}
