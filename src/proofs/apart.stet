// Why ample stock leaves no two runs that would be cheaper as one. Its runs are the merged groups.
part of planner

proof fn ample_runs_are_merged(jobs: [Job], planned: [Run], paper: Paper, setup: Setup) {
  require are_best_runs(jobs, planned, paper, setup), is_ample_and_few(on_time(jobs), paper, setup)
  claim leaves_none_apart(planned, paper, setup)

  ample_stock_prints_any_job(jobs, paper, setup)
  queue = by_urgency(on_time(jobs))
  prove is_ample_and_few(queue, paper, setup)
  permutation_has_same_items(planned, best_runs(queue, paper, setup))
}
