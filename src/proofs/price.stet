// Why the price of a setup makes no job wait. `best_runs` tries the runs for free setups too, and
// they serve the same jobs at any price.
part of planner

proof fn free_setups_print_no_more(
  jobs: [Job],
  priced: [Run],
  free: [Run],
  paper: Paper,
  setup: Setup,
) {
  require on_time(jobs).size <= rationing.most_to_retry
  require are_best_runs(jobs, priced, paper, setup), are_best_runs(jobs, free, paper, setup.free())
  claim every job: Job { times_printed(free, job) <= times_printed(priced, job) }

  queue = by_urgency(printable(jobs, paper, setup))
  rationing.free_setups_reach_no_further(queue, paper, setup)
  (fewer, more) = (best_runs(queue, paper, setup.free()), best_runs(queue, paper, setup))
  longer_front_prints_more(free, fewer, priced, more, queue, paper, setup)
}

proof fn longer_front_prints_more(
  free: [Run],
  fewer: [Run],
  priced: [Run],
  more: [Run],
  queue: [Job],
  paper: Paper,
  setup: Setup,
) {
  require is_permutation(free, fewer), serves_front(fewer, queue, paper, setup.free())
  require is_permutation(priced, more), serves_front(more, queue, paper, setup)
  require title_count(fewer) <= title_count(more)
  claim every job: Job { times_printed(free, job) <= times_printed(priced, job) }
}
