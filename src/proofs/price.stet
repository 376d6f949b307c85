// Why the price of a setup makes no job wait. `best_runs` tries the runs for free setups too, and
// they serve the same jobs at any price.
part of planner

proof fn repricing_serves_the_same(
  free: [Run],
  charged: [Run],
  queue: [Job],
  paper: Paper,
  setup: Setup,
) {
  require serves_front(free, queue, paper, setup.free()), charged.size == free.size
  require every i in 0..free.size { is_repriced(charged[i], free[i], setup) }
  claim serves_front(charged, queue, paper, setup) and title_count(charged) == title_count(free)

  prove every i in 0..free.size { charged[i].titles.size == free[i].titles.size }
  prove every job: Job { times_printed(charged, job) == times_printed(free, job) }

  if queue.get(title_count(free)) is some(next) {
    left = paper.stock - total_sheets(free)
    prove every i in 0..free.size { not charged[i].has_room_for(next, left) } by {
      prove not free[i].has_room_for(next, left)
      price_is_ignored(jobs_in(free[i]) + [next], paper, setup)
    }
  }
}

proof fn free_setups_reach_no_further(queue: List<Job>, paper: Paper, setup: Setup) {
  require can_queue(queue, paper), queue.size <= most_to_step_through
  claim if best_runs(queue, paper, setup) returns priced
      and best_runs(queue, paper, setup.free()) returns free {
    title_count(free) <= title_count(priced)
  }
}

proof fn free_setups_print_no_more(
  jobs: [Job],
  priced: [Run],
  free: [Run],
  paper: Paper,
  setup: Setup,
) {
  require on_time(jobs).size <= most_to_step_through
  require are_best_runs(jobs, priced, paper, setup), are_best_runs(jobs, free, paper, setup.free())
  claim every job: Job { times_printed(free, job) <= times_printed(priced, job) }

  queue = by_urgency(printable(jobs, paper, setup))
  free_setups_reach_no_further(queue, paper, setup)
  (fewer, more) = (best_runs(queue, paper, setup.free()), best_runs(queue, paper, setup))
  longer_front_prints_more(free, fewer, priced, more, queue, paper, setup)
}

proof fn longer_front_prints_more(
  free: [Run],
  fewer: [Run],
  priced: [Run],
  more: [Run],
  queue: [Job],
  paper: Paper,
  setup: Setup,
) {
  require is_permutation(free, fewer), serves_front(fewer, queue, paper, setup.free())
  require is_permutation(priced, more), serves_front(more, queue, paper, setup)
  require title_count(fewer) <= title_count(more)
  claim every job: Job { times_printed(free, job) <= times_printed(priced, job) }
}
