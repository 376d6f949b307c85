import random
import ./orders { Order }
import ./planner
import ./samples { board, cover, silk_setup, usual_setup }

test "paper that the exchanges save goes to the next job" {
  hundreds = [6, 8, 9, 11, 16, 20, 22, 23, 25, 27, 27, 29, 30]
  var jobs = List.filled_by(hundreds.size, i => cover("{i}", hundreds[i] * 100))
  jobs.push(cover("later", 4, day: 2, finish: "matte"))
  paper = board(4, 6875)

  search = Search.new(jobs, unlimited(paper), usual_setup)
  expect most_that_fit(jobs, search, paper.stock).0 == 13
  expect job_count(rationed_runs(jobs, search, paper, usual_setup)) == 14
  expect planner.plan(Order { setup: usual_setup, papers: [paper], jobs }).postponed.is_empty()
}

// The lists are always the same ones, since this is a measurement and not a guarantee.
test "over many lists, stepping through the queue prints no fewer jobs than halving it" {
  set_time_limit(120s)
  var rng = random.new(1), stepped = 0, halved = 0
  positions = each(4, 8)
  for _ in 0..100 {
    queue = List.filled_by(14 + rng.below(20), i => cover("{i}", 500 * (1 + rng.below(20))))
    used = sheets(best_runs(queue, board(positions), silk_setup))
    paper = board(positions, used * (70 + rng.below(30)) / 100)
    search = Search.new(queue, unlimited(paper), silk_setup)
    stepped += job_count(best_runs(queue, paper, silk_setup))
    halved += job_count(rationed_runs(queue, search, paper, silk_setup))
  }

  expect stepped >= halved
}
