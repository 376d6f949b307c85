import random
import ./orders { Money }
import ./samples {
  ample, board, charges, cover, lettered, plan_on_silk, silk, silk_setup, usual_setup, waiting,
}

// The runs and then the postponed jobs, as in "A+B C | D:paper_ran_out".
fn outline(jobs: List<Job>, papers: List<Paper>) -> Text {
  found = plan(Order { setup: usual_setup, papers, jobs })
  printed = found.runs.map(run => run.titles.map(title => title.job.title).join("+"))
  waiting = found.postponed.map(one => "{one.job.title}:{one.reason.name}")
  (printed + ["|"] + waiting).join(" ")
}

expect outline([], []) == "|"
expect outline([cover("A", 1)], []) fails :unknown_paper("A", "board")

test "papers and finishes are kept apart, and runs are in order of deadline" {
  laid = Paper { ..board(), name: "laid" }
  jobs = [
    cover("A", 1000, day: 9),
    cover("B", 1000, day: 2, paper: "laid"),
    cover("C", 1000, day: 3, finish: "matte"),
    cover("D", 1000, day: 4),
  ]

  expect outline(jobs, [board(), laid]) == "B C D+A |"
}

test "finishes that differ only by a capital letter don't share a sheet" {
  var jobs = lettered([4000, 4000])
  jobs[1].finish = "Gloss"
  found = plan_on_silk(jobs, ample)
  expect charges(found) == ["A 341.25", "B 341.25"]
  expect found.runs.map(run => run.sheets) == [750, 750] and found.cost() == 682.50
}

test "one more sheet can bring a large cover into the queue, where it holds up a small one" {
  jobs = lettered([1000, 8000, 1000])
  set_aside = plan_on_silk(jobs, 1249)
  expect charges(set_aside) == ["A 143.75, C 143.75"] and set_aside.runs[0].sheets == 500
  expect waiting(set_aside) == "B:exceeds_stock"

  queued = plan_on_silk(jobs, 1250)
  expect charges(queued) == ["A 260.63"] and queued.runs[0].sheets == 375
  expect waiting(queued) == "B:paper_ran_out C:paper_ran_out"
}

// A run's length is found in one way for up to 16 positions, and in another for more.
test "three covers get the shortest run at 16 to a sheet, and at 17" {
  (positions, length, total, given, paid) = each(
    (16, 850, Money.units(36_275), [9, 5, 2], "A 147.79, B 120.92, C 94.04"),
    (17, 806, Money.units(35_329), [9, 6, 2], "A 143.08, B 117.77, C 92.44"),
  )

  paper = Paper { ..silk(ample), positions }
  found = plan(Order { setup: silk_setup, papers: [paper], jobs: lettered([5000, 3000, 1000]) })
  expect charges(found) == [paid] and found.runs[0].sheets == length and found.cost() == total
  expect found.runs[0].titles.map(title => Int(title.positions)) == given
}

test "the least urgent job is postponed, as soon as one sheet is missing" {
  jobs = [cover("later", 1000, day: 20), cover("soon", 3000, day: 2)]
  expect outline(jobs, [board(4, 1050)]) == "soon+later |"
  expect outline(jobs, [board(4, 1049)]) == "soon | later:paper_ran_out"
}

test "a small job doesn't overtake a more urgent one that's waiting" {
  jobs = [cover("A", 550, day: 1), cover("B", 550, day: 2), cover("C", 10, day: 3)]
  expect outline(jobs, [board(1, 1000)]) == "A | B:paper_ran_out C:paper_ran_out"
}

test "a job that the whole stock couldn't print holds up nobody" {
  jobs = [cover("huge", 50_000, day: 1), cover("B", 1000, day: 2)]
  expect outline(jobs, [board(4, 1000)]) == "B | huge:exceeds_stock"
  expect outline(jobs, [board(4, 0)]) == "| huge:exceeds_stock B:exceeds_stock"
}

test "on the same day the smaller job goes first, and then the one that's listed first" {
  jobs = [cover("A", 600), cover("B", 500), cover("C", 500)]
  expect outline(jobs, [board(1, 700)]) == "B | C:paper_ran_out A:paper_ran_out"
}

test "one paper's shortage doesn't hold up another's jobs" {
  laid = Paper { ..board(), name: "laid" }
  jobs = [cover("A", 600, day: 1), cover("B", 600, day: 2), cover("C", 9, day: 3, paper: "laid")]
  expect outline(jobs, [board(1, 700), laid]) == "A C | B:paper_ran_out"
}

test "the largest quantities that are accepted don't overflow" {
  paper = Paper {
    ..board(each(1, 3, Int.max_value()), Int.max_value()),
    price_per_1000: each(0, 200),
  }

  share = (Int.max_value() - 1_000_000_000) / (paper.price_per_1000.units + 2) / 2
  found = plan(Order {
    setup: usual_setup,
    papers: [paper],
    jobs: [cover("A", share), cover("B", share)],
  })

  expect found.postponed.is_empty() and found.cost() <= found.cost_alone()
}

// `plan` audits its own answer, so this also shows that the quick search keeps every rule.
test "an order that's too long for the exact search is planned" (seed: u32) {
  var rng = random.new(seed)
  setup = Setup { cost: Money.units(rng.below(20_000)), sheets: rng.below(100) }
  jobs = List.filled_by(
    13 + rng.below(12),
    i => cover("{i}", 1 + rng.below(50 << rng.below(8)), 1 + rng.below(9)),
  )
  roomy = board(1 + rng.below(8))
  in_full = plan(Order { setup, papers: [roomy], jobs })
  expect in_full.postponed.is_empty()

  short = Paper { ..roomy, stock: in_full.sheets_used(roomy) * (60 + rng.below(45)) / 100 }
  expect plan(Order { setup, papers: [short], jobs }).sheets_used(short) <= short.stock
}

test "postponed jobs and the titles in a run are listed by deadline, whatever their paper or reason" {
  laid = Paper { ..board(4, 0), name: "laid" }
  jobs = [
    cover("A", 100, day: 2),
    cover("B", 900, day: 1),
    cover("huge", 50_000, day: 9),
    cover("C", 1600, day: 3),
    cover("D", 1, day: 5, paper: "laid"),
  ]

  expect outline(jobs, [laid, board(4, 450)])
    == "B+A | C:paper_ran_out D:exceeds_stock huge:exceeds_stock"
}

// A number of any length up to this many bits.
fn any_size(edit rng: random.Rng, bits: Int) -> Int { rng.below(1 << rng.below(bits + 1)) }

// The proofs are about calls that return, so they can't show that `Order.check` refuses enough.
test "an order that's only just small enough to be accepted gets a plan" (seed: u32) {
  set_time_limit(120s)
  var rng = random.new(seed)
  var order = Order {
    setup: Setup { cost: Money.units(any_size(edit rng, 48)), sheets: any_size(edit rng, 24) },
    papers: [
      Paper {
        name: "board",
        positions: [1 + rng.below(8), 1 + any_size(edit rng, 62), Int.max_value()][rng.below(3)],
        stock: Int.max_value(),
        price_per_1000: Money.units(any_size(edit rng, 30)),
      },
    ],
    jobs: List.filled_by(
      [1 + rng.below(5), 14][rng.below(2)],
      i => cover("{i}", 1 + any_size(edit rng, 20), 1 + rng.below(3)),
    ),
  }

  // With dates, a long list is planned a day at a time and then rescheduled.
  if each(false, true) { order.setup.days_early = rng.below(2) }

  // Grow one job after another, for as long as the order is still accepted.
  for bit in reverse 0..62 {
    var larger = copy order
    edit job = larger.jobs[rng.below(order.jobs.size)]
    job.quantity += 1 << bit
    larger.check() catch _ { continue }
    order = larger
  }

  for edit job in order.jobs { job.rides_along = rng.below(3) == 0 }
  in_full = plan(order)
  expect in_full.postponed.is_empty() and in_full.cost() <= in_full.cost_alone()

  used = in_full.sheets_used(order.papers[0])
  for stock in [used - 1, rng.below(used)] {
    order.papers[0].stock = stock
    expect plan(order).sheets_used(order.papers[0]) <= stock
  }
}
