import random
import ./draws { drawn_board, drawn_setup }
import ./orders { Order }
import ./planner
import ./samples {
  ample, board, charges, cover, date, lettered, plan_on_silk, silk, silk_setup, usual_setup,
}

test "two covers share a sheet" {
  jobs = [cover("A", 2900, day: 9, spoilage: 100), cover("B", 800, day: 5)]
  run = Run.of(jobs, board(), usual_setup)
  expect (run.impressions, run.sheets, run.cost) == (1000, 1050, 310)
  expect run.due() == jobs[1].deadline
  expect run.titles.map(title => (title.positions, title.copies, title.surplus()))
    == [(3, 3000, 0), (1, 1000, 200)]

  // The setup and the waste come to 120.00, and each would have had 110.00 of them alone.
  expect run.titles.map(title => (title.own_paper, title.setup_and_waste(), title.cost_alone))
    == [(150, 60, 260), (40, 60, 150)]
}

test "a position that nobody needs is left blank" {
  run = Run.of([cover("A", 500), cover("B", 500), cover("C", 500)], board(), usual_setup)
  expect run.blank_positions() == 1
  expect run.titles.all(title => title.surplus() == 0)
}

test "jobs that can't share are refused" {
  a = cover("A", 100)
  expect Run.of([], board(), usual_setup) fails :no_jobs
  expect Run.of([a, cover("B", 100)], board(1), usual_setup) fails :too_many_jobs
  expect Run.of([a, cover("B", 100, paper: "laid")], board(), usual_setup) fails :other_paper
  expect Run.of([a, cover("B", 100, finish: "matte")], board(), usual_setup) fails :mixed_finishes
}

test "jobs that no one day suits are refused, after mixed finishes and before dearer than alone" {
  a = cover("A", 90_000, day: 1)
  b = Job { ..cover("B", 100, day: 20), ready: date("2027-03-02") }
  expect Run.of([a, b], board(), usual_setup) fails :no_common_day
  expect Run.of([a, Job { ..b, finish: "matte" }], board(), usual_setup) fails :mixed_finishes
  expect Run.of([a, Job { ..b, ready: a.deadline }], board(), usual_setup) fails :dearer_than_alone

  // Nor does any day suit a job whose artwork is late.
  expect Run.of([Job { ..a, ready: b.ready }], board(), usual_setup) fails :no_common_day
}

test "a run has no room for a job that no day suits with it" {
  run = Run.of([cover("A", 900, day: 1)], board(), Setup { ..usual_setup, days_early: 7 })
  expect run.sheets_to_add(cover("B", 300, day: 8), 1000) == 75
  expect run.sheets_to_add(cover("B", 300, day: 9), 1000) is none
}

test "sharing is refused as soon as it costs more than printing apart" {
  // Together, A has one position and not two. At 1,102 copies that wastes just what a setup costs.
  expect Run.of([cover("A", 1102), cover("B", 2)], board(2), usual_setup).titles
    .all(title => title.charge == title.cost_alone)
  expect Run.of([cover("A", 1104), cover("B", 2)], board(2), usual_setup) fails :dearer_than_alone
}

test "a job in a run of its own pays its cost alone" (
  quantity: u32,
  spoilage: u16,
  extra: u8,
  price: u16,
) {
  paper = Paper { ..board(1 + Int(extra)), price_per_1000: Money.units(price) }
  run = Run.of([cover("A", 1 + Int(quantity), spoilage: spoilage)], paper, usual_setup)
  expect run.titles[0].charge == run.titles[0].cost_alone
}

test "a run has room for another job if it has a position to spare at its longest" {
  run = Run.of([cover("A", 900)], board(), usual_setup)
  expect run.sheets_to_add(cover("B", 300), 75) == 75
  expect run.sheets_to_add(cover("B", 300), 1000) == 75
  expect run.sheets_to_add(cover("B", 300), 74) is none
  expect run.sheets_to_add(cover("B", 300, finish: "matte"), 1000) is none
  expect run.sheets_to_add(cover("B", 300, paper: "laid"), 1000) is none
  expect Run.of([cover("A", 9)], board(1), usual_setup).sheets_to_add(cover("B", 1), 1000) is none
}

test "amounts that are too large to add up are refused" {
  expect Run.of([cover("A", 1_000_000_000_000_000)], board(), usual_setup) fails :too_large

  // Either of these fits, but not both.
  jobs = ["A", "B"].map(title => cover(title, Int.max_value() / 30_000))
  expect Run.of(jobs[..1], board(), usual_setup).blank_positions() == 0
  expect Run.of(jobs, board(), usual_setup) fails :too_large
}

// A number of any length, and sometimes the largest.
fn any_amount(edit rng: random.Rng) -> Positive {
  if rng.below(16) == 0 { Int.max_value() } else { 1 + rng.below(1 << rng.below(63)) }
}

test "a sheet is refused as too large just when an order of its jobs would be" (seed: u32) {
  var rng = random.new(seed)
  setup = Setup { cost: Money.units(any_amount(edit rng)), sheets: any_amount(edit rng) }
  paper = Paper {
    ..board(max(any_amount(edit rng), 3)),
    price_per_1000: Money.units(any_amount(edit rng) * rng.below(2)),
  }

  jobs = List.filled_by(
    1 + rng.below(3),
    i => cover("{i}", any_amount(edit rng), spoilage: any_amount(edit rng)),
  )

  is_accepted = {
    Order { setup, papers: [paper], jobs }.check()
    true
  } catch _ {
    false
  }

  _ = Run.of(jobs, paper, setup) catch refusal {
    expect refusal == if is_accepted { :dearer_than_alone } else { :too_large }
    return
  }

  expect is_accepted
}

test "the odd cent goes where it does in a plan, and the titles come back as they were listed" {
  a = cover("A", 4000, day: 1, paper: "Silk")
  b = cover("B", 4000, day: 8, paper: "Silk")
  expect charges(plan_on_silk([b, a], ample)) == ["A 224.38, B 224.37"]

  run = Run.of([b, a], silk(ample), silk_setup)
  expect run.titles.map(title => (title.job, title.charge)) == [(b, 224.37), (a, 224.38)]
}

test "a job that's passed twice is printed and charged twice, whatever the stock" {
  [a, b] = lettered([4000, 2000]) else panic("there are two")
  run = Run.of([a, b, a], silk(0), silk_setup)
  expect (run.sheets, run.cost) == (1584, 520.56)
  expect run.titles.map(title => (title.job, title.positions, title.charge))
    == [(a, 3, 191.44), (b, 2, 137.68), (a, 3, 191.44)]
}

// The quantities are few, so that shares often tie for an odd cent. No two deadlines are the same,
// unless the covers need different numbers of copies.
test "a sheet of a plan, listed in any order, gives each title what the plan does" (seed: u32) {
  var rng = random.new(seed)
  jobs = List.filled_by(2 + rng.below(9), i => Job {
    ..cover("{i}", 1000 * (1 + rng.below(2)), day: 1 + i / 2, spoilage: i % 2),
    rides_along: rng.below(4) == 0,
  })

  setup = drawn_setup(edit rng)
  positions = 2 + rng.below(9)
  paper = drawn_board(edit rng, positions)
  for run in planner.plan(Order { setup, papers: [paper], jobs }).runs {
    var listed = copy run.titles
    rng.shuffle(edit listed)
    expect Run.of(listed.map(title => title.job), paper, setup).titles == listed
  }
}
