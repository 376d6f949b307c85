import ./samples { board, cover, usual_setup }

// 258 sheets and 50 for the setup, at 20 cents each.
expect sheets_alone(cover("A", 1000, spoilage: 30), board(), usual_setup) == 308
expect cost_alone(cover("A", 1000, spoilage: 30), board(), usual_setup) == 161.60
expect own_paper_cost(cover("A", 1000, spoilage: 30), board()) == 51.50

test "a part of a cent is rounded up for a run, and down for a title's own paper" {
  paper = Paper { ..board(), price_per_1000: 85.00 }
  expect run_cost(3, paper, usual_setup) == 100.26
  expect own_paper_cost(cover("A", 12), paper) == 0.25
}

test "a group is quoted as one run, unless that's dearer than a run each" {
  // Together, A has one position and not two. At 1,102 copies that wastes just what a setup costs.
  (quantity, expected) = each(
    (1102, Quote { is_apart: false, sheets: 1152, cost: 330.40 }),
    (1104, Quote { is_apart: true, sheets: 653, cost: 330.60 }),
  )

  jobs = [cover("A", quantity), cover("B", 2)]
  shared = sheets_shared(jobs, board(2), usual_setup)
  expect Quote.of(jobs, shared, board(2), usual_setup) == expected
}

fn between(own_paper: Money, alone: Money, rides_along: Bool = false) -> Bounds {
  Bounds { own_paper, alone, rides_along }
}

fn rider(own_paper: Money, alone: Money) -> Bounds { between(own_paper, alone, rides_along: true) }

expect split(300, [between(150, 250), between(50, 150)]) == [200, 100]
expect split(40, [between(0, 90), between(0, 30)]) == [30, 10]
expect split(1, [between(0, 1), between(0, 1), between(0, 1)]) == [0.34, 0.33, 0.33]
expect split(7, [between(3, 3), between(4, 4)]) == [3, 4]

// The odd cent can't go to a title that's already at its cost alone.
expect split(0.01, [between(0, 0), between(0, 0.01), between(0, 0.01)]) == [0, 0.01, 0]

// Nor does it go to a title that rides along.
expect split(1.01, [rider(1, 9), between(0, 1), between(0, 1)]) == [1, 0.01, 0]

test "titles that ride along pay only what the others can't, in proportion" {
  titles = [rider(10, 40), between(50, 150), rider(5, 15)]
  expect split(164.99, titles) == [10, 149.99, 5]
  expect split(165, titles) == [10, 150, 5]
  expect split(165.01, titles) == [10.01, 150, 5]
  expect split(185, titles) == [25, 150, 10]
  expect split(205, titles) == [40, 150, 15]

  // This one would have had no setup or waste alone, so it can't pay for any.
  expect split(8, [between(3, 3), rider(4, 6)]) == [3, 5]
}

test "a split doesn't overflow when its amounts are huge" {
  huge = between(0, 40_000_000_000_000)
  expect split(60_000_000_000_000, [huge, huge]) == [30_000_000_000_000, 30_000_000_000_000]
}
