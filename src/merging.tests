import ./samples { ample, board, cover }

// How many runs `merge_nearby` and `merge_all` each make of two covers, at two to a sheet.
fn runs_left(quantity: Positive, price_per_1000: orders.Price, setup: Setup) -> (Int, Int) {
  paper = Paper { ..board(2), price_per_1000 }
  groups: List<List<Job>> = [[cover("A", quantity)], [cover("B", quantity)]]
  var spare: Count = ample
  (merge_nearby(groups, edit spare, paper, setup).size, merge_all(groups, paper, setup).size)
}

test "a cent that's only saved by rounding merges nearby runs, and no others" {
  // A sheet costs 21.5 cents. They take one each, for 0.44, or two together, for 0.43.
  expect runs_left(2, 215, Setup { cost: 0 }) == (1, 2)
}

test "a saving that's lost in rounding only merges runs in the last pass" {
  // Ten sheets cost a cent. They take ten each, or 19 together, which is 0.02 either way.
  expect runs_left(18, 1, Setup { cost: 0, sheets: 1 }) == (2, 1)
}
