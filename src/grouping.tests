fn undated(needs: [Positive], positions: Positive, setup_sheets: Count) -> List<Grouping> {
  candidates(needs, needs.map(_ => calendar.any_day), positions, setup_sheets)
}

expect undated([], 4, 50) == [Grouping { groups: [], sheets: 0 }]
expect undated([1000, 3000], 4, 50) == [Grouping { groups: [[0, 1]], sheets: 1050 }]

// A second run is worth having only if it saves more sheets than its setup spoils.
expect undated([100, 9000], 2, 50).map(found => found.sheets) == [9050, 4650]
expect undated([100, 9000], 2, 5000).map(found => found.sheets) == [14_000]

test "the exact search pairs covers that aren't neighbors" {
  // 100 and 300 fill one sheet exactly, and the two of 200 fill another.
  expect among_neighbors([100, 200, 200, 300], 4, 10).map(found => found.sheets) == [310, 245, 230]
  expect undated([100, 200, 200, 300], 4, 10).map(found => found.sheets) == [310, 220]
}

type SmallNeed = Positive where it <= 5000
type FewPositions = Positive where it <= 9

test "every candidate places each cover once, and counts its sheets correctly" (
  drawn: List<SmallNeed>,
  positions: FewPositions,
  setup_sheets: u8,
) {
  needs: List<Positive> = drawn.first_items(7).sorted().map(need => Positive(need))
  exact = among_all(needs, needs.map(_ => calendar.any_day), positions, setup_sheets)
  quick = among_neighbors(needs, positions, setup_sheets)
  for found in exact + quick {
    expect found.groups.flat_map(group => group).sorted()
      == List.filled_by(needs.size, i => Size(i))
    expect found.sheets == found.groups.sum(
      group => layout.shortest_run(group.map(i => needs[i]), positions) + setup_sheets
    )
  }

  expect not quick.is_empty()
  for found in quick {
    expect exact.any(best => best.groups.size <= found.groups.size and best.sheets <= found.sheets)
  }
}
