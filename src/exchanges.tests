fn improved(
  take groups: List<List<Size>>,
  needs: [Positive],
  positions: Positive,
) -> List<List<Size>> {
  improve(edit groups, needs, positions)
  groups.map(group => group.sorted()).sorted()
}

// A swap lets both runs fill their sheets exactly.
expect improved([[0, 1], [2, 3]], [100, 200, 200, 300], 4) == [[0, 3], [1, 2]]

// A small cover moves into a position that was blank.
expect improved([[0, 1], [2, 3]], [10, 1000, 50, 50], 3) == [[0, 2, 3], [1]]

type SmallNeed = Positive where it <= 5000

test "every cover keeps one place, and the runs get no longer in all" (drawn: List<SmallNeed>) {
  needs: List<Positive> = drawn.first_items(20).map(need => Positive(need))
  everyone = List.filled_by(needs.size, i => Size(i))
  before: List<List<Size>> = everyone.chunks(3).map(part => copy part)
  after = improved(before, needs, 4)

  expect after.flat_map(group => group).sorted() == everyone
  expect after.size == before.size and after.all(group => 1 <= group.size <= 4)
  expect after.sum(group => length(group, needs, 4)) <= before.sum(group => length(group, needs, 4))
}
