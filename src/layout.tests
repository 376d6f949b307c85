expect shortest_run([1000], 4) == 250
expect shortest_run([1001], 4) == 251
expect shortest_run([1], 8) == 1
expect shortest_run([3000, 1000], 4) == 1000
expect shortest_run([900, 900, 900], 4) == 900
expect shortest_run([5000, 1, 1, 1], 4) == 5000

// Tries every way to deal out the positions.
fn shortest_by_dealing(needs: [Positive], positions: Int) -> Int {
  first = needs.first() else return 1
  var best = Int.max_value()
  for given in 1..=positions - (needs.size - 1) {
    rest = shortest_by_dealing(needs[1..], positions - given)
    best = min(best, max((first + given - 1) / given, rest))
  }

  best
}

type SmallNeed = Positive where it <= 5000
type Spare = Int where 0 <= it <= 6

test "no way of dealing out the positions gives a shorter run" (
  drawn: List<SmallNeed>,
  spare: Spare,
) {
  needs: List<Positive> = drawn.first_items(5).map(need => Positive(need))
  positions = max(needs.size + spare, 1)
  expect shortest_run(needs, positions) == shortest_by_dealing(needs, positions)
}

// Small sheets have their positions dealt out, and larger ones are searched.
test "on a sheet of any size, the run fits and one impression fewer wouldn't" (
  drawn: List<SmallNeed>,
  spare: u8,
) {
  needs: List<Positive> = drawn.first_items(20).map(need => Positive(need))
  positions = max(needs.size + Int(spare % 24), 1)
  length = shortest_run(needs, positions)
  expect fits(needs, length, positions) and (length == 1 or not fits(needs, length - 1, positions))
}
