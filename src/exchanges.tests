import random

fn improved(
  take groups: List<List<Size>>,
  needs: [Positive],
  positions: Positive,
) -> List<List<Size>> {
  improve(edit groups, needs, needs.map(_ => calendar.any_day), positions)
  groups.map(group => group.sorted()).sorted()
}

// A swap lets both runs fill their sheets exactly.
expect improved([[0, 1], [2, 3]], [100, 200, 200, 300], 4) == [[0, 3], [1, 2]]

// A small cover moves into a position that was blank.
expect improved([[0, 1], [2, 3]], [10, 1000, 50, 50], 3) == [[0, 2, 3], [1]]

type SmallNeed = Positive where it <= 5000

test "every cover keeps one place, and the runs get no longer in all" (drawn: List<SmallNeed>) {
  needs: List<Positive> = drawn.first_items(20).map(need => Positive(need))
  everyone = List.filled_by(needs.size, i => Size(i))
  before: List<List<Size>> = everyone.chunks(3).map(part => copy part)
  after = improved(before, needs, 4)

  expect after.flat_map(group => group).sorted() == everyone
  expect after.size == before.size and after.all(group => 1 <= group.size <= 4)
  expect after.sum(group => length(group, needs, 4)) <= before.sum(group => length(group, needs, 4))
}

// The same exchanges in the same order, with no shortcuts.
fn plainly_improve(
  edit groups: [List<Size>],
  needs: [Positive],
  windows: [Window],
  positions: Positive,
) {
  loop {
    before = copy groups
    for second in 1..groups.size {
      for first in max(second - reach, 0)..second {
        (a, b) =
          plain_better_pair(groups[first], groups[second], needs, windows, positions) else continue
        groups[first] = a
        groups[second] = b
      }
    }

    if groups == before { return }
  }
}

fn plain_better_pair(
  a: [Size],
  b: [Size],
  needs: [Positive],
  windows: [Window],
  positions: Positive,
) -> (List<Size>, List<Size>)? {
  now = length(a, needs, positions) + length(b, needs, positions)
  for i in 0..=a.size {
    for j in 0..=b.size {
      pair = [plain_trade(a, i, b.get(j)), plain_trade(b, j, a.get(i))]
      if pair.any(group => group.is_empty() or group.size > positions) { continue }
      if pair.any(group => grouping.common_days(group, windows).is_empty()) { continue }
      if pair.sum(group => length(group, needs, positions)) < now { return (pair[0], pair[1]) }
    }
  }

  none
}

// A place just past the end of the run means that it gives up no cover.
fn plain_trade(group: [Size], place: Size, arriving: Size?) -> List<Size> {
  kept = group[..place] + group[min(place + 1, group.size)..]
  if arriving is some(cover) { kept + [cover] } else { kept }
}

test "the shortcuts skip no exchange that would help" (seed: u32) {
  var rng = random.new(seed)
  (positions, largest) = (1 + rng.below(8), 1 << rng.below(16))
  needs: List<Positive> = List.filled_by(rng.below(40), _ => 1 + rng.below(largest))
  everyone = List.filled_by(needs.size, i => Size(i))
  var quick: List<List<Size>> = everyone.chunks(1 + rng.below(positions)).map(part => copy part)
  var plain = copy quick

  // Each run has a day that suits it.
  var windows = needs.map(_ => calendar.any_day)
  if each(false, true) {
    for group in quick {
      day = rng.below(20)
      for cover in group {
        windows[cover] = Window { first: day - rng.below(9), last: day + rng.below(9) }
      }
    }
  }

  improve(edit quick, needs, windows, positions)
  plainly_improve(edit plain, needs, windows, positions)
  expect quick == plain
}
