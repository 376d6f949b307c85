// Improves a grouping that came from the quick search, by passing covers between its runs.
import ./grouping { divides, is_group, length, length_of, times_in }
import ./orders { Positive }

// The quick search lists its runs in order of their covers' sizes, and covers of very different
// sizes seldom gain by an exchange. Looking only this far back keeps a pass linear.
const reach = 8

// Swaps and moves covers for as long as that saves sheets. Each group holds indexes into `needs`.
// The number of runs stays the same, so the grouping gets no dearer and still fits the stock.
pub fn improve(edit groups: [List<Size>], needs: [Positive], positions: Positive) {
  proved require divides(groups, needs.size, positions)
  claim is_no_worse(groups, old groups, needs, positions)

  var is_improving = true
  while is_improving {
    invariant is_no_worse(groups, old groups, needs, positions)
    decreases total_length(groups, needs, positions) + Int(is_improving)

    spec at_start = total_length(groups, needs, positions)
    is_improving = false
    for second in 1..groups.size {
      invariant is_no_worse(groups, old groups, needs, positions)
      invariant total_length(groups, needs, positions) + Int(is_improving) <= at_start

      for first in max(second - reach, 0)..second {
        invariant is_no_worse(groups, old groups, needs, positions)
        invariant total_length(groups, needs, positions) + Int(is_improving) <= at_start

        (a, b) = better_pair(groups[first], groups[second], needs, positions) else continue
        groups[first] = a
        groups[second] = b
        is_improving = true
      }
    }
  }
}

// It still places each cover once, in as many runs, which are no longer in all.
pub spec fn is_no_worse(
  now: [List<Size>],
  before: [List<Size>],
  needs: [Int],
  positions: Int,
) -> Bool {
  divides(now, needs.size, positions)
    and now.size == before.size
    and total_length(now, needs, positions) <= total_length(before, needs, positions)
}

spec fn total_length(groups: [List<Size>], needs: [Int], positions: Int) -> Int {
  claim result >= 0

  groups.sum(group => length_of(group, needs, positions))
}

// The two runs after the first swap or move that shortens them, taken together.
fn better_pair(
  a: [Size],
  b: [Size],
  needs: [Positive],
  positions: Positive,
) -> (List<Size>, List<Size>)? {
  proved require is_group(a, needs.size, positions) and is_group(b, needs.size, positions)
  claim if result is some((new_a, new_b)) {
    is_group(new_a, needs.size, positions)
      and is_group(new_b, needs.size, positions)
      and length_of(new_a, needs, positions) + length_of(new_b, needs, positions)
        < length_of(a, needs, positions) + length_of(b, needs, positions)
      and every cover in 0..needs.size {
        times_in(new_a, cover) + times_in(new_b, cover) == times_in(a, cover) + times_in(b, cover)
      }
  }

  now = length(a, needs, positions) + length(b, needs, positions)

  // An index just past the end of a run means that it gives up no cover.
  for i in 0..=a.size {
    for j in 0..=b.size {
      new_a = exchanged(a, i, b.get(j))
      new_b = exchanged(b, j, a.get(i))
      if not (1 <= new_a.size <= positions and 1 <= new_b.size <= positions) { continue }
      if length(new_a, needs, positions) + length(new_b, needs, positions) < now {
        return (new_a, new_b)
      }
    }
  }

  none
}

fn exchanged(group: [Size], leaving: Int, arriving: Size?) -> List<Size> {
  claim every cover in result { group.has(cover) or arriving == cover }
  claim every cover: Int {
    times_in(result, cover)
      == times_in(group, cover)
        - Int(group.get(leaving) is some(left) and left == cover)
        + Int(arriving is some(come) and come == cover)
  }

  var changed = copy group
  if leaving < changed.size { _ = changed.remove(leaving) }
  if arriving is some(cover) { changed.push(cover) }
  changed
}
