// Improves a grouping that came from the quick search, by passing covers between its runs.
import ./layout
import ./orders { Positive }

// The quick search lists its runs in order of their covers' sizes, and covers of very different
// sizes seldom gain by an exchange. Looking only this far back keeps a pass linear.
const reach = 8

// Swaps and moves covers for as long as that saves sheets. Each group holds indexes into `needs`.
// The number of runs stays the same, so the grouping gets no dearer and still fits the stock.
pub fn improve(edit groups: [List<Size>], needs: [Positive], positions: Positive) {
  var is_improving = true
  while is_improving {
    is_improving = false
    for second in 1..groups.size {
      for first in max(second - reach, 0)..second {
        (a, b) = better_pair(groups[first], groups[second], needs, positions) else continue
        groups[first] = a
        groups[second] = b
        is_improving = true
      }
    }
  }
}

// The two runs after the first swap or move that shortens them, taken together.
fn better_pair(
  a: [Size],
  b: [Size],
  needs: [Positive],
  positions: Positive,
) -> (List<Size>, List<Size>)? {
  now = length(a, needs, positions) + length(b, needs, positions)

  // An index just past the end of a run means that it gives up no cover.
  for i in 0..=a.size {
    for j in 0..=b.size {
      new_a = exchanged(a, i, b.get(j))
      new_b = exchanged(b, j, a.get(i))
      if not (1 <= new_a.size <= positions and 1 <= new_b.size <= positions) { continue }
      if length(new_a, needs, positions) + length(new_b, needs, positions) < now {
        return (new_a, new_b)
      }
    }
  }

  none
}

fn exchanged(group: [Size], leaving: Int, arriving: Size?) -> List<Size> {
  var changed = copy group
  if leaving < changed.size { _ = changed.remove(leaving) }
  if arriving is some(cover) { changed.push(cover) }
  changed
}

fn length(group: [Size], needs: [Positive], positions: Positive) -> Int {
  layout.shortest_run(group.map(i => needs[i]), positions)
}
