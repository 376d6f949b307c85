// Improves a grouping that came from the quick search, by passing covers between its runs. The
// calls to shortcuts.stet only save time: the same exchanges would be made without them.
import ./calendar { Window }
import ./grouping { divides, has_a_day, have_days, is_group, length, length_of, times_in }
import ./orders { Positive }
import ./shortcuts { Covers, Outline }

// The quick search lists its runs in order of their covers' sizes, and covers of very different
// sizes seldom gain by an exchange. Looking only this far back keeps a pass linear.
const reach = 8

// Swaps and moves covers for as long as that saves sheets. Each group holds indexes into `needs`
// and `windows`. The number of runs stays the same, so the grouping gets no dearer and still fits
// the stock.
pub fn improve(
  edit groups: [List<Size>],
  needs: [Positive],
  windows: [Window],
  positions: Positive,
) {
  proved require divides(groups, needs.size, positions) and have_days(groups, windows)
  claim is_no_worse(groups, old groups, needs, positions) and have_days(groups, windows)

  covers = Covers { needs, windows, positions }
  var is_improving = true, pass = 0
  var changed_in = List.filled(groups.size, 0)  // the last pass that changed each run
  var outlines = groups.map(group => Outline.of(group, covers))
  while is_improving {
    invariant is_no_worse(groups, old groups, needs, positions) and are_outlined(groups, outlines)
    decreases total_length(groups, needs, positions) + Int(is_improving)

    spec at_start = total_length(groups, needs, positions)
    is_improving = false
    pass += 1
    for second in 1..groups.size {
      for first in max(second - reach, 0)..second {
        invariant is_no_worse(groups, old groups, needs, positions)
        invariant are_outlined(groups, outlines)
        invariant total_length(groups, needs, positions) + Int(is_improving) <= at_start

        // This is a shortcut too. The pass before this one found nothing for these same two runs.
        if max(changed_in[first], changed_in[second]) < pass - 1 { continue }

        (a, b) = better_pair(outlines[first], outlines[second], covers) else continue
        outlines[first] = Outline.of(a, covers)
        outlines[second] = Outline.of(b, covers)
        groups[first] = a
        groups[second] = b
        changed_in[first] = pass
        changed_in[second] = pass
        is_improving = true
      }
    }
  }
}

// It still places each cover once, in as many runs, which are no longer in all.
pub spec fn is_no_worse(
  now: [List<Size>],
  before: [List<Size>],
  needs: [Int],
  positions: Int,
) -> Bool {
  divides(now, needs.size, positions)
    and now.size == before.size
    and total_length(now, needs, positions) <= total_length(before, needs, positions)
}

spec fn are_outlined(groups: [List<Size>], outlines: [Outline]) -> Bool {
  outlines.size == groups.size and every k in 0..groups.size { outlines[k].group == groups[k] }
}

spec fn total_length(groups: [List<Size>], needs: [Int], positions: Int) -> Int {
  claim result >= 0

  groups.sum(group => length_of(group, needs, positions))
}

// The two runs after the first swap or move that shortens them, taken together.
fn better_pair(a: Outline, b: Outline, covers: Covers) -> (List<Size>, List<Size>)? {
  spec needs = covers.needs
  spec positions = covers.positions

  proved require is_group(a.group, needs.size, positions)
    and is_group(b.group, needs.size, positions)
  claim if result is some((new_a, new_b)) {
    has_a_day(new_a, covers.windows) and has_a_day(new_b, covers.windows)
  }

  claim if result is some((new_a, new_b)) {
    is_group(new_a, needs.size, positions)
      and is_group(new_b, needs.size, positions)
      and length_of(new_a, needs, positions) + length_of(new_b, needs, positions)
        < length_of(a.group, needs, positions) + length_of(b.group, needs, positions)
      and every cover in 0..needs.size {
        times_in(new_a, cover) + times_in(new_b, cover)
          == times_in(a.group, cover) + times_in(b.group, cover)
      }
  }

  if shortcuts.are_far_apart(a, b) { return none }

  for gap_a in a.gaps {
    for gap_b in b.gaps {
      if not shortcuts.might_help(a, gap_a, b, gap_b, covers) { continue }

      (from_a, from_b) = (gap_a.leaving?.place, gap_b.leaving?.place)
      new_a = after_trade(a.group, from_a, from_b.map(place => b.group[place]))
      new_b = after_trade(b.group, from_b, from_a.map(place => a.group[place]))
      length_a = length_if_sound(new_a, covers) else continue
      length_b = length_if_sound(new_b, covers) else continue
      before = length(a.group, covers.needs, covers.positions)
        + length(b.group, covers.needs, covers.positions)
      if length_a + length_b < before { return (new_a, new_b) }
    }
  }

  none
}

// The run once it has given up the cover at some place, or none, and taken in another, or none.
fn after_trade(group: [Size], leaving: Size?, arriving: Size?) -> List<Size> {
  claim every cover in result { group.has(cover) or arriving == cover }
  claim every cover: Int {
    times_in(result, cover)
      == times_in(group, cover)
        - Int(leaving is some(place) and group.get(place) is some(left) and left == cover)
        + Int(arriving is some(come) and come == cover)
  }

  var changed = copy group
  if leaving is some(place) { _ = changed.remove(place) }
  if arriving is some(cover) { changed.push(cover) }
  changed
}

// None if the covers can't be one run. Only this refuses a run that's left empty. The shortcuts
// have tested the rest, but they aren't proved, so the claims rest on testing it again here.
fn length_if_sound(group: [Size], covers: Covers) -> Int? {
  if not (1 <= group.size <= covers.positions) { return none }
  if grouping.common_days(group, covers.windows).is_empty() { return none }
  length(group, covers.needs, covers.positions)
}
