// Improves a grouping that came from the quick search, by passing covers between its runs.
import ./calendar { Window }
import ./grouping { divides, has_a_day, have_days, is_group, length, length_of, times_in }
import ./layout { positions_for }
import ./orders { Positive }

// The quick search lists its runs in order of their covers' sizes, and covers of very different
// sizes seldom gain by an exchange. Looking only this far back keeps a pass linear.
const reach = 8

// Swaps and moves covers for as long as that saves sheets. Each group holds indexes into `needs`
// and `windows`. The number of runs stays the same, so the grouping gets no dearer and still fits
// the stock.
pub fn improve(
  edit groups: [List<Size>],
  needs: [Positive],
  windows: [Window],
  positions: Positive,
) {
  proved require divides(groups, needs.size, positions) and have_days(groups, windows)
  claim is_no_worse(groups, old groups, needs, positions) and have_days(groups, windows)

  var is_improving = true, pass = 0
  var changed_in = List.filled(groups.size, 0)  // the last pass that changed each run
  var outlines = groups.map(group => Outline.of(group, needs, windows, positions))
  while is_improving {
    invariant is_no_worse(groups, old groups, needs, positions)
    decreases total_length(groups, needs, positions) + Int(is_improving)

    spec at_start = total_length(groups, needs, positions)
    is_improving = false
    pass += 1
    for second in 1..groups.size {
      invariant total_length(groups, needs, positions) + Int(is_improving) <= at_start

      for first in max(second - reach, 0)..second {
        invariant is_no_worse(groups, old groups, needs, positions)
        invariant total_length(groups, needs, positions) + Int(is_improving) <= at_start

        // The pass before this one found nothing for these same two runs.
        if max(changed_in[first], changed_in[second]) < pass - 1 { continue }

        (a, b) = better_pair(
          groups[first],
          outlines[first],
          groups[second],
          outlines[second],
          needs,
          windows,
          positions,
        ) else continue

        outlines[first] = Outline.of(a, needs, windows, positions)
        outlines[second] = Outline.of(b, needs, windows, positions)
        groups[first] = a
        groups[second] = b
        changed_in[first] = pass
        changed_in[second] = pass
        is_improving = true
      }
    }
  }
}

// It still places each cover once, in as many runs, which are no longer in all.
pub spec fn is_no_worse(
  now: [List<Size>],
  before: [List<Size>],
  needs: [Int],
  positions: Int,
) -> Bool {
  divides(now, needs.size, positions)
    and now.size == before.size
    and total_length(now, needs, positions) <= total_length(before, needs, positions)
}

spec fn total_length(groups: [List<Size>], needs: [Int], positions: Int) -> Int {
  claim result >= 0

  groups.sum(group => length_of(group, needs, positions))
}

// The two runs after the first swap or move that shortens them, taken together.
fn better_pair(
  a: [Size],
  outline_a: Outline,
  b: [Size],
  outline_b: Outline,
  needs: [Positive],
  windows: [Window],
  positions: Positive,
) -> (List<Size>, List<Size>)? {
  proved require is_group(a, needs.size, positions) and is_group(b, needs.size, positions)
  claim if result is some((new_a, new_b)) {
    has_a_day(new_a, windows) and has_a_day(new_b, windows)
  }

  claim if result is some((new_a, new_b)) {
    is_group(new_a, needs.size, positions)
      and is_group(new_b, needs.size, positions)
      and length_of(new_a, needs, positions) + length_of(new_b, needs, positions)
        < length_of(a, needs, positions) + length_of(b, needs, positions)
      and every cover in 0..needs.size {
        times_in(new_a, cover) + times_in(new_b, cover) == times_in(a, cover) + times_in(b, cover)
      }
  }

  if outline_a.span.overlap(outline_b.span).is_empty() { return none }

  // An index just past the end of a run means that it gives up no cover.
  total = outline_a.length + outline_b.length - 1
  for i in 0..=a.size {
    gap_a = outline_a.gaps[i]
    for j in 0..=b.size {
      gap_b = outline_b.gaps[j]

      // An exchange can only help if one of the runs gets shorter, which is much quicker to test.
      if gap_b.need > gap_a.room and gap_a.need > gap_b.room { continue }

      least_a = outline_a.least_after(gap_a, gap_b, positions) else continue
      least_b = outline_b.least_after(gap_b, gap_a, positions) else continue
      if least_a + least_b > total { continue }

      draft_a = Draft { group: a, leaving: gap_a.need, arriving: gap_b.need, least: least_a }
      draft_b = Draft { group: b, leaving: gap_b.need, arriving: gap_a.need, least: least_b }
      if not fit_within(draft_a, draft_b, total, needs, positions) { continue }

      pair = (exchanged(a, i, b.get(j)), exchanged(b, j, a.get(i)))
      new_a = length_if_sound(pair.0, needs, windows, positions) else continue
      new_b = length_if_sound(pair.1, needs, windows, positions) else continue
      if new_a + new_b < length(a, needs, positions) + length(b, needs, positions) { return pair }
    }
  }

  none
}

// None if the covers can't be one run.
fn length_if_sound(
  group: [Size],
  needs: [Positive],
  windows: [Window],
  positions: Positive,
) -> Int? {
  if not (1 <= group.size <= positions) { return none }
  if grouping.common_days(group, windows).is_empty() { return none }
  length(group, needs, positions)
}

// What's worked out once about a run, to rule out most exchanges in a few steps. It has a gap for
// each of its covers, and then one for giving up none.
data Outline { length: Int, copies: Int, span: Window, gaps: List<Gap> }

// A cover that could leave a run, and the room that the others would have for a new one.
data Gap {
  need: Int,       // the cover's, or 0 if there's none
  window: Window,  // the cover's
  days: Window,    // the days that suit the others
  room: Int,       // the largest need that would leave the run shorter than it was
  shortest: Int?,  // the run's length with the smallest of new covers, or none if it's full
}

fn Outline.of(group: [Size], needs: [Positive], windows: [Window], positions: Positive) -> Outline {
  now = length(group, needs, positions)
  var gaps = List<Gap>(), others = List<Positive>()
  for leaving in 0..=group.size {
    var days = calendar.any_day
    others.clear()
    for at, cover in group {
      if at == leaving { continue }
      others.push(needs[cover])
      days = days.overlap(windows[cover])
    }

    room = largest_beside(others, now - 1, positions)
    others.push(1)
    gaps.push(Gap {
      need: group.get(leaving).map(cover => needs[cover]) else 0,
      window: group.get(leaving).map(cover => windows[cover]) else calendar.any_day,
      days,
      room,
      shortest: if others.size <= positions {
        layout.shortest_run(others, positions)
      } else {
        none
      },
    })
  }

  Outline {
    length: now,
    copies: group.sum(cover => needs[cover]),
    span: span(group, windows),
    gaps,
  }
}

// The most copies that the positions beside these covers would print. It's negative if the covers
// don't fit.
fn largest_beside(needs: [Positive], impressions: Int, positions: Positive) -> Int {
  if impressions < 1 { return -1 }

  blank = positions - layout.total_positions(needs, impressions)
  blank.saturating_mul(impressions)
}

// The run is at least this long once it has given up one cover for another, or none if it has no
// position or no day for that one.
fn Outline.least_after(self, leaving: Gap, arriving: Gap, positions: Positive) -> Int? {
  if leaving.days.overlap(arriving.window).is_empty() { return none }

  for_others = if arriving.need == 0 { 1 } else { try leaving.shortest }
  least = max(for_others, (@copies - leaving.need + arriving.need).ceil_div(positions))
  if arriving.need > leaving.room { max(least, @length) } else { least }
}

// From the earliest first day among the covers to the latest deadline.
fn span(group: [Size], windows: [Window]) -> Window {
  var first = calendar.any_day.last, last = calendar.any_day.first
  for cover in group {
    first = min(first, windows[cover].first)
    last = max(last, windows[cover].last)
  }

  Window { first, last }
}

// A run as it would be after an exchange. Most exchanges don't help, so they're tried on these
// before any list is made.
data Draft { group: [Size], leaving: Int, arriving: Int, least: Int }

fn Draft.fits(self, impressions: Int, needs: [Positive], positions: Positive) -> Bool {
  taken = @group.sum(cover => positions_for(needs[cover], impressions))
  taken - @leaving.ceil_div(impressions) + @arriving.ceil_div(impressions) <= positions
}

// Whether the two runs could be printed with this many impressions between them. It stops at the
// first split that's enough for both or for neither, which is much sooner than finding each length.
fn fit_within(a: Draft, b: Draft, total: Int, needs: [Positive], positions: Positive) -> Bool {
  var least_for_a = a.least, most_for_a = total - b.least

  // Most often one of them is too long even if the other is as short as it could be.
  if not b.fits(total - a.least, needs, positions) or not a.fits(most_for_a, needs, positions) {
    return false
  }

  while least_for_a <= most_for_a {
    decreases most_for_a - least_for_a + 1

    for_a = least_for_a + (most_for_a - least_for_a) / 2
    a_fits = a.fits(for_a, needs, positions)
    b_fits = b.fits(total - for_a, needs, positions)
    if a_fits == b_fits { return a_fits }
    if a_fits { most_for_a = for_a - 1 } else { least_for_a = for_a + 1 }
  }

  false
}

fn exchanged(group: [Size], leaving: Int, arriving: Size?) -> List<Size> {
  claim every cover in result { group.has(cover) or arriving == cover }
  claim every cover: Int {
    times_in(result, cover)
      == times_in(group, cover)
        - Int(group.get(leaving) is some(left) and left == cover)
        + Int(arriving is some(come) and come == cover)
  }

  var changed = copy group
  if leaving < changed.size { _ = changed.remove(leaving) }
  if arriving is some(cover) { changed.push(cover) }
  changed
}
