// Improves a grouping that came from the quick search, by passing covers between its runs.
part proofs/exchanges

import ./calendar { Window }
import ./grouping {
  divides, has_a_day, have_days, is_group, length, length_of, times_in, window_at,
}
import ./layout { positions_for }
import ./orders { Positive }

// The quick search lists its runs in order of their covers' sizes, and covers of very different
// sizes seldom gain by an exchange. Looking only this far back keeps a pass linear.
pub const reach = 8

// Swaps and moves covers for as long as that saves sheets. Each group holds indexes into `needs`
// and `windows`. The number of runs stays the same, so the grouping gets no dearer and still fits
// the stock.
pub fn improve(
  edit groups: [List<Size>],
  needs: [Positive],
  windows: [Window],
  positions: Positive,
) {
  proved require divides(groups, needs.size, positions) and have_days(groups, windows)
  claim is_no_worse(groups, old groups, needs, positions) and have_days(groups, windows)

  var is_improving = true, pass = 0
  var changed_in = List.filled(groups.size, 0)  // the last pass that changed each run
  while is_improving {
    invariant is_no_worse(groups, old groups, needs, positions)
    decreases total_length(groups, needs, positions) + Int(is_improving)

    spec at_start = total_length(groups, needs, positions)
    is_improving = false
    pass += 1
    for second in 1..groups.size {
      invariant total_length(groups, needs, positions) + Int(is_improving) <= at_start

      for first in max(second - reach, 0)..second {
        invariant is_no_worse(groups, old groups, needs, positions)
        invariant total_length(groups, needs, positions) + Int(is_improving) <= at_start

        // The pass before this one found nothing for these same two runs.
        if max(changed_in[first], changed_in[second]) < pass - 1 { continue }

        proof none_is_repeated(groups, first, needs.size, positions)
        proof none_is_repeated(groups, second, needs.size, positions)
        (a, b) = better_pair(groups[first], groups[second], needs, windows, positions) else continue
        groups[first] = a
        groups[second] = b
        changed_in[first] = pass
        changed_in[second] = pass
        is_improving = true
      }
    }
  }
}

// It still places each cover once, in as many runs, which are no longer in all.
pub spec fn is_no_worse(
  now: [List<Size>],
  before: [List<Size>],
  needs: [Int],
  positions: Int,
) -> Bool {
  divides(now, needs.size, positions)
    and now.size == before.size
    and total_length(now, needs, positions) <= total_length(before, needs, positions)
}

spec fn total_length(groups: [List<Size>], needs: [Int], positions: Int) -> Int {
  claim result >= 0

  groups.sum(group => length_of(group, needs, positions))
}

// The two runs after the first swap or move that shortens them, taken together.
fn better_pair(
  a: [Size],
  b: [Size],
  needs: [Positive],
  windows: [Window],
  positions: Positive,
) -> (List<Size>, List<Size>)? {
  proved require is_group(a, needs.size, positions) and is_group(b, needs.size, positions)
  proved require has_a_day(a, windows) and has_a_day(b, windows)
  proved require has_no_repeats(a) and has_no_repeats(b)
  claim if result is some((new_a, new_b)) {
    has_a_day(new_a, windows) and has_a_day(new_b, windows)
  }

  claim if result is some((new_a, new_b)) {
    is_group(new_a, needs.size, positions)
      and is_group(new_b, needs.size, positions)
      and length_of(new_a, needs, positions) + length_of(new_b, needs, positions)
        < length_of(a, needs, positions) + length_of(b, needs, positions)
      and every cover in 0..needs.size {
        times_in(new_a, cover) + times_in(new_b, cover) == times_in(a, cover) + times_in(b, cover)
      }
  }

  if span(a, windows).overlap(span(b, windows)).is_empty() { return none }

  (length_a, length_b) = (length(a, needs, positions), length(b, needs, positions))
  (cut_a, cut_b) = (Cut.of(a, length_a, needs), Cut.of(b, length_b, needs))

  // An index just past the end of a run means that it gives up no cover.
  for i in 0..=a.size {
    for j in 0..=b.size {
      (from_a, from_b) = (a.get(i), b.get(j))

      // An exchange can only help if one of the runs gets shorter, which is much quicker to test.
      shortens_a = cut_a is some(cut) and cut.taken_after(from_a, from_b, needs) <= positions
      shortens_b = cut_b is some(cut) and cut.taken_after(from_b, from_a, needs) <= positions
      if not shortens_a and not shortens_b { continue }

      draft_a = Draft { group: a, leaving: from_a, arriving: from_b }
      draft_b = Draft { group: b, leaving: from_b, arriving: from_a }
      if not draft_a.has_a_day(windows) or not draft_b.has_a_day(windows) { continue }
      if not fit_within(draft_a, draft_b, length_a + length_b - 1, needs, positions) { continue }

      new_a = exchanged(a, i, from_b)
      new_b = exchanged(b, j, from_a)
      proof day_is_kept(draft_a, new_a, b, windows)
      proof day_is_kept(draft_b, new_b, a, windows)
      if not (1 <= new_a.size <= positions and 1 <= new_b.size <= positions) { continue }
      if length(new_a, needs, positions) + length(new_b, needs, positions) < length_a + length_b {
        return (new_a, new_b)
      }
    }
  }

  none
}

// A run that's cut by one impression, and the positions that its covers would then take.
data Cut { impressions: Positive, taken: Int }

fn Cut.of(group: [Size], length: Int, needs: [Positive]) -> Cut? {
  impressions = try Positive.of(length - 1)
  Cut { impressions, taken: group.sum(cover => positions_for(needs[cover], impressions)) }
}

fn Cut.taken_after(self, leaving: Size?, arriving: Size?, needs: [Positive]) -> Int {
  var taken = @taken
  if leaving is some(cover) { taken -= positions_for(needs[cover], @impressions) }
  if arriving is some(cover) { taken += positions_for(needs[cover], @impressions) }
  taken
}

// From the earliest first day among the covers to the latest deadline.
fn span(group: [Size], windows: [Window]) -> Window {
  var first = calendar.any_day.last, last = calendar.any_day.first
  for cover in group {
    first = min(first, windows[cover].first)
    last = max(last, windows[cover].last)
  }

  Window { first, last }
}

// A run as it would be after an exchange. Most exchanges don't help, so they're tried on these
// before any list is made.
data Draft { group: [Size], leaving: Size?, arriving: Size? }

// Whether a day still suits all its covers.
fn Draft.has_a_day(self, windows: [Window]) -> Bool {
  claim if result { @suits_arrival(windows) }

  arriving = @arriving else return true
  @group.all(cover => cover == @leaving or not windows[cover].overlap(windows[arriving]).is_empty())
}

fn Draft.sum(self, amount: fn(Size) -> Int) -> Int {
  @group.sum(amount) - (@leaving.map(amount) else 0) + (@arriving.map(amount) else 0)
}

// Whether the two runs could be printed with this many impressions between them. It stops at the
// first split that's enough for both or for neither, which is much sooner than finding each length.
fn fit_within(a: Draft, b: Draft, total: Int, needs: [Positive], positions: Positive) -> Bool {
  var least_for_a = max(a.sum(cover => needs[cover]).ceil_div(positions), 1)
  var most_for_a = total - max(b.sum(cover => needs[cover]).ceil_div(positions), 1)
  while least_for_a <= most_for_a {
    decreases most_for_a - least_for_a + 1

    for_a = least_for_a + (most_for_a - least_for_a) / 2
    a_fits = a.sum(cover => positions_for(needs[cover], for_a)) <= positions
    b_fits = b.sum(cover => positions_for(needs[cover], total - for_a)) <= positions
    if a_fits == b_fits { return a_fits }
    if a_fits { most_for_a = for_a - 1 } else { least_for_a = for_a + 1 }
  }

  false
}

fn exchanged(group: [Size], leaving: Int, arriving: Size?) -> List<Size> {
  claim every cover in result { group.has(cover) or arriving == cover }
  claim every cover: Int {
    times_in(result, cover)
      == times_in(group, cover)
        - Int(group.get(leaving) is some(left) and left == cover)
        + Int(arriving is some(come) and come == cover)
  }

  var changed = copy group
  if leaving < changed.size { _ = changed.remove(leaving) }
  if arriving is some(cover) { changed.push(cover) }
  changed
}
