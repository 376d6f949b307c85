// Rules out most exchanges between two runs in a few steps, before any list is made. These tests
// only save time. They aren't proved, so exchanges.stet doesn't trust a yes from them. A wrong no
// would miss a saving, so exchanges.tests compares the outcome with one that has no shortcuts.
import ./calendar { Window }
import ./grouping
import ./layout { positions_for }
import ./orders { Count, Positive }

// What a group's indexes stand for, and the positions on the sheet that they share.
pub data Covers { needs: [Positive], windows: [Window], positions: Positive }

// A run, and what's worked out about it once.
pub type Outline {
  pub readonly group: List<Size>,
  pub readonly gaps: List<Gap>,  // one for each of its covers, and then one for giving up none
  length: Int,
  copies: Int,   // that its covers need in all
  span: Window,  // from the earliest first day among its covers to the latest deadline
}

// A cover, and its place in its run's group.
pub data Cover { place: Size, need: Positive, window: Window }

// What a run could give up in an exchange, and the room that the rest would have for a new cover.
pub type Gap {
  pub readonly leaving: Cover?,
  copies_out: Count,  // the copies that the run would no longer print
  days: Window,       // the days that suit the rest

  // The most copies that could join the rest in a run that's shorter than it was. It's none if the
  // rest need the whole length even by themselves.
  room: Count?,

  // No new cover could join the rest in a shorter run than this. It's none if they fill the sheet.
  least_with_another: Int?,
}

pub fn Outline.of(group: [Size], covers: Covers) -> Outline {
  claim result.group == group

  length = grouping.length(group, covers.needs, covers.positions)
  var gaps = List<Gap>(), rest = List<Positive>()
  gaps.reserve(group.size + 1)
  rest.reserve(group.size + 1)
  for place in 0..=group.size {
    var leaving: Cover? = none, days = calendar.any_day
    rest.clear()
    for at, index in group {
      (need, window) = (covers.needs[index], covers.windows[index])
      if at == place {
        leaving = Cover { place, need, window }
      } else {
        rest.push(need)
        days = days.overlap(window)
      }
    }

    room = room_beside(rest, length - 1, covers.positions)
    least_with_another = length_with_smallest_cover(edit rest, covers.positions)
    gaps.push(Gap { leaving, copies_out: leaving?.need else 0, days, room, least_with_another })
  }

  copies = group.sum(index => covers.needs[index])
  Outline { group, gaps, length, copies, span: span(group, covers.windows) }
}

// The most copies that the positions beside these covers would print, or none if they don't fit.
fn room_beside(needs: [Positive], impressions: Int, positions: Positive) -> Count? {
  if impressions < 1 { return none }

  blank = positions - layout.total_positions(needs, impressions)
  Count.of(blank.saturating_mul(impressions))
}

// Even a cover that needs just one copy takes a position from the others.
const smallest_need = 1

// Adds the smallest possible cover to a run, and returns its length. It's none if the sheet is
// full.
fn length_with_smallest_cover(edit needs: List<Positive>, positions: Positive) -> Int? {
  if needs.size >= positions { return none }

  needs.push(smallest_need)
  layout.shortest_run(needs, positions)
}

fn span(group: [Size], windows: [Window]) -> Window {
  var first = calendar.any_day.last, last = calendar.any_day.first
  for index in group {
    first = min(first, windows[index].first)
    last = max(last, windows[index].last)
  }

  Window { first, last }
}

// Whether the two runs are so far apart in date that no cover of one has a day with the other's.
pub fn are_far_apart(a: Outline, b: Outline) -> Bool { a.span.overlap(b.span).is_empty() }

// False if the two runs wouldn't be shorter in all, once each has taken what the other gives up.
// The quickest tests come first.
pub inline fn might_help(a: Outline, gap_a: Gap, b: Outline, gap_b: Gap, covers: Covers) -> Bool {
  if not gap_a.gets_shorter_with(gap_b) and not gap_b.gets_shorter_with(gap_a) { return false }

  draft_a = Draft.of(a, gap_a, gap_b, covers.positions) else return false
  draft_b = Draft.of(b, gap_b, gap_a, covers.positions) else return false
  total = a.length + b.length - 1
  draft_a.least + draft_b.least <= total and fit_within(draft_a, draft_b, total, covers)
}

// Whether the run gets shorter by taking what the other run gives up.
fn Gap.gets_shorter_with(self, other: Gap) -> Bool {
  @room is some(most) and other.copies_out <= most
}

// A run as it would be after an exchange. It takes at least `least` impressions.
data Draft { group: [Size], copies_out: Count, copies_in: Count, least: Int }

// None if the run has no position or no day for the cover that the other run gives up.
fn Draft.of(run: Outline, gap: Gap, other: Gap, positions: Positive) -> Draft? {
  var least = 1
  if other.leaving is some(cover) {
    if gap.days.overlap(cover.window).is_empty() { return none }
    least = try gap.least_with_another
  }

  (copies_out, copies_in) = (gap.copies_out, other.copies_out)
  least = max(least, (run.copies - copies_out + copies_in).ceil_div(positions))
  if not gap.gets_shorter_with(other) { least = max(least, run.length) }
  Draft { group: run.group, copies_out, copies_in, least }
}

fn Draft.fits(self, impressions: Int, covers: Covers) -> Bool {
  taken = @group.sum(index => positions_for(covers.needs[index], impressions))
  taken - @copies_out.ceil_div(impressions) + @copies_in.ceil_div(impressions) <= covers.positions
}

// Whether the two runs could be printed with this many impressions between them. It stops at the
// first split that's enough for both or for neither, which is much sooner than finding each length.
fn fit_within(a: Draft, b: Draft, total: Int, covers: Covers) -> Bool {
  var least_for_a = a.least, most_for_a = total - b.least

  // Most often one of them is too long even if the other is as short as it could be.
  if not b.fits(total - a.least, covers) or not a.fits(most_for_a, covers) { return false }

  while least_for_a <= most_for_a {
    decreases most_for_a - least_for_a + 1

    for_a = least_for_a + (most_for_a - least_for_a) / 2
    a_fits = a.fits(for_a, covers)
    b_fits = b.fits(total - for_a, covers)
    if a_fits == b_fits { return a_fits }
    if a_fits { most_for_a = for_a - 1 } else { least_for_a = for_a + 1 }
  }

  false
}
