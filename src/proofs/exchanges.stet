// Why each run still has a day after an exchange.
part of exchanges

spec fn Draft.suits_arrival(self, windows: [Window]) -> Bool {
  arriving = @arriving else return true
  every cover in @group {
    cover == @leaving
      or (window_at(windows, cover).first <= window_at(windows, arriving).last
        and window_at(windows, arriving).first <= window_at(windows, cover).last)
  }
}

proof fn day_is_kept(draft: Draft, changed: [Size], other: [Size], windows: [Window]) {
  require has_a_day(draft.group, windows), has_a_day(other, windows), draft.suits_arrival(windows)
  require if draft.arriving is some(cover) { other.has(cover) }
  require every cover in changed {
    draft.arriving == cover or (draft.group.has(cover) and draft.leaving != cover)
  }

  claim has_a_day(changed, windows)
}

spec fn has_no_repeats(group: [Size]) -> Bool {
  every cover in group { times_in(group, cover) == 1 }
}

proof fn none_is_repeated(groups: [List<Size>], at: Int, count: Int, positions: Int) {
  require divides(groups, count, positions), 0 <= at < groups.size
  claim has_no_repeats(groups[at])

  prove every cover in groups[at] { times_in(groups[at], cover) == 1 } by {
    prove 0 <= cover < count and times_in(groups[at], cover) >= 1
    counted_once(groups, at, cover, count, positions)
  }
}

proof fn counted_once(groups: [List<Size>], at: Int, cover: Int, count: Int, positions: Int) {
  require divides(groups, count, positions), 0 <= at < groups.size, 0 <= cover < count
  claim times_in(groups[at], cover) <= 1

  prove groups.sum(group => times_in(group, cover)) == 1
  prove times_in(groups[at], cover) <= groups.sum(group => times_in(group, cover))
}

pub proof fn takes_no_more_sheets(
  now: [List<Size>],
  before: [List<Size>],
  needs: [Int],
  positions: Int,
  setup_sheets: Int,
) {
  require is_no_worse(now, before, needs, positions)
  claim now.sum(group => length_of(group, needs, positions) + setup_sheets)
    <= before.sum(group => length_of(group, needs, positions) + setup_sheets)

  setups_add_up(now, needs, positions, setup_sheets)
  setups_add_up(before, needs, positions, setup_sheets)
}

proof fn setups_add_up(groups: [List<Size>], needs: [Int], positions: Int, setup_sheets: Int) {
  claim groups.sum(group => length_of(group, needs, positions) + setup_sheets)
    == total_length(groups, needs, positions) + groups.size * setup_sheets
}
