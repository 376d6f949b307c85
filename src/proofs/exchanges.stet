// Why each run still has a day after an exchange.
part of exchanges

spec fn Draft.suits_arrival(self, windows: [Window]) -> Bool {
  arriving = @arriving else return true
  every cover in @group {
    cover == @leaving
      or (window_at(windows, cover).first <= window_at(windows, arriving).last
        and window_at(windows, arriving).first <= window_at(windows, cover).last)
  }
}

proof fn day_is_kept(draft: Draft, changed: [Size], other: [Size], windows: [Window]) {
  require has_a_day(draft.group, windows), has_a_day(other, windows), draft.suits_arrival(windows)
  require if draft.arriving is some(cover) { other.has(cover) }
  require every cover in changed {
    draft.arriving == cover or (draft.group.has(cover) and draft.leaving != cover)
  }

  claim has_a_day(changed, windows)
}

spec fn has_no_repeats(group: [Size]) -> Bool {
  every cover in group { times_in(group, cover) == 1 }
}

proof fn none_is_repeated(groups: [List<Size>], at: Int, count: Int, positions: Int) {
  require divides(groups, count, positions), 0 <= at < groups.size
  claim has_no_repeats(groups[at])

  prove every cover in groups[at] { times_in(groups[at], cover) == 1 } by {
    counted_once(groups, at, cover, count, positions)
  }
}

proof fn counted_once(groups: [List<Size>], at: Int, cover: Int, count: Int, positions: Int) {
  require divides(groups, count, positions), 0 <= at < groups.size, 0 <= cover < count
  claim times_in(groups[at], cover) <= 1

  prove groups.sum(group => times_in(group, cover)) == 1
  prove times_in(groups[at], cover) <= groups.sum(group => times_in(group, cover))
}
