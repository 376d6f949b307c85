// Finds ways to divide compatible covers into runs. It counts sheets, and knows nothing of prices.
part proofs/grouping

import ./calendar { Window }
import ./layout
import ./orders { Count, Positive }
import ./proofs/counting
import ./tradeoffs { Step, Tradeoffs }

// Trying every grouping takes three times as long for each cover that's added. For this many, it
// takes a few milliseconds.
pub const most_for_exact_search = 12

// Each group is one run, and holds indexes into the list of needs.
pub data Grouping { groups: List<List<Size>>, sheets: Int }

// Each of this many covers is in exactly one group, and no group is empty or too large for a sheet.
pub spec fn divides(groups: [List<Size>], count: Int, positions: Int) -> Bool {
  (every group in groups { is_group(group, count, positions) })
    and every i in 0..count { groups.sum(group => times_in(group, i)) == 1 }
}

pub spec fn times_in(group: [Int], cover: Int) -> Int { group.count_of(cover) }

pub spec fn is_group(group: [Int], count: Int, positions: Int) -> Bool {
  1 <= group.size <= positions and every i in group { 0 <= i < count }
}

// Some day is in the window of each of these covers.
pub spec fn has_a_day(group: [Int], windows: [Window]) -> Bool {
  opaque

  every i in group {
    every j in group { window_at(windows, i).first <= window_at(windows, j).last }
  }
}

pub spec fn window_at(windows: [Window], cover: Int) -> Window {
  windows.get(cover) else calendar.any_day
}

pub spec fn have_days(groups: [List<Size>], windows: [Window]) -> Bool {
  every group in groups { has_a_day(group, windows) }
}

// Each cover has a day. If there are too many for the exact search, one day suits them all.
pub spec fn can_be_searched(windows: [Window]) -> Bool {
  every a in windows {
    a.first <= a.last
      and every b in windows { windows.size <= most_for_exact_search or a.first <= b.last }
  }
}

pub spec fn length_of(group: [Int], needs: [Int], positions: Int) -> Int {
  layout.least_length(group.map(i => needs.get(i) else 0), positions)
}

// It places every cover, and counts its sheets correctly.
pub spec fn Grouping.is_sound(self, needs: [Int], positions: Int, setup_sheets: Int) -> Bool {
  opaque

  divides(@groups, needs.size, positions)
    and @sheets == @groups.sum(group => length_of(group, needs, positions) + setup_sheets)
}

// The groupings that are worth having. Each takes more runs than the one before it, and fewer
// sheets. The needs have to be in rising order, and each has its window.
pub fn candidates(
  needs: [Positive],
  windows: [Window],
  positions: Positive,
  setup_sheets: Count,
) -> List<Grouping> {
  require needs.is_sorted()
  proved require windows.size == needs.size and can_be_searched(windows)
  claim every found in result { have_days(found.groups, windows) }
  claim every found in result { found.is_sound(needs, positions, setup_sheets) }
  claim result.size > 0

  if needs.size <= most_for_exact_search {
    among_all(needs, windows, positions, setup_sheets)
  } else {
    among_neighbors(needs, positions, setup_sheets)
  }
}

// Considers every grouping. A state is the set of covers that have a run, with a bit for each.
fn among_all(
  needs: [Positive],
  windows: [Window],
  positions: Positive,
  setup_sheets: Count,
) -> List<Grouping> {
  require needs.size <= most_for_exact_search
  proved require every window in windows { window.first <= window.last }
  claim every found in result { have_days(found.groups, windows) }
  claim every found in result { found.is_sound(needs, positions, setup_sheets) }
  claim result.size > 0

  everyone = (1 << needs.size) - 1
  sheets_for: List<Int?> = List.filled_by(
    everyone + 1,
    set => sheets_for_set(set, needs, windows, positions, setup_sheets),
  )

  var search = Tradeoffs.new(everyone)
  for placed in 1..everyone + 1 {
    invariant every step in search.offered {
      step.from < placed and adds_set(step, needs, positions, setup_sheets)
    }

    invariant every step in search.offered { has_a_day(set_members(step.to - step.from), windows) }
    invariant enters_each_before(search.offered, placed, 2)

    // The last state is the only odd one that's entered.
    invariant placed <= everyone or is_entered(search.offered, everyone, 2)

    // The order of runs doesn't matter, so let the last be the one that has the lowest cover. Then
    // cover 0 is only placed by the very last run.
    if placed % 2 == 1 and placed != everyone { continue }

    // This goes through each subset of the others that could have been placed before that run.
    others = placed & (placed - 1)
    var earlier = others
    loop {
      invariant 0 <= earlier <= others and earlier & others == earlier
      invariant earlier == others or is_entered(search.offered, placed, 2)

      proof lowest_cover_is_alone(placed)
      if sheets_for[placed - earlier] is some(sheets) {
        step = Step { from: earlier, to: placed, runs: 1, sheets }
        prove earlier & placed == earlier
        search.offer(step)
      }

      if earlier == 0 { break }
      earlier = (earlier - 1) & others
    }
  }

  proof some_route_exists(search, search.last_state(), 2)
  var found = List<Grouping>()
  for route in search.routes() {
    groups = route.steps.map(step => members(step.to - step.from))
    grouping = Grouping { groups, sheets: route.sheets }
    proof sets_divide(grouping, route.steps, needs, positions, setup_sheets)
    found.push(grouping)
  }

  found
}

// None if the set has too many covers for a sheet, or no day suits them.
fn sheets_for_set(
  set: Int,
  needs: [Positive],
  windows: [Window],
  positions: Positive,
  setup_sheets: Count,
) -> Int? {
  claim (result is not none)
    == (set_members(set).size <= positions and has_a_day(set_members(set), windows))
  claim if result is some(sheets) {
    sheets == length_of(set_members(set), needs, positions) + setup_sheets
  }

  group = members(set)
  if group.size > positions or common_days(group, windows).is_empty() { return none }
  length(group, needs, positions) + setup_sheets
}

fn members(set: Int) -> List<Size> {
  claim result == set_members(set)

  var indexes = List<Size>()
  for i in 0..most_for_exact_search {
    if ((set >> i) & 1) == 1 { indexes.push(i) }
  }

  indexes
}

// The days on which a run of these covers could be printed.
pub fn common_days(group: [Size], windows: [Window]) -> Window {
  claim result.is_empty() == not has_a_day(group, windows)

  var common = calendar.any_day
  for at, cover in group {
    invariant every i in group[..at] {
      window_at(windows, i).first <= common.first and common.last <= window_at(windows, i).last
    }

    invariant common.first == calendar.any_day.first
      or any i in group[..at] { window_at(windows, i).first == common.first }
    invariant common.last == calendar.any_day.last
      or any i in group[..at] { window_at(windows, i).last == common.last }

    common = common.overlap(windows[cover])
  }

  common
}

// The impressions of a run of these covers.
pub fn length(group: [Size], needs: [Positive], positions: Positive) -> Int {
  claim result == length_of(group, needs, positions)

  chosen: List<Positive> = group.map(i => needs[i])
  layout.shortest_run(chosen, positions)
}

// Considers only runs of covers that are next to each other in size, which tend to waste little. A
// state is the number of covers, from the smallest up, that have a run.
fn among_neighbors(needs: [Positive], positions: Positive, setup_sheets: Count) -> List<Grouping> {
  claim every found in result { found.is_sound(needs, positions, setup_sheets) }
  claim result.size > 0

  var search = Tradeoffs.new(needs.size)
  for to in 1..needs.size + 1 {
    invariant search.last_state() == needs.size
    invariant every step in search.offered {
      step.from < to and adds_neighbors(step, needs, positions, setup_sheets)
    }

    invariant enters_each_before(search.offered, to, 1)

    for from in max(to - positions, 0)..to {
      invariant enters_each_before(
        search.offered,
        if from == max(to - positions, 0) { to } else { to + 1 },
        1,
      )
      invariant search.last_state() == needs.size
      invariant every step in search.offered {
        step.from < to and adds_neighbors(step, needs, positions, setup_sheets)
      }

      sheets = layout.shortest_run(needs[from..to], positions) + setup_sheets
      search.offer(Step { from, to, runs: 1, sheets })
    }
  }

  proof some_route_exists(search, search.last_state(), 1)
  var found = List<Grouping>()
  for k, route in search.routes() {
    invariant found.size == k

    groups = route.steps.map(step => List.filled_by(step.to - step.from, i => Size(step.from + i)))
    grouping = Grouping { groups, sheets: route.sheets }
    proof neighbors_divide(grouping, route.steps, needs, positions, setup_sheets)
    found.push(grouping)
  }

  found
}
