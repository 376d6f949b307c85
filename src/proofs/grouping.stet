// Why each search's routes are groupings.
part of grouping

spec fn bit(set: Int, i: Int) -> Int {
  if 0 <= i < most_for_exact_search { (set >> i) & 1 } else { 0 }
}

spec fn set_members(set: Int) -> List<Int> {
  range_list(0, most_for_exact_search).filter(cover => bit(set, cover) == 1)
}

// The step is one run, of covers that had none.
spec fn adds_set(step: Step, needs: [Int], positions: Int, setup_sheets: Int) -> Bool {
  group = set_members(step.to - step.from)
  needs.size <= most_for_exact_search
    and step.from < step.to < 1 << needs.size
    and step.from & step.to == step.from
    and group.size <= positions
    and step.sheets == length_of(group, needs, positions) + setup_sheets
}

proof fn member_count(set: Int, below: Int, i: Int) {
  require 0 <= below <= most_for_exact_search
  decreases below
  claim range_list(0, below).filter(cover => bit(set, cover) == 1).count_of(i)
    == if i < below { bit(set, i) } else { 0 }

  if below > 0 { member_count(set, below - 1, i) }
}

proof fn added_set(step: Step, needs: [Int], positions: Int, setup_sheets: Int) {
  spec group = set_members(step.to - step.from)

  require adds_set(step, needs, positions, setup_sheets)

  claim is_group(group, needs.size, positions)
  claim every i in 0..needs.size { times_in(group, i) == bit(step.to, i) - bit(step.from, i) }

  set = step.to - step.from
  prove 0 < set < 1 << needs.size
    and set < 1 << most_for_exact_search
    and step.to < 1 << most_for_exact_search
  prove every i in 0..most_for_exact_search { bit(set, i) == bit(step.to, i) - bit(step.from, i) }
  prove every i in 0..most_for_exact_search { bit(set, i) == 0 or i < needs.size }
  prove every i in 0..most_for_exact_search { set_members(set).count_of(i) == bit(set, i) } by {
    member_count(set, most_for_exact_search, i)
  }
}

proof fn sets_divide(
  found: Grouping,
  steps: [Step],
  needs: [Int],
  positions: Int,
  setup_sheets: Int,
) {
  require needs.size <= most_for_exact_search
  require tradeoffs.leads(steps, 0, (1 << needs.size) - 1)
  require every step in steps { adds_set(step, needs, positions, setup_sheets) }
  require found.groups == steps.map(step => set_members(step.to - step.from))
  require found.sheets == steps.sum(step => step.sheets)
  claim found.is_sound(needs, positions, setup_sheets)

  prove every step in steps {
    is_group(set_members(step.to - step.from), needs.size, positions) and every i in 0..needs.size {
      set_members(step.to - step.from).count_of(i) == bit(step.to, i) - bit(step.from, i)
    }
  } by {
    added_set(step, needs, positions, setup_sheets)
  }

  prove every i in 0..needs.size { found.groups.sum(group => times_in(group, i)) == 1 } by {
    tradeoffs.changes_add_up(
      steps,
      (1 << needs.size) - 1,
      set => bit(set, i),
      found.groups,
      group => times_in(group, i),
    )
    prove bit(0, i) == 0 and bit((1 << needs.size) - 1, i) == 1
  }
}

// The step is one run, of the next covers in size.
spec fn adds_neighbors(step: Step, needs: [Int], positions: Int, setup_sheets: Int) -> Bool {
  step.from < step.to <= needs.size
    and step.to - step.from <= positions
    and step.sheets == layout.least_length(needs[step.from..step.to], positions) + setup_sheets
}

proof fn range_count(from: Int, to: Int, i: Int) {
  require from <= to
  claim range_list(from, to).count_of(i) == Int(i < to) - Int(i < from)
}

proof fn neighbors_divide(
  found: Grouping,
  steps: [Step],
  needs: [Int],
  positions: Int,
  setup_sheets: Int,
) {
  require tradeoffs.leads(steps, 0, needs.size)
  require every step in steps { adds_neighbors(step, needs, positions, setup_sheets) }
  require found.groups == steps.map(step => range_list(step.from, step.to))
  require found.sheets == steps.sum(step => step.sheets)
  claim found.is_sound(needs, positions, setup_sheets)

  prove every step in steps {
    range_list(step.from, step.to).map(i => needs.get(i) else 0) == needs[step.from..step.to]
  }

  prove every i in 0..needs.size { found.groups.sum(group => times_in(group, i)) == 1 } by {
    prove every step in steps {
      range_list(step.from, step.to).count_of(i) == Int(i < step.to) - Int(i < step.from)
    } by {
      range_count(step.from, step.to, i)
    }

    tradeoffs.changes_add_up(
      steps,
      needs.size,
      placed => Int(i < placed),
      found.groups,
      group => times_in(group, i),
    )
  }
}

// Adding up something about each cover, group by group, counts each cover once.
pub proof fn sum_by_group(groups: [List<Size>], count: Size, positions: Int, f: fn(Size) -> Int) {
  require divides(groups, count, positions)
  claim groups.sum(group => group.sum(f)) == List.filled_by(count, i => Size(i)).sum(f)

  everyone: List<Size> = List.filled_by(count, i => Size(i))
  prove everyone == range_list(0, count)
  prove every cover: Size {
    groups.sum(group => group.count_of(cover)) == everyone.count_of(cover)
  } by {
    range_count(0, count, cover)
    prove groups.sum(group => group.count_of(cover)) == groups.sum(group => times_in(group, cover))
    prove if cover >= count {
      every group in groups { times_in(group, cover) == 0 }
    }
  }

  counting.sum_by_parts(groups, everyone, f)
}

// No grouping takes more sheets than a run for each cover, at one position each.
pub proof fn no_longer_than_apart(
  found: Grouping,
  needs: [Positive],
  positions: Int,
  setup_sheets: Count,
) {
  require found.is_sound(needs, positions, setup_sheets), needs.size <= 1 << 48
  claim found.sheets <= needs.sum(need => need + setup_sheets)

  prove every group in found.groups {
    length_of(group, needs, positions) + setup_sheets
      <= group.sum(i => (needs.get(i) else 0) + setup_sheets)
  }

  sum_by_group(found.groups, needs.size, positions, i => (needs.get(i) else 0) + setup_sheets)
}

// A search may pass over some states. Those that it goes on from are the multiples of its stride.
spec fn enters(step: Step, state: Int, stride: Positive) -> Bool {
  step.from < state and step.to == state and step.from % stride == 0
}

spec fn is_entered(steps: [Step], state: Int, stride: Positive) -> Bool {
  state == 0 or any step in steps { enters(step, state, stride) }
}

spec fn enters_each_before(steps: [Step], end: Int, stride: Positive) -> Bool {
  every state in 1..end { state % stride != 0 or is_entered(steps, state, stride) }
}

spec fn sheets_to(steps: [Step], state: Int, stride: Positive) -> Int {
  decreases max(state, 0)

  last = steps.first_where(step => enters(step, state, stride)) else return 0
  sheets_to(steps, last.from, stride) + last.sheets
}

proof fn some_route_exists(search: Tradeoffs, state: Int, stride: Positive) {
  require 0 <= state, enters_each_before(search.offered, state, stride)
  require is_entered(search.offered, state, stride)
  decreases state
  claim search.reaches(state, sheets_to(search.offered, state, stride))

  if search.offered.first_where(step => enters(step, state, stride)) is some(last) {
    some_route_exists(search, last.from, stride)
  }
}

// So the first subset that the exact search tries always fits on a sheet.
proof fn lowest_cover_is_alone(placed: Int) {
  require 0 < placed < 1 << most_for_exact_search
  claim set_members(placed - (placed & (placed - 1))).size <= 1

  lowest = placed - (placed & (placed - 1))
  prove every j in 0..most_for_exact_search {
    every i in 0..j { bit(lowest, i) == 0 or bit(lowest, j) == 0 }
  }
}
