// Finds ways to divide compatible covers into runs. It counts sheets, and knows nothing of prices.
import ./layout
import ./orders { Count, Positive }
import ./tradeoffs { Step, Tradeoffs }

// Trying every grouping takes three times as long for each cover that's added. For this many, it
// takes a few milliseconds.
pub const most_for_exact_search = 12

// Each group is one run, and holds indexes into the list of needs.
pub data Grouping { groups: List<List<Size>>, sheets: Int }

// The groupings that are worth having. Each takes more runs than the one before it, and fewer
// sheets. The needs have to be in rising order.
pub fn candidates(needs: [Positive], positions: Positive, setup_sheets: Count) -> List<Grouping> {
  require needs.is_sorted()

  if needs.size <= most_for_exact_search {
    among_all(needs, positions, setup_sheets)
  } else {
    among_neighbors(needs, positions, setup_sheets)
  }
}

// Considers every grouping. A state is the set of covers that have a run, with a bit for each.
fn among_all(needs: [Positive], positions: Positive, setup_sheets: Count) -> List<Grouping> {
  everyone = (1 << needs.size) - 1
  sheets_for: List<Int?> = List.filled_by(everyone + 1, set => {
    group: List<Positive> = members(set).map(i => needs[i])
    if group.size > positions { return none }
    layout.shortest_run(group, positions) + setup_sheets
  })

  var search = Tradeoffs.new(everyone)
  for placed in 1..everyone + 1 {
    invariant every step in search.offered { step.from < placed }

    // The order of runs doesn't matter, so let the last be the one that has the lowest cover. The
    // loop goes through each subset of the others that could have been placed before it.
    others = placed & (placed - 1)
    var earlier = others
    loop {
      invariant 0 <= earlier <= others
      invariant every step in search.offered { step.from < placed }

      if sheets_for[placed - earlier] is some(sheets) {
        search.offer(Step { from: earlier, to: placed, runs: 1, sheets })
      }

      if earlier == 0 { break }
      earlier = (earlier - 1) & others
    }
  }

  search.routes().map(route => Grouping {
    groups: route.steps.map(step => members(step.to - step.from)),
    sheets: route.sheets,
  })
}

fn members(set: Int) -> List<Size> {
  var indexes = List<Size>()
  for i in 0..most_for_exact_search {
    if ((set >> i) & 1) == 1 { indexes.push(i) }
  }

  indexes
}

// Considers only runs of covers that are next to each other in size, which tend to waste little. A
// state is the number of covers, from the smallest up, that have a run.
fn among_neighbors(needs: [Positive], positions: Positive, setup_sheets: Count) -> List<Grouping> {
  var search = Tradeoffs.new(needs.size)
  for to in 1..needs.size + 1 {
    invariant every step in search.offered { step.from < to }

    for from in max(to - positions, 0)..to {
      invariant every step in search.offered { step.from < to }

      sheets = layout.shortest_run(needs[from..to], positions) + setup_sheets
      search.offer(Step { from, to, runs: 1, sheets })
    }
  }

  search.routes().map(route => Grouping {
    groups: route.steps.map(step => List.filled_by(step.to - step.from, i => Size(step.from + i))),
    sheets: route.sheets,
  })
}
