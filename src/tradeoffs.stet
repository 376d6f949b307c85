// More runs take more setups, but may take less paper. This table keeps both in view while a search
// builds up its answer: for each state of the search and each number of runs, it holds the way
// there that takes the fewest sheets. What a state means is up to the search, which starts at 0.
import ./impossible { impossible }

pub data Step { from: Size, to: Size, runs: Size, sheets: Int }
pub data Route { runs: Size, sheets: Int, steps: List<Step> }

// `from` and `runs` describe the last step, and `sheets` is for the whole way.
data Way { sheets: Int, from: Size, runs: Size, step: ProofOnly<Step> }

// `best[state][runs]` is none if that many runs can't reach the state.
pub type Tradeoffs { best: List<List<Way?>>, pub readonly offered: ProofOnly<List<Step>> }
  claim @best.size > 0 and @best[0].size == 1 and @best[0][0] is some(start) and start.sheets == 0

  // Each way extends another by a step that was offered.
  claim every state in 1..@best.size {
    every runs in 0..@best[state].size {
      if @best[state][runs] is some(way) {
        @offered.has(way.step) and way.step.to == state and is_backed(@best, way, runs)
      }
    }
  }

  // No step that was offered leads to a better way than the one that's kept.
  claim every step in @offered {
    step.from < step.to < @best.size and is_extended(@best[step.from], @best[step.to], step)
  }

spec fn is_extended(before: [Way?], after: [Way?], step: Step) -> Bool {
  every runs in 0..before.size {
    if before[runs] is some(way) { is_within(after, runs + step.runs, way.sheets + step.sheets) }
  }
}

spec fn is_within(ways: [Way?], runs: Int, sheets: Int) -> Bool {
  0 <= runs < ways.size and ways[runs] is some(way) and way.sheets <= sheets
}

spec fn way_to(best: [List<Way?>], state: Int, runs: Int) -> Way? {
  if 0 <= state < best.size and 0 <= runs < best[state].size { best[state][runs] } else { none }
}

spec fn is_backed(best: [List<Way?>], way: Way, runs: Int) -> Bool {
  way.from == way.step.from
    and way.runs == way.step.runs
    and way.from < way.step.to
    and way_to(best, way.from, runs - way.runs) is some(before)
    and before.sheets + way.step.sheets == way.sheets
}

pub spec fn Tradeoffs.last_state(self) -> Int { @best.size - 1 }

// Some way to the state takes no more than these sheets.
pub spec fn Tradeoffs.reaches(self, state: Int, sheets: Int) -> Bool {
  0 <= state < @best.size
    and any runs in 0..@best[state].size { is_within(@best[state], runs, sheets) }
}

// The last of these routes takes the fewest sheets of any way to the last state.
pub spec fn Tradeoffs.ends_with_fewest(self, routes: [Route]) -> Bool {
  every found in @best[@best.size - 1] {
    if found is some(way) { routes.last() is some(route) and route.sheets <= way.sheets }
  }
}

// Each step starts where the one before it ended.
pub spec fn leads(steps: [Step], from: Int, to: Int) -> Bool {
  if steps.is_empty() { return from == to }

  steps[0].from == from
    and steps[steps.size - 1].to == to
    and every i in 1..steps.size { steps[i].from == steps[i - 1].to }
}

// These steps were offered, and lead all the way.
pub spec fn Tradeoffs.allows(self, steps: [Step]) -> Bool {
  leads(steps, 0, @last_state()) and every step in steps { @offered.has(step) }
}

pub fn Tradeoffs.new(last_state: Size) -> Tradeoffs {
  claim result.last_state() == last_state and result.offered.is_empty()

  var best = List.filled(last_state + 1, List<Way?>())
  stay = Step { from: 0, to: 0, runs: 0, sheets: 0 }
  best[0].push(Way { sheets: 0, from: 0, runs: 0, step: proof_only(stay) })
  Tradeoffs { best, offered: proof_only([]) }
}

// Every step into a state has to be offered before any step out of it.
pub fn Tradeoffs.offer(edit self, step: Step) {
  require step.from < step.to
  proved require every earlier in @offered { earlier.from != step.to }
  claim @offered == old @offered + [step] and @last_state() == (old self).last_state()

  @best.edit_two(step.from, step.to, (before, after) => extend(before, edit after, step))
  @offered = proof_only(@offered + [step])
}

// Takes the step from each way in `before`, and keeps it wherever it saves sheets.
fn extend(before: [Way?], edit after: List<Way?>, step: Step) {
  claim after.size >= old after.size and is_extended(before, after, step)
  claim every runs in 0..old after.size {
    if (old after)[runs] is some(way) { is_within(after, runs, way.sheets) }
  }

  claim every runs in 0..after.size {
    if after[runs] is some(way) {
      (runs < old after.size and identical((old after)[runs], after[runs]))
        or is_extension(before, way, runs, step)
    }
  }

  after.grow_to(before.size + step.runs, none)
  for runs, found in before {
    way = found else continue
    total = way.sheets + step.sheets
    if after[runs + step.runs] is some(known) and known.sheets <= total { continue }
    after[runs + step.runs] = Way {
      sheets: total,
      from: step.from,
      runs: step.runs,
      step: proof_only(step),
    }
  }
}

spec fn is_extension(before: [Way?], way: Way, runs: Int, step: Step) -> Bool {
  way.step == step
    and way.from == step.from
    and way.runs == step.runs
    and 0 <= runs - step.runs < before.size
    and before[runs - step.runs] is some(earlier)
    and earlier.sheets + step.sheets == way.sheets
}

// The routes to the last state that are worth having. Each takes more runs than the one before it,
// and fewer sheets.
pub fn Tradeoffs.routes(self) -> List<Route> {
  claim every route in result {
    @allows(route.steps)
      and route.sheets == route.steps.sum(step => step.sheets)
      and route.runs == route.steps.sum(step => step.runs)
  }

  claim @ends_with_fewest(result)

  var routes = List<Route>()
  for runs, found in @best[@best.size - 1] {
    way = found else continue
    if routes.last() is some(previous) and previous.sheets <= way.sheets { continue }
    routes.push(Route { runs, sheets: way.sheets, steps: @steps(runs) })
  }

  routes
}

fn Tradeoffs.steps(self, runs: Size) -> List<Step> {
  spec last = way_to(@best, @last_state(), runs)

  proved require last is not none
  claim @allows(result)
  claim last is some(whole) and result.sum(step => step.sheets) == whole.sheets
  claim result.sum(step => step.runs) == runs

  var steps = List<Step>(), state: Size = @best.size - 1, runs_left = runs
  while state > 0 {
    decreases state
    invariant leads(steps.reversed(), state, @last_state())
    invariant every step in steps { @offered.has(step) }
    invariant runs_left + steps.sum(step => step.runs) == runs
    invariant way_to(@best, state, runs_left) is some(here)
      and way_to(@best, @last_state(), runs) is some(whole)
      and here.sheets + steps.sum(step => step.sheets) == whole.sheets

    way = @way(state, runs_left)
    before = @way(way.from, runs_left - way.runs)
    steps.push(Step {
      from: way.from,
      to: state,
      runs: way.runs,
      sheets: way.sheets - before.sheets,
    })

    state = way.from
    runs_left -= way.runs
  }

  steps.reversed()
}

fn Tradeoffs.way(self, state: Int, runs: Int) -> Way {
  proved require way_to(@best, state, runs) is not none

  @best[state][runs] else impossible("a step starts from a state that was reached")
}

// If each step changes some measure of the state by its part's amount, the amounts add up to the
// whole change.
pub proof fn changes_add_up<T: Exact>(
  steps: [Step],
  to: Int,
  measure: fn(Int) -> Int,
  parts: [T],
  amount: fn(T) -> Int,
) {
  require leads(steps, 0, to), parts.size == steps.size
  require every k in 0..steps.size {
    amount(parts[k]) == measure(steps[k].to) - measure(steps[k].from)
  }

  claim parts.sum(amount) == measure(to) - measure(0)

  if steps.last() is some(last) {
    changes_add_up(steps[..steps.size - 1], last.from, measure, parts[..parts.size - 1], amount)
  }
}

test "the best route for each number of runs is kept, if the extra runs save paper" {
  var tradeoffs = Tradeoffs.new(2)
  first = Step { from: 0, to: 1, runs: 1, sheets: 30 }
  second = Step { from: 1, to: 2, runs: 1, sheets: 40 }
  direct = Step { from: 0, to: 2, runs: 1, sheets: 100 }
  tradeoffs.offer(first)
  tradeoffs.offer(direct)
  tradeoffs.offer(Step { ..direct, runs: 2, sheets: 80 })
  tradeoffs.offer(second)
  tradeoffs.offer(Step { ..second, runs: 2 })

  expect tradeoffs.routes() == [
    Route { runs: 1, sheets: 100, steps: [direct] },
    Route { runs: 2, sheets: 70, steps: [first, second] },
  ]
}
