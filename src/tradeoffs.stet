// More runs take more setups, but may take less paper. This table keeps both in view while a search
// builds up its answer: for each state of the search and each number of runs, it holds the way
// there that takes the fewest sheets. What a state means is up to the search, which starts at 0.

// `from` and `runs` describe the last step, and `sheets` is for the whole way.
data Way { sheets: Int, from: Size, runs: Size }

pub data Step { from: Size, to: Size, runs: Size }
pub data Route { runs: Size, sheets: Int, steps: List<Step> }

// `best[state][runs]` is none if that many runs can't reach the state.
pub type Tradeoffs { best: List<List<Way?>> }

pub fn Tradeoffs.new(last_state: Size) -> Tradeoffs {
  var best = List.filled(last_state + 1, List<Way?>())
  best[0].push(Way { sheets: 0, from: 0, runs: 0 })
  Tradeoffs { best }
}

// Offers a step that takes these sheets. Every step into `step.from` has to be offered first.
pub fn Tradeoffs.offer(edit self, step: Step, sheets: Int) {
  require step.from < step.to

  @best.edit_two(step.from, step.to, (before, after) => {
    after.grow_to(before.size + step.runs, none)
    for runs, found in before {
      way = found else continue
      total = way.sheets + sheets
      if after[runs + step.runs] is some(known) and known.sheets <= total { continue }
      after[runs + step.runs] = Way { sheets: total, from: step.from, runs: step.runs }
    }
  })
}

// The routes to the last state that are worth having. Each takes more runs than the one before it,
// and fewer sheets.
pub fn Tradeoffs.routes(self) -> List<Route> {
  var routes = List<Route>()
  for runs, found in @best[@best.size - 1] {
    way = found else continue
    if routes.last() is some(previous) and previous.sheets <= way.sheets { continue }
    routes.push(Route { runs, sheets: way.sheets, steps: @steps(runs) })
  }

  routes
}

fn Tradeoffs.steps(self, runs: Size) -> List<Step> {
  var steps = List<Step>(), state: Size = @best.size - 1, runs_left = runs
  while state > 0 {
    way = @best[state][runs_left] else panic("a step starts from a state that was reached")
    steps.push(Step { from: way.from, to: state, runs: way.runs })
    state = way.from
    runs_left -= way.runs
  }

  steps.reversed()
}

test "it keeps the best route for each number of runs, if the extra runs save paper" {
  var tradeoffs = Tradeoffs.new(2)
  first = Step { from: 0, to: 1, runs: 1 }
  second = Step { from: 1, to: 2, runs: 1 }
  direct = Step { from: 0, to: 2, runs: 1 }
  tradeoffs.offer(first, 30)
  tradeoffs.offer(direct, 100)
  tradeoffs.offer(Step { ..direct, runs: 2 }, 80)
  tradeoffs.offer(second, 40)
  tradeoffs.offer(Step { ..second, runs: 2 }, 40)

  expect tradeoffs.routes() == [
    Route { runs: 1, sheets: 100, steps: [direct] },
    Route { runs: 2, sheets: 70, steps: [first, second] },
  ]
}
