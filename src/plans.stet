// What the planner returns.
import ./orders { Job, Money, Paper }
import ./promises
import ./runs { Run }

pub type Reason =
  | exceeds_stock  // The whole stock wouldn't be enough for it.
  | paper_ran_out  // The paper ran out at this job, or at a more urgent one.
  | artwork_late   // It's ready after its deadline, whatever the stock.

pub data Postponed { job: Job, reason: Reason, sheets_alone: Int, cost_alone: Money }

// Both lists have the earliest deadline first.
pub data Plan { runs: List<Run>, postponed: List<Postponed> }

pub fn Plan.cost(self) -> Money {
  claim result.units == promises.total_cents(@runs)

  @runs.sum(run => run.cost)
}

// What the accepted jobs would have cost with a run each.
pub fn Plan.cost_alone(self) -> Money {
  claim result >= @cost()

  @runs.sum(run => run.titles.sum(title => title.cost_alone))
}

pub fn Plan.sheets_used(self, paper: Paper) -> Int {
  claim result == promises.total_sheets(promises.runs_on(@runs, paper))

  @runs.sum(run => if run.paper.name == paper.name { run.sheets } else { 0 })
}
