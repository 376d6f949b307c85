// Short ways to write orders in tests, and to read their plans. draws.tests has the random ones.
import time
import ./orders { Count, Job, Order, Paper, Positive, Setup }
import ./planner
import ./plans { Plan }

// This stock would print each job of an ordinary test in a run of its own, at one position.
pub const ample = 1_000_000_000

pub const usual_setup: Setup = Setup { cost: 100, sheets: 50 }

// A paper named "board", at 20 cents a sheet.
pub fn board(positions: Positive = 4, stock: Count = ample) -> Paper {
  Paper { name: "board", positions, stock, price_per_1000: 200 }
}

// A job that's due on the given day of March 2027.
pub fn cover(
  title: Str,
  quantity: Positive,
  day: Int = 1,
  spoilage: Count = 0,
  paper: Str = "board",
  finish: Str = "gloss",
) -> Job {
  deadline = time.Date.of(2027, 3, day) else panic("March has no such day")
  Job { title, paper, finish, quantity, spoilage, deadline }
}

pub fn riding(job: Job) -> Job { Job { ..job, rides_along: true } }

pub fn date(text: Str) -> time.Date { time.Date.parse(text) else panic("{text} isn't a date") }

// The day that's this many after 2027-03-01.
pub fn days_on(days: Int) -> time.Date {
  date("2027-03-01").plus_days(days) else panic("that's a date")
}

// The setup that goes with the paper Silk.
pub const silk_setup: Setup = Setup { cost: 180, sheets: 250 }

pub fn silk(stock: Count) -> Paper {
  Paper { name: "Silk", positions: 8, stock, price_per_1000: 215 }
}

// The covers A, B and so on, on Silk, each due a day after the one before.
pub fn lettered(quantities: [Positive]) -> List<Job> {
  List.filled_by(
    quantities.size,
    i => cover("ABCDEFGHIJKLM"[i..i + 1], quantities[i], i + 1, paper: "Silk"),
  )
}

// This is one cover too many for the exact search. With ample stock of Silk, they take 8,125
// sheets.
pub const thirteen: List<Positive> = [
  1000, 1500, 2000, 2000, 3000, 3000, 3500, 4000, 4000, 7000, 7000, 7500, 9500,
]

pub fn plan_on_silk(jobs: List<Job>, stock: Count) -> Plan {
  planner.plan(Order { setup: silk_setup, papers: [silk(stock)], jobs })
}

// The postponed jobs, as in "M:paper_ran_out".
pub fn waiting(plan: Plan) -> Text {
  plan.postponed.map(one => "{one.job.title}:{one.reason.name}").join(" ")
}

// Each run's titles and their charges, as in "A 197.50, B 143.75".
pub fn charges(plan: Plan) -> List<Text> {
  plan.runs.map(run => run.titles.map(title => "{title.job.title} {title.charge}").join(", "))
}
