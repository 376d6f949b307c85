// Short ways to write orders in tests.
import time
import ./orders { Count, Job, Paper, Positive, Setup }

pub const usual_setup: Setup = Setup { cost: 100, sheets: 50 }

// A paper named "board", at 20 cents a sheet.
pub fn board(positions: Positive = 4, stock: Count = 1_000_000) -> Paper {
  Paper { name: "board", positions, stock, price_per_1000: 200 }
}

// A job that's due on the given day of March 2027.
pub fn cover(
  title: Str,
  quantity: Positive,
  day: Int = 1,
  spoilage: Count = 0,
  paper: Str = "board",
  finish: Str = "gloss",
) -> Job {
  deadline = time.Date.of(2027, 3, day) else panic("March has no such day")
  Job { title, paper, finish, quantity, spoilage, deadline }
}

pub fn riding(job: Job) -> Job { Job { ..job, rides_along: true } }

pub fn date(text: Str) -> time.Date { time.Date.parse(text) else panic("{text} isn't a date") }
