// The days on which a cover may be printed.
import time { Date }
import ./orders { Job, Setup }

// The number of the earliest day that a Date can hold, 0000-01-01.
const earliest_day = -719_528

// The day numbers from `first` to `last`, both included.
pub data Window { first: time.DayNumber, last: time.DayNumber }

pub fn Window.of(job: Job, setup: Setup) -> Window {
  last = job.deadline.day_number()
  var first: time.DayNumber = earliest_day
  if job.ready is some(ready) { first = ready.day_number() }
  if setup.days_early is some(most) { first = max(first, last - most) }
  Window { first, last }
}

// None if nothing limits how early the job may be printed.
pub fn first_day(job: Job, setup: Setup) -> Date? {
  if job.ready is none and setup.days_early is none { return none }
  Date.from_day_number(Window.of(job, setup).first)
}
