// The days on which a cover may be printed.
import time { Date, DayNumber }
import ./orders { Job, Setup }

// The day numbers from `first` to `last`, both included. It's empty if `first` is the later.
pub data Window { first: DayNumber, last: DayNumber }

// From 0000-01-01 to 9999-12-31, which is all that a Date can hold.
pub const any_day: Window = Window { first: -719_528, last: 2_932_896 }

pub fn Window.of(job: Job, setup: Setup) -> Window {
  last = job.deadline.day_number()
  var first = any_day.first
  if job.ready is some(ready) { first = ready.day_number() }
  if setup.days_early is some(most) { first = max(first, last - most) }
  Window { first, last }
}

pub fn Window.is_empty(self) -> Bool { @first > @last }

// The days that are in both.
pub fn Window.overlap(self, other: Window) -> Window {
  Window { first: max(@first, other.first), last: min(@last, other.last) }
}

// None if nothing limits how early the job may be printed.
pub fn first_day(job: Job, setup: Setup) -> Date? {
  if job.ready is none and setup.days_early is none { return none }
  Date.from_day_number(Window.of(job, setup).first)
}

// The days that suit all these jobs.
pub fn common_days(jobs: [Job], setup: Setup) -> Window {
  var common = any_day
  for job in jobs { common = common.overlap(Window.of(job, setup)) }
  common
}

pub fn one_day_suits(jobs: [Job], setup: Setup) -> Bool { not common_days(jobs, setup).is_empty() }

// Takes the earliest deadline, with every job that may be printed that day, and repeats with the
// rest. Those jobs are the next ones in order of first day, for as long as a day suits them all.
pub fn cut_by_day(jobs: [Job], setup: Setup) -> List<List<Job>> {
  var days = List<List<Job>>(), common = any_day
  for job in take jobs.sorted_by(job => Window.of(job, setup).first) {
    window = Window.of(job, setup)
    common = common.overlap(window)
    if days.is_empty() or common.is_empty() {
      days.push([job])
      common = window
    } else {
      days[days.size - 1].push(job)
    }
  }

  days
}
