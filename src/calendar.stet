// The days on which a cover may be printed.
import time { Date, DayNumber, epoch_day }
import ./orders { Job, Setup }
import ./proofs/counting { shares_out }

// The rule, for claims to use. It's stated apart from `Window`, so that a slip there can't change
// it.
pub spec fn may_print_on(job: Job, day: Date, setup: Setup) -> Bool {
  day <= job.deadline
    and (if job.ready is some(ready) { ready <= day } else { true })
    and if setup.days_early is some(most) {
      epoch_day(job.deadline) - epoch_day(day) <= most
    } else {
      true
    }
}

// Some day suits them all, as `shared_day_suits_all` shows.
pub spec fn share_a_day(jobs: [Job], setup: Setup) -> Bool {
  opaque

  every a in jobs {
    every b in jobs { Window.of(a, setup).first <= Window.of(b, setup).last }
  }
}

pub proof fn shared_day_suits_all(jobs: [Job], setup: Setup) {
  require jobs.size > 0
  claim share_a_day(jobs, setup) == any day: Date {
    every job in jobs { may_print_on(job, day, setup) }
  }

  if jobs.min_by(job => job.deadline) is some(soonest) {
    prove if share_a_day(jobs, setup) {
      every job in jobs { may_print_on(job, soonest.deadline, setup) }
    }
  }
}

// The day numbers from `first` to `last`, both included. It's empty if `first` is the later.
pub data Window { first: DayNumber, last: DayNumber }

// From 0000-01-01 to 9999-12-31, which is all that a Date can hold.
pub const any_day: Window = Window { first: -719_528, last: 2_932_896 }

pub fn Window.of(job: Job, setup: Setup) -> Window {
  claim every day: Date {
    may_print_on(job, day, setup) == (result.first <= epoch_day(day) <= result.last)
  }

  claim result.is_empty() == job.is_late()

  last = job.deadline.day_number()
  var first = any_day.first
  if job.ready is some(ready) { first = ready.day_number() }
  if setup.days_early is some(most) { first = max(first, last - most) }
  Window { first, last }
}

pub fn Window.is_empty(self) -> Bool { @first > @last }

// The days that are in both.
pub fn Window.overlap(self, other: Window) -> Window {
  Window { first: max(@first, other.first), last: min(@last, other.last) }
}

// None if nothing limits how early the job may be printed.
pub fn first_day(job: Job, setup: Setup) -> Date? {
  if job.ready is none and setup.days_early is none { return none }
  Date.from_day_number(Window.of(job, setup).first)
}

// The days that suit all these jobs.
pub fn common_days(jobs: [Job], setup: Setup) -> Window {
  claim every job in jobs {
    Window.of(job, setup).first <= result.first and result.last <= Window.of(job, setup).last
  }

  claim result.first == any_day.first
    or any job in jobs { Window.of(job, setup).first == result.first }
  claim result.last == any_day.last or any job in jobs { Window.of(job, setup).last == result.last }

  var common = any_day
  for job in jobs { common = common.overlap(Window.of(job, setup)) }
  common
}

pub fn one_day_suits(jobs: [Job], setup: Setup) -> Bool {
  claim result == share_a_day(jobs, setup)

  not common_days(jobs, setup).is_empty()
}

// Takes the earliest deadline, with every job that may be printed that day, and repeats with the
// rest. Those jobs are the next ones in order of first day, for as long as a day suits them all.
pub fn cut_by_day(jobs: [Job], setup: Setup) -> List<List<Job>> {
  proved require every job in jobs { not job.is_late() }
  claim shares_out(result, jobs) and every day in result { share_a_day(day, setup) }

  by_first_day = jobs.sorted_by(job => Window.of(job, setup).first)
  var days = List<List<Job>>(), common = any_day
  for i, job in by_first_day {
    invariant shares_out(days, by_first_day[..i]) and every day in days { share_a_day(day, setup) }
    invariant if days.last() is some(day) {
      every other in day {
        Window.of(other, setup).first <= common.first
          and common.last <= Window.of(other, setup).last
      }
    }

    window = Window.of(job, setup)
    common = common.overlap(window)
    if days.is_empty() or common.is_empty() {
      days.push([job])
      common = window
    } else {
      days[days.size - 1].push(job)
    }
  }

  days
}
