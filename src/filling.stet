// Groups covers as you would by hand, where some have few days and others can wait. Each day prints
// the covers that can't wait for the next, and fills its last sheet with others of like size.
import time { DayNumber }
import ./calendar { Window }
import ./cutting
import ./orders { Job, Paper, Positive, Setup }
import ./proofs/counting { shares_out }
import ./sharing { fits_a_sheet, has_one_finish, none_is_late }

// Each group is the jobs of one run.
pub fn fill_sheets(jobs: [Job], paper: Paper, setup: Setup) -> List<List<Job>> {
  proved require has_one_finish(jobs) and none_is_late(jobs)
  claim shares_out(result, jobs) and every group in result { fits_a_sheet(group, paper, setup) }

  arrivals = calendar.cut_by_day(jobs, setup)
  days = arrivals.map(arriving => calendar.common_days(arriving, setup).last)
  var groups = List<List<Job>>(), ready = List<Cover>()
  proof counting.parts_have_no_others(arrivals, jobs)
  for i, arriving in arrivals {
    invariant every group in groups { fits_a_sheet(group, paper, setup) }
    invariant every cover in ready { i < days.size and cover.is_ready(days[i], jobs, setup) }
    invariant every job: Job {
      groups.sum(group => group.count_of(job)) + times_among(ready, job)
        == arrivals[..i].sum(done => done.count_of(job))
    }

    ready.append(arriving.map(job => Cover {
      job,
      need: job.need(),
      window: Window.of(job, setup),
    }))

    prove every cover in ready { cover.is_ready(days[i], jobs, setup) }
    today = take_for_today(edit ready, days.get(i + 1), paper.positions)
    prove every job in today {
      jobs.has(job) and Window.of(job, setup).first <= days[i] <= Window.of(job, setup).last
    }

    groups.append(cutting.cut_by_size(today, paper.positions))
  }

  groups
}

data Cover { job: Job, need: Positive, window: Window }

// It stands for one of these jobs, which may be printed on this day.
spec fn Cover.is_ready(self, day: Int, jobs: [Job], setup: Setup) -> Bool {
  jobs.has(@job) and @window == Window.of(@job, setup) and @window.first <= day <= @window.last
}

spec fn times_among(covers: [Cover], job: Job) -> Int { covers.count(cover => cover.job == job) }

fn Cover.can_wait(self, until: DayNumber?) -> Bool {
  until is some(day) and @window.first <= day <= @window.last
}

// Takes the covers that can't wait, and fills their last sheet with those that are nearest in size
// to the largest. Of two that are as near, it takes the smaller, and then the one that's due first.
fn take_for_today(edit ready: List<Cover>, next_day: DayNumber?, positions: Positive) -> List<Job> {
  claim every cover in ready { (old ready).has(cover) and cover.can_wait(next_day) }
  claim every job in result {
    any cover in old ready { cover.job == job }
  }

  claim every job: Job {
    result.count_of(job) + times_among(ready, job) == times_among(old ready, job)
  }

  var today = ready.filter(cover => not cover.can_wait(next_day)).map(cover => cover.job)
  ready.retain(cover => cover.can_wait(next_day))

  largest = today.map(job => job.need()).max() else return today
  while today.size % positions != 0 {
    decreases ready.size
    invariant every job: Job {
      today.count_of(job) + times_among(ready, job) == times_among(old ready, job)
    }

    nearest = ready.find_min_by(
      cover => ((cover.need - largest).abs(), cover.need, cover.window.last)
    ) else break
    today.push(ready.swap_remove(nearest).job)
  }

  today
}
