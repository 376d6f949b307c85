// Plans seasons of new titles, which have a few days each, and reprints, which can print on any.
import random
import ./orders { Job, Money, Positive }
import ./samples { ample, cover, days_on, plan_on_silk, silk, waiting }

// The first ten are new titles, due weekly and ready three days before. The rest are reprints, due
// with the last of those.
fn season(quantities: [Positive]) -> List<Job> {
  List.filled_by(quantities.size, i => Job {
    ..cover("{i}", quantities[i], paper: "Silk"),
    ready: if i < 10 { days_on(7 * i - 3) } else { none },
    deadline: days_on(7 * min(i, 9)),
  })
}

test "each new title shares its sheet with seven reprints" {
  stock = each(ample, 12_500)
  plan = plan_on_silk(season(List.filled(80, 1000)), stock)
  expect waiting(plan) == ""
  expect (plan.runs.size, plan.sheets_used(silk(stock)), plan.cost()) == (10, 12_500, 4487.50)
  expect plan_on_silk(season(List.filled(80, 250)), stock).cost() == 2875
}

test "each new title shares its sheet with reprints of its own size" {
  plan = plan_on_silk(season(List.filled_by(80, i => 300 + 100 * (i % 10))), ample)
  expect waiting(plan) == "" and plan.cost() <= 4100
}

// Gives each new title in turn the seven remaining reprints that are nearest in size, taking the
// smaller on a tie. Each cover has one position, so a run is as long as its largest.
fn cost_by_hand(new_titles: [Job], take reprints: List<Job>) -> Money {
  var cents = 0
  for title in new_titles {
    reprints.sort_by(job => ((job.quantity - title.quantity).abs(), job.quantity))
    sheet = reprints[..7] + [title]
    length = sheet.map(job => job.quantity).max() else panic("the sheet is full")
    cents += 18_000 + ((length + 250) * 21_500).ceil_div(1000)
    reprints.remove_range(0, 7)
  }

  Money.units(cents)
}

test "no season costs more than by hand" (seed: u32) {
  set_time_limit(120s)
  var rng = random.new(seed)
  (least, most) = each((200, 1500), (500, 3000), (500, 10_000))
  step = [1, 100][rng.below(2)]
  var jobs = season(List.filled_by(80, _ => least + step * rng.below((most - least) / step + 1)))
  limit = cost_by_hand(jobs[..10], jobs[10..])

  rng.shuffle(edit jobs)
  plan = plan_on_silk(jobs, ample)
  expect waiting(plan) == "" and plan.cost() <= limit
}

// Nothing is wasted here if every sheet is full, so the best plan is known, whatever the dates.
test "equal covers fill every sheet, if reprints can make up each day's number" (seed: u32) {
  set_time_limit(120s)
  var rng = random.new(seed), jobs = List<Job>()
  weeks = 2 + rng.below(12)
  for week in 0..weeks {
    (new_titles, due) = (1 + rng.below(12), days_on(7 * week))
    for i in 0..new_titles.round_up(8) {
      job = cover("{jobs.size}", 1000, paper: "Silk")
      jobs.push(
        if i < new_titles {
          Job { ..job, ready: days_on(7 * week - rng.below(7)), deadline: due }
        } else {
          Job { ..job, deadline: days_on(7 * (week + rng.below(weeks))) }
        }
      )
    }
  }

  rng.shuffle(edit jobs)
  expect plan_on_silk(jobs, ample).cost().units == jobs.size / 8 * 44_875
}
