// Plans orders whose covers have first days.
import random
import ./draws { drawn_jobs }
import ./json_report
import ./model { may_print }
import ./orders { Count, DaysEarly, Job, Money, Order, Positive, Setup }
import ./planner
import ./plans { Plan }
import ./report
import ./runs { Run }
import ./samples {
  ample, charges, cover, date, days_on, lettered, plan_on_silk, silk, silk_setup, thirteen, waiting,
}

// A cover on Silk, whose dates are months and days in 2027.
fn dated(title: Str, quantity: Positive, ready: Str?, due: Str) -> Job {
  Job {
    ..cover(title, quantity, paper: "Silk"),
    ready: ready.map(day => date("2027-{day}")),
    deadline: date("2027-{due}"),
  }
}

const cover_a: Job = dated("A", 3000, "02-01", "03-01")

fn plan_within(days_early: DaysEarly, jobs: List<Job>, stock: Count = ample) -> Plan {
  planner.plan(Order { setup: Setup { ..silk_setup, days_early }, papers: [silk(stock)], jobs })
}

// Each run, as in "A+B from 2027-03-01 for 341.25".
fn outline(plan: Plan) -> List<Text> {
  plan.runs.map(run => {
    titles = run.titles.map(title => title.job.title).join("+")
    from = run.from().map(day => " from {day}") else ""
    "{titles}{from} for {run.cost}"
  })
}

test "two covers share a run if one is ready on the other's deadline, and not a day later" {
  shared = plan_on_silk([cover_a, dated("B", 1000, "03-01", "03-20")], ample)
  expect outline(shared) == ["A+B from 2027-03-01 for 341.25"]
  expect charges(shared) == ["A 197.50, B 143.75"] and shared.runs[0].sheets == 750

  jobs: List<Job> = [cover_a, dated("B", 1000, "03-02", "03-20")]
  expect outline(plan_on_silk(jobs, ample))
    == ["A from 2027-02-01 for 314.38", "B from 2027-03-02 for 260.63"]
  expect Run.of(jobs, silk(ample), silk_setup) fails :no_common_day
}

test "a cover that could share with either of two others gets the cheaper run" {
  jobs: List<Job> = [
    dated("A", 8000, "02-01", "03-01"),
    dated("B", 500, "02-20", "03-20"),
    dated("C", 3500, "03-10", "04-10"),
  ]

  plan = plan_on_silk(jobs, ample)
  expect outline(plan) == ["A from 2027-02-01 for 448.75", "B+C from 2027-03-10 for 341.25"]
  expect (plan.runs[1].due(), plan.runs[1].sheets, plan.cost()) == (date("2027-03-20"), 750, 790)
}

test "short paper goes to the most urgent covers, in runs that a day suits" {
  jobs: List<Job> = [cover_a, dated("B", 1000, "03-02", "03-20"), dated("C", 500, none, "03-25")]
  expect waiting(plan_on_silk(jobs, 999)) == "B:paper_ran_out C:paper_ran_out"

  two = plan_on_silk(jobs, 1074)
  expect outline(two) == ["A from 2027-02-01 for 314.38", "B from 2027-03-02 for 260.63"]
  expect waiting(two) == "C:paper_ran_out"

  three = plan_on_silk(jobs, 1075)
  expect outline(three) == ["A from 2027-02-01 for 314.38", "B+C from 2027-03-02 for 276.75"]
  expect (three.runs[1].sheets, three.cost()) == (450, 591.13)
}

test "no cover is printed more than `days_early` before its deadline" {
  a = dated("A", 3000, none, "03-01")
  expect outline(plan_within(30, [a, dated("B", 1000, "01-05", "03-31")]))
    == ["A+B from 2027-03-01 for 341.25"]

  apart = plan_within(30, [a, dated("B", 1000, "01-05", "04-01")])
  expect outline(apart) == ["A from 2027-01-30 for 314.38", "B from 2027-03-02 for 260.63"]
  expect apart.cost() == 575.01

  due = each("03-31", "04-01")
  expect outline(plan_within(0, [a, dated("B", 1000, "01-05", due)]))
    == ["A from 2027-03-01 for 314.38", "B from 2027-{due} for 260.63"]
}

test "covers that one day suits get the runs and charges that they get with no dates" {
  undated = plan_on_silk(lettered(thirteen), ample)
  jobs = lettered(thirteen).map(job => Job { ..job, ready: date("2027-02-01") })
  plan = plan_on_silk(jobs, ample)
  expect (plan.runs.size, plan.sheets_used(silk(ample)), plan.cost()) == (3, 8125, 2286.88)
  expect charges(plan) == charges(undated)
  expect plan.runs.all(run => run.from() == date("2027-02-01"))

  expect undated.runs.all(run => run.from() is none)
  expect not report.text(undated, []).contains("from")
  expect not json_report.text(undated, []).contains("from")
}

test "dates change no charge in a long list that one day suits, with any stock" (seed: u32) {
  set_time_limit(120s)
  var rng = random.new(seed)
  jobs = drawn_jobs(edit rng, "Silk")
  stock = plan_on_silk(jobs, ample).sheets_used(silk(ample)) * (80 + rng.below(30)) / 100

  // They're all due in the first four weeks of March.
  with_ready = jobs.map(job => Job { ..job, ready: days_on(-rng.below(60)) })
  expect charges(plan_within(27, with_ready, stock)) == charges(plan_on_silk(jobs, stock))
}

test "a cover whose artwork is late is postponed whatever the stock, and holds up nobody" {
  others: List<Job> = [cover_a, dated("B", 1000, none, "03-20")]
  late: List<Job> = [dated("L", 2000, "02-11", "02-10"), dated("Z", 70_000, "02-20", "02-15")]
  stock = each(750, ample)
  plan = plan_on_silk(others + late, stock)
  expect waiting(plan) == "L:artwork_late Z:artwork_late"
  expect plan.postponed.map(one => (one.sheets_alone, one.cost_alone))
    == [(500, 287.50), (9000, 2115)]
  expect plan.runs == plan_on_silk(others, stock).runs
  expect plan.runs.map(run => (run.from(), run.cost)) == [(date("2027-02-01"), 341.25)]
}

test "a cover that's ready on its deadline isn't late" {
  expect waiting(plan_on_silk([dated("A", 3000, "03-01", "03-01")], 1000)) == ""
}

test "half a year of weekly covers costs less than by hand, and fits the sheets that it uses" {
  quantities = [1000, 3000, 7000, 2000, 4000, 9500, 3000, 7000, 1500, 3500, 7500, 2000, 4000]
  jobs = List.filled_by(26, i => Job {
    ..cover("{i}", quantities[i % 13], paper: "Silk"),
    deadline: days_on(7 * i),
  })

  plan = plan_within(28, jobs)
  expect waiting(plan) == ""
  for run in plan.runs {
    expect run.jobs().all(job => job.deadline.day_number() - run.due().day_number() <= 28)
  }

  expect cost_by_hand(jobs, Setup { ..silk_setup, days_early: 28 }) == 5165
  expect plan.cost() == 4896.25

  bought = plan_within(28, jobs, plan.sheets_used(silk(ample)))
  expect waiting(bought) == "" and bought.cost() <= plan.cost()
}

// Covers that are due over this many days, with artwork ready three to eight weeks before.
fn drawn_season(edit rng: random.Rng, count: Size, days: Int) -> List<Job> {
  List.filled_by(count, i => {
    due = rng.below(days)
    Job {
      ..cover("{i}", 500 + rng.below(9501), paper: "Silk"),
      ready: days_on(due - 21 - rng.below(36)),
      deadline: days_on(due),
    }
  })
}

// Takes the earliest deadline, plans together every cover that may be printed that day, and repeats
// with the rest.
fn cost_by_hand(take jobs: List<Job>, setup: Setup) -> Money {
  var cost: Money = 0
  while jobs.map(job => job.deadline).min() is some(day) {
    today = jobs.filter(job => may_print(job, day, setup))
    cost += plan_on_silk(today.map(job => Job { ..job, ready: none }), ample).cost()
    jobs.retain(job => not may_print(job, day, setup))
  }

  cost
}

// The seasons are always the same ones, since these savings are measurements and not guarantees.
test "drawn seasons cost less than by hand" {
  set_time_limit(120s)

  // The saving is in hundredths of a percent.
  (seasons, count, days, saving) = each(
    (100, 20, 180, 170),
    (100, 60, 180, 110),
    (20, 200, 365, 140),
    (10, 500, 365, 110),
    (1, 10_000, 365, 10),
  )

  var rng = random.new(1), planned = 0, by_hand = 0
  for _ in 0..seasons {
    jobs = drawn_season(edit rng, count, days)
    (plan, limit) = (plan_on_silk(jobs, ample), cost_by_hand(jobs, silk_setup))
    expect waiting(plan) == "" and plan.cost() <= limit
    planned += plan.cost().units
    by_hand += limit.units
  }

  expect (by_hand - planned) * 10_000 >= saving * by_hand
}
