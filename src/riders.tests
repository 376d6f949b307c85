// Plans orders in which some covers ride along.
import random
import ./draws { drawn_dated_order }
import ./json_report
import ./orders { Count, Job, Money, Positive }
import ./planner
import ./plans { Postponed }
import ./report
import ./runs { Run, Title }
import ./samples { ample, charges, cover, date, plan_on_silk, riding, silk, silk_setup, waiting }

// One of the covers A to D on Silk, which are due a week apart.
fn weekly(title: Str, quantity: Positive, spoilage: Count = 0) -> Job {
  cover(title, quantity, 1 + 7 * Int(title[0] - 'A'), spoilage, paper: "Silk")
}

test "a cover that rides along pays for its paper, in a plan or on a sheet that's grouped by hand" {
  jobs: List<Job> = [weekly("A", 4000), weekly("B", 3000), riding(weekly("C", 1000))]
  plan = plan_on_silk(jobs, ample)
  expect charges(plan) == ["A 224.38, B 197.50, C 26.87"]
  expect (plan.runs[0].sheets, plan.cost()) == (1250, 448.75)
  expect plan.runs == [Run.of(jobs, silk(ample), silk_setup)]
}

test "a cover that rides along pays for the paper under its spoilage, and not its surplus" {
  jobs: List<Job> = [weekly("A", 4000), weekly("B", 3000), riding(weekly("C", 500, spoilage: 100))]
  plan = plan_on_silk(jobs, ample)
  expect charges(plan) == ["A 229.75, B 202.88, C 16.12"]
  expect (plan.runs[0].sheets, plan.cost(), plan.runs[0].titles[2].surplus()) == (1250, 448.75, 400)
}

test "two covers can ride along on one run" {
  riders = [riding(weekly("C", 1000)), riding(weekly("D", 700))]
  plan = plan_on_silk([weekly("A", 4000), weekly("B", 2000)] + riders, ample)
  expect charges(plan) == ["A 228.41, B 174.66, C 26.87, D 18.81"]
  expect (plan.runs[0].sheets, plan.cost()) == (1250, 448.75)
}

test "if every title on a run rides along, they're charged as if none did" {
  jobs = [weekly("A", 3000), weekly("B", 1000), Job { ..weekly("C", 1000), finish: "matte" }]
  plan = plan_on_silk(jobs.map(riding), ample)
  expect charges(plan) == ["A 197.50, B 143.75", "C 260.63"]
  expect report.text(plan, []).count(" (rides along)") == 3
  expect json_report.text(plan, []).count(`"rides_along": true`) == 3
}

test "a cover that rides along is as urgent as any other" {
  urgent = Job { ..riding(weekly("C", 1000)), deadline: date("2027-02-20") }
  jobs: List<Job> = [weekly("A", 4000), weekly("B", 3000), urgent, riding(weekly("D", 2000))]
  plan = plan_on_silk(jobs, 1250)
  expect charges(plan) == ["C 26.87, A 224.38, B 197.50"] and plan.runs[0].due() == urgent.deadline
  expect waiting(plan) == "D:paper_ran_out"
  expect (plan.postponed[0].sheets_alone, plan.postponed[0].cost_alone) == (500, 287.50)
  expect plan.postponed[0].job.rides_along
}

test "no title pays more than it would alone so that another can ride along" {
  // If C paid just its 26.87, A would pay 452.63.
  plan = plan_on_silk([weekly("A", 8000), riding(weekly("C", 1000))], ample)
  expect charges(plan) == ["A 448.75, C 30.75"]
  expect plan.runs[0].titles.map(title => (title.setup_and_waste(), title.cost_alone))
    == [(233.75, 448.75), (3.88, 260.63)]
}

fn waste_alone(title: Title) -> Int { (title.cost_alone - title.own_paper).units }

// Deals some cents among the titles of one kind: whole cents first, and then one more to each of
// those that lost the most, the earliest first. It calls nothing of costs.stet's.
fn deal(edit cents: List<Int>, amount: Int, titles: [Title], riders: Bool) {
  if amount == 0 { return }

  payers = List.filled_by(titles.size, i => i).filter(i => titles[i].job.rides_along == riders)
  whole = payers.sum(i => waste_alone(titles[i]))
  var odd = amount
  for i in payers {
    share = amount * waste_alone(titles[i]) / whole
    cents[i] += share
    odd -= share
  }

  for i in payers.sorted_by(i => -(amount * waste_alone(titles[i]) % whole))[..odd] {
    cents[i] += 1
  }
}

// Each title pays for its own paper, and those that don't ride along split the rest. If that's more
// than they'd pay alone, they pay just that, and the riders split what's left.
fn model_charges(run: Run) -> List<Money> {
  var cents = run.titles.map(title => title.own_paper.units)
  all_ride = run.titles.all(title => title.job.rides_along)
  payers = run.titles.filter(title => title.job.rides_along == all_ride)
  rest = run.cost.units - cents.sum()
  if rest <= payers.sum(waste_alone) {
    deal(edit cents, rest, run.titles, riders: all_ride)
  } else {
    for i, title in run.titles {
      if not title.job.rides_along { cents[i] = title.cost_alone.units }
    }

    deal(edit cents, run.cost.units - cents.sum(), run.titles, riders: true)
  }

  cents.map(amount => Money.units(amount))
}

fn unmarked(job: Job) -> Job { Job { ..job, rides_along: false } }

fn without_charges(run: Run) -> List<Title> {
  run.titles.map(title => Title { ..title, job: unmarked(title.job), charge: 0 })
}

test "marking covers changes only who pays, and they pay what the model says" (seed: u32) {
  set_time_limit(120s)
  var rng = random.new(seed)
  var order = drawn_dated_order(edit rng)
  if rng.below(2) == 0 { order.jobs.truncate(1 + rng.below(12)) }
  if rng.below(2) == 0 {
    order.setup.days_early = none
    for edit job in order.jobs { job.ready = none }
  }

  used = planner.plan(order).sheets_used(order.papers[0])
  order.papers[0].stock = used * (70 + rng.below(60)) / 100
  before = planner.plan(order)

  quarters = 1 + rng.below(4)
  for edit job in order.jobs { job.rides_along = rng.below(4) < quarters }
  after = planner.plan(order)

  expect after.runs.map(without_charges) == before.runs.map(without_charges)
  expect after.postponed.map(one => Postponed { ..one, job: unmarked(one.job) }) == before.postponed
  for i, run in after.runs {
    expect (run.sheets, run.cost) == (before.runs[i].sheets, before.runs[i].cost)
    expect run.titles.all(title => title.charge <= title.cost_alone)
  }

  for run in before.runs + after.runs {
    expect run.titles.map(title => title.charge) == model_charges(run)
    expect Run.of(run.jobs(), run.paper, run.setup) == run
  }
}
