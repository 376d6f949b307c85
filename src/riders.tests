// Plans orders in which some covers ride along.
import ./json_report
import ./orders { Count, Job, Positive }
import ./report
import ./restock { plan_on_silk, silk, silk_setup, waiting }
import ./runs { Run }
import ./samples { cover, date, riding }
import ./seasons { charges }

const plenty = 1_000_000

// One of the covers A to D on Silk, which are due a week apart.
fn weekly(title: Str, quantity: Positive, spoilage: Count = 0) -> Job {
  cover(title, quantity, 1 + 7 * Int(title[0] - 'A'), spoilage, paper: "Silk")
}

test "a cover that rides along pays for its paper, in a plan or on a sheet that's grouped by hand" {
  jobs: List<Job> = [weekly("A", 4000), weekly("B", 3000), riding(weekly("C", 1000))]
  plan = plan_on_silk(jobs, plenty)
  expect charges(plan) == ["A 224.38, B 197.50, C 26.87"]
  expect (plan.runs[0].sheets, plan.cost()) == (1250, 448.75)
  expect plan.runs == [Run.of(jobs, silk(plenty), silk_setup)]
}

test "its paper includes its spoilage, and not its surplus" {
  jobs: List<Job> = [weekly("A", 4000), weekly("B", 3000), riding(weekly("C", 500, spoilage: 100))]
  plan = plan_on_silk(jobs, plenty)
  expect charges(plan) == ["A 229.75, B 202.88, C 16.12"]
  expect (plan.runs[0].sheets, plan.cost(), plan.runs[0].titles[2].surplus()) == (1250, 448.75, 400)
}

test "two covers can ride along on one run" {
  riders = [riding(weekly("C", 1000)), riding(weekly("D", 700))]
  plan = plan_on_silk([weekly("A", 4000), weekly("B", 2000)] + riders, plenty)
  expect charges(plan) == ["A 228.41, B 174.66, C 26.87, D 18.81"]
  expect (plan.runs[0].sheets, plan.cost()) == (1250, 448.75)
}

test "if every title on a run rides along, they're charged as if none did" {
  jobs = [weekly("A", 3000), weekly("B", 1000), Job { ..weekly("C", 1000), finish: "matte" }]
  plan = plan_on_silk(jobs.map(riding), plenty)
  expect charges(plan) == ["A 197.50, B 143.75", "C 260.63"]
  expect report.text(plan, []).count(" (rides along)") == 3
  expect json_report.text(plan, []).count(`"rides_along": true`) == 3
}

test "a cover that rides along is as urgent as any other" {
  urgent = Job { ..riding(weekly("C", 1000)), deadline: date("2027-02-20") }
  jobs: List<Job> = [weekly("A", 4000), weekly("B", 3000), urgent, riding(weekly("D", 2000))]
  plan = plan_on_silk(jobs, 1250)
  expect charges(plan) == ["C 26.87, A 224.38, B 197.50"] and plan.runs[0].due() == urgent.deadline
  expect waiting(plan) == "D:paper_ran_out"
  expect (plan.postponed[0].sheets_alone, plan.postponed[0].cost_alone) == (500, 287.50)
  expect plan.postponed[0].job.rides_along
}

test "no title pays more than it would alone so that another can ride along" {
  // If C paid just its 26.87, A would pay 452.63.
  plan = plan_on_silk([weekly("A", 8000), riding(weekly("C", 1000))], plenty)
  expect charges(plan) == ["A 448.75, C 30.75"]
  expect plan.runs[0].titles.map(title => (title.setup_and_waste(), title.cost_alone))
    == [(233.75, 448.75), (3.88, 260.63)]
}
