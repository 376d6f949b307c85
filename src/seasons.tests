// Plans orders whose covers have first days.
import ./orders { Count, DaysEarly, Job, Order, Positive, Setup }
import ./plans { Plan }
import ./report
import ./json_report
import ./restock { lettered, plan_on_silk, silk, silk_setup, thirteen, waiting }
import ./samples { cover, date }

// A cover on Silk, whose dates are months and days in 2027.
fn dated(title: Str, quantity: Positive, ready: Str?, due: Str) -> Job {
  Job {
    ..cover(title, quantity, paper: "Silk"),
    ready: ready.map(day => date("2027-{day}")),
    deadline: date("2027-{due}"),
  }
}

const cover_a: Job = dated("A", 3000, "02-01", "03-01")

test "covers that one day suits get the runs and charges that they get with no dates" {
  undated = plan_on_silk(lettered(thirteen), 1_000_000)
  jobs = lettered(thirteen).map(job => Job { ..job, ready: date("2027-02-01") })
  plan = plan_on_silk(jobs, 1_000_000)
  expect (plan.runs.size, plan.sheets_used(silk(1_000_000)), plan.cost()) == (3, 8125, 2286.88)
  expect charges(plan) == charges(undated)
  expect plan.runs.all(run => run.from() == date("2027-02-01"))

  expect undated.runs.all(run => run.from() is none)
  expect not report.text(undated, []).contains("from")
  expect not json_report.text(undated, []).contains("from")
}

test "a cover whose artwork is late is postponed whatever the stock, and holds up nobody" {
  others: List<Job> = [cover_a, dated("B", 1000, none, "03-20")]
  late: List<Job> = [dated("L", 2000, "02-11", "02-10"), dated("Z", 70_000, "02-20", "02-15")]
  stock = each(750, 1_000_000)
  plan = plan_on_silk(others + late, stock)
  expect waiting(plan) == "L:artwork_late Z:artwork_late"
  expect plan.postponed.map(one => (one.sheets_alone, one.cost_alone))
    == [(500, 287.50), (9000, 2115)]
  expect plan.runs == plan_on_silk(others, stock).runs
  expect plan.runs.map(run => (run.from(), run.cost)) == [(date("2027-02-01"), 341.25)]
}

test "a cover that's ready on its deadline isn't late" {
  expect waiting(plan_on_silk([dated("A", 3000, "03-01", "03-01")], 1000)) == ""
}

// Each run's titles and their charges, as in "A 197.50, B 143.75".
fn charges(plan: Plan) -> List<Text> {
  plan.runs.map(run => run.titles.map(title => "{title.job.title} {title.charge}").join(", "))
}
