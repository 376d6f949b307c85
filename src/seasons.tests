// Plans orders whose covers have first days.
import ./orders { Count, DaysEarly, Job, Order, Positive, Setup }
import ./plans { Plan }
import ./report
import ./json_report
import ./restock { lettered, plan_on_silk, silk, silk_setup, thirteen }
import ./samples { date }

test "covers that one day suits get the runs and charges that they get with no dates" {
  undated = plan_on_silk(lettered(thirteen), 1_000_000)
  jobs = lettered(thirteen).map(job => Job { ..job, ready: date("2027-02-01") })
  plan = plan_on_silk(jobs, 1_000_000)
  expect (plan.runs.size, plan.sheets_used(silk(1_000_000)), plan.cost()) == (3, 8125, 2286.88)
  expect charges(plan) == charges(undated)
  expect plan.runs.all(run => run.from() == date("2027-02-01"))

  expect undated.runs.all(run => run.from() is none)
  expect not report.text(undated, []).contains("from")
  expect not json_report.text(undated, []).contains("from")
}

// Each run's titles and their charges, as in "A 197.50, B 143.75".
fn charges(plan: Plan) -> List<Text> {
  plan.runs.map(run => run.titles.map(title => "{title.job.title} {title.charge}").join(", "))
}
