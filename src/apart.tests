// Looks for two runs of a plan that would be cheaper as one.
import ./orders { Job }
import ./restock { lettered, plan_on_silk, silk, waiting }
import ./samples { cover }

test "two runs that are due on the same day become one, if the stock allows" {
  due_later =
    List.filled_by(13, i => cover("{i}", if i < 11 { 1000 } else { 4000 }, 15, paper: "Silk"))
  jobs: List<Job> = [
    cover("soon", 1000, day: 1, paper: "Silk"),
    Job { ..due_later[0], ready: due_later[0].deadline },
  ] + due_later[1..]

  plan = plan_on_silk(jobs, 1_000_000)
  expect (plan.runs.size, plan.sheets_used(silk(1_000_000)), plan.cost()) == (2, 3500, 1112.50)

  short = plan_on_silk(jobs, 3250)
  expect waiting(short) == "" and short.cost() == 1238.75
}

test "so do two runs of covers that have no first days" {
  jobs = lettered([2000, 3000, 4000, 5000, 5000, 5000, 6000, 6000, 6000, 6000, 9000, 9000, 10_000])
  plan = plan_on_silk(jobs, 1_000_000)
  expect waiting(plan) == "" and plan.cost() <= 2832.50
}
