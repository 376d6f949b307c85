// Plans seasons of new titles, which have a few days each, and reprints, which can print on any.
import ./orders { Job, Positive }
import ./restock { plan_on_silk, silk, waiting }
import ./samples { cover }
import ./seasons { days_on }

// The first ten are new titles, due weekly and ready three days before. The rest are reprints, due
// with the last of those.
fn season(quantities: [Positive]) -> List<Job> {
  List.filled_by(quantities.size, i => Job {
    ..cover("{i}", quantities[i], paper: "Silk"),
    ready: if i < 10 { days_on(7 * i - 3) } else { none },
    deadline: days_on(7 * min(i, 9)),
  })
}

test "each new title shares its sheet with seven reprints" {
  stock = each(1_000_000, 12_500)
  plan = plan_on_silk(season(List.filled(80, 1000)), stock)
  expect waiting(plan) == ""
  expect (plan.runs.size, plan.sheets_used(silk(stock)), plan.cost()) == (10, 12_500, 4487.50)
  expect plan_on_silk(season(List.filled(80, 250)), stock).cost() == 2875
}

test "those are reprints of its own size" {
  plan = plan_on_silk(season(List.filled_by(80, i => 300 + 100 * (i % 10))), 1_000_000)
  expect waiting(plan) == "" and plan.cost() <= 4100
}
