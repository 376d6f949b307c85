// Plans a list with plenty of stock, and again with about as much as that plan used.
import ./orders { Count, Job, Order, Paper, Positive, Setup }
import ./planner
import ./plans { Plan }
import ./samples { cover }

const silk_setup: Setup = Setup { cost: 180, sheets: 250 }

const thirteen: List<Positive> = [
  1000, 1500, 2000, 2000, 3000, 3000, 3500, 4000, 4000, 7000, 7000, 7500, 9500,
]

fn silk(stock: Count) -> Paper {
  Paper { name: "Silk", positions: 8, stock, price_per_1000: 215 }
}

// The covers A, B and so on, each due a day after the one before.
fn lettered(quantities: [Positive]) -> List<Job> {
  List.filled_by(
    quantities.size,
    i => cover("ABCDEFGHIJKLM"[i..i + 1], quantities[i], i + 1, paper: "Silk"),
  )
}

fn plan_on_silk(jobs: List<Job>, stock: Count) -> Plan {
  planner.plan(Order { setup: silk_setup, papers: [silk(stock)], jobs })
}

// The postponed jobs, as in "M:paper_ran_out".
fn waiting(plan: Plan) -> Text {
  plan.postponed.map(one => "{one.job.title}:{one.reason.name}").join(" ")
}

test "thirteen covers are all printed from the sheets that their plan asked for" {
  plan = plan_on_silk(lettered(thirteen), each(8125, 8500, 100_000))
  expect waiting(plan) == ""
  expect plan.cost() <= 2286.88
}

test "buying just the sheets that a plan asked for doesn't raise its price" {
  jobs = lettered([500, 1000, 3000, 3000, 5000, 6000, 6500, 8000, 8000, 8500, 9500, 9500, 10_000])
  plan = plan_on_silk(jobs, each(11_667, 100_000))
  expect waiting(plan) == ""
  expect plan.cost() <= 3048.41
}

test "a second finish needs only its own sheets added to the stock" {
  matte = cover("N", 2000, paper: "Silk", finish: "matte")
  plan = plan_on_silk(lettered(thirteen) + [matte], 8625)
  expect waiting(plan) == ""
  expect plan.runs.any(run => run.titles.map(title => title.job) == [matte] and run.sheets == 500)
  expect plan.cost() <= 2574.38
}

test "a shortage of another paper postpones only that paper's job" {
  laid = Paper { name: "Laid", positions: 4, stock: 600, price_per_1000: 342.50 }
  on_laid = [cover("N", 1000, day: 1, paper: "Laid"), cover("O", 1000, day: 2, paper: "Laid")]
  plan = planner.plan(Order {
    setup: silk_setup,
    papers: [silk(8125), laid],
    jobs: lettered(thirteen) + on_laid,
  })

  expect waiting(plan) == "O:paper_ran_out"
}

test "with a sheet less than any grouping takes, the least urgent cover waits" {
  plan = plan_on_silk(lettered(thirteen), 7999)
  expect waiting(plan) == "M:paper_ran_out"
  expect plan.sheets_used(silk(7999)) == 7500
  expect plan.cost() == 1972.50
}
