// Plans a list, and again with less urgent covers that the paper won't stretch to.
import random
import ./draws { drawn_dated_order, drawn_jobs, drawn_paper, drawn_setup }
import ./orders { Job, Order, Paper, Positive }
import ./planner
import ./samples { cover, date, lettered, plan_on_silk, silk, silk_setup, thirteen, waiting }

fn later(title: Str = "N", quantity: Positive = 5000, day: Int = 20) -> Job {
  cover(title, quantity, day, paper: "Silk")
}

test "a cover that waits doesn't push out a more urgent one" {
  plan = plan_on_silk(lettered(thirteen) + [later()], 8125)
  expect waiting(plan) == "N:paper_ran_out"
  expect plan.runs == plan_on_silk(lettered(thirteen), 8125).runs
  expect plan.cost() <= 2286.88
}

test "a cover that waits doesn't make the others dearer" {
  jobs = lettered([500, 500, 2000, 2500, 3000, 3000, 4000, 6500, 7500, 7500, 8500, 9500, 9500])
  plan = plan_on_silk(jobs + [later()], 9750)
  expect waiting(plan) == "N:paper_ran_out"
  expect plan.runs == plan_on_silk(jobs, 9750).runs
  expect plan.cost() <= 2636.25
}

test "a fifteenth cover that waits doesn't make the other fourteen dearer" {
  jobs = lettered(thirteen) + [later()]
  plan = plan_on_silk(jobs + [later("O", 9000, day: 21)], 9250)
  expect waiting(plan) == "O:paper_ran_out"
  expect plan.runs == plan_on_silk(jobs, 9250).runs
  expect plan.cost() <= 2528.75
}

test "a cover that waits changes nothing, though it's listed first and only less urgent by size" {
  matte = cover("N", 10_000, day: 13, paper: "Silk", finish: "matte")
  plan = plan_on_silk([matte] + lettered(thirteen), 8125)
  expect waiting(plan) == "N:paper_ran_out"
  expect plan.runs == plan_on_silk(lettered(thirteen), 8125).runs
  expect plan.cost() <= 2286.88
}

test "hundreds of covers that wait change nothing, and nor do thousands" {
  more = List.filled_by(each(400, 3000), i => later("{i}"))
  plan = plan_on_silk(lettered(thirteen) + more, 8125)
  expect plan.postponed.map(one => one.job) == more
  expect plan.runs == plan_on_silk(lettered(thirteen), 8125).runs
}

test "a cover that waits changes nothing beside one that's too large, and another paper" {
  laid = Paper { name: "Laid", positions: 4, stock: 600, price_per_1000: 342.50 }
  huge = Job { ..cover("Z", 70_000, paper: "Silk"), deadline: date("2027-02-20") }

  plan = planner.plan(Order {
    setup: silk_setup,
    papers: [silk(8125), laid],
    jobs: lettered(thirteen) + [later(), huge, cover("O", 1000, day: 25, paper: "Laid")],
  })

  expect waiting(plan) == "Z:exceeds_stock N:paper_ran_out"
  expect plan.cost() <= 2638.13
}

test "a cover that waits still waits when a less urgent one is added" {
  plan = plan_on_silk(lettered(thirteen) + [later()], 7999)
  expect waiting(plan) == "M:paper_ran_out N:paper_ran_out"
  expect plan.sheets_used(silk(7999)) == 7500
  expect plan.cost() == 1972.50
}

test "a cover doesn't wait if a dearer plan for the others has room for it" {
  jobs = lettered([2500, 500, 7000, 1500, 5500, 10_000, 8000, 8000, 6000, 6000, 1000, 2500, 5000])
  expect plan_on_silk(jobs, 9917).sheets_used(silk(9917)) == 9917
  expect waiting(plan_on_silk(jobs + [later("N", 2500)], 9917)) == ""
}

// The list without its least urgent job, and that job.
fn without_least_urgent(take jobs: List<Job>) -> (List<Job>, Job) {
  var last = 0
  for i, job in jobs {
    if (job.deadline, job.need()) >= (jobs[last].deadline, jobs[last].need()) { last = i }
  }

  least = jobs.remove(last)
  (jobs, least)
}

// Takes the least urgent job away again and again, for as long as it's one that waits.
fn expect_waiting_changes_nothing(take order: Order) {
  var plan = planner.plan(order)
  while not order.jobs.is_empty() {
    (others, least) = without_least_urgent(order.jobs)
    if plan.postponed.all(one => one.job != least) { return }

    order.jobs = others
    without = planner.plan(order)
    expect plan.runs == without.runs
    expect plan.postponed.filter(one => one.job != least) == without.postponed
    plan = without
  }
}

test "the least urgent job, if it waits, changes nothing for the others" (seed: u32) {
  set_time_limit(120s)
  var rng = random.new(seed)
  setup = drawn_setup(edit rng)
  jobs = drawn_jobs(edit rng, "board")
  roomy = drawn_paper(edit rng)

  // The stock is just what the most urgent jobs take, or is near that.
  var urgent = copy jobs
  for _ in 0..=rng.below(5) { urgent = without_least_urgent(urgent).0 }
  used = planner.plan(Order { setup, papers: [roomy], jobs: urgent }).sheets_used(roomy)
  for stock in [used, used * (90 + rng.below(20)) / 100] {
    expect_waiting_changes_nothing(Order { setup, papers: [Paper { ..roomy, stock }], jobs })
  }
}

test "with dates, neither a late job nor a least urgent one that waits changes the others" (
  seed: u32,
) {
  set_time_limit(120s)
  var rng = random.new(seed)
  var order = drawn_dated_order(edit rng)
  used = planner.plan(order).sheets_used(order.papers[0])
  order.papers[0].stock = used * (70 + rng.below(35)) / 100

  on_time = Order { ..order, jobs: order.jobs.filter(job => not job.is_late()) }
  (plan, without) = (planner.plan(order), planner.plan(on_time))
  expect plan.runs == without.runs
  expect plan.postponed.filter(one => one.reason is not :artwork_late) == without.postponed
  expect_waiting_changes_nothing(on_time)
}
