// Plans a list with ample stock, and again with about as much as that plan used.
import random
import ./draws { drawn_dated_order, drawn_jobs, drawn_paper, drawn_setup }
import ./orders { Order, Paper }
import ./planner
import ./samples { ample, cover, lettered, plan_on_silk, silk, silk_setup, thirteen, waiting }

test "thirteen covers are all printed from the sheets that their plan asked for" {
  plan = plan_on_silk(lettered(thirteen), each(8125, 8500, ample))
  expect waiting(plan) == ""
  expect plan.cost() <= 2286.88
}

test "buying just the sheets that a plan asked for doesn't raise its price" {
  jobs = lettered([500, 1000, 3000, 3000, 5000, 6000, 6500, 8000, 8000, 8500, 9500, 9500, 10_000])
  plan = plan_on_silk(jobs, each(11_667, ample))
  expect waiting(plan) == ""
  expect plan.cost() <= 3048.41
}

test "a second finish needs only its own sheets added to the stock" {
  matte = cover("N", 2000, paper: "Silk", finish: "matte")
  plan = plan_on_silk(lettered(thirteen) + [matte], 8625)
  expect waiting(plan) == ""
  expect plan.runs.any(run => run.titles.map(title => title.job) == [matte] and run.sheets == 500)
  expect plan.cost() <= 2574.38
}

test "a shortage of another paper postpones only that paper's job" {
  laid = Paper { name: "Laid", positions: 4, stock: 600, price_per_1000: 342.50 }
  on_laid = [cover("N", 1000, day: 1, paper: "Laid"), cover("O", 1000, day: 2, paper: "Laid")]
  plan = planner.plan(Order {
    setup: silk_setup,
    papers: [silk(8125), laid],
    jobs: lettered(thirteen) + on_laid,
  })

  expect waiting(plan) == "O:paper_ran_out"
}

test "with a sheet less than any grouping takes, the least urgent cover waits" {
  plan = plan_on_silk(lettered(thirteen), 7999)
  expect waiting(plan) == "M:paper_ran_out"
  expect plan.sheets_used(silk(7999)) == 7500
  expect plan.cost() == 1972.50
}

test "a cover doesn't wait while a run has a blank position for it" {
  jobs = lettered([4000, 5500, 500, 7000, 7500, 500, 2000, 10_000, 9500, 500, 9000, 4500, 500])
  plan = plan_on_silk(jobs, 9100)
  expect waiting(plan) == ""
  expect plan.sheets_used(silk(9100)) == 9000
}

test "a cover doesn't wait if the paper that's left would lengthen a run enough for it" {
  jobs = lettered([2500, 6500, 5500, 7500, 9000, 4500, 1500, 8500, 7500, 4500, 500, 2500, 1000])
  plan = plan_on_silk(jobs, 9175)
  expect waiting(plan) == ""

  // M joins C, G and K, whose run goes from 1,100 impressions to 1,375.
  expect plan.sheets_used(silk(9175)) == 9125
}

test "a job that's too large for the stock doesn't cost the others their plan" {
  plan = plan_on_silk(lettered(thirteen) + [cover("huge", 100_000, paper: "Silk")], 8125)
  expect waiting(plan) == "huge:exceeds_stock"
  expect plan.cost() <= 2286.88
}

test "a tight stock keeps a grouping that's cheaper than the one for ample stock" {
  // With ample stock, these take 11,250 sheets and cost 2,778.75.
  jobs = lettered([1000, 2000, 2000, 2500, 3500, 4000, 5000, 5500, 6000, 6500, 8500, 8500, 10_000])
  expect plan_on_silk(jobs, ample).cost() <= 2778.75

  plan = plan_on_silk(jobs, 11_250)
  expect waiting(plan) == ""
  expect plan.cost() <= 2672.16
}

test "with dates, a stock that covers the plan prints every job that isn't late, for no more" (
  seed: u32,
) {
  set_time_limit(120s)
  var rng = random.new(seed)
  var order = drawn_dated_order(edit rng)
  first = planner.plan(order)
  expect first.postponed.all(one => one.reason is :artwork_late)

  used = first.sheets_used(order.papers[0])
  for spare in [0, rng.below(1000)] {
    order.papers[0].stock = used + spare
    second = planner.plan(order)
    expect second.postponed.size == first.postponed.size and second.cost() <= first.cost()
    expect second.sheets_used(order.papers[0]) <= used + spare
    rng.shuffle(edit order.jobs)
  }
}

test "a stock that covers the plan with ample stock prints every job, for no more" (seed: u32) {
  set_time_limit(120s)
  var rng = random.new(seed)
  setup = drawn_setup(edit rng)
  jobs = drawn_jobs(edit rng, "board")

  // This is the least stock that counts as ample.
  stock = jobs.sum(job => job.quantity + job.spoilage + setup.sheets)
  roomy = Paper { ..drawn_paper(edit rng), stock }

  first = planner.plan(Order { setup, papers: [roomy], jobs })
  expect waiting(first) == ""

  // The second order also has a paper that may run out.
  other = silk(rng.below(3000))
  var with_others = jobs + lettered(thirteen[..4])
  for spare in [0, rng.below(1000)] {
    bought = Paper { ..roomy, stock: first.sheets_used(roomy) + spare }
    second = planner.plan(Order { setup, papers: [other, bought], jobs: with_others })
    expect second.postponed.all(one => one.job.paper == other.name)
    expect second.runs.filter(run => run.paper == bought).sum(run => run.cost) <= first.cost()
    expect second.sheets_used(bought) <= bought.stock

    // The proof of this rule doesn't cover jobs that are listed in another order.
    rng.shuffle(edit with_others)
  }

  short = Paper { ..roomy, stock: first.sheets_used(roomy) - 1 }
  expect planner.plan(Order { setup, papers: [short], jobs }).sheets_used(short) <= short.stock
}
