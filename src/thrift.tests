// Plans lists whose stock is only enough if setups are added to save paper.
import ./restock { lettered, plan_on_silk, waiting }

test "a little more paper doesn't postpone the last of thirteen covers" {
  jobs = lettered([1000, 5000, 4000, 4000, 3000, 2000, 9000, 2000, 10_000, 7000, 1000, 1000, 2000])
  expect waiting(plan_on_silk(jobs, each(7750, 7800, 7850, 7999))) == ""
}

test "nor does buying just the sheets that these thirteen took from a short stock" {
  jobs = lettered([2000, 5000, 3000, 2000, 6000, 8000, 1000, 8000, 8000, 3000, 1000, 1000, 10_000])
  expect waiting(plan_on_silk(jobs, each(8800, 8667))) == ""
}
