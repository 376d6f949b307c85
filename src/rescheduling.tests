import ./samples { ample, board, cover }

// A run takes a setup of 100.00 and no sheets, and may be printed a day early.
const setup: Setup = Setup { cost: 100, days_early: 1 }

// Gives each job a run, and improves those. Full sheets on a later day make the list a long one.
fn improved(jobs: [Job], spare: Count) -> Text {
  full = List.filled_by(6, _ => List.filled(2, cover("later", 1000, day: 31)))
  groups: List<List<Job>> = jobs.map(job => [job])
  outline = merge_and_exchange(groups + full, spare, board(2), setup)
    .map(group => group.map(job => job.title).sorted().join("+"))
  outline.filter(titles => titles != "later+later").sorted().join(" ")
}

test "two runs become one if a day suits them, and that's cheaper" {
  expect improved([cover("A", 1000, day: 1), cover("B", 1000, day: 2)], 0) == "A+B"
  expect improved([cover("A", 1000, day: 1), cover("B", 1000, day: 3)], 0) == "A B"
  expect improved([cover("A", 9000, day: 1), cover("B", 1000, day: 2)], ample) == "A B"
}

test "the runs that are merged share the spare sheets" {
  // Each pair takes 1,000 sheets together, and 900 apart.
  jobs = [cover("A", 1000, 1), cover("B", 800, 2), cover("C", 1000, 11), cover("D", 800, 12)]
  expect improved(jobs, 99) == "A B C D"
  expect improved(jobs, 199) == "A+B C D"
  expect improved(jobs, 200) == "A+B C+D"
}
