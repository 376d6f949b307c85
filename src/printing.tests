import ./samples { board, cover, usual_setup }

test "a group that's dearer together is printed apart" {
  apart = runs_for([cover("A", 90_000), cover("B", 100)], board(), usual_setup)
  expect apart.map(run => run.sheets) == [75, 22_550]
}

test "a job that can't run alone joins the run that it lengthens least" {
  planned = [cover("A", 1200), cover("B", 900), cover("C", 1500)].map(
    job => run_alone(job, board(), usual_setup)
  )

  expect run_to_join(planned, cover("D", 300), 1000) == 1
  expect run_to_join(planned, cover("D", 300), 74) is none
}
