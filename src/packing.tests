import ./samples { board, cover, usual_setup }

// Each run's titles, as in "A+B C", or "none".
fn chosen(jobs: [Job], paper: Paper, setup: Setup = usual_setup) -> Text {
  search = Search.new(jobs, paper, setup)
  found = search.cheapest(paper.stock)
  expect search.fits(paper.stock) == (found is not none)

  groups = found?.groups else return "none"
  groups.map(group => group.map(job => job.title).sorted().join("+")).sorted().join(" ")
}

test "jobs share a sheet when that's cheaper, and only with the same finish" {
  expect chosen([cover("A", 3000), cover("B", 1000)], board()) == "A+B"
  expect chosen([cover("A", 90_000), cover("B", 100)], board()) == "A B"
  expect chosen([cover("A", 3000), cover("B", 1000, finish: "matte")], board()) == "A B"
  expect chosen([cover("A", 10), cover("B", 10)], board(1)) == "A B"
  expect chosen([], board(4, 0)) == ""
}

test "when paper is short, a setup is added only where it's needed" {
  // Splitting the gloss saves 400 sheets, and splitting the matte saves 200.
  jobs = [
    cover("A", 1000),
    cover("B", 100),
    cover("C", 600, finish: "matte"),
    cover("D", 100, finish: "matte"),
  ]

  expect chosen(jobs, board(2, 1700)) == "A+B C+D"
  expect chosen(jobs, board(2, 1699)) == "A B C+D"
  expect chosen(jobs, board(2, 1299)) == "A B C D"
  expect chosen(jobs, board(2, 1100)) == "A B C D"
  expect chosen(jobs, board(2, 1099)) == "none"
}

test "the bound on sheets is met by full sheets, and no grouping goes below it" (
  quantities: List<u16>,
  positions: u8,
) {
  full = [cover("A", 1000), cover("B", 1000), cover("C", 300), cover("D", 300)]
  expect sheets_at_least(full, board(2), usual_setup) == 1400
  expect chosen(full, board(2, 1400)) == "A+B C+D"

  jobs = quantities.first_items(6).map(quantity => cover("any", 1 + Int(quantity)))
  paper = board(1 + Int(positions))
  if Count.of(sheets_at_least(jobs, paper, usual_setup) - 1) is some(stock) {
    expect not Search.new(jobs, paper, usual_setup).fits(stock)
  }
}

test "when setups and paper are free, the search saves paper" {
  free = Paper { ..board(), price_per_1000: 0 }
  expect chosen([cover("A", 4000), cover("B", 4)], free, Setup { cost: 0 }) == "A B"
}

test "a list that's longer than a batch still fills its sheets" {
  jobs = List.filled_by(most_in_batch + 44, i => cover("{i}", 1000))
  expect Search.new(jobs, board(), usual_setup).cheapest(board().stock)?.groups.size == 75
}

// The quantities are few, so that different finishes often have the same needs, on other days.
test "a search that reuses two others finds just what a new one does" (drawn: List<(u8, u8, u8)>) {
  var jobs = List<Job>()
  for i, (size, finish, day) in drawn.first_items(10) {
    jobs.push(cover("{i}", 500 << (size % 3), 1 + Int(day % 2), finish: "{finish % 4}"))
  }

  setup = Setup { ..usual_setup, days_early: each(none, some(0)) }
  half = Search.new(jobs[..jobs.size / 2], board(), setup)
  whole = Search.new(jobs, board(), setup)
  for count in 0..=jobs.size {
    expect Search.reusing(jobs[..count], half, whole).batches
      == Search.new(jobs[..count], board(), setup).batches
  }
}
