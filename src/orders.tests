import ./samples { board, cover, usual_setup }

fn order_of(jobs: List<Job>, papers: List<Paper> = [board()]) -> Order {
  Order { setup: usual_setup, papers, jobs }
}

expect cover("A", 1000, spoilage: 30).need() == 1030

test "an ordinary order and an empty one are accepted" {
  order_of([cover("A", 1000), cover("B", 1)]).check()
  order_of([], []).check()
}

test "names have to be listed, and only once" {
  expect order_of([], [board(), board(8)]).check() fails :repeated_paper("board")
  expect order_of([cover("A", 1), cover("A", 2)]).check() fails :repeated_title("A")
  expect order_of([cover("A", 1, paper: "Board")]).check() fails :unknown_paper("A", "Board")
}

test "an order whose sums could overflow is refused" {
  most = Int.max_value()
  expect order_of([cover("A", most, spoilage: 1)]).check() fails :too_large
  expect order_of([cover("A", most / 1000)]).check() fails :too_large

  // Either of these fits, but not both.
  order_of([cover("A", most / 30_000)]).check()
  expect order_of([cover("A", most / 30_000), cover("B", most / 30_000)]).check() fails :too_large
}

const written = """
  \{"setup": \{"cost": 100, "sheets": 50},
   "papers": [\{"name": "board", "positions": 4, "stock": 1000000, "price_per_1000": 200.00}],
   "jobs": [\{"title": "A", "paper": "board", "finish": "gloss", "quantity": 7,
             "deadline": "2027-03-01"}]}
  """

const as_written: Order = order_of([cover("A", 7)], [board(4, 1_000_000)])

expect json.decode_strict<Order>(written) == as_written

test "a `ready` or a `days_early` that's null is left out" {
  with_nulls = written
    .replace(`"sheets": 50`, `"sheets": 50, "days_early": null`)
    .replace(`"quantity": 7`, `"quantity": 7, "ready": null`)
  expect json.decode_strict<Order>(with_nulls) == as_written
}

test "a value that's out of range is refused as it's read" {
  (good, bad, field) = each(
    (`"quantity": 7`, `"quantity": 0`, "jobs[0].quantity"),
    (`"quantity": 7`, `"quantity": 7, "spoilage": -1`, "jobs[0].spoilage"),
    (`"A"`, `" "`, "jobs[0].title"),
    ("03-01", "02-30", "jobs[0].deadline"),
    (`"positions": 4`, `"positions": 0`, "papers[0].positions"),
    ("1000000", "-1", "papers[0].stock"),
    ("200.00", "-0.01", "papers[0].price_per_1000"),
    ("200.00", "200.001", "papers[0].price_per_1000"),
  )

  _ = json.decode_strict<Order>(written.replace(good, bad)) catch e {
    expect e.path == field
    return
  }

  panic("{bad} was accepted")
}
