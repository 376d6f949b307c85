// These tests run the real main on a simulated machine.
import server/scenarios { CommandResult, run_command, start_command }

const spring: [u8] = embed "../examples/spring.json"
const spring_plan: [u8] = embed "../examples/spring.txt"

fn example() -> Text { spring.utf8_lossy() }

fn with_tool(scene: fn()) {
  scenarios.run(main, autostart: false, files: [("spring.json", example())], scene)
}

fn refused(message: Str) -> CommandResult {
  CommandResult { exit_code: 1, stderr: "press-sheet: {message}\n" }
}

test "the example is planned from a file or from standard input" with scenarios {
  with_tool(() => {
    expected = CommandResult { stdout: spring_plan.utf8_lossy() }
    expect run_command("spring.json") == expected
    expect run_command("", input: example()) == expected
    expect run_command("-", input: example()) == expected
    expect run_command("--json spring.json").stdout.contains(`"cost": 1387.90`)
  })
}

test "an empty order costs nothing" with scenarios {
  with_tool(() => {
    expect run_command("", input: `{"setup": {"cost": 1}, "papers": [], "jobs": []}`)
      == CommandResult { stdout: "Total 0.00, against 0.00 alone: 0.00 saved\n" }
  })
}

// An order on Silk, with these jobs.
fn on_silk(jobs: Str) -> Text {
  """
    \{"setup": \{"cost": 180, "sheets": 250},
     "papers": [\{"name": "Silk", "positions": 8, "stock": 1000000, "price_per_1000": 215}],
     "jobs": [{jobs}]}
    """
}

test "an order with a paper and no covers shows the stock, and costs nothing" with scenarios {
  with_tool(() => {
    lines = [
      "Paper      Stock  Used       Left",
      "Silk   1,000,000     0  1,000,000",
      "",
      "Total 0.00, against 0.00 alone: 0.00 saved",
    ]

    expect run_command("", input: on_silk("")) == CommandResult { stdout: lines.join("\n") + "\n" }
  })
}

test "an unknown option exits with 2, and prints no plan" with scenarios {
  with_tool(() => {
    result = run_command("--colour", input: on_silk(""))
    expect result.exit_code == 2 and result.stdout == ""
  })
}

test "a mistake in the order exits with 1, and a missing file with 2" with scenarios {
  with_tool(() => {
    expect run_command("", input: example().replace("Low Tide", "Winter Bees"))
      == refused(`the title "Winter Bees" is listed twice`)
    expect run_command("", input: example().replace("6000", "0"))
      == refused(`"jobs[0].quantity": must be at least 1`)
    expect run_command("", input: example().replace("spoilage", "spoilege")).exit_code == 1
    expect run_command("x")
      == CommandResult { exit_code: 2, stderr: "press-sheet: \"x\": no such file or folder\n" }
    expect run_command("--help").stdout.contains("usage")
  })
}

test "names can't send control characters to the terminal" with scenarios {
  with_tool(() => {
    name = each("Low Tide", "Letters Home", "Silk 300", "gloss")
    result = run_command("", input: example().replace(name, `\u001b[2J`))
    expect result.exit_code == 0 and not result.stdout.has(27)
  })
}

test "a damaged order is planned or refused, with no panic" (position: u16, new_byte: u8?) {
  var input = copy spring
  index = Int(position) % input.size
  if new_byte is some(byte) { input[index] = byte } else { input.truncate(index) }
  _ = plan_report(input, each(false, true)) catch _ { return }
}

test "a reader that goes away ends the tool with 141" with scenarios {
  with_tool(() => {
    process = start_command("spring.json")
    process.close_output()
    expect process.wait_for_exit(1m) == 141
  })
}

const dated = """
  \{"setup": \{"cost": 180, "sheets": 250, "days_early": 3650},
   "papers": [\{"name": "Silk", "positions": 8, "stock": 1000000, "price_per_1000": 215}],
   "jobs": [
    \{"title": "A", "paper": "Silk", "finish": "gloss", "quantity": 3000,
     "ready": "2027-02-01", "deadline": "2027-03-01"},
    \{"title": "B", "paper": "Silk", "finish": "gloss", "quantity": 1000,
     "ready": "2027-03-01", "deadline": "2027-03-20"}]}
  """

test "a run's heading gives the first day on which it may be printed" with scenarios {
  with_tool(() => {
    expect run_command("", input: dated).stdout
      .starts_with("Run 1: Silk, finish gloss, from 2027-03-01, due 2027-03-01\n")
  })
}

test "late artwork is a reason to wait, and not a mistake" with scenarios {
  with_tool(() => {
    (option, reason) = each(("", "the artwork is late"), ("--json", `"reason": "artwork_late"`))
    result = run_command(option, input: dated.replace("2027-02-01", "2027-03-02"))
    expect result.exit_code == 0 and result.stdout.contains(reason)
  })
}

test "a bad `ready` or `days_early` is a mistake that names the field" with scenarios {
  with_tool(() => {
    (good, bad, field) = each(
      ("2027-02-01", "2027-02-30", "jobs[0].ready"),
      ("3650", "-1", "setup.days_early"),
      ("3650", "2.5", "setup.days_early"),
      ("3650", "3651", "setup.days_early"),
    )

    result = run_command("", input: dated.replace(good, bad))
    expect result.exit_code == 1 and result.stdout == "" and result.stderr.contains(field)
  })
}

// An order in which C has this value for `rides_along`, or none.
fn three_covers(rides_along: Str?) -> Text {
  field = rides_along.map(value => `, "rides_along": ` + value) else ""
  on_silk("""
    \{"title": "A", "paper": "Silk", "finish": "gloss", "quantity": 4000, "deadline": "2027-03-01"},
    \{"title": "B", "paper": "Silk", "finish": "gloss", "quantity": 3000, "deadline": "2027-03-08"},
    \{"title": "C", "paper": "Silk", "finish": "gloss", "quantity": 1000,
     "deadline": "2027-03-15"{field}}
    """)
}

test "a run's table says which title rides along" with scenarios {
  with_tool(() => {
    printed = run_command("", input: three_covers("true")).stdout
    row = printed.lines().first_where(line => line.starts_with("C (rides along)  2027-03-15"))
    expect row?.words().list().last_items(4).join(" ") == "26.87 0.00 26.87 260.63"
    expect printed.count("rides along") == 1
  })
}

test "a postponed cover is marked as riding along in the JSON, and not in the text" with scenarios {
  with_tool(() => {
    input = on_silk("""
      \{"title": "A", "paper": "Silk", "finish": "gloss", "quantity": 4000,
       "deadline": "2027-03-01"},
      \{"title": "B", "paper": "Silk", "finish": "gloss", "quantity": 1000,
       "deadline": "2027-03-02", "ready": "2027-03-03", "rides_along": true}
      """)

    printed = run_command("", input: input).stdout.words().list().join(" ")
    expect printed.contains("B 2027-03-02 Silk the artwork is late 375 260.63")
    expect printed.contains("Total 341.25, against 341.25 alone")
    expect not printed.contains("rides along")

    document = run_command("--json", input: input).stdout.words().list().join("")
    expect document.contains(`"postponed":[{"title":"B","rides_along":true,`)
    expect document.contains(`"reason":"artwork_late","sheets_alone":375,"cost_alone":260.63}`)
  })
}

test "a `rides_along` that's false is the same as none" with scenarios {
  with_tool(() => {
    option = each("", "--json")
    result = run_command(option, input: three_covers("false"))
    expect result == run_command(option, input: three_covers(none))
    expect ["185.42", "158.54", "104.79"].all(charge => result.stdout.contains(charge))
    expect not result.stdout.contains("rides")
  })
}

test "a bad `rides_along` is a mistake that names the field" with scenarios {
  with_tool(() => {
    result = run_command("", input: three_covers(each(`"yes"`, `"true"`, "1", "0", "null")))
    expect result.exit_code == 1 and result.stdout == ""
    expect result.stderr.contains("jobs[2].rides_along")
  })
}
