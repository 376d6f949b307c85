// press-sheet [--json] [ORDER]
//
// A small command that drives the library: it reads an order, and prints its plan.
import cli
import io
import json
import system
import ./json_report
import ./orders { Order }
import ./planner
import ./report

// Plans shared press sheets for the book covers in a JSON order.
data Options {
  order: cli.FileOrDash?,  // the order, which is read from standard input if it's left out
  json: Bool,              // print the plan as JSON
}

Options is cli.Cli { order as "ORDER" }

fn plan_report(input: [u8], as_json: Bool) -> Text {
  // Reading strictly keeps a misspelled "spoilage" from being taken as none.
  order = json.decode_strict<Order>(input)
  plan = planner.plan(order)
  if as_json { json_report.text(plan, order.papers) } else { report.text(plan, order.papers) }
}

// Prints the message on standard error, with any control characters escaped, and returns the code.
fn report_error(exit_code: u8, message: Str) -> u8 {
  io.report(exit_code, "press-sheet: {system.unquoted_line(message)}")
}

fn main() -> u8 {
  options = cli.read<Options>("press-sheet") catch e { return cli.report(e) }
  input = io.reader_or_stdin(options.order?.path()).read_all() catch e {
    return report_error(2, "{e}")
  }

  output = plan_report(input, options.json) catch e { return report_error(1, "{e}") }
  io.with_stdout(add => add(output)) catch e {
    return report_error(3, "the output is incomplete: {e}")
  }

  0
}
