// Writes a plan for people to read.
import printf
import unicode { Align }
import ./orders { Money, Paper }
import ./plans { Plan, Postponed, Reason }
import ./runs { Run }

pub fn text(plan: Plan, papers: [Paper]) -> Text {
  var sections = List<Text>()
  for i, run in plan.runs { sections.push(run_section(i + 1, run)) }
  if not plan.postponed.is_empty() { sections.push(postponed_section(plan.postponed)) }
  if not papers.is_empty() { sections.push(stock_section(plan, papers)) }

  cost = plan.cost()
  alone = plan.cost_alone()
  sections.push("Total {money(cost)}, against {money(alone)} alone: {money(alone - cost)} saved\n")
  sections.join("\n")
}

fn run_section(number: Int, run: Run) -> Text {
  heading = printf.replace_control_chars("Run {number}: {run.paper.name}, finish {run.finish}")
  from = run.from().map(day => "from {day}, ") else ""
  length = run.impressions.with_commas()
  sheets = run.sheets.with_commas()
  used = run.paper.positions - run.blank_positions()
  rows: List<List<Text>> = run.titles.map(title => [
    title.job.title + if title.job.rides_along { " (rides along)" } else { "" },
    "{title.job.deadline}",
    title.job.need().with_commas(),
    "{title.positions}",
    title.copies.with_commas(),
    title.surplus().with_commas(),
    money(title.own_paper),
    money(title.setup_and_waste()),
    money(title.charge),
    money(title.cost_alone),
  ])

  "{heading}, {from}due {run.due()}\n"
    + "Impressions {length}, sheets {sheets}, positions {used} of {run.paper.positions}, "
    + "cost {money(run.cost)}\n"
    + columns("Title|Due|Needed|Positions|Copies|Surplus|Paper|Setup+waste|Charge|Alone", 2, rows)
}

table explain(reason: Reason) -> Str {
  :exceeds_stock => "needs more than the whole stock"
  :paper_ran_out => "the paper ran out"
  :artwork_late  => "the artwork is late"
}

fn postponed_section(postponed: [Postponed]) -> Text {
  rows: List<List<Text>> = postponed.map(waiting => [
    waiting.job.title,
    "{waiting.job.deadline}",
    waiting.job.paper,
    explain(waiting.reason),
    waiting.sheets_alone.with_commas(),
    money(waiting.cost_alone),
  ])

  columns("Postponed|Due|Paper|Why|Sheets alone|Cost alone", 4, rows)
}

fn stock_section(plan: Plan, papers: [Paper]) -> Text {
  rows: List<List<Text>> = papers.map(paper => {
    used = plan.sheets_used(paper)
    [paper.name, paper.stock.with_commas(), used.with_commas(), (paper.stock - used).with_commas()]
  })

  columns("Paper|Stock|Used|Left", 1, rows)
}

// A table whose first columns hold words, and whose others hold numbers.
fn columns(headings: Str, word_columns: Int, rows: [List<Text>]) -> Text {
  top: List<Text> = headings.split('|').map(heading => Text(heading))
  alignments =
    List.filled_by(top.size, i => if i < word_columns { Align.left } else { Align.right })
  unicode.format_table([top] + rows, alignments)
}

fn money(amount: Money) -> Text { amount.text().with_commas() }
