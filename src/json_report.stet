// Writes a plan for other programs to read.
import json { Json }
import time
import ./orders { Money, Paper }
import ./plans { Plan, Postponed }
import ./runs { Run, Title }

data TitleRow {
  title: Text,
  rides_along: Bool?,
  ready: time.Date?,
  deadline: time.Date,
  quantity: Int,
  spoilage: Int,
  positions: Int,
  copies: Int,
  surplus: Int,
  own_paper: Money,
  setup_and_waste: Money,
  charge: Money,
  cost_alone: Money,
}

data RunRow {
  paper: Text,
  finish: Text,
  from: time.Date?,
  due: time.Date,
  impressions: Int,
  sheets: Int,
  blank_positions: Int,
  cost: Money,
  titles: List<TitleRow>,
}

data PostponedRow {
  title: Text,
  rides_along: Bool?,
  ready: time.Date?,
  deadline: time.Date,
  paper: Text,
  reason: Text,
  sheets_alone: Int,
  cost_alone: Money,
}

data PaperRow { name: Text, stock: Int, used: Int, left: Int }

data Document {
  runs: List<RunRow>,
  postponed: List<PostponedRow>,
  papers: List<PaperRow>,
  cost: Money,
  cost_alone: Money,
}

Document is Json

pub fn text(plan: Plan, papers: [Paper]) -> Text {
  document = Document {
    runs: plan.runs.map(run_row),
    postponed: plan.postponed.map(postponed_row),
    papers: papers.map(paper => paper_row(paper, plan.sheets_used(paper))),
    cost: plan.cost(),
    cost_alone: plan.cost_alone(),
  }

  json.pretty(json.encode(document)) + "\n"
}

fn run_row(run: Run) -> RunRow {
  RunRow {
    paper: run.paper.name,
    finish: run.finish,
    from: run.from(),
    due: run.due(),
    impressions: run.impressions,
    sheets: run.sheets,
    blank_positions: run.blank_positions(),
    cost: run.cost,
    titles: run.titles.map(title_row),
  }
}

fn title_row(title: Title) -> TitleRow {
  TitleRow {
    title: title.job.title,
    rides_along: only_if_true(title.job.rides_along),
    ready: title.job.ready,
    deadline: title.job.deadline,
    quantity: title.job.quantity,
    spoilage: title.job.spoilage,
    positions: title.positions,
    copies: title.copies,
    surplus: title.surplus(),
    own_paper: title.own_paper,
    setup_and_waste: title.setup_and_waste(),
    charge: title.charge,
    cost_alone: title.cost_alone,
  }
}

fn postponed_row(waiting: Postponed) -> PostponedRow {
  PostponedRow {
    title: waiting.job.title,
    rides_along: only_if_true(waiting.job.rides_along),
    ready: waiting.job.ready,
    deadline: waiting.job.deadline,
    paper: waiting.job.paper,
    reason: waiting.reason.name,
    sheets_alone: waiting.sheets_alone,
    cost_alone: waiting.cost_alone,
  }
}

fn paper_row(paper: Paper, used: Int) -> PaperRow {
  PaperRow { name: paper.name, stock: paper.stock, used, left: paper.stock - used }
}

// A field that's none is left out of the document.
fn only_if_true(flag: Bool) -> Bool? {
  if flag { true } else { none }
}
