// What a production department asks for: its jobs, the papers that it has, and the press's setup.
import json { Json }
import time

pub type Money = Decimal(2)
pub type Price = Money where it >= 0
pub type Count = Int where it >= 0
pub type Positive = Int where it >= 1
pub type DaysEarly = Int where 0 <= it <= 3650
pub type Name = Text where not it.is_blank(), "can't be blank"

// What every run takes before its first good sheet, however many titles share it.
pub data Setup {
  cost: Price,
  sheets: Count = 0,  // These are spoiled while the press is made ready, and come out of the stock.
  days_early: DaysEarly? = none,  // the most days before its deadline that a cover may be printed
}

// The same setup, if it cost nothing.
pub fn Setup.free(self) -> Setup { Setup { ..self, cost: 0 } }

pub data Paper {
  name: Name,
  positions: Positive,    // covers on one sheet
  stock: Count,           // in sheets
  price_per_1000: Price,  // for a thousand sheets, printed
}

pub data Job {
  title: Name,
  paper: Name,
  finish: Name,
  quantity: Positive,
  spoilage: Count = 0,  // extra copies, to cover those lost in finishing and binding
  deadline: time.Date,
  ready: time.Date? = none,   // when its artwork is ready
  rides_along: Bool = false,  // whether the other titles on its run pay for the setup and waste
}

pub data Order { setup: Setup, papers: List<Paper>, jobs: List<Job> }

pub Order is Json

// The fewest copies that the job can be given.
pub fn Job.need(self) -> Positive {
  claim result == @exact_need()

  @quantity + @spoilage
}

// The same for claims, where it can't overflow.
pub spec fn Job.exact_need(self) -> Int { @quantity + @spoilage }

// Lower is more urgent. Of two jobs that are due on the same day, the smaller goes first, so that
// more are printed.
pub fn Job.urgency(self) -> (time.Date, Positive) { (@deadline, @need()) }

// Whether its artwork won't be ready by its deadline, so that no day suits it.
pub fn Job.is_late(self) -> Bool { @ready is some(ready) and ready > @deadline }

// Why an order can't be planned.
pub type Problem =
  | repeated_paper(Text)
  | repeated_title(Text)
  | unknown_paper(title: Text, paper: Text)
  | too_large

pub Problem is Shown {
  fn text(self) -> Text {
    match self {
      :repeated_paper(name) => "the paper \"{name}\" is listed twice"
      :repeated_title(title) => "the title \"{title}\" is listed twice"
      :unknown_paper(title, paper) => "\"{title}\" is on the paper \"{paper}\", which isn't listed"
      :too_large => "the quantities and prices are too large to add up"
    }
  }
}

// No paper or title is listed twice, and every job's paper is listed.
pub spec fn Order.is_consistent(self) -> Bool {
  @papers.all_distinct(paper => paper.name)
    and @jobs.all_distinct(job => job.title)
    and every job in @jobs {
      any paper in @papers { paper.name == job.paper }
    }
}

// These sizes are beyond any real order's, and are never refused as too large. They're stated apart
// from `arithmetic_bound`, so that a slip there can't turn real orders away.
pub spec fn are_modest(jobs: [Job], papers: [Paper], setup: Setup) -> Bool {
  jobs.size <= 100_000
    and setup.cost <= 1_000_000
    and setup.sheets <= 1_000_000
    and (every job in jobs { job.exact_need() <= 10_000_000 })
    and every paper in papers { paper.price_per_1000 <= 50_000 }
}

// Fails if the order can't be planned. Once it has passed, no sum in its plan can overflow.
pub fn Order.check(self) fails Problem {
  claim if succeeds { @is_consistent() }
  claim if @is_consistent() { succeeds or fails :too_large }
  claim if @is_consistent() and are_modest(@jobs, @papers, @setup) { succeeds }

  var papers = Map<Text, Paper>()
  for i, paper in @papers {
    invariant @papers[..i].all_distinct(earlier => earlier.name)
    invariant every k in 0..i { papers.has(@papers[k].name) }
    invariant every name, known in papers {
      any k in 0..i { @papers[k].name == name and @papers[k] == known }
    }

    if papers.has(paper.name) { fail Problem.repeated_paper(paper.name) }
    papers[paper.name] = paper
  }

  var titles = Set<Text>(), total = 0
  for i, job in @jobs {
    invariant if are_modest(@jobs, @papers, @setup) { 0 <= total <= i * (1 << 46) }
    invariant @jobs[..i].all_distinct(earlier => earlier.title)
    invariant every k in 0..i { titles.has(@jobs[k].title) and papers.has(@jobs[k].paper) }
    invariant every title in titles {
      any k in 0..i { @jobs[k].title == title }
    }

    // A job that was entered twice would be printed and charged twice.
    if not titles.add(job.title) { fail Problem.repeated_title(job.title) }
    paper = papers.get(job.paper) else fail Problem.unknown_paper(job.title, job.paper)
    bound = arithmetic_bound(job, paper, @setup) else fail Problem.too_large
    total = total.checked_add(bound) else fail Problem.too_large
  }
}

// Whether an order of just these jobs would be refused as too large.
pub fn are_too_large(jobs: [Job], paper: Paper, setup: Setup) -> Bool {
  claim if are_modest(jobs, [paper], setup) { not result }

  var total = 0
  for i, job in jobs {
    invariant if are_modest(jobs, [paper], setup) { 0 <= total <= i * (1 << 46) }

    bound = arithmetic_bound(job, paper, setup) else return true
    total = total.checked_add(bound) else return true
  }

  false
}

// The most that a job can add to any figure that the planner works out, or none if that doesn't fit
// an Int. At worst the job has a run of its own with one position. The bound is that run's cost in
// thousandths of a cent, plus twice its sheets, which covers copies and free paper.
fn arithmetic_bound(job: Job, paper: Paper, setup: Setup) -> Int? {
  claim if are_modest([job], [paper], setup) { result is some(bound) and 0 <= bound <= 1 << 46 }

  need = try job.quantity.checked_add(job.spoilage)
  sheets = try need.checked_add(setup.sheets)
  for_paper = try sheets.checked_mul(try paper.price_per_1000.units.checked_add(2))
  for_paper.checked_add(try setup.cost.units.checked_mul(1000))
}
