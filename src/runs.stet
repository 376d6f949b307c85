// One run of the press: a sheet's layout, its length and what each title pays.
import time
import ./calendar { may_print_on, share_a_day }
import ./costs { run_cost }
import ./impossible { impossible }
import ./layout
import ./orders { Count, Job, Money, Paper, Positive, Setup }
import ./tariff

// A job's part in a run.
pub data Title {
  job: Job,
  positions: Positive,
  copies: Int,
  own_paper: Money,  // the part of the charge that pays for the paper under the copies it needs
  charge: Money,
  cost_alone: Money,
}

// The copies beyond the ordered quantity and the spoilage allowance.
pub fn Title.surplus(self) -> Int { @copies - @job.need() }

pub fn Title.setup_and_waste(self) -> Money { @charge - @own_paper }

// The cents of setup and waste that it would have had alone, or 0 if it's of the other kind.
spec fn Title.weight_among(self, riders: Bool) -> Int {
  if @job.rides_along == riders { @cost_alone.units - @own_paper.units } else { 0 }
}

// Only this module can make one, so the claims below hold for every run in every plan.
pub type Run {
  pub readonly paper: Paper,
  pub readonly finish: Text,
  pub readonly setup: Setup,
  pub readonly impressions: Positive,
  pub readonly sheets: Int,  // the impressions, and the sheets that the setup spoils
  pub readonly cost: Money,
  pub readonly titles: List<Title>,
}
  claim @titles.size > 0
  claim @sheets == @impressions + @setup.sheets
  claim @sheets == tariff.shared_sheets(@titles.map(title => title.job), @paper, @setup)
  claim @cost.units == tariff.run_cents(@sheets, @paper, @setup)

  // Every job gets its quantity and its spoilage allowance, from positions that fit on the sheet.
  claim every title in @titles { title.copies >= title.job.quantity + title.job.spoilage }
  claim every title in @titles { title.copies == title.positions * @impressions }
  claim @titles.sum(title => title.positions) <= @paper.positions

  // No job has a position that it could do without.
  claim every title in @titles { title.copies - @impressions < title.job.exact_need() }

  // Jobs share a sheet only when their paper and finish match.
  claim every title in @titles {
    title.job.paper == @paper.name and title.job.finish == @finish
  }

  // Some day suits every job. `from` and `due` say which.
  claim share_a_day(@titles.map(title => title.job), @setup)

  // The charges equal the run's cost, and no title pays more than it would alone.
  claim @titles.sum(title => title.charge) == @cost
  claim every title in @titles { title.charge <= title.cost_alone }
  claim every title in @titles {
    title.cost_alone.units == tariff.lone_cents(title.job, @paper, @setup)
  }

  // No title is paid to take part, or has the others pay for its paper.
  claim every title in @titles { 0 <= title.own_paper <= title.charge }
  claim every title in @titles {
    title.own_paper.units == tariff.own_paper_cents(title.job, @paper)
  }

  // A title that rides along pays for no setup or waste while one that doesn't could pay more.
  claim every rider in @titles {
    if rider.job.rides_along and rider.charge != rider.own_paper {
      every other in @titles { other.job.rides_along or other.charge == other.cost_alone }
    }
  }

  // The setup and waste are split in proportion to what each title would have had alone, among the
  // titles that don't ride along. Those that do split only what the others can't pay.
  claim every title in @titles {
    tariff.is_fair_share(
      share: title.charge.units - title.own_paper.units,
      amount: @cost.units - @titles.sum(other => other.own_paper.units),
      weight: title.cost_alone.units - title.own_paper.units,
      rides_along: title.job.rides_along,
      leads: @titles.sum(other => other.weight_among(riders: false)),
      riders: @titles.sum(other => other.weight_among(riders: true)),
    )
  }

// Why some jobs can't share a sheet.
pub type Refusal =
  | no_jobs
  | too_many_jobs
  | other_paper
  | mixed_finishes
  | no_common_day
  | dearer_than_alone
  | too_large

pub spec fn can_share(jobs: [Job], paper: Paper, setup: Setup) -> Bool {
  1 <= jobs.size <= paper.positions
    and (every job in jobs { job.paper == paper.name and job.finish == jobs[0].finish })
    and share_a_day(jobs, setup)
}

// Puts the jobs on one sheet, with the shortest run that serves them all. A position that nobody
// needs is left blank. It doesn't look at the paper's stock.
pub fn Run.of(jobs: [Job], paper: Paper, setup: Setup) -> Run fails Refusal {
  claim if succeeds {
    result.paper == paper and result.setup == setup and result.jobs() == jobs
  }

  claim if not orders.are_too_large(jobs, paper, setup) {
    succeeds == (can_share(jobs, paper, setup) and not tariff.is_dearer_shared(jobs, paper, setup))
  }

  claim if fails
      and can_share(jobs, paper, setup)
      and not orders.are_too_large(jobs, paper, setup) {
    fails :dearer_than_alone
  }

  if orders.are_too_large(jobs, paper, setup) { fail :too_large }

  // An odd cent goes to the earlier of two titles, so they're charged in the order of a plan.
  queue = jobs.sorted_by(job => job.urgency())
  proof reordering_changes_nothing(queue, jobs, paper, setup)
  lay_out(queue, paper, setup).listed_as(jobs)
}

// The same run, with its titles in the order of these jobs.
fn Run.listed_as(self, jobs: [Job]) -> Run {
  proved require is_permutation(@titles.map(title => title.job), jobs)
  claim result.paper == @paper and result.setup == @setup
  claim result.titles.map(title => title.job) == jobs

  titles = in_order_of(jobs, @titles)
  proof reordering_changes_nothing(@titles.map(title => title.job), jobs, @paper, @setup)
  Run { ..self, titles }
}

fn in_order_of(jobs: [Job], titles: [Title]) -> List<Title> {
  proved require is_permutation(titles.map(title => title.job), jobs)
  claim is_permutation(result, titles) and result.map(title => title.job) == jobs

  var listed = List<Title>(), rest = copy titles
  for i, job in jobs {
    invariant listed.map(title => title.job) == jobs[..i]
    invariant is_permutation(listed + rest, titles)
    invariant every other: Job {
      rest.count(title => title.job == other) == jobs[i..].count_of(other)
    }

    at = rest.find_where(title => title.job == job) else impossible("each job has a title")
    listed.push(rest.remove(at))
  }

  listed
}

// Which of a sheet's jobs ride along changes only who pays.
pub proof fn riding_changes_only_charges(plain: [Job], marked: [Job], paper: Paper, setup: Setup) {
  require marked.size == plain.size
  require every i in 0..plain.size {
    marked[i] == Job { ..plain[i], rides_along: marked[i].rides_along }
  }

  claim if Run.of(plain, paper, setup) returns before
      and Run.of(marked, paper, setup) returns after {
    after.sheets == before.sheets and after.cost == before.cost and every i in 0..plain.size {
      after.titles[i]
        == Title { ..before.titles[i], job: marked[i], charge: after.titles[i].charge }
    }
  }

  prove tariff.needs_of(marked) == tariff.needs_of(plain)

  if Run.of(plain, paper, setup) returns before and Run.of(marked, paper, setup) returns after {
    prove after.impressions == before.impressions
    prove every i in 0..plain.size {
      before.titles[i].job == plain[i] and after.titles[i].job == marked[i]
    }

    prove every i in 0..plain.size { after.titles[i].positions == before.titles[i].positions }
    prove every i in 0..plain.size { after.titles[i].cost_alone == before.titles[i].cost_alone }
  }
}

// Makes a run as `Run.of` does, from jobs that are in order of urgency already. It doesn't check
// whether their amounts are too large.
pub fn lay_out(jobs: [Job], paper: Paper, setup: Setup) -> Run fails Refusal {
  claim if succeeds { result.paper == paper and result.setup == setup }
  claim if succeeds { result.titles.map(title => title.job) == jobs }
  claim succeeds
    == (can_share(jobs, paper, setup) and not tariff.is_dearer_shared(jobs, paper, setup))
  claim if fails and can_share(jobs, paper, setup) { fails :dearer_than_alone }

  first = jobs.first() else fail :no_jobs
  if jobs.size > paper.positions { fail :too_many_jobs }
  if jobs.any(job => job.paper != paper.name) { fail :other_paper }
  if jobs.any(job => job.finish != first.finish) { fail :mixed_finishes }
  if not calendar.one_day_suits(jobs, setup) { fail :no_common_day }

  needs: List<Positive> = jobs.map(job => job.need())
  prove needs == tariff.needs_of(jobs)
  impressions = layout.shortest_run(needs, paper.positions)
  sheets = impressions + setup.sheets
  cost = run_cost(sheets, paper, setup)
  bounds = costs.bounds_for(jobs, paper, setup)
  if cost > bounds.sum(title => title.alone) { fail :dearer_than_alone }

  proof own_paper_is_covered(jobs, impressions, paper, setup)
  prove bounds.sum(title => title.own_paper.units)
    == jobs.sum(job => tariff.own_paper_cents(job, paper))
  charges = costs.split(cost, bounds)
  var titles = List<Title>()
  for i, job in jobs {
    invariant titles.sum(title => title.positions)
      == layout.positions_taken(needs[..i], impressions)
    invariant titles.size == i and titles.map(title => title.job) == jobs[..i]

    positions = layout.positions_for(needs[i], impressions)
    titles.push(Title {
      job,
      positions,
      copies: positions * impressions,
      own_paper: bounds[i].own_paper,
      charge: charges[i],
      cost_alone: bounds[i].alone,
    })
  }

  prove titles.sum(title => title.own_paper.units) == bounds.sum(title => title.own_paper.units)
  prove titles.sum(title => title.weight_among(riders: false))
    == bounds.sum(title => title.weight_among(riders: false))
  prove titles.sum(title => title.weight_among(riders: true))
    == bounds.sum(title => title.weight_among(riders: true))

  prove every i in 0..titles.size {
    titles[i].charge == charges[i]
      and titles[i].own_paper == bounds[i].own_paper
      and titles[i].cost_alone == bounds[i].alone
  }

  prove titles.map(title => title.job) == jobs
  Run { paper, finish: first.finish, setup, impressions, sheets, cost, titles }
}

pub fn Run.blank_positions(self) -> Int { @paper.positions - @titles.sum(title => title.positions) }

// The latest first day among its jobs, or none if none of them has one.
pub fn Run.from(self) -> time.Date? {
  claim (result is none)
    == (@setup.days_early is none and @titles.all(title => title.job.ready is none))
  claim every day: time.Date {
    (every title in @titles { may_print_on(title.job, day, @setup) })
      == ((result else day) <= day <= @due())
  }

  @titles.filter_map(title => calendar.first_day(title.job, @setup)).max()
}

// The earliest deadline among its jobs.
pub fn Run.due(self) -> time.Date {
  claim any title in @titles { title.job.deadline == result }
  claim every title in @titles { result <= title.job.deadline }

  // So every run has a day on which each of its jobs may be printed, and none of them is late.
  claim every title in @titles {
    may_print_on(title.job, result, @setup) and not title.job.is_late()
  }

  @titles.map(title => title.job.deadline).min() else impossible("a run has a title")
}

pub fn Run.jobs(self) -> List<Job> { @titles.map(title => title.job) }

// Whether the run could print this job too, with these spare sheets.
internal spec fn Run.has_room_for(self, job: Job, spare: Int) -> Bool {
  joined = @titles.map(title => title.job) + [job]
  can_share(joined, @paper, @setup)
    and tariff.shared_sheets(joined, @paper, @setup) <= @sheets + spare
}

// The fewest impressions that the run would have to add to print this job too, or none if it can't
// do that with these spare sheets.
internal fn Run.sheets_to_add(self, job: Job, spare: Count) -> Int? {
  claim (result is not none) == @has_room_for(job, spare)

  if job.paper != @paper.name or job.finish != @finish or @titles.size >= @paper.positions {
    return none
  }

  joined = @jobs() + [job]
  if not calendar.one_day_suits(joined, @setup) { return none }

  needs: List<Positive> = joined.map(one => one.need())
  prove needs == tariff.needs_of(joined)
  proof layout.shorter_takes_more(
    needs,
    layout.least_length(needs, @paper.positions),
    @impressions + spare,
  )
  if not layout.fits(needs, @impressions + spare, @paper.positions) { return none }
  layout.shortest_run(needs, @paper.positions) - @impressions
}

internal proof fn reordering_changes_nothing(a: [Job], b: [Job], paper: Paper, setup: Setup) {
  require is_permutation(a, b)
  claim can_share(a, paper, setup) == can_share(b, paper, setup)
  claim tariff.shared_sheets(a, paper, setup) == tariff.shared_sheets(b, paper, setup)
  claim a.sum(job => tariff.lone_sheets(job, paper, setup))
    == b.sum(job => tariff.lone_sheets(job, paper, setup))
  claim a.sum(job => tariff.lone_cents(job, paper, setup))
    == b.sum(job => tariff.lone_cents(job, paper, setup))

  layout.order_is_ignored(tariff.needs_of(a), tariff.needs_of(b), paper.positions)
}

// The paper under the titles' copies never costs more than the run, so there's a rest to split.
proof fn own_paper_is_covered(jobs: [Job], impressions: Int, paper: Paper, setup: Setup) {
  require impressions >= 1,
    layout.positions_taken(tariff.needs_of(jobs), impressions) <= paper.positions
  claim jobs.sum(job => tariff.own_paper_cents(job, paper))
    <= tariff.run_cents(impressions + setup.sheets, paper, setup)

  layout.positions_hold_the_copies(tariff.needs_of(jobs), impressions)
  own_paper_adds_up(jobs, paper)
  prove jobs.sum(job => job.exact_need()) <= paper.positions * impressions
  prove jobs.sum(job => tariff.own_paper_cents(job, paper)) * 1000
    <= impressions * paper.price_per_1000.units
}

proof fn own_paper_adds_up(jobs: [Job], paper: Paper) {
  claim jobs.sum(job => tariff.own_paper_cents(job, paper)) * 1000 * paper.positions
    <= jobs.sum(job => job.exact_need()) * paper.price_per_1000.units

  if jobs.size > 0 { own_paper_adds_up(jobs[..jobs.size - 1], paper) }
}
