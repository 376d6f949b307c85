// Improves runs that were chosen one day at a time, by moving covers to other days that suit them.
//
// Each group is the jobs of one run, and those of a finish are together. A step may take up to
// `spare` more sheets in all, if that saves money.
part proofs/rescheduling

import ./calendar { Window }
import ./costs { Quote, sheets_shared }
import ./cutting { is_cut_by_day }
import ./exchanges { is_no_worse }
import ./filling
import ./grouping { divides, have_days }
import ./merging
import ./orders { Count, Job, Money, Paper, Positive, Setup }
import ./proofs/counting
import ./sharing { are_alike, fit_sheets, has_one_finish, have_same_jobs, sheets_of, times_grouped }
import ./tariff

// Merges nearby runs, and then passes covers between them. The runs of a finish have to be in order
// of their days.
pub fn merge_and_exchange(
  groups: [List<Job>],
  spare: Count,
  paper: Paper,
  setup: Setup,
) -> List<List<Job>> {
  proved require fit_sheets(groups, paper, setup)
  claim fit_sheets(result, paper, setup) and have_same_jobs(result, groups)
  claim sheets_of(result, paper, setup) <= sheets_of(groups, paper, setup) + spare

  var all = List<List<Job>>(), left: Count = spare
  by_finish = groups.chunks_by(group => group[0].finish[..])
  proof chunks_add_up(groups, by_finish, paper, setup)
  for i, alike in by_finish {
    invariant stand_in_for(all, by_finish[..i], spare - left, paper, setup)

    if is_cut_by_day(job_count(alike), () => common_days(alike, setup)) {
      merged = merging.merge_nearby(alike, edit left, paper, setup)
      all.append(after_exchanges(merged, paper, setup))
    } else {
      all.extend(alike)
    }
  }

  all
}

// Holds some covers back for later days, in each finish where that's cheaper.
pub fn hold_back(groups: [List<Job>], spare: Count, paper: Paper, setup: Setup) -> List<List<Job>> {
  proved require fit_sheets(groups, paper, setup)
  claim fit_sheets(result, paper, setup) and have_same_jobs(result, groups)
  claim sheets_of(result, paper, setup) <= sheets_of(groups, paper, setup) + spare

  var all = List<List<Job>>(), left: Count = spare
  by_finish = groups.chunks_by(group => group[0].finish[..])
  proof chunks_add_up(groups, by_finish, paper, setup)
  for i, alike in by_finish {
    invariant stand_in_for(all, by_finish[..i], spare - left, paper, setup)

    if is_cut_by_day(job_count(alike), () => common_days(alike, setup))
        and refilled(alike, edit left, paper, setup) is some(cheaper) {
      all.append(cheaper)
    } else {
      all.extend(alike)
    }
  }

  all
}

// The search prints each cover on the first day that it can, which may leave the covers with few
// days to print alone. Exchanges seldom mend that, so this starts afresh. It's none if that's no
// cheaper.
fn refilled(
  groups: [List<Job>],
  edit spare: Count,
  paper: Paper,
  setup: Setup,
) -> List<List<Job>>? {
  proved require fit_sheets(groups, paper, setup) and are_alike(groups)
  claim if result is none { spare == old spare }
  claim if result is some(cheaper) {
    fit_sheets(cheaper, paper, setup)
      and have_same_jobs(cheaper, groups)
      and sheets_of(cheaper, paper, setup) + spare <= sheets_of(groups, paper, setup) + old spare
  }

  jobs = groups.flat_map(group => group)
  proof flattening_keeps_jobs(groups, jobs, paper, setup)
  filled = filling.fill_sheets(jobs, paper, setup)

  // Exchanges are slow, so the new runs only get them if they're ahead already.
  to_beat = Bill.of(groups, paper, setup)
  if Bill.of(filled, paper, setup).cost >= to_beat.cost { return none }

  improved = after_exchanges(filled, paper, setup)
  bill = Bill.of(improved, paper, setup)
  added = bill.sheets - to_beat.sheets
  if bill.cost >= to_beat.cost or added > spare { return none }

  spare -= max(added, 0)
  improved
}

// What some groups cost to print, and the sheets that a search sets aside for them. Those are for
// one run each, which is more than a group takes if it's printed apart.
data Bill { sheets: Int, cost: Money }

fn Bill.of(groups: [List<Job>], paper: Paper, setup: Setup) -> Bill {
  claim result.sheets == sheets_of(groups, paper, setup)

  var bill = Bill { sheets: 0, cost: 0 }
  for group in groups {
    sheets = sheets_shared(group, paper, setup)
    bill.sheets += sheets
    bill.cost += Quote.of(group, sheets, paper, setup).cost
  }

  bill
}

fn after_exchanges(groups: [List<Job>], paper: Paper, setup: Setup) -> List<List<Job>> {
  proved require fit_sheets(groups, paper, setup) and are_alike(groups)
  claim fit_sheets(result, paper, setup) and have_same_jobs(result, groups)
  claim sheets_of(result, paper, setup) <= sheets_of(groups, paper, setup)

  var (jobs, indexes) = numbered(groups, proof_only(paper))
  needs: List<Positive> = jobs.map(job => job.need())
  windows = jobs.map(job => Window.of(job, setup))
  spec before = indexes
  prove needs == tariff.needs_of(jobs) and windows == sharing.windows_of(jobs, setup)
  proof indexes_have_days(groups, indexes, jobs, paper, setup)
  exchange_by_date_and_length(edit indexes, needs, windows, paper.positions)

  improved: List<List<Job>> = indexes.map(group => group.map(i => jobs[i]))
  proof regrouping_is_no_worse(improved, indexes, groups, before, jobs, paper, setup)
  improved
}

// The exchanges only pair runs that are near each other in the list. Where a day has few runs, it
// pays to pair those that are near in date, and where it has many, those of like length.
fn exchange_by_date_and_length(
  edit groups: [List<Size>],
  needs: [Positive],
  windows: [Window],
  positions: Positive,
) {
  proved require divides(groups, needs.size, positions) and have_days(groups, windows)
  claim is_no_worse(groups, old groups, needs, positions) and have_days(groups, windows)

  exchanges.improve(edit groups, needs, windows, positions)
  groups.sort_by_int(group => grouping.length(group, needs, positions))
  exchanges.improve(edit groups, needs, windows, positions)
}

// All the jobs in one list, and each group as indexes into that.
fn numbered(groups: [List<Job>], paper: ProofOnly<Paper>) -> (List<Job>, List<List<Size>>) {
  proved require every group in groups { 1 <= group.size <= paper.positions }
  claim are_numbered(groups, result.1, result.0, paper.positions)

  var jobs = List<Job>(), indexes = List<List<Size>>()
  for k, group in groups {
    invariant are_numbered(groups[..k], indexes, jobs, paper.positions)

    indexes.push(List.filled_by(group.size, i => Size(jobs.size + i)))
    jobs.extend(group)
  }

  (jobs, indexes)
}

fn job_count(groups: [List<Job>]) -> Int { groups.sum(group => group.size) }

// The days that suit every job in these groups.
fn common_days(groups: [List<Job>], setup: Setup) -> Window {
  var common = calendar.any_day
  for group in groups { common = common.overlap(calendar.common_days(group, setup)) }
  common
}
