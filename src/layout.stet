// How covers fit on one sheet. All of them get the same number of impressions, so a cover that
// needs more copies takes more positions.
import ./impossible { impossible }
import ./orders { Positive }

// The fewest positions that give a cover its copies in a run of this length.
pub fn positions_for(need: Positive, impressions: Positive) -> Positive {
  claim result * impressions >= need
  claim (result - 1) * impressions < need

  need.ceil_div(impressions)
}

pub spec fn positions_taken(needs: [Int], impressions: Int) -> Int {
  require impressions >= 1

  needs.sum(need => need.ceil_div(impressions))
}

// The length of the shortest run, found by trying each in turn.
pub spec fn least_length(needs: [Int], positions: Int) -> Int {
  opaque

  claim 1 <= result <= max(needs.sum(need => need.abs()), 1)
  claim if needs.size <= positions { positions_taken(needs, result) <= positions }
  claim every shorter in 1..result { positions_taken(needs, shorter) > positions }

  longest = max(needs.sum(need => need.abs()), 1)
  for length in 1..longest {
    invariant every shorter in 1..length { positions_taken(needs, shorter) > positions }

    if positions_taken(needs, length) <= positions { return length }
  }

  prove every need in needs { need <= longest }
  proof one_position_each(needs, longest)
  longest
}

pub fn total_positions(needs: [Positive], impressions: Positive) -> Int {
  claim result == positions_taken(needs, impressions)

  needs.sum(need => positions_for(need, impressions))
}

pub fn fits(needs: [Positive], impressions: Positive, positions: Positive) -> Bool {
  claim result == (positions_taken(needs, impressions) <= positions)

  total_positions(needs, impressions) <= positions
}

// The fewest impressions that give each cover the copies that it needs.
pub fn shortest_run(needs: [Positive], positions: Positive) -> Positive {
  require needs.size <= positions
  claim positions_taken(needs, result) <= positions
  claim result == least_length(needs, positions)
  claim every shorter: Positive {
    if shorter < result and needs.size > 0 { positions_taken(needs, shorter) > positions }
  }

  if needs.size > 0 and positions <= most_to_deal { return dealt_length(needs, positions) }

  // A run as long as the largest need always fits, with one position for each cover. On a full
  // sheet, nothing shorter does.
  var long_enough: Positive = needs.max() else 1
  var too_short = if needs.size == positions { long_enough - 1 } else { 0 }
  while long_enough - too_short > 1 {
    // The answer stays above `too_short`, and no higher than `long_enough`.
    invariant positions_taken(needs, long_enough) <= positions
    invariant too_short == 0 or positions_taken(needs, too_short) > positions

    middle: Positive = too_short + (long_enough - too_short) / 2
    if fits(needs, middle, positions) { long_enough = middle } else { too_short = middle }
  }

  prove every shorter: Positive {
    if shorter <= too_short { positions_taken(needs, shorter) > positions }
  } by {
    shorter_takes_more(needs, shorter, too_short)
  }

  long_enough
}

// On a sheet with no more positions than this, dealing them out is quicker than halving.
const most_to_deal = 16

// Gives each cover a position, and then each spare one to the cover that sets the run's length.
fn dealt_length(needs: [Positive], positions: Positive) -> Positive {
  proved require 0 < needs.size <= positions <= most_to_deal
  claim positions_taken(needs, result) <= positions
  claim every shorter in 1..result { positions_taken(needs, shorter) > positions }

  var given: [Positive; most_to_deal] = [1; most_to_deal]
  var lengths: [Positive; most_to_deal] = [1; most_to_deal]
  for i, need in needs { lengths[i] = need }

  var longest = place_of_largest(lengths[..needs.size])
  for dealt in needs.size..positions {
    invariant given[..needs.size].sum() == dealt and longest < needs.size
    invariant every k in 0..needs.size {
      lengths[k] == needs[k].ceil_div(given[k])
        and lengths[k] <= lengths[longest]
        and (given[k] == 1 or needs[k].ceil_div(given[k] - 1) >= lengths[longest])
    }

    given[longest] += 1
    lengths[longest] = needs[longest].ceil_div(given[longest])
    longest = place_of_largest(lengths[..needs.size])
  }

  proof dealing_is_shortest(needs, given[..needs.size], longest, lengths[longest])
  lengths[longest]
}

fn place_of_largest(lengths: [Positive]) -> Size {
  proved require lengths.size > 0
  claim result < lengths.size and every length in lengths { length <= lengths[result] }

  lengths.find_max_by(length => length) else impossible("there's a cover")
}

// Each cover needs all that it was given for any shorter run, and the longest needs more.
proof fn dealing_is_shortest(needs: [Int], given: [Int], longest: Int, length: Int) {
  require given.size == needs.size, 0 <= longest < needs.size
  require every k in 0..needs.size {
    needs[k] >= 1
      and given[k] >= 1
      and needs[k].ceil_div(given[k]) <= length
      and (given[k] == 1 or needs[k].ceil_div(given[k] - 1) >= length)
  }

  require needs[longest].ceil_div(given[longest]) == length
  claim positions_taken(needs, length) <= given.sum()
  claim every shorter in 1..length { positions_taken(needs, shorter) > given.sum() }

  prove every shorter in 1..length { positions_taken(needs, shorter) > given.sum() } by {
    prove every k in 0..needs.size { needs[k].ceil_div(shorter) >= given[k] }

    // This is the one position too many.
    prove needs[longest].ceil_div(shorter) > given[longest]
  }
}

pub proof fn shorter_takes_more(needs: [Int], shorter: Int, longer: Int) {
  require every need in needs { need >= 1 }
  claim if 1 <= shorter <= longer {
    positions_taken(needs, shorter) >= positions_taken(needs, longer)
  }
}

proof fn one_position_each(needs: [Int], length: Int) {
  require length >= 1, every need in needs { need <= length }
  claim positions_taken(needs, length) <= needs.size
}

pub proof fn order_is_ignored(a: [Int], b: [Int], positions: Int) {
  require is_permutation(a, b)
  claim least_length(a, positions) == least_length(b, positions)
}

pub proof fn positions_hold_the_copies(needs: [Int], length: Int) {
  require length >= 1
  claim needs.sum() <= positions_taken(needs, length) * length

  if needs.size > 0 { positions_hold_the_copies(needs[..needs.size - 1], length) }
}
