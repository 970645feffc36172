// The votes on a slot's numbers. There's a tally for each cut that was voted on, in rising order of
// the cuts, so that one pass finds what every number loses.

part proofs/tallies

import ./cards { Peak }
import ./ceilings { max_shortfall, max_stake, max_votes }
import ./disputes { Dispute }
import ./regions { Condition, Domain, Side }

pub data Tally { cut: Int, left: Support = Support {}, right: Support = Support {} }

pub data Support { votes: Int = 0, stake: i128 = 0 }

fn Support.plus(self, other: Support) -> Support {
  Support { votes: @votes + other.votes, stake: @stake + other.stake }
}

fn Support.minus(self, other: Support) -> Support {
  Support { votes: @votes - other.votes, stake: @stake - other.stake }
}

// A vote with nothing at stake still has some weight.
fn Support.weight(self) -> F64 { F64(@stake + @votes) }

pub fn add_vote(edit tallies: List<Tally>, condition: Condition, stake: u64) {
  proved require have_rising_cuts(tallies) and are_counts(tallies)
  proved require tally_stake(tallies) + stake <= max_stake
    and votes_for(tallies, condition.side) < max_votes
  claim never panics
  claim have_rising_cuts(tallies) and are_counts(tallies)
  claim tally_stake(tallies) == tally_stake(old tallies) + stake
  claim votes_for(tallies, :left) == votes_for(old tallies, :left) + Int(condition.side is :left)
  claim votes_for(tallies, :right) == votes_for(old tallies, :right) + Int(condition.side is :right)

  // The vote is counted at its own cut and side, where hottest_cut looks for clashes, and no other
  // comes or goes. The claim on losses can't say that of a vote with nothing at stake.
  claim every other: Condition {
    is_voted(tallies, other)
      == (is_voted(old tallies, other)
        or (other.cut == condition.cut and other.side == condition.side))
  }

  claim every number: Int {
    tally_loss(tallies, number)
      == tally_loss(old tallies, number)
        + if (number <= condition.cut) == (condition.side is :left) { 0 } else { stake }
  }

  proof has_small_sums(tallies)
  at = tallies.partition_point(tally => tally.cut < condition.cut)
  if at == tallies.size or tallies[at].cut != condition.cut {
    tallies.insert(at, Tally { cut: condition.cut })
  }

  edit support = if condition.side is :left { tallies[at].left } else { tallies[at].right }
  support = support.plus(Support { votes: 1, stake })
}

// The least that any of the domain's numbers loses, in tallies and by falling short of the peak. It
// starts with the numbers that are left of every cut, and moves past one cut at a time.
pub fn least_number_loss(tallies: [Tally], domain: Domain, peak: Peak) -> i128 {
  proved require have_rising_cuts(tallies)
    and are_counts(tallies)
    and tally_stake(tallies) <= max_stake
  proved require domain.has_numbers() and peak.is_of(domain)
  proved require every tally in tallies { domain.low <= tally.cut < domain.high }
  claim never panics
  claim 0 <= result <= tally_stake(tallies) + max_shortfall
  claim every number in domain.low..=domain.high {
    result <= tally_loss(tallies, number) + peak.loss(:number(number))
  }

  var loss: i128 = 0
  for at, tally in tallies {
    invariant loss == tallies[..at].sum(each => each.right.stake)

    proof has_small_parts(tallies, at + 1)
    loss += tally.right.stake
  }

  proof has_small_parts(tallies, 0)
  proof is_past_cuts(tallies, 0, domain.low, cell_end(tallies, 0, domain))
  var least = loss + peak.least_loss(domain.low, cell_end(tallies, 0, domain))
  for at, tally in tallies {
    invariant loss == loss_past(tallies, at) and 0 <= least <= tally_stake(tallies) + max_shortfall
    invariant every number in domain.low..=cell_end(tallies, at, domain) {
      least <= tally_loss(tallies, number) + peak.loss(:number(number))
    }

    (low, high) = (tally.cut + 1, cell_end(tallies, at + 1, domain))
    proof has_small_parts(tallies, at + 1)
    proof is_past_cuts(tallies, at + 1, low, high)
    loss += tally.left.stake - tally.right.stake
    least = min(least, loss + peak.least_loss(low, high))
  }

  least
}

// The highest of the domain's numbers that's to the right of just this many cuts.
fn cell_end(tallies: [Tally], count: Int, domain: Domain) -> Int {
  tallies.get(count)?.cut else domain.high
}

// Proposes the cut where the most is at stake on both sides, with its better supported side first.
pub fn hottest_cut(tallies: [Tally], slot: Int) -> Dispute? {
  proved require have_rising_cuts(tallies) and are_counts(tallies) and has_few_votes(tallies)
  proved require tally_stake(tallies) <= max_stake
  claim never panics
  claim if result is some(dispute) {
    dispute.condition.slot == slot and any tally in tallies { tally.cut == dispute.condition.cut }
  }

  // No clash is overlooked, even if nothing is at stake. Answers don't depend on this, since a
  // search that's told of no dispute still finds a split, but it would be splitting blindly.
  claim if result is none { is_calm(tallies, tallies.size) }

  // These are the votes that need the value to be left of the current cut, and right of it.
  var left = Support {}, right = Support {}
  for at, tally in tallies {
    invariant is_right_total(right, tallies[..at])

    proof has_small_parts(tallies, at + 1)
    right = right.plus(tally.right)
  }

  var hottest: (Int, Side)? = none, most_heat = 0.0
  for at, tally in tallies {
    invariant is_left_total(left, tallies[..at]) and is_right_total(right, tallies[at..])
    invariant if hottest is some((cut, _)) {
      any each in tallies { each.cut == cut }
    }

    invariant if hottest is none { is_calm(tallies, at) }

    proof has_small_parts(tallies, at)
    proof has_small_parts(tallies, at + 1)
    left = left.plus(tally.left)
    if left.votes > 0 and right.votes > 0 {
      heat = left.weight() * right.weight()
      if hottest is none or heat > most_heat {
        side: Side = if left.stake > right.stake { :left } else { :right }
        (hottest, most_heat) = ((tally.cut, side), heat)
      }
    }

    right = right.minus(tally.right)
  }

  (cut, side) = try hottest
  Dispute { condition: Condition { slot: slot, cut, side }, priority: :heat(most_heat) }
}

pub spec fn is_voted(tallies: [Tally], condition: Condition) -> Bool {
  any tally in tallies {
    tally.cut == condition.cut
      and (if condition.side is :left { tally.left.votes } else { tally.right.votes }) > 0
  }
}

// No vote for the left of one of the first `count` cuts clashes with another.
pub spec fn is_calm(tallies: [Tally], count: Int) -> Bool {
  every i in 0..min(count, tallies.size) {
    every j in i..tallies.size { tallies[i].left.votes == 0 or tallies[j].right.votes == 0 }
  }
}

pub spec fn votes_for(tallies: [Tally], side: Side) -> Int {
  if side is :left {
    tallies.sum(tally => tally.left.votes)
  } else {
    tallies.sum(tally => tally.right.votes)
  }
}

pub spec fn tally_stake(tallies: [Tally]) -> Int {
  tallies.sum(tally => tally.left.stake + tally.right.stake)
}

// Nothing is negative, and each cut has had a vote.
pub spec fn are_counts(tallies: [Tally]) -> Bool {
  every tally in tallies {
    min(tally.left.votes, tally.right.votes) >= 0
      and min(tally.left.stake, tally.right.stake) >= 0
      and tally.left.votes + tally.right.votes > 0
  }
}

pub spec fn has_few_votes(tallies: [Tally]) -> Bool {
  votes_for(tallies, :left) <= max_votes and votes_for(tallies, :right) <= max_votes
}

// The stakes that a number goes against.
pub spec fn tally_loss(tallies: [Tally], number: Int) -> Int {
  tallies.sum(tally => if number <= tally.cut { tally.right.stake } else { tally.left.stake })
}

// The loss of a value that's to the right of just this many cuts.
spec fn loss_past(tallies: [Tally], count: Int) -> Int {
  require 0 <= count <= tallies.size

  tallies[..count].sum(tally => tally.left.stake) + tallies[count..].sum(tally => tally.right.stake)
}

pub spec fn have_rising_cuts(tallies: [Tally]) -> Bool {
  every j in 0..tallies.size {
    every i in 0..j { tallies[i].cut < tallies[j].cut }
  }
}
