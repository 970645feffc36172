// Lemmas about a ballot's sums, and the terms for its loops.

part of ballots

spec fn is_left_total(total: Support, tallies: [Tally]) -> Bool {
  total.votes == tallies.sum(tally => tally.left.votes)
    and total.stake == tallies.sum(tally => tally.left.stake)
}

spec fn is_right_total(total: Support, tallies: [Tally]) -> Bool {
  total.votes == tallies.sum(tally => tally.right.votes)
    and total.stake == tallies.sum(tally => tally.right.stake)
}

// No vote for the left of one of the first `count` cuts clashes with another.
spec fn is_calm(tallies: [Tally], count: Int) -> Bool {
  every i in 0..min(count, tallies.size) {
    every j in i..tallies.size { tallies[i].left.votes == 0 or tallies[j].right.votes == 0 }
  }
}

proof fn has_small_slots(tallies: [List<Tally>], slot: Int) {
  require 0 <= slot < tallies.size, every each in tallies { are_counts(each) }
  claim 0 <= stake_of(tallies[..slot])
  claim stake_of(tallies[..slot]) + field_stake(tallies[slot]) <= stake_of(tallies)
}

// No sum is negative, and none is less than one of its terms.
spec fn are_small(tallies: [Tally]) -> Bool {
  left_stake = tallies.sum(tally => tally.left.stake)
  right_stake = tallies.sum(tally => tally.right.stake)
  min(left_stake, right_stake) >= 0
    and left_stake + right_stake == field_stake(tallies)
    and min(votes_for(tallies, :left), votes_for(tallies, :right)) >= 0
    and every tally in tallies {
      tally.left.votes <= votes_for(tallies, :left)
        and tally.right.votes <= votes_for(tallies, :right)
        and tally.left.stake + tally.right.stake <= field_stake(tallies)
    }
}

proof fn has_small_sums(tallies: [Tally]) {
  require are_counts(tallies)
  claim are_small(tallies)
}

proof fn has_small_parts(tallies: [Tally], at: Int) {
  require are_counts(tallies), 0 <= at <= tallies.size
  claim are_small(tallies[..at]) and are_small(tallies[at..])

  // Each part is a list of tallies in its own right.
  has_small_sums(tallies[..at])
  has_small_sums(tallies[at..])  // The part from `at` on is small for the same reason.
}

proof fn is_past_cuts(tallies: [Tally], count: Int, low: Int, high: Int) {
  require is_rising(tallies), 0 <= count <= tallies.size
  require count == 0 or tallies[count - 1].cut < low
  require count == tallies.size or high <= tallies[count].cut
  claim every number in low..=high { field_loss(tallies, number) == loss_past(tallies, count) }

  prove every number in low..=high { field_loss(tallies, number) == loss_past(tallies, count) } by {
    // A number goes against the left side of each cut that it has passed.
    prove field_loss(tallies[..count], number) == tallies[..count].sum(tally => tally.left.stake)

    // It goes against the right side of the rest.
    prove field_loss(tallies[count..], number) == tallies[count..].sum(tally => tally.right.stake)
  }
}

// A value that's at the peak can only lose what's at stake in the votes.
proof fn loses_only_stakes(tallies: [Tally], votes: [Vote], peak: Peak) {
  require are_counts(tallies)
  claim any value: Value {
    peak.place.covers(value)
      and value_loss(tallies, votes, value) <= field_stake(tallies) + poll_stake(votes)
  }

  value = peak.place.sample()
  prove field_stake(tallies) >= 0
  prove field_loss(tallies, peak.place.low) <= field_stake(tallies)
  prove peak.place.covers(value)
    and value_loss(tallies, votes, value) <= field_stake(tallies) + poll_stake(votes)
}

proof fn changes_one_poll(
  tallies: [List<Tally>],
  before: [List<Vote>],
  after: [List<Vote>],
  slot: Int,
  point: [Value],
  end: Int,
) {
  require 0 <= slot < tallies.size, 0 <= end <= tallies.size
  require every other in 0..tallies.size {
    other == slot or identical(poll_at(after, other), poll_at(before, other))
  }

  claim loss_before(tallies, after, end, point) - loss_before(tallies, before, end, point)
    == if slot < end {
      value_loss(tallies[slot], poll_at(after, slot), point.get(slot))
        - value_loss(tallies[slot], poll_at(before, slot), point.get(slot))
    } else {
      0
    }

  decreases end

  if end > 0 {
    changes_one_poll(tallies, before, after, slot, point, end - 1)
  }
}
