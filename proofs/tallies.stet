// Lemmas about the tallies' sums, and the terms for their loops.

part of tallies

spec fn is_left_total(total: Support, tallies: [Tally]) -> Bool {
  total.votes == tallies.sum(tally => tally.left.votes)
    and total.stake == tallies.sum(tally => tally.left.stake)
}

spec fn is_right_total(total: Support, tallies: [Tally]) -> Bool {
  total.votes == tallies.sum(tally => tally.right.votes)
    and total.stake == tallies.sum(tally => tally.right.stake)
}

// No sum is negative, and none is less than one of its terms.
spec fn are_small(tallies: [Tally]) -> Bool {
  left_stake = tallies.sum(tally => tally.left.stake)
  right_stake = tallies.sum(tally => tally.right.stake)
  min(left_stake, right_stake) >= 0
    and left_stake + right_stake == tally_stake(tallies)
    and min(votes_for(tallies, :left), votes_for(tallies, :right)) >= 0
    and every tally in tallies {
      tally.left.votes <= votes_for(tallies, :left)
        and tally.right.votes <= votes_for(tallies, :right)
        and tally.left.stake + tally.right.stake <= tally_stake(tallies)
    }
}

proof fn has_small_sums(tallies: [Tally]) {
  require are_counts(tallies)
  claim are_small(tallies)
}

proof fn has_small_parts(tallies: [Tally], at: Int) {
  require are_counts(tallies), 0 <= at <= tallies.size
  claim are_small(tallies[..at]) and are_small(tallies[at..])

  // Each part is a list of tallies in its own right.
  has_small_sums(tallies[..at])
  has_small_sums(tallies[at..])  // The part from `at` on is small for the same reason.
}

proof fn is_past_cuts(tallies: [Tally], count: Int, low: Int, high: Int) {
  require have_rising_cuts(tallies), 0 <= count <= tallies.size
  require count == 0 or tallies[count - 1].cut < low
  require count == tallies.size or high <= tallies[count].cut
  claim every number in low..=high { tally_loss(tallies, number) == loss_past(tallies, count) }

  prove every number in low..=high { tally_loss(tallies, number) == loss_past(tallies, count) } by {
    // A number goes against the left side of each cut that it has passed.
    prove tally_loss(tallies[..count], number) == tallies[..count].sum(tally => tally.left.stake)

    // It goes against the right side of the rest.
    prove tally_loss(tallies[count..], number) == tallies[count..].sum(tally => tally.right.stake)
  }
}
