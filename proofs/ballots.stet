// Lemmas about a ballot's sums.

part of ballots

proof fn has_small_slots(tallies: [List<Tally>], slot: Int) {
  require 0 <= slot < tallies.size, every each in tallies { are_counts(each) }
  claim 0 <= stake_of(tallies[..slot])
  claim stake_of(tallies[..slot]) + tally_stake(tallies[slot]) <= stake_of(tallies)
}

// A value that's at the peak can only lose what's at stake in the votes.
proof fn loses_only_stakes(tallies: [Tally], votes: [Vote], peak: Peak) {
  require are_counts(tallies)
  claim any value: Value {
    peak.place.covers(value)
      and value_loss(tallies, votes, value) <= tally_stake(tallies) + poll_stake(votes)
  }

  value = peak.place.sample()
  prove tally_stake(tallies) >= 0
  prove tally_loss(tallies, peak.place.low) <= tally_stake(tallies)
  prove peak.place.covers(value)
    and value_loss(tallies, votes, value) <= tally_stake(tallies) + poll_stake(votes)
}

proof fn changes_one_poll(
  tallies: [List<Tally>],
  before: [List<Vote>],
  after: [List<Vote>],
  slot: Int,
  point: [Value],
  end: Int,
) {
  require 0 <= slot < tallies.size, 0 <= end <= tallies.size
  require every other in 0..tallies.size {
    other == slot or identical(poll_at(after, other), poll_at(before, other))
  }

  claim loss_before(tallies, after, end, point) - loss_before(tallies, before, end, point)
    == if slot < end {
      value_loss(tallies[slot], poll_at(after, slot), point.get(slot))
        - value_loss(tallies[slot], poll_at(before, slot), point.get(slot))
    } else {
      0
    }

  decreases end

  if end > 0 {
    changes_one_poll(tallies, before, after, slot, point, end - 1)
  }
}
