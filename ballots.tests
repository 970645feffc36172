type Small = Int where 0 <= it <= 2
data Vote { field: Small, cut: Small, side: Side, stake: u8 }

fn ballot_of(votes: [Vote]) -> Ballot {
  var ballot = Ballot.new(3)
  for vote in votes {
    ballot.vote(Condition { field: vote.field, cut: vote.cut, side: vote.side }, vote.stake)
  }

  ballot
}

test "the split is where both sides have most to lose" {
  ballot = ballot_of([
    Vote { field: 0, cut: 1, side: :left, stake: 90 },
    Vote { field: 0, cut: 1, side: :right, stake: 1 },
    Vote { field: 1, cut: 2, side: :left, stake: 20 },
    Vote { field: 1, cut: 2, side: :right, stake: 30 },
  ])

  expect ballot.hottest_dispute() == Condition { field: 1, cut: 2, side: :right }
  expect ballot.least_loss() == 21
}

test "a cleared ballot has no votes" (votes: List<Vote>) {
  var ballot = ballot_of(votes)
  ballot.clear()
  expect ballot.least_loss() == 0 and ballot.hottest_dispute() is none
}

test "a ballot agrees with trying every record" (votes: List<Vote>) {
  var losses = List<Int>(), can_please_all = false
  for number in 0..64 {
    record = [number % 4, number / 4 % 4, number / 16]
    lost = votes.filter(vote => (record[vote.field] <= vote.cut) != (vote.side is :left))
    losses.push(lost.sum(vote => Int(vote.stake)))
    if lost.is_empty() { can_please_all = true }
  }

  ballot = ballot_of(votes)
  expect Int(ballot.least_loss()) == losses.min()
  expect (ballot.hottest_dispute() is none) == can_please_all
}
