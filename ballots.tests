import ./cards { Card }
import ./labels { Labels }
import ./regions { Side }

type Small = Int where 0 <= it <= 2
data CutVote { slot: Small, cut: Small, side: Side, stake: u8 }

fn numbers() -> List<Domain> { List.filled(3, Domain.between(0, 3)) }

fn Ballot.loss_without_cards(self, region: [Domain]) -> i128 {
  card = Card.new([], :raise)
  @least_loss(region, region.map(domain => card.peak(domain, near: 0)))
}

fn Ballot.dispute_without_cards(self, region: [Domain]) -> Condition? {
  card = Card.new([], :raise)
  @hottest_dispute(region, region.map(domain => card.peak(domain, near: 0)), slack: 0)
}

fn ballot_of(votes: [CutVote]) -> Ballot {
  var ballot = Ballot.new(3)
  for vote in votes {
    ballot.vote(
      Condition { slot: vote.slot, cut: vote.cut, side: vote.side },
      vote.stake,
      numbers(),
    )
  }

  ballot
}

test "the split is where both sides have most to lose" {
  ballot = ballot_of([
    CutVote { slot: 0, cut: 1, side: :left, stake: 90 },
    CutVote { slot: 0, cut: 1, side: :right, stake: 1 },
    CutVote { slot: 1, cut: 2, side: :left, stake: 20 },
    CutVote { slot: 1, cut: 2, side: :right, stake: 30 },
  ])

  expect ballot.dispute_without_cards(numbers()) == Condition { slot: 1, cut: 2, side: :right }
  expect ballot.loss_without_cards(numbers()) == 21
}

test "a cleared ballot has no votes" (votes: List<CutVote>) {
  var ballot = ballot_of(votes)
  ballot.clear()
  expect ballot.loss_without_cards(numbers()) == 0
    and ballot.dispute_without_cards(numbers()) is none
}

test "a ballot agrees with trying every record" (votes: List<CutVote>) {
  var losses = List<Int>(), can_please_all = false
  for number in 0..64 {
    record = [number % 4, number / 4 % 4, number / 16]
    lost = votes.filter(vote => (record[vote.slot] <= vote.cut) != (vote.side is :left))
    losses.push(lost.sum(vote => Int(vote.stake)))
    if lost.is_empty() { can_please_all = true }
  }

  ballot = ballot_of(votes)
  expect Int(ballot.loss_without_cards(numbers())) == losses.min()
  expect (ballot.dispute_without_cards(numbers()) is none) == can_please_all
}

data LabelVote { cut: Small, side: Side, takes: [Bool; 3], stake: u8 }

test "a ballot on labels agrees with trying every value" (
  votes: List<LabelVote>,
  has_numbers: Bool,
) {
  // Only a cut of 1 divides these numbers. The others divide them from some of the labels.
  numbers: List<Int> = if has_numbers { [1, 2] } else { [] }
  region: List<Domain> = [Domain { low: 1, high: numbers.size, labels: Labels.of([0, 1, 2]) }]
  var ballot = Ballot.new(1), cast = List<LabelVote>()
  for vote in votes {
    labels = Labels.of([0, 1, 2].filter(label => vote.takes[label]))
    condition = Condition { slot: 0, cut: vote.cut, side: vote.side, labels }
    if not condition.is_open(region) { continue }
    ballot.vote(condition, vote.stake, region)
    cast.push(vote)
  }

  lost = [0, 1, 2].map(label => cast.filter(vote => not vote.takes[label]))
    + numbers.map(number => cast.filter(vote => (number <= vote.cut) != (vote.side is :left)))
  expect Int(ballot.loss_without_cards(region))
    == lost.map(each => each.sum(vote => Int(vote.stake))).min()
  match ballot.dispute_without_cards(region) {
    some(dispute) => expect dispute.is_open(region)
    none => expect lost.any(each => each.is_empty())
  }
}
