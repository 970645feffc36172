import random { Rng }
import ./cards { Card }

// They may be nearly any share of the numbers below 400.
fn random_labels(edit rng: Rng) -> Labels {
  share = rng.below(21)
  Labels.of(List.filled_by(400, at => Int(at)).filter(_ => rng.below(20) < share))
}

test "hundreds of labels each lose the stakes of the votes that they go against" (seed: u64) {
  var rng = random.new(seed)
  labels = random_labels(edit rng)
  if labels.is_empty() { return }  // A domain can't be empty.
  votes = List.filled_by(rng.below(8), _ => {
    Vote { labels: random_labels(edit rng), stake: u64(rng.below(9)), bars_numbers: true }
  })

  (card, domain) = (Card.new([], :raise), Domain.of_labels(labels))
  peak = card.peak(domain, near: 0)
  against = labels.list().map(label => votes.filter(vote => not vote.labels.list().has(label)))
  expect label_losses(votes, labels, peak)
    == against.map(each => each.sum(vote => i128(vote.stake)))
  if label_dispute(votes, 0, domain, peak, rng.below(9)) is some(dispute) {
    expect dispute.condition.is_open([domain])
  }
}
