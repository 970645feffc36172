// The votes on a field whose domain has labels. Labels have no order, so each one is weighed
// against every vote.

import ./cards { Peak }
import ./labels { Labels }
import ./regions { Condition, Domain }

// It's pleased by these labels. `bars_numbers` says that it's pleased by none of the domain's
// numbers.
pub data Vote { labels: Labels, stake: u64, bars_numbers: Bool }

// A condition to split a region on. The hotter it is, the more both sides have to lose.
pub data Dispute { condition: Condition, heat: F64 }

// The stakes of the votes that no number pleases.
pub fn number_loss(votes: [Vote]) -> i128 {
  claim never panics
  claim result == stake_against_numbers(votes) and 0 <= result <= poll_stake(votes)

  var loss: i128 = 0
  for vote in votes {
    if vote.bars_numbers { loss += vote.stake }
  }

  loss
}

// Returns the label that loses least, and what it loses, in votes and by falling short of the peak.
pub fn best_label(votes: [Vote], labels: [Int], peak: Peak) -> (Int, i128) {
  proved require not labels.is_empty()
  claim never panics
  claim 0 <= result.1 <= poll_stake(votes)
  claim every label in labels { result.1 <= stake_against(votes, label) }

  var best = labels[0], least = label_loss(votes, best) + peak.label_loss(best)
  for label in labels[1..] {
    if least == 0 { break }
    loss = label_loss(votes, label) + peak.label_loss(label)
    if loss < least { (best, least) = (label, loss) }
  }

  (best, least)
}

fn label_loss(votes: [Vote], label: Int) -> i128 {
  claim never panics
  claim result == stake_against(votes, label) and 0 <= result <= poll_stake(votes)

  var loss: i128 = 0
  for vote in votes {
    // A branch here would be hard to predict.
    loss += vote.stake * u64(not vote.labels.has(label))
  }

  loss
}

// Proposes to split off the best label, with any others that every vote treats as it does. That
// settles all those votes at once. Returns none if the best label pleases every vote.
pub fn label_dispute(votes: [Vote], field: Int, domain: Domain, peak: Peak) -> Dispute? {
  proved require not domain.labels.is_empty()
  claim never panics
  claim if result is some(dispute) {
    dispute.condition.field == field and dispute.condition.divides(domain)
  }

  labels = domain.labels.list()
  (best, _) = best_label(votes, labels, peak)
  if votes.all(vote => vote.labels.has(best)) { return none }

  alike = labels.filter(label => votes.all(vote => vote.labels.has(label) == vote.labels.has(best)))

  // The smaller the share of the labels that's split off, the more splits the field will take.
  var pleased = 0.0
  for vote in votes {
    if vote.labels.has(best) { pleased += F64(vote.stake) }
  }

  heat = (F64(label_loss(votes, best)) + 1.0) * (pleased + 1.0) * F64(alike.size) / F64(labels.size)
  condition = Condition { field, cut: domain.high, side: :right, labels: Labels.of(alike) }
  if condition.divides(domain) { Dispute { condition, heat } } else { none }
}

pub spec fn poll_stake(votes: [Vote]) -> Int {
  claim result >= 0

  votes.sum(vote => Int(vote.stake))
}

pub spec fn stake_against_numbers(votes: [Vote]) -> Int {
  claim result >= 0

  votes.sum(vote => if vote.bars_numbers { Int(vote.stake) } else { 0 })
}

pub spec fn stake_against(votes: [Vote], label: Int) -> Int {
  claim result >= 0

  votes.sum(vote => if vote.labels.list().has(label) { 0 } else { Int(vote.stake) })
}
