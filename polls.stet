// The votes on a slot's labels. Labels have no order, so each one's loss is
// worked out.

import ./cards { Peak }
import ./ceilings { is_bounded, max_gain, max_label_loss, max_lead, max_poll_stake }
import ./disputes { Dispute, Priority }
import ./labels { Labels, are_dense }
import ./regions { Condition, Domain }

// Up to this many labels, it's quickest to weigh each against every vote.
const few_labels = 64

// It's pleased by these labels. `bars_numbers` says that it's pleased by none of the domain's
// numbers.
pub data Vote { labels: Labels, stake: u64, bars_numbers: Bool }

// The stakes of the votes that no number pleases.
pub fn number_loss(votes: [Vote]) -> i128 {
  claim never panics
  claim result == stake_against_numbers(votes) and 0 <= result <= poll_stake(votes)

  var loss: i128 = 0
  for vote in votes {
    if vote.bars_numbers { loss += vote.stake }
  }

  loss
}

// The least that any of the labels loses, in votes and by falling short of the peak.
pub fn least_label_loss(votes: [Vote], labels: Labels, peak: Peak) -> i128 {
  proved require not labels.is_empty() and is_bounded(peak.gain, max_gain)
  claim never panics
  claim any label in labels.list() { result == full_loss(votes, peak, label) }
  claim every label in labels.list() { result <= full_loss(votes, peak, label) }

  losses = label_losses(votes, labels, peak)
  losses[position_of_least(losses)]
}

fn position_of_least(losses: [i128]) -> Int {
  proved require not losses.is_empty()
  claim never panics
  claim 0 <= result < losses.size and every loss in losses { losses[result] <= loss }

  losses.find_min_by(loss => loss) else never
}

// What each of the labels loses, in their order.
fn label_losses(votes: [Vote], labels: Labels, peak: Peak) -> List<i128> {
  proved require not labels.is_empty() and is_bounded(peak.gain, max_gain)
  claim never panics
  claim result.size == labels.list().size
  claim every at, loss in result {
    loss == full_loss(votes, peak, labels.list()[at]) and is_bounded(loss, max_label_loss)
  }

  list = labels.list()
  if list.size <= few_labels or not are_dense(list) {
    return list.map(label => label_loss(votes, label) + peak.label_loss(label))
  }

  losses = loss_table(votes, labels, list[list.size - 1] + 1)
  list.map(label => losses[label] + peak.label_loss(label))
}

// The stakes that each of the labels goes against, indexed by the label. A vote usually pleases
// very few labels or nearly all, so this only visits its exceptions.
fn loss_table(votes: [Vote], labels: Labels, size: Size) -> List<i128> {
  proved require every label in labels.list() { 0 <= label < size }
  claim never panics
  claim result.size == size
  claim every label in labels.list() {
    result[label] == stake_against(votes, label) and is_bounded(result[label], max_poll_stake)
  }

  var losses = List.filled(size, i128(0)), shared: i128 = 0
  for at, vote in votes {
    invariant losses.size == size and 0 <= shared <= at * max_lead
    invariant every loss in losses { is_bounded(loss, at * max_lead) }
    invariant every label in labels.list() {
      shared + losses[label] == stake_against(votes[..at], label)
        and shared + losses[label] <= at * max_lead
    }

    if 2 * vote.labels.list().size < labels.list().size {
      shared += vote.stake
      add_to_each(edit losses, labels.intersection(vote.labels), -i128(vote.stake))
    } else {
      add_to_each(edit losses, labels.difference(vote.labels), vote.stake)
    }
  }

  add_to_each(edit losses, labels, shared)
  losses
}

fn add_to_each(edit losses: List<i128>, labels: Labels, amount: i128) {
  proved require every label in labels.list() { 0 <= label < losses.size }
  proved require is_bounded(amount, max_poll_stake)
  proved require every loss in losses { is_bounded(loss, max_poll_stake) }
  claim never panics
  claim losses.size == old losses.size
  claim every label, loss in losses {
    loss == old losses[label] + if labels.list().has(label) { amount } else { 0 }
  }

  for label in labels.list() { losses[label] += amount }
}

fn label_loss(votes: [Vote], label: Int) -> i128 {
  claim never panics
  claim result == stake_against(votes, label) and 0 <= result <= votes.size * max_lead

  var loss: i128 = 0
  for vote in votes {
    // A branch here would be hard to predict.
    loss += vote.stake * u64(not vote.labels.has(label))
  }

  loss
}

// Proposes to split the labels, in one of three ways. Returns none if the best label pleases every
// vote. The region's bound is `slack` more than it needs to be.
pub fn label_dispute(
  votes: [Vote],
  slot: Int,
  domain: Domain,
  peak: Peak,
  slack: i128,
) -> Dispute? {
  proved require not domain.labels.is_empty() and is_bounded(peak.gain, max_gain)
  claim never panics
  claim if result is some(dispute) {
    dispute.condition.slot == slot and dispute.condition.divides(domain)
  }

  labels = domain.labels.list()
  losses = label_losses(votes, domain.labels, peak)
  least = position_of_least(losses)
  best = labels[least]
  if votes.all(vote => vote.labels.has(best)) { return none }

  // The smaller the share of the labels that's split off, the more splits the slot will take.
  heat = label_heat(votes, best) / F64(labels.size)
  if labels.size <= few_labels {
    alike = labels_like(best, domain.labels, votes)
    priority: Priority = :heat(heat * F64(alike.list().size))
    return dispute_on(slot, domain, alike, priority)
  }

  if few_hopeful_labels(domain.labels, losses, least, slack) is some(hopeful) {
    return dispute_on(slot, domain, hopeful, :urgent)
  }

  dispute_on(slot, domain, try labels_against_heaviest(best, domain.labels, votes), :heat(heat))
}

// The labels that every vote treats as it does the best. Splitting those off settles all the votes
// at once.
fn labels_like(best: Int, labels: Labels, votes: [Vote]) -> Labels {
  Labels.of(
    labels.list()
      .filter(label => votes.all(vote => vote.labels.has(label) == vote.labels.has(best)))
  )
}

// The labels that lose no more than `slack` beyond the least loss, unless that's over half of them.
// One step then rules out all the rest, and the later steps are far cheaper.
fn few_hopeful_labels(labels: Labels, losses: [i128], least: Int, slack: i128) -> Labels? {
  proved require losses.size == labels.list().size and 0 <= least < losses.size
  proved require every loss in losses { is_bounded(loss, max_label_loss) }

  var hopeful = List<Int>()
  for at, label in labels.list() {
    if losses[at] - losses[least] <= slack { hopeful.push(label) }
  }

  if 2 * hopeful.size <= losses.size { Labels.of(hopeful) } else { none }
}

// Finds the heaviest vote that the best label goes against, and returns all the labels that do.
// Splitting off a few at a time could take thousands of splits, and this takes one for each vote.
fn labels_against_heaviest(best: Int, labels: Labels, votes: [Vote]) -> Labels? {
  against = votes.filter(vote => not vote.labels.has(best))
  heaviest = try against.max_by(vote => vote.stake)
  labels.difference(heaviest.labels)
}

fn label_heat(votes: [Vote], label: Int) -> F64 {
  var pleased = 0.0
  for vote in votes {
    if vote.labels.has(label) { pleased += F64(vote.stake) }
  }

  (F64(label_loss(votes, label)) + 1.0) * (pleased + 1.0)
}

fn dispute_on(slot: Int, domain: Domain, take labels: Labels, priority: Priority) -> Dispute? {
  condition = Condition { slot: slot, cut: domain.high, side: :right, labels }
  if condition.divides(domain) { Dispute { condition, priority } } else { none }
}

pub spec fn full_loss(votes: [Vote], peak: Peak, label: Int) -> Int {
  stake_against(votes, label) + peak.loss(:label(label))
}

pub spec fn poll_stake(votes: [Vote]) -> Int {
  claim result >= 0

  votes.sum(vote => Int(vote.stake))
}

pub spec fn stake_against_numbers(votes: [Vote]) -> Int {
  claim 0 <= result <= poll_stake(votes)

  votes.sum(vote => if vote.bars_numbers { Int(vote.stake) } else { 0 })
}

pub spec fn stake_against(votes: [Vote], label: Int) -> Int {
  claim 0 <= result <= poll_stake(votes)

  votes.sum(vote => if vote.labels.list().has(label) { 0 } else { Int(vote.stake) })
}
