// Works out where trees pull in opposite directions, and how much that has to cost them.
//
// Each tree votes for the conditions that lead to its best leaf, and stakes on each one some of the
// score that it would lose without it. Two votes clash if no value of their slot satisfies both.

part proofs/ballots

import ./cards { Peak, are_peaks, shortfall }
import ./ceilings { max_stake, max_votes }
import ./disputes { Dispute }
import ./polls {
  Vote, least_label_loss, label_dispute, number_loss, poll_stake, stake_against,
  stake_against_numbers,
}
import ./regions { Condition, Domain, Value, covers }
import ./tallies {
  Tally, add_vote, are_counts, has_few_votes, have_rising_cuts, hottest_cut, is_voted,
  least_number_loss, tally_loss, tally_stake, votes_for,
}

// Each slot has tallies for its numbers, and one that has labels also has a poll. The list of polls
// only grows as they're needed, so that a model with no labels doesn't pay for it.
pub type Ballot { tallies: List<List<Tally>>, polls: List<List<Vote>> = [] }
  claim every tallies in @tallies {
    have_rising_cuts(tallies) and are_counts(tallies) and has_few_votes(tallies)
  }
  claim @polls.size <= @tallies.size and stake_of(@tallies) + stake_of_polls(@polls) <= max_stake

pub fn Ballot.new(slot_count: Size) -> Ballot {
  claim result.slot_count() == slot_count

  tallies = List.filled(slot_count, List<Tally>())

  // The prover finds this by itself here, but not in a project that imports the package.
  proof sum_bounds(tallies, each => tally_stake(each), 0, 0)
  Ballot { tallies }
}

pub fn Ballot.clear(edit self) {
  claim every point: List<Value> { @loss(point) == 0 }
  claim @slot_count() == (old self).slot_count() and @stake() == 0
  claim every condition: Condition { not @has_vote(condition) and @votes_like(condition) == 0 }
  claim every region: List<Domain> {
    if region.size == @slot_count() { @is_open_in(region) }
  }

  for edit tallies in @tallies { tallies.clear() }
  for edit votes in @polls { votes.clear() }
}

// A vote may count in a tally and in a poll, since those are about different values.
pub fn Ballot.vote(edit self, condition: Condition, stake: u64, region: [Domain]) {
  proved require @is_open_in(region) and condition.is_about(region) and condition.is_open(region)
  proved require @stake() + 2 * stake <= max_stake and @votes_like(condition) < max_votes
  claim never panics
  claim @is_open_in(region) and @stake() <= (old self).stake() + 2 * stake
  claim every other: Condition {
    @votes_like(other) <= (old self).votes_like(other) + Int(other.is_like(condition))
  }

  claim every point: List<Value> {
    if covers(region, point) {
      @loss(point) == (old self).loss(point) + if condition.holds(point) { 0 } else { stake }
    }
  }

  domain = region[condition.slot]
  if condition.divides_numbers(domain) { @vote_on_cut(condition, stake) }
  if not domain.labels.is_empty() {
    bars_numbers = not condition.takes_numbers(domain)
    @vote_in_poll(condition.slot, Vote { labels: condition.labels, stake, bars_numbers })
  }
}

fn Ballot.vote_on_cut(edit self, condition: Condition, stake: u64) {
  proved require 0 <= condition.slot < @slot_count()
  proved require @stake() + stake <= max_stake and @votes_like(condition) < max_votes
  claim never panics
  claim @slot_count() == (old self).slot_count() and @stake() == (old self).stake() + stake
  claim identical(@polls, old @polls)
  claim every other: Condition {
    @has_vote(other)
        == ((old self).has_vote(other) or (other.is_like(condition) and other.cut == condition.cut))
      and @votes_like(other) == (old self).votes_like(other) + Int(other.is_like(condition))
  }

  claim every point: List<Value> {
    @loss(point)
      == (old self).loss(point)
        + if point.get(condition.slot) is some(:number(_)) and not condition.holds(point) {
          stake
        } else {
          0
        }
  }

  proof has_small_slots(@tallies, condition.slot)
  add_vote(edit @tallies[condition.slot], condition, stake)
}

fn Ballot.vote_in_poll(edit self, slot: Int, take vote: Vote) {
  proved require 0 <= slot < @slot_count() and @stake() + vote.stake <= max_stake
  claim never panics
  claim identical(@tallies, old @tallies) and @stake() == (old self).stake() + old vote.stake
  claim every point: List<Value> {
    @loss(point)
      == (old self).loss(point) + match point.get(slot) {
        some(:number(_)) if old vote.bars_numbers => Int(old vote.stake)
        some(:label(label)) if not (old vote).labels.list().has(label) => Int(old vote.stake)
        else => 0
      }
  }

  @polls.grow_to(slot + 1, [])
  @polls[slot].push(vote)
  prove every point: List<Value> {
    @loss(point) - (old self).loss(point)
      == value_loss(@tallies[slot], poll_at(@polls, slot), point.get(slot))
        - value_loss(@tallies[slot], poll_at(old @polls, slot), point.get(slot))
  } by {
    changes_one_poll(@tallies, old @polls, @polls, slot, point, @tallies.size)
  }

  prove poll_at(@polls, slot) == poll_at(old @polls, slot) + [old vote]
}

fn Ballot.poll(self, slot: Int) -> [Vote] { @polls.get(slot) else return [] }

// The least that any record loses, where a record loses the stakes of the votes that it goes
// against, and whatever it falls short of the cards' peaks.
pub fn Ballot.least_loss(self, region: [Domain], peaks: [Peak]) -> i128 {
  proved require @is_open_in(region) and are_peaks(peaks, region)
  claim never panics
  claim 0 <= result <= @stake()
  claim every point: List<Value> {
    if covers(region, point) { result <= @loss(point) + shortfall(peaks, peaks.size, point) }
  }

  var total: i128 = 0
  for slot, tallies in @tallies {
    invariant 0
      <= total
      <= stake_of(@tallies[..slot]) + stake_of_polls(@polls[..min(slot, @polls.size)])
    invariant every point: List<Value> {
      if covers(region, point) {
        total <= loss_before(@tallies, @polls, slot, point) + shortfall(peaks, slot, point)
      }
    }

    proof has_small_slots(@tallies, slot)
    if tallies.is_empty() and @poll(slot).is_empty() { continue }
    total += least_value_loss(tallies, @poll(slot), region[slot], peaks[slot])
  }

  total
}

fn least_value_loss(tallies: [Tally], votes: [Vote], domain: Domain, peak: Peak) -> i128 {
  proved require have_rising_cuts(tallies)
    and are_counts(tallies)
    and tally_stake(tallies) + poll_stake(votes) <= max_stake
  proved require peak.is_of(domain)
    and every tally in tallies { domain.low <= tally.cut < domain.high }
  claim never panics
  claim 0 <= result <= tally_stake(tallies) + poll_stake(votes) by {
    loses_only_stakes(tallies, votes, peak)
  }

  claim every value: Value {
    if domain.covers(value) {
      result <= value_loss(tallies, votes, value) + peak.loss(value)
    }
  }

  if domain.labels.is_empty() { return least_number_loss(tallies, domain, peak) }
  least = least_label_loss(votes, domain.labels, peak)
  if domain.has_numbers() {
    min(least, least_number_loss(tallies, domain, peak) + number_loss(votes))
  } else {
    least
  }
}

// Finds the dispute with the highest priority, which is usually where the most is at stake on both
// sides, since splitting there lowers the bounds of both halves. Returns the side to try first, or
// none if it finds no votes that clash. That's the better supported side of a cut, but for labels
// it's the ones that label_dispute splits off.
pub fn Ballot.hottest_dispute(self, region: [Domain], peaks: [Peak], slack: i128) -> Condition? {
  proved require @is_open_in(region) and are_peaks(peaks, region)
  claim never panics
  claim if result is some(chosen) { chosen.is_about(region) and chosen.is_open(region) }

  var hottest: Dispute? = none
  for slot, tallies in @tallies {
    proof has_small_slots(@tallies, slot)
    if tallies.is_empty() and @poll(slot).is_empty() { continue }
    dispute = dispute_in(tallies, @poll(slot), slot, region[slot], peaks[slot], slack) else continue
    if hottest is some(earlier) and not dispute.priority.outranks(earlier.priority) { continue }
    hottest = dispute
  }

  hottest?.condition
}

fn dispute_in(
  tallies: [Tally],
  votes: [Vote],
  slot: Int,
  domain: Domain,
  peak: Peak,
  slack: i128,
) -> Dispute? {
  proved require have_rising_cuts(tallies) and are_counts(tallies) and has_few_votes(tallies)
  proved require tally_stake(tallies) <= max_stake
  proved require every tally in tallies { domain.low <= tally.cut < domain.high }
  proved require peak.is_of(domain)
  claim never panics
  claim if result is some(dispute) {
    dispute.condition.slot == slot and dispute.condition.divides(domain)
  }

  if domain.labels.is_empty() { return hottest_cut(tallies, slot) }
  dispute = try label_dispute(votes, slot, domain, peak, slack)

  // Unless a vote bars all the numbers, they're only in dispute if votes clash at a cut.
  if votes.any(vote => vote.bars_numbers) { dispute } else { hottest_cut(tallies, slot) }
}

// Whether the region has records on both sides of every cut that was voted on.
pub spec fn Ballot.is_open_in(self, region: [Domain]) -> Bool {
  region.size == @tallies.size and every slot, tallies in @tallies {
    every tally in tallies { region[slot].low <= tally.cut < region[slot].high }
  }
}

pub spec fn Ballot.slot_count(self) -> Int { @tallies.size }

// Whether this side of this cut has a vote. The claims on it say that a ballot has just the votes
// that were cast since it was cleared, so that a search splits where its trees really clash.
pub spec fn Ballot.has_vote(self, condition: Condition) -> Bool {
  0 <= condition.slot < @tallies.size and is_voted(@tallies[condition.slot], condition)
}

// The number of votes for the same side of any cut in the same slot.
pub spec fn Ballot.votes_like(self, condition: Condition) -> Int {
  tallies = @tallies.get(condition.slot) else return 0
  votes_for(tallies, condition.side)
}

// The stakes of all the votes.
pub spec fn Ballot.stake(self) -> Int { stake_of(@tallies) + stake_of_polls(@polls) }

spec fn stake_of_polls(polls: [List<Vote>]) -> Int {
  claim result >= 0

  polls.sum(votes => poll_stake(votes))
}

spec fn stake_of(tallies: [List<Tally>]) -> Int { tallies.sum(each => tally_stake(each)) }

// The stakes of all the votes that a record goes against.
pub spec fn Ballot.loss(self, point: [Value]) -> Int {
  loss_before(@tallies, @polls, @tallies.size, point)
}

spec fn loss_before(tallies: [List<Tally>], polls: [List<Vote>], end: Int, point: [Value]) -> Int {
  range_list(0, min(end, tallies.size))
    .sum(slot => value_loss(tallies[slot], poll_at(polls, slot), point.get(slot)))
}

spec fn poll_at(polls: [List<Vote>], slot: Int) -> [Vote] {
  if 0 <= slot < polls.size { polls[slot] } else { [] }
}

spec fn value_loss(tallies: [Tally], votes: [Vote], value: Value?) -> Int {
  match value {
    some(:number(number)) => tally_loss(tallies, number) + stake_against_numbers(votes)
    some(:label(label)) => stake_against(votes, label)
    none => 0
  }
}
