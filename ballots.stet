// Works out where trees pull in opposite directions, and how much that has to cost them.
//
// Each tree votes for the conditions that lead to its best leaf, and stakes on each one some of the
// score that it would lose without it. Two votes clash if no value of their field satisfies both.

part proofs/ballots

import ./regions { Condition, Side, Value }

// Each field has a tally for each cut that was voted on, in rising order of the cuts.
pub type Ballot { tallies: List<List<Tally>> }
  claim every tallies in @tallies {
    is_rising(tallies) and are_counts(tallies) and has_few_votes(tallies)
  }
  claim stake_of(@tallies) <= max_stake

// Within these, no sum overflows. A search is proved to stay below them, whatever the model.
const max_stake: i128 = 1 << 126
const max_votes = 1 << 62

data Tally { cut: Int, left: Support = Support {}, right: Support = Support {} }

data Support { votes: Int = 0, stake: i128 = 0 }

fn Support.plus(self, other: Support) -> Support {
  Support { votes: @votes + other.votes, stake: @stake + other.stake }
}

fn Support.minus(self, other: Support) -> Support {
  Support { votes: @votes - other.votes, stake: @stake - other.stake }
}

// A vote with nothing at stake still has some weight.
fn Support.weight(self) -> F64 { F64(@stake + @votes) }

pub fn Ballot.new(field_count: Size) -> Ballot {
  claim result.field_count() == field_count

  tallies = List.filled(field_count, List<Tally>())

  // The prover finds this by itself here, but not in a project that imports the package.
  proof sum_bounds(tallies, each => field_stake(each), 0, 0)
  Ballot { tallies }
}

pub fn Ballot.clear(edit self) {
  claim every point: List<Value> { @loss(point) == 0 }
  claim @field_count() == (old self).field_count() and @stake() == 0
  claim every condition: Condition { not @has_vote(condition) and @votes_like(condition) == 0 }

  for edit tallies in @tallies { tallies.clear() }
}

pub fn Ballot.vote(edit self, condition: Condition, stake: u64) {
  proved require 0 <= condition.field < @field_count()
  proved require @stake() + stake <= max_stake and @votes_like(condition) < max_votes
  claim never panics
  claim @field_count() == (old self).field_count() and @stake() == (old self).stake() + stake
  claim every other: Condition {
    @has_vote(other)
        == ((old self).has_vote(other) or (other.is_like(condition) and other.cut == condition.cut))
      and @votes_like(other) == (old self).votes_like(other) + Int(other.is_like(condition))
  }

  claim every point: List<Value> {
    if point.get(condition.field) is some(:number(_)) {
      @loss(point) == (old self).loss(point) + if condition.holds(point) { 0 } else { stake }
    }
  }

  proof has_small_fields(@tallies, condition.field)
  add_vote(edit @tallies[condition.field], condition, stake)
}

fn add_vote(edit tallies: List<Tally>, condition: Condition, stake: u64) {
  proved require is_rising(tallies) and are_counts(tallies)
  proved require field_stake(tallies) + stake <= max_stake
    and votes_for(tallies, condition.side) < max_votes
  claim never panics
  claim is_rising(tallies) and are_counts(tallies)
  claim field_stake(tallies) == field_stake(old tallies) + stake
  claim votes_for(tallies, :left) == votes_for(old tallies, :left) + Int(condition.side is :left)
  claim votes_for(tallies, :right) == votes_for(old tallies, :right) + Int(condition.side is :right)
  claim every other: Condition {
    is_voted(tallies, other)
      == (is_voted(old tallies, other)
        or (other.cut == condition.cut and other.side == condition.side))
  }

  claim every number: Int {
    field_loss(tallies, number)
      == field_loss(old tallies, number)
        + if (number <= condition.cut) == (condition.side is :left) { 0 } else { stake }
  }

  proof has_small_sums(tallies)
  at = tallies.partition_point(tally => tally.cut < condition.cut)
  if at == tallies.size or tallies[at].cut != condition.cut {
    tallies.insert(at, Tally { cut: condition.cut })
  }

  edit support = if condition.side is :left { tallies[at].left } else { tallies[at].right }
  support = support.plus(Support { votes: 1, stake })
}

// The least that any record loses, where a record loses the stakes of the votes that it goes
// against.
pub fn Ballot.least_loss(self) -> i128 {
  claim never panics
  claim 0 <= result <= @stake()
  claim every point: List<Value> { result <= @loss(point) }

  var total: i128 = 0
  for field, tallies in @tallies {
    invariant 0 <= total <= stake_of(@tallies[..field])
    invariant every point: List<Value> { total <= loss_before(@tallies, field, point) }

    proof has_small_fields(@tallies, field)
    total += least_field_loss(tallies)
  }

  total
}

// Starts with a value that's left of every cut, and moves it past one cut at a time.
fn least_field_loss(tallies: [Tally]) -> i128 {
  proved require is_rising(tallies) and are_counts(tallies) and field_stake(tallies) <= max_stake
  claim never panics
  claim 0 <= result <= field_stake(tallies)
  claim every number: Int { result <= field_loss(tallies, number) }

  var loss: i128 = 0
  for at, tally in tallies {
    invariant loss == tallies[..at].sum(each => each.right.stake)

    proof has_small_parts(tallies, at + 1)
    loss += tally.right.stake
  }

  proof has_small_parts(tallies, 0)
  var least = loss
  for at, tally in tallies {
    invariant loss == loss_past(tallies, at) and 0 <= least <= field_stake(tallies)
    invariant every passed in 0..=at { least <= loss_past(tallies, passed) }

    proof has_small_parts(tallies, at + 1)
    loss += tally.left.stake - tally.right.stake
    least = min(least, loss)
  }

  prove every number: Int { least <= field_loss(tallies, number) } by {
    is_past_some_cuts(tallies, number)
  }

  least
}

// Finds the cut where the most is at stake on both sides, since splitting there lowers the bounds
// of both halves. Returns its better supported side, or none if no votes clash.
pub fn Ballot.hottest_dispute(self) -> Condition? {
  claim never panics
  claim if result is some(chosen) { @has_cut(chosen) }
  claim if result is none {
    every a: Condition {
      every b: Condition { not (@has_vote(a) and @has_vote(b) and a.clashes(b)) }
    }
  }

  var hottest: Condition? = none, most_heat = 0.0
  for field, tallies in @tallies {
    invariant if hottest is some(chosen) { @has_cut(chosen) }
    invariant if hottest is none {
      every each in @tallies[..field] { is_calm(each, each.size) }
    }

    proof has_small_fields(@tallies, field)

    // These are the votes that need the value to be left of the current cut, and right of it.
    var left = Support {}, right = Support {}
    for at, tally in tallies {
      invariant is_right_total(right, tallies[..at])

      proof has_small_parts(tallies, at + 1)
      right = right.plus(tally.right)
    }

    for at, tally in tallies {
      invariant is_left_total(left, tallies[..at]) and is_right_total(right, tallies[at..])
      invariant if hottest is some(chosen) { @has_cut(chosen) }
      invariant if hottest is none {
        is_calm(tallies, at) and every each in @tallies[..field] { is_calm(each, each.size) }
      }

      proof has_small_parts(tallies, at)
      proof has_small_parts(tallies, at + 1)
      left = left.plus(tally.left)
      if left.votes > 0 and right.votes > 0 {
        heat = left.weight() * right.weight()
        if hottest is none or heat > most_heat {
          side: Side = if left.stake > right.stake { :left } else { :right }
          hottest = Condition { field, cut: tally.cut, side }
          most_heat = heat
        }
      }

      right = right.minus(tally.right)
    }
  }

  hottest
}

pub spec fn Ballot.field_count(self) -> Int { @tallies.size }

pub spec fn Ballot.has_vote(self, condition: Condition) -> Bool {
  0 <= condition.field < @tallies.size and is_voted(@tallies[condition.field], condition)
}

// Whether either side of the condition's cut has a vote.
pub spec fn Ballot.has_cut(self, condition: Condition) -> Bool {
  tallies = @tallies.get(condition.field) else return false
  any tally in tallies { tally.cut == condition.cut }
}

spec fn is_voted(tallies: [Tally], condition: Condition) -> Bool {
  any tally in tallies {
    tally.cut == condition.cut
      and (if condition.side is :left { tally.left.votes } else { tally.right.votes }) > 0
  }
}

// The number of votes for the same side of any cut in the same field.
pub spec fn Ballot.votes_like(self, condition: Condition) -> Int {
  tallies = @tallies.get(condition.field) else return 0
  votes_for(tallies, condition.side)
}

spec fn votes_for(tallies: [Tally], side: Side) -> Int {
  if side is :left {
    tallies.sum(tally => tally.left.votes)
  } else {
    tallies.sum(tally => tally.right.votes)
  }
}

// The stakes of all the votes.
pub spec fn Ballot.stake(self) -> Int { stake_of(@tallies) }

spec fn stake_of(tallies: [List<Tally>]) -> Int { tallies.sum(each => field_stake(each)) }

spec fn field_stake(tallies: [Tally]) -> Int {
  tallies.sum(tally => tally.left.stake + tally.right.stake)
}

// Nothing is negative, and each cut has had a vote.
spec fn are_counts(tallies: [Tally]) -> Bool {
  every tally in tallies {
    min(tally.left.votes, tally.right.votes) >= 0
      and min(tally.left.stake, tally.right.stake) >= 0
      and tally.left.votes + tally.right.votes > 0
  }
}

spec fn has_few_votes(tallies: [Tally]) -> Bool {
  votes_for(tallies, :left) <= max_votes and votes_for(tallies, :right) <= max_votes
}

// The stakes of all the votes that a record goes against.
pub spec fn Ballot.loss(self, point: [Value]) -> Int { loss_before(@tallies, @tallies.size, point) }

spec fn loss_before(tallies: [List<Tally>], end: Int, point: [Value]) -> Int {
  range_list(0, min(end, tallies.size)).sum(field => match point.get(field) {
    some(:number(number)) => field_loss(tallies[field], number)
    else => field_stake(tallies[field])
  })
}

spec fn field_loss(tallies: [Tally], number: Int) -> Int {
  tallies.sum(tally => if number <= tally.cut { tally.right.stake } else { tally.left.stake })
}

// The loss of a value that's to the right of just this many cuts.
spec fn loss_past(tallies: [Tally], count: Int) -> Int {
  require 0 <= count <= tallies.size

  tallies[..count].sum(tally => tally.left.stake) + tallies[count..].sum(tally => tally.right.stake)
}

spec fn is_rising(tallies: [Tally]) -> Bool {
  every j in 0..tallies.size {
    every i in 0..j { tallies[i].cut < tallies[j].cut }
  }
}
