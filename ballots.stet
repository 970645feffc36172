// Works out where trees pull in opposite directions, and how much that has to cost them.
//
// Each tree votes for the conditions that lead to its best leaf, and stakes on each one some of the
// score that it would lose without it. Two votes clash if no value of their field satisfies both.

import ./regions { Condition, Side }
import ./trees { goes_left }

// Each field has a tally for each cut that was voted on, in rising order of the cuts.
pub type Ballot { tallies: List<List<Tally>> }
  claim every tallies in @tallies { is_rising(tallies) }

data Tally { cut: Int, left: Support = Support {}, right: Support = Support {} }

data Support { votes: Int = 0, stake: i128 = 0 }

fn Support.plus(self, other: Support) -> Support {
  Support { votes: @votes + other.votes, stake: @stake + other.stake }
}

fn Support.minus(self, other: Support) -> Support {
  Support { votes: @votes - other.votes, stake: @stake - other.stake }
}

// A vote with nothing at stake still has some weight, so that no clash is overlooked.
fn Support.weight(self) -> F64 { F64(@stake + @votes) }

pub fn Ballot.new(field_count: Size) -> Ballot { Ballot { tallies: List.filled(field_count, []) } }

pub fn Ballot.clear(edit self) {
  claim every record: List<Int> { @loss(record) == 0 }

  for edit tallies in @tallies { tallies.clear() }
}

pub fn Ballot.vote(edit self, condition: Condition, stake: u64) {
  claim every record: List<Int> {
    @loss(record) == (old self).loss(record) + if condition.holds(record) { 0 } else { stake }
  }

  add_vote(edit @tallies[condition.field], condition, stake)
}

fn add_vote(edit tallies: List<Tally>, condition: Condition, stake: u64) {
  proved require is_rising(tallies)
  claim is_rising(tallies)
  claim every record: List<Int> {
    field_loss(tallies, record, condition.field)
      == field_loss(old tallies, record, condition.field)
        + if condition.holds(record) { 0 } else { stake }
  }

  at = tallies.partition_point(tally => tally.cut < condition.cut)
  if at == tallies.size or tallies[at].cut != condition.cut {
    tallies.insert(at, Tally { cut: condition.cut })
  }

  edit support = if condition.side is :left { tallies[at].left } else { tallies[at].right }
  support = support.plus(Support { votes: 1, stake })
}

// The least that any record loses, where a record loses the stakes of the votes that it goes
// against.
pub fn Ballot.least_loss(self) -> i128 {
  claim every record: List<Int> { result <= @loss(record) }

  var total: i128 = 0
  for field, tallies in @tallies {
    invariant every record: List<Int> { total <= loss_before(@tallies, field, record) }

    total += least_field_loss(tallies)
  }

  total
}

// Starts with a value that's left of every cut, and moves it past one cut at a time.
fn least_field_loss(tallies: [Tally]) -> i128 {
  proved require is_rising(tallies)
  claim every record: List<Int> {
    every field: Int { result <= field_loss(tallies, record, field) }
  }

  var loss: i128 = 0
  for tally in tallies { loss += tally.right.stake }

  var least = loss
  for at, tally in tallies {
    invariant loss == loss_past(tallies, at)
    invariant every passed in 0..=at { least <= loss_past(tallies, passed) }

    loss += tally.left.stake - tally.right.stake
    least = min(least, loss)
  }

  prove every record: List<Int> {
    every field: Int { least <= field_loss(tallies, record, field) }
  } by {
    is_past_some_cuts(tallies, record, field)
  }

  least
}

// Finds the cut where the most is at stake on both sides, since splitting there lowers the bounds
// of both halves. Returns its better supported side, or none if no votes clash.
pub fn Ballot.hottest_dispute(self) -> Condition? {
  var hottest: Condition? = none, most_heat = 0.0
  for field, tallies in @tallies {
    // These are the votes that need the value to be left of the current cut, and right of it.
    var left = Support {}, right = Support {}
    for tally in tallies { right = right.plus(tally.right) }

    for tally in tallies {
      left = left.plus(tally.left)
      if left.votes > 0 and right.votes > 0 {
        heat = left.weight() * right.weight()
        if heat > most_heat {
          side: Side = if left.stake > right.stake { :left } else { :right }
          hottest = Condition { field, cut: tally.cut, side }
          most_heat = heat
        }
      }

      right = right.minus(tally.right)
    }
  }

  hottest
}

// The stakes of all the votes that a record goes against.
pub spec fn Ballot.loss(self, record: [Int]) -> Int { loss_before(@tallies, @tallies.size, record) }

spec fn loss_before(tallies: [List<Tally>], end: Int, record: [Int]) -> Int {
  range_list(0, min(end, tallies.size)).sum(field => field_loss(tallies[field], record, field))
}

spec fn field_loss(tallies: [Tally], record: [Int], field: Int) -> Int {
  tallies.sum(tally => if goes_left(record, field, tally.cut) {
    tally.right.stake
  } else {
    tally.left.stake
  })
}

// The loss of a value that's to the right of just this many cuts.
spec fn loss_past(tallies: [Tally], count: Int) -> Int {
  require 0 <= count <= tallies.size

  tallies[..count].sum(tally => tally.left.stake) + tallies[count..].sum(tally => tally.right.stake)
}

spec fn is_rising(tallies: [Tally]) -> Bool {
  every j in 0..tallies.size {
    every i in 0..j { tallies[i].cut < tallies[j].cut }
  }
}

proof fn is_past_some_cuts(tallies: [Tally], record: [Int], field: Int) {
  require is_rising(tallies)
  claim any count in 0..=tallies.size {
    field_loss(tallies, record, field) == loss_past(tallies, count)
  }

  count = tallies.find_where(tally => goes_left(record, field, tally.cut)) else tallies.size

  // The value goes against the left side of each cut that it has passed, and the right of the rest.
  prove field_loss(tallies[..count], record, field)
    == tallies[..count].sum(tally => tally.left.stake)
  prove field_loss(tallies[count..], record, field)
    == tallies[count..].sum(tally => tally.right.stake)
}
