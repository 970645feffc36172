// Works out where trees pull in opposite directions, and how much that has to cost them.
//
// Each tree votes for the conditions that lead to its best leaf, and stakes on each one some of the
// score that it would lose without it. Two votes clash if no value of their field satisfies both.

import ./regions { Condition, Side }

// Each field has a tally for each cut that was voted on, in rising order of the cuts.
pub type Ballot { tallies: List<List<Tally>> }

data Tally { cut: Int, left: Support = Support {}, right: Support = Support {} }

data Support { votes: Int = 0, stake: i128 = 0 }

fn Support.plus(self, other: Support) -> Support {
  Support { votes: @votes + other.votes, stake: @stake + other.stake }
}

fn Support.minus(self, other: Support) -> Support {
  Support { votes: @votes - other.votes, stake: @stake - other.stake }
}

// A vote with nothing at stake still has some weight, so that no clash is overlooked.
fn Support.weight(self) -> F64 { F64(@stake + @votes) }

pub fn Ballot.new(field_count: Size) -> Ballot { Ballot { tallies: List.filled(field_count, []) } }

pub fn Ballot.clear(edit self) {
  for edit tallies in @tallies { tallies.clear() }
}

pub fn Ballot.vote(edit self, condition: Condition, stake: u64) {
  edit tallies = @tallies[condition.field]
  at = tallies.partition_point(tally => tally.cut < condition.cut)
  if at == tallies.size or tallies[at].cut != condition.cut {
    tallies.insert(at, Tally { cut: condition.cut })
  }

  edit support = if condition.side is :left { tallies[at].left } else { tallies[at].right }
  support = support.plus(Support { votes: 1, stake })
}

// The least that any record loses, where a record loses the stakes of the votes that it goes
// against.
pub fn Ballot.least_loss(self) -> i128 {
  var total: i128 = 0
  for tallies in @tallies { total += least_field_loss(tallies) }
  total
}

// Starts with a value that's left of every cut, and moves it past one cut at a time.
fn least_field_loss(tallies: [Tally]) -> i128 {
  var loss: i128 = 0
  for tally in tallies { loss += tally.right.stake }

  var least = loss
  for tally in tallies {
    loss += tally.left.stake - tally.right.stake
    least = min(least, loss)
  }

  least
}

// Finds the cut where the most is at stake on both sides, since splitting there lowers the bounds
// of both halves. Returns its better supported side, or none if no votes clash.
pub fn Ballot.hottest_dispute(self) -> Condition? {
  var hottest: Condition? = none, most_heat = 0.0
  for field, tallies in @tallies {
    // These are the votes that need the value to be left of the current cut, and right of it.
    var left = Support {}, right = Support {}
    for tally in tallies { right = right.plus(tally.right) }

    for tally in tallies {
      left = left.plus(tally.left)
      if left.votes > 0 and right.votes > 0 {
        heat = left.weight() * right.weight()
        if heat > most_heat {
          side: Side = if left.stake > right.stake { :left } else { :right }
          hottest = Condition { field, cut: tally.cut, side }
          most_heat = heat
        }
      }

      right = right.minus(tally.right)
    }
  }

  hottest
}
