// What a reason says.

import ./models { Verdict }

// Every possible record that matches all the facts gets this verdict.
pub data Reason { verdict: Verdict, facts: List<Fact> }

pub data Fact {
  field: Int,
  name: Text,
  value: Int,

  // The value could be anything from low to high, including both.
  low: Int,
  high: Int,

  // A record that has the value of every other fact, and gets the other verdict.
  without: List<Int>,

  // Records that are just 1 outside this range, are inside those of the other facts, and get the
  // other verdict. There's none where the range goes to the end of the field's own.
  below: List<Int>?,
  above: List<Int>?,
}
