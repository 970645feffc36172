// What a reason says.

import ./models { Verdict }

// Every possible record that matches all the facts gets this verdict.
pub data Reason { verdict: Verdict, facts: List<Fact> }

pub data Fact {
  field: Int,
  name: Text,
  value: Int,

  // A record that has the value of every other fact, and gets the other verdict.
  without: List<Int>,
}
