// What a reason says.

import ./models { Verdict }
import ./regions { Range }

// Every possible record that matches all the facts gets this verdict.
pub data Reason {
  verdict: Verdict,
  facts: List<Fact>,

  // What the reason allows for each field. That's the field's whole range if it has no fact.
  ranges: List<Range>,
}

// Whether the reason holds for this record too. It never does for an impossible record.
pub fn Reason.matches(self, record: [Int]) -> Bool {
  record.size == @ranges.size
    and every field, range in @ranges { range.low <= record[field] <= range.high }
}

pub Reason is Shown {
  fn text(self) -> Text {
    if @facts.is_empty() { return "{@verdict.name}, whatever the facts are" }
    "{@verdict.name}, because {@facts.map(fact => fact.text()).join(" and ")}"
  }
}

pub data Fact {
  field: Int,
  name: Text,
  value: Int,

  // The value could be anything from low to high, including both.
  low: Int,
  high: Int,

  // Why the fact is necessary. The example has the value of every other fact.
  without: Evidence,

  // Why the range stops where it does. An example is just 1 outside it, and is inside the range of
  // every other fact. There's none where the range goes to the end of the field's own.
  below: Evidence?,
  above: Evidence?,
}

pub type Evidence =
  // A possible record that gets the other verdict.
  | flips(List<Int>)
  // The search ran out of steps, so there may or may not be such a record.
  | undecided

pub Fact is Shown {
  fn text(self) -> Text {
    if @without is :undecided { "{@statement()} (which may not be needed)" } else { @statement() }
  }
}

fn Fact.statement(self) -> Text {
  if @low == @high { return "{@name} is {@low}" }
  if @below is none { return "{@name} is at most {@high}" }
  if @above is none { return "{@name} is at least {@low}" }
  "{@name} is from {@low} to {@high}"
}
