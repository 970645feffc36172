// What a reason says.

import ./models { Verdict }
import ./regions { Range }

// Every possible record that matches all the facts gets this verdict.
pub data Reason {
  verdict: Verdict,
  facts: List<Fact>,

  // What the reason allows for each field. That's the field's whole range if it has no fact.
  ranges: List<Range>,
}

// Whether the reason holds for this record too. It never does for an impossible record.
pub fn Reason.matches(self, record: [Int]) -> Bool {
  record.size == @ranges.size
    and every field, range in @ranges { range.low <= record[field] <= range.high }
}

pub Reason is Shown {
  fn text(self) -> Text {
    if @facts.is_empty() { return "{@verdict.name}, whatever the facts are" }
    "{@verdict.name}, because {@facts.map(fact => fact.text()).join(" and ")}"
  }
}

pub data Fact {
  field: Int,
  name: Text,
  value: Int,

  // The value could be anything from low to high, including both.
  low: Int,
  high: Int,

  // A record that has the value of every other fact, and gets the other verdict.
  without: List<Int>,

  // Records that are just 1 outside this range, are inside those of the other facts, and get the
  // other verdict. There's none where the range goes to the end of the field's own.
  below: List<Int>?,
  above: List<Int>?,
}

pub Fact is Shown {
  fn text(self) -> Text {
    if @low == @high { return "{@name} is {@low}" }
    if @below is none { return "{@name} is at most {@high}" }
    if @above is none { return "{@name} is at least {@low}" }
    "{@name} is from {@low} to {@high}"
  }
}
