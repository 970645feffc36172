// What a reason says.

import ./fields { Field }
import ./models { Verdict }

// Every possible record that matches all the facts gets this verdict.
pub data Reason {
  verdict: Verdict,
  facts: List<Fact>,

  // What the reason allows for each field. That's the field's whole range if it has no fact.
  ranges: List<Range>,
}

// It includes both ends.
pub data Range { low: Int, high: Int } where low <= high

// Whether the reason holds for this record too. It never does for an impossible record.
pub fn Reason.matches(self, record: [Int]) -> Bool {
  claim never panics

  record.size == @ranges.size
    and every field, range in @ranges { range.low <= record[field] <= range.high }
}

pub Reason is Shown {
  fn text(self) -> Text {
    claim never panics
    claim every fields: List<Field> {
      if every fact in @facts { knows_ends(fact, fields) } { result == sentence_for(self, fields) }
    }

    if @facts.is_empty() { return "{@verdict.name}, whatever the facts are" }
    "{@verdict.name}, because {@facts.map(fact => fact.text()).join(" and ")}"
  }
}

pub data Fact {
  field: Int,
  name: Text,
  value: Int,

  // The value could be anything from low to high, including both.
  low: Int,
  high: Int,

  // Why the fact is necessary. The example has the value of every other fact.
  without: Evidence,

  // Why the range stops where it does. An example is just 1 outside it, and is inside the range of
  // every other fact. There's none where the range goes to the end of the field's own.
  below: Evidence?,
  above: Evidence?,
}

pub type Evidence =
  // A possible record that gets the other verdict.
  | flips(List<Int>)
  // The search ran out of steps, so there may or may not be such a record.
  | undecided

pub Fact is Shown {
  fn text(self) -> Text {
    claim every fields: List<Field> {
      if knows_ends(self, fields) { result == clause_for(self, fields) }
    }

    // It has a note just when some of its evidence is undecided.
    claim (result != @statement())
      == (@without is :undecided or @below is some(:undecided) or @above is some(:undecided))

    @statement() + @note()
  }
}

fn Fact.statement(self) -> Text {
  if @low == @high { return "{@name} is {@low}" }
  if @below is none { return "{@name} is at most {@high}" }
  if @above is none { return "{@name} is at least {@low}" }
  "{@name} is from {@low} to {@high}"
}

fn Fact.note(self) -> Str {
  if @without is :undecided { return " (which may not be needed)" }
  match (@below, @above) {
    (some(:undecided), some(:undecided)) => " (the range may reach lower or higher)"
    (some(:undecided), _) => " (the range may reach lower)"
    (_, some(:undecided)) => " (the range may reach higher)"
    else => ""
  }
}

pub spec fn sentence_for(reason: Reason, fields: [Field]) -> [u8] {
  answer = if reason.verdict is :yes { "yes" } else { "no" }
  if reason.facts.is_empty() { return answer + ", whatever the facts are" }
  answer + ", because " + reason.facts.map(fact => clause_for(fact, fields)).join(" and ")
}

// These words go by the field's own range, where the code's go by the fact's evidence.
pub spec fn clause_for(fact: Fact, fields: [Field]) -> [u8] {
  field = fields.get(fact.field) else return ""
  (low, high) = (signed_decimal(fact.low), signed_decimal(fact.high))
  values = if fact.low == fact.high {
    low
  } else if fact.low == field.low {
    "at most " + high
  } else if fact.high == field.high {
    "at least " + low
  } else {
    "from " + low + " to " + high
  }

  fact.name + " is " + values + doubt_for(fact)
}

pub spec fn doubt_for(fact: Fact) -> [u8] {
  if fact.without is :undecided { return " (which may not be needed)" }
  (lower, higher) = (fact.below is some(:undecided), fact.above is some(:undecided))
  if not (lower or higher) { return "" }
  ways = if not higher { "lower" } else if not lower { "higher" } else { "lower or higher" }
  " (the range may reach " + ways + ")"
}

// Whether a fact has evidence for just those ends that aren't its field's own.
pub spec fn knows_ends(fact: Fact, fields: [Field]) -> Bool {
  field = fields.get(fact.field) else return false
  (fact.below is none) == (fact.low == field.low)
    and (fact.above is none) == (fact.high == field.high)
}
