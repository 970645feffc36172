// What a reason says.

import ./fields { Field }
import ./models { Verdict }

// Every possible record that matches all the facts gets this verdict.
pub data Reason {
  verdict: Verdict,
  facts: List<Fact>,

  // What the reason allows for each field. That's all that the field can hold if it has no fact.
  ranges: List<Range>,
}

// The values from low to high, including both, and `also` some others.
pub data Range { low: Int, high: Int, also: List<Int> = [] } where low <= high

pub fn Range.has(self, value: Int) -> Bool {
  claim never panics

  @low <= value <= @high or @also.has(value)
}

// Whether the reason holds for this record too. It never does for an impossible record.
pub fn Reason.matches(self, record: [Int]) -> Bool {
  claim never panics

  record.size == @ranges.size and every field, range in @ranges { range.has(record[field]) }
}

pub Reason is Shown {
  fn text(self) -> Text {
    claim never panics
    claim every fields: List<Field> {
      if every fact in @facts { knows_field(fact, fields) } { result == sentence_for(self, fields) }
    }

    if @facts.is_empty() { return "{@verdict.name}, whatever the facts are" }
    "{@verdict.name}, because {@facts.map(fact => fact.text()).join(" and ")}"
  }
}

pub data Fact {
  field: Int,
  name: Text,
  value: Int,

  // The value could be anything from low to high, including both. If it's missing or a choice, both
  // are the value itself.
  low: Int,
  high: Int,

  // Why the fact is necessary. The example has the value of every other fact.
  without: Evidence,

  // Why the range stops where it does. An example is just 1 outside it, and is inside the range of
  // every other fact. There's none where the range goes to the end of the field's own.
  below: Evidence?,
  above: Evidence?,

  // Whether the value could be missing. It's none if the field has no code.
  missing: Missing? = none,

  // All of the field's choices, if it has any, in their order.
  choices: List<Choice> = [],

  // The field's unit, which is only for printing.
  unit: Int = 1,
} where unit >= 1

// `against` is none if the fact allows this choice. An example has it, and fits every other fact.
pub data Choice { name: Text, against: Evidence? }

// `against` is none if the fact allows a missing value. An example has the code, and fits every
// other fact.
pub data Missing { code: Int, against: Evidence? }

// Whether the record's own value is missing.
pub fn Fact.is_missing(self) -> Bool { @missing is some(missing) and missing.code == @value }

// Whether a record that has this value for the field fits the fact.
pub fn Fact.allows(self, value: Int) -> Bool {
  claim never panics
  claim result == is_allowed(self, value)

  @low <= value <= @high
    or @missing == Missing { code: value, against: none }
    or (@choices.get(value) is some(choice) and choice.against is none)
}

internal fn Fact.range(self) -> Range {
  proved require @low <= @high
  claim never panics
  claim every value: Int { result.has(value) == is_allowed(self, value) }

  var also = List<Int>()
  if @missing is some(missing) and missing.against is none and not (@low <= missing.code <= @high) {
    also.push(missing.code)
  }

  for at, choice in @choices {
    if choice.against is none and not (@low <= at <= @high) { also.push(at) }
  }

  Range { low: @low, high: @high, also }
}

// Whether the fact leaves out nothing that its field can hold.
internal fn Fact.allows_all(self) -> Bool {
  not @is_missing()
    and @below is none
    and @above is none
    and @against_missing() is none
    and @choices.all(choice => choice.against is none)
}

fn Fact.against_missing(self) -> read Evidence? { (try @missing).against }

pub type Evidence =
  // A possible record that gets the other verdict.
  | flips(List<Int>)
  // The search ran out of steps, so there may or may not be such a record.
  | undecided

pub Fact is Shown {
  fn text(self) -> Text {
    claim every fields: List<Field> {
      if knows_field(self, fields) { result == clause_for(self, fields) }
    }

    // It has a note just when some of its evidence is undecided.
    claim (result == @statement()) == is_decided(self)

    @statement() + @note()
  }
}

fn Fact.statement(self) -> Text {
  if not @choices.is_empty() { return "{@name} is {@choice_words()}" }
  missing = @missing else return @range_statement()
  if @is_missing() { return "{@name} is missing" }
  if @below is none and @above is none { return "{@name} is not missing" }
  @range_statement() + if missing.against is none { " or missing" } else { "" }
}

fn Fact.choice_words(self) -> Text {
  allowed = @choices.filter(choice => choice.against is none).map(choice => choice.name)
  left_out = @choices.filter(choice => choice.against is not none).map(choice => choice.name)
  if left_out.size < allowed.size { "anything but {one_of(left_out)}" } else { one_of(allowed) }
}

fn one_of(names: [Text]) -> Text {
  claim result == list_for(names)

  if names.size < 2 { return names.join(", ") }
  "{names[..names.size - 1].join(", ")} or {names[names.size - 1]}"
}

fn Fact.range_statement(self) -> Text {
  (low, high) = (@printed_low(), @printed_high())
  if low == high { return "{@name} is {low}" }
  if @below is none { return "{@name} is at most {high}" }
  if @above is none { return "{@name} is at least {low}" }
  "{@name} is from {low} to {high}"
}

// An end is never rounded past the record's own value, or the words would be false of the record.
// That also leaves both ends exact if the range has no multiple in it.
fn Fact.printed_low(self) -> Int {
  claim result == if @below is none { @low } else { rounded_up(@low, @unit, @value) }

  past = @low.floor_mod(@unit)
  if @below is none or past == 0 { return @low }
  rounded = i128(@low) - past + @unit
  if rounded <= @value { Int(rounded) } else { @low }
}

fn Fact.printed_high(self) -> Int {
  claim result == if @above is none { @high } else { rounded_down(@high, @unit, @value) }

  if @above is none { return @high }
  rounded = i128(@high) - @high.floor_mod(@unit)
  if rounded >= @value { Int(rounded) } else { @high }
}

fn Fact.note(self) -> Text {
  if @without is :undecided { return " (which may not be needed)" }
  if @choices.any(choice => choice.against is some(:undecided)) {
    return " (other choices may be enough)"
  }

  @range_note()
    + if @against_missing() is some(:undecided) { " (missing may be enough)" } else { "" }
}

fn Fact.range_note(self) -> Str {
  match (@below, @above) {
    (some(:undecided), some(:undecided)) => " (the range may reach lower or higher)"
    (some(:undecided), _) => " (the range may reach lower)"
    (_, some(:undecided)) => " (the range may reach higher)"
    else => ""
  }
}

pub spec fn is_allowed(fact: Fact, value: Int) -> Bool {
  fact.low <= value <= fact.high
    or (fact.missing is some(missing) and missing.code == value and missing.against is none)
    or (0 <= value < fact.choices.size and fact.choices[value].against is none)
}

pub spec fn is_decided(fact: Fact) -> Bool {
  fact.without is not :undecided
    and fact.below is not some(:undecided)
    and fact.above is not some(:undecided)
    and not doubts_missing(fact)
    and not doubts_choices(fact)
}

pub spec fn doubts_choices(fact: Fact) -> Bool {
  any choice in fact.choices { choice.against is some(:undecided) }
}

pub spec fn doubts_missing(fact: Fact) -> Bool {
  fact.missing is some(missing) and missing.against is some(:undecided)
}

pub spec fn sentence_for(reason: Reason, fields: [Field]) -> [u8] {
  answer = if reason.verdict is :yes { "yes" } else { "no" }
  if reason.facts.is_empty() { return answer + ", whatever the facts are" }
  answer + ", because " + reason.facts.map(fact => clause_for(fact, fields)).join(" and ")
}

// These words go by the field itself, where the code's go by the fact's evidence.
pub spec fn clause_for(fact: Fact, fields: [Field]) -> [u8] {
  field = fields.get(fact.field) else return ""
  fact.name + " is " + values_for(fact, field) + doubt_for(fact)
}

pub spec fn values_for(fact: Fact, field: Field) -> [u8] {
  if field.choices is not none { return choices_for(fact) }
  code = field.missing else return range_for(fact, field)
  if fact.value == code { return "missing" }
  if fact.low == field.low and fact.high == field.high { return "not missing" }
  range_for(fact, field) + if is_allowed(fact, code) { " or missing" } else { "" }
}

pub spec fn choices_for(fact: Fact) -> [u8] {
  allowed = fact.choices.filter(choice => choice.against is none).map(choice => choice.name)
  left_out = fact.choices.filter(choice => choice.against is not none).map(choice => choice.name)
  if left_out.size < allowed.size {
    "anything but " + list_for(left_out)
  } else {
    list_for(allowed)
  }
}

pub spec fn list_for(names: [Text]) -> [u8] {
  last = names.last() else return ""
  if names.size == 1 { last } else { names[..names.size - 1].join(", ") + " or " + last }
}

pub spec fn range_for(fact: Fact, field: Field) -> [u8] {
  (low, high) = (signed_decimal(low_for(fact, field)), signed_decimal(high_for(fact, field)))
  if low_for(fact, field) == high_for(fact, field) {
    low
  } else if fact.low == field.low {
    "at most " + high
  } else if fact.high == field.high {
    "at least " + low
  } else {
    "from " + low + " to " + high
  }
}

pub spec fn low_for(fact: Fact, field: Field) -> Int {
  if fact.low == field.low { fact.low } else { rounded_up(fact.low, field.unit, fact.value) }
}

pub spec fn high_for(fact: Fact, field: Field) -> Int {
  if fact.high == field.high { fact.high } else { rounded_down(fact.high, field.unit, fact.value) }
}

// The first multiple from the low end up to the record's value, or that end if there's none.
pub spec fn rounded_up(low: Int, unit: Int, value: Int) -> Int {
  opaque

  claim result == low or low < result <= value

  if unit < 1 { return low }
  multiple = low.ceil_div(unit) * unit
  if multiple <= value { multiple } else { low }
}

// The first multiple from the high end down to the record's value, or that end if there's none.
pub spec fn rounded_down(high: Int, unit: Int, value: Int) -> Int {
  opaque

  claim result == high or value <= result < high

  if unit < 1 { return high }
  multiple = high.floor_div(unit) * unit
  if multiple >= value { multiple } else { high }
}

pub spec fn doubt_for(fact: Fact) -> [u8] {
  if fact.without is :undecided { return " (which may not be needed)" }
  if doubts_choices(fact) { return " (other choices may be enough)" }
  range_doubt_for(fact) + if doubts_missing(fact) { " (missing may be enough)" } else { "" }
}

pub spec fn range_doubt_for(fact: Fact) -> [u8] {
  (lower, higher) = (fact.below is some(:undecided), fact.above is some(:undecided))
  if not (lower or higher) { return "" }
  ways = if not higher { "lower" } else if not lower { "higher" } else { "lower or higher" }
  " (the range may reach " + ways + ")"
}

// Whether a fact has its field's unit, code or choices, and evidence for just those ends that
// aren't the field's own. A fact whose value isn't a number has no range.
pub spec fn knows_field(fact: Fact, fields: [Field]) -> Bool {
  field = fields.get(fact.field) else return false
  has_code = match fact.missing {
    some(missing) => field.missing == missing.code
    none => field.missing is none
  }

  has_code
    and fact.unit == field.unit
    and has_names(fact, field)
    and if field.has_label(fact.value) {
      fact.low == fact.value
        and fact.high == fact.value
        and fact.below is none
        and fact.above is none
    } else {
      field.low <= fact.low
        and fact.high <= field.high
        and not field.has_code_in_range()
        and (fact.below is none) == (fact.low == field.low)
        and (fact.above is none) == (fact.high == field.high)
    }
}

pub spec fn has_names(fact: Fact, field: Field) -> Bool {
  names = field.choices else return fact.choices.is_empty()
  fact.choices.size == names.size
    and field.has_choice(fact.value)
    and every at, choice in fact.choices { choice.name == names[at] }
}
