// Reads printed sentences as a person would, and checks what they'd conclude.

import random
import ./reasons { Field, Model, explain, leaf, split }
import ./worlds { every_record, plain_verdict, random_record, small_model, with_units }

// What one clause tells a reader, who takes an end that isn't mentioned to be unlimited, and
// missing to be left out unless it's mentioned.
data Clause {
  name: Text,
  low: Int = Int.min_value(),
  high: Int = Int.max_value(),
  has_numbers: Bool = true,
  has_missing: Bool = false,
  listed: List<Text> = [],
  is_anything_but: Bool = false,
  is_doubted: Bool = false,
  may_reach_lower: Bool = false,
  may_reach_higher: Bool = false,
  may_take_missing: Bool = false,
  may_take_choices: Bool = false,
}

fn number(word: Str) -> Int { word.to_int() else panic("{word} isn't a number") }

fn read_clause(text: Str) -> Clause {
  if text.strip_suffix(" (missing may be enough)") is some(rest) {
    return Clause { ..read_up_to_range_note(rest), may_take_missing: true }
  }

  read_up_to_range_note(text)
}

fn read_up_to_range_note(text: Str) -> Clause {
  (statement, note) = text.cut_text(" (")
  clause = read_statement(statement)
  match note {
    none => clause
    some("which may not be needed)") => Clause { ..clause, is_doubted: true }
    some("other choices may be enough)") => Clause { ..clause, may_take_choices: true }
    some("the range may reach lower)") => Clause { ..clause, may_reach_lower: true }
    some("the range may reach higher)") => Clause { ..clause, may_reach_higher: true }
    some("the range may reach lower or higher)") => Clause {
      ..clause,
      may_reach_lower: true,
      may_reach_higher: true,
    }
    else => panic("can't read {text}")
  }
}

fn read_statement(text: Str) -> Clause {
  if text.strip_suffix(" or missing") is some(range) {
    return Clause { ..read_range(range), has_missing: true }
  }

  match text.words().list() {
    [name, "is", "missing"] => Clause { name, has_numbers: false, has_missing: true }
    [name, "is", "not", "missing"] => Clause { name }
    [name, "is", "anything", "but", ..] => Clause {
      name,
      listed: read_list(text.trim_prefix("{name} is anything but ")),
      is_anything_but: true,
    }
    [name, "is", first, ..] if first.starts_with("c") => Clause {
      name,
      listed: read_list(text.trim_prefix("{name} is ")),
    }
    else => read_range(text)
  }
}

fn read_list(text: Str) -> List<Text> {
  (start, rest) = text.cut_text(" or ")
  last = rest else return [text]
  var names: List<Text> = start.split_text(", ").map(name => "{name}")
  names.push(last)
  names
}

fn read_range(text: Str) -> Clause {
  match text.words().list() {
    [name, "is", value] => Clause { name, low: number(value), high: number(value) }
    [name, "is", "at", "least", low] => Clause { name, low: number(low) }
    [name, "is", "at", "most", high] => Clause { name, high: number(high) }
    [name, "is", "from", low, "to", high] => Clause { name, low: number(low), high: number(high) }
    else => panic("can't read {text}")
  }
}

fn read_sentence(sentence: Str, verdict: Verdict) -> List<Clause> {
  opening = if verdict is :yes { "yes, " } else { "no, " }
  if sentence == "{opening}whatever the facts are" { return [] }
  clauses = sentence.strip_prefix("{opening}because ") else panic("can't read {sentence}")
  clauses.split_text(" and ").map(clause => read_clause(clause))
}

fn Clause.describes(self, model: Model, record: [Int]) -> Bool {
  field = model.fields.find_where(each => each.name == @name) else panic("no field is {@name}")
  if model.fields[field].choices is some(names) {
    return @listed.has(names[record[field]]) != @is_anything_but
  }

  if model.fields[field].missing == record[field] { return @has_missing }
  @has_numbers and @low <= record[field] <= @high
}

test "a sentence promises a verdict to just the records that its reason matches" (seed: u64) {
  var rng = random.new(seed)
  model = small_model(edit rng, has_labels: each(false, true))
  record = random_record(edit rng, model)
  verdict = plain_verdict(model, record)
  limits: List<Size?> = [none, 0, 1, 2]
  for max_steps in limits {
    reason = explain(model, record, max_steps)
    clauses = read_sentence("{reason}", verdict)
    expect clauses.map(clause => clause.is_doubted)
      == reason.facts.map(fact => fact.without is :undecided)

    for other in every_record(model) {
      is_described = clauses.all(clause => clause.describes(model, other))
      expect is_described == reason.matches(other)
      if is_described { expect plain_verdict(model, other) == verdict }
    }
  }
}

test "a rounded sentence is true of its record, and promises no more than its reason" (seed: u64) {
  var rng = random.new(seed)
  exact = small_model(edit rng, has_labels: each(false, true))
  model = with_units(edit rng, exact)
  record = random_record(edit rng, model)
  verdict = plain_verdict(model, record)
  limits: List<Size?> = [none, 0, 1, 2]
  for max_steps in limits {
    reason = explain(model, record, max_steps)
    clauses = read_sentence("{reason}", verdict)
    expect clauses.all(clause => clause.describes(model, record))
    for other in every_record(model) {
      if clauses.all(clause => clause.describes(model, other)) {
        expect reason.matches(other) and plain_verdict(model, other) == verdict
      }
    }

    // Only the numbers differ from the exact sentence's.
    expect clauses.map(clause => Clause { ..clause, low: 0, high: 0 })
      == read_sentence("{explain(exact, record, max_steps)}", verdict)
        .map(clause => Clause { ..clause, low: 0, high: 0 })
  }
}

// Walks from an end toward the record's value, to the first multiple. With none, it stays the end.
fn plain_rounded(end: Int, value: Int, unit: Int) -> Int {
  for distance in 0..=(value - end).abs() {
    number = end + distance * (value - end).sign()
    if number % unit == 0 { return number }
  }

  end
}

test "every range of a small field is rounded as walking in from its ends would" {
  field = Field { name: "x", low: -7, high: 8, unit: each(1, 2, 3, 4, 7, 20) }
  for low in field.low..=field.high {
    for high in low..=field.high {
      if (low, high) == (field.low, field.high) { continue }
      model = Model.new([field], [split(0, low - 1, leaf(0), split(0, high, leaf(1), leaf(0)))], 1)
      for value in low..=high {
        clause = read_clause("{explain(model, [value]).facts[0]}")
        expect max(clause.low, field.low)
          == if low == field.low { low } else { plain_rounded(low, value, field.unit) }
        expect min(clause.high, field.high)
          == if high == field.high { high } else { plain_rounded(high, value, field.unit) }
      }
    }
  }
}

test "a sentence has every fact, however many there are" {
  fields = List.filled_by(100, at => Field { name: "f{at}", low: 0, high: 9 })
  unanimous = Model.new(fields, List.filled_by(100, at => split(at, 4, leaf(0), leaf(1))), 100)
  clauses = read_sentence("{explain(unanimous, List.filled(100, 7))}", :yes)
  expect clauses == fields.map(field => Clause { name: field.name, low: 5, is_doubted: false })
}

test "what a sentence gives as settled is where the verdict can flip" (seed: u64) {
  var rng = random.new(seed)
  model = small_model(edit rng, has_labels: each(false, true))
  record = random_record(edit rng, model)
  verdict = plain_verdict(model, record)
  flips = every_record(model).filter(other => plain_verdict(model, other) != verdict)
  limits: List<Size?> = [none, 0, 1, 2]
  for max_steps in limits {
    reason = explain(model, record, max_steps)
    clauses = read_sentence("{reason}", verdict)
    for at, clause in clauses {
      if clause.is_doubted { continue }
      fact = reason.facts[at]
      expect clause.may_reach_lower == (fact.below == :undecided)
      expect clause.may_reach_higher == (fact.above == :undecided)
      expect clause.may_take_missing == (fact.missing?.against == :undecided)
      expect clause.may_take_choices == fact.choices.any(choice => choice.against == :undecided)

      others = clauses.filter(other => other.name != clause.name)
      flipping = flips
        .filter(flip => others.all(other => other.describes(model, flip)))
        .map(flip => flip[fact.field])
      field = model.fields[fact.field]
      if field.choices is some(names) {
        for choice, name in names {
          is_described = clause.listed.has(name) != clause.is_anything_but
          expect clause.may_take_choices or is_described or flipping.has(choice)
        }

        expect clause.listed == names.filter(name => clause.listed.has(name))
        expect 2 * clause.listed.size + Int(clause.is_anything_but) <= names.size
      }

      expect clause.may_reach_lower or clause.low <= field.low or flipping.has(clause.low - 1)
      expect clause.may_reach_higher or clause.high >= field.high or flipping.has(clause.high + 1)
      if field.missing is some(code) {
        expect clause.may_take_missing or clause.has_missing or flipping.has(code)
      }
    }
  }
}

test "an undecided end is marked in every form of a fact, unless the fact may not be needed" {
  (flips, undecided) = (Evidence.flips([0]), Evidence.undecided)
  cases: List<(Int, Evidence?, Evidence?, Text, Text)> = [
    (6, flips, flips, "x is from 3 to 6", ""),
    (6, undecided, flips, "x is from 3 to 6", " (the range may reach lower)"),
    (6, flips, undecided, "x is from 3 to 6", " (the range may reach higher)"),
    (6, undecided, undecided, "x is from 3 to 6", " (the range may reach lower or higher)"),
    (6, none, flips, "x is at most 6", ""),
    (6, none, undecided, "x is at most 6", " (the range may reach higher)"),
    (6, flips, none, "x is at least 3", ""),
    (6, undecided, none, "x is at least 3", " (the range may reach lower)"),
    (3, flips, flips, "x is 3", ""),
    (3, undecided, flips, "x is 3", " (the range may reach lower)"),
    (3, undecided, none, "x is 3", " (the range may reach lower)"),
    (3, flips, undecided, "x is 3", " (the range may reach higher)"),
    (3, none, undecided, "x is 3", " (the range may reach higher)"),
    (3, undecided, undecided, "x is 3", " (the range may reach lower or higher)"),
  ]

  for (high, below, above, statement, note) in cases {
    fact = Fact { field: 0, name: "x", value: 3, low: 3, high, without: flips, below, above }
    expect "{fact}" == "{statement}{note}"
    expect "{Fact { ..fact, without: :undecided }}" == "{statement} (which may not be needed)"
  }
}

test "an undecided end is rounded too, and keeps its note" {
  fact = Fact {
    field: 0,
    name: "x",
    value: 25,
    low: 3,
    high: 36,
    without: :flips([0]),
    below: :undecided,
    above: :undecided,
    unit: 10,
  }

  expect "{fact}" == "x is from 10 to 30 (the range may reach lower or higher)"
}

test "undecided missing is noted after the range, unless the fact may not be needed" {
  (flips, undecided) = (Evidence.flips([0]), Evidence.undecided)
  cases: List<(Evidence?, Evidence?, Text, Text)> = [
    (flips, undecided, "x is at least 3", " (missing may be enough)"),
    (
      undecided,
      undecided,
      "x is at least 3",
      " (the range may reach lower) (missing may be enough)",
    ),
    (undecided, flips, "x is at least 3", " (the range may reach lower)"),
    (undecided, none, "x is at least 3 or missing", " (the range may reach lower)"),
    (none, undecided, "x is not missing", " (missing may be enough)"),
  ]

  for (below, against, statement, note) in cases {
    missing = Missing { code: -1, against }
    fact = Fact {
      field: 0,
      name: "x",
      value: 3,
      low: 3,
      high: 6,
      without: flips,
      below,
      above: none,
      missing,
    }

    expect "{fact}" == "{statement}{note}"
    expect "{Fact { ..fact, without: :undecided }}" == "{statement} (which may not be needed)"
  }
}
