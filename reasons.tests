// Checks the rules in NOTES.md on small models, by trying every record.

import random
import ./worlds {
  every_label, every_number, every_record, every_value, plain_verdict, random_record, small_model,
  small_scorecard, with_a_tree_for_each_leaf, with_one_tree, with_units, with_unused_fields,
}

fn is_within(facts: [Fact], record: [Int]) -> Bool {
  facts.all(fact => fact.allows(record[fact.field]))
}

fn label_evidence(fact: Fact) -> List<(Int, Evidence?)> {
  if fact.missing is some(missing) { return [(missing.code, missing.against)] }
  List.filled_by(fact.choices.size, at => (Int(at), fact.choices[at].against))
}

fn check_by_every_record(model: Model, record: [Int], reason: Reason) {
  expect reason.verdict == plain_verdict(model, record)
  flips = every_record(model).filter(other => plain_verdict(model, other) != reason.verdict)
  expect not flips.any(other => is_within(reason.facts, other))
  expect every_record(model).all(other => reason.matches(other) == is_within(reason.facts, other))

  for fact in reason.facts {
    others = reason.facts.filter(other => other.field != fact.field)
    expect others.size == reason.facts.size - 1
    expect fact.value == record[fact.field] and fact.name == model.fields[fact.field].name
    if fact.without is :flips(example) {
      expect flips.has(example) and others.all(other => example[other.field] == other.value)
    }

    field = model.fields[fact.field]
    expect fact.allows(fact.value) and not every_value(field).all(value => fact.allows(value))
    expect label_evidence(fact).map(((label, _)) => label) == every_label(field)
    for (label, against) in label_evidence(fact) {
      expect (against is none) == fact.allows(label)
      if fact.without is :flips(example) and example[fact.field] == label {
        expect against == fact.without
      }

      if against is some(:flips(example)) {
        expect flips.has(example) and is_within(others, example) and example[fact.field] == label
      }
    }

    if every_label(field).has(fact.value) {
      expect fact.low == fact.value == fact.high and fact.below is none and fact.above is none
      continue
    }

    expect field.low <= fact.low <= fact.value <= fact.high <= field.high
    for (edge, beyond) in [(fact.below, fact.low - 1), (fact.above, fact.high + 1)] {
      match edge {
        some(:undecided) => expect field.low <= beyond <= field.high
        some(:flips(example)) => {
          expect flips.has(example) and is_within(others, example)
          expect example[fact.field] == beyond
        }
        none => expect not (field.low <= beyond <= field.high)
      }
    }
  }
}

test "a reason is enough, all of it is needed, and no range could be wider" (seed: u64) {
  var rng = random.new(seed)
  model = small_model(edit rng, has_labels: each(false, true))
  record = random_record(edit rng, model)
  reason = explain(model, record)
  check_by_every_record(model, record, reason)
  for fact in reason.facts {
    expect fact.without != :undecided and fact.below != :undecided and fact.above != :undecided
    expect label_evidence(fact).all(((_, against)) => against != :undecided)
  }
}

test "a reason is still enough when searches give up" (seed: u64) {
  var rng = random.new(seed)
  model = small_model(edit rng, has_labels: each(false, true))
  record = random_record(edit rng, model)
  for max_steps in 0..5 {
    check_by_every_record(model, record, explain(model, record, max_steps))
  }
}

// The README's method, done by trying every record. It returns the values that each field is
// allowed, and takes one value at a time when it widens.
fn plain_values(model: Model, record: [Int]) -> List<List<Int>> {
  verdict = plain_verdict(model, record)
  flips = every_record(model).filter(other => plain_verdict(model, other) != verdict)
  var allowed: List<List<Int>> = record.map(value => [value])
  for at, field in model.fields { _ = try_values(flips, edit allowed, at, every_value(field)) }

  for at, field in model.fields {
    if field.missing == record[at] { continue }
    for number in reverse every_number(field) {
      if number < record[at] and not try_values(flips, edit allowed, at, [number]) { break }
    }

    for number in every_number(field) {
      if number > record[at] and not try_values(flips, edit allowed, at, [number]) { break }
    }

    for label in every_label(field) { _ = try_values(flips, edit allowed, at, [label]) }
  }

  allowed
}

// Allows a field some more values, unless that would let in one of the flips.
fn try_values(flips: [List<Int>], edit allowed: List<List<Int>>, at: Int, more: [Int]) -> Bool {
  var wider = copy allowed
  for value in more { _ = wider[at].push_unique(value) }
  if flips.any(flip => every field, values in wider { values.has(flip[field]) }) { return false }
  allowed = wider
  true
}

fn range_values(range: Range) -> List<Int> {
  List.filled_by(range.high - range.low + 1, at => range.low + at) + range.also
}

test "fields are freed, and then widened, in their order" (seed: u64) {
  var rng = random.new(seed)
  model = small_model(edit rng, has_labels: each(false, true))
  record = random_record(edit rng, model)
  expect explain(model, record).ranges.map(range => range_values(range).sorted())
    == plain_values(model, record).map(values => values.sorted())
}

test "a limit that no search reaches changes nothing" (seed: u64) {
  var rng = random.new(seed)
  model = small_model(edit rng, has_labels: each(false, true))
  record = random_record(edit rng, model)

  // Each step looks at a new part of the region, so there are fewer than two for each record.
  expect explain(model, record, max_steps: 2 * every_record(model).size) == explain(model, record)
}

test "a unit changes nothing in a reason but the fact's copy of that unit" (seed: u64) {
  var rng = random.new(seed)
  exact = small_model(edit rng, has_labels: each(false, true))
  rounded = with_units(edit rng, exact)
  record = random_record(edit rng, exact)
  limits: List<Size?> = [none, 0, 1, 2]
  for max_steps in limits {
    var expected = explain(exact, record, max_steps)
    for edit fact in expected.facts { fact.unit = rounded.fields[fact.field].unit }
    expect explain(rounded, record, max_steps) == expected
  }
}

test "a scorecard takes one step for each search, however its trees are written" (seed: u64) {
  var rng = random.new(seed)
  scorecard = small_scorecard(edit rng, has_labels: each(false, true))
  record = random_record(edit rng, scorecard)
  for model in [scorecard, with_a_tree_for_each_leaf(scorecard)] {
    reason = explain(model, record, max_steps: 1)
    check_by_every_record(model, record, reason)
    expect reason == explain(model, record)
  }
}

test "a sentence depends on the scores, and not on how they're divided among trees" (seed: u64) {
  var rng = random.new(seed)
  has_labels = each(false, true)
  for model in [small_model(edit rng, has_labels), small_scorecard(edit rng, has_labels)] {
    record = random_record(edit rng, model)
    sentence = "{explain(model, record)}"
    expect "{explain(with_a_tree_for_each_leaf(model), record)}" == sentence
    expect "{explain(with_one_tree(model), record)}" == sentence
  }
}

test "fields that no tree uses never change a sentence" (seed: u64) {
  var rng = random.new(seed)
  model = small_model(edit rng, has_labels: each(false, true))
  record = random_record(edit rng, model)
  (wide, padded) = with_unused_fields(edit rng, model, record)
  limits: List<Size?> = [none, 0, 1, 2]
  for max_steps in limits {
    expect "{explain(wide, padded, max_steps)}" == "{explain(model, record, max_steps)}"
  }
}
