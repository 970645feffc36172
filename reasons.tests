// Checks the rules in NOTES.md on small models, by trying every record.

import random
import ./worlds { every_record, plain_verdict, random_record, small_model }

fn is_within(facts: [Fact], record: [Int]) -> Bool {
  facts.all(fact => fact.low <= record[fact.field] <= fact.high)
}

fn check_reason(model: Model, record: [Int], reason: Reason) {
  expect reason.verdict == plain_verdict(model, record)
  flips = every_record(model).filter(other => plain_verdict(model, other) != reason.verdict)
  expect not flips.any(other => is_within(reason.facts, other))
  expect every_record(model).all(other => reason.matches(other) == is_within(reason.facts, other))

  for fact in reason.facts {
    others = reason.facts.filter(other => other.field != fact.field)
    expect others.size == reason.facts.size - 1
    expect fact.value == record[fact.field] and fact.name == model.fields[fact.field].name
    if fact.without is :flips(example) {
      expect flips.has(example) and others.all(other => example[other.field] == other.value)
    }

    field = model.fields[fact.field]
    expect field.low <= fact.low <= fact.value <= fact.high <= field.high
    expect (fact.low, fact.high) != (field.low, field.high)
    for (edge, beyond) in [(fact.below, fact.low - 1), (fact.above, fact.high + 1)] {
      match edge {
        some(:undecided) => expect field.low <= beyond <= field.high
        some(:flips(example)) => {
          expect flips.has(example) and is_within(others, example)
          expect example[fact.field] == beyond
        }
        none => expect not (field.low <= beyond <= field.high)
      }
    }
  }
}

test "a reason is enough, all of it is needed, and no range could be wider" (seed: u64) {
  var rng = random.new(seed)
  model = small_model(edit rng)
  record = random_record(edit rng, model)
  reason = explain(model, record)
  check_reason(model, record, reason)
  for fact in reason.facts {
    expect fact.without != :undecided and fact.below != :undecided and fact.above != :undecided
  }
}

test "a reason is still enough when searches give up" (seed: u64) {
  var rng = random.new(seed)
  model = small_model(edit rng)
  record = random_record(edit rng, model)
  for max_steps in 0..5 {
    check_reason(model, record, explain(model, record, max_steps))
  }
}

// The README's method, done by trying every record. It returns each field's lowest and highest
// value, and takes one value at a time when it widens.
fn plain_ranges(model: Model, record: [Int]) -> List<(Int, Int)> {
  verdict = plain_verdict(model, record)
  flips = every_record(model).filter(other => plain_verdict(model, other) != verdict)
  var ranges = record.map(value => (value, value))
  for at, field in model.fields { _ = try_range(flips, edit ranges, at, field.low, field.high) }

  for at, field in model.fields {
    for low in reverse field.low..ranges[at].0 {
      if not try_range(flips, edit ranges, at, low, ranges[at].1) { break }
    }

    for high in ranges[at].1 + 1..=field.high {
      if not try_range(flips, edit ranges, at, ranges[at].0, high) { break }
    }
  }

  ranges
}

// Gives a field a new range, unless that would let in one of the flips.
fn try_range(
  flips: [List<Int>],
  edit ranges: List<(Int, Int)>,
  at: Int,
  low: Int,
  high: Int,
) -> Bool {
  var wider = copy ranges
  wider[at] = (low, high)
  if flips.any(flip => every field, (from, to) in wider { from <= flip[field] <= to }) {
    return false
  }

  ranges = wider
  true
}

test "fields are freed, and then widened, in their order" (seed: u64) {
  var rng = random.new(seed)
  model = small_model(edit rng)
  record = random_record(edit rng, model)
  expect explain(model, record).ranges.map(range => (range.low, range.high))
    == plain_ranges(model, record)
}

test "a limit that no search reaches changes nothing" (seed: u64) {
  var rng = random.new(seed)
  model = small_model(edit rng)
  record = random_record(edit rng, model)

  // Each step looks at a new part of the region, so there are fewer than two for each record.
  expect explain(model, record, max_steps: 2 * every_record(model).size) == explain(model, record)
}
