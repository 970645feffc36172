// Checks the rules in NOTES.md on small models, by trying every record.

import random
import ./worlds { every_record, plain_verdict, random_record, small_model }

fn check_reason(model: Model, record: [Int], reason: Reason) {
  expect reason.verdict == plain_verdict(model, record)
  flips = every_record(model).filter(other => plain_verdict(model, other) != reason.verdict)
  expect not flips.any(other => reason.facts.all(fact => other[fact.field] == fact.value))

  for fact in reason.facts {
    others = reason.facts.filter(other => other.field != fact.field)
    expect others.size == reason.facts.size - 1
    expect fact.value == record[fact.field] and fact.name == model.fields[fact.field].name
    expect flips.has(fact.without) and others.all(other => fact.without[other.field] == other.value)
  }
}

test "a reason is enough, and all of it is needed" (seed: u64) {
  var rng = random.new(seed)
  model = small_model(edit rng)
  record = random_record(edit rng, model)
  check_reason(model, record, explain(model, record))
}
