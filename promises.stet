// The terms that explain's claims are written in.

part of reasons

pub spec fn has_fact(record: [Int], fact: Fact) -> Bool {
  0 <= fact.field < record.size and fact.low <= record[fact.field] <= fact.high
}

pub spec fn has_facts(record: [Int], stated: [Fact]) -> Bool {
  every fact in stated { has_fact(record, fact) }
}

pub spec fn is_true_of(fact: Fact, model: Model, record: [Int]) -> Bool {
  field = model.fields.get(fact.field) else return false
  has_fact(record, fact)
    and fact.value == record[fact.field]
    and fact.name == field.name
    and field.low <= fact.low
    and fact.high <= field.high
}

pub spec fn are_in_field_order(stated: [Fact]) -> Bool {
  every j in 0..stated.size {
    every i in 0..j { stated[i].field < stated[j].field }
  }
}

pub spec fn overturns(example: [Int], model: Model, reason: Reason) -> Bool {
  model.allows(example) and model.verdict_of(example) != reason.verdict
}

pub spec fn shows_need(fact: Fact, model: Model, reason: Reason) -> Bool {
  :flips(example) = fact.without else return true
  overturns(example, model, reason) and every other in reason.facts {
    other.field == fact.field or example.get(other.field) == other.value
  }
}

pub spec fn shows_ends(fact: Fact, model: Model, reason: Reason) -> Bool {
  shows_end(fact.below, fact.field, fact.low - 1, model, reason)
    and shows_end(fact.above, fact.field, fact.high + 1, model, reason)
}

// Whether the evidence accounts for a range leaving out the value that's just beyond it.
pub spec fn shows_end(
  evidence: Evidence?,
  field: Int,
  beyond: Int,
  model: Model,
  reason: Reason,
) -> Bool {
  whole = model.fields.get(field) else return false
  match evidence {
    none => not (whole.low <= beyond <= whole.high)
    some(:undecided) => whole.low <= beyond <= whole.high
    some(:flips(example)) => overturns(example, model, reason)
      and example[field] == beyond
      and every other in reason.facts { other.field == field or has_fact(example, other) }
  }
}

pub spec fn is_decided(fact: Fact) -> Bool {
  fact.without is not :undecided
    and fact.below is not some(:undecided)
    and fact.above is not some(:undecided)
}
