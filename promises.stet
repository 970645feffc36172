// The terms that explain's claims are written in.

part of reasons

pub spec fn has_fact(record: [Int], fact: Fact) -> Bool {
  0 <= fact.field < record.size and is_allowed(fact, record[fact.field])
}

pub spec fn has_facts(record: [Int], stated: [Fact]) -> Bool {
  every fact in stated { has_fact(record, fact) }
}

// Whether the record has the facts as they're printed, with their ends rounded.
pub spec fn fits_sentence(record: [Int], reason: Reason, model: Model) -> Bool {
  every fact in reason.facts { fits_clause(record, fact, model) }
}

pub spec fn fits_clause(record: [Int], fact: Fact, model: Model) -> Bool {
  field = model.fields.get(fact.field) else return false
  value = record.get(fact.field) else return false
  if field.has_label(value) { return is_allowed(fact, value) }
  low_for(fact, field) <= value <= high_for(fact, field)
}

pub spec fn is_true_of(fact: Fact, model: Model, record: [Int]) -> Bool {
  field = model.fields.get(fact.field) else return false
  has_fact(record, fact)
    and fact.value == record[fact.field]
    and fact.name == field.name
    and fact.low <= fact.value <= fact.high
    and every value: Int { field.has(value) or not is_allowed(fact, value) }
}

pub spec fn names_one_field(fact: Fact, model: Model) -> Bool {
  every at, field in model.fields { (field.name == fact.name) == (at == fact.field) }
}

pub spec fn are_in_field_order(stated: [Fact]) -> Bool {
  every j in 0..stated.size {
    every i in 0..j { stated[i].field < stated[j].field }
  }
}

pub spec fn overturns(example: [Int], model: Model, reason: Reason) -> Bool {
  model.allows(example) and model.verdict_of(example) != reason.verdict
}

pub spec fn shows_need(fact: Fact, model: Model, reason: Reason) -> Bool {
  :flips(example) = fact.without else return true
  overturns(example, model, reason) and every other in reason.facts {
    other.field == fact.field or example.get(other.field) == other.value
  }
}

pub spec fn shows_ends(fact: Fact, model: Model, reason: Reason) -> Bool {
  whole = model.fields.get(fact.field) else return false

  // A fact whose own value is missing or a choice has no range.
  if whole.has_label(fact.value) {
    return fact.low == fact.high and fact.below is none and fact.above is none
  }

  shows_end(fact.below, fact.field, fact.low - 1, model, reason)
    and shows_end(fact.above, fact.field, fact.high + 1, model, reason)
}

pub spec fn shows_labels(fact: Fact, model: Model, reason: Reason) -> Bool {
  whole = model.fields.get(fact.field) else return false
  has_names(fact, whole)
    and (every at, choice in fact.choices { shows_label(choice.against, fact, at, model, reason) })
    and match fact.missing {
      some(missing) => whole.missing == missing.code
        and shows_label(missing.against, fact, missing.code, model, reason)
      none => whole.missing is none
    }
}

// Whether there's evidence just if the fact leaves the value out, and any example bears that out.
pub spec fn shows_label(
  against: Evidence?,
  fact: Fact,
  value: Int,
  model: Model,
  reason: Reason,
) -> Bool {
  (against is none) == is_allowed(fact, value) and match against {
    some(:flips(example)) => rules_out(example, fact.field, value, model, reason)
    else => true
  }
}

// Whether the example has this value, fits the other fields' facts and gets the other verdict.
pub spec fn rules_out(
  example: [Int],
  field: Int,
  value: Int,
  model: Model,
  reason: Reason,
) -> Bool {
  overturns(example, model, reason)
    and example.get(field) == value
    and every other in reason.facts { other.field == field or has_fact(example, other) }
}

// Whether the evidence accounts for a range leaving out the value that's just beyond it.
pub spec fn shows_end(
  evidence: Evidence?,
  field: Int,
  beyond: Int,
  model: Model,
  reason: Reason,
) -> Bool {
  whole = model.fields.get(field) else return false
  match evidence {
    none => not (whole.low <= beyond <= whole.high)
    some(:undecided) => whole.low <= beyond <= whole.high
    some(:flips(example)) =>
      whole.low <= beyond <= whole.high and rules_out(example, field, beyond, model, reason)
  }
}

// A fact is needed even if no later field is freed, and it leaves out what it does even if no
// later fact is widened.
pub spec fn had_its_turn(fact: Fact, record: [Int], reason: Reason) -> Bool {
  keeps_later_fields(fact.without, fact.field, record)
    and keeps_later_facts(fact.below, fact.field, reason)
    and keeps_later_facts(fact.above, fact.field, reason)
    and (every choice in fact.choices { keeps_later_facts(choice.against, fact.field, reason) })
    and (if fact.missing is some(missing) {
      keeps_later_facts(missing.against, fact.field, reason)
    } else {
      true
    })
}

pub spec fn keeps_later_fields(evidence: Evidence, field: Int, record: [Int]) -> Bool {
  :flips(example) = evidence else return true
  every later, value in record { later <= field or example.get(later) == value }
}

pub spec fn keeps_later_facts(evidence: Evidence?, field: Int, reason: Reason) -> Bool {
  some(:flips(example)) = evidence else return true
  every later in reason.facts {
    later.field <= field or example.get(later.field) == later.value
  }
}

// Whether the record's values for just these fields guarantee its verdict.
pub spec fn settles_verdict(fields: [Int], model: Model, record: [Int]) -> Bool {
  every other: List<Int> {
    if model.allows(other) and every field in fields { other.get(field) == record.get(field) } {
      model.verdict_of(other) == model.verdict_of(record)
    }
  }
}

// Whether one of the fields comes before the fact's, and is left out of the reason.
pub spec fn has_earlier(fields: [Int], fact: Fact, reason: Reason) -> Bool {
  any field in fields {
    field < fact.field and every each in reason.facts { each.field != field }
  }
}
