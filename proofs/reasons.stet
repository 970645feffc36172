// What holds of the region and the facts at each stage of explain.

part of reasons

// The region has the record in it, and only possible records that get its verdict.
spec fn is_enough(question: Question, region: [Domain]) -> Bool {
  contains(region, question.record) and question.model.encloses(region) and question.is_safe(region)
}

// The state of a region once the first needs.size fields have been tried.
spec fn is_freed(question: Question, needs: [Evidence?], region: [Domain]) -> Bool {
  is_enough(question, region)
    and needs.size <= region.size
    and (every field, domain in region {
      if is_free(needs, field) {
        is_whole(domain, question.model.fields[field])
      } else {
        domain.is_only(question.record[field])
      }
    })
    and (every field, need in needs {
      if need is some(evidence) { is_need(question, needs, field, evidence) }
    })
}

spec fn is_free(needs: [Evidence?], field: Int) -> Bool {
  0 <= field < needs.size and needs[field] is none
}

spec fn is_need(question: Question, needs: [Evidence?], field: Int, evidence: Evidence) -> Bool {
  :flips(flip) = evidence else return question.max_steps is not none
  question.flips(flip) and flip.size == question.record.size and every other in 0..flip.size {
    other == field
      or (other < field and is_free(needs, other))
      or flip[other] == question.record[other]
  }
}

// Whether the obstacle was found before any later field was widened.
spec fn is_early(question: Question, needs: [Evidence?], field: Int, obstacle: Evidence?) -> Bool {
  some(:flips(flip)) = obstacle else return true
  every later, value in question.record {
    later <= field or is_free(needs, later) or flip.get(later) == value
  }
}

// The state of a region and its facts once the fields before `end` have been widened.
spec fn is_widened(
  question: Question,
  needs: [Evidence?],
  end: Int,
  widened: [Fact],
  region: [Domain],
) -> Bool {
  is_enough(question, region)
    and are_in_field_order(widened)
    and (every fact in widened {
      fact.field < end and is_finished(question, needs, fact, region)
    })
    and (every field, domain in region {
      if field < end or is_free(needs, field) {
        is_whole(domain, question.model.fields[field])
          or any fact in widened { fact.field == field }
      } else {
        domain.is_only(question.record[field])
      }
    })
}

spec fn is_finished(question: Question, needs: [Evidence?], fact: Fact, region: [Domain]) -> Bool {
  is_grounded(question, fact, region)
    and not is_free(needs, fact.field)
    and is_need(question, needs, fact.field, fact.without)
    and is_early(question, needs, fact.field, fact.below)
    and is_early(question, needs, fact.field, fact.above)
    and is_early(question, needs, fact.field, against_missing(fact))
    and every choice in fact.choices { is_early(question, needs, fact.field, choice.against) }
}

// Whether the fact allows what the region does, and its evidence accounts for the rest.
spec fn is_grounded(question: Question, fact: Fact, region: [Domain]) -> Bool {
  opaque

  is_true_of(fact, question.model, question.record)
    and knows_field(fact, question.model.fields)
    and fact.field < region.size
    and (every value: Int { region[fact.field].has(value) == is_allowed(fact, value) })
    and (question.model.fields[fact.field].has_label(fact.value)
      or (fact.low == region[fact.field].low
        and fact.high == region[fact.field].high
        and is_edge(question, region, fact.field, :left, fact.below)
        and is_edge(question, region, fact.field, :right, fact.above)))
    and (every at, choice in fact.choices {
      accounts_for(question, region, fact.field, at, choice.against)
    })
    and if fact.missing is some(missing) {
      accounts_for(question, region, fact.field, missing.code, missing.against)
    } else {
      true
    }
}

spec fn against_missing(fact: Fact) -> Evidence? {
  if fact.missing is some(missing) { missing.against } else { none }
}

spec fn is_range_of(range: Range, fact: Fact) -> Bool {
  every value: Int { range.has(value) == is_allowed(fact, value) }
}

spec fn is_whole_range(range: Range, field: Field) -> Bool {
  every value: Int { range.has(value) == field.has(value) }
}

// Whether the slot is that of the first asked field, from this field on.
spec fn is_next_slot(model: Model, asked: [Int], slot: Int, field: Int) -> Bool {
  opaque

  is_rising(asked)
    and model.asks_about_just(asked)
    and 0 <= slot <= asked.size
    and every at, each in asked { (each < field) == (at < slot) }
}

// A field is asked about just if it has the next slot, and then the slot after that is next.
proof fn passes_field(model: Model, asked: [Int], slot: Int, field: Int) {
  require is_next_slot(model, asked, slot, field), 0 <= field < model.fields.size
  claim 0 <= slot <= asked.size and (asked.get(slot) == field) == model.asks_about(field)
  claim is_next_slot(model, asked, slot + Int(model.asks_about(field)), field + 1)
}

// An asked field, and its labels, are in the model's totals along with all the earlier ones.
proof fn is_counted(model: Model, field: Int) {
  require 0 <= field < model.fields.size, model.asks_about(field)
  claim model.asked_count(field) + 1 <= model.asked_count(model.fields.size)
  claim model.asked_labels(field) + model.fields[field].label_count()
    <= model.asked_labels(model.fields.size)
}

// Widening a later field leaves an earlier fact's examples inside the region.
proof fn stays_grounded(question: Question, fact: Fact, before: [Domain], after: [Domain]) {
  require is_grounded(question, fact, before), regions.is_within(before, after)
  require 0 <= fact.field < before.size, after[fact.field] == before[fact.field]
  claim is_grounded(question, fact, after)
}

proof fn is_all_allowed(question: Question, fact: Fact, region: [Domain]) {
  require is_grounded(question, fact, region), question.model.encloses(region), fact.allows_all()
  require 0 <= fact.field < region.size
  claim is_whole(region[fact.field], question.model.fields[fact.field])
}

// When a fact is widened, each later field that's needed still has just the record's value.
proof fn is_found_early(
  question: Question,
  needs: [Evidence?],
  field: Int,
  widened: [Fact],
  before: [Domain],
  after: [Domain],
  fact: Fact,
) {
  require is_widened(question, needs, field, widened, before),
    0 <= field < before.size,
    fact.field == field
  require after == before.with_item_at(field, after.get(field) else before[field]),
    is_grounded(question, fact, after)
  claim is_early(question, needs, field, fact.below)
    and is_early(question, needs, field, fact.above)
  claim is_early(question, needs, field, against_missing(fact))
  claim every choice in fact.choices { is_early(question, needs, field, choice.against) }
}

proof fn is_shown(question: Question, reason: Reason, region: [Domain], fact: Fact) {
  require reason.verdict == question.verdict,
    question.model.encloses(region),
    is_grounded(question, fact, region)
  require every other in reason.facts { is_grounded(question, other, region) }
  claim knows_field(fact, question.model.fields)
  claim shows_ends(fact, question.model, reason)
  claim shows_labels(fact, question.model, reason)
}
