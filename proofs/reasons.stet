// What holds of the region and the facts at each stage of explain.

part of reasons

// The region has the record in it, and only possible records that get its verdict.
spec fn is_enough(question: Question, region: [Domain]) -> Bool {
  contains(region, question.record) and question.model.encloses(region) and question.is_safe(region)
}

// The state of a region once the first needs.size fields have been tried.
spec fn is_freed(question: Question, needs: [Evidence?], region: [Domain]) -> Bool {
  is_enough(question, region)
    and needs.size <= region.size
    and (every field, range in region {
      if is_free(needs, field) {
        is_whole(range, question.model.fields[field])
      } else {
        range.low == range.high
      }
    })
    and (every field, need in needs {
      if need is some(evidence) { is_need(question, needs, field, evidence) }
    })
}

spec fn is_free(needs: [Evidence?], field: Int) -> Bool {
  0 <= field < needs.size and needs[field] is none
}

spec fn is_need(question: Question, needs: [Evidence?], field: Int, evidence: Evidence) -> Bool {
  :flips(flip) = evidence else return question.max_steps is not none
  question.flips(flip) and flip.size == question.record.size and every other in 0..flip.size {
    other == field
      or (other < field and is_free(needs, other))
      or flip[other] == question.record[other]
  }
}

// Whether the obstacle was found before any later field was widened.
spec fn is_early(question: Question, needs: [Evidence?], field: Int, obstacle: Evidence?) -> Bool {
  some(:flips(flip)) = obstacle else return true
  every later, value in question.record {
    later <= field or is_free(needs, later) or flip.get(later) == value
  }
}

// The state of a region and its facts once the fields before `end` have been widened.
spec fn is_widened(
  question: Question,
  needs: [Evidence?],
  end: Int,
  widened: [Fact],
  region: [Domain],
) -> Bool {
  is_enough(question, region)
    and are_in_field_order(widened)
    and (every fact in widened {
      fact.field < end and is_finished(question, needs, fact, region)
    })
    and (every field, range in region {
      if field < end or is_free(needs, field) {
        is_whole(range, question.model.fields[field]) or any fact in widened { fact.field == field }
      } else {
        range.low == range.high
      }
    })
}

spec fn is_finished(question: Question, needs: [Evidence?], fact: Fact, region: [Domain]) -> Bool {
  is_true_of(fact, question.model, question.record)
    and fact.field < region.size
    and fact.low == region[fact.field].low
    and fact.high == region[fact.field].high
    and not is_free(needs, fact.field)
    and is_need(question, needs, fact.field, fact.without)
    and is_edge(question, region, fact.field, :left, fact.below)
    and is_edge(question, region, fact.field, :right, fact.above)
    and is_early(question, needs, fact.field, fact.below)
    and is_early(question, needs, fact.field, fact.above)
}
