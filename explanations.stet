// Finds the facts that are enough for a record's verdict.

import ./facts { Fact, Reason }
import ./models { Model, RecordError, Verdict, range_of }
import ./regions { Range }
import ./search { find_flip }
import ./widening { stretch }

pub fn explain(model: Model, record: [Int]) -> Reason fails RecordError {
  verdict = model.verdict(record)

  // The region starts as just this record, and only grows to take in others with its verdict.
  var region = record.map(value => Range.only(value))
  var facts = free_fields(model, record, verdict, edit region)
  for edit fact in facts {
    fact.below = stretch(model, record, verdict, edit region, fact.field, :left)
    fact.above = stretch(model, record, verdict, edit region, fact.field, :right)
    (fact.low, fact.high) = (region[fact.field].low, region[fact.field].high)
  }

  Reason { verdict, facts, ranges: region }
}

// Frees the fields one at a time. Returns a fact for each that can't be freed without a flip.
fn free_fields(
  model: Model,
  record: [Int],
  verdict: Verdict,
  edit region: List<Range>,
) -> List<Fact> {
  var facts = List<Fact>()
  for at, field in model.fields {
    var freed = copy region
    freed[at] = range_of(field)
    if find_flip(model, verdict, freed, record) is some(without) {
      value = record[at]
      facts.push(Fact {
        field: at,
        name: field.name,
        value,
        low: value,
        high: value,
        without,
        below: none,
        above: none,
      })
    } else {
      region = freed
    }
  }

  facts
}
