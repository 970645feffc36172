// Finds the facts that are enough for a record's verdict.

import ./facts { Evidence, Fact, Reason }
import ./models { Model, RecordError, range_of }
import ./regions { Range }
import ./search { OutOfSteps, Question }
import ./widening { stretch }

pub fn explain(model: Model, record: [Int], max_steps: Size?) -> Reason fails RecordError {
  question = Question { model, record, verdict: model.verdict(record), max_steps }

  // The region starts as just this record, and only grows to take in others with its verdict.
  var region = record.map(value => Range.only(value)), facts = List<Fact>()
  for field, value in record {
    without = try_to_free(question, edit region, field) else continue
    name = model.fields[field].name
    facts.push(Fact { field, name, value, low: value, high: value, without })
  }

  for edit fact in facts {
    fact.below = stretch(question, edit region, fact.field, :left)
    fact.above = stretch(question, edit region, fact.field, :right)
    (fact.low, fact.high) = (region[fact.field].low, region[fact.field].high)
  }

  // An undecided fact has turned out not to be needed if it reached both ends of its field.
  facts.retain(fact => fact.below is not none or fact.above is not none)
  Reason { verdict: question.verdict, facts, ranges: region }
}

// Gives a field its whole range if that lets in no flip. Otherwise it returns what's in the way.
fn try_to_free(question: Question, edit region: List<Range>, field: Int) -> Evidence? {
  var freed = copy region
  freed[field] = range_of(question.model.fields[field])
  found = question.find_flip(freed) catch OutOfSteps {} { return :undecided }
  if found is some(flip) { return :flips(flip) }
  region = freed
  none
}
