// Finds the facts that are enough for a record's verdict.

import ./facts { Fact, Reason }
import ./models { Model, RecordError }
import ./regions { Range }
import ./search { find_flip }

// Frees the fields one at a time, and keeps a field's fact only if the verdict could flip without
// it.
pub fn explain(model: Model, record: [Int]) -> Reason fails RecordError {
  verdict = model.verdict(record)
  var region = record.map(value => Range.only(value)), facts = List<Fact>()
  for at, field in model.fields {
    var freed = region
    freed[at] = Range { low: field.low, high: field.high }
    match find_flip(model, verdict, freed, record) {
      some(without) => facts.push(Fact { field: at, name: field.name, value: record[at], without })
      none => region = freed
    }
  }

  Reason { verdict, facts }
}
