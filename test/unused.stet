// Checks that fields that no tree uses don't hold a reason up.

import random { Rng }
import reasons { Model, explain }
import ./checking { check_examples, check_outline, check_sentence, prompt_reason }
import ./training { binned_fields, boosted, random_record }

const field_count = 262_144

fn main() {
  var rng = random.new(1)
  run_padded(edit rng)
}

fn run_padded(edit rng: Rng) {
  narrow = boosted(edit rng, binned_fields(30), 300, 4)
  wide = Model.new(binned_fields(field_count), narrow.trees, narrow.threshold)
  for (fact_count, start) in [
    (23, "yes, because f2 is at most 20 and f4 is at least 9"),
    (25, "no, because f3 is at most 1 and f4 is at most 26"),
  ] {
    record = random_record(edit rng, narrow.fields)
    padded = record + List.filled(field_count - record.size, 0)
    reason = prompt_reason("30 of {field_count} fields", wide, padded)
    check_outline(reason, fact_count, start, "")
    check_sentence(reason, "{explain(narrow, record)}")
    check_examples(wide, reason)
  }
}
