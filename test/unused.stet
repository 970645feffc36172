// Checks that fields that no tree uses don't hold a reason up.

import random { Rng }
import reasons { Field, Model, among, explain, leaf, split }
import ./checking { check_examples, check_outline, check_sentence, prompt_reason }
import ./shapes { moved }
import ./training { binned_fields, boosted, mixed_fields, random_record }

const field_count = 262_144

fn main() {
  var rng = random.new(1)
  run_padded(edit rng)

  // The first takes many steps, and the second many searches.
  run_scattered(edit rng, "a trained model", boosted(edit rng, mixed_fields([6]), 100, 4))
  branch = Field.with_choices("branch", List.filled_by(20_000, at => "b{at}"))
  tree = among(0, [17, 4999], split(1, 9, leaf(0), leaf(-1)), leaf(1))
  run_scattered(edit rng, "20000 choices", Model.new([branch] + binned_fields(1), [tree], 1))
}

fn run_padded(edit rng: Rng) {
  original = boosted(edit rng, binned_fields(30), 300, 4)
  wide = Model.new(binned_fields(field_count), original.trees, original.threshold)
  for (fact_count, start) in [
    (23, "yes, because f2 is at most 20 and f4 is at least 9"),
    (25, "no, because f3 is at most 1 and f4 is at most 26"),
  ] {
    record = random_record(edit rng, original.fields)
    padded = record + List.filled(field_count - record.size, 0)
    reason = prompt_reason("30 of {field_count} fields", wide, padded)
    check_outline(reason, fact_count, start, "")
    check_sentence(reason, "{explain(original, record)}")
    check_examples(wide, reason)
  }
}

// Puts a model's fields at random places, in their order, among unused ones of every kind.
fn run_scattered(edit rng: Rng, title: Str, original: Model) {
  var fields = List.filled_by(field_count, at => match at % 3 {
    0 => Field.with_choices("unused {at}", ["a", "b", "c"])
    1 => Field { name: "unused {at}", low: 0, high: 9, missing: -1 }
    else => Field { name: "unused {at}", low: 0, high: 9 }
  })

  stride = field_count / original.fields.size
  positions = List.filled_by(original.fields.size, at => at * stride + rng.below(stride))
  for at, position in positions { fields[position] = original.fields[at] }
  wide = Model.new(fields, original.trees.map(tree => moved(tree, positions)), original.threshold)

  record = random_record(edit rng, wide.fields)
  reason = prompt_reason("{title}, among {field_count} fields", wide, record)
  check_sentence(reason, "{explain(original, positions.map(position => record[position]))}")
  check_examples(wide, reason)
}
