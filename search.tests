import random
import ./reasons { Field, Tree, leaf, split }
import ./worlds { every_record, plain_score, plain_verdict, random_record, small_model }

fn find_flip(
  model: Model,
  verdict: Verdict,
  take region: List<Domain>,
  record: [Int],
) -> List<Int>? {
  Question { model, record, verdict, max_steps: none }.find_flip(region)
}

fn whole(model: Model) -> List<Domain> {
  model.fields.map(field => Domain.between(field.low, field.high))
}

test "a flip is found exactly when the region has one" (seed: u64, verdict: Verdict) {
  var rng = random.new(seed)
  model = small_model(edit rng)
  a = random_record(edit rng, model)
  b = random_record(edit rng, model)
  region = List.filled_by(a.size, at => Domain.between(a[at], b[at]))
  var flips = every_record(model)
  for at, range in region {
    flips.retain(record => range.low <= record[at] <= range.high)
  }

  flips.retain(record => plain_verdict(model, record) != verdict)

  match find_flip(model, verdict, region, random_record(edit rng, model)) {
    some(example) => expect flips.has(example)
    none => expect flips.is_empty()
  }
}

// A bound that's too low by just 1 would lose these records.
test "the very highest and lowest scores are found, and nothing beyond them" (seed: u64) {
  var rng = random.new(seed)
  model = small_model(edit rng)
  near = random_record(edit rng, model)
  scores = every_record(model).map(record => plain_score(model, record)).sorted()
  (lowest, highest) = (scores[0], scores[scores.size - 1])

  for (verdict, threshold, can_flip) in [
    (Verdict.no, highest, true),
    (Verdict.no, highest + 1, false),
    (Verdict.yes, lowest + 1, true),
    (Verdict.yes, lowest, false),
  ] {
    moved = Model.new(model.fields, model.trees, threshold)
    expect (find_flip(moved, verdict, whole(model), near) is not none) == can_flip
  }
}

// Without the cost of clashes, the bound would leave 2^60 regions to visit.
test "trees that cancel each other are ruled out together" {
  var trees = List<Tree>()
  for field in 0..60 {
    trees.push(split(field, 0, leaf(1), leaf(0)))
    trees.push(split(field, 0, leaf(0), leaf(1)))
  }

  bits = List.filled_by(60, at => Field { name: "bit {at}", low: 0, high: 1 })
  model = Model.new(bits, trees, 61)
  expect find_flip(model, :no, whole(model), List.filled(60, 0)) is none
}
