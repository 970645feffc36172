import random { Rng }
import ./reasons { Field, Tree, among, leaf, split }
import ./test/shapes { with_idle_cut }
import ./worlds {
  crowded_model, every_record, plain_score, plain_verdict, random_domain, random_record,
  small_model,
}

fn find_flip(
  model: Model,
  verdict: Verdict,
  region: [Domain],
  record: [Int],
  max_steps: Size? = none,
) -> List<Int>? {
  Question.new(model, record, verdict, max_steps).find_flip(region, 0, region[0])
}

fn whole(model: Model) -> List<Domain> { model.fields.map(field => field.domain()) }

test "a flip is found exactly when the region has one" (seed: u64, verdict: Verdict) {
  var rng = random.new(seed)
  model = small_model(edit rng, has_labels: each(false, true))
  region = model.fields.map(field => random_domain(edit rng, field))
  var flips = every_record(model)
  for at, domain in region {
    flips.retain(
      record => domain.low <= record[at] <= domain.high or domain.labels.list().has(record[at])
    )
  }

  flips.retain(record => plain_verdict(model, record) != verdict)

  match find_flip(model, verdict, region, random_record(edit rng, model)) {
    some(example) => expect flips.has(example)
    none => expect flips.is_empty()
  }
}

// A bound that's too low by just 1 would lose these records.
test "the very highest and lowest scores are found, and nothing beyond them" (seed: u64) {
  var rng = random.new(seed)
  model = small_model(edit rng, has_labels: each(false, true))
  check_extremes(edit rng, model)
}

test "they're found among hundreds of choices too" (seed: u64) {
  var rng = random.new(seed)
  model = crowded_model(edit rng)
  check_extremes(edit rng, model)
}

fn check_extremes(edit rng: Rng, model: Model) {
  near = random_record(edit rng, model)
  scores = every_record(model).map(record => plain_score(model, record)).sorted()
  (lowest, highest) = (scores[0], scores[scores.size - 1])

  for (verdict, threshold, can_flip) in [
    (Verdict.no, highest, true),
    (Verdict.no, highest + 1, false),
    (Verdict.yes, lowest + 1, true),
    (Verdict.yes, lowest, false),
  ] {
    moved = Model.new(model.fields, model.trees, threshold)
    expect (find_flip(moved, verdict, whole(model), near) is not none) == can_flip
  }
}

// Checks that one step rules out a yes, both where the trees are added up on cards and where
// they're searched. There, a bound without the cost of clashes would leave some 2^60 regions to
// visit.
fn check_ruled_out_at_once(fields: [Field], trees: [Tree], threshold: Int) {
  with_spare = fields + [Field { name: "spare", low: 0, high: 1 }]
  for form in [copy trees, trees.map(tree => with_idle_cut(tree, fields.size))] {
    model = Model.new(with_spare, form, threshold)
    expect find_flip(model, :no, whole(model), List.filled(with_spare.size, 0), max_steps: 1)
      is none
  }
}

test "trees that cancel each other are ruled out together" {
  var trees = List<Tree>()
  for field in 0..60 {
    trees.push(split(field, 0, leaf(1), leaf(0)))
    trees.push(split(field, 0, leaf(0), leaf(1)))
  }

  bits = List.filled_by(60, at => Field { name: "bit {at}", low: 0, high: 1 })
  check_ruled_out_at_once(bits, trees, 61)
}

test "trees that cancel each other on labels are ruled out together" {
  var fields = List<Field>(), trees = List<Tree>()
  for field in 0..60 by 3 {
    fields.push(Field.with_choices("choice {field}", ["a", "b", "c", "d"]))
    trees.extend([among(field, [0, 2], leaf(1), leaf(0)), among(field, [1, 3], leaf(1), leaf(0))])

    // The first of these cuts divides the numbers, and the second divides them from missing.
    for (at, cut) in [(field + 1, 4), (field + 2, 9)] {
      fields.push(Field { name: "number {at}", low: 0, high: 9, missing: -1 })
      trees.extend([split(at, cut, leaf(1), leaf(0)), split(at, cut, leaf(0), leaf(1))])
    }
  }

  check_ruled_out_at_once(fields, trees, 61)
}
