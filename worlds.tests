// Models that are small enough to try every record, and a plain way to judge those that shares no
// code with the package.

import random { Rng }
import ./reasons { Field, Model, Tree, Verdict, leaf, split }

pub fn between(edit rng: Rng, low: Int, high: Int) -> Int { low + rng.below(high - low + 1) }

// Small scores make for ties, and large ones for bounds that are tight.
pub fn small_model(edit rng: Rng) -> Model {
  var fields = List<Field>(), trees = List<Tree>()
  for at in 0..between(edit rng, 1, 5) {
    low = between(edit rng, -2, 0)
    fields.push(Field { name: "f{at}", low, high: between(edit rng, 0, 2) })
  }

  scale = if rng.below(2) == 0 { 2 } else { 50 }
  for _ in 0..rng.below(12) { trees.push(random_tree(edit rng, fields.size, scale, 4)) }
  Model.new(fields, trees, between(edit rng, -scale, scale))
}

// Some cuts are outside their field's range, and some branches can't be reached.
fn random_tree(edit rng: Rng, field_count: Int, scale: Int, depth: Int) -> Tree {
  if depth == 0 or rng.below(5) == 0 { return leaf(between(edit rng, -scale, scale)) }
  field = rng.below(field_count)
  cut = between(edit rng, -2, 1)
  left = random_tree(edit rng, field_count, scale, depth - 1)
  split(field, cut, left, random_tree(edit rng, field_count, scale, depth - 1))
}

pub fn random_record(edit rng: Rng, model: Model) -> List<Int> {
  model.fields.map(field => between(edit rng, field.low, field.high))
}

pub fn every_record(model: Model) -> List<List<Int>> {
  var records: List<List<Int>> = [[]]
  for field in model.fields {
    var longer = List<List<Int>>()
    for record in records {
      for value in field.low..=field.high { longer.push(record + [value]) }
    }

    records = longer
  }

  records
}

pub fn plain_score(model: Model, record: [Int]) -> Int {
  model.trees.sum(tree => plain_tree_score(tree, record))
}

pub fn plain_verdict(model: Model, record: [Int]) -> Verdict {
  if plain_score(model, record) < model.threshold { :no } else { :yes }
}

fn plain_tree_score(tree: Tree, record: [Int]) -> Int {
  match tree {
    :leaf(score) => score
    :split(fork) if record[fork.field] > fork.cut => plain_tree_score(fork.right, record)
    :split(fork) => plain_tree_score(fork.left, record)
  }
}
