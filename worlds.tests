// Models that are small enough to try every record, and a plain way to judge those that shares no
// code with the package.

import random { Rng }
import ./labels { Labels }
import ./reasons { Field, Model, Split, Tree, Verdict, among, leaf, split }
import ./regions { Domain }
import ./test/shapes { moved }

pub fn between(edit rng: Rng, low: Int, high: Int) -> Int { low + rng.below(high - low + 1) }

// Small scores make for ties, and large ones for bounds that are tight. With has_labels, some
// fields have a code for missing.
pub fn small_model(edit rng: Rng, has_labels: Bool) -> Model {
  var fields = List<Field>(), trees = List<Tree>()
  for at in 0..between(edit rng, 1, 5) { fields.push(random_field(edit rng, "f{at}", has_labels)) }

  scale = if rng.below(2) == 0 { 2 } else { 50 }
  all = List.filled_by(fields.size, at => Int(at))
  for _ in 0..rng.below(12) { trees.push(random_tree(edit rng, fields, all, scale, 4)) }
  Model.new(fields, trees, between(edit rng, -scale, scale))
}

// A model in which no tree splits on two fields.
pub fn small_scorecard(edit rng: Rng, has_labels: Bool) -> Model {
  model = small_model(edit rng, has_labels)
  trees = model.trees.map(_ => {
    field = rng.below(model.fields.size)
    random_tree(edit rng, model.fields, [field], 9, 4)
  })

  Model.new(model.fields, trees, model.threshold)
}

// A model whose first field has too many choices to weigh one at a time. Its sets may have few of
// them or most.
pub fn crowded_model(edit rng: Rng) -> Model {
  count = between(edit rng, 65, 300)
  fields: List<Field> = [
    Field.with_choices("f0", List.filled_by(count, at => "c{at}")),
    Field { name: "f1", low: -1, high: 2 },
  ]

  trees = List.filled_by(8, _ => random_tree(edit rng, fields, [0, 1], 9, 3))
  Model.new(fields, trees, between(edit rng, -15, 15))
}

// A code may be next to the range, or far from it, on either side.
fn random_field(edit rng: Rng, name: Str, has_labels: Bool) -> Field {
  low = between(edit rng, -2, 0)
  field = Field { name, low, high: between(edit rng, 0, 2) }
  if not has_labels or rng.below(3) == 0 { return field }
  if rng.below(2) == 0 {
    return Field.with_choices(name, List.filled_by(between(edit rng, 1, 5), at => "c{at}"))
  }

  Field { ..field, missing: [-9, field.low - 1, field.high + 1, 9][rng.below(4)] }
}

// Some cuts are outside their field's range, and some branches can't be reached.
fn random_tree(edit rng: Rng, fields: [Field], asked: [Int], scale: Int, depth: Int) -> Tree {
  if depth == 0 or rng.below(5) == 0 { return leaf(between(edit rng, -scale, scale)) }
  field = asked[rng.below(asked.size)]
  cut = between(edit rng, -2, 1)
  left = random_tree(edit rng, fields, asked, scale, depth - 1)
  right = random_tree(edit rng, fields, asked, scale, depth - 1)
  if fields[field].choices is some(names) {
    set = List.filled_by(rng.below(names.size + 2), _ => Int(rng.below(names.size)))
    return among(field, set, left, right)
  }

  split(field, cut, left, right, missing_goes_left: rng.below(2) == 0)
}

// The same model, with a unit from 1 to 3 for each number field.
pub fn with_units(edit rng: Rng, model: Model) -> Model {
  var fields = copy model.fields
  for edit field in fields {
    if field.choices is none { field.unit = between(edit rng, 1, 3) }
  }

  Model.new(fields, model.trees, model.threshold)
}

// The same scores, with a tree for each leaf.
pub fn with_a_tree_for_each_leaf(model: Model) -> Model {
  Model.new(model.fields, model.trees.flat_map(tree => leaf_trees(tree)), model.threshold)
}

fn leaf_trees(tree: Tree) -> List<Tree> {
  :split(fork) = tree else return [tree]
  leaf_trees(fork.left).map(left => Tree.split(Split { ..fork, left, right: leaf(0) }))
    + leaf_trees(fork.right).map(right => Tree.split(Split { ..fork, left: leaf(0), right }))
}

// The same scores, from just one tree.
pub fn with_one_tree(model: Model) -> Model {
  Model.new(model.fields, [tree_after(model, [])], model.threshold)
}

// A tree for the records that start with these values. It asks about every other field.
fn tree_after(model: Model, start: [Int]) -> Tree {
  at = start.size
  field = model.fields.get(at) else return leaf(plain_score(model, start))
  values = every_value(field)
  var tree = tree_after(model, start + [values[values.size - 1]])
  for value in reverse values[..values.size - 1] {
    left = tree_after(model, start + [value])
    tree = if field.choices is none {
      split(at, value, left, tree)
    } else {
      among(at, [value], left, tree)
    }
  }

  tree
}

// The same model and record, with some more fields of any kind before, between and after theirs.
pub fn with_unused_fields(edit rng: Rng, model: Model, record: [Int]) -> (Model, List<Int>) {
  var fields = List<Field>(), values = List<Int>(), positions = List<Int>()
  for at in 0..=record.size {
    while rng.below(2) == 0 {
      unused = random_field(edit rng, "unused {fields.size}", has_labels: true)
      values.push(random_value(edit rng, unused))
      fields.push(unused)
    }

    if at == record.size { break }
    positions.push(fields.size)
    fields.push(model.fields[at])
    values.push(record[at])
  }

  (Model.new(fields, model.trees.map(tree => moved(tree, positions)), model.threshold), values)
}

fn random_value(edit rng: Rng, field: Field) -> Int {
  every_value(field)[rng.below(every_value(field).size)]
}

pub fn random_record(edit rng: Rng, model: Model) -> List<Int> {
  model.fields.map(field => random_value(edit rng, field))
}

// It has two random values, the numbers between them, and maybe more labels.
pub fn random_domain(edit rng: Rng, field: Field) -> Domain {
  values = every_value(field)
  chosen = [values[rng.below(values.size)], values[rng.below(values.size)]]
  labels = Labels.of(every_label(field).filter(label => chosen.has(label) or rng.below(2) == 0))
  numbers = every_number(field).filter(number => chosen.has(number))
  Domain { low: numbers.first() else 1, high: numbers.last() else 0, labels }
}

pub fn every_number(field: Field) -> List<Int> {
  if field.choices is not none { return [] }
  List.filled_by(field.high - field.low + 1, at => field.low + at)
}

pub fn every_label(field: Field) -> List<Int> {
  if field.choices is some(names) { return List.filled_by(names.size, at => Int(at)) }
  if field.missing is some(code) { [code] } else { [] }
}

pub fn every_value(field: Field) -> List<Int> { every_number(field) + every_label(field) }

pub fn every_record(model: Model) -> List<List<Int>> {
  var records: List<List<Int>> = [[]]
  for field in model.fields {
    var longer = List<List<Int>>()
    for record in records {
      for value in every_value(field) { longer.push(record + [value]) }
    }

    records = longer
  }

  records
}

pub fn plain_score(model: Model, record: [Int]) -> Int {
  model.trees.sum(tree => plain_tree_score(model, tree, record))
}

pub fn plain_verdict(model: Model, record: [Int]) -> Verdict {
  if plain_score(model, record) < model.threshold { :no } else { :yes }
}

fn plain_tree_score(model: Model, tree: Tree, record: [Int]) -> Int {
  match tree {
    :leaf(score) => score
    :split(fork) => {
      value = record[fork.field]
      goes_right = if fork.choices is some(set) {
        not set.has(value)
      } else if model.fields[fork.field].missing == value {
        not fork.missing_goes_left
      } else {
        value > fork.cut
      }

      plain_tree_score(model, if goes_right { fork.right } else { fork.left }, record)
    }
  }
}
