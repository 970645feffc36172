// Decision trees, the fields that one asks about, and the score that it gives a record.

import ./fields { Field, point_of }
import ./regions { Value }

pub type Tree = leaf(Int) | split(Split)

// A record goes left if its number for the field is at most the cut, and otherwise right.
pub data Split {
  // In a model, this is the field's position in the record.
  field: Int,
  cut: Int,
  left: Tree,
  right: Tree,
  missing_goes_left: Bool = false,

  // On a field with choices, these go left and the rest go right. The cut is then unused, since
  // such a field has no numbers.
  choices: Set<Int>? = none,
}

// A plan's own copies of the trees hold a slot in place of the field. Read it by this name there.
internal fn Split.slot(self) -> Int { @field }

internal fn Split.sends_left(self, value: Value) -> Bool {
  claim never panics
  claim result == goes_left(self, value)

  match value {
    :number(number) => number <= @cut
    :label(label) => if @choices is some(set) { set.has(label) } else { @missing_goes_left }
  }
}

// Where a tree finds the values that it asks about. A record's are only worked out as they're
// needed, since it may have far more fields than the trees use.
pub type Values = of_record(fields: [Field], record: [Int]) | of_point([Value])

fn Values.at(self, at: Int) -> Value {
  proved require @is_complete() and 0 <= at < @point().size
  claim result == @point()[at]

  match self {
    :of_record(fields, record) => fields[at].value_of(record[at])
    :of_point(point) => point[at]
  }
}

pub fn score(tree: Tree, values: Values) -> Int {
  proved require values.is_complete() and fits(tree, values.point().size)
  claim result == score_of(tree, values.point())

  match tree {
    :leaf(points) => points
    :split(split) if split.sends_left(values.at(split.field)) => score(split.left, values)
    :split(split) => score(split.right, values)
  }
}

// Marks each field that the tree asks about.
pub fn mark_fields(tree: Tree, edit is_asked: List<Bool>) {
  proved require fits(tree, is_asked.size)
  claim is_asked.size == old is_asked.size
  claim every field in 0..is_asked.size {
    is_asked[field] == (old is_asked[field] or asks(tree, field))
  }

  :split(split) = tree else return
  is_asked[split.field] = true
  mark_fields(split.left, edit is_asked)
  mark_fields(split.right, edit is_asked)
}

// Finds the field that the tree splits on, if there's just one.
pub fn only_field(tree: Tree) -> Int? {
  claim if result is some(field) { asks(tree, field) and depends_only_on(tree, field) }

  :split(split) = tree else return none
  if splits_only_on(tree, split.field) { split.field } else { none }
}

fn splits_only_on(tree: Tree, field: Int) -> Bool {
  claim if result { depends_only_on(tree, field) }

  :split(split) = tree else return true
  split.field == field and splits_only_on(split.left, field) and splits_only_on(split.right, field)
}

pub spec fn Values.point(self) -> [Value] {
  match self {
    :of_record(fields, record) => point_of(fields, record)
    :of_point(point) => point
  }
}

pub spec fn Values.is_complete(self) -> Bool {
  :of_record(fields, record) = self else return true
  record.size == fields.size
}

pub spec fn fits(tree: Tree, field_count: Int) -> Bool {
  :split(split) = tree else return true
  0 <= split.field < field_count
    and fits(split.left, field_count)
    and fits(split.right, field_count)
}

pub spec fn asks(tree: Tree, field: Int) -> Bool {
  :split(split) = tree else return false
  split.field == field or asks(split.left, field) or asks(split.right, field)
}

pub spec fn score_of(tree: Tree, point: [Value]) -> Int {
  match tree {
    :leaf(points) => points
    :split(split) if point.get(split.field) is some(value) and goes_left(split, value) =>
      score_of(split.left, point)
    :split(split) => score_of(split.right, point)
  }
}

// The score of a tree that splits on just one field, if that field has this value.
pub spec fn score_for(tree: Tree, value: Value) -> Int {
  claim Int.min_value() <= result <= Int.max_value()

  match tree {
    :leaf(points) => points
    :split(split) if goes_left(split, value) => score_for(split.left, value)
    :split(split) => score_for(split.right, value)
  }
}

pub spec fn depends_only_on(tree: Tree, field: Int) -> Bool {
  every point: List<Value> {
    if point.get(field) is some(value) { score_of(tree, point) == score_for(tree, value) }
  }
}

pub spec fn goes_left(split: Split, value: Value) -> Bool {
  match value {
    :number(number) => number <= split.cut
    :label(label) => if split.choices is some(set) {
      set.has(label)
    } else {
      split.missing_goes_left
    }
  }
}

pub proof fn ignores_unasked(tree: Tree, point: [Value], field: Int, value: Value) {
  require not asks(tree, field), 0 <= field < point.size
  claim score_of(tree, point.with_item_at(field, value)) == score_of(tree, point)

  if tree is :split(split) {
    ignores_unasked(split.left, point, field, value)
    ignores_unasked(split.right, point, field, value)
  }
}

pub proof fn asks_known_fields(tree: Tree, field_count: Int) {
  require fits(tree, field_count)
  claim every field: Int {
    if asks(tree, field) { 0 <= field < field_count }
  }

  if tree is :split(split) {
    asks_known_fields(split.left, field_count)
    asks_known_fields(split.right, field_count)
  }
}
