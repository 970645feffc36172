// Decision trees, and the score that one gives a record.

import ./fields { Field, point_of }
import ./labels { is_rising }
import ./regions { Value }

pub type Tree = leaf(Int) | split(Split)

// A record goes left if its number for the field is at most the cut, and otherwise right. A field
// is named by its position in the record.
pub data Split {
  field: Int,
  cut: Int,
  left: Tree,
  right: Tree,
  missing_goes_left: Bool = false,

  // On a field with choices, these go left and the rest go right. They take the place of the cut.
  choices: Set<Int>? = none,
}

internal fn Split.sends_left(self, value: Value) -> Bool {
  claim never panics
  claim result == goes_left(self, value)

  match value {
    :number(number) => number <= @cut
    :label(label) => if @choices is some(set) { set.has(label) } else { @missing_goes_left }
  }
}

pub fn score(tree: Tree, fields: [Field], record: [Int]) -> Int {
  proved require fits(tree, fields.size) and record.size == fields.size
  claim result == score_of(tree, point_of(fields, record))

  match tree {
    :leaf(points) => points
    :split(split) if split.sends_left(fields[split.field].value_of(record[split.field])) =>
      score(split.left, fields, record)
    :split(split) => score(split.right, fields, record)
  }
}

pub fn score_at(tree: Tree, point: [Value]) -> Int {
  proved require fits(tree, point.size)
  claim result == score_of(tree, point)

  match tree {
    :leaf(points) => points
    :split(split) if split.sends_left(point[split.field]) => score_at(split.left, point)
    :split(split) => score_at(split.right, point)
  }
}

// A tree that gives the same scores, and names each field by its slot among the asked ones.
pub fn renumbered(tree: Tree, asked: [Int]) -> Tree {
  proved require is_rising(asked) and every field: Int {
    if asks(tree, field) { asked.has(field) }
  }

  claim never panics except ["deep recursion"]
  claim fits(result, asked.size)
  claim every point: List<Value> {
    if fits(tree, point.size) {
      score_of(result, narrowed(point, asked)) == score_of(tree, point)
    }
  }

  :split(split) = tree else return tree
  rebuilt(
    split,
    slot_of(asked, split.field),
    renumbered(split.left, asked),
    renumbered(split.right, asked),
  )
}

pub fn slot_of(asked: [Int], field: Int) -> Int {
  proved require is_rising(asked) and asked.has(field)
  claim 0 <= result < asked.size and asked[result] == field

  asked.partition_point(each => each < field)
}

// It's marked `simd` only to keep it from being inlined, which would add to the stack that a deep
// tree takes.
simd fn rebuilt(split: Split, field: Int, take left: Tree, take right: Tree) -> Tree {
  claim never panics except ["deep recursion"]
  claim every count: Int {
    if 0 <= field < count and fits(old left, count) and fits(old right, count) {
      fits(result, count)
    }
  }

  claim every point: List<Value> {
    if point.get(field) is some(value) {
      score_of(result, point)
        == if goes_left(split, value) {
          score_of(old left, point)
        } else {
          score_of(old right, point)
        }
    }
  }

  balanced(Split {
    field,
    cut: split.cut,
    left,
    right,
    missing_goes_left: split.missing_goes_left,
    choices: split.choices,
  })
}

// A long chain of sets on one field, as a lookup table has, would be walked for each choice. So a
// set is paired with the next under their union, unless that's over twice its size. Done from
// the bottom up, that leaves a tree that's about as deep as the logarithm of the chain's length.
fn balanced(take first: Split) -> Tree {
  claim never panics except ["deep recursion"]
  claim every count: Int {
    if fits(:split(old first), count) { fits(result, count) }
  }

  claim every point: List<Value> {
    score_of(result, point) == score_of(:split(old first), point)
  }

  claim terminates
  decreases right_depth(first.right)

  both = first.union_with_next() else return :split(first)
  Split { field, cut, left, right, missing_goes_left, choices } = take first
  :split(next) = take right else never
  pair = Split { field, cut, left, right: take next.left, missing_goes_left, choices }

  // allow(deep-input): the sets that are left in a chain double in size, so there are few.
  balanced(Split {
    field,
    cut: max(cut, next.cut),
    left: :split(pair),
    right: take next.right,
    choices: both,
  })
}

fn Split.union_with_next(self) -> Set<Int>? {
  :split(next) = @right else return none
  (set, more) = (try @choices, try next.choices)
  if next.field == @field and more.size <= 2 * set.size { set.union(more) } else { none }
}

// Finds a field that the tree asks about, and that a record of this size doesn't have.
pub fn unknown_field(tree: Tree, field_count: Int) -> Int? {
  claim (result is none) == fits(tree, field_count)
  claim if result is some(field) { asks(tree, field) and not (0 <= field < field_count) }

  :split(split) = tree else return none
  if not (0 <= split.field < field_count) { return split.field }
  unknown_field(split.left, field_count) else unknown_field(split.right, field_count)
}

// Finds a field that has choices and a cut in the tree, or numbers and a set.
pub fn mismatched_field(tree: Tree, fields: [Field]) -> Int? {
  proved require fits(tree, fields.size)
  claim (result is none) == has_right_kinds(tree, fields)
  claim if result is some(field) {
    0 <= field < fields.size and asks_by(tree, field, fields[field].choices is none)
  }

  :split(split) = tree else return none
  if (split.choices is none) != (fields[split.field].choices is none) { return split.field }
  mismatched_field(split.left, fields) else mismatched_field(split.right, fields)
}

// Finds a field, and a choice that it doesn't have, in one of the tree's sets.
pub fn unknown_choice(tree: Tree, fields: [Field]) -> (Int, Int)? {
  proved require fits(tree, fields.size) and has_right_kinds(tree, fields)
  claim (result is none) == has_real_choices(tree, fields)
  claim if result is some((field, choice)) {
    0 <= field < fields.size and lists(tree, field, choice) and not fields[field].has_choice(choice)
  }

  :split(split) = tree else return none
  if split.choices is some(set) {
    for choice in set {
      if not fields[split.field].allows(choice) { return (split.field, choice) }
    }
  }

  unknown_choice(split.left, fields) else unknown_choice(split.right, fields)
}

// Marks each field that the tree asks about.
pub fn mark_fields(tree: Tree, edit is_asked: List<Bool>) {
  proved require fits(tree, is_asked.size)
  claim is_asked.size == old is_asked.size
  claim every field in 0..is_asked.size {
    is_asked[field] == (old is_asked[field] or asks(tree, field))
  }

  :split(split) = tree else return
  is_asked[split.field] = true
  mark_fields(split.left, edit is_asked)
  mark_fields(split.right, edit is_asked)
}

// Finds the field that the tree splits on, if there's just one.
pub fn only_field(tree: Tree) -> Int? {
  claim if result is some(field) { asks(tree, field) and depends_only_on(tree, field) }

  :split(split) = tree else return none
  if splits_only_on(tree, split.field) { split.field } else { none }
}

fn splits_only_on(tree: Tree, field: Int) -> Bool {
  claim if result { depends_only_on(tree, field) }

  :split(split) = tree else return true
  split.field == field and splits_only_on(split.left, field) and splits_only_on(split.right, field)
}

pub spec fn fits(tree: Tree, field_count: Int) -> Bool {
  :split(split) = tree else return true
  0 <= split.field < field_count
    and fits(split.left, field_count)
    and fits(split.right, field_count)
}

pub spec fn asks(tree: Tree, field: Int) -> Bool {
  :split(split) = tree else return false
  split.field == field or asks(split.left, field) or asks(split.right, field)
}

// Whether the tree splits on the field by a set, or else by a cut.
pub spec fn asks_by(tree: Tree, field: Int, is_set: Bool) -> Bool {
  :split(split) = tree else return false
  (split.field == field and (split.choices is not none) == is_set)
    or asks_by(split.left, field, is_set)
    or asks_by(split.right, field, is_set)
}

// Whether one of the tree's sets for the field has this choice.
pub spec fn lists(tree: Tree, field: Int, choice: Int) -> Bool {
  :split(split) = tree else return false
  (split.field == field and split.choices is some(set) and set.has(choice))
    or lists(split.left, field, choice)
    or lists(split.right, field, choice)
}

pub spec fn has_right_kinds(tree: Tree, fields: [Field]) -> Bool {
  :split(split) = tree else return true
  field = fields.get(split.field) else return false
  (split.choices is none) == (field.choices is none)
    and has_right_kinds(split.left, fields)
    and has_right_kinds(split.right, fields)
}

pub spec fn has_real_choices(tree: Tree, fields: [Field]) -> Bool {
  :split(split) = tree else return true
  field = fields.get(split.field) else return false
  (if split.choices is some(set) {
    every choice in set { field.has_choice(choice) }
  } else {
    true
  })
    and has_real_choices(split.left, fields)
    and has_real_choices(split.right, fields)
}

pub spec fn score_of(tree: Tree, point: [Value]) -> Int {
  match tree {
    :leaf(points) => points
    :split(split) if point.get(split.field) is some(value) and goes_left(split, value) =>
      score_of(split.left, point)
    :split(split) => score_of(split.right, point)
  }
}

// The score of a tree that splits on just one field, if that field has this value.
pub spec fn score_for(tree: Tree, value: Value) -> Int {
  claim Int.min_value() <= result <= Int.max_value()

  match tree {
    :leaf(points) => points
    :split(split) if goes_left(split, value) => score_for(split.left, value)
    :split(split) => score_for(split.right, value)
  }
}

pub spec fn depends_only_on(tree: Tree, field: Int) -> Bool {
  every point: List<Value> {
    if point.get(field) is some(value) { score_of(tree, point) == score_for(tree, value) }
  }
}

// The point's values for just the asked fields.
pub spec fn narrowed(point: [Value], asked: [Int]) -> [Value] {
  claim result.size == asked.size
  claim every slot, field in asked {
    if 0 <= field < point.size { result[slot] == point[field] }
  }

  asked.map(field => point.get(field) else Value.number(0))
}

spec fn right_depth(tree: Tree) -> Int {
  claim result >= 0

  :split(split) = tree else return 0
  1 + right_depth(split.right)
}

pub spec fn goes_left(split: Split, value: Value) -> Bool {
  match value {
    :number(number) => number <= split.cut
    :label(label) => if split.choices is some(set) {
      set.has(label)
    } else {
      split.missing_goes_left
    }
  }
}

pub proof fn ignores_unasked(tree: Tree, point: [Value], field: Int, value: Value) {
  require not asks(tree, field), 0 <= field < point.size
  claim score_of(tree, point.with_item_at(field, value)) == score_of(tree, point)

  if tree is :split(split) {
    ignores_unasked(split.left, point, field, value)
    ignores_unasked(split.right, point, field, value)
  }
}

pub proof fn asks_known_fields(tree: Tree, field_count: Int) {
  require fits(tree, field_count)
  claim every field: Int {
    if asks(tree, field) { 0 <= field < field_count }
  }

  if tree is :split(split) {
    asks_known_fields(split.left, field_count)
    asks_known_fields(split.right, field_count)
  }
}
