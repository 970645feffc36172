// Decision trees, and the score that one gives a record.

import ./fields { Field, point_of }
import ./regions { Value }

pub type Tree = leaf(Int) | split(Split)

// A record goes left if its number for the field is at most the cut, and otherwise right. A field
// is named by its position in the record.
pub data Split {
  field: Int,
  cut: Int,
  left: Tree,
  right: Tree,
  missing_goes_left: Bool = false,

  // On a field with choices, these go left and the rest go right. They take the place of the cut.
  choices: Set<Int>? = none,
}

internal fn Split.sends_left(self, value: Value) -> Bool {
  claim never panics
  claim result == goes_left(self, value)

  match value {
    :number(number) => number <= @cut
    :label(label) => if @choices is some(set) { set.has(label) } else { @missing_goes_left }
  }
}

pub fn score(tree: Tree, fields: [Field], record: [Int]) -> Int {
  proved require fits(tree, fields.size) and record.size == fields.size
  claim result == score_of(tree, point_of(fields, record))

  match tree {
    :leaf(points) => points
    :split(split) if split.sends_left(fields[split.field].value_of(record[split.field])) =>
      score(split.left, fields, record)
    :split(split) => score(split.right, fields, record)
  }
}

pub fn score_at(tree: Tree, point: [Value]) -> Int {
  match tree {
    :leaf(points) => points
    :split(split) if split.sends_left(point[split.field]) => score_at(split.left, point)
    :split(split) => score_at(split.right, point)
  }
}

// A tree that gives the same scores, with slots[field] in place of each field.
pub fn renumbered(tree: Tree, slots: [Int]) -> Tree {
  :split(split) = tree else return tree
  rebuilt(split, slots[split.field], renumbered(split.left, slots), renumbered(split.right, slots))
}

// It's marked `simd` only to keep it from being inlined, which would add to the stack that a deep
// tree takes.
simd fn rebuilt(split: Split, field: Int, take left: Tree, take right: Tree) -> Tree {
  balanced(Split {
    field,
    cut: split.cut,
    left,
    right,
    missing_goes_left: split.missing_goes_left,
    choices: split.choices,
  })
}

// A long chain of sets on one field, as a lookup table has, would be walked for each choice. So a
// set is paired with the next under their union, unless that's at least twice its size. Done from
// the bottom up, that leaves a tree that's about as deep as the logarithm of the chain's length.
fn balanced(take first: Split) -> Tree {
  both = first.union_with_next() else return :split(first)
  Split { field, cut, left, right, missing_goes_left, choices } = take first
  :split(next) = take right else never
  pair = Split { field, cut, left, right: take next.left, missing_goes_left, choices }
  balanced(Split {
    field,
    cut: max(cut, next.cut),
    left: :split(pair),
    right: take next.right,
    choices: both,
  })
}

fn Split.union_with_next(self) -> Set<Int>? {
  :split(next) = @right else return none
  (set, more) = (try @choices, try next.choices)
  if next.field == @field and more.size < 2 * set.size { set.union(more) } else { none }
}

// Finds a field that the tree asks about, and that a record of this size doesn't have.
pub fn unknown_field(tree: Tree, field_count: Int) -> Int? {
  claim (result is none) == fits(tree, field_count)
  claim if result is some(field) { asks(tree, field) and not (0 <= field < field_count) }

  :split(split) = tree else return none
  if not (0 <= split.field < field_count) { return split.field }
  unknown_field(split.left, field_count) else unknown_field(split.right, field_count)
}

// Finds a field that has choices and a cut in the tree, or numbers and a set.
pub fn mismatched_field(tree: Tree, fields: [Field]) -> Int? {
  proved require fits(tree, fields.size)
  claim (result is none) == has_right_kinds(tree, fields)
  claim if result is some(field) {
    0 <= field < fields.size and asks_by(tree, field, fields[field].choices is none)
  }

  :split(split) = tree else return none
  if (split.choices is none) != (fields[split.field].choices is none) { return split.field }
  mismatched_field(split.left, fields) else mismatched_field(split.right, fields)
}

// Finds a field, and a choice that it doesn't have, in one of the tree's sets.
pub fn unknown_choice(tree: Tree, fields: [Field]) -> (Int, Int)? {
  proved require fits(tree, fields.size) and has_right_kinds(tree, fields)
  claim (result is none) == has_real_choices(tree, fields)
  claim if result is some((field, choice)) {
    0 <= field < fields.size and lists(tree, field, choice) and not fields[field].has_choice(choice)
  }

  :split(split) = tree else return none
  if split.choices is some(set) {
    for choice in set {
      if not fields[split.field].allows(choice) { return (split.field, choice) }
    }
  }

  unknown_choice(split.left, fields) else unknown_choice(split.right, fields)
}

// Marks each field that the tree asks about.
pub fn mark_fields(tree: Tree, edit is_asked: List<Bool>) {
  proved require fits(tree, is_asked.size)
  claim is_asked.size == old is_asked.size
  claim every field in 0..is_asked.size {
    is_asked[field] == (old is_asked[field] or asks(tree, field))
  }

  :split(split) = tree else return
  is_asked[split.field] = true
  mark_fields(split.left, edit is_asked)
  mark_fields(split.right, edit is_asked)
}

// Finds the field that the tree splits on, if there's just one.
pub fn only_field(tree: Tree) -> Int? {
  :split(split) = tree else return none
  if splits_only_on(tree, split.field) { split.field } else { none }
}

fn splits_only_on(tree: Tree, field: Int) -> Bool {
  :split(split) = tree else return true
  split.field == field and splits_only_on(split.left, field) and splits_only_on(split.right, field)
}

pub spec fn fits(tree: Tree, field_count: Int) -> Bool {
  :split(split) = tree else return true
  0 <= split.field < field_count
    and fits(split.left, field_count)
    and fits(split.right, field_count)
}

pub spec fn asks(tree: Tree, field: Int) -> Bool {
  :split(split) = tree else return false
  split.field == field or asks(split.left, field) or asks(split.right, field)
}

// Whether the tree splits on the field by a set, or else by a cut.
pub spec fn asks_by(tree: Tree, field: Int, is_set: Bool) -> Bool {
  :split(split) = tree else return false
  (split.field == field and (split.choices is not none) == is_set)
    or asks_by(split.left, field, is_set)
    or asks_by(split.right, field, is_set)
}

// Whether one of the tree's sets for the field has this choice.
pub spec fn lists(tree: Tree, field: Int, choice: Int) -> Bool {
  :split(split) = tree else return false
  (split.field == field and split.choices is some(set) and set.has(choice))
    or lists(split.left, field, choice)
    or lists(split.right, field, choice)
}

pub spec fn has_right_kinds(tree: Tree, fields: [Field]) -> Bool {
  :split(split) = tree else return true
  field = fields.get(split.field) else return false
  (split.choices is none) == (field.choices is none)
    and has_right_kinds(split.left, fields)
    and has_right_kinds(split.right, fields)
}

pub spec fn has_real_choices(tree: Tree, fields: [Field]) -> Bool {
  :split(split) = tree else return true
  field = fields.get(split.field) else return false
  (if split.choices is some(set) {
    every choice in set { field.has_choice(choice) }
  } else {
    true
  })
    and has_real_choices(split.left, fields)
    and has_real_choices(split.right, fields)
}

pub spec fn score_of(tree: Tree, point: [Value]) -> Int {
  match tree {
    :leaf(points) => points
    :split(split) if point.get(split.field) is some(value) and goes_left(split, value) =>
      score_of(split.left, point)
    :split(split) => score_of(split.right, point)
  }
}

pub spec fn goes_left(split: Split, value: Value) -> Bool {
  match value {
    :number(number) => number <= split.cut
    :label(label) => if split.choices is some(set) {
      set.has(label)
    } else {
      split.missing_goes_left
    }
  }
}

pub proof fn ignores_unasked(tree: Tree, point: [Value], field: Int, value: Value) {
  require not asks(tree, field), 0 <= field < point.size
  claim score_of(tree, point.with_item_at(field, value)) == score_of(tree, point)

  if tree is :split(split) {
    ignores_unasked(split.left, point, field, value)
    ignores_unasked(split.right, point, field, value)
  }
}
