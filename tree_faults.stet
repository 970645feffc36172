// Finds the splits in a tree that don't suit a model's fields.

import ./fields { Field }
import ./trees { Tree, asks, fits }

// Finds a field that the tree asks about, and that a record of this size doesn't have.
pub fn unknown_field(tree: Tree, field_count: Int) -> Int? {
  claim (result is none) == fits(tree, field_count)
  claim if result is some(field) { asks(tree, field) and not (0 <= field < field_count) }

  :split(split) = tree else return none
  if not (0 <= split.field < field_count) { return split.field }
  unknown_field(split.left, field_count) else unknown_field(split.right, field_count)
}

// Finds a field that has choices and a cut in the tree, or numbers and a set.
pub fn mismatched_field(tree: Tree, fields: [Field]) -> Int? {
  proved require fits(tree, fields.size)
  claim (result is none) == has_right_kinds(tree, fields)
  claim if result is some(field) {
    0 <= field < fields.size and asks_by(tree, field, fields[field].choices is none)
  }

  :split(split) = tree else return none
  if (split.choices is none) != (fields[split.field].choices is none) { return split.field }
  mismatched_field(split.left, fields) else mismatched_field(split.right, fields)
}

// Finds a field, and a choice that it doesn't have, in one of the tree's sets.
pub fn unknown_choice(tree: Tree, fields: [Field]) -> (Int, Int)? {
  proved require fits(tree, fields.size) and has_right_kinds(tree, fields)
  claim (result is none) == has_real_choices(tree, fields)
  claim if result is some((field, choice)) {
    0 <= field < fields.size and lists(tree, field, choice) and not fields[field].has_choice(choice)
  }

  :split(split) = tree else return none
  if split.choices is some(set) {
    for choice in set {
      if not fields[split.field].allows(choice) { return (split.field, choice) }
    }
  }

  unknown_choice(split.left, fields) else unknown_choice(split.right, fields)
}

// Whether the tree splits on the field by a set, or else by a cut.
pub spec fn asks_by(tree: Tree, field: Int, is_set: Bool) -> Bool {
  :split(split) = tree else return false
  (split.field == field and (split.choices is not none) == is_set)
    or asks_by(split.left, field, is_set)
    or asks_by(split.right, field, is_set)
}

// Whether one of the tree's sets for the field has this choice.
pub spec fn lists(tree: Tree, field: Int, choice: Int) -> Bool {
  :split(split) = tree else return false
  (split.field == field and split.choices is some(set) and set.has(choice))
    or lists(split.left, field, choice)
    or lists(split.right, field, choice)
}

pub spec fn has_right_kinds(tree: Tree, fields: [Field]) -> Bool {
  :split(split) = tree else return true
  field = fields.get(split.field) else return false
  (split.choices is none) == (field.choices is none)
    and has_right_kinds(split.left, fields)
    and has_right_kinds(split.right, fields)
}

pub spec fn has_real_choices(tree: Tree, fields: [Field]) -> Bool {
  :split(split) = tree else return true
  field = fields.get(split.field) else return false
  (if split.choices is some(set) {
    every choice in set { field.has_choice(choice) }
  } else {
    true
  })
    and has_real_choices(split.left, fields)
    and has_real_choices(split.right, fields)
}
