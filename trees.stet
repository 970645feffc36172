// Decision trees, and the score that one gives a record.

pub type Tree = leaf(Int) | split(Split)

// A record goes left if its value for the field is at most the cut, and otherwise right. A field is
// named by its position in the record.
pub data Split { field: Int, cut: Int, left: Tree, right: Tree }

pub fn score(tree: Tree, record: [Int]) -> Int {
  proved require fits(tree, record.size)
  claim result == score_of(tree, record)

  match tree {
    :leaf(points) => points
    :split(split) if record[split.field] <= split.cut => score(split.left, record)
    :split(split) => score(split.right, record)
  }
}

// Finds a field that the tree asks about, and that a record of this size doesn't have.
pub fn unknown_field(tree: Tree, field_count: Int) -> Int? {
  claim (result is none) == fits(tree, field_count)
  claim if result is some(field) { asks(tree, field) and not (0 <= field < field_count) }

  :split(split) = tree else return none
  if not (0 <= split.field < field_count) { return split.field }
  unknown_field(split.left, field_count) else unknown_field(split.right, field_count)
}

// Marks each field that the tree asks about.
pub fn mark_fields(tree: Tree, edit is_asked: List<Bool>) {
  proved require fits(tree, is_asked.size)
  claim is_asked.size == old is_asked.size
  claim every field in 0..is_asked.size {
    is_asked[field] == (old is_asked[field] or asks(tree, field))
  }

  :split(split) = tree else return
  is_asked[split.field] = true
  mark_fields(split.left, edit is_asked)
  mark_fields(split.right, edit is_asked)
}

pub spec fn fits(tree: Tree, field_count: Int) -> Bool {
  :split(split) = tree else return true
  0 <= split.field < field_count
    and fits(split.left, field_count)
    and fits(split.right, field_count)
}

pub spec fn asks(tree: Tree, field: Int) -> Bool {
  :split(split) = tree else return false
  split.field == field or asks(split.left, field) or asks(split.right, field)
}

pub spec fn score_of(tree: Tree, record: [Int]) -> Int {
  match tree {
    :leaf(points) => points
    :split(split) if goes_left(record, split.field, split.cut) => score_of(split.left, record)
    :split(split) => score_of(split.right, record)
  }
}

pub spec fn goes_left(record: [Int], field: Int, cut: Int) -> Bool {
  0 <= field < record.size and record[field] <= cut
}

pub proof fn ignores_unasked(tree: Tree, record: [Int], field: Int, value: Int) {
  require not asks(tree, field), 0 <= field < record.size
  claim score_of(tree, record.with_item_at(field, value)) == score_of(tree, record)

  if tree is :split(split) {
    ignores_unasked(split.left, record, field, value)
    ignores_unasked(split.right, record, field, value)
  }
}
