// A search leaves out the fields that no tree asks about. A field's slot is its position among the
// rest, which are listed in `asked`.

import ./chains { balanced }
import ./labels { is_rising }
import ./regions { Value }
import ./trees { Split, Tree, asks, fits, goes_left, score_of }

pub fn slot_of(asked: [Int], field: Int) -> Int {
  proved require is_rising(asked) and asked.has(field)
  claim 0 <= result < asked.size and asked[result] == field

  asked.partition_point(each => each < field)
}

// A tree that gives the same scores, has a slot in place of each field, and has its chains of sets
// balanced. One walk does both jobs, so that the tree is only built once.
pub fn renumbered_and_balanced(tree: Tree, asked: [Int]) -> Tree {
  proved require is_rising(asked) and every field: Int {
    if asks(tree, field) { asked.has(field) }
  }

  claim never panics except ["deep recursion"]
  claim fits(result, asked.size)
  claim every point: List<Value> {
    if fits(tree, point.size) {
      score_of(result, asked_values(point, asked)) == score_of(tree, point)
    }
  }

  :split(split) = tree else return tree
  balanced_split(
    split,
    slot_of(asked, split.field),
    renumbered_and_balanced(split.left, asked),
    renumbered_and_balanced(split.right, asked),
  )
}

// The split, on this slot and with these branches, and balanced with any chain on its right.
//
// It's marked `simd` only to keep it from being inlined, which would add to the stack that a deep
// tree takes.
simd fn balanced_split(split: Split, slot: Int, take left: Tree, take right: Tree) -> Tree {
  claim never panics except ["deep recursion"]
  claim every count: Int {
    if 0 <= slot < count and fits(old left, count) and fits(old right, count) {
      fits(result, count)
    }
  }

  claim every point: List<Value> {
    if point.get(slot) is some(value) {
      score_of(result, point)
        == if goes_left(split, value) {
          score_of(old left, point)
        } else {
          score_of(old right, point)
        }
    }
  }

  balanced(Split {
    field: slot,
    cut: split.cut,
    left,
    right,
    missing_goes_left: split.missing_goes_left,
    choices: split.choices,
  })
}

// The point's values for just the asked fields, so that it has one for each slot.
pub spec fn asked_values(point: [Value], asked: [Int]) -> [Value] {
  claim result.size == asked.size
  claim every slot, field in asked {
    if 0 <= field < point.size { result[slot] == point[field] }
  }

  asked.map(field => point.get(field) else Value.number(0))
}
