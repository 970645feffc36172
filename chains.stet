// Balances a long chain of sets on one field, as a lookup table has. Otherwise a search would walk
// the whole chain for each choice.

import ./regions { Value }
import ./trees { Split, Tree, fits, score_of }

// Pairs a set with the next under their union, unless the next is over twice its size. Done from
// the bottom up, that leaves a tree that's about as deep as the logarithm of the chain's length.
pub fn balanced(take first: Split) -> Tree {
  claim never panics except ["deep recursion"]
  claim every count: Int {
    if fits(:split(old first), count) { fits(result, count) }
  }

  claim every point: List<Value> {
    score_of(result, point) == score_of(:split(old first), point)
  }

  claim terminates
  decreases right_depth(first.right)

  both = union_with_next(first) else return :split(first)
  Split { field, cut, left, right, missing_goes_left, choices } = take first
  :split(next) = take right else never
  pair = Split { field, cut, left, right: take next.left, missing_goes_left, choices }

  // No record's number ever meets a set's cut, but the claims are about every point, even one with
  // a number for these choices. The larger cut sends left each number that either of the two does.
  either_cut = max(cut, next.cut)

  // allow(deep-input): the sets that are left in a chain double in size, so there are few.
  balanced(Split {
    field,
    cut: either_cut,
    left: :split(pair),
    right: take next.right,
    choices: both,
  })
}

fn union_with_next(first: Split) -> Set<Int>? {
  :split(next) = first.right else return none
  (set, more) = (try first.choices, try next.choices)
  if next.field == first.field and more.size <= 2 * set.size { set.union(more) } else { none }
}

spec fn right_depth(tree: Tree) -> Int {
  claim result >= 0

  :split(split) = tree else return 0
  1 + right_depth(split.right)
}
