// Builds and reshapes trees, for both the tests and the scripts.

import reasons { Split, Tree, leaf, split }

// The same scores, under a cut that every record passes. A tree on just one field is added to that
// field's card and never searched, so an idle cut on another number field has it searched as a
// tree.
pub fn with_idle_cut(take tree: Tree, field: Int) -> Tree {
  split(field, Int.max_value(), tree, leaf(0), missing_goes_left: true)
}

// The same tree, with each field at a new position.
pub fn moved(tree: Tree, positions: [Int]) -> Tree {
  :split(fork) = tree else return tree
  (left, right) = (moved(fork.left, positions), moved(fork.right, positions))
  :split(Split { ..fork, field: positions[fork.field], left, right })
}

// One tree scores high if x and y are on the same side of the cut, and the other if they aren't. So
// their total never changes, but it takes a search more than one step to see that.
pub fn seesaw(x: Int, y: Int, cut: Int, low: Int = 0, high: Int = 1) -> List<Tree> {
  rising = split(y, cut, leaf(low), leaf(high))
  falling = split(y, cut, leaf(high), leaf(low))
  [split(x, cut, falling, rising), split(x, cut, rising, falling)]
}
