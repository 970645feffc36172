// Builds and reshapes trees, for both the tests and the scripts.

import reasons { Tree, leaf, split }

// The same scores, under a cut that every record passes. A tree on just one field is added to that
// field's card and never searched, so an idle cut on another number field has it searched as a
// tree.
pub fn with_idle_cut(take tree: Tree, field: Int) -> Tree {
  split(field, Int.max_value(), tree, leaf(0), missing_goes_left: true)
}
