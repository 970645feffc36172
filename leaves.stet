// Lists the leaves of a tree that the records in a region can reach, best first.

import ./regions { Condition, Range, contains, narrow }
import ./trees { Tree, score_of }

// Whether a search wants the score to be high or low.
pub type Aim = raise | lower

// The score, negated if the aim is to lower it, so that more is always better.
pub fn Aim.gain(self, score: Int) -> i128 {
  if self is :raise { score } else { -i128(score) }
}

// A record reaches a leaf if it meets all the conditions on its path. The path leaves out those
// that the whole region meets.
pub data Leaf { gain: i128, path: List<Condition> }

pub fn ranked_leaves(tree: Tree, aim: Aim, edit region: List<Range>) -> List<Leaf> {
  var leaves = List<Leaf>()
  collect(tree, aim, edit region, [], edit leaves)
  leaves.sort_with((a, b) => a.gain > b.gain)
  leaves
}

fn collect(
  tree: Tree,
  aim: Aim,
  edit region: List<Range>,
  take path: List<Condition>,
  edit leaves: List<Leaf>,
) {
  match tree {
    :leaf(score) => leaves.push(Leaf { gain: aim.gain(score), path })
    :split(split) => {
      left = Condition { field: split.field, cut: split.cut, side: :left }
      right = left.opposite()
      if not right.is_possible(region) {
        return collect(split.left, aim, edit region, path, edit leaves)
      }

      if not left.is_possible(region) {
        return collect(split.right, aim, edit region, path, edit leaves)
      }

      whole = narrow(edit region, left)
      collect(split.left, aim, edit region, extended(path, left), edit leaves)
      region[split.field] = whole

      _ = narrow(edit region, right)
      collect(split.right, aim, edit region, extended(path, right), edit leaves)
      region[split.field] = whole
    }
  }
}

// The new condition replaces any looser one on the same side of its field, which keeps a deep
// tree's paths short.
fn extended(path: [Condition], next: Condition) -> List<Condition> {
  var conditions = path.filter(earlier => earlier.field != next.field or earlier.side != next.side)
  conditions.push(next)
  conditions
}

// Returns the position of the first leaf, from `start` on, that the region can still reach, or the
// number of leaves if there's none.
pub fn next_reachable(leaves: [Leaf], start: Size, region: [Range]) -> Size {
  for at in start..leaves.size {
    if leaves[at].path.all(condition => condition.is_possible(region)) { return at }
  }

  leaves.size
}
