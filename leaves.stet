// Lists the leaves of a plan's tree that the records in a region can reach, best first.

import ./ceilings { is_bounded, max_leaf_gain }
import ./regions { Condition, Domain, Side, Value, covers, narrow }
import ./trees { Split, Tree, fits, goes_left, score_for, score_of }

// Whether a search wants the score to be high or low.
pub type Aim = raise | lower

// The score, negated if the aim is to lower it, so that more is always better.
pub fn Aim.gain(self, score: Int) -> i128 {
  if self is :raise { score } else { -i128(score) }
}

// A record reaches a leaf if it meets all the conditions on its path. The path leaves out those
// that the whole region meets.
pub data Leaf { gain: i128, path: List<Condition> }

// Returns the tree's score if all of the region's records reach the same leaf.
pub fn settled_score(tree: Tree, region: [Domain]) -> Int? {
  proved require fits(tree, region.size)
  claim never panics except ["deep recursion"]
  claim if result is some(score) {
    every point: List<Value> {
      if covers(region, point) { score_of(tree, point) == score }
    }
  }

  match tree {
    :leaf(score) => score
    :split(split) if not can_go(split, :right, region[split.slot()]) =>
      settled_score(split.left, region)
    :split(split) if not can_go(split, :left, region[split.slot()]) =>
      settled_score(split.right, region)
    :split(_) => none
  }
}

pub fn ranked_leaves(tree: Tree, aim: Aim, edit region: List<Domain>) -> List<Leaf> {
  proved require fits(tree, region.size)
  claim never panics except ["deep recursion"]
  claim region == old region
  claim is_ranked(result) and are_apart(result, 0)
  claim every leaf in result { is_in_bounds(leaf, aim, region) }
  claim every point: List<Value> {
    if covers(region, point) { reaches_gain(result, point, aim.gain_of(tree, point)) }
  }

  // Many trees have just two leaves in reach, and there's a list for each tree in each search.
  var leaves = List<Leaf>()
  leaves.reserve(2)
  collect(tree, aim, edit region, [], edit leaves)

  // Sorting may put either of two leaves first.
  prove every i in 0..leaves.size {
    every j in 0..leaves.size { i == j or paths_clash(leaves[i].path, leaves[j].path) }
  } by {
    clash_is_mutual(leaves[j].path, leaves[i].path)
  }

  leaves.sort_with((a, b) => a.gain > b.gain)
  leaves
}

fn collect(
  tree: Tree,
  aim: Aim,
  edit region: List<Domain>,
  take path: List<Condition>,
  edit leaves: List<Leaf>,
) {
  proved require fits(tree, region.size)
  proved require every condition in path { condition.is_settled(region) }
  proved require is_short(path)
  claim never panics except ["deep recursion"]
  claim region == old region
  claim (old leaves).is_prefix_of(leaves) and are_apart(leaves, old leaves.size)
  claim every at in old leaves.size..leaves.size {
    is_in_bounds(leaves[at], aim, region) and is_stricter(leaves[at].path, old path)
  }

  claim every point: List<Value> {
    if covers(old region, point) and meets(old path, point) {
      reaches_gain(leaves, point, aim.gain_of(tree, point))
    }
  }

  match tree {
    :leaf(score) => leaves.push(Leaf { gain: aim.gain(score), path })
    :split(split) => {
      if not can_go(split, :right, region[split.slot()]) {
        return collect(split.left, aim, edit region, path, edit leaves)
      }

      if not can_go(split, :left, region[split.slot()]) {
        return collect(split.right, aim, edit region, path, edit leaves)
      }

      whole = copy region[split.slot()]
      left_path = descend(split, :left, edit region, path)
      collect(split.left, aim, edit region, left_path, edit leaves)
      region[split.slot()] = whole

      right_path = descend(split, :right, edit region, path)
      collect(split.right, aim, edit region, right_path, edit leaves)
      region[split.slot()] = whole
    }
  }
}

// Whether any of the domain's values go to this side.
fn can_go(split: Split, side: Side, domain: Domain) -> Bool {
  claim never panics
  claim result == side_of(split, side, domain).is_met_in(domain)
  claim every value: Value {
    if domain.covers(value) and goes_left(split, value) == (side is :left) { result }
  }

  Condition { slot: split.slot(), cut: split.cut, side }.takes_numbers(domain)
    or domain.labels.list().any(label => split.sends_left(:label(label)) == (side is :left))
}

// Narrows the region to one side of a split, and returns the path there. It's marked `simd` only
// because that keeps it from being inlined, which would triple the stack that a deep tree takes.
simd fn descend(
  split: Split,
  side: Side,
  edit region: List<Domain>,
  path: [Condition],
) -> List<Condition> {
  proved require 0 <= split.slot() < region.size and is_short(path)
  proved require can_go(split, :left, region[split.slot()])
    and can_go(split, :right, region[split.slot()])
  proved require every condition in path { condition.is_settled(region) }
  claim never panics
  claim region == (old region).with_item_at(split.slot(), region[split.slot()])
  claim is_short(result) and every condition in result { condition.is_settled(region) }
  claim is_stricter(result, path)
    and implies(result, side_of(split, side, old region[split.slot()]))
  claim every point: List<Value> {
    if covers(old region, point) and goes_left(split, point[split.slot()]) == (side is :left) {
      covers(region, point) and (meets(result, point) or not meets(path, point))
    }
  }

  condition = side_of(split, side, region[split.slot()])
  narrow(edit region, condition)
  extended(path, condition)
}

// The condition that the domain's values meet if they go to this side.
fn side_of(split: Split, side: Side, domain: Domain) -> Condition {
  claim never panics
  claim result.slot == split.slot() and result.cut == split.cut and result.side == side
  claim every label: Int {
    result.labels.list().has(label)
      == (domain.labels.list().has(label) and goes_left(split, :label(label)) == (side is :left))
  }

  var condition = Condition { slot: split.slot(), cut: split.cut, side }
  if split.choices is some(set) {
    left = domain.labels.among(set)
    condition.labels = if side is :left { left } else { domain.labels.difference(left) }
  } else if split.missing_goes_left == (side is :left) {
    condition.labels = domain.labels
  }

  condition
}

// The new condition is merged with any other on the same side of its slot, which keeps a deep
// tree's paths short.
fn extended(path: [Condition], next: Condition) -> List<Condition> {
  proved require is_short(path)
  proved require every earlier in path {
    if earlier.is_like(next) { earlier.labels.has_all(next.labels) }
  }

  claim every point: List<Value> {
    if meets(path, point) and next.holds(point) { meets(result, point) }
  }

  claim is_short(result) and implies(result, next) and is_stricter(result, path)
  claim every condition in result { path.has(condition) or is_merged(condition, path, next) }

  var conditions = List<Condition>(), cut = next.cut
  conditions.reserve(
    path.count(earlier => earlier.slot != next.slot or earlier.side != next.side) + 1
  )
  for at, earlier in path {
    invariant every each in conditions { not each.is_like(next) and path[..at].has(each) }
    invariant if next.side is :left { cut <= next.cut } else { cut >= next.cut }

    // Each condition so far has been merged into the new one, or kept as it was.
    invariant every each in path[..at] {
      if each.is_like(next) {
        Condition { ..next, cut }.implies(each)
      } else {
        conditions.has(each)
      }
    }

    if earlier.slot == next.slot and earlier.side == next.side {
      // The new cut may be the looser one, if the split only divides numbers from labels.
      cut = if next.side is :left { min(cut, earlier.cut) } else { max(cut, earlier.cut) }
    } else {
      conditions.push(earlier)
    }
  }

  conditions.push(Condition { ..next, cut })
  conditions
}

// Returns the position of the first leaf, from `start` on, that the region can still reach, or the
// number of leaves if there's none.
pub fn next_reachable(leaves: [Leaf], start: Size, region: [Domain]) -> Size {
  proved require every leaf in leaves {
    every condition in leaf.path { condition.is_about(region) }
  }

  claim never panics
  claim result == leaves.size or can_hold(leaves[result].path, region)
  claim min(start, leaves.size) <= result <= leaves.size
  claim every at in start..result { is_out_of_reach(leaves[at], region) }

  for at in start..leaves.size {
    if leaves[at].path.all(condition => condition.is_possible(region)) { return at }
  }

  leaves.size
}

pub spec fn Aim.gain_of(self, tree: Tree, point: [Value]) -> Int {
  if self is :raise { score_of(tree, point) } else { -score_of(tree, point) }
}

pub spec fn Aim.gain_for(self, tree: Tree, value: Value) -> Int {
  claim is_bounded(result, max_leaf_gain)

  if self is :raise { score_for(tree, value) } else { -score_for(tree, value) }
}

pub spec fn meets(path: [Condition], point: [Value]) -> Bool {
  every condition in path { condition.holds(point) }
}

// Whether each condition, taken alone, is met by some record in the region.
pub spec fn can_hold(path: [Condition], region: [Domain]) -> Bool {
  every condition in path { condition.is_about(region) and condition.is_possible(region) }
}

pub spec fn reaches_gain(leaves: [Leaf], point: [Value], gain: Int) -> Bool {
  any leaf in leaves { meets(leaf.path, point) and leaf.gain == gain }
}

pub spec fn is_ranked(leaves: [Leaf]) -> Bool {
  every j in 0..leaves.size {
    every i in 0..j { leaves[i].gain >= leaves[j].gain }
  }
}

pub spec fn is_out_of_reach(leaf: Leaf, region: [Domain]) -> Bool {
  every point: List<Value> {
    if covers(region, point) { not meets(leaf.path, point) }
  }
}

// A leaf's gain comes from an Int, and its path is short and only asks about slots that there are.
pub spec fn is_in_bounds(leaf: Leaf, aim: Aim, region: [Domain]) -> Bool {
  score = if aim is :raise { leaf.gain } else { -leaf.gain }
  Int.min_value() <= score <= Int.max_value()
    and is_short(leaf.path)
    and every condition in leaf.path { condition.is_about(region) }
}

// A short path has at most one condition on each side of a slot.
pub spec fn is_short(path: [Condition]) -> Bool {
  every j in 0..path.size {
    every i in 0..j { not path[i].is_like(path[j]) }
  }
}

// Whether every two of the leaves, from `start` on, have paths that clash.
pub spec fn are_apart(leaves: [Leaf], start: Int) -> Bool {
  every j in max(start, 0)..leaves.size {
    every i in max(start, 0)..j { paths_clash(leaves[i].path, leaves[j].path) }
  }
}

pub spec fn paths_clash(first: [Condition], second: [Condition]) -> Bool {
  opaque

  any a in first {
    any b in second { a.clashes(b) }
  }
}

proof fn clash_is_mutual(first: [Condition], second: [Condition]) {
  claim if paths_clash(first, second) { paths_clash(second, first) }
}

spec fn is_stricter(path: [Condition], looser: [Condition]) -> Bool {
  every condition in looser { implies(path, condition) }
}

spec fn implies(path: [Condition], condition: Condition) -> Bool {
  any each in path { each.implies(condition) }
}

// Whether the condition is `next`, or is `next` with the cut of one like it in the path.
spec fn is_merged(condition: Condition, path: [Condition], next: Condition) -> Bool {
  condition.is_like(next)
    and condition.labels.list() == next.labels.list()
    and (condition.cut == next.cut
      or any earlier in path { earlier.is_like(next) and earlier.cut == condition.cut })
}
