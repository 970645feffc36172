// What holds of the trees' leaves throughout a search.

part of search

// Each record in the region reaches exactly one of the leaves, and their gains are those of Ints.
spec fn is_partition(leaves: [Leaf], region: [Range]) -> Bool {
  are_apart(leaves, 0)
    and (every record: List<Int> {
      if contains(region, record) {
        any leaf in leaves { meets(leaf.path, record) }
      }
    })
    and ((every leaf in leaves { is_in_bounds(leaf, :raise, region) })
      or (every leaf in leaves { is_in_bounds(leaf, :lower, region) }))
}

spec fn are_partitions(forest: [List<Leaf>], region: [Range]) -> Bool {
  every leaves in forest { is_partition(leaves, region) }
}

// The best leaf is in reach, and so is the runner-up if there is one.
spec fn is_current(leaves: [Leaf], standing: Standing, region: [Range]) -> Bool {
  standing.best < leaves.size
    and can_hold(leaves[standing.best].path, region)
    and (standing.runner_up >= leaves.size or can_hold(leaves[standing.runner_up].path, region))
}

proof fn has_a_leaf_in_reach(leaves: [Leaf], region: [Range]) {
  require is_partition(leaves, region), region.size <= 1 << 48
  claim any leaf in leaves { not is_out_of_reach(leaf, region) }

  lowest = region.map(range => range.low)
  prove contains(region, lowest)
}

// If two paths that clash are both in reach, the region hasn't settled the first.
proof fn leaves_a_choice(first: [Condition], second: [Condition], region: [Range]) {
  require paths_clash(first, second), can_hold(first, region), can_hold(second, region)
  claim any condition in first { condition.is_open(region) }
}
