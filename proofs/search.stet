// What holds of the trees' leaves throughout a search.

part of search

// Each record in the region reaches exactly one of the leaves, and their gains are those of Ints.
spec fn is_partition(leaves: [Leaf], region: [Range]) -> Bool {
  are_apart(leaves, 0)
    and (every record: List<Int> {
      if contains(region, record) {
        any leaf in leaves { meets(leaf.path, record) }
      }
    })
    and ((every leaf in leaves { is_in_bounds(leaf, :raise, region) })
      or (every leaf in leaves { is_in_bounds(leaf, :lower, region) }))
}

spec fn are_partitions(forest: [List<Leaf>], region: [Range]) -> Bool {
  every leaves in forest { is_partition(leaves, region) }
}

// The best leaf is in reach, and so is the runner-up if there is one.
spec fn is_current(leaves: [Leaf], standing: Standing, region: [Range]) -> Bool {
  standing.best < leaves.size
    and can_hold(leaves[standing.best].path, region)
    and (standing.runner_up >= leaves.size or can_hold(leaves[standing.runner_up].path, region))
}

// A tree has voted for each open condition on the way to its best leaf.
spec fn has_voted(leaves: [Leaf], standing: Standing, region: [Range], ballot: Ballot) -> Bool {
  is_current(leaves, standing, region) and every condition in leaves[standing.best].path {
    condition.is_settled(region) or ballot.has_vote(condition)
  }
}

spec fn has_open_votes(ballot: Ballot, region: [Range]) -> Bool {
  every condition: Condition {
    if ballot.has_vote(condition) { condition.is_about(region) and condition.is_open(region) }
  }
}

spec fn best_path(forest: [List<Leaf>], standings: [Standing], tree: Int) -> [Condition] {
  leaves = forest.get(tree) else return []
  standing = standings.get(tree) else return []
  best = leaves.get(standing.best) else return []
  best.path
}

// Whether a record reaches the best leaf of each of the first `count` trees.
spec fn meets_best(forest: [List<Leaf>], standings: [Standing], count: Int, record: [Int]) -> Bool {
  every tree in 0..count { meets(best_path(forest, standings, tree), record) }
}

// Each tree's best leaf is in reach, and none of them clash.
spec fn are_agreed(forest: [List<Leaf>], standings: [Standing], region: [Range]) -> Bool {
  standings.size == forest.size and every tree in 0..forest.size {
    standings[tree].best < forest[tree].size
      and can_hold(best_path(forest, standings, tree), region)
      and every other in 0..forest.size {
        not paths_clash(best_path(forest, standings, tree), best_path(forest, standings, other))
      }
  }
}

// Whether every record in the region follows the path.
spec fn is_sure(path: [Condition], region: [Range]) -> Bool {
  every condition in path { condition.is_settled(region) }
}

// A record only reaches one leaf, so that's the one whose gain it gets.
proof fn gains_what_it_reaches(leaves: [Leaf], at: Int, record: [Int]) {
  about gain_at(leaves, record), leaves[at]

  require are_apart(leaves, 0), 0 <= at < leaves.size, meets(leaves[at].path, record)

  claim gain_at(leaves, record) == leaves[at].gain
}

// A tree with no runner-up has nothing to vote on, since every record reaches its best leaf.
proof fn is_sure_if_alone(leaves: [Leaf], standing: Standing, region: [Range]) {
  require is_partition(leaves, region), region.size <= 1 << 48
  require is_valid(leaves, standing, region), is_current(leaves, standing, region)
  claim if standing.runner_up >= leaves.size { is_sure(leaves[standing.best].path, region) }

  if standing.runner_up >= leaves.size {
    (lowest, highest) = (region.map(range => range.low), region.map(range => range.high))
    prove contains(region, lowest) and contains(region, highest)
    prove meets(leaves[standing.best].path, lowest) and meets(leaves[standing.best].path, highest)
  }
}

proof fn has_a_leaf_in_reach(leaves: [Leaf], region: [Range]) {
  require is_partition(leaves, region), region.size <= 1 << 48
  claim any leaf in leaves { not is_out_of_reach(leaf, region) }

  lowest = region.map(range => range.low)
  prove contains(region, lowest)
}

// If two paths that clash are both in reach, the region hasn't settled the first.
proof fn leaves_a_choice(first: [Condition], second: [Condition], region: [Range]) {
  require paths_clash(first, second), can_hold(first, region), can_hold(second, region)
  claim any condition in first { condition.is_open(region) }
}
