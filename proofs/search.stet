// What holds of the trees' leaves throughout a search.

part of search

// Each record in the region reaches exactly one of the leaves, and their gains are those of Ints.
spec fn is_partition(leaves: [Leaf], region: [Domain]) -> Bool {
  are_apart(leaves, 0)
    and (every point: List<Value> {
      if covers(region, point) {
        any leaf in leaves { meets(leaf.path, point) }
      }
    })
    and ((every leaf in leaves { is_in_bounds(leaf, :raise, region) })
      or (every leaf in leaves { is_in_bounds(leaf, :lower, region) }))
}

spec fn are_partitions(forest: [List<Leaf>], region: [Domain]) -> Bool {
  every leaves in forest { is_partition(leaves, region) }
}

// The best leaf is in reach, and so is the runner-up if there is one.
spec fn is_current(leaves: [Leaf], standing: Standing, region: [Domain]) -> Bool {
  standing.best < leaves.size
    and can_hold(leaves[standing.best].path, region)
    and (standing.runner_up >= leaves.size or can_hold(leaves[standing.runner_up].path, region))
}

spec fn best_path(forest: [List<Leaf>], standings: [Standing], tree: Int) -> [Condition] {
  leaves = forest.get(tree) else return []
  standing = standings.get(tree) else return []
  best = leaves.get(standing.best) else return []
  best.path
}

// Whether a record reaches the best leaf of each of the first `count` trees.
spec fn meets_best(
  forest: [List<Leaf>],
  standings: [Standing],
  count: Int,
  point: [Value],
) -> Bool {
  every tree in 0..count { meets(best_path(forest, standings, tree), point) }
}

// Whether every record in the region follows the path.
spec fn is_sure(path: [Condition], region: [Domain]) -> Bool {
  every condition in path { condition.is_settled(region) }
}

// A record only reaches one leaf, so that's the one whose gain it gets.
proof fn gains_what_it_reaches(leaves: [Leaf], at: Int, point: [Value]) {
  about gain_at(leaves, point), leaves[at]

  require are_apart(leaves, 0), 0 <= at < leaves.size, meets(leaves[at].path, point)

  claim gain_at(leaves, point) == leaves[at].gain
}

proof fn has_a_leaf_in_reach(leaves: [Leaf], region: [Domain]) {
  require is_partition(leaves, region), region.size <= Size.max_items()
  claim any leaf in leaves { not is_out_of_reach(leaf, region) }

  lowest = region.map(domain => domain.sample())
  prove covers(region, lowest)
}

// If two paths that clash are both in reach, the region hasn't settled the first.
proof fn leaves_a_choice(first: [Condition], second: [Condition], region: [Domain]) {
  require paths_clash(first, second), can_hold(first, region), can_hold(second, region)
  claim any condition in first { condition.is_open(region) }
}

// If the whole region reaches one leaf, the ones after it are out of reach.
proof fn shuts_out_the_rest(leaves: [Leaf], at: Int, region: [Domain]) {
  require are_apart(leaves, 0), 0 <= at < leaves.size, is_sure(leaves[at].path, region)
  claim every other in at + 1..leaves.size { is_out_of_reach(leaves[other], region) }

  prove every point: List<Value> {
    if covers(region, point) { meets(leaves[at].path, point) }
  }
}

spec fn gains_less(plan: Plan, region: [Domain], goal: Int) -> Bool {
  every point: List<Value> {
    if covers(region, point) { plan.gain_of(point) < goal }
  }
}

spec fn gains_enough(plan: Plan, region: [Domain], goal: Int) -> Bool {
  every point: List<Value> {
    if covers(region, point) { plan.gain_of(point) >= goal }
  }
}

// Whether the domains are the region's for just the asked fields.
spec fn are_asked_domains(domains: [Domain], region: [Domain], asked: [Int]) -> Bool {
  domains.size == asked.size and every slot, field in asked {
    0 <= field < region.size and identical(domains[slot], region[field])
  }
}

// The record's point, with a value for each slot.
spec fn Question.point_for(self, record: [Int]) -> [Value] {
  asked_values(point_of(@model.fields, record), @plan.asked)
}

proof fn flips_by_plan(question: Question, record: [Int]) {
  require question.model.allows(record), record.size <= Size.max_items()
  claim question.flips(record)
    == (question.plan.gain_of(question.point_for(record)) >= question.goal())

  point = point_of(question.model.fields, record)
  prove question.plan.gain_of(question.point_for(record))
    == question.model.trees.sum(tree => question.plan.aim.gain_of(tree, point))
}

proof fn rules_out_flips(question: Question, region: [Domain], domains: [Domain]) {
  require question.model.encloses(region), are_asked_domains(domains, region, question.plan.asked)
  require gains_less(question.plan, domains, question.goal())
  claim question.is_safe(region)

  prove every record: List<Int> {
    if contains(region, record) { question.model.verdict_of(record) == question.verdict }
  } by {
    has_point(question.model, region, record)
    flips_by_plan(question, record)
  }
}

proof fn is_a_flip(
  question: Question,
  region: [Domain],
  domains: [Domain],
  part: [Domain],
  record: [Int],
) {
  require question.model.encloses(region), are_asked_domains(domains, region, question.plan.asked)
  require is_within(part, domains), gains_enough(question.plan, part, question.goal())
  require contains(region, record)
  require every slot, field in question.plan.asked { part[slot].has(record[field]) }
  claim question.flips(record)

  has_point(question.model, region, record)
  flips_by_plan(question, record)
  prove covers(part, question.point_for(record))
}
