// Searches a region for a record that flips a verdict, by branch and bound.
//
// No record can do better than the sum of each tree's best leaf that's still in reach, less what
// the clashes between those leaves have to cost. If that isn't enough to flip the verdict, the
// region is ruled out. If no leaves clash, some record reaches them all. Otherwise the region is
// cut in two.

part proofs/search

import ./ballots { Ballot }
import ./leaves {
  Aim, Leaf, are_apart, can_hold, is_in_bounds, is_out_of_reach, is_ranked, meets, next_reachable,
  paths_clash, ranked_leaves,
}
import ./models { Model, Verdict }
import ./regions { Condition, Range, contains, extent, is_within, narrow, nearest }

// What all the searches for one reason have in common. A flip is a record that doesn't get this
// verdict. A step is one region's bound, and each search may take max_steps of them.
pub data Question { model: read Model, record: [Int], verdict: Verdict, max_steps: Size? }

pub data OutOfSteps {}

// Returns a flip that's in the region, or none if there isn't one. Where its values are free to,
// they stay close to the record's.
pub fn Question.find_flip(self, take region: List<Range>) -> List<Int>? fails OutOfSteps {
  proved require @model.encloses(region) and @record.size == region.size
  claim never panics except ["deep recursion"]
  claim if succeeds and result is none { @is_safe(old region) }
  claim if succeeds and result is some(flip) { contains(old region, flip) and @flips(flip) }
  claim if @max_steps is none { succeeds }

  // It never takes more than max_steps, and only gives up once it has taken them all.
  claim if @max_steps is some(limit) {
    if fails { bound.calls.size == limit } else { bound.calls.size <= limit }
  }

  aim: Aim = if @verdict is :yes { :lower } else { :raise }
  var forest = List<List<Leaf>>()
  for at, tree in @model.trees {
    invariant region == old region and forest.size == at
    invariant every record: List<Int> {
      if contains(region, record) {
        @model.trees[..at].sum(each => aim.gain_of(each, record)) == total_gain(forest, record)
      }
    }

    forest.push(ranked_leaves(tree, aim, edit region))
  }

  // Reaching the threshold is enough to flip a no, but a yes has to fall below it.
  goal = aim.gain(@model.threshold) + Int(@verdict is :yes)
  standings = List.filled(forest.size, Standing { best: 0, runner_up: 1 })
  var ballot = Ballot.new(region.size), steps_left = @max_steps
  part = try explore(forest, goal, region, standings, edit ballot, edit steps_left)
  nearest(part, @record)
}

pub fn Question.is_flip(self, example: [Int]) -> Bool {
  proved require @model.allows(example)
  claim never panics except ["deep recursion"]
  claim result == @flips(example)

  verdict = @model.verdict(example) catch _ { panic("an example is outside the fields' ranges") }
  verdict != @verdict
}

// The positions of a tree's two best leaves that are in reach. As a region narrows, they only move
// down the tree's ranking.
data Standing { best: Size, runner_up: Size }

// Returns a part of the region where the trees' gains add up to the goal or more, if there is one.
fn explore(
  forest: [List<Leaf>],
  goal: i128,
  take region: List<Range>,
  take standings: List<Standing>,
  edit ballot: Ballot,
  edit steps_left: Size?,
) -> List<Range>? fails OutOfSteps {
  proved require are_valid(forest, standings, region) and are_partitions(forest, region)
  proved require ballot.field_count() == region.size
  claim never panics except ["deep recursion"]
  claim ballot.field_count() == (old ballot).field_count()
  claim if succeeds and result is none { falls_short(forest, old region, goal) }
  claim if succeeds and result is some(part) {
    is_within(part, old region) and reaches(forest, part, goal)
  }

  claim if old steps_left is none { succeeds and steps_left is none }
  claim if old steps_left is some(before) { bound.calls.size <= before }
  claim if old steps_left is some(before) {
    steps_left is some(after) and bound.calls.size == before - after and (succeeds or after == 0)
  }

  claim terminates
  decreases extent(region)

  if steps_left is some(steps) { steps_left = Size.of(steps - 1) else fail OutOfSteps {} }
  if bound(forest, region, edit standings, edit ballot) < goal { return none }
  favorite = ballot.hottest_dispute() else return common_ground(forest, standings, region)

  var favored = copy region
  _ = narrow(edit favored, favorite)
  _ = narrow(edit region, favorite.opposite())

  // allow(deep-input): each level settles one of the cuts in the model.
  explore(forest, goal, favored, copy standings, edit ballot, edit steps_left)
    else explore(forest, goal, region, standings, edit ballot, edit steps_left)
}

// Returns a total gain that no record in the region exceeds, and leaves the trees' votes in the
// ballot.
fn bound(
  forest: [List<Leaf>],
  region: [Range],
  edit standings: List<Standing>,
  edit ballot: Ballot,
) -> i128 {
  proved require are_valid(forest, standings, region) and are_partitions(forest, region)
  proved require ballot.field_count() == region.size
  claim never panics
  claim ballot.field_count() == region.size
  claim are_valid(forest, standings, region)
  claim falls_short(forest, region, result + 1)

  // If no votes clash, these show that some record reaches the bound.
  claim every tree in 0..forest.size { has_voted(forest[tree], standings[tree], region, ballot) }
  claim has_open_votes(ballot, region)
  claim every record: List<Int> {
    if meets_best(forest, standings, forest.size, record) { result <= total_gain(forest, record) }
  }

  ballot.clear()
  var total: i128 = 0
  for tree, leaves in forest {
    invariant ballot.stake() <= tree << 64 and -(tree << 63) <= total <= tree << 63
    invariant every condition: Condition { ballot.votes_like(condition) <= tree }
    invariant every record: List<Int> {
      if meets_best(forest, standings, tree, record) { total == total_gain(forest[..tree], record) }
    }

    invariant every record: List<Int> {
      if contains(region, record) {
        total_gain(forest[..tree], record) + ballot.loss(record) <= total
      }
    }

    standings[tree] = advanced(leaves, standings[tree], region)
    total += leaves[standings[tree].best].gain
    cast_votes(leaves, standings[tree], region, edit ballot)
  }

  total - ballot.least_loss()
}

fn advanced(leaves: [Leaf], standing: Standing, region: [Range]) -> Standing {
  proved require is_valid(leaves, standing, region) and is_partition(leaves, region)
  claim never panics
  claim is_valid(leaves, result, region) and is_current(leaves, result, region)

  best = next_reachable(leaves, standing.best, region)
  prove best < leaves.size by { has_a_leaf_in_reach(leaves, region) }
  Standing { best, runner_up: next_reachable(leaves, max(best + 1, standing.runner_up), region) }
}

// A record that misses the best leaf loses at least its lead over the runner-up. The lead is shared
// among the open conditions, so that a record that breaks several isn't charged for it twice.
fn cast_votes(leaves: [Leaf], standing: Standing, region: [Range], edit ballot: Ballot) {
  proved require is_valid(leaves, standing, region) and is_current(leaves, standing, region)
  proved require is_partition(leaves, region)

  // There are at most 2^56 trees. Each stakes under 2^64, and votes once on each side of a field.
  proved require ballot.field_count() == region.size and ballot.stake() <= 1 << 120
  proved require every condition: Condition { ballot.votes_like(condition) <= 1 << 56 }
  claim never panics
  claim ballot.field_count() == region.size and ballot.stake() <= (old ballot).stake() + (1 << 64)
  claim every condition: Condition {
    ballot.votes_like(condition) <= (old ballot).votes_like(condition) + 1
  }

  // It votes for just the open conditions of its best leaf.
  claim has_voted(leaves, standing, region, ballot)
  claim every condition: Condition {
    ballot.has_vote(condition)
      == ((old ballot).has_vote(condition)
        or (leaves[standing.best].path.has(condition) and condition.is_open(region)))
  }

  // No record is charged more than the tree really loses.
  claim every record: List<Int> {
    if contains(region, record) {
      ballot.loss(record) - (old ballot).loss(record)
        <= leaves[standing.best].gain - gain_at(leaves, record)
    }
  }

  proof is_sure_if_alone(leaves, standing, region)
  runner_up = leaves.get(standing.runner_up) else return
  best = leaves[standing.best]
  prove best.path.count(condition => condition.is_open(region)) > 0 by {
    leaves_a_choice(best.path, runner_up.path, region)
  }

  share =
    u64(best.gain - runner_up.gain) / u64(best.path.count(condition => condition.is_open(region)))
  for at, condition in best.path {
    invariant ballot.field_count() == region.size
    invariant every other: Condition {
      ballot.has_vote(other)
        == ((old ballot).has_vote(other) or (best.path[..at].has(other) and other.is_open(region)))
    }

    invariant ballot.stake()
      <= (old ballot).stake() + share * best.path[..at].count(each => each.is_open(region))
    invariant every other: Condition {
      ballot.votes_like(other)
        <= (old ballot).votes_like(other) + Int(any each in best.path[..at] { each.is_like(other) })
    }

    invariant every record: List<Int> {
      ballot.loss(record) - (old ballot).loss(record)
        <= if meets(best.path, record) {
          0
        } else {
          share * best.path[..at].count(each => each.is_open(region))
        }
    }

    if condition.is_open(region) { ballot.vote(condition, share) }
  }
}

// The part of a region that reaches every tree's best leaf, given that none of them clash.
fn common_ground(
  forest: [List<Leaf>],
  standings: [Standing],
  take region: List<Range>,
) -> List<Range> {
  proved require are_agreed(forest, standings, region)
  claim never panics
  claim is_within(result, old region)
  claim every tree in 0..forest.size { is_sure(best_path(forest, standings, tree), result) }

  for tree, leaves in forest {
    // Narrowing for one leaf leaves the others in reach, since it doesn't clash with them.
    invariant is_within(region, old region) and are_agreed(forest, standings, region)

    for condition in leaves[standings[tree].best].path {
      if condition.is_open(region) { _ = narrow(edit region, condition) }
    }
  }

  region
}

pub spec fn Question.flips(self, record: [Int]) -> Bool {
  @model.allows(record) and @model.verdict_of(record) != @verdict
}

// Whether every record in the region gets the verdict.
pub spec fn Question.is_safe(self, region: [Range]) -> Bool {
  every record: List<Int> {
    if contains(region, record) { @model.verdict_of(record) == @verdict }
  }
}

// The gain of the first leaf that a record reaches. One that reaches none counts as the last.
spec fn gain_at(leaves: [Leaf], record: [Int]) -> Int {
  if leaves.is_empty() { return 0 }
  leaves[leaves.find_where(leaf => meets(leaf.path, record)) else (leaves.size - 1)].gain
}

spec fn total_gain(forest: [List<Leaf>], record: [Int]) -> Int {
  forest.sum(leaves => gain_at(leaves, record))
}

spec fn falls_short(forest: [List<Leaf>], region: [Range], goal: Int) -> Bool {
  every record: List<Int> {
    if contains(region, record) { total_gain(forest, record) < goal }
  }
}

spec fn reaches(forest: [List<Leaf>], region: [Range], goal: Int) -> Bool {
  every record: List<Int> {
    if contains(region, record) { total_gain(forest, record) >= goal }
  }
}

// A standing has only passed over leaves that are out of reach.
spec fn is_valid(leaves: [Leaf], standing: Standing, region: [Range]) -> Bool {
  is_ranked(leaves)
    and standing.best < standing.runner_up
    and every at in 0..min(standing.runner_up, leaves.size) {
      at == standing.best or is_out_of_reach(leaves[at], region)
    }
}

spec fn are_valid(forest: [List<Leaf>], standings: [Standing], region: [Range]) -> Bool {
  standings.size == forest.size
    and every tree in 0..forest.size { is_valid(forest[tree], standings[tree], region) }
}
