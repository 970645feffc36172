// Searches a region for a record that flips a verdict, by branch and bound.
//
// No record can do better than the sum of each tree's best leaf that's still in reach, less what
// the clashes between those leaves have to cost. If that isn't enough to flip the verdict, the
// region is ruled out. If no leaves clash, some record reaches them all. Otherwise the region is
// cut in two.

import ./ballots { Ballot }
import ./leaves { Aim, Leaf, next_reachable, ranked_leaves }
import ./models { Model, Verdict }
import ./regions { Range, contains, narrow, nearest }

// What all the searches for one reason have in common. A flip is a record that doesn't get this
// verdict. A step is one region's bound, and each search may take max_steps of them.
pub data Question { model: read Model, record: [Int], verdict: Verdict, max_steps: Size? }

pub data OutOfSteps {}

// Returns a flip that's in the region, or none if there isn't one. Where its values are free to,
// they stay close to the record's.
pub fn Question.find_flip(self, take region: List<Range>) -> List<Int>? fails OutOfSteps {
  aim: Aim = if @verdict is :yes { :lower } else { :raise }
  var forest = List<List<Leaf>>()
  for tree in @model.trees { forest.push(ranked_leaves(tree, aim, edit region)) }

  // Reaching the threshold is enough to flip a no, but a yes has to fall below it.
  goal = aim.gain(@model.threshold) + Int(@verdict is :yes)
  standings = List.filled(forest.size, Standing { best: 0, runner_up: 1 })
  var ballot = Ballot.new(region.size), steps_left = @max_steps
  part = try explore(forest, goal, region, standings, edit ballot, edit steps_left)

  // The example is what a person will be shown, so it's scored afresh.
  example = nearest(part, @record)
  if not @is_flip(example) { panic("leaves that don't clash should all be reached") }
  example
}

pub fn Question.is_flip(self, example: [Int]) -> Bool {
  verdict = @model.verdict(example) catch _ { panic("an example is outside the fields' ranges") }
  verdict != @verdict
}

// The positions of a tree's two best leaves that are in reach. As a region narrows, they only move
// down the tree's ranking.
data Standing { best: Size, runner_up: Size }

// Returns a part of the region where the trees' gains add up to the goal or more, if there is one.
fn explore(
  forest: [List<Leaf>],
  goal: i128,
  take region: List<Range>,
  take standings: List<Standing>,
  edit ballot: Ballot,
  edit steps_left: Size?,
) -> List<Range>? fails OutOfSteps {
  if steps_left is some(steps) { steps_left = Size.of(steps - 1) else fail OutOfSteps {} }
  if bound(forest, region, edit standings, edit ballot) < goal { return none }
  favorite = ballot.hottest_dispute() else return common_ground(forest, standings, region)

  var favored = copy region
  _ = narrow(edit favored, favorite)
  _ = narrow(edit region, favorite.opposite())
  explore(forest, goal, favored, copy standings, edit ballot, edit steps_left)
    else explore(forest, goal, region, standings, edit ballot, edit steps_left)
}

// Returns a total gain that no record in the region exceeds, and leaves the trees' votes in the
// ballot.
fn bound(
  forest: [List<Leaf>],
  region: [Range],
  edit standings: List<Standing>,
  edit ballot: Ballot,
) -> i128 {
  ballot.clear()
  var total: i128 = 0
  for tree, leaves in forest {
    standings[tree] = advanced(leaves, standings[tree], region)
    total += leaves[standings[tree].best].gain
    cast_votes(leaves, standings[tree], region, edit ballot)
  }

  total - ballot.least_loss()
}

fn advanced(leaves: [Leaf], standing: Standing, region: [Range]) -> Standing {
  best = next_reachable(leaves, standing.best, region)
  if best == leaves.size { panic("every record reaches a leaf") }
  Standing { best, runner_up: next_reachable(leaves, max(best + 1, standing.runner_up), region) }
}

// A record that misses the best leaf loses at least its lead over the runner-up. The lead is shared
// among the open conditions, so that a record that breaks several isn't charged for it twice.
fn cast_votes(leaves: [Leaf], standing: Standing, region: [Range], edit ballot: Ballot) {
  runner_up = leaves.get(standing.runner_up) else return
  best = leaves[standing.best]
  share =
    u64(best.gain - runner_up.gain) / u64(best.path.count(condition => condition.is_open(region)))
  for condition in best.path {
    if condition.is_open(region) { ballot.vote(condition, share) }
  }
}

// The part of a region that reaches every tree's best leaf, given that none of them clash.
fn common_ground(
  forest: [List<Leaf>],
  standings: [Standing],
  take region: List<Range>,
) -> List<Range> {
  for tree, leaves in forest {
    for condition in leaves[standings[tree].best].path {
      if condition.is_open(region) { _ = narrow(edit region, condition) }
    }
  }

  region
}
