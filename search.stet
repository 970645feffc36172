// Searches a region for a record that flips a verdict, by branch and bound.
//
// No record can do better than the sum of each tree's best leaf that's still in reach and each
// card's peak, less what the clashes between those have to cost. If that isn't enough to flip the
// verdict, the region is ruled out. If some record reaches all those leaves and peaks, it's a flip.
// Otherwise the region is cut in two.

part proofs/search

import ./ballots { Ballot }
import ./cards { Peak, are_peaks, card_gain, lower_peak, peaks_of, shortfall }
import ./ceilings {
  could_gain, is_bounded, max_forest_stake, max_gain, max_goal, max_leaf_gain, max_tree_stake,
  max_trees,
}
import ./fields { point_of }
import ./labels { is_rising }
import ./leaves {
  Aim, Leaf, are_apart, can_hold, is_in_bounds, is_out_of_reach, is_ranked, meets, next_reachable,
  paths_clash, ranked_leaves, settled_score,
}
import ./models { Model, Verdict, has_point }
import ./plans { Plan }
import ./regions { Condition, Domain, Value, contains, covers, extent, is_within, narrow, nearest }
import ./slots { asked_values }

// What all the searches for one reason have in common. A flip is a record that doesn't get this
// verdict. A step is one region's bound, and each search may take max_steps of them.
pub type Question {
  pub readonly model: read Model,
  pub readonly record: [Int],
  pub readonly verdict: Verdict,
  pub readonly max_steps: Size?,
  plan: Plan,
}
  claim @plan.is_for(@model) and (@plan.aim is :lower) == (@verdict is :yes)
  claim @model.asks_about_just(@plan.asked)

pub fn Question.new(model: Model, record: [Int], verdict: Verdict, max_steps: Size?) -> Question {
  plan = Plan.new(model, if verdict is :yes { :lower } else { :raise })
  Question { model, record, verdict, max_steps, plan }
}

// The fields that some tree splits on, in their order.
pub fn Question.asked_fields(self) -> [Int] {
  claim is_rising(result) and @model.asks_about_just(result)

  @plan.asked
}

// The least gain of a flip. Reaching the threshold is enough to flip a no, but a yes has to fall
// below it.
fn Question.goal(self) -> i128 { @plan.aim.gain(@model.threshold) + Int(@verdict is :yes) }

pub data OutOfSteps {}

// Returns a flip that's in the region once the field has this domain in place of its own, or none
// if there isn't one. Where its values are free to, they stay close to the record's.
pub fn Question.find_flip(self, region: [Domain], field: Int, domain: Domain) -> List<Int>?
    fails OutOfSteps {
  spec searched = region.with_item_at(field, domain)

  proved require 0 <= field < region.size and @record.size == region.size
  proved require @model.encloses(region) and @model.fields[field].encloses(domain)
  claim never panics except ["deep recursion"]
  claim if succeeds and result is none { @is_safe(searched) }
  claim if succeeds and result is some(flip) { contains(searched, flip) and @flips(flip) }
  claim if @max_steps is none { succeeds }

  // It never takes more than max_steps, and only gives up once it has taken them all.
  claim if @max_steps is some(limit) {
    if fails { bound.calls.size == limit } else { bound.calls.size <= limit }
  }

  // There may be very many other fields, so they're only visited to write out a flip.
  domains = @plan.asked.map(asked => if asked == field { domain } else { region[asked] })
  near = @plan.asked.map(asked => @record[asked])
  spec asked_domains = domains
  part = search(@plan, @goal(), domains, near, @max_steps) else {
    proof rules_out_flips(self, searched, asked_domains)
    return none
  }

  var flip = nearest(region, @record)
  flip[field] = domain.nearest(@record[field])
  for slot, asked in @plan.asked {
    // No field has two slots, so the values that have been moved into the part stay there.
    invariant every earlier in 0..slot { part[earlier].has(flip[@plan.asked[earlier]]) }

    flip[asked] = part[slot].nearest(near[slot])
  }

  proof is_a_flip(self, searched, asked_domains, part, flip)
  flip
}

// Returns a part of the region where the plan gains the goal or more, if there is one. From here
// on, a region has a domain for each slot, and not for each field.
fn search(
  plan: Plan,
  goal: i128,
  take region: List<Domain>,
  near: [Int],
  max_steps: Size?,
) -> List<Domain>? fails OutOfSteps {
  proved require region.size == near.size == plan.asked.size

  // The goal is the threshold, which is an Int as a leaf's score is, or 1 beyond it.
  proved require is_bounded(goal, max_leaf_gain + 1)
  claim never panics except ["deep recursion"]
  claim if succeeds and result is none { gains_less(plan, old region, goal) }
  claim if succeeds and result is some(part) {
    is_within(part, old region) and gains_enough(plan, part, goal)
  }

  claim if max_steps is none { succeeds }
  claim if max_steps is some(limit) {
    if fails { bound.calls.size == limit } else { bound.calls.size <= limit }
  }

  // A tree that gives the whole region one score is left out of the search.
  var forest = List<List<Leaf>>(), settled: i128 = 0
  for at, tree in plan.trees {
    invariant region == old region and could_gain(settled, at)
    invariant every point: List<Value> {
      if covers(region, point) {
        plan.trees[..at].sum(each => plan.aim.gain_of(each, point))
          == settled + total_gain(forest, point)
      }
    }

    match settled_score(tree, region) {
      some(score) => settled += plan.aim.gain(score)
      none => forest.push(ranked_leaves(tree, plan.aim, edit region))
    }
  }

  (peaks, peak_total) = peaks_of(plan.cards, region, near)
  prove every point: List<Value> {
    if covers(region, point) {
      plan.gain_of(point) == settled + peak_total + net_gain(forest, peaks, point)
    }
  }

  standings = List.filled(forest.size, Standing { best: 0, runner_up: 1 })
  var ballot = Ballot.new(region.size), steps_left = max_steps
  explore(
    forest,
    goal - settled - peak_total,
    region,
    standings,
    peaks,
    edit ballot,
    edit steps_left,
  )
}

pub fn Question.is_flip(self, example: [Int]) -> Bool {
  proved require @model.allows(example)
  claim never panics except ["deep recursion"]
  claim result == @flips(example)

  @plan.gain(@model.fields, example) >= @goal()
}

// The positions of a tree's two best leaves that are in reach. As a region narrows, they only move
// down the tree's ranking.
data Standing { best: Size, runner_up: Size }

// Returns a part of the region where the trees' gains, less any shortfall from the cards' peaks,
// come to the goal or more, if there is one.
fn explore(
  forest: [List<Leaf>],
  goal: i128,
  take region: List<Domain>,
  take standings: List<Standing>,
  take peaks: List<Peak>,
  edit ballot: Ballot,
  edit steps_left: Size?,
) -> List<Domain>? fails OutOfSteps {
  proved require are_valid(forest, standings, region) and are_partitions(forest, region)
  proved require ballot.slot_count() == region.size and are_peaks(peaks, region)
  proved require is_bounded(goal, max_goal)
  claim never panics except ["deep recursion"]
  claim ballot.slot_count() == (old ballot).slot_count()
  claim if succeeds and result is none { falls_short(forest, old peaks, old region, goal) }
  claim if succeeds and result is some(part) {
    is_within(part, old region) and reaches(forest, old peaks, part, goal)
  }

  claim if old steps_left is none { succeeds and steps_left is none }
  claim if old steps_left is some(before) { bound.calls.size <= before }
  claim if old steps_left is some(before) {
    steps_left is some(after) and bound.calls.size == before - after and (succeeds or after == 0)
  }

  claim terminates
  decreases extent(region)

  if steps_left is some(steps) { steps_left = Size.of(steps - 1) else fail OutOfSteps {} }
  slack = bound(forest, region, peaks, edit standings, edit ballot) - goal
  if slack < 0 { return none }
  favorite = match ballot.hottest_dispute(region, peaks, slack) {
    some(disputed) => disputed
    none => match take common_ground(forest, standings, peaks, region) {
      :found(part) => return part
      :blocked(condition) => condition
    }
  }

  slot = favorite.slot
  var favored = copy region, favored_peaks = copy peaks
  narrow(edit favored, favorite)
  narrow(edit region, favorite.opposite(region))

  // The trees have to make up for whatever the slot's peak has fallen by.
  favored_goal = goal + lower_peak(edit favored_peaks, slot, favored[slot])
  other_goal = goal + lower_peak(edit peaks, slot, region[slot])

  // allow(deep-input): each level settles one of the splits in the model.
  explore(
    forest,
    favored_goal,
    favored,
    copy standings,
    favored_peaks,
    edit ballot,
    edit steps_left,
  ) else explore(forest, other_goal, region, standings, peaks, edit ballot, edit steps_left)
}

// Returns a net gain that no record in the region exceeds, and leaves the trees' votes in the
// ballot.
fn bound(
  forest: [List<Leaf>],
  region: [Domain],
  peaks: [Peak],
  edit standings: List<Standing>,
  edit ballot: Ballot,
) -> i128 {
  proved require are_valid(forest, standings, region) and are_partitions(forest, region)
  proved require ballot.slot_count() == region.size and are_peaks(peaks, region)
  claim never panics
  claim -max_gain - max_forest_stake <= result <= max_gain
  claim ballot.slot_count() == region.size
  claim are_valid(forest, standings, region)
  claim falls_short(forest, peaks, region, result + 1)

  claim ballot.is_open_in(region)

  // A record that reaches every tree's best leaf reaches the bound.
  claim every tree in 0..forest.size { is_current(forest[tree], standings[tree], region) }
  claim every point: List<Value> {
    if meets_best(forest, standings, forest.size, point) { result <= total_gain(forest, point) }
  }

  ballot.clear()
  var total: i128 = 0
  for tree, leaves in forest {
    invariant ballot.stake() <= tree * max_tree_stake and could_gain(total, tree)
    invariant every condition: Condition { ballot.votes_like(condition) <= tree }
    invariant every point: List<Value> {
      if meets_best(forest, standings, tree, point) { total == total_gain(forest[..tree], point) }
    }

    invariant every point: List<Value> {
      if covers(region, point) {
        total_gain(forest[..tree], point) + ballot.loss(point) <= total
      }
    }

    standings[tree] = advanced(leaves, standings[tree], region)
    total += leaves[standings[tree].best].gain
    cast_votes(leaves, standings[tree], region, edit ballot)
  }

  total - ballot.least_loss(region, peaks)
}

fn advanced(leaves: [Leaf], standing: Standing, region: [Domain]) -> Standing {
  proved require is_valid(leaves, standing, region) and is_partition(leaves, region)
  claim never panics
  claim is_valid(leaves, result, region) and is_current(leaves, result, region)

  best = next_reachable(leaves, standing.best, region)
  prove best < leaves.size by { has_a_leaf_in_reach(leaves, region) }

  // If the whole region reaches the best leaf, there's no need to look through the rest.
  if standing.runner_up >= leaves.size
      or not leaves[best].path.any(condition => condition.is_open(region)) {
    prove if standing.runner_up < leaves.size {
      every other in best + 1..leaves.size { is_out_of_reach(leaves[other], region) }
    } by {
      shuts_out_the_rest(leaves, best, region)
    }

    return Standing { best, runner_up: leaves.size }
  }

  Standing { best, runner_up: next_reachable(leaves, max(best + 1, standing.runner_up), region) }
}

// A record that misses the best leaf loses at least its lead over the runner-up. The lead is shared
// among the open conditions, so that a record that breaks several isn't charged for it twice.
fn cast_votes(leaves: [Leaf], standing: Standing, region: [Domain], edit ballot: Ballot) {
  proved require is_valid(leaves, standing, region) and is_current(leaves, standing, region)
  proved require is_partition(leaves, region)
  proved require ballot.is_open_in(region) and ballot.stake() <= max_forest_stake

  // A tree votes at most once on each side of a slot.
  proved require every condition: Condition { ballot.votes_like(condition) <= max_trees }
  claim never panics
  claim ballot.is_open_in(region) and ballot.stake() <= (old ballot).stake() + max_tree_stake
  claim every condition: Condition {
    ballot.votes_like(condition) <= (old ballot).votes_like(condition) + 1
  }

  // No record is charged more than the tree really loses.
  claim every point: List<Value> {
    if covers(region, point) {
      ballot.loss(point) - (old ballot).loss(point)
        <= leaves[standing.best].gain - gain_at(leaves, point)
    }
  }

  runner_up = leaves.get(standing.runner_up) else return
  best = leaves[standing.best]
  prove best.path.count(condition => condition.is_open(region)) > 0 by {
    leaves_a_choice(best.path, runner_up.path, region)
  }

  share =
    u64(best.gain - runner_up.gain) / u64(best.path.count(condition => condition.is_open(region)))
  for at, condition in best.path {
    invariant ballot.is_open_in(region)
    invariant ballot.stake()
      <= (old ballot).stake() + 2 * share * best.path[..at].count(each => each.is_open(region))
    invariant every other: Condition {
      ballot.votes_like(other)
        <= (old ballot).votes_like(other) + Int(any each in best.path[..at] { each.is_like(other) })
    }

    invariant every point: List<Value> {
      not covers(region, point)
        or ballot.loss(point) - (old ballot).loss(point)
          <= if meets(best.path, point) {
            0
          } else {
            share * best.path[..at].count(each => each.is_open(region))
          }
    }

    if condition.is_open(region) { ballot.vote(condition, share, region) }
  }
}

type Ground = found(List<Domain>) | blocked(Condition)

// Returns a part of a region that reaches every card's peak and every tree's best leaf, or else an
// open condition that the peaks and the conditions before it rule out. Three sets of labels can
// have nothing in common though every two of them do, so it isn't enough that no votes clash.
fn common_ground(
  forest: [List<Leaf>],
  standings: [Standing],
  peaks: [Peak],
  region: [Domain],
) -> Ground {
  proved require standings.size == forest.size and are_peaks(peaks, region)
  proved require every tree in 0..forest.size { is_current(forest[tree], standings[tree], region) }
  claim never panics
  claim if result is :found(part) {
    is_within(part, region)
      and (every point: List<Value> {
        if covers(part, point) { shortfall(peaks, peaks.size, point) == 0 }
      })
      and every tree in 0..forest.size { is_sure(best_path(forest, standings, tree), part) }
  }

  claim if result is :blocked(condition) {
    condition.is_about(region) and condition.is_open(region)
  }

  var part = peaks.map(peak => peak.place)
  spec places = part
  prove is_within(places, region)
  for tree, leaves in forest {
    invariant is_within(part, places)
    invariant every earlier in 0..tree { is_sure(best_path(forest, standings, earlier), part) }

    for at, condition in leaves[standings[tree].best].path {
      invariant is_within(part, places) and is_sure(best_path(forest, standings, tree)[..at], part)
      invariant every earlier in 0..tree { is_sure(best_path(forest, standings, earlier), part) }

      if not condition.is_possible(part) { return :blocked(condition) }
      if condition.is_open(part) { narrow(edit part, condition) }
    }
  }

  :found(part)
}

pub spec fn Question.flips(self, record: [Int]) -> Bool {
  @model.allows(record) and @model.verdict_of(record) != @verdict
}

// Whether every record in the region gets the verdict.
pub spec fn Question.is_safe(self, region: [Domain]) -> Bool {
  every record: List<Int> {
    if contains(region, record) { @model.verdict_of(record) == @verdict }
  }
}

// The gain of the first leaf that a record reaches. One that reaches none counts as the last.
spec fn gain_at(leaves: [Leaf], point: [Value]) -> Int {
  if leaves.is_empty() { return 0 }
  leaves[leaves.find_where(leaf => meets(leaf.path, point)) else (leaves.size - 1)].gain
}

spec fn total_gain(forest: [List<Leaf>], point: [Value]) -> Int {
  forest.sum(leaves => gain_at(leaves, point))
}

spec fn net_gain(forest: [List<Leaf>], peaks: [Peak], point: [Value]) -> Int {
  total_gain(forest, point) - shortfall(peaks, peaks.size, point)
}

spec fn falls_short(forest: [List<Leaf>], peaks: [Peak], region: [Domain], goal: Int) -> Bool {
  every point: List<Value> {
    if covers(region, point) { net_gain(forest, peaks, point) < goal }
  }
}

spec fn reaches(forest: [List<Leaf>], peaks: [Peak], region: [Domain], goal: Int) -> Bool {
  every point: List<Value> {
    if covers(region, point) { net_gain(forest, peaks, point) >= goal }
  }
}

// A standing has only passed over leaves that are out of reach.
spec fn is_valid(leaves: [Leaf], standing: Standing, region: [Domain]) -> Bool {
  is_ranked(leaves)
    and standing.best < standing.runner_up
    and every at in 0..min(standing.runner_up, leaves.size) {
      at == standing.best or is_out_of_reach(leaves[at], region)
    }
}

spec fn are_valid(forest: [List<Leaf>], standings: [Standing], region: [Domain]) -> Bool {
  standings.size == forest.size
    and every tree in 0..forest.size { is_valid(forest[tree], standings[tree], region) }
}
