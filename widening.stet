// Widens a fact into the range of numbers, and the labels, that keep the verdict.

import ./facts { Evidence }
import ./labels { Labels, is_rising }
import ./regions { Domain, Side, contains, is_within }
import ./search { OutOfSteps, Question }

// How many flips an end backs away from before it bisects, which takes at most 64 more searches.
const max_retreats = 16

// Moves one end of a field's range as far out as it can go with no flip in the region. Returns what
// stopped it, or none if it reached the end of the field.
//
// It tries all the remaining values at once, and backs away from each flip that it finds. That
// takes only one search that has to rule everything out, which is the slow kind. But there may be a
// flip for every cut, so after max_retreats of them it tries just the nearer half each time.
pub fn stretch(question: Question, edit region: List<Domain>, field: Int, side: Side) -> Evidence? {
  proved require question.model.encloses(region) and question.is_safe(region)
  proved require 0 <= field < region.size and question.record.size == region.size
  proved require region[field].has_numbers() and region[field].labels.is_empty()
  claim never panics except ["deep recursion"]
  claim question.model.encloses(region) and question.is_safe(region)
  claim is_within(old region, region) and region == (old region).with_item_at(field, region[field])
  claim if side is :left {
    region[field].high == old region[field].high
  } else {
    region[field].low == old region[field].low
  }

  claim region[field].labels.is_empty()
  claim is_edge(question, region, field, side, result)
  claim Question.find_flip.calls.size <= max_retreats + 64
  claim result is not some(:undecided) or Question.find_flip failed _

  var safe_end = region[field].end(side), retreats = 0
  var end = question.model.fields[field].domain().end(side), obstacle: Evidence? = none
  while end != safe_end {
    spec whole = question.model.fields[field]
    spec gap = if side is :left { safe_end - end } else { end - safe_end }

    invariant gap >= 0 and whole.low <= end <= whole.high and safe_end == region[field].end(side)
    invariant question.model.encloses(region) and question.is_safe(region)
    invariant is_within(old region, region)
      and region == (old region).with_item_at(field, region[field])
    invariant if side is :left {
      region[field].high == old region[field].high
    } else {
      region[field].low == old region[field].low
    }

    invariant region[field].has_numbers() and region[field].labels.is_empty()

    // The obstacle is just beyond the furthest end that's still possible.
    invariant stops_at(question, region, field, side, end, obstacle)

    // Every search but a retreat halves the gap.
    invariant 0 <= retreats <= max_retreats
    invariant gap < 1 << (64 - (Question.find_flip.calls.size - retreats))
    decreases gap

    reach = if retreats < max_retreats { end } else { halfway(end, safe_end) }
    beyond = Domain.between(safe_end + side.outward, reach)
    found = question.find_flip(region, field, beyond) catch OutOfSteps {} {
      end = halfway(safe_end, reach)
      obstacle = :undecided
      continue
    }

    match take found {
      none => {
        region[field] = region[field].including(reach)
        safe_end = reach
      }
      some(far_flip) => {
        flip = pulled_toward(question, far_flip, field, safe_end)
        end = flip[field] - side.outward
        obstacle = :flips(flip)
        if retreats < max_retreats { retreats += 1 }
      }
    }
  }

  obstacle
}

// Moves one of a flip's values toward a safe one, by bisection, so that it's still a flip. Scoring
// a record is far cheaper than the searches that this saves.
fn pulled_toward(question: Question, take flip: List<Int>, field: Int, target: Int) -> List<Int> {
  proved require question.flips(flip) and 0 <= field < flip.size and flip[field] != target
  proved require question.model.fields[field].has_number(target)
  proved require question.model.fields[field].has_number(flip[field])
  claim never panics except ["deep recursion"]
  claim is_pulled(question, old flip, result, field, target)

  var safe = target
  while halfway(safe, flip[field]) != safe {
    invariant is_pulled(question, old flip, flip, field, target)
    invariant target <= safe < flip[field] or flip[field] < safe <= target
    decreases max(safe - flip[field], flip[field] - safe)

    flipping = flip[field]
    flip[field] = halfway(safe, flipping)
    if not question.is_flip(flip) { (safe, flip[field]) = (flip[field], flipping) }
  }

  flip
}

// It rounds toward `from`.
fn halfway(from: Int, to: Int) -> Int { Int(from + (i128(to) - from) / 2) }

// Adds each of a field's labels that lets in no flip to the region. Returns what stopped each of
// them, in their order, or none for one that the region now has. `without` is why the field is
// needed.
pub fn take_in_labels(
  question: Question,
  edit region: List<Domain>,
  field: Int,
  without: Evidence,
) -> List<Evidence?> {
  proved require question.model.encloses(region) and question.is_safe(region)
  proved require 0 <= field < region.size and question.record.size == region.size
  proved require is_in_reach(question, region, field, without)
  claim never panics except ["deep recursion"]
  claim question.model.encloses(region) and question.is_safe(region)
  claim is_within(old region, region) and region == (old region).with_item_at(field, region[field])
  claim region[field].low == old region[field].low and region[field].high == old region[field].high
  claim result.size == question.model.fields[field].label_count()
  claim every at, obstacle in result {
    accounts_for(question, region, field, question.model.fields[field].missing else at, obstacle)
  }

  claim Question.find_flip.calls.size <= result.size
  claim not result.has(:undecided) or Question.find_flip failed _

  whole = question.model.fields[field].labels()
  var obstacles = List<Evidence?>(), allowed = List<Int>()
  for at, label in whole.list() {
    invariant obstacles.size == at and Question.find_flip.calls.size <= at
    invariant not obstacles.has(:undecided) or Question.find_flip failed _
    invariant is_rising(allowed)
    invariant every each in allowed {
      whole.list()[..at].has(each) and is_safe_at(question, region, field, each)
    }

    invariant every earlier, obstacle in obstacles {
      (obstacle is none) == allowed.has(whole.list()[earlier])
        and (obstacle is none or not region[field].labels.list().has(whole.list()[earlier]))
        and keeps_out(question, region, field, whole.list()[earlier], obstacle)
    }

    obstacle = obstacle_to(question, region, field, label, without)
    if obstacle is none { allowed.push(label) }
    obstacles.push(obstacle)
  }

  region[field].labels = Labels.of(allowed)
  obstacles
}

fn obstacle_to(
  question: Question,
  region: [Domain],
  field: Int,
  label: Int,
  without: Evidence,
) -> Evidence? {
  proved require question.model.encloses(region) and question.is_safe(region)
  proved require 0 <= field < region.size and question.record.size == region.size
  proved require question.model.fields[field].has_label(label)
  proved require is_in_reach(question, region, field, without)
  claim never panics except ["deep recursion"]
  claim keeps_out(question, region, field, label, result)
  claim if result is none {
    is_safe_at(question, region, field, label)
  } else {
    not region[field].labels.list().has(label)
  }

  claim Question.find_flip.calls.size <= 1
  claim result is not some(:undecided) or Question.find_flip failed _

  if region[field].labels.has(label) { return none }

  // A search might give up on a label that's already known to flip the verdict.
  if without is :flips(flip) and flip[field] == label { return without }

  moved = Domain.of_labels(Labels.of([label]))
  found = question.find_flip(region, field, moved) catch OutOfSteps {} { return :undecided }
  :flips(try found)
}

// Whether the obstacle accounts for where this side of a field's range ends.
pub spec fn is_edge(
  question: Question,
  region: [Domain],
  field: Int,
  side: Side,
  obstacle: Evidence?,
) -> Bool {
  0 <= field < region.size
    and stops_at(question, region, field, side, region[field].end(side), obstacle)
}

spec fn stops_at(
  question: Question,
  region: [Domain],
  field: Int,
  side: Side,
  end: Int,
  obstacle: Evidence?,
) -> Bool {
  whole = question.model.fields.get(field) else return false
  beyond = end + side.outward
  match obstacle {
    none => not (whole.low <= beyond <= whole.high)
    some(:undecided) => whole.low <= beyond <= whole.high and question.max_steps is not none
    some(:flips(flip)) =>
      whole.low <= beyond <= whole.high and is_flip_at(question, region, field, beyond, flip)
  }
}

// Whether the region has the label just if there's no obstacle, and any obstacle is a real one.
pub spec fn accounts_for(
  question: Question,
  region: [Domain],
  field: Int,
  label: Int,
  obstacle: Evidence?,
) -> Bool {
  0 <= field < region.size
    and (obstacle is none) == region[field].labels.list().has(label)
    and keeps_out(question, region, field, label, obstacle)
}

spec fn keeps_out(
  question: Question,
  region: [Domain],
  field: Int,
  label: Int,
  obstacle: Evidence?,
) -> Bool {
  match obstacle {
    none => true
    some(:undecided) => question.max_steps is not none
    some(:flips(flip)) => is_flip_at(question, region, field, label, flip)
  }
}

// Whether the evidence's example, if it has one, is a flip that's in the region but for this field.
pub spec fn is_in_reach(
  question: Question,
  region: [Domain],
  field: Int,
  evidence: Evidence,
) -> Bool {
  :flips(flip) = evidence else return true
  0 <= field < flip.size and is_flip_at(question, region, field, flip[field], flip)
}

spec fn is_flip_at(
  question: Question,
  region: [Domain],
  field: Int,
  value: Int,
  flip: [Int],
) -> Bool {
  question.flips(flip) and flip.get(field) == value and has_others(region, field, flip)
}

// Whether no flip has this value, and is in the region but for this field.
spec fn is_safe_at(question: Question, region: [Domain], field: Int, value: Int) -> Bool {
  every record: List<Int> {
    if record.get(field) == value and has_others(region, field, record) {
      question.model.verdict_of(record) == question.verdict
    }
  }
}

spec fn has_others(region: [Domain], field: Int, record: [Int]) -> Bool {
  record.size == region.size
    and every other, domain in region { other == field or domain.has(record[other]) }
}

spec fn is_pulled(
  question: Question,
  before: [Int],
  after: [Int],
  field: Int,
  target: Int,
) -> Bool {
  question.flips(after)
    and 0 <= field < after.size
    and after.size == before.size
    and after == before.with_item_at(field, after[field])
    and (target < after[field] <= before[field] or before[field] <= after[field] < target)
}
