// Widens a fact into the range of values that keep the verdict.

import ./facts { Evidence }
import ./models { range_of }
import ./regions { Range, Side }
import ./search { OutOfSteps, Question }

// Moves one end of a field's range as far out as it can go with no flip in the region. Returns what
// stopped it, or none if it reached the end of the field.
//
// It tries all the remaining values at once, and backs away from each flip that it finds. That
// takes only one search that has to rule everything out, which is the slow kind.
pub fn stretch(question: Question, edit region: List<Range>, field: Int, side: Side) -> Evidence? {
  safe_end = region[field].end(side)
  var end = range_of(question.model.fields[field]).end(side), obstacle: Evidence? = none
  while end != safe_end {
    var beyond = copy region
    beyond[field] = Range.between(safe_end + side.outward, end)
    found = question.find_flip(beyond) catch OutOfSteps {} {
      end = halfway(safe_end, end)
      obstacle = :undecided
      continue
    }

    flip = pulled_toward(question, found else break, field, safe_end)
    end = flip[field] - side.outward
    obstacle = :flips(flip)
  }

  region[field] = region[field].including(end)
  obstacle
}

// Moves one of a flip's values toward a safe one, by bisection, so that it's still a flip. Scoring
// a record is far cheaper than the searches that this saves.
fn pulled_toward(question: Question, take flip: List<Int>, field: Int, target: Int) -> List<Int> {
  var safe = target
  while halfway(safe, flip[field]) != safe {
    flipping = flip[field]
    flip[field] = halfway(safe, flipping)
    if not question.is_flip(flip) { (safe, flip[field]) = (flip[field], flipping) }
  }

  flip
}

// It rounds toward `from`.
fn halfway(from: Int, to: Int) -> Int { Int(from + (i128(to) - from) / 2) }
