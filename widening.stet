// Widens a fact into the range of values that keep the verdict.

import ./models { Model, Verdict, range_of }
import ./regions { Range, Side }
import ./search { find_flip, is_flip }

// Moves one end of a field's range as far out as it can go with no flip in the region. Returns the
// flip that's just beyond it, or none if it reached the end of the field.
//
// It tries all the remaining values at once, and backs away from each flip that it finds. That
// takes only one search that has to rule everything out, which is the slow kind.
pub fn stretch(
  model: Model,
  record: [Int],
  verdict: Verdict,
  edit region: List<Range>,
  field: Int,
  side: Side,
) -> List<Int>? {
  safe_end = region[field].end(side)
  var end = range_of(model.fields[field]).end(side), blocker: List<Int>? = none
  while end != safe_end {
    var beyond = copy region
    beyond[field] = Range.between(safe_end + side.outward, end)
    flip = find_flip(model, verdict, beyond, record) else break
    closer = pulled_toward(model, verdict, flip, field, safe_end)
    end = closer[field] - side.outward
    blocker = closer
  }

  region[field] = region[field].including(end)
  blocker
}

// Moves one of a flip's values toward a safe one, by bisection, so that it's still a flip. Scoring
// a record is far cheaper than the searches that this saves.
fn pulled_toward(
  model: Model,
  verdict: Verdict,
  take flip: List<Int>,
  field: Int,
  safe_value: Int,
) -> List<Int> {
  var safe = safe_value
  while (i128(flip[field]) - safe).abs() > 1 {
    flipping = flip[field]
    flip[field] = Int((i128(flipping) + safe) / 2)
    if not is_flip(model, verdict, flip) { safe = replace(edit flip[field], flipping) }
  }

  flip
}
