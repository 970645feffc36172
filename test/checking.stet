// Checks a reason under a model that's far too large to try every record.

import random { Rng }
import reasons { Evidence, Model, Range, Reason }

// Checks every example, and samples the reason's corners.
pub fn check_reason(model: Model, reason: Reason, edit rng: Rng) {
  for _ in 0..200 {
    corner = reason.ranges.map(range => random_corner(edit rng, range))
    if model.verdict(corner) != reason.verdict { panic("a reason isn't enough") }
  }

  for fact in reason.facts {
    ends: List<Evidence?> = [fact.without, fact.below, fact.above, fact.missing?.against]
    for evidence in ends + fact.choices.map(choice => choice.against) {
      some(:flips(flip)) = evidence else continue
      var example = copy flip
      if model.verdict(example) == reason.verdict { panic("an example doesn't flip") }
      example[fact.field] = fact.value
      if not reason.matches(example) { panic("an example breaks another fact") }
    }
  }
}

fn random_corner(edit rng: Rng, range: Range) -> Int {
  at = rng.below(2 + range.also.size)
  if at < 2 { [range.low, range.high][at] } else { range.also[at - 2] }
}
