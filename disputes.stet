// Where votes clash, a search splits its region. Each slot proposes a dispute, and the one with the
// highest priority is settled first.

import ./regions { Condition }

// A condition to split a region on. The search tries the side that meets it first.
pub data Dispute { condition: Condition, priority: Priority }

pub type Priority =
  // The hotter it is, the more both sides have to lose.
  | heat(F64)
  // It rules out most of a slot's labels at once, which comes before any heat.
  | urgent

// Two that are equal don't outrank each other.
pub fn Priority.outranks(self, other: Priority) -> Bool {
  match (self, other) {
    (_, :urgent) => false
    (:urgent, :heat(_)) => true
    (:heat(heat), :heat(other_heat)) => heat > other_heat
  }
}
