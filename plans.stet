// A model's trees, arranged once for all the searches that a reason takes.

import ./cards { Card }
import ./fields { Field }
import ./leaves { Aim }
import ./models { Model }
import ./trees { Tree, only_field, renumbered, score_at }

// A plan only has the fields that some tree splits on, and numbers them by their slots in `asked`.
// A tree that splits on just one field is added to that field's card. The rest are kept as trees.
pub type Plan {
  pub readonly aim: Aim,
  pub readonly asked: List<Int>,
  pub readonly cards: List<Card>,
  pub readonly trees: List<Tree>,
}

pub fn Plan.new(model: Model, aim: Aim) -> Plan {
  var asked = List<Int>(), slots = List<Int>()
  for field, is_asked in model.asked_fields() {
    slots.push(asked.size)
    if is_asked { asked.push(field) }
  }

  var groups = List.filled(asked.size, List<read Tree>()), trees = List<Tree>()
  for tree in model.trees {
    match only_field(tree) {
      some(field) => groups[slots[field]].push(tree)
      none => trees.push(renumbered(tree, slots))
    }
  }

  Plan { aim, asked, cards: groups.map(group => Card.new(group, aim)), trees }
}

// The total gain of a record that's known to be possible.
pub fn Plan.gain(self, fields: [Field], record: [Int]) -> i128 {
  point = @asked.map(field => fields[field].value_of(record[field]))
  var total: i128 = 0
  for slot, card in @cards { total += card.gain(point[slot]) }
  for tree in @trees { total += @aim.gain(score_at(tree, point)) }
  total
}
