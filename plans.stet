// A model's trees, arranged once for all the searches that a reason takes.

import ./cards { Card }
import ./fields { Field }
import ./leaves { Aim }
import ./models { Model }
import ./trees { Tree, only_field, score }

// A tree that splits on just one field is added to that field's card. The rest are kept as trees.
pub type Plan {
  pub readonly aim: Aim,
  pub readonly cards: List<Card>,
  pub readonly trees: List<Tree>,
}

pub fn Plan.new(model: Model, aim: Aim) -> Plan {
  var groups = List.filled(model.fields.size, List<read Tree>()), trees = List<Tree>()
  for tree in model.trees {
    if only_field(tree) is some(field) { groups[field].push(tree) } else { trees.push(tree) }
  }

  Plan { aim, cards: groups.map(group => Card.new(group, aim)), trees }
}

// The total gain of a record that's known to be possible.
pub fn Plan.gain(self, fields: [Field], record: [Int]) -> i128 {
  var total: i128 = 0
  for field, card in @cards { total += card.gain(fields[field].value_of(record[field])) }
  for tree in @trees { total += @aim.gain(score(tree, fields, record)) }
  total
}
