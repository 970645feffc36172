// A model's trees, arranged once for all the searches that a reason takes.

import ./cards { Card, card_gain }
import ./ceilings { could_gain, max_trees }
import ./fields { Field, point_of }
import ./labels { is_rising }
import ./leaves { Aim }
import ./models { Model }
import ./regions { Value }
import ./slots { asked_values, renumbered_and_balanced, slot_of }
import ./trees { Tree, asks_known_fields, fits, only_field, score }

// A plan only has the fields that some tree splits on, and numbers them by their slots in `asked`.
// A tree that splits on just one field is added to that field's card. The rest are kept as trees.
pub type Plan {
  pub readonly aim: Aim,
  pub readonly asked: List<Int>,
  pub readonly cards: List<Card>,
  pub readonly trees: List<Tree>,
}
  claim is_rising(@asked) and @cards.size == @asked.size
  claim every tree in @trees { fits(tree, @asked.size) }
  claim @cards.sum(card => card.tree_count) <= max_trees

pub fn Plan.new(model: Model, aim: Aim) -> Plan {
  claim never panics except ["deep recursion"]
  claim result.aim == aim and result.is_for(model) and model.asks_about_just(result.asked)

  asked = model.asked_fields()
  var groups = List.filled(asked.size, List<read Tree>()), trees = List<Tree>()
  for at, tree in model.trees {
    invariant groups.size == asked.size and groups.sum(group => group.size) <= at
    invariant every point: List<Value> {
      if point.size == model.fields.size {
        model.trees[..at].sum(each => aim.gain_of(each, point))
          == group_gain(groups, aim, asked_values(point, asked))
            + trees.sum(each => aim.gain_of(each, asked_values(point, asked)))
      }
    }

    proof asks_known_fields(tree, model.fields.size)
    match only_field(tree) {
      some(field) => groups[slot_of(asked, field)].push(tree)
      none => trees.push(renumbered_and_balanced(tree, asked))
    }
  }

  Plan { aim, asked, cards: cards_of(groups, aim), trees }
}

fn cards_of(groups: [List<read Tree>], aim: Aim) -> List<Card> {
  claim never panics except ["deep recursion"]
  claim result.size == groups.size
    and result.sum(card => card.tree_count) == groups.sum(group => group.size)
  claim every point: List<Value> { card_gain(result, point) == group_gain(groups, aim, point) }

  var cards = List<Card>()
  for slot, group in groups {
    // The prover finds these by itself here, but not in a project that imports the package.
    invariant cards.size == slot
      and cards.sum(card => card.tree_count) == groups[..slot].sum(each => each.size)
    invariant every point: List<Value> {
      card_gain(cards, point) == group_gain(groups[..slot], aim, point)
    }

    cards.push(Card.new(group, aim))
  }

  cards
}

// The total gain of a record that's known to be possible.
pub fn Plan.gain(self, fields: [Field], record: [Int]) -> i128 {
  proved require record.size == fields.size and every field in @asked { 0 <= field < fields.size }
  claim never panics except ["deep recursion"]
  claim result == @gain_of(asked_values(point_of(fields, record), @asked))

  point = @asked.map(field => fields[field].value_of(record[field]))
  prove point == asked_values(point_of(fields, record), @asked)
  var total: i128 = 0
  for slot, card in @cards {
    invariant could_gain(total, @cards[..slot].sum(each => each.tree_count))
    invariant total == range_list(0, slot).sum(each => @cards[each].gain_of(point[each]))

    total += card.gain(point[slot])
  }

  for at, tree in @trees {
    invariant could_gain(total, max_trees + at)
    invariant total
      == card_gain(@cards, point) + @trees[..at].sum(each => @aim.gain_of(each, point))

    total += @aim.gain(score(tree, :of_point(point)))
  }

  total
}

// The point has a value for each slot.
pub spec fn Plan.gain_of(self, point: [Value]) -> Int {
  card_gain(@cards, point) + @trees.sum(tree => @aim.gain_of(tree, point))
}

// Whether every record gains from the plan just what it does from the model's trees.
pub spec fn Plan.is_for(self, model: Model) -> Bool {
  opaque

  (every field in @asked { 0 <= field < model.fields.size }) and every point: List<Value> {
    if point.size == model.fields.size {
      @gain_of(asked_values(point, @asked)) == model.trees.sum(tree => @aim.gain_of(tree, point))
    }
  }
}

spec fn group_gain(groups: [List<read Tree>], aim: Aim, point: [Value]) -> Int {
  range_list(0, min(groups.size, point.size))
    .sum(slot => groups[slot].sum(tree => aim.gain_for(tree, point[slot])))
}
