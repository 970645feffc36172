// Checks that scorecards, where each field earns its own points, are explained promptly.

import random { Rng }
import reasons { Field, Model, Tree, leaf, split }
import ./checking { check_outline, check_reason, check_sentence, prompt_reason }

fn main() {
  var rng = random.new(1)
  run_bands(edit rng)
  run_stumps(edit rng)
}

fn number_fields(count: Int, high: Int, missing: Int? = none) -> List<Field> {
  List.filled_by(count, at => Field { name: "f{at}", low: 0, high, missing })
}

// Each field has ten bands, and a tree for each: "from 20 to 29 earns 20 points".
fn band_trees(field_count: Int) -> List<Tree> {
  var trees = List<Tree>()
  for field in 0..field_count {
    for low in 0..100 by 10 {
      trees.push(split(field, low - 1, leaf(0), split(field, low + 9, leaf(low), leaf(0))))
    }
  }

  trees
}

fn run_bands(edit rng: Rng) {
  bonus = split(0, 49, leaf(0), split(1, 49, leaf(0), leaf(10)))
  for (title, model, first, most, ending) in [
    ("22 fields of bands", Model.new(number_fields(22, 99), band_trees(22), 990), 7, 79, ""),
    ("40 fields of bands", Model.new(number_fields(40, 99), band_trees(40), 1800), 14, 39, ""),
    (
      "bands with codes",
      Model.new(number_fields(22, 99, -1), band_trees(22), 990),
      7,
      79,
      " or missing",
    ),
    (
      "bands with a bonus",
      Model.new(number_fields(22, 99), band_trees(22) + [bonus], 990),
      7,
      69,
      "",
    ),
  ] {
    reason = prompt_reason(title, model, List.filled(model.fields.size, 25))
    var sentence: Text = "no, because f{first} is at most {most}{ending}"
    for field in first + 1..model.fields.size {
      sentence.add(" and f{field} is at most 29{ending}")
    }

    check_sentence(reason, sentence)
    check_reason(model, reason, edit rng)
  }
}

fn points(field: Int, band: Int) -> Int { (7 * field + 3 * band * band + field * band) % 11 * 10 }

fn run_stumps(edit rng: Rng) {
  var trees = List<Tree>()
  for field in 0..300 {
    trees.push(leaf(points(field, 0)))
    for band in 1..100 {
      rise = points(field, band) - points(field, band - 1)
      trees.push(split(field, 10 * band - 1, leaf(0), leaf(rise)))
    }
  }

  model = Model.new(number_fields(300, 999), trees, 14722)
  record = List.filled_by(300, field => (17 * field + 3) % 1000)
  reason = prompt_reason("300 fields of 100 stumps", model, record)
  check_outline(
    reason,
    251,
    "yes, because f5 is from 40 to 99 and f6 is from 80 to 129 and ",
    " and f297 is from 50 to 69 and f299 is from 60 to 89",
  )
  check_reason(model, reason, edit rng)
}
