// Checks that scorecards, where each field earns its own points, are explained promptly.

import random { Rng }
import reasons { Field, Model, Tree, leaf, split }
import ./checking { check_by_sampling, check_outline, check_sentence, prompt_reason }
import ./training { random_record }

fn main() {
  var rng = random.new(1)
  run_bands(edit rng)
  run_stumps(edit rng)
  for (field_count, band_count, bonus_count) in [
    (40, 10, 0),
    (40, 10, 5),
    (300, 100, 0),
    (300, 100, 1),
  ] {
    run_drawn(edit rng, field_count, band_count, bonus_count)
  }
}

fn number_fields(count: Int, high: Int, missing: Int? = none) -> List<Field> {
  List.filled_by(count, at => Field { name: "f{at}", low: 0, high, missing })
}

// Each field has ten bands, and a tree for each: "from 20 to 29 earns 20 points".
fn band_trees(field_count: Int) -> List<Tree> {
  var trees = List<Tree>()
  for field in 0..field_count {
    for low in 0..100 by 10 {
      trees.push(split(field, low - 1, leaf(0), split(field, low + 9, leaf(low), leaf(0))))
    }
  }

  trees
}

fn run_bands(edit rng: Rng) {
  bonus = split(0, 49, leaf(0), split(1, 49, leaf(0), leaf(10)))
  for (title, model, first, most, ending) in [
    ("22 fields of bands", Model.new(number_fields(22, 99), band_trees(22), 990), 7, 79, ""),
    ("40 fields of bands", Model.new(number_fields(40, 99), band_trees(40), 1800), 14, 39, ""),
    (
      "bands with codes",
      Model.new(number_fields(22, 99, -1), band_trees(22), 990),
      7,
      79,
      " or missing",
    ),
    (
      "bands with a bonus",
      Model.new(number_fields(22, 99), band_trees(22) + [bonus], 990),
      7,
      69,
      "",
    ),
  ] {
    reason = prompt_reason(title, model, List.filled(model.fields.size, 25))
    var sentence: Text = "no, because f{first} is at most {most}{ending}"
    for field in first + 1..model.fields.size {
      sentence.add(" and f{field} is at most 29{ending}")
    }

    check_sentence(reason, sentence)
    check_by_sampling(model, reason, edit rng)
  }
}

fn points(field: Int, band: Int) -> Int { (7 * field + 3 * band * band + field * band) % 11 * 10 }

fn run_stumps(edit rng: Rng) {
  var trees = List<Tree>()
  for field in 0..300 {
    trees.push(leaf(points(field, 0)))
    for band in 1..100 {
      rise = points(field, band) - points(field, band - 1)
      trees.push(split(field, 10 * band - 1, leaf(0), leaf(rise)))
    }
  }

  model = Model.new(number_fields(300, 999), trees, 14722)
  record = List.filled_by(300, field => (17 * field + 3) % 1000)
  reason = prompt_reason("300 fields of 100 stumps", model, record)
  check_outline(
    reason,
    251,
    "yes, because f5 is from 40 to 99 and f6 is from 80 to 129 and ",
    " and f297 is from 50 to 69 and f299 is from 60 to 89",
  )
  check_by_sampling(model, reason, edit rng)
}

// Draws a scorecard and writes it in three ways, which all have to give one sentence. Every other
// field has a code. A bonus is a tree that splits on two fields.
fn run_drawn(edit rng: Rng, field_count: Int, band_count: Int, bonus_count: Int) {
  var fields = number_fields(field_count, band_count - 1)
  var bands = List<Tree>(), stumps = List<Tree>(), chains = List<Tree>()
  for field in 0..field_count {
    if field % 2 == 0 { fields[field].missing = -1 }
    slope = rng.below(7) - 3
    earned = List.filled_by(band_count, band => slope * band + rng.below(50))

    // In all three, missing earns what the last band does.
    last = earned[band_count - 1]
    bands.push(split(field, band_count - 2, leaf(0), leaf(last)))
    stumps.push(leaf(last))
    var chain = leaf(last)
    for band in reverse 0..band_count - 1 {
      bands.push(split(field, band, split(field, band - 1, leaf(0), leaf(earned[band])), leaf(0)))
      stumps.push(split(field, band, leaf(earned[band] - earned[band + 1]), leaf(0)))
      chain = split(field, band, leaf(earned[band]), chain)
    }

    chains.push(chain)
  }

  bonuses = List.filled_by(bonus_count, _ => {
    both = split(rng.below(field_count), rng.below(band_count), leaf(0), leaf(rng.below(50)))
    split(rng.below(field_count), rng.below(band_count), leaf(0), both)
  })

  // The record has enough to spare that many of its fields are freed.
  record = random_record(edit rng, fields)
  score = Int(Model.new(fields, chains + bonuses, 0).score(record))
  threshold = score - field_count * band_count / 4
  var sentences = Set<Text>()
  for (form, trees) in [("bands", bands), ("stumps", stumps), ("chains", chains)] {
    model = Model.new(copy fields, trees + copy bonuses, threshold)
    title = "{field_count} fields of {band_count} {form}, and {bonus_count} bonuses"
    reason = prompt_reason(title, model, record)
    check_by_sampling(model, reason, edit rng)
    sentences.add("{reason}")
  }

  if sentences.size != 1 { panic("one scorecard gave {sentences.size} sentences") }
}
