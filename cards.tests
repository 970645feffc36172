import random
import ./reasons { Model, leaf, split }
import ./trees { only_field }
import ./worlds { every_value, plain_score, random_domain, random_record, small_scorecard }

fn domain_values(domain: Domain) -> List<Int> {
  numbers = List.filled_by(max(domain.high - domain.low + 1, 0), at => domain.low + at)
  numbers + copy domain.labels.list()
}

test "a card and its peak agree with scoring every value" (seed: u64, aim: Aim) {
  var rng = random.new(seed)
  scorecard = small_scorecard(edit rng, has_labels: each(false, true))
  field = scorecard.fields[0]
  model = Model.new(scorecard.fields, scorecard.trees.filter(tree => only_field(tree) == 0), 0)
  var trees = List<read Tree>(), gains = Map<Int, i128>()
  for tree in model.trees { trees.push(tree) }
  card = Card.new(trees, aim)

  var record = random_record(edit rng, model)
  for value in every_value(field) {
    record[0] = value
    gains[value] = aim.gain(plain_score(model, record))
    expect card.gain(field.value_of(value)) == gains[value]
  }

  domain = random_domain(edit rng, field)
  peak = card.peak(domain, near: rng.below(5) - 2)
  expect peak.gain == domain_values(domain).map(value => gains[value]).max()
  expect domain_values(peak.place)
    .all(value => domain_values(domain).has(value) and gains[value] == peak.gain)
}

test "a card's cuts and scores may be at the ends of Int" {
  (least, most) = (Int.min_value(), Int.max_value())
  tree =
    split(0, least, leaf(most), split(0, most - 1, leaf(0), split(0, most, leaf(least), leaf(1))))
  var trees = List<read Tree>()
  for _ in 0..3 { trees.push(tree) }
  card = Card.new(trees, :lower)
  expect [least, least + 1, most - 1, most].map(number => card.gain(:number(number)))
    == [-3 * i128(most), 0, 0, -3 * i128(least)]
}
