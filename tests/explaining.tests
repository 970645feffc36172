import reasons { Field, Model, Tree, explain, leaf, split }
import /test/shapes { seesaw, with_idle_cut }

fn digits(take trees: List<Tree>, threshold: Int) -> Model {
  Model.new(["x", "y", "z"].map(name => Field { name, low: 0, high: 9 }), trees, threshold)
}

// Each field above 4 scores a point, and two points make a yes.
fn majority() -> Model {
  digits(List.filled_by(3, field => split(field, 4, leaf(0), leaf(1))), 2)
}

test "two of three votes are enough, and each of the two is needed" {
  reason = explain(majority(), [7, 8, 9])
  expect reason.verdict == :yes
  expect reason.facts.map(fact => fact.name) == ["y", "z"]
  expect reason.facts[0].without == :flips([4, 4, 9])
  expect reason.facts[1].without == :flips([4, 8, 4])
}

test "a no is explained as a yes is" {
  reason = explain(majority(), [1, 8, 2])
  expect reason.verdict == :no
  expect reason.facts.map(fact => fact.name) == ["x", "z"]
}

test "a verdict that nothing can change needs no facts" {
  model = digits([split(0, 4, leaf(0), leaf(5)), split(0, 4, leaf(5), leaf(0))], 5)
  expect explain(model, [1, 2, 3]).facts.is_empty()
  expect explain(Model.new([], [], 0), []).facts.is_empty()
}

test "an impossible record isn't explained" {
  expect explain(majority(), []) fails :wrong_size(3, 0)
  expect explain(majority(), [1, 10, 1]) fails :out_of_range(Field { name: "y", .. })
}

test "a fact is widened until the verdict could flip, and no further" {
  band = split(0, 2, leaf(0), split(0, 6, leaf(1), split(0, 7, leaf(0), leaf(1))))
  fact = explain(digits([band], 1), [4, 0, 0]).facts[0]
  expect (fact.low, fact.high) == (3, 6)
  expect fact.below == :flips([2, 0, 0]) and fact.above == :flips([7, 0, 0])
}

test "two facts can't both spend the same spare point" {
  model = digits(
    List.filled_by(2, field => split(field, 2, leaf(-9), split(field, 5, leaf(1), leaf(2)))),
    3,
  )
  expect explain(model, [8, 8, 8]).facts.map(fact => (fact.low, fact.high)) == [(3, 9), (6, 9)]
}

test "values, cuts, scores and thresholds may be at the ends of Int" {
  (least, most) = (Int.min_value(), Int.max_value())
  cut = each(least, -1, most - 1)
  tree = split(0, cut, leaf(least), split(0, most, leaf(most), leaf(least)))
  field = Field { name: "any", low: least, high: most }
  threshold = each(least, 0, most)
  on_a_card = Model.new([field], [tree, tree], threshold)
  spare = Field { name: "spare", low: 0, high: 1 }
  searched = Model.new([field, spare], List.filled(2, with_idle_cut(tree, 1)), threshold)
  for (value, range) in [(least, (least, cut)), (most, (cut + 1, most))] {
    expect explain(on_a_card, [value]).facts.map(fact => (fact.low, fact.high)) == [range]
    expect explain(searched, [value, 0]).facts.map(fact => (fact.low, fact.high)) == [range]
  }
}

test "a reason matches only possible records that have its facts" {
  reason = explain(majority(), [7, 8, 9])
  expect reason.matches([0, 5, 5])
  expect not reason.matches([9, 4, 9])
  expect not reason.matches([10, 5, 5]) and not reason.matches([0, 5])
}

test "a reason reads as a sentence" {
  expect "{explain(majority(), [7, 8, 9])}" == "yes, because y is at least 5 and z is at least 5"
  expect "{explain(majority(), [1, 8, 2])}" == "no, because x is at most 4 and z is at most 4"
  expect "{explain(digits([], 1), [0, 0, 0])}" == "no, whatever the facts are"

  bands = digits([split(0, 2, leaf(0), split(0, 6, leaf(1), split(0, 7, leaf(0), leaf(1))))], 1)
  expect "{explain(bands, [4, 0, 0])}" == "yes, because x is from 3 to 6"
  expect "{explain(bands, [7, 0, 0])}" == "no, because x is 7"
}

test "a fact that the search gives up on is kept, and isn't called necessary" {
  reason = explain(majority(), [7, 8, 9], max_steps: 0)
  expect reason.facts.size == 3 and reason.facts.all(fact => fact.without is :undecided)
  expect "{reason.facts[0]}" == "x is 7 (which may not be needed)"
}

fn years_and_cards(take trees: List<Tree>) -> Model {
  Model.new(["years", "cards"].map(name => Field { name, low: 0, high: 9 }), trees, 1)
}

fn stump(field: Int, cut: Int, left: Int, right: Int) -> Tree {
  split(field, cut, leaf(left), leaf(right))
}

test "a sentence marks a low end that the search gave up on" {
  searched = with_idle_cut(stump(1, 3, 0, 0), 0)
  model = years_and_cards([searched, split(0, 4, stump(1, 3, 1, 0), leaf(1))])
  expect "{explain(model, [7, 4], max_steps: 1)}"
    == "yes, because years is at least 6 (the range may reach lower)"
  expect "{explain(model, [7, 4])}" == "yes, because years is at least 5"
}

test "a sentence marks a high end that the search gave up on" {
  trees = [stump(0, 7, -1, 0), split(0, 1, leaf(-1), stump(0, 8, 2, 0))]
  model = years_and_cards(trees.map(tree => with_idle_cut(tree, 1)))
  expect "{explain(model, [6, 0], max_steps: 1)}"
    == "yes, because years is from 2 to 7 (the range may reach higher)"
  expect "{explain(model, [6, 0])}" == "yes, because years is from 2 to 8"
}

test "a sentence marks both ends if the search gave up on both" {
  model = years_and_cards([stump(1, 2, 2, 0), split(1, 0, stump(0, 1, -1, -1), stump(0, 8, 2, 0))])
  expect "{explain(model, [4, 4], max_steps: 1)}"
    == "yes, because years is from 2 to 6 (the range may reach lower or higher)"
  expect "{explain(model, [4, 4])}" == "yes, because years is at most 8"
}

test "each fact in a sentence has its own note" {
  model = years_and_cards([split(1, 7, stump(0, 5, 2, 0), stump(0, 7, 2, 2)), stump(0, 7, -1, 0)])
  expect "{explain(model, [6, 5], max_steps: 1)}"
    == "no, because years is at least 6 (which may not be needed)"
      + " and cards is at most 7 (the range may reach higher)"
}

test "a fact that may not be needed has no note on its ends" {
  reason = explain(years_and_cards([stump(0, 4, 0, 1)]), [7, 0], max_steps: 0)
  expect reason.facts[0].below == :undecided and reason.facts[0].above == :undecided
  expect "{reason}" == "yes, because years is 7 (which may not be needed)"
}

test "trees with the widest scores cancel exactly" {
  model = digits(seesaw(0, 1, cut: 4, low: Int.min_value(), high: Int.max_value()), each(-1, 0))
  expect explain(model, [1, 1, 1]).facts.is_empty()
}

test "a range that's too hard to check whole is widened part of the way" {
  fact = explain(digits(seesaw(0, 1, cut: 4), 1), [1, 1, 1], max_steps: 1).facts[0]
  expect (fact.name, fact.low, fact.high) == ("y", 0, 3)
  expect fact.below is none and fact.above == :undecided
}

test "an undecided fact is dropped if widening covers its whole field" {
  expect explain(digits(seesaw(0, 1, cut: 4), 1), [1, 4, 1], max_steps: 1).facts.is_empty()
}

test "a search that gives up doesn't cost a later fact its examples" {
  model = digits(seesaw(0, 1, cut: 4) + [split(2, 4, leaf(-9), leaf(0))], 1)
  facts = explain(model, [1, 1, 7], max_steps: 2).facts
  expect facts.map(fact => fact.name) == ["y", "z"] and facts[0].without == :undecided
  expect facts[1].without is :flips([_, 1, 4]) and facts[1].below is some(:flips([_, _, 4]))
}

test "an end is decided if a flip turns up after a search of more values gave up" {
  // These two only clash where y is above 6, and any y above 2 flips the verdict.
  rising = split(1, 6, leaf(1), split(0, 4, leaf(0), leaf(2)))
  falling = split(1, 6, leaf(1), split(0, 4, leaf(2), leaf(0)))
  model = digits([rising, falling, split(1, 2, leaf(0), leaf(-1))], 2)
  fact = explain(model, [1, 1, 1], max_steps: 1).facts[0]
  expect (fact.name, fact.low, fact.high) == ("y", 0, 2)
  expect fact.above == :flips([1, 3, 1])
}

// Every record gets a yes, which is plain to see while the last field is 0. Otherwise a search
// splits on all the other fields but one, on every branch, and so takes 4^count - 1 steps.
fn seesaws(count: Int) -> Model {
  var trees: List<Tree> = [split(2 * count, 0, leaf(count), leaf(0))]
  for x in 0..2 * count by 2 { trees.append(seesaw(x, x + 1, cut: 0)) }

  bits = List.filled_by(2 * count + 1, at => Field { name: "bit {at}", low: 0, high: 1 })
  Model.new(bits, trees, count)
}

test "a search takes all of max_steps, and not one more" {
  count = each(1, 2, 3, 5, 7)
  (model, record) = (seesaws(count), List.filled(2 * count + 1, 0))
  steps = (1 << (2 * count)) - 1
  expect explain(model, record).facts.is_empty()
  expect explain(model, record, max_steps: steps).facts.is_empty()

  facts = explain(model, record, max_steps: steps - 1).facts
  expect facts.map(fact => fact.field) == [2 * count]
  expect facts[0].without == :undecided and facts[0].above == :undecided
}

test "max_steps ends a search that would take years" {
  reason = explain(seesaws(50), List.filled(101, 0), max_steps: each(6, 500))
  expect "{reason}" == "yes, because bit 100 is 0 (which may not be needed)"
}

// Scores 1 for the ids that are these multiples of a million, and 0 for all the others.
fn blocklist(first: Int, last: Int) -> Tree {
  middle = first + (last - first) / 2
  id = middle * 1_000_000
  if first == last {
    return split(0, id - 1, leaf(0), split(0, id, leaf(1), leaf(0)))
  }

  split(0, id + 500_000, blocklist(first, middle), blocklist(middle + 1, last))
}

test "a range is widened toward a long list of flips without a search for each" {
  ids: List<Field> = [Field { name: "id", low: 0, high: 1 << 60 }]
  model = Model.new(ids, [blocklist(1, 10_000)], 1)
  limits: List<Size?> = [none, 1]
  for max_steps in limits {
    expect "{explain(model, [1 << 59], max_steps)}" == "no, because id is at least 10000000001"
  }
}

test "a range between two of many flips reaches both of them" {
  ids: List<Field> = [Field { name: "id", low: Int.min_value(), high: Int.max_value() }]
  model = Model.new(ids, [blocklist(-50, 50)], 1)
  previous = each(-50..50) * 1_000_000
  next = previous + 1_000_000
  fact = explain(model, [each(previous + 1, previous + 123_456, next - 1)]).facts[0]
  expect (fact.low, fact.high) == (previous + 1, next - 1)
  expect fact.below == :flips([previous]) and fact.above == :flips([next])
}

test "fields that no tree asks about don't each cost a search" {
  words = List.filled_by(200_000, at => Field { name: "word {at}", low: 0, high: 1 })
  model = Model.new(words, [split(123_456, 0, leaf(0), leaf(1))], 1)
  limits: List<Size?> = [none, 1]
  for max_steps in limits {
    reason = explain(model, List.filled(words.size, 1), max_steps)
    expect "{reason}" == "yes, because word 123456 is 1"
  }
}

test "a field that no tree asks about is freed even with no steps" {
  reason = explain(digits([split(1, 4, leaf(0), leaf(1))], 1), [7, 8, 9], max_steps: 0)
  expect "{reason}" == "yes, because y is 8 (which may not be needed)"
}
