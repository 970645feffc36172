// Models that mix several kinds of field and tree. Fields are f0, f1 and so on, and choices are c0,
// c1 and so on.

import reasons { Field, Model, Tree, among, explain, leaf, split }

fn numbers(at: Int, low: Int, high: Int) -> Field { Field { name: "f{at}", low, high } }

fn choices(at: Int, count: Int) -> Field {
  Field.with_choices("f{at}", List.filled_by(count, choice => "c{choice}"))
}

test "trees that cancel under a second field take one step" {
  var trees = List<Tree>()
  for field in 0..60 {
    trees.push(split(60, 1, split(field, 0, leaf(1), leaf(0)), leaf(0)))
    trees.push(split(60, 1, split(field, 0, leaf(0), leaf(1)), leaf(0)))
  }

  model = Model.new(List.filled_by(61, at => numbers(at, 0, 1)), trees, 61)
  limits: List<Size?> = [1, none]
  for max_steps in limits {
    expect "{explain(model, List.filled(61, 0), max_steps)}" == "no, whatever the facts are"
  }
}

test "three sets under a cut give a choice two points at most" {
  fields: List<Field> = [choices(0, 6), numbers(1, 0, 9)]
  trees = [[0, 1], [1, 2], [0, 2]].map(set => split(1, 4, among(0, set, leaf(1), leaf(0)), leaf(0)))
  expect "{explain(Model.new(fields, trees, 3), [5, 0])}" == "no, whatever the facts are"

  model = Model.new(fields, trees, 2)
  expect "{explain(model, [5, 0])}" == "no, because f0 is c3, c4 or c5"
  expect "{explain(model, [1, 0])}" == "yes, because f0 is c0, c1 or c2 and f1 is at most 4"
}

test "trees on one field and on two add up at the ends of Int" {
  (least, most) = (Int.min_value(), Int.max_value())
  on_one = split(0, least, leaf(most), leaf(least))
  on_two = split(0, most - 1, leaf(0), split(1, 4, leaf(most), leaf(0)))
  fields: List<Field> = [numbers(0, least, most), numbers(1, 0, 9)]
  model = Model.new(fields, [on_one, on_one, on_two, on_two], -2)
  expect "{explain(model, [most, 0])}"
    == "yes, because f0 is 9223372036854775807 and f1 is at most 4"
  expect "{explain(model, [least, 9])}" == "yes, because f0 is -9223372036854775808"
  expect "{explain(model, [0, 0])}"
    == "no, because f0 is from -9223372036854775807 to 9223372036854775806"
}

test "in a chain of sets that overlap, the first set that has a choice decides it" {
  ending = among(0, [2, 3], leaf(1), among(0, [3, 4], leaf(0), leaf(1)))
  chain = among(0, [0, 1], leaf(1), among(0, [1, 2], leaf(0), among(1, [0], leaf(0), ending)))
  model = Model.new([choices(0, 6), choices(1, 2)], [chain], 1)
  expect "{explain(model, [1, 0])}" == "yes, because f0 is c0 or c1"
  expect "{explain(model, [2, 1])}" == "no, because f0 is c2 or c4"
  expect "{explain(model, [3, 1])}" == "yes, because f0 is anything but c2 or c4 and f1 is c1"
}

test "one model has an unused field, choices, a code, a unit, and trees on one field and on two" {
  fields: List<Field> = [
    numbers(0, 0, 9),
    choices(1, 4),
    Field { ..numbers(2, 0, 99), missing: -1, unit: 10 },
    numbers(3, 0, 9),
  ]

  trees: List<Tree> = [
    among(1, [0, 1], leaf(2), leaf(0)),
    split(2, 34, leaf(0), leaf(3), missing_goes_left: true),
    split(2, 77, leaf(0), leaf(-3), missing_goes_left: true),
    among(1, [1, 2], split(3, 4, leaf(0), leaf(2)), leaf(0)),
  ]

  model = Model.new(fields, trees, 5)
  expect "{explain(model, [7, 2, 50, 8])}"
    == "yes, because f1 is anything but c3 and f2 is from 40 to 70 and f3 is at least 5"
  expect "{explain(model, [7, 2, 20, 8])}" == "no, because f2 is at most 30 or missing"
  expect "{explain(model, [7, 1, -1, 8])}" == "no, because f2 is missing"
}

// The search weighs up to 64 choices in one way, and more in another.
test "64 choices and 65 get the same sentences" {
  trees: List<Tree> = [
    among(0, [1, 62, 63], split(1, 4, leaf(0), leaf(1)), leaf(1)),
    among(0, [0, 63], split(1, 6, leaf(1), leaf(0)), leaf(1)),
    among(0, [2], leaf(-1), leaf(0)),
  ]

  model = Model.new([choices(0, each(64, 65)), numbers(1, 0, 9)], trees, 2)
  expect "{explain(model, [5, 0])}" == "yes, because f0 is anything but c0, c1, c2, c62 or c63"
  expect "{explain(model, [63, 5])}" == "yes, because f0 is anything but c2 and f1 is from 5 to 6"
}
