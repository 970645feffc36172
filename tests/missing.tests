import reasons { Field, Missing, Model, ModelError, Range, RecordError, Tree, explain, leaf, split }

fn income() -> Field { Field { name: "income", low: 0, high: 99, missing: -1 } }

fn on_income(take tree: Tree) -> Model { Model.new([income()], [tree], 1) }

fn above_30(missing_goes_left: Bool) -> Tree { split(0, 30, leaf(0), leaf(1), missing_goes_left) }

test "missing goes right, whatever its code is, unless the cut says that it goes left" {
  code = each(Int.min_value(), -1, 100, Int.max_value())
  fields: List<Field> = [Field { ..income(), missing: code }]
  cut = each(Int.min_value(), 30, Int.max_value())
  expect Model.new(fields, [split(0, cut, leaf(0), leaf(1))], 1).score([code]) == 1
  left = split(0, cut, leaf(0), leaf(1), missing_goes_left: true)
  expect Model.new(fields, [left], 1).score([code]) == 0
}

test "saying that missing goes left is harmless on a field with no code" {
  model = Model.new([Field { ..income(), missing: none }], [above_30(true)], 1)
  expect "{explain(model, [20])}" == "no, because income is at most 30"
  expect "{explain(model, [50])}" == "yes, because income is at least 31"
}

test "a range takes in missing if that lets in no flip" {
  reason = explain(on_income(above_30(true)), [20])
  expect "{reason}" == "no, because income is at most 30 or missing"
  expect reason.matches([-1]) and reason.facts[0].allows(-1)
  expect reason.facts[0].missing == Missing { code: -1, against: none }
  expect reason.ranges == [Range { low: 0, high: 30, also: [-1] }]
  expect "{explain(on_income(above_30(false)), [50])}"
    == "yes, because income is at least 31 or missing"
}

test "a range that leaves out missing has an example for it" {
  reason = explain(on_income(above_30(true)), [50])
  expect "{reason}" == "yes, because income is at least 31"
  expect reason.facts[0].missing == Missing { code: -1, against: :flips([-1]) }
  expect "{explain(on_income(above_30(false)), [20])}" == "no, because income is at most 30"
}

test "a fact whose own value is missing isn't widened" {
  reason = explain(on_income(above_30(true)), [-1])
  expect "{reason}" == "no, because income is missing"
  expect reason.facts[0].is_missing() and reason.matches([-1]) and not reason.matches([20])
}

test "a code above the range isn't a high number" {
  model = Model.new([Field { ..income(), high: 50, missing: 999 }], [above_30(true)], 1)
  reason = explain(model, [40])
  expect "{reason}" == "yes, because income is at least 31"
  expect not reason.matches([51]) and not reason.matches([999])
}

test "a fact that allows every number says that it's not missing" {
  tree = split(0, 99, leaf(1), leaf(0))
  reason = explain(on_income(tree), [50])
  expect "{reason}" == "yes, because income is not missing"
  expect reason.facts[0].without == :flips([-1])

  one_number = Model.new([Field { ..income(), low: 50, high: 50 }], [tree], 1)
  expect "{explain(one_number, [50])}" == "yes, because income is not missing"
}

test "a field that's freed may be any number, or missing" {
  reason = explain(on_income(each(split(0, 30, leaf(1), leaf(1)), leaf(1))), [each(-1, 50)])
  expect "{reason}" == "yes, whatever the facts are"
  expect [-1, 0, 99].all(value => reason.matches([value]))
  expect not reason.matches([-2]) and not reason.matches([100])
}

test "a range and its code may fill Int" {
  (least, most) = (Int.min_value(), Int.max_value())
  field = each(
    Field { name: "x", low: least, high: most - 1, missing: most },
    Field { name: "x", low: least + 1, high: most, missing: least },
  )

  model = Model.new([field], [split(0, most, leaf(1), leaf(0))], 1)
  expect "{explain(model, [0])}" == "yes, because x is not missing"
  expect "{explain(model, [try field.missing])}" == "no, because x is missing"
}

// Treating "or missing" as a second copy of the branch would make 2^40 of them.
test "forty cuts in a row each take in missing" {
  fields = List.filled_by(40, at => Field { name: "f{at}", low: 0, high: 9, missing: -1 })
  var tree = leaf(1)
  for at in reverse 0..40 { tree = split(at, 4, leaf(0), tree) }
  clauses = fields.map(field => "{field.name} is at least 5 or missing")
  expect "{explain(Model.new(fields, [tree], 1), List.filled(40, 9))}"
    == "yes, because {clauses.join(" and ")}"
}

test "a code in its field's range is refused, after the older faults" {
  field = Field { ..income(), missing: each(0, 50, 99) }
  expect Model.new([field], [], 0) fails :code_in_range("income", _)
  expect Model.new([field, income()], [], 0) fails :repeated_name("income", 0, 1)
  expect "{ModelError.code_in_range("income", 0)}"
    == "income uses 0 for missing, which is in its range"
}

test "a bad value's refusal gives the code" {
  expect explain(on_income(leaf(0)), [each(-2, 100)]) fails :out_of_range(Field {
    name: "income",
    ..,
  })

  expect "{RecordError.out_of_range(income())}"
    == "income has to be from 0 to 99, or -1 for missing"
}
