import reasons { Field, Model, Tree, among, leaf, split }

fn income(unit: Int = 1000) -> Field { Field { name: "income", low: 0, high: 500_000, unit } }

// Says yes above the cut.
fn above(cut: Int) -> Tree { split(0, cut, leaf(0), leaf(1)) }

fn refusal(take fields: List<Field>, take trees: List<Tree>) -> Text {
  _ = Model.new(fields, trees, 1) catch error { return "{error}" }
  "accepted"
}

test "the first unit that's below 1 is refused, even if no tree uses its field" {
  expect refusal([income(0)], []) == "income has a unit of 0, which is less than 1"
  expect refusal([income(-5)], []) == "income has a unit of -5, which is less than 1"
  expect refusal([income(each(1, 1000, Int.max_value()))], []) == "accepted"

  fields: List<Field> = [
    income(),
    Field { ..income(0), name: "debt" },
    Field { ..income(-1), name: "age" },
  ]
  expect Model.new(fields, [above(4)], 1) fails :unit_below_one("debt", 0)
}

test "any other fault is reported before a unit" {
  (bad, debt) = (income(0), Field { ..income(), name: "debt" })
  expect refusal([bad], [split(1, 4, leaf(0), leaf(1))])
    == "tree 0 splits on field 1, which doesn't exist"
  expect Model.new([bad, Field { ..debt, high: -1 }], [], 1) fails :empty_range(_)
  expect Model.new([bad, income()], [], 1) fails :repeated_name(_, _, _)
  expect Model.new([bad, Field.with_choices("job", [])], [], 1) fails :no_choices(_)
  expect Model.new([bad, Field.with_choices("job", ["a", "a"])], [], 1) fails :repeated_choice(_, _)
  expect Model.new([bad, Field { ..debt, missing: 0 }], [], 1) fails :code_in_range(_, _)

  listing = among(1, [7], leaf(0), leaf(1))
  expect Model.new([bad, debt], [listing], 1) fails :wrong_kind(_, _)
  expect Model.new([bad, Field.with_choices("job", ["a"])], [listing], 1) fails :unknown_choice(
    _, _, _,
  )
}
