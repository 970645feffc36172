import reasons { Field, Model, Tree, among, explain, leaf, split }
import /test/checking { refusal }

fn income(unit: Int = 1000) -> Field { Field { name: "income", low: 0, high: 500_000, unit } }

// Says yes above the cut.
fn above(cut: Int) -> Tree { split(0, cut, leaf(0), leaf(1)) }

// Says yes above the first cut, and up to the second.
fn band(first: Int, second: Int) -> Tree {
  split(0, first, leaf(0), split(0, second, leaf(1), leaf(0)))
}

fn sentence(take field: Field, take tree: Tree, value: Int, max_steps: Size? = none) -> Text {
  "{explain(Model.new([field], [tree], 1), [value], max_steps)}"
}

test "only the words are rounded" {
  reason = explain(Model.new([income()], [above(30_000)], 1), [62_000])
  expect "{reason}" == "yes, because income is at least 31000"
  expect (reason.facts[0].low, reason.facts[0].high) == (30_001, 500_000)
  expect reason.facts[0].below == :flips([30_000]) and reason.matches([30_001])
  expect sentence(income(), above(30_000), 20_000) == "no, because income is at most 30000"
}

test "a unit of 1, or none, rounds nothing" {
  field = each(income(1), Field { name: "income", low: 0, high: 500_000 })
  expect sentence(field, above(30_000), 62_000) == "yes, because income is at least 30001"
}

test "a low end is rounded up, and a high end down" {
  tree = band(30_000, 72_753)
  expect sentence(income(), tree, 50_000) == "yes, because income is from 31000 to 72000"
  expect sentence(income(), tree, 90_000) == "no, because income is at least 73000"
}

test "ends that meet are one number, even if one is the field's own" {
  expect sentence(income(), band(30_000, 31_500), 31_000) == "yes, because income is 31000"
  expect sentence(income(), above(999), 0) == "no, because income is 0"
  expect sentence(income(), above(499_000), 500_000) == "yes, because income is 500000"
}

test "a range with no multiple in it isn't rounded" {
  expect sentence(income(), band(30_000, 30_800), 30_400)
    == "yes, because income is from 30001 to 30800"
}

test "an end isn't rounded past the record's own value, and the other end still is" {
  tree = band(30_000, 72_753)
  expect sentence(income(), above(30_000), 30_500) == "yes, because income is at least 30001"
  expect sentence(income(), above(72_753), 72_500) == "no, because income is at most 72753"
  expect sentence(income(), tree, each(30_001, 30_999))
    == "yes, because income is from 30001 to 72000"
  expect sentence(income(), tree, each(31_000, 72_000))
    == "yes, because income is from 31000 to 72000"
  expect sentence(income(), tree, each(72_001, 72_753))
    == "yes, because income is from 31000 to 72753"
  expect sentence(income(), band(30_000, 31_500), 31_200)
    == "yes, because income is from 31000 to 31500"
}

fn balance() -> Field { Field { name: "balance", low: -9999, high: 9999, unit: 500 } }

test "multiples count from 0, in both directions" {
  tree = band(-1201, -301)
  expect sentence(balance(), tree, -700) == "yes, because balance is from -1000 to -500"
  expect sentence(balance(), tree, -4000) == "no, because balance is at most -1500"
  expect sentence(balance(), tree, 2000) == "no, because balance is at least 0"
}

test "a field's own end isn't rounded, in a sentence or in a refusal" {
  expect sentence(balance(), above(-9400), -9500) == "no, because balance is at most -9500"
  expect sentence(balance(), above(9400), 9500) == "yes, because balance is at least 9500"

  words = sentence(balance(), band(-1201, -301), 10_000) catch error { "{error}" }
  expect words == "balance has to be from -9999 to 9999"
}

test "the words for missing, and the notes, stay as they are" {
  field = Field { ..income(), missing: -1 }
  tree = split(0, 72_753, leaf(0), leaf(1), missing_goes_left: true)
  expect sentence(field, tree, 20_345) == "no, because income is at most 72000 or missing"
  expect sentence(field, tree, -1) == "no, because income is missing"
  expect sentence(field, tree, 20_345, max_steps: 0)
    == "no, because income is 20345 (which may not be needed)"
  expect sentence(field, split(0, 500_000, leaf(1), leaf(0)), 20_345)
    == "yes, because income is not missing"
}

test "each fact has its own field's unit, alone or in a sentence" {
  fields: List<Field> = [Field { name: "age", low: 18, high: 100 }, income()]
  model = Model.new(fields, [above(25), split(1, 30_000, leaf(0), leaf(1))], 2)
  reason = explain(model, [41, 62_000])
  expect "{reason}" == "yes, because age is at least 26 and income is at least 31000"
  expect "{reason.facts[1]}" == "income is at least 31000"
}

test "ends and units may be at the ends of Int" {
  (least, most) = (Int.min_value(), Int.max_value())
  field = Field { name: "x", low: least, high: most, unit: 1000 }
  expect sentence(field, above(9_223_372_036_854_775_000), most)
    == "yes, because x is at least 9223372036854775001"
  expect sentence(field, above(-9_223_372_036_854_775_001), least)
    == "no, because x is at most -9223372036854775001"

  widest = Field { ..field, unit: most }
  expect sentence(widest, above(0), most) == "yes, because x is {most}"
  expect sentence(widest, above(-1), least) == "no, because x is at most {-most}"
  expect sentence(widest, band(least, most - 1), 0) == "yes, because x is from {-most} to 0"
}

test "the first unit that's below 1 is refused, even if no tree uses its field" {
  expect refusal([income(0)], []) == "income has a unit of 0, which is less than 1"
  expect refusal([income(-5)], []) == "income has a unit of -5, which is less than 1"
  expect refusal([income(each(1, 1000, Int.max_value()))], []) == "accepted"

  fields: List<Field> = [
    income(),
    Field { ..income(0), name: "debt" },
    Field { ..income(-1), name: "age" },
  ]
  expect Model.new(fields, [above(4)], 1) fails :unit_below_one("debt", 0)
}

test "any other fault is reported before a unit" {
  (bad, debt) = (income(0), Field { ..income(), name: "debt" })
  expect refusal([bad], [split(1, 4, leaf(0), leaf(1))])
    == "tree 0 splits on field 1, which doesn't exist"
  expect Model.new([bad, Field { ..debt, high: -1 }], [], 1) fails :empty_range(_)
  expect Model.new([bad, income()], [], 1) fails :repeated_name(_, _, _)
  expect Model.new([bad, Field.with_choices("job", [])], [], 1) fails :no_choices(_)
  expect Model.new([bad, Field.with_choices("job", ["a", "a"])], [], 1) fails :repeated_choice(_, _)
  expect Model.new([bad, Field { ..debt, missing: 0 }], [], 1) fails :code_in_range(_, _)

  listing = among(1, [7], leaf(0), leaf(1))
  expect Model.new([bad, debt], [listing], 1) fails :wrong_kind(_, _)
  expect Model.new([bad, Field.with_choices("job", ["a"])], [listing], 1) fails :unknown_choice(
    _, _, _,
  )
}
