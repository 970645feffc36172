import reasons { Field, Model, ModelError, RecordError, leaf, split }

fn digit(name: Str) -> Field { Field { name, low: 0, high: 9 } }

fn two_trees() -> Model {
  first = split(0, 4, leaf(-2), split(1, 6, leaf(1), leaf(5)))
  Model.new([digit("x"), digit("y")], [first, split(1, 2, leaf(0), leaf(2))], 3)
}

test "scores are added, and a value on a cut goes left" {
  model = two_trees()
  expect model.score([4, 2]) == -2
  expect model.score([5, 6]) == 3
  expect model.score([5, 7]) == 7
}

test "a score that equals the threshold is a yes" {
  expect two_trees().verdict([5, 6]) == :yes
  expect two_trees().verdict([5, 2]) == :no
}

test "with no trees, the score is 0" {
  expect Model.new([], [], 0).verdict([]) == :yes
  expect Model.new([], [], 1).verdict([]) == :no
}

test "a total may be too large for an Int" {
  most = Int.max_value()
  expect Model.new([], [leaf(most), leaf(most)], 0).score([]) == i128(most) * 2
}

test "a field with no values is refused" {
  field = Field { name: "age", low: 1, high: 0 }
  expect Model.new([field], [], 0) fails :empty_range(Field { name: "age", .. })
}

test "a split on an unknown field is refused, however deep it is" {
  expect Model.new([digit("x")], [split(-1, 0, leaf(0), leaf(1))], 0) fails :unknown_field(0, -1)
  deep = split(0, 4, leaf(0), split(1, 0, leaf(0), leaf(1)))
  expect Model.new([digit("x")], [leaf(0), deep], 0) fails :unknown_field(1, 1)
}

test "the first field that repeats a name is refused, even if no tree uses it" {
  fields = ["income", "debt", "debt", "income"].map(name => digit(name))
  expect Model.new(fields, [], 0) fails :repeated_name("debt", 1, 2)
  expect Model.new(
    [digit("income"), digit("income")],
    [split(1, 4, leaf(0), leaf(1))],
    1,
  ) fails :repeated_name("income", 0, 1)
}

test "names are compared exactly" {
  expect Model.new(["income", "Debt", "debt"].map(name => digit(name)), [], 0).fields.size == 3

  // The last two are the same letter, with its accent built in and apart.
  alike = ["debt", "debt ", "", " ", "\u{e9}", "e\u{301}"].map(name => digit(name))
  expect Model.new(alike, [], 0).fields == alike
  expect Model.new(alike + [digit("")], [], 0) fails :repeated_name("", 2, 6)
}

test "any other fault is reported before a repeated name" {
  (income, empty) = (digit("income"), Field { name: "income", low: 1, high: 0 })
  expect Model.new([income, empty], [], 1) fails :empty_range(Field { low: 1, high: 0, .. })
  expect Model.new([income, income, empty], [], 1) fails :empty_range(Field { low: 1, high: 0, .. })
  expect Model.new([income, income], [split(2, 4, leaf(0), leaf(1))], 1) fails :unknown_field(0, 2)
}

test "an empty range is reported before an unknown field" {
  empty = Field { name: "age", low: 1, high: 0 }
  expect Model.new([empty], [split(1, 4, leaf(0), leaf(1))], 1) fails :empty_range(_)
}

test "a record has to fit the fields" {
  expect two_trees().verdict([1]) fails :wrong_size(2, 1)
  expect two_trees().verdict([1, 2, 3]) fails :wrong_size(2, 3)
  expect two_trees().verdict([0, each(-1, 10)]) fails :out_of_range(Field { name: "y", .. })
}

test "a refusal says what's wrong" {
  expect "{ModelError.empty_range(Field { name: "age", low: 1, high: 0 })}"
    == "age has no values from 1 to 0"
  expect "{ModelError.unknown_field(2, 7)}" == "tree 2 splits on field 7, which doesn't exist"
  expect "{ModelError.repeated_name("debt", 1, 2)}" == "fields 1 and 2 are both named debt"
  expect "{RecordError.wrong_size(2, 3)}" == "the record's size is 3, and should be 2"
  expect "{RecordError.out_of_range(digit("y"))}" == "y has to be from 0 to 9"
}
