import reasons { Evidence, Field, Model, ModelError, Range, Tree, among, explain, leaf, split }
import /test/checking { refusal }
import /test/shapes { seesaw, with_idle_cut }

fn purpose() -> Field {
  Field.with_choices("purpose", ["car", "home", "travel", "study", "boat", "other"])
}

fn income() -> Field { Field { name: "income", low: 0, high: 99, missing: -1 } }

// These purposes get a no, and the rest a yes.
fn refusing(choices: [Int]) -> Model { Model.new([purpose()], [listing(0, choices)], 1) }

fn listing(field: Int, choices: [Int]) -> Tree { among(field, choices, leaf(0), leaf(1)) }

fn cutting(field: Int) -> Tree { split(field, 2, leaf(0), leaf(1)) }

test "a fact takes in every choice that lets in no flip, and has an example for each of the rest" {
  reason = explain(refusing([0, 2, 4]), [2])
  expect "{reason}" == "no, because purpose is car, travel or boat"
  against: List<Evidence?> = [none, :flips([1]), none, :flips([3]), none, :flips([5])]
  expect reason.facts[0].choices.map(choice => choice.against) == against
  expect reason.matches([4]) and not reason.matches([3])
  expect reason.ranges == [Range { low: 2, high: 2, also: [0, 4] }]
}

test "the choices that are left out are listed if they're fewer" {
  expect "{explain(refusing([1, 4]), [0])}" == "yes, because purpose is anything but home or boat"
  expect "{explain(refusing([1, 4]), [4])}" == "no, because purpose is home or boat"
  expect "{explain(refusing([4]), [0])}" == "yes, because purpose is anything but boat"
  expect "{explain(refusing([4]), [4])}" == "no, because purpose is boat"
}

test "a choice that the search gives up on is left out" {
  expect "{explain(refusing([1, 4]), [0], max_steps: 0)}"
    == "yes, because purpose is car (which may not be needed)"
}

test "a set may be empty, full, out of order or have repeats" {
  expect "{explain(refusing([]), [3])}" == "yes, whatever the facts are"
  expect "{explain(refusing([0, 1, 2, 3, 4, 5]), [3])}" == "no, whatever the facts are"
  expect "{explain(refusing([4, 1, 4, 4]), [4])}" == "no, because purpose is home or boat"
}

test "any text is a name, and is printed as given" {
  field = Field.with_choices("a is 1 and b", ["", "x or y", "missing", "X or y", " ", "z"])
  expect "{explain(Model.new([field], [listing(0, [0, 1, 2])], 1), [1])}"
    == "no, because a is 1 and b is , x or y or missing"
}

fn loan_trees(purpose_at: Int, income_at: Int) -> List<Tree> {
  [
    among(purpose_at, [1, 3], leaf(2), among(purpose_at, [0, 5], leaf(1), leaf(-5))),
    split(income_at, 30, leaf(-5), split(income_at, 60, leaf(0), leaf(1)), missing_goes_left: true),
  ]
}

test "choices and ranges are widened in the fields' order" {
  expect "{explain(Model.new([purpose(), income()], loan_trees(0, 1), 2), [1, 70])}"
    == "yes, because purpose is anything but travel or boat and income is at least 61"
  expect "{explain(Model.new([income(), purpose()], loan_trees(1, 0), 2), [70, 1])}"
    == "yes, because income is at least 31 and purpose is home or study"
}

test "where missing goes may depend on a choice" {
  right = split(1, 30, leaf(0), leaf(1))
  left = split(1, 30, leaf(0), leaf(1), missing_goes_left: true)
  model = Model.new([purpose(), income()], [among(0, [1, 3], right, left)], 1)
  expect "{explain(model, [1, -1])}"
    == "yes, because purpose is home or study and income is missing"

  reason = explain(model, [1, 50])
  expect "{reason}" == "yes, because income is at least 31"
  expect reason.facts[0].missing?.against is some(:flips([0 | 2 | 4 | 5, -1]))
}

test "sets that overlap in pairs may have no choice in common" {
  trees = [[0, 1], [1, 2], [0, 2]].map(pair => among(0, pair, leaf(1), leaf(0)))
  expect "{explain(Model.new([purpose()], trees, 3), [5])}" == "no, whatever the facts are"

  searched = Model.new([purpose(), income()], trees.map(tree => with_idle_cut(tree, 1)), 3)
  expect "{explain(searched, [5, 0])}" == "no, whatever the facts are"
}

test "a field may have thousands of choices" {
  branch = Field.with_choices("branch", List.filled_by(5000, at => "b{at}"))
  model = Model.new([branch], [listing(0, [17, 4999])], 1)
  expect "{explain(model, [0])}" == "yes, because branch is anything but b17 or b4999"
  expect "{explain(model, [17])}" == "no, because branch is b17 or b4999"
}

test "a split has to suit its field" {
  fields: List<Field> = [purpose(), income()]
  expect refusal(fields, [leaf(0), cutting(0)]) == "tree 1 has the wrong kind of split for purpose"
  expect refusal(fields, [listing(1, [0])]) == "tree 0 has the wrong kind of split for income"
  expect refusal(fields, [listing(1, [])]) == "tree 0 has the wrong kind of split for income"
  expect refusal(fields, [listing(0, [1, 6])])
    == "tree 0 splits purpose on choice 6, which doesn't exist"
  expect Model.new(fields, [listing(0, [-1])], 1) fails :unknown_choice(0, "purpose", -1)
}

test "choices' names are compared exactly, within a field" {
  twice = Field.with_choices("purpose", ["car", "home", "car"])
  expect refusal([twice], []) == "purpose has two choices named car"
  expect refusal([twice, income()], [listing(2, [0])])
    == "tree 0 splits on field 2, which doesn't exist"
  alike = Field.with_choices("car", ["car", "Car", "car "])
  expect refusal([purpose(), alike], []) == "accepted"
}

test "faults are reported by kind, and then the first of that kind" {
  var fields: List<Field> = [
    purpose(),
    income(),
    Field { ..income(), name: "age", missing: 0 },
    Field { ..income(), name: "debt", missing: 1 },
    Field.with_choices("town", ["a", "b", "b", "a"]),
    Field.with_choices("street", ["c", "c"]),
    Field.with_choices("job", []),
    Field.with_choices("title", []),
    income(),
    Field { name: "height", low: 1, high: 0 },
  ]

  var trees: List<Tree> = [
    among(0, [1], listing(0, [2, 9, 7]), listing(0, [6])),
    listing(0, [8]),
    among(0, [1], listing(1, [0]), cutting(0)),
    cutting(0),
  ]

  for (field_count, words) in [
    (10, "height has no values from 1 to 0"),
    (9, "fields 1 and 8 are both named income"),
    (8, "job has no choices"),
    (6, "town has two choices named b"),
    (4, "age uses 0 for missing, which is in its range"),
    (2, "tree 2 has the wrong kind of split for income"),
  ] {
    fields.truncate(field_count)
    expect refusal(fields, trees) == words
  }

  trees.truncate(2)
  expect refusal(fields, trees) == "tree 0 splits purpose on choice 9, which doesn't exist"
}

fn record_refusal(record: [Int]) -> Text {
  model = Model.new([purpose(), income()], [], 1) catch _ { panic("the model is sound") }
  _ = explain(model, record) catch error { return "{error}" }
  "accepted"
}

test "a record has to give a choice's position" {
  expect record_refusal([each(-1, 6), 0]) == "purpose has to be from 0 to 5"
  expect record_refusal([0, -2]) == "income has to be from 0 to 99, or -1 for missing"
}

fn after_two_bits(take field: Field, take trees: List<Tree>) -> Model {
  bits = ["x", "y"].map(name => Field { name, low: 0, high: 1 })
  Model.new(bits + [field], trees, 1)
}

test "a needed fact notes a choice that the search gave up on" {
  trees = seesaw(0, 1, cut: 0).map(tree => among(2, [1], tree, among(2, [0], leaf(1), leaf(-9))))
  model = after_two_bits(purpose(), trees)
  expect "{explain(model, [0, 0, 0], max_steps: 1)}"
    == "yes, because purpose is car (other choices may be enough)"
  expect "{explain(model, [0, 0, 0])}" == "yes, because purpose is car or home"
}

test "a needed fact notes that the search gave up on missing" {
  trees = seesaw(0, 1, cut: 0).map(tree => split(2, 99, split(2, 30, leaf(-9), leaf(1)), tree))
  model = after_two_bits(income(), trees)
  expect "{explain(model, [0, 0, 50], max_steps: 1)}"
    == "yes, because income is at least 31 (missing may be enough)"
  expect "{explain(model, [0, 0, 50])}" == "yes, because income is at least 31 or missing"
}

test "an example keeps the record's choice or number if that does as well as any" {
  peaks = split(1, 10, leaf(0), split(1, 20, leaf(-1), leaf(0)))
  age = Field { name: "age", low: 0, high: 99 }
  model = Model.new(
    [purpose(), income(), age],
    [listing(0, [2, 4]), peaks, split(2, 17, leaf(-9), leaf(9))],
    1,
  )
  for value in [5, 50, -1] {
    expect explain(model, [3, value, 9]).facts[0].without == :flips([3, value, 18])
  }
}
