// A group of scoring trees with its fields and threshold, and the verdict that it gives a record.

import ./fields { Field, point_of }
import ./labels { is_rising }
import ./regions { Domain, contains, covers }
import ./tree_faults {
  asks_by, has_real_choices, has_right_kinds, lists, mismatched_field, unknown_choice,
  unknown_field,
}
import ./trees { Tree, asks, fits, ignores_unasked, mark_fields, score, score_of }

pub type Verdict = yes | no

pub type ModelError =
  | empty_range(field: Field)
  | unknown_field(tree: Int, field: Int)
  // `later` is the position of the first field that repeats a name, which `earlier` already has.
  | repeated_name(name: Text, earlier: Int, later: Int)
  // In these, `name` is the field's.
  | no_choices(name: Text)
  | repeated_choice(name: Text, choice: Text)
  | code_in_range(name: Text, code: Int)
  | wrong_kind(tree: Int, name: Text)
  | unknown_choice(tree: Int, name: Text, choice: Int)
  | unit_below_one(name: Text, unit: Int)

pub ModelError is Shown {
  fn text(self) -> Text {
    claim never panics

    match self {
      :empty_range(field) => "{field.name} has no values from {field.low} to {field.high}"
      :unknown_field(tree, field) => "tree {tree} splits on field {field}, which doesn't exist"
      :repeated_name(name, earlier, later) => "fields {earlier} and {later} are both named {name}"
      :no_choices(name) => "{name} has no choices"
      :repeated_choice(name, choice) => "{name} has two choices named {choice}"
      :code_in_range(name, code) => "{name} uses {code} for missing, which is in its range"
      :wrong_kind(tree, name) => "tree {tree} has the wrong kind of split for {name}"
      :unknown_choice(tree, name, choice) =>
        "tree {tree} splits {name} on choice {choice}, which doesn't exist"
      :unit_below_one(name, unit) => "{name} has a unit of {unit}, which is less than 1"
    }
  }
}

pub type RecordError = wrong_size(expected: Int, found: Int) | out_of_range(field: Field)

pub RecordError is Shown {
  fn text(self) -> Text {
    claim never panics

    match self {
      :wrong_size(expected, found) => "the record's size is {found}, and should be {expected}"
      :out_of_range(field) => {
        or_missing: Text = if field.missing is some(code) { ", or {code} for missing" } else { "" }
        "{field.name} has to be from {field.low} to {field.high}{or_missing}"
      }
    }
  }
}

pub type Model {
  pub readonly fields: List<Field>,
  pub readonly trees: List<Tree>,
  pub readonly threshold: Int,
}
  claim every field in @fields { field.is_sound() }
  claim have_good_units(@fields)
  claim every tree in @trees { fits(tree, @fields.size) }
  claim have_distinct_names(@fields)

pub fn Model.new(take fields: List<Field>, take trees: List<Tree>, threshold: Int) -> Model
    fails ModelError {
  claim never panics except ["deep recursion"]
  claim succeeds
    == (is_scorable(fields, trees)
      and have_distinct_names(fields)
      and has_good_labels(fields, trees)
      and have_good_units(fields))
  claim if succeeds {
    result.fields == fields and identical(result.trees, trees) and result.threshold == threshold
  }

  // A refusal names something that's really wrong.
  claim if fails :empty_range(field) {
    fields.has(field) and field.choices is none and field.low > field.high
  }

  claim if fails :unknown_field(at, field) {
    0 <= at < trees.size and asks(trees[at], field) and not (0 <= field < fields.size)
  }

  claim if fails :repeated_name(name, earlier, later) {
    0 <= earlier < later < fields.size
      and fields[earlier].name == name
      and fields[later].name == name
  }

  // It's the first repeat, and the model has no earlier kind of fault.
  claim if fails :repeated_name(_, _, later) {
    have_distinct_names(fields[..later]) and is_scorable(fields, trees)
  }

  // A fault in the choices or codes is only reported if there's none of those.
  claim if fails ModelError(error)
      and error is not (:empty_range(_) | :unknown_field(_, _) | :repeated_name(_, _, _))
      and error is not :unit_below_one(_, _) {
    is_label_fault(fields, trees, error)
      and is_scorable(fields, trees)
      and have_distinct_names(fields)
  }

  // A unit is only reported if the model has no other kind of fault, and it's the first bad one.
  claim if fails :unit_below_one(name, unit) {
    is_scorable(fields, trees)
      and have_distinct_names(fields)
      and has_good_labels(fields, trees)
      and unit < 1
      and any at, field in fields {
        field.name == name and field.unit == unit and have_good_units(fields[..at])
      }
  }

  for field in fields {
    if field.choices is none and field.low > field.high { fail :empty_range(field) }
  }

  for at, tree in trees {
    if unknown_field(tree, fields.size) is some(field) { fail :unknown_field(at, field) }
  }

  var positions = Map<Str, Int>()
  for at, field in fields {
    invariant every name, position in positions {
      0 <= position < at and fields[position].name == name
    }

    if positions.put(field.name, at) is some(earlier) {
      fail :repeated_name(field.name, earlier, at)
    }
  }

  check_labels(fields, trees)
  for field in fields {
    if field.unit < 1 { fail :unit_below_one(field.name, field.unit) }
  }

  Model { fields, trees, threshold }
}

// Each kind of fault is looked for in the whole model before the next.
fn check_labels(fields: [Field], trees: [Tree]) fails ModelError {
  proved require is_scorable(fields, trees)
  claim never panics except ["deep recursion"]
  claim succeeds == has_good_labels(fields, trees)
  claim if fails ModelError(error) { is_label_fault(fields, trees, error) }

  for field in fields {
    if field.choices is some([]) { fail :no_choices(field.name) }
  }

  for field in fields {
    if field.repeated_choice() is some(choice) { fail :repeated_choice(field.name, choice) }
  }

  for field in fields {
    if field.missing is some(code) and field.low <= code <= field.high {
      fail :code_in_range(field.name, code)
    }
  }

  for at, tree in trees {
    if mismatched_field(tree, fields) is some(field) { fail :wrong_kind(at, fields[field].name) }
  }

  for at, tree in trees {
    if unknown_choice(tree, fields) is some((field, choice)) {
      fail :unknown_choice(at, fields[field].name, choice)
    }
  }
}

// Adds up the trees' scores for a record, which has a value for each field, in the fields' order.
// The total is an i128 so that no scores can overflow it.
pub fn Model.score(self, record: [Int]) -> i128 fails RecordError {
  claim never panics except ["deep recursion"]
  claim succeeds == @allows(record)
  claim if succeeds { result == @total_of(record) }
  claim if fails RecordError(error) { @is_fault(record, error) }

  if record.size != @fields.size { fail :wrong_size(@fields.size, record.size) }
  for at, field in @fields {
    if not field.allows(record[at]) { fail :out_of_range(field) }
  }

  var total: i128 = 0
  for tree in @trees { total += score(tree, :of_record(@fields, record)) }
  total
}

// The verdict is yes if the score is at least the threshold.
pub fn Model.verdict(self, record: [Int]) -> Verdict fails RecordError {
  claim never panics except ["deep recursion"]
  claim succeeds == @allows(record)
  claim if succeeds { result == @verdict_of(record) }
  claim if fails RecordError(error) { @is_fault(record, error) }

  if @score(record) >= @threshold { :yes } else { :no }
}

// The fields that some tree splits on, in their order.
internal fn Model.asked_fields(self) -> List<Int> {
  claim never panics except ["deep recursion"]
  claim is_rising(result) and @asks_about_just(result)

  var is_asked = List.filled(@fields.size, false)
  for tree in @trees { mark_fields(tree, edit is_asked) }
  prove every field, is_marked in is_asked { is_marked == @asks_about(field) }

  var asked = List<Int>()
  for field, is_marked in is_asked {
    if is_marked { asked.push(field) }
  }

  asked
}

// Whether every range has numbers, and every split is on one of the fields.
pub spec fn is_scorable(fields: [Field], trees: [Tree]) -> Bool {
  (every field in fields { field.choices is not none or field.low <= field.high })
    and every tree in trees { fits(tree, fields.size) }
}

// Whether the choices and codes make sense, and the splits go with them.
pub spec fn has_good_labels(fields: [Field], trees: [Tree]) -> Bool {
  (every field in fields { field.is_sound() and field.has_distinct_choices() })
    and every tree in trees {
      has_right_kinds(tree, fields) and has_real_choices(tree, fields)
    }
}

// Whether the error is true of the model's choices or codes. It's false of any other kind of error.
pub spec fn is_label_fault(fields: [Field], trees: [Tree], error: ModelError) -> Bool {
  match error {
    :no_choices(name) => any field in fields {
      field.name == name and field.choices is some(names) and names.is_empty()
    }
    :repeated_choice(name, choice) => any field in fields {
      field.name == name and field.repeats_choice(choice)
    }
    :code_in_range(name, code) => any field in fields {
      field.name == name and field.missing == code and field.has_code_in_range()
    }
    :wrong_kind(tree, name) => 0 <= tree < trees.size and any at, field in fields {
      field.name == name and asks_by(trees[tree], at, field.choices is none)
    }
    :unknown_choice(tree, name, choice) => 0 <= tree < trees.size and any at, field in fields {
      field.name == name and lists(trees[tree], at, choice) and not field.has_choice(choice)
    }
    :empty_range(_) | :unknown_field(_, _) | :repeated_name(_, _, _) | :unit_below_one(_, _) =>
      false
  }
}

pub spec fn have_distinct_names(fields: [Field]) -> Bool {
  every later in 0..fields.size {
    every earlier in 0..later { fields[earlier].name != fields[later].name }
  }
}

pub spec fn have_good_units(fields: [Field]) -> Bool {
  every field in fields { field.unit >= 1 }
}

// Whether this is a possible record.
pub spec fn Model.allows(self, record: [Int]) -> Bool {
  record.size == @fields.size and every at, field in @fields { field.has(record[at]) }
}

// Whether the error is true of the record.
pub spec fn Model.is_fault(self, record: [Int], error: RecordError) -> Bool {
  match error {
    :wrong_size(expected, found) =>
      expected == @fields.size and found == record.size and found != expected
    :out_of_range(field) => record.size == @fields.size
      and any at in 0..record.size { @fields[at] == field and not field.has(record[at]) }
  }
}

// Whether a region has only possible records.
internal spec fn Model.encloses(self, region: [Domain]) -> Bool {
  region.size == @fields.size and every at, field in @fields { field.encloses(region[at]) }
}

// Whether some tree splits on the field.
pub spec fn Model.asks_about(self, field: Int) -> Bool {
  any tree in @trees { asks(tree, field) }
}

// Whether these are just the fields that some tree splits on.
pub spec fn Model.asks_about_just(self, asked: [Int]) -> Bool {
  opaque

  every field: Int {
    asked.has(field) == (0 <= field < @fields.size and @asks_about(field))
  }
}

// How many of the fields before `end` some tree splits on.
pub spec fn Model.asked_count(self, end: Int) -> Int {
  range_list(0, end).count(field => @asks_about(field))
}

// How many labels those fields have.
pub spec fn Model.asked_labels(self, end: Int) -> Int {
  range_list(0, min(end, @fields.size))
    .sum(field => if @asks_about(field) { @fields[field].label_count() } else { 0 })
}

pub spec fn Model.total_of(self, record: [Int]) -> Int {
  point = point_of(@fields, record)
  @trees.sum(tree => score_of(tree, point))
}

pub spec fn Model.verdict_of(self, record: [Int]) -> Verdict {
  if @total_of(record) >= @threshold { :yes } else { :no }
}

// A record that's in a region of possible records is one of that region's points.
pub proof fn has_point(model: Model, region: [Domain], record: [Int]) {
  require model.encloses(region), contains(region, record)
  claim model.allows(record) and covers(region, point_of(model.fields, record))
}

pub proof fn keeps_verdict(model: Model, record: [Int], field: Int, value: Int) {
  require not model.asks_about(field), 0 <= field < record.size
  claim model.verdict_of(record.with_item_at(field, value)) == model.verdict_of(record)

  before = point_of(model.fields, record)
  after = point_of(model.fields, record.with_item_at(field, value))
  prove every tree in model.trees { score_of(tree, after) == score_of(tree, before) } by {
    ignores_unasked(tree, before, field, after[field])
  }
}
