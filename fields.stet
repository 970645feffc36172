// The fields of a record, and the values that each can hold.

import ./labels { Labels }
import ./regions { Domain, Value }

// A field can hold any whole number from low to high, including both. It may also have a code,
// outside that range, that means missing. Or it has named choices, and holds one's position.
pub data Field {
  name: Text,
  low: Int,
  high: Int,
  missing: Int? = none,
  choices: List<Text>? = none,

  // The ends of a printed range are rounded inward to multiples of this. Nothing else is rounded.
  unit: Int = 1,
}
  where if choices is some(names) {
    low == 0 and high == names.size - 1 and missing is none and unit == 1
  } else {
    true
  }, "a field with choices has no range, code or unit, so make it with Field.with_choices"

// A field that holds the position of one of these choices, from 0.
pub fn Field.with_choices(take name: Text, take choices: List<Text>) -> Field {
  claim never panics
  claim result.name == old name and result.choices == old choices

  Field { name, low: 0, high: choices.size - 1, choices }
}

internal fn Field.allows(self, value: Int) -> Bool { @low <= value <= @high or @missing == value }

internal fn Field.value_of(self, value: Int) -> Value {
  if @choices is not none or @missing == value { :label(value) } else { :number(value) }
}

// The positions of its choices, or its code.
internal fn Field.labels(self) -> Labels {
  claim never panics
  claim result.list().size == @label_count()
  claim every at, label in result.list() { label == (@missing else at) }
  claim every label: Int { result.list().has(label) == @has_label(label) }

  if @choices is some(names) { return Labels.of(List.filled_by(names.size, at => Int(at))) }
  if @missing is some(code) { Labels.of([code]) } else { Labels.empty() }
}

// All the values that the field can hold.
internal fn Field.domain(self) -> Domain {
  proved require @is_sound()
  claim never panics
  claim is_whole(result, self)

  if @choices is not none { return Domain.of_labels(@labels()) }
  Domain { low: @low, high: @high, labels: @labels() }
}

// The domain that has just this value.
internal fn Field.only(self, value: Int) -> Domain {
  proved require @has(value)
  claim never panics
  claim @encloses(result) and result.has(value) and result.is_only(value)

  match @value_of(value) {
    :number(number) => Domain.only(number)
    :label(label) => Domain.of_labels(Labels.of([label]))
  }
}

// Finds the first choice that repeats an earlier one's name.
internal fn Field.repeated_choice(self) -> Str? {
  claim never panics
  claim (result is none) == @has_distinct_choices()
  claim if result is some(name) { @repeats_choice(name) }

  names = try @choices
  var seen = Set<Str>()
  for at, name in names {
    invariant every each in seen {
      any earlier in 0..at { names[earlier] == each }
    }

    if not seen.add(name) { return name }
  }

  none
}

internal spec fn Field.repeats_choice(self, name: Str) -> Bool {
  names = @choices else return false
  any later in 0..names.size {
    names[later] == name and any earlier in 0..later { names[earlier] == name }
  }
}

internal spec fn Field.is_sound(self) -> Bool { @low <= @high and not @has_code_in_range() }

internal spec fn Field.has_code_in_range(self) -> Bool {
  @missing is some(code) and @low <= code <= @high
}

internal spec fn Field.has_distinct_choices(self) -> Bool {
  names = @choices else return true
  every later in 0..names.size {
    every earlier in 0..later { names[earlier] != names[later] }
  }
}

// Whether the value is one that the field can hold.
internal spec fn Field.has(self, value: Int) -> Bool { @low <= value <= @high or @missing == value }

internal spec fn Field.has_number(self, value: Int) -> Bool {
  @choices is none and @low <= value <= @high
}

internal spec fn Field.has_label(self, value: Int) -> Bool {
  @has_choice(value) or @missing == value
}

internal spec fn Field.has_choice(self, value: Int) -> Bool {
  @choices is some(names) and 0 <= value < names.size
}

internal spec fn Field.label_count(self) -> Int {
  if @choices is some(names) { names.size } else { Int(@missing is not none) }
}

// Whether the domain's numbers and labels are all the field's.
internal spec fn Field.encloses(self, domain: Domain) -> Bool {
  (domain.low > domain.high or (@has_number(domain.low) and @has_number(domain.high)))
    and every label in domain.labels.list() { @has_label(label) }
}

pub spec fn is_whole(domain: Domain, field: Field) -> Bool {
  field.encloses(domain) and every value: Int { domain.has(value) == field.has(value) }
}

pub spec fn point_of(fields: [Field], record: [Int]) -> [Value] {
  claim result.size == record.size
  claim every at, value in result { value == value_in(fields, at, record[at]) }

  range_list(0, record.size).map(at => value_in(fields, at, record[at]))
}

pub spec fn value_in(fields: [Field], at: Int, value: Int) -> Value {
  // A proof's numbers have no limit, but no possible record has one like this.
  if not (Int.min_value() <= value <= Int.max_value()) { return :number(0) }
  if fields.get(at) is some(field) and (field.choices is not none or field.missing == value) {
    :label(value)
  } else {
    :number(value)
  }
}
