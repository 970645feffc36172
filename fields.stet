// The fields of a record, and the values that each can hold.

import ./labels { Labels }
import ./regions { Domain, Value }

// A field can hold any whole number from low to high, including both. It may also have a code,
// outside that range, that means missing.
pub data Field { name: Text, low: Int, high: Int, missing: Int? = none }

internal fn Field.allows(self, value: Int) -> Bool { @low <= value <= @high or @missing == value }

internal fn Field.value_of(self, value: Int) -> Value {
  if @missing == value { :label(value) } else { :number(value) }
}

// All the values that the field can hold.
internal fn Field.domain(self) -> Domain {
  proved require @is_sound()
  claim never panics
  claim is_whole(result, self)

  labels = if @missing is some(code) { Labels.of([code]) } else { Labels.empty() }
  Domain { low: @low, high: @high, labels }
}

// The domain that has just this value.
internal fn Field.only(self, value: Int) -> Domain {
  match @value_of(value) {
    :number(number) => Domain.only(number)
    :label(label) => Domain.of_labels(Labels.of([label]))
  }
}

internal spec fn Field.is_sound(self) -> Bool { @low <= @high and not @has_code_in_range() }

internal spec fn Field.has_code_in_range(self) -> Bool {
  @missing is some(code) and @low <= code <= @high
}

// Whether the value is one that the field can hold.
internal spec fn Field.has(self, value: Int) -> Bool { @low <= value <= @high or @missing == value }

internal spec fn Field.has_number(self, value: Int) -> Bool { @low <= value <= @high }

internal spec fn Field.has_label(self, value: Int) -> Bool { @missing == value }

internal spec fn Field.label_count(self) -> Int { Int(@missing is not none) }

// Whether the domain's numbers and labels are all the field's.
internal spec fn Field.encloses(self, domain: Domain) -> Bool {
  (domain.low > domain.high or (@has_number(domain.low) and @has_number(domain.high)))
    and every label in domain.labels.list() { @has_label(label) }
}

pub spec fn is_whole(domain: Domain, field: Field) -> Bool {
  field.encloses(domain) and every value: Int { domain.has(value) == field.has(value) }
}

pub spec fn point_of(fields: [Field], record: [Int]) -> [Value] {
  claim result.size == record.size

  range_list(0, record.size).map(at => value_in(fields, at, record[at]))
}

pub spec fn value_in(fields: [Field], at: Int, value: Int) -> Value {
  if fields.get(at) is some(field) and field.missing == value {
    :label(value)
  } else {
    :number(value)
  }
}
