// The fields of a record, and the values that each can hold.

import ./regions { Domain, Value }

// A field can hold any whole number from low to high, including both.
pub data Field { name: Text, low: Int, high: Int }

pub fn domain_of(field: Field) -> Domain { Domain.between(field.low, field.high) }

pub spec fn point_of(fields: [Field], record: [Int]) -> [Value] {
  record.map(value => Value.number(value))
}
