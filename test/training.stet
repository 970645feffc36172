// Trains models on random records, for the scripts to time.

import random { Rng }
import reasons { Field, Model, Tree, among, leaf, split }

const bins = 32

pub fn binned_fields(count: Int) -> List<Field> {
  List.filled_by(count, at => Field { name: "f{at}", low: 0, high: bins - 1 })
}

// Of these 20 fields, 8 have choices and 8 have a code. The numbers of choices are used in turn.
pub fn mixed_fields(choice_counts: [Int]) -> List<Field> {
  var fields = binned_fields(20)
  for at, edit field in fields {
    if at % 5 < 2 {
      count = choice_counts[(at / 5 * 2 + at % 5) % choice_counts.size]
      field = Field.with_choices(field.name, List.filled_by(count, choice => "c{choice}"))
    } else if at % 5 < 4 {
      field.missing = -1
    }
  }

  fields
}

pub fn random_record(edit rng: Rng, fields: [Field]) -> List<Int> {
  fields.map(field => if field.missing is some(code) and rng.below(6) == 0 {
    code
  } else {
    rng.below(field.high + 1)
  })
}

// How much a value adds to the target. Choices and codes are scattered among the numbers.
fn effect(fields: [Field], record: [Int], field: Int) -> Int {
  value = record[field]
  is_number = fields[field].choices is none and fields[field].missing != value
  (if is_number { value } else { (value + field + 2) * 13 % bins }) - bins / 2
}

// A training record, and the part of its target that the trees so far have missed.
data Row { record: List<Int>, residual: Int }

// Trains by gradient boosting, since random trees don't agree with each other as trained ones do.
// The target has a slope for each field, products of pairs of fields, and noise.
pub fn boosted(edit rng: Rng, fields: [Field], tree_count: Int, depth: Int) -> Model {
  terms = List.filled_by(
    fields.size,
    _ => (rng.below(201) - 100, rng.below(9) - 4, rng.below(fields.size)),
  )
  var rows = List<Row>()
  for _ in 0..3000 {
    record = random_record(edit rng, fields)
    var residual = rng.below(2001) - 1000
    for field, (slope, twist, partner) in terms {
      residual += effect(fields, record, field) * (slope + twist * effect(fields, record, partner))
    }

    rows.push(Row { record, residual })
  }

  all = List.filled_by(rows.size, at => Int(at))
  Model.new(fields, List.filled_by(tree_count, _ => grow(fields, edit rows, all, depth)), 0)
}

fn grow(fields: [Field], edit rows: [Row], members: [Int], depth: Int) -> Tree {
  if depth > 0 and best_split(fields, rows, members) is some((field, values)) {
    low = members.filter(at => values.has(rows[at].record[field]))
    high = members.filter(at => not values.has(rows[at].record[field]))

    // allow(may-not-terminate): depth counts down to 0.
    (left, right) =
      (grow(fields, edit rows, low, depth - 1), grow(fields, edit rows, high, depth - 1))
    if fields[field].choices is not none { return among(field, values, left, right) }
    return split(field, values[values.size - 1], left, right, missing_goes_left: values.has(-1))
  }

  score = members.sum(at => rows[at].residual) / members.size / 6
  for at in members { rows[at].residual -= score }
  leaf(score)
}

// The field, and the values to send left, that most reduce the squared error.
fn best_split(fields: [Field], rows: [Row], members: [Int]) -> (Int, List<Int>)? {
  total = members.sum(at => rows[at].residual)
  var best: (Int, List<Int>)? = none, best_fit = 0
  for field, whole in fields {
    // These are indexed by the value plus 1, since the code for missing is -1.
    var sums = List.filled(whole.high + 2, 0), counts = List.filled(whole.high + 2, 0)
    for at in members {
      sums[rows[at].record[field] + 1] += rows[at].residual
      counts[rows[at].record[field] + 1] += 1
    }

    var values = List.filled_by(whole.high + 1, at => Int(at))
    if whole.choices is not none {
      values.sort_by(value => sums[value + 1] / max(counts[value + 1], 1))
    }

    orders: List<List<Int>> = if whole.missing is none { [values] } else { [values, [-1] + values] }
    for order in orders {
      var sum = 0, count = 0
      for at, value in order {
        sum += sums[value + 1]
        count += counts[value + 1]
        if count < 10 or members.size - count < 10 { continue }
        fit = sum.pow(2) / count + (total - sum).pow(2) / (members.size - count)
        if fit > best_fit { (best, best_fit) = ((field, copy order[..at + 1]), fit) }
      }
    }
  }

  best
}
