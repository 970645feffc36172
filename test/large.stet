// Explains records under models that are far too large to try every record, and prints how long
// each took. It checks every example, and samples the corners of each reason.

import random { Rng }
import reasons { Evidence, Field, Model, Range, Reason, Split, Tree, among, explain, leaf, split }

fn main() {
  var rng = random.new(1)
  for (field_count, tree_count, depth) in [
    (20, 100, 4),
    (30, 300, 4),
    (20, 100, 6),
    (60, 1500, 1),
  ] {
    model = boosted(edit rng, binned_fields(field_count), tree_count, depth)
    records = List.filled_by(5, _ => random_record(edit rng, model.fields))
    run("{tree_count} trees of depth {depth}, {field_count} fields", model, records, edit rng)
  }

  hard = boosted(edit rng, binned_fields(50), 500, 6)
  run(
    "500 trees of depth 6, 50 fields, 500 steps",
    hard,
    [random_record(edit rng, hard.fields)],
    edit rng,
    500,
  )

  votes = List.filled_by(1000, field => split(field, 15, leaf(-1), leaf(1)))
  run(
    "1000 fields",
    Model.new(binned_fields(1000), votes, 0),
    [random_record(edit rng, binned_fields(1000))],
    edit rng,
  )

  line: List<Field> = [Field { name: "amount", low: 0, high: 1 << 60 }]
  stairs = List.filled_by(20_000, at => split(0, at * 7919 % 20_000, leaf(0), leaf(1)))
  run("20000 cuts on one field", Model.new(line, stairs, 10_000), [[3], [19_000]], edit rng)

  var chain = leaf(5000)
  for cut in reverse 0..5000 { chain = split(0, cut, leaf(cut), chain) }
  run("a tree of depth 5000", Model.new(line, [chain], 2500), [[3], [9000]], edit rng)

  // The proofs don't cover running out of stack, so these try the depth that the README promises.
  var rising = leaf(100_000), falling = leaf(0)
  for cut in 0..100_000 {
    rising = split(0, 99_999 - cut, leaf(99_999 - cut), rising)
    falling = split(0, cut, falling, leaf(cut + 1))
  }

  deep = Model.new(line, [rising, falling], 100_000)
  run("2 trees of depth 100000", deep, [[3], [200_000]], edit rng)

  run_million_names()
  run_million_units()
  run_labels(edit rng)
}

fn run_labels(edit rng: Rng) {
  mixes: List<(List<Int>, Size?)> = [
    ([6], none),
    ([12], none),
    ([2, 3, 4, 5, 8, 12, 20, 50], none),
    ([30], 500),
  ]
  for (choice_counts, max_steps) in mixes {
    model = boosted(edit rng, mixed_fields(choice_counts), 100, 4)
    records = List.filled_by(10, _ => random_record(edit rng, model.fields))
    limit: Text = if max_steps is some(steps) { ", {steps} steps" } else { "" }
    run(
      "100 trees of depth 4, with codes and {choice_counts} choices{limit}",
      model,
      records,
      edit rng,
      max_steps,
    )
  }

  branch = Field.with_choices("branch", List.filled_by(5000, at => "b{at}"))
  run(
    "5000 choices",
    Model.new([branch], [among(0, [17, 4999], leaf(0), leaf(1))], 1),
    [[0], [17]],
    edit rng,
  )

  var chain = leaf(5000)
  for choice in reverse 0..5000 { chain = among(0, [choice], leaf(choice), chain) }
  run("5000 choices, with a split for each", Model.new([branch], [chain], 2500), [[3]], edit rng)

  line: List<Field> = [Field { name: "amount", low: 0, high: 1 << 60, missing: -1 }]
  stairs = List.filled_by(20_000, at => split(0, at * 7919 % 20_000, leaf(0), leaf(1), at % 2 == 0))
  run("20000 cuts on a field with a code", Model.new(line, stairs, 10_000), [[3], [-1]], edit rng)
}

// Comparing every pair of these names would take hours.
fn run_million_names() {
  start = Clock.monotonic()
  var fields = List.filled_by(1_000_000, at => Field { name: "f{at}", low: 0, high: 9 })
  tree = split(0, 4, leaf(0), leaf(1))
  reason = explain(Model.new(fields, [tree], 1), List.filled(fields.size, 9))
  if "{reason}" != "yes, because f0 is at least 5" { panic("a million fields gave {reason}") }

  fields[999_999].name = "f0"
  _ = Model.new(fields, [tree], 1) catch error {
    if "{error}" != "fields 0 and 999999 are both named f0" { panic("a repeat gave {error}") }
    Console.print(
      "1000000 fields, accepted and then refused: {(Clock.monotonic() - start).ms()} ms"
    )
    return
  }

  panic("a repeated name was accepted")
}

fn run_million_units() {
  start = Clock.monotonic()
  var fields =
    List.filled_by(1_000_000, at => Field { name: "f{at}", low: 0, high: 1 << 60, unit: at + 1 })
  tree = split(999_999, 4, leaf(0), leaf(1))
  reason = explain(Model.new(fields, [tree], 1), List.filled(fields.size, 1 << 59))
  if "{reason}" != "yes, because f999999 is at least 1000000" {
    panic("a million units gave {reason}")
  }

  fields[999_999].unit = 0
  _ = Model.new(fields, [tree], 1) catch error {
    if error != :unit_below_one("f999999", 0) { panic("a unit of 0 gave {error}") }
    Console.print("1000000 units, accepted and then refused: {(Clock.monotonic() - start).ms()} ms")
    return
  }

  panic("a unit of 0 was accepted")
}

fn run(title: Str, model: Model, records: [List<Int>], edit rng: Rng, max_steps: Size? = none) {
  var times = List<Duration>()
  for record in records {
    start = Clock.monotonic()
    reason = explain(model, record, max_steps)
    times.push(Clock.monotonic() - start)
    if not reason.matches(record) { panic("a reason doesn't match its own record") }
    check_reason(model, reason, edit rng)
  }

  Console.print("{title}: {times.sorted().map(time => time.ms())} ms")
}

fn check_reason(model: Model, reason: Reason, edit rng: Rng) {
  for _ in 0..200 {
    corner = reason.ranges.map(range => random_corner(edit rng, range))
    if model.verdict(corner) != reason.verdict { panic("a reason isn't enough") }
  }

  for fact in reason.facts {
    ends: List<Evidence?> = [fact.without, fact.below, fact.above, fact.missing?.against]
    for evidence in ends + fact.choices.map(choice => choice.against) {
      some(:flips(flip)) = evidence else continue
      var example = copy flip
      if model.verdict(example) == reason.verdict { panic("an example doesn't flip") }
      example[fact.field] = fact.value
      if not reason.matches(example) { panic("an example breaks another fact") }
    }
  }
}

fn random_corner(edit rng: Rng, range: Range) -> Int {
  at = rng.below(2 + range.also.size)
  if at < 2 { [range.low, range.high][at] } else { range.also[at - 2] }
}

const bins = 32

fn binned_fields(count: Int) -> List<Field> {
  List.filled_by(count, at => Field { name: "f{at}", low: 0, high: bins - 1 })
}

// Of these 20 fields, 8 have choices and 8 have a code. The numbers of choices are used in turn.
fn mixed_fields(choice_counts: [Int]) -> List<Field> {
  var fields = binned_fields(20)
  for at, edit field in fields {
    if at % 5 < 2 {
      count = choice_counts[(at / 5 * 2 + at % 5) % choice_counts.size]
      field = Field.with_choices(field.name, List.filled_by(count, choice => "c{choice}"))
    } else if at % 5 < 4 {
      field.missing = -1
    }
  }

  fields
}

fn random_record(edit rng: Rng, fields: [Field]) -> List<Int> {
  fields.map(field => if field.missing is some(code) and rng.below(6) == 0 {
    code
  } else {
    rng.below(field.high + 1)
  })
}

// How much a value adds to the target. Choices and codes are scattered among the numbers.
fn effect(fields: [Field], record: [Int], field: Int) -> Int {
  value = record[field]
  is_number = fields[field].choices is none and fields[field].missing != value
  (if is_number { value } else { (value + field + 2) * 13 % bins }) - bins / 2
}

// A training record, and the part of its target that the trees so far have missed.
data Row { record: List<Int>, residual: Int }

// Trains by gradient boosting, since random trees don't agree with each other as trained ones do.
// The target has a slope for each field, products of pairs of fields, and noise.
fn boosted(edit rng: Rng, fields: [Field], tree_count: Int, depth: Int) -> Model {
  terms = List.filled_by(
    fields.size,
    _ => (rng.below(201) - 100, rng.below(9) - 4, rng.below(fields.size)),
  )
  var rows = List<Row>()
  for _ in 0..3000 {
    record = random_record(edit rng, fields)
    var residual = rng.below(2001) - 1000
    for field, (slope, twist, partner) in terms {
      residual += effect(fields, record, field) * (slope + twist * effect(fields, record, partner))
    }

    rows.push(Row { record, residual })
  }

  all = List.filled_by(rows.size, at => Int(at))
  Model.new(fields, List.filled_by(tree_count, _ => grow(fields, edit rows, all, depth)), 0)
}

fn grow(fields: [Field], edit rows: [Row], members: [Int], depth: Int) -> Tree {
  if depth > 0 and best_split(fields, rows, members) is some((field, values)) {
    low = members.filter(at => values.has(rows[at].record[field]))
    high = members.filter(at => not values.has(rows[at].record[field]))

    // allow(may-not-terminate): depth counts down to 0.
    (left, right) =
      (grow(fields, edit rows, low, depth - 1), grow(fields, edit rows, high, depth - 1))
    if fields[field].choices is not none { return among(field, values, left, right) }
    return split(field, values[values.size - 1], left, right, missing_goes_left: values.has(-1))
  }

  score = members.sum(at => rows[at].residual) / members.size / 6
  for at in members { rows[at].residual -= score }
  leaf(score)
}

// The field, and the values to send left, that most reduce the squared error.
fn best_split(fields: [Field], rows: [Row], members: [Int]) -> (Int, List<Int>)? {
  total = members.sum(at => rows[at].residual)
  var best: (Int, List<Int>)? = none, best_fit = 0
  for field, whole in fields {
    // These are indexed by the value plus 1, since the code for missing is -1.
    var sums = List.filled(whole.high + 2, 0), counts = List.filled(whole.high + 2, 0)
    for at in members {
      sums[rows[at].record[field] + 1] += rows[at].residual
      counts[rows[at].record[field] + 1] += 1
    }

    var values = List.filled_by(whole.high + 1, at => Int(at))
    if whole.choices is not none {
      values.sort_by(value => sums[value + 1] / max(counts[value + 1], 1))
    }

    orders: List<List<Int>> = if whole.missing is none { [values] } else { [values, [-1] + values] }
    for order in orders {
      var sum = 0, count = 0
      for at, value in order {
        sum += sums[value + 1]
        count += counts[value + 1]
        if count < 10 or members.size - count < 10 { continue }
        fit = sum.pow(2) / count + (total - sum).pow(2) / (members.size - count)
        if fit > best_fit { (best, best_fit) = ((field, copy order[..at + 1]), fit) }
      }
    }
  }

  best
}
