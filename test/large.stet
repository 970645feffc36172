// Explains records under models that are far too large to try every record, and prints how long
// each took. It checks every example, and samples the corners of each reason.

import random { Rng }
import reasons { Field, Model, Reason, Tree, explain, leaf, split }

fn main() {
  var rng = random.new(1)
  for (field_count, tree_count, depth) in [
    (20, 100, 4),
    (30, 300, 4),
    (20, 100, 6),
    (60, 1500, 1),
  ] {
    model = boosted(edit rng, field_count, tree_count, depth)
    records = List.filled_by(5, _ => random_record(edit rng, field_count))
    run("{tree_count} trees of depth {depth}, {field_count} fields", model, records, edit rng)
  }

  hard = boosted(edit rng, 50, 500, 6)
  run(
    "500 trees of depth 6, 50 fields, 500 steps",
    hard,
    [random_record(edit rng, 50)],
    edit rng,
    500,
  )

  votes = List.filled_by(1000, field => split(field, 15, leaf(-1), leaf(1)))
  run(
    "1000 fields",
    Model.new(binned_fields(1000), votes, 0),
    [random_record(edit rng, 1000)],
    edit rng,
  )

  line: List<Field> = [Field { name: "amount", low: 0, high: 1 << 60 }]
  stairs = List.filled_by(20_000, at => split(0, at * 7919 % 20_000, leaf(0), leaf(1)))
  run("20000 cuts on one field", Model.new(line, stairs, 10_000), [[3], [19_000]], edit rng)

  var chain = leaf(5000)
  for cut in reverse 0..5000 { chain = split(0, cut, leaf(cut), chain) }
  run("a tree of depth 5000", Model.new(line, [chain], 2500), [[3], [9000]], edit rng)

  // The proofs don't cover running out of stack, so these try the depth that the README promises.
  var rising = leaf(100_000), falling = leaf(0)
  for cut in 0..100_000 {
    rising = split(0, 99_999 - cut, leaf(99_999 - cut), rising)
    falling = split(0, cut, falling, leaf(cut + 1))
  }

  deep = Model.new(line, [rising, falling], 100_000)
  run("2 trees of depth 100000", deep, [[3], [200_000]], edit rng)

  run_million_names()
}

// Comparing every pair of these names would take hours.
fn run_million_names() {
  start = Clock.monotonic()
  var fields = List.filled_by(1_000_000, at => Field { name: "f{at}", low: 0, high: 9 })
  tree = split(0, 4, leaf(0), leaf(1))
  reason = explain(Model.new(fields, [tree], 1), List.filled(fields.size, 9))
  if "{reason}" != "yes, because f0 is at least 5" { panic("a million fields gave {reason}") }

  fields[999_999].name = "f0"
  _ = Model.new(fields, [tree], 1) catch error {
    if "{error}" != "fields 0 and 999999 are both named f0" { panic("a repeat gave {error}") }
    Console.print(
      "1000000 fields, accepted and then refused: {(Clock.monotonic() - start).ms()} ms"
    )
    return
  }

  panic("a repeated name was accepted")
}

fn run(title: Str, model: Model, records: [List<Int>], edit rng: Rng, max_steps: Size? = none) {
  var times = List<Duration>()
  for record in records {
    start = Clock.monotonic()
    reason = explain(model, record, max_steps)
    times.push(Clock.monotonic() - start)
    if not reason.matches(record) { panic("a reason doesn't match its own record") }
    check_reason(model, reason, edit rng)
  }

  Console.print("{title}: {times.sorted().map(time => time.ms())} ms")
}

fn check_reason(model: Model, reason: Reason, edit rng: Rng) {
  for _ in 0..200 {
    corner = reason.ranges.map(range => if rng.below(2) == 0 { range.low } else { range.high })
    if model.verdict(corner) != reason.verdict { panic("a reason isn't enough") }
  }

  for fact in reason.facts {
    for evidence in [some(fact.without), fact.below, fact.above] {
      some(:flips(flip)) = evidence else continue
      var example = copy flip
      if model.verdict(example) == reason.verdict { panic("an example doesn't flip") }
      example[fact.field] = fact.value
      if not reason.matches(example) { panic("an example breaks another fact") }
    }
  }
}

const bins = 32

fn binned_fields(count: Int) -> List<Field> {
  List.filled_by(count, at => Field { name: "f{at}", low: 0, high: bins - 1 })
}

fn random_record(edit rng: Rng, field_count: Int) -> List<Int> {
  List.filled_by(field_count, _ => Int(rng.below(bins)))
}

// A training record, and the part of its target that the trees so far have missed.
data Row { record: List<Int>, residual: Int }

// Trains by gradient boosting, since random trees don't agree with each other as trained ones do.
// The target has a slope for each field, products of pairs of fields, and noise.
fn boosted(edit rng: Rng, field_count: Int, tree_count: Int, depth: Int) -> Model {
  terms = List.filled_by(
    field_count,
    _ => (rng.below(201) - 100, rng.below(9) - 4, rng.below(field_count)),
  )
  var rows = List<Row>()
  for _ in 0..3000 {
    record = random_record(edit rng, field_count)
    var residual = rng.below(2001) - 1000
    for field, (slope, twist, partner) in terms {
      residual += (record[field] - bins / 2) * (slope + twist * (record[partner] - bins / 2))
    }

    rows.push(Row { record, residual })
  }

  all = List.filled_by(rows.size, at => Int(at))
  Model.new(
    binned_fields(field_count),
    List.filled_by(tree_count, _ => grow(edit rows, all, depth)),
    0,
  )
}

fn grow(edit rows: [Row], members: [Int], depth: Int) -> Tree {
  if depth > 0 and best_split(rows, members) is some((field, cut)) {
    left = members.filter(at => rows[at].record[field] <= cut)
    right = members.filter(at => rows[at].record[field] > cut)

    // allow(may-not-terminate): depth counts down to 0.
    return split(field, cut, grow(edit rows, left, depth - 1), grow(edit rows, right, depth - 1))
  }

  score = members.sum(at => rows[at].residual) / members.size / 6
  for at in members { rows[at].residual -= score }
  leaf(score)
}

// The field and cut that most reduce the squared error.
fn best_split(rows: [Row], members: [Int]) -> (Int, Int)? {
  total = members.sum(at => rows[at].residual)
  var best: (Int, Int)? = none, best_fit = 0
  for field in 0..rows[0].record.size {
    var sums = [0; bins], counts = [0; bins], sum = 0, count = 0
    for at in members {
      sums[rows[at].record[field]] += rows[at].residual
      counts[rows[at].record[field]] += 1
    }

    for cut in 0..bins {
      sum += sums[cut]
      count += counts[cut]
      if count < 10 or members.size - count < 10 { continue }
      fit = sum.pow(2) / count + (total - sum).pow(2) / (members.size - count)
      if fit > best_fit { (best, best_fit) = ((field, cut), fit) }
    }
  }

  best
}
