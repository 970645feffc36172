// Explains records under models that are far too large to try every record, and prints how long
// each took. It checks every example, and samples the corners of each reason.

import random { Rng }
import reasons { Field, Model, among, explain, leaf, split }
import ./checking { check_by_sampling }
import ./shapes { with_idle_cut }
import ./training { binned_fields, boosted, mixed_fields, random_record }

fn main() {
  var rng = random.new(1)
  for (field_count, tree_count, depth) in [
    (20, 100, 4),
    (30, 300, 4),
    (20, 100, 6),
    (60, 1500, 1),
  ] {
    model = boosted(edit rng, binned_fields(field_count), tree_count, depth)
    records = List.filled_by(5, _ => random_record(edit rng, model.fields))
    run("{tree_count} trees of depth {depth}, {field_count} fields", model, records, edit rng)
  }

  hard = boosted(edit rng, binned_fields(50), 500, 6)
  run(
    "500 trees of depth 6, 50 fields, 500 steps",
    hard,
    [random_record(edit rng, hard.fields)],
    edit rng,
    500,
  )

  votes = List.filled_by(1000, field => split(field, 15, leaf(-1), leaf(1)))
  run(
    "1000 fields",
    Model.new(binned_fields(1000), votes, 0),
    [random_record(edit rng, binned_fields(1000))],
    edit rng,
  )

  line: List<Field> = [Field { name: "amount", low: 0, high: 1 << 60 }]
  stairs = List.filled_by(20_000, at => split(0, at * 7919 % 20_000, leaf(0), leaf(1)))
  run("20000 cuts on one field", Model.new(line, stairs, 10_000), [[3], [19_000]], edit rng)

  var chain = leaf(5000)
  for cut in reverse 0..5000 { chain = split(0, cut, leaf(cut), chain) }
  run("a tree of depth 5000", Model.new(line, [chain], 2500), [[3], [9000]], edit rng)

  // The proofs don't cover running out of stack, so these try the depth that the README promises.
  var rising = leaf(100_000), falling = leaf(0)
  for cut in 0..100_000 {
    rising = split(0, 99_999 - cut, leaf(99_999 - cut), rising)
    falling = split(0, cut, falling, leaf(cut + 1))
  }

  deep = Model.new(copy line, [rising, falling], 100_000)
  run("2 trees of depth 100000", deep, [[3], [200_000]], edit rng)

  run_million_names()
  run_million_units()
  run_labels(edit rng)

  searched = deep.trees.map(tree => with_idle_cut(tree, 1))
  two = Model.new(line + [Field { name: "spare", low: 0, high: 9 }], searched, 100_000)
  run("2 trees of depth 100000, on 2 fields", two, [[3, 0], [200_000, 0]], edit rng)
}

fn run_labels(edit rng: Rng) {
  mixes: List<(List<Int>, Size?)> = [
    ([6], none),
    ([12], none),
    ([2, 3, 4, 5, 8, 12, 20, 50], none),
    ([30], 500),
  ]
  for (choice_counts, max_steps) in mixes {
    model = boosted(edit rng, mixed_fields(choice_counts), 100, 4)
    records = List.filled_by(10, _ => random_record(edit rng, model.fields))
    limit: Text = if max_steps is some(steps) { ", {steps} steps" } else { "" }
    run(
      "100 trees of depth 4, with codes and {choice_counts} choices{limit}",
      model,
      records,
      edit rng,
      max_steps,
    )
  }

  branch = Field.with_choices("branch", List.filled_by(5000, at => "b{at}"))
  run(
    "5000 choices",
    Model.new([branch], [among(0, [17, 4999], leaf(0), leaf(1))], 1),
    [[0], [17]],
    edit rng,
  )

  var chain = leaf(5000)
  for choice in reverse 0..5000 { chain = among(0, [choice], leaf(choice), chain) }
  run("5000 choices, with a split for each", Model.new([branch], [chain], 2500), [[3]], edit rng)

  line: List<Field> = [Field { name: "amount", low: 0, high: 1 << 60, missing: -1 }]
  stairs = List.filled_by(20_000, at => split(0, at * 7919 % 20_000, leaf(0), leaf(1), at % 2 == 0))
  run("20000 cuts on a field with a code", Model.new(line, stairs, 10_000), [[3], [-1]], edit rng)
}

// Comparing every pair of these names would take hours.
fn run_million_names() {
  start = Clock.monotonic()
  var fields = List.filled_by(1_000_000, at => Field { name: "f{at}", low: 0, high: 9 })
  tree = split(0, 4, leaf(0), leaf(1))
  reason = explain(Model.new(fields, [tree], 1), List.filled(fields.size, 9))
  if "{reason}" != "yes, because f0 is at least 5" { panic("a million fields gave {reason}") }

  fields[999_999].name = "f0"
  _ = Model.new(fields, [tree], 1) catch error {
    if "{error}" != "fields 0 and 999999 are both named f0" { panic("a repeat gave {error}") }
    Console.print(
      "1000000 fields, accepted and then refused: {(Clock.monotonic() - start).ms()} ms"
    )
    return
  }

  panic("a repeated name was accepted")
}

fn run_million_units() {
  start = Clock.monotonic()
  var fields =
    List.filled_by(1_000_000, at => Field { name: "f{at}", low: 0, high: 1 << 60, unit: at + 1 })
  tree = split(999_999, 4, leaf(0), leaf(1))
  reason = explain(Model.new(fields, [tree], 1), List.filled(fields.size, 1 << 59))
  if "{reason}" != "yes, because f999999 is at least 1000000" {
    panic("a million units gave {reason}")
  }

  fields[999_999].unit = 0
  _ = Model.new(fields, [tree], 1) catch error {
    if error != :unit_below_one("f999999", 0) { panic("a unit of 0 gave {error}") }
    Console.print("1000000 units, accepted and then refused: {(Clock.monotonic() - start).ms()} ms")
    return
  }

  panic("a unit of 0 was accepted")
}

fn run(title: Str, model: Model, records: [List<Int>], edit rng: Rng, max_steps: Size? = none) {
  var times = List<Duration>()
  for record in records {
    start = Clock.monotonic()
    reason = explain(model, record, max_steps)
    times.push(Clock.monotonic() - start)
    if not reason.matches(record) { panic("a reason doesn't match its own record") }
    check_by_sampling(model, reason, edit rng)
  }

  Console.print("{title}: {times.sorted().map(time => time.ms())} ms")
}
