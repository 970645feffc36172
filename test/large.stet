// Explains records under models that are far too large to try every record, and prints how long
// each took. It checks every example, and samples the corners of each reason.

import random { Rng }
import reasons { Field, Model, Tree, among, explain, leaf, split }
import ./checking { check_by_sampling, check_sentence, refusal, timed_reason }
import ./shapes { with_idle_cut }
import ./training { binned_fields, boosted, mixed_fields, random_record }

// The cases draw from one generator, so their order decides which models the README's times are
// for.
fn main() {
  var rng = random.new(1)
  run_boosted(edit rng)
  run_many_fields(edit rng)
  run_many_cuts(edit rng)
  run_deep_cards(edit rng)
  run_million_fields()
  run_boosted_labels(edit rng)
  run_many_choices(edit rng)
  run_many_cuts_with_code(edit rng)
  run_deep_search(edit rng)
}

fn run(title: Str, model: Model, records: [List<Int>], edit rng: Rng, max_steps: Size? = none) {
  var times = List<Duration>()
  for record in records {
    (reason, time) = timed_reason(model, record, max_steps)
    times.push(time)
    if not reason.matches(record) { panic("a reason doesn't match its own record") }
    check_by_sampling(model, reason, edit rng)
  }

  Console.print("{title}: {times.sorted().map(time => time.ms())} ms")
}

fn run_boosted(edit rng: Rng) {
  for (field_count, tree_count, depth) in [
    (20, 100, 4),
    (30, 300, 4),
    (20, 100, 6),
    (60, 1500, 1),
  ] {
    model = boosted(edit rng, binned_fields(field_count), tree_count, depth)
    records = List.filled_by(5, _ => random_record(edit rng, model.fields))
    run("{tree_count} trees of depth {depth}, {field_count} fields", model, records, edit rng)
  }

  hard = boosted(edit rng, binned_fields(50), 500, 6)
  record = random_record(edit rng, hard.fields)
  run("500 trees of depth 6, 50 fields, 500 steps", hard, [record], edit rng, max_steps: 500)
}

fn run_boosted_labels(edit rng: Rng) {
  mixes: List<(List<Int>, Size?)> = [
    ([6], none),
    ([12], none),
    ([2, 3, 4, 5, 8, 12, 20, 50], none),
    ([30], 500),
  ]
  for (choice_counts, max_steps) in mixes {
    model = boosted(edit rng, mixed_fields(choice_counts), 100, 4)
    records = List.filled_by(10, _ => random_record(edit rng, model.fields))
    limit: Text = if max_steps is some(steps) { ", {steps} steps" } else { "" }
    title = "100 trees of depth 4, with codes and {choice_counts} choices{limit}"
    run(title, model, records, edit rng, max_steps)
  }
}

fn run_many_fields(edit rng: Rng) {
  votes = List.filled_by(1000, field => split(field, 15, leaf(-1), leaf(1)))
  model = Model.new(binned_fields(1000), votes, 0)
  run("1000 fields", model, [random_record(edit rng, model.fields)], edit rng)
}

fn amount() -> Field { Field { name: "amount", low: 0, high: 1 << 60 } }

// A stump for each cut from 0 to 19,999, out of order. Missing goes left at every other one.
fn stairs() -> List<Tree> {
  List.filled_by(20_000, at => split(0, at * 7919 % 20_000, leaf(0), leaf(1), at % 2 == 0))
}

fn run_many_cuts(edit rng: Rng) {
  run("20000 cuts on one field", Model.new([amount()], stairs(), 10_000), [[3], [19_000]], edit rng)

  var chain = leaf(5000)
  for cut in reverse 0..5000 { chain = split(0, cut, leaf(cut), chain) }
  run("a tree of depth 5000", Model.new([amount()], [chain], 2500), [[3], [9000]], edit rng)
}

fn run_many_cuts_with_code(edit rng: Rng) {
  model = Model.new([Field { ..amount(), missing: -1 }], stairs(), 10_000)
  run("20000 cuts on a field with a code", model, [[3], [-1]], edit rng)
}

fn run_many_choices(edit rng: Rng) {
  branch = Field.with_choices("branch", List.filled_by(5000, at => "b{at}"))
  listing = among(0, [17, 4999], leaf(0), leaf(1))
  run("5000 choices", Model.new([branch], [listing], 1), [[0], [17]], edit rng)

  var chain = leaf(5000)
  for choice in reverse 0..5000 { chain = among(0, [choice], leaf(choice), chain) }
  run("5000 choices, with a split for each", Model.new([branch], [chain], 2500), [[3]], edit rng)
}

// The proofs don't cover running out of stack, so these have the depth that the README promises.
fn deep_trees() -> List<Tree> {
  var rising = leaf(100_000), falling = leaf(0)
  for cut in 0..100_000 {
    rising = split(0, 99_999 - cut, leaf(99_999 - cut), rising)
    falling = split(0, cut, falling, leaf(cut + 1))
  }

  [rising, falling]
}

fn run_deep_cards(edit rng: Rng) {
  model = Model.new([amount()], deep_trees(), 100_000)
  run("2 trees of depth 100000", model, [[3], [200_000]], edit rng)
}

fn run_deep_search(edit rng: Rng) {
  spare = Field { name: "spare", low: 0, high: 9 }
  model = Model.new([amount(), spare], deep_trees().map(tree => with_idle_cut(tree, 1)), 100_000)
  run("2 trees of depth 100000, on 2 fields", model, [[3, 0], [200_000, 0]], edit rng)
}

fn run_million_fields() {
  // Comparing every pair of these names would take hours.
  digits = List.filled_by(1_000_000, at => Field { name: "f{at}", low: 0, high: 9 })
  accept_then_refuse(
    "1000000 fields",
    digits,
    split(0, 4, leaf(0), leaf(1)),
    value: 9,
    sentence: "yes, because f0 is at least 5",
    spoil: field => Field { ..field, name: "f0" },
    words: "fields 0 and 999999 are both named f0",
  )

  rounded = List.filled_by(1_000_000, at => Field { ..amount(), name: "f{at}", unit: at + 1 })
  accept_then_refuse(
    "1000000 units",
    rounded,
    split(999_999, 4, leaf(0), leaf(1)),
    value: 1 << 59,
    sentence: "yes, because f999999 is at least 1000000",
    spoil: field => Field { ..field, unit: 0 },
    words: "f999999 has a unit of 0, which is less than 1",
  )
}

// Checks the sentence for a record that has this value in every field. Then it spoils the last
// field, and checks the words that the model is refused with.
fn accept_then_refuse(
  title: Str,
  take fields: List<Field>,
  tree: Tree,
  value: Int,
  sentence: Str,
  spoil: fn(Field) -> Field,
  words: Str,
) {
  start = Clock.monotonic()
  check_sentence(explain(Model.new(fields, [tree], 1), List.filled(fields.size, value)), sentence)

  last = fields.size - 1
  fields[last] = spoil(fields[last])
  found = refusal(fields, [tree])
  if found != words { panic("expected \"{words}\", and got \"{found}\"") }
  Console.print("{title}, accepted and then refused: {(Clock.monotonic() - start).ms()} ms")
}
