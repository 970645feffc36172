// Checks that fields with tens of thousands of choices are explained promptly.

import random { Rng }
import reasons { Field, Model, Tree, among, leaf, split }
import ./training { random_record }
import ./checking { check_by_sampling, check_outline, check_sentence, prompt_reason }

fn main() {
  var rng = random.new(1)
  run_postal_codes(edit rng)
  for set_size in [200, 25_000] {
    for position in [0, 2] { run_drawn_codes(edit rng, set_size, position) }
  }

  run_lookup()
  for most_points in [1, 100, 1_000_000] { run_drawn_lookup(edit rng, most_points) }
}

fn choice_field(name: Str, count: Int) -> Field {
  Field.with_choices(name, List.filled_by(count, at => "c{at}"))
}

fn one_of(choices: [Int]) -> Text {
  names = choices.map(choice => "c{choice}")
  "{names[..names.size - 1].join(", ")} or {names[names.size - 1]}"
}

fn small_field(name: Str) -> Field { Field { name, low: 0, high: 31 } }

fn run_postal_codes(edit rng: Rng) {
  trees = List.filled_by(
    100,
    t => among(
      0,
      List.filled_by(200, j => (199 * t + 7 * j * j + j * t) % 40_000),
      split(1, t % 31, leaf(t % 19 - 9), leaf(7 * t % 19 - 9)),
      split(2, 5 * t % 31, leaf(3 * t % 19 - 9), leaf(11 * t % 19 - 9)),
    ),
  )

  model = Model.new([choice_field("f0", 40_000), small_field("f1"), small_field("f2")], trees, 0)
  reason = prompt_reason("40000 choices in 100 trees", model, [0, 3, 3])
  check_outline(
    reason,
    2,
    "no, because f0 is anything but c1267, c1607, c4007, ",
    ", c39479 or c39607 and f2 is from 2 to 7",
  )
  left_out = reason.facts[0].choices.count(choice => choice.against is not none)
  if left_out != 44 { panic("{left_out} choices were left out") }
  check_by_sampling(model, reason, edit rng)
}

// Draws a model like that one, with the choices at this position among the fields.
fn run_drawn_codes(edit rng: Rng, set_size: Int, position: Int) {
  var fields: List<Field> = [small_field("x"), small_field("y")]
  fields.insert(position, choice_field("code", 40_000))
  numbers = [0, 1, 2].filter(field => field != position)
  trees = List.filled_by(100, _ => {
    stumps = numbers.map(
      field => split(field, rng.below(31), leaf(rng.below(19) - 9), leaf(rng.below(19) - 9))
    )
    among(position, List.filled_by(set_size, _ => Int(rng.below(40_000))), stumps[0], stumps[1])
  })

  model = Model.new(fields, trees, 0)
  title = "40000 choices as field {position}, in sets of up to {set_size}"
  reason = prompt_reason(title, model, random_record(edit rng, model.fields))
  check_by_sampling(model, reason, edit rng)
}

// One tree that gives each choice of the first field its points.
fn lookup(points: [Int]) -> Tree {
  var chain = leaf(0)
  for choice, earned in reverse points { chain = among(0, [choice], leaf(earned), chain) }
  chain
}

fn run_lookup() {
  all = List.filled_by(30_000, at => Int(at))
  model = Model.new([choice_field("f0", all.size)], [lookup(all.map(at => at % 100))], 50)
  reason = prompt_reason("a lookup of 30000 choices", model, [3])
  check_sentence(reason, "no, because f0 is {one_of(all.filter(at => at % 100 < 50))}")
  for at, choice in reason.facts[0].choices {
    if at % 100 >= 50 and choice.against != :flips([at]) { panic("c{at} lacks its example") }
  }
}

// Draws a lookup, and writes it as one tree, as a tree for each choice, and as part of a tree that
// splits on a second field too. One more tree splits on both, but never changes the score.
fn run_drawn_lookup(edit rng: Rng, most_points: Int) {
  all = List.filled_by(30_000, at => Int(at))
  points = all.map(_ => Int(rng.below(most_points + 1)))
  fields: List<Field> = [choice_field("f0", all.size), Field { name: "f1", low: 0, high: 9 }]
  idle = among(0, all.filter(_ => rng.below(2) == 0), split(1, 4, leaf(0), leaf(0)), leaf(0))
  threshold = points.sorted()[20_000]
  enough = all.filter(at => points[at] >= threshold)
  rest = all.filter(at => points[at] < threshold)
  words = if rest.size < enough.size { "anything but {one_of(rest)}" } else { one_of(enough) }

  forms: List<(Str, List<Tree>)> = [
    ("one tree", [lookup(points)]),
    ("a tree for each", all.map(at => among(0, [at], leaf(points[at]), leaf(0)))),
    ("a larger tree", [split(1, 4, lookup(points), lookup(points))]),
  ]
  for (form, trees) in forms {
    model = Model.new(copy fields, trees + [copy idle], threshold)
    title = "30000 choices with up to {most_points} points, in {form}"
    check_sentence(prompt_reason(title, model, [enough[0], 0]), "yes, because f0 is {words}")
  }
}
