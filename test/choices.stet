// Checks that fields with tens of thousands of choices are explained promptly.

import reasons { Field, Model, Tree, among, leaf }
import ./checking { check_sentence, prompt_reason }

fn main() { run_lookup() }

fn choice_field(name: Str, count: Int) -> Field {
  Field.with_choices(name, List.filled_by(count, at => "c{at}"))
}

fn one_of(choices: [Int]) -> Text {
  names = choices.map(choice => "c{choice}")
  "{names[..names.size - 1].join(", ")} or {names[names.size - 1]}"
}

// One tree that gives each choice of the first field its points.
fn lookup(points: [Int]) -> Tree {
  var chain = leaf(0)
  for choice, earned in reverse points { chain = among(0, [choice], leaf(earned), chain) }
  chain
}

fn run_lookup() {
  all = List.filled_by(30_000, at => Int(at))
  model = Model.new([choice_field("f0", all.size)], [lookup(all.map(at => at % 100))], 50)
  reason = prompt_reason("a lookup of 30000 choices", model, [3])
  check_sentence(reason, "no, because f0 is {one_of(all.filter(at => at % 100 < 50))}")
  for at, choice in reason.facts[0].choices {
    if at % 100 >= 50 and choice.against != :flips([at]) { panic("c{at} lacks its example") }
  }
}
