// Reads printed sentences as a person would, and checks what they'd conclude.

import random
import ./reasons { Field, Model, explain, leaf, split }
import ./worlds { every_record, plain_verdict, random_record, small_model }

// What one clause tells a reader, who takes an end that isn't mentioned to be unlimited.
data Clause {
  name: Text,
  low: Int = Int.min_value(),
  high: Int = Int.max_value(),
  is_doubted: Bool,
}

fn number(word: Str) -> Int { word.to_int() else panic("{word} isn't a number") }

fn read_clause(text: Str) -> Clause {
  plain = text.trim_suffix(" (which may not be needed)")
  is_doubted = plain != text
  match plain.words().list() {
    [name, "is", value] => Clause { name, low: number(value), high: number(value), is_doubted }
    [name, "is", "at", "least", low] => Clause { name, low: number(low), is_doubted }
    [name, "is", "at", "most", high] => Clause { name, high: number(high), is_doubted }
    [name, "is", "from", low, "to", high] => Clause {
      name,
      low: number(low),
      high: number(high),
      is_doubted,
    }
    else => panic("can't read {text}")
  }
}

fn read_sentence(sentence: Str, verdict: Verdict) -> List<Clause> {
  opening = if verdict is :yes { "yes, " } else { "no, " }
  if sentence == "{opening}whatever the facts are" { return [] }
  clauses = sentence.strip_prefix("{opening}because ") else panic("can't read {sentence}")
  clauses.split_text(" and ").map(clause => read_clause(clause))
}

fn Clause.describes(self, model: Model, record: [Int]) -> Bool {
  field = model.fields.find_where(each => each.name == @name) else panic("no field is {@name}")
  @low <= record[field] <= @high
}

test "a sentence promises a verdict to just the records that its reason matches" (seed: u64) {
  var rng = random.new(seed)
  model = small_model(edit rng)
  record = random_record(edit rng, model)
  verdict = plain_verdict(model, record)
  limits: List<Size?> = [none, 0, 1, 2]
  for max_steps in limits {
    reason = explain(model, record, max_steps)
    clauses = read_sentence("{reason}", verdict)
    expect clauses.map(clause => clause.is_doubted)
      == reason.facts.map(fact => fact.without is :undecided)

    for other in every_record(model) {
      is_described = clauses.all(clause => clause.describes(model, other))
      expect is_described == reason.matches(other)
      if is_described { expect plain_verdict(model, other) == verdict }
    }
  }
}

test "a sentence has every fact, however many there are" {
  fields = List.filled_by(100, at => Field { name: "f{at}", low: 0, high: 9 })
  unanimous = Model.new(fields, List.filled_by(100, at => split(at, 4, leaf(0), leaf(1))), 100)
  clauses = read_sentence("{explain(unanimous, List.filled(100, 7))}", :yes)
  expect clauses == fields.map(field => Clause { name: field.name, low: 5, is_doubted: false })
}

test "an undecided end is printed, as one that has an example is" {
  (below, above) = (each(Evidence.undecided, :flips([2])), each(Evidence.undecided, :flips([7])))
  fact = Fact { field: 0, name: "x", value: 4, low: 3, high: 6, without: :flips([0]), below, above }
  expect "{fact}" == "x is from 3 to 6"
  expect "{Fact { ..fact, below: none }}" == "x is at most 6"
  expect "{Fact { ..fact, above: none }}" == "x is at least 3"
  expect "{Fact { ..fact, without: :undecided }}" == "x is from 3 to 6 (which may not be needed)"
}
