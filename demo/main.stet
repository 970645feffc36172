// Tells two people who asked for a loan which of their facts settled it.

import reasons { Field, Model, leaf, split }

// These are the fields' positions in a record.
const age = 0
const income = 1
const debt = 2
const late_payments = 3
const years_in_job = 4

fn loan_model() -> Model {
  fields: List<Field> = [
    Field { name: "age", low: 18, high: 100 },
    Field { name: "income", low: 0, high: 500_000 },
    Field { name: "debt", low: 0, high: 200_000 },
    Field { name: "late payments", low: 0, high: 24 },
    Field { name: "years in job", low: 0, high: 50 },
  ]

  means = split(income, 30_000, leaf(-20), split(income, 80_000, leaf(10), leaf(30)))
  burden = split(debt, 15_000, leaf(15), split(income, 80_000, leaf(-25), leaf(-5)))
  history = split(late_payments, 0, leaf(20), split(late_payments, 2, leaf(0), leaf(-40)))
  stability = split(years_in_job, 1, split(age, 25, leaf(0), leaf(-10)), leaf(10))
  Model.new(fields, [means, burden, history, stability], 15)
}

fn tell(name: Str, model: Model, record: [Int]) {
  reason = reasons.explain(model, record)
  Console.print("{name} {record}: {reason}.")
  for fact in reason.facts {
    :flips(example) = fact.without else continue  // There always is one, unless you set max_steps.
    Console.print(
      "  Without {fact.name}, it would also cover {example}, which gets {model.verdict(example).name}."
    )
  }
}

fn main() {
  model = loan_model()
  Console.print("A record is [{model.fields.map(field => field.name).join(", ")}].")
  tell("Ann", model, [41, 62_000, 4_000, 1, 7])
  tell("Bob", model, [23, 45_000, 28_000, 4, 3])
}
