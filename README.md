# reasons

A Stet package that tells someone which facts settled an automatic verdict.

You give it decision trees whose whole-number scores are added and compared with a threshold, the
range of each field, and one record. It returns a minimal set of that record's facts that guarantees
the verdict, whatever the other facts might be. Each fact is widened into a range, and comes with an
example that flips the verdict without it.

## Using it

Add this folder to your project with `stet add DIR local/reasons`.

```stet
import local/reasons { Field, Model, explain, leaf, split }

fn main() {
  fields: List<Field> = [
    Field { name: "age", low: 18, high: 100 },
    Field { name: "income", low: 0, high: 500_000 },
    Field { name: "debt", low: 0, high: 200_000 },
  ]

  // split(field, cut, left, right) goes left if record[field] <= cut.
  by_age = split(0, 25, leaf(-5), leaf(5))
  by_means = split(1, 30_000, leaf(-20), split(2, 15_000, leaf(30), leaf(10)))

  // The verdict is yes if the scores add up to 20 or more.
  model = Model.new(fields, [by_age, by_means], 20)

  reason = explain(model, [41, 62_000, 4_000])
  Console.print("{reason}")
  for fact in reason.facts {
    if fact.without is :flips(example) { Console.print("{fact.name} matters: see {example}") }
  }
}
```
```text
yes, because income is at least 30001 and debt is at most 15000
income matters: see [25, 30000, 4000]
debt matters: see [25, 62000, 15001]
```

demo/main.stet is a longer example: `stet build demo/main.stet -o tmp/demo && tmp/demo`.

| Name | What it is |
|-|-|
| `Model.new(fields, trees, threshold)` | A model. It fails with a `ModelError` for an empty range, a split on an unknown field, or two fields with exactly the same name. |
| `model.score(record)`, `model.verdict(record)` | The total, and `:yes` or `:no`. They fail with a `RecordError` unless the record is *possible*: it has one value for each field, in that field's range. |
| `explain(model, record)` | A `Reason`, with its `verdict`, its `facts`, and the `ranges` that it allows for all the fields. It fails as `score` does. |
| `reason.matches(record)` | Whether the reason holds for another record. |
| `fact.field`, `name`, `value`, `low`, `high` | The field, the record's value, and the range that's enough. Ranges include both ends. |
| `fact.without` | `:flips(example)`, a record that has the values of all the other facts and gets the other verdict. |
| `fact.below`, `fact.above` | `:flips(example)`, just outside this range and inside all the others, or none at the end of the field. |

Scale fractions to whole numbers, and give categories numbers.

A record can have several minimal reasons, and this one needn't be the shortest. Fields are freed,
and then widened, in their order, so list first the ones that you'd rather leave out.

## Large models

The search is exact, so at worst its time is exponential in the number of fields. These are times
for one reason, from the gradient-boosted models in test/large.stet:

| Trees | Depth | Fields | Time |
|-:|-:|-:|-|
| 1500 | 1 | 60 | 10 ms |
| 100 | 4 | 20 | 10 to 20 ms |
| 100 | 6 | 20 | 15 to 260 ms |
| 300 | 4 | 30 | 0.1 to 3 s |
| 500 | 6 | 50 | 1.4 s, with `max_steps: 500` |

`explain(model, record, max_steps: 500)` makes each of its searches give up after 500 steps, each of
which is one pass over the trees. The reason still guarantees the verdict. But it may keep a fact
that isn't needed, or a range that could be wider, and the evidence there is `:undecided` in place
of `:flips(example)`. The sentence follows such a fact with a note:

| Undecided | Note |
|-|-|
| `without`, whatever the ends are | (which may not be needed) |
| Only `below` | (the range may reach lower) |
| Only `above` | (the range may reach higher) |
| `below` and `above` | (the range may reach lower or higher) |

There's no budget for a whole reason. One call makes at most 161 searches for each field that a tree
splits on, so it takes at most 161 × those fields × `max_steps` steps. With 50 such fields and
`max_steps: 500`, that's 4,025,000. Each search also ranks the trees' leaves once, before its first
step.

Without a limit, time can also grow with the square of the number of cuts on one field, and memory
with the number of trees times the depth of a search. Two trees that cancel over 40,000 cuts take
10 to 15 s, and 8,000 stumps that cancel over 4,000 fields take 760 MB.

A tree of any depth is accepted, but one that's too deep panics when the stack runs out. In a native
program, 550,000 levels worked and 600,000 ran out. A browser or another language's host has far less
stack.

## What's proved

These hold for every model and record. The claims are on `explain` in reasons.stet, on `find_flip`
in search.stet, and in models.stet and facts.stet. None of them rests on a check at run time.

- The verdict is yes exactly when the trees' scores add up to the threshold or more.
- Every possible record that has the stated facts gets the same verdict, even with `max_steps`.
  `matches` accepts exactly those records.
- Each fact has the record's own value, and a range that includes it.
- Unless it's marked `:undecided`, each fact has an example that flips the verdict without it, and
  each end of its range is the field's own or has such an example just beyond it.
- Without `max_steps`, nothing is undecided. So no fact could be left out, and no range could be wider.
- Earlier fields go first. A fact's example has the record's value for every later field, and an
  end's example has it for every later fact. So without `max_steps`, no field is kept to free a
  later one, and no range is cut short to widen a later one.
- Every search has the caller's `max_steps`. It never takes more, and only gives up once it has
  taken them all. Unless one gives up, nothing is undecided.
- A reason takes at most 161 searches for each field that a tree splits on, however many cuts or
  values it has, and other fields add none.
- The printed sentence has the verdict and every fact. It only leaves out an end of a range that's
  the field's own. It says so if a fact may not be needed, and otherwise marks each undecided end. A
  fact whose evidence is all decided has no note.
- Each fact's name belongs to its own field, and to no other.
- A model or a record is refused just in the cases that the table gives, and the error names a
  field, tree or size that's really at fault. A repeated name is only reported if the model has no
  other fault, and it's the first repeat.
- `explain` never runs forever. It never panics, and nor does building a model, scoring, matching or
  printing, unless it runs out of stack or memory.

**Where the proofs stop.** Trees and searches are walked by recursion, and the stack isn't covered.
A tree that's 100,000 levels deep is tested in a native program. A search goes one level deeper for
each cut that it settles. Searches and their steps are counted, but nothing is proved about how long
one takes. The sentence's proof is for a reason as `explain` returns it, and takes the fields' names
as they are, even one that reads like part of a sentence.

It's **only tested** that:
- A limit that no search reaches changes nothing, and a search that gives up doesn't discard the
  examples that others find.
- With `max_steps`, a range that's too hard to check whole is still widened part of the way.
- A refusal is worded properly, and an empty range is reported before an unknown field.
- A model with a million fields is quick to build. It takes under a second.

The tests also compare reasons on small random models with trying every record, in the fields' order,
and read the printed sentences back to see which records they cover.

slow/importing.sh runs the example above, and proves the claims, in a project that imports the
package. The gate doesn't run it, so run it after you change a proof.
