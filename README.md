# reasons

This Stet package tells someone which facts settled an automatic verdict, as in "yes, because income
is at least 30001 and debt is at most 15000".

You give it a *model*, which has some fields, some decision trees and a threshold. Each tree gives a
record a whole-number score, and the verdict is yes if the scores add up to the threshold or more.
For any record, the package finds a *reason*, which is a minimal set of that record's facts.

**Every possible record that has those facts gets the same verdict, whatever its other facts are.**
That promise is proved. Each fact is widened into a range or a set of choices, and comes with an
example that gets the other verdict without it.

## Getting a reason

Add this folder to your project with `stet add DIR local/reasons`. Then build a model, and pass it
to `explain` with a record. A record is a list with one value for each field, in the fields' order.
This program prints the three lines below it.

```stet
import local/reasons { Field, Model, explain, leaf, split }

fn main() {
  fields: List<Field> = [
    Field { name: "age", low: 18, high: 100 },
    Field { name: "income", low: 0, high: 500_000 },
    Field { name: "debt", low: 0, high: 200_000 },
  ]

  // split(field, cut, left, right) goes left if record[field] <= cut.
  by_age = split(0, 25, leaf(-5), leaf(5))
  by_means = split(1, 30_000, leaf(-20), split(2, 15_000, leaf(30), leaf(10)))

  // The verdict is yes if the scores add up to 20 or more.
  model = Model.new(fields, [by_age, by_means], 20)

  reason = explain(model, [41, 62_000, 4_000])
  Console.print("{reason}")
  for fact in reason.facts {
    if fact.without is :flips(example) { Console.print("{fact.name} matters: see {example}") }
  }
}
```
```text
yes, because income is at least 30001 and debt is at most 15000
income matters: see [25, 30000, 4000]
debt matters: see [25, 62000, 15001]
```

Age isn't in the reason, because this income and debt get a yes at any age. Each example keeps the
other fact's value, and gets a no.

A record can have several minimal reasons, and this one needn't be the shortest. The package tries
to *free* each field in turn, by letting it take any value, and then widens the facts that are left
in the same order. So list first the fields that you'd rather leave out.

Values and scores are whole numbers, so you have to scale any fractions. There's a longer example in
demo/main.stet, which you can run with `stet build demo/main.stet -o tmp/demo && tmp/demo`.

## What's proved

The compiler proves these for every model and record, and none of them rests on a check at run time.
Some mention `max_steps`, an optional limit that lets a search give up and mark its part of the
answer as undecided. The sections below explain that, and choices, missing values and units.

**A reason is enough.** The verdict is yes exactly when the trees' scores add up to the threshold or
more. Every possible record that has the stated facts gets the same verdict, whichever choices it
has and whichever values it lacks, even with `max_steps`. `reason.matches` accepts exactly those
records.

**A reason is true of your record.** Each fact has the record's own value, and allows it. A fact
whose value is missing allows nothing else. Each fact's name belongs to its own field, and to no
other.

**All of a reason is needed.** Each fact has an example that gets the other verdict without it. Each
end of its range is the field's own, or has such an example just beyond it. Each choice or missing
value that it leaves out has one too, which fits the other facts. The only exceptions are marked as
undecided, and without `max_steps` there are none. Then no fact could be left out, and none could
take in a wider range, another choice or missing. That's true of the exact range, before a unit
rounds its words.

**Earlier fields go first.** A fact's example has the record's value for every later field. The
example for an end, a choice or missing has it for every later fact. So without `max_steps`, no
field is kept to free a later one, and no fact is cut short to widen a later one.

**The sentence is faithful.** It's true of the record, and every possible record that fits it gets
the same verdict, whatever the units are. It has the verdict and every fact. Its ends are rounded
just as "Units" describes, and it only leaves out an end that's the field's own. It lists the
choices that are allowed, or the rest if they're fewer, and it says "or missing" just when a range
allows that. A fact has a note just when something about it is undecided, and it's the note that
"Limiting the search" gives.

**A refusal is deserved.** A model or a record is refused just in the cases that "Reference" lists,
and the error names a field, tree or size that's really at fault. An empty range or an unknown field
is reported first, then the first repeated field name, then a fault to do with choices or codes, and
then the first unit below 1.

**The work is limited.** No search takes more than `max_steps`, or gives up before it has taken them
all, and nothing is undecided unless one gives up. A reason takes at most 161 searches for each
field that a tree splits on, however many cuts or numbers it has, and one for each of its choices or
its code. Other fields add no searches.

**It doesn't hang or crash.** `explain` never runs forever. No call of it panics, unless it runs out
of stack or memory, and the same goes for panics in `Field.with_choices`, `leaf`, `split`, `among`,
`Model.new`, scoring, matching and printing.

The claims are on `explain` in reasons.stet, on `find_flip` in search.stet, and in models.stet and
facts.stet.

### Where the proofs stop

- Searches and their steps are counted, but nothing is proved about time or memory. Large trees and
  long lists of choices make each step slower, so `max_steps` doesn't limit a call's time.
- A `Field` that you write out with choices panics if you also give it a code, a unit or another
  range. That happens before `Model.new` could refuse it, so use `Field.with_choices`.
- The sentence's proof is for a reason as `explain` returns it, and doesn't cover how a name reads.
  Any text is a name, for a field or a choice, and is printed as given. So one choice named "student
  or retired" is printed just as the two choices "student" and "retired" are.
- Trees and searches are walked by recursion, and the proofs don't cover the stack. A search goes
  one level deeper for each split that it settles.

## What's only tested

- A unit changes nothing in a reason but `fact.unit` and the words. The claims above hold for every
  unit, but they don't compare one model's reason with another's.
- Without `max_steps`, the sentence is the same however the scores are divided among trees. With or
  without it, adding fields that no tree uses doesn't change the sentence.
- A limit that no search reaches changes nothing, and a search that gives up doesn't discard the
  examples that others find.
- With `max_steps`, a range that's too hard to check whole is still widened part of the way.
- The example that shows a fact's need also settles the choice, or the missing value, that it has.
- A refusal is worded properly. An empty range is reported before an unknown field, and of the
  faults to do with choices or codes, the first is reported.
- A *scorecard*, where no tree splits on two fields, takes one step for each search. So it's fully
  decided with `max_steps: 1`.
- The models in the table of scorecards, unused fields and choices below take under 10 s. Their
  memory is measured by hand.
- A model with a million fields takes under a second to build, and a tree that's 100,000 levels deep
  works in a native program.

The tests also compare reasons on small random models with trying every record, in the fields'
order, and they read the printed sentences back to see which records they cover.

## Choices and missing values

A field may have named choices in place of numbers. A number field may have a *code*, which is a
value that means that the number is missing.

```stet
import local/reasons { Field, Model, among, explain, leaf, split }

fn main() {
  fields: List<Field> = [
    // A record gives a choice's position, from 0.
    Field.with_choices("purpose", ["car", "home", "travel", "study", "boat", "other"]),
    // The code for missing has to be outside the range.
    Field { name: "income", low: 0, high: 500_000, missing: -1 },
  ]

  // among(field, choices, left, right) goes left if record[field] is one of the choices.
  by_purpose = among(0, [2, 4], leaf(-20), leaf(10))

  // Missing goes right at a cut, unless you say otherwise.
  by_income = split(1, 30_000, leaf(-20), leaf(10), missing_goes_left: true)
  model = Model.new(fields, [by_purpose, by_income], 20)

  Console.print("{explain(model, [1, 20_000])}")
  Console.print("{explain(model, [1, -1])}")

  reason = explain(model, [1, 62_000])
  Console.print("{reason}")
  for fact in reason.facts {
    for choice in fact.choices {
      if choice.against is some(:flips(example)) {
        Console.print("not {choice.name}: see {example}")
      }
    }

    if fact.missing?.against is some(:flips(example)) {
      Console.print("not missing: see {example}")
    }
  }
}
```
```text
no, because income is at most 30000 or missing
no, because income is missing
yes, because purpose is anything but travel or boat and income is at least 30001
not travel: see [2, 62000]
not boat: see [4, 62000]
not missing: see [1, -1]
```

## Units

A number field may have a unit, so that its sentences have round numbers.

```stet
import local/reasons { Field, Model, explain, leaf, split }

fn main() {
  income = Field { name: "income", low: 0, high: 500_000, unit: 1000 }
  band = split(0, 30_000, leaf(0), split(0, 72_753, leaf(1), leaf(0)))
  model = Model.new([income], [band], 1)

  // Only the words are rounded.
  reason = explain(model, [50_000])
  Console.print("{reason}")
  Console.print("exactly {reason.facts[0].low} to {reason.facts[0].high}")

  // "From 31000" wouldn't be true of this record.
  Console.print("{explain(model, [30_500])}")
}
```
```text
yes, because income is from 31000 to 72000
exactly 30001 to 72753
yes, because income is from 30001 to 72000
```

A printed range's low end is rounded up to a multiple of the unit, and its high end down, so the
words may leave out a few numbers that would be enough. An end stays exact if it's the field's own,
or if rounding would take it past the record's own value. Ends that meet are printed as one number.
The unit is 1 unless you give it, and a field with choices has none.

## Limiting the search

`explain(model, record, max_steps: 500)` makes each of its searches give up after 500 steps, each of
which is one pass over the trees. The reason still guarantees the verdict. But it may keep a fact
that isn't needed, or leave out values that would be enough, and the evidence there is `:undecided`
in place of `:flips(example)`. The sentence follows such a fact with a note:

| Undecided | Note |
|-|-|
| `without`, whatever else is | (which may not be needed) |
| Only `below` | (the range may reach lower) |
| Only `above` | (the range may reach higher) |
| `below` and `above` | (the range may reach lower or higher) |
| Missing | (missing may be enough), after any note on the range |
| Any choice | (other choices may be enough) |

With very few steps, a note can doubt an end that the fact's own example settles. For instance,
`max_steps: 1` can give "a is 1 (the range may reach lower)", though the example in `fact.without`
already shows that 0 gets the other verdict.

There's no budget for a whole reason. One call makes at most 161 searches for each field that a tree
splits on, and one more for each choice or code of such a field. Each takes at most `max_steps`
steps. With 50 such fields, no choices or codes, and `max_steps: 500`, that's 4,025,000. Each search
also ranks the trees' leaves once, before its first step.

## Reference

| Name | What it is |
|-|-|
| `Model.new(fields, trees, threshold)` | A model. It fails with a `ModelError` for an empty range, a split on an unknown field, two fields with exactly the same name, a field with no choices or with two of one name, a code that's in its field's range, a cut on choices or a set on numbers, a set with an unknown choice, or a unit below 1. |
| `model.score(record)`, `model.verdict(record)` | The total, and `:yes` or `:no`. They fail with a `RecordError` unless the record is *possible*: it has one value for each field, which is in that field's range, is its code, or is the position of one of its choices. |
| `explain(model, record)` | A `Reason`, with its `verdict`, its `facts`, and the `ranges` that it allows for all the fields. Each is from `low` to `high`, and `also` any other choices or code. It fails as `score` does. |
| `reason.matches(record)` | Whether the reason holds for another record. |
| `fact.field`, `name`, `value`, `low`, `high` | The field, the record's value, and the range that's enough. Ranges include both ends. For a choice or a missing value, `low` and `high` are that value. |
| `fact.unit` | The field's unit, which is only used to print the fact. |
| `fact.allows(value)`, `fact.is_missing()` | Whether a number, a choice or the code fits the fact, and whether the record's own value is missing. |
| `fact.without` | `:flips(example)`, a record that has the values of all the other facts and gets the other verdict. |
| `fact.below`, `fact.above` | `:flips(example)`, just outside this range and inside all the others, or none at the end of the field. Both are none for a choice or a missing value. |
| `fact.choices` | Each of the field's choices, with its `name`. Its `against` is none if the fact allows it. Otherwise it's `:flips(example)`, which has that choice and fits all the other facts. |
| `fact.missing` | The field's `code`, if it has one, with an `against` of the same kind. |

## Time and memory

The search is exact, so at worst its time is exponential in the number of fields. **The times here
are examples, and not limits.** Another model of the same size, or another record, can take far
longer. These are times for one reason, from the gradient-boosted models in test/large.stet:

| Trees | Depth | Fields | Time |
|-:|-:|-:|-|
| 1500 | 1 | 60 | 1 ms |
| 100 | 4 | 20 | 10 to 20 ms |
| 100 | 6 | 20 | 15 to 260 ms |
| 300 | 4 | 30 | 0.1 to 3 s |
| 500 | 6 | 50 | 1.4 s, with `max_steps: 500` |

Choices have no order, which makes a search harder. These have 100 trees of depth 4 and 20 fields,
of which 8 have a code and 8 have choices:

| Choices in each of those 8 | Time |
|-|-|
| 6 | 10 to 90 ms |
| 2, 3, 4, 5, 8, 12, 20 and 50 | 60 to 250 ms |
| 12 | 0.1 to 0.9 s |
| 30 | 0.2 to 0.8 s, with `max_steps: 500`. Without it, similar models took 0.4 to 17 s. |

The trees that split on just one field are added up before any search, so it doesn't matter how a
scorecard or a lookup table is divided among trees. Fields that no tree uses are left out of the
searches. These are from test/scorecards.stet, test/unused.stet and test/choices.stet:

| Model | Time |
|-|-|
| A scorecard with 40 fields of 10 bands, and a tree for each band | 1 ms |
| A scorecard with 300 fields of 100 bands, as stumps | 0.1 s |
| 300 trees of depth 4 that use 30 of 262,144 fields | 0.2 to 2 s, and 220 MB |
| One field with 40,000 choices, two small number fields and 100 trees of depth 2 | 0.4 to 1 s |
| A lookup table of 30,000 choices | 10 ms, or up to 1 s inside a tree that splits on another field |

These can still be slow or large:
- **Trees that split on several fields,** when there's no limit. One record took 94 s under another
  model with 300 trees of depth 4. Giving such a model's fields a code for missing took one from 6 s
  to 162 s. 25 pairs of fields that each earn one point for agreeing took minutes. The scores' scale
  matters there. Doubling them and the threshold keeps every verdict, and makes that model quick.
- **Many cuts on one field in such trees.** Without a limit, time can grow with the square of their
  number, and two trees that cancel over 40,000 cuts take about 10 s. Memory grows with the number
  of trees times the depth of a search.
- **Many choices in deeper trees, or in several fields.** Each choice of a fact takes a search, so
  even with a limit, time can grow with the product of two fields' numbers of choices. Two that have
  30,000 each take about 3 s, and so does a scorecard with 300 fields of 100 choices. Fields of
  3,000 and 1,500 choices in 50 trained trees took 4 to 7 s. 100 random trees of depth 3, with large
  sets of 40,000 choices, took 1 to 20 s.
- **Examples.** Each has a value for every field, used or not, which is 2 MB with 262,144 fields. A
  fact has up to three, and one more for each choice or code that it leaves out. So hundreds of
  facts or choices take gigabytes in a model that wide.

A tree of any depth is accepted, but one that's too deep panics when the stack runs out. In a native
program, 650,000 levels worked and 700,000 ran out. A browser or another language's host has far
less stack.

## Working on the package

Run `stet test` as you work. Before a change lands, `stet prove --thorough` and
`stet test --thorough --scripts` have to pass. NOTES.md has the rules that a change must keep.

A proof can pass here and fail in a project that imports the package. slow/importing.sh makes such a
project, runs the examples above in it and proves the claims. The gate doesn't run it, so run it
after you change a proof or an example.

| Files | What they do |
|-|-|
| reasons, promises, widening | `explain` frees the fields and widens the facts. Its claims are written in the terms that promises.stet defines. |
| facts | It holds what a reason says, and prints the sentence. |
| models, fields, trees, tree_faults | They define a model, refuse a bad one, and score a record. |
| plans, slots, chains, cards | They arrange the trees once for each reason. Each field that's used gets a *slot*, and the trees that split on just that field are added up on its *card*. |
| search, leaves, regions, labels | They search a region of records for one that gets the other verdict. A *label* is a choice or a code. |
| ballots, tallies, polls, disputes | They work out what trees that disagree have to lose, and where to split a region. Tallies are for numbers, and polls for labels. |
| ceilings | It says how large each sum can get. |
| proofs/ | It has the lemmas, and the proofs that took long to find. |
| x.tests, tests/, test/ | They test one module, the package as a user sees it, and large models. |

Spec functions, and the plain models in the tests, look like the code that they check. Keep them
apart from it, so that one slip can't change both.
