# Reviews

## 2027-01-09, at 007f5c3

No wrong verdict, fact, example or sentence was found. There are three bugs, and each takes minutes
where seconds would do.

**What was tried,** from a project that imports the package:
- 96,000 reasons on 16,000 random models were checked against a separate brute-force judge, and all
  agreed. They mixed choices, codes and units, had ties, had ranges, cuts, codes, units and scores at
  the ends of Int, and ran with no limit and with `max_steps` of 0, 1, 2 and 4.
- Boosted models, random forests of 0 or 1 votes, 4,000 tied stumps, long lists of rules and long
  lists of choices were timed, changing one thing at a time. Times are from a `stet build` on 4
  cores, with up to four runs at once.

### Bugs

**1. Fields that no tree uses turn seconds into minutes.**
- Input: with the helpers in test/large.stet, take `rng = random.new(1)`, then
  `boosted(edit rng, binned_fields(30), 300, 4)`, and then the next `random_record`. Put the same
  trees and threshold in a model with `binned_fields(262_144)`, and pad the record with zeros. A
  model of word counts or hashed features has that many fields, and uses few of them.
- Right answer: the same sentence in a few seconds, since the extra fields can't affect it. With 30
  fields it takes 2.5 s, and the README says that other fields add no searches.
- What happened: it took **377 s**. The next record went from 0.2 s to 37 s.

**2. One field with many choices takes minutes, even with `max_steps`.**
- Input: three fields. f0 has 40,000 choices, "c0" to "c39999", as a list of postal codes would, and
  f1 and f2 are from 0 to 31. The threshold is 0, and the record is [0, 3, 3]. For t in 0..100, a
  tree is the following, where `set` has `(t * 199 + j * j * 7 + j * t) % 40_000` for j in 0..200:

  ```stet
  among(0, set,
    split(1, t % 31, leaf(t % 19 - 9), leaf(t * 7 % 19 - 9)),
    split(2, t * 5 % 31, leaf(t * 3 % 19 - 9), leaf(t * 11 % 19 - 9)))
  ```
- Right answer: "no, because f0 is anything but c1267, … or c39607 and f2 is from 2 to 7", with 44
  choices left out, in seconds. A Python script that goes through every choice finds those facts in
  1.2 s, and the record [1, 28, 28] takes the package 2 s.
- What happened: it gave that answer after **236 s**. With `max_steps: 500` it took **106 s**. With
  5,000, 10,000 and 20,000 in place of 40,000, and no limit, it took 8 s, 14 s and 201 s. The owner
  has accepted that many fields with dozens of choices may need a step limit. This is one such
  field, and the limit doesn't rescue it.

**3. A scorecard of single points takes minutes, and no time at all if its scores are doubled.**
- Input: 51 fields, f0 to f50, each from 0 to 1. Each of 25 pairs earns a point if its two answers
  agree, and f50 earns one more. So for i in 0..25, with a = 2 * i and b = a + 1, there are the trees
  `split(a, 0, leaf(0), split(b, 0, leaf(0), leaf(1)))` and
  `split(a, 0, split(b, 0, leaf(1), leaf(0)), leaf(0))`. The last tree is
  `split(50, 0, leaf(0), leaf(1))`, and the threshold is 26. The record is fifty 1s and then a 0.
- Right answer: "no, because f50 is 0", at once. With `leaf(2)` for each `leaf(1)` and a threshold of
  52, every record has the same verdict, and that answer takes under 1 ms.
- What happened: it took **425 s**. 15 pairs take 0.3 s, and 20 take 11 s. With `max_steps: 500` it's
  quick, but gives 17 more facts that "may not be needed", where the doubled model gives none. The
  README allows exponential time at worst, but doesn't say that the scores' scale matters. On the
  random forests, it made a difference of about 2 times at most.

### For the owner to decide
These gaps are already named in README.md or NOTES.md. Each was tried, and could hurt a user.
- **A letter can still have an odd number.** With a unit of 1000 and a cut at 30000, [30500] gets
  "income is at least 30001", where the ticket's rule gives "at least 31000". That would be false of
  this person, so the choice looks right. It's the open question in NOTES.md.
- **A choice's name can make a sentence promise too much.** Give job the choices "student or
  retired", "student", "retired", "other" and "none". If only the first gets a yes, the sentence is
  "yes, because job is student or retired", though a student gets a no. A model that says yes to
  just the second and third prints the very same words.
- **A field with choices and a unit panics, and isn't refused.** `Field { ..job, unit: 0 }` stops the
  program before `Model.new` can fail with a `ModelError`. A loader that copies units from a file
  could do that. The panic only said "The value doesn't meet its type's `where` clause".
- **The README's times aren't limits.** Another boosted model with 300 trees of depth 4 and 30
  fields, trained on 1,500 rows, took 1.2 s, 2.2 s and 94 s for its first three records. The table
  has 0.1 to 3 s for that size. One tree that's a list of 2,000 rules, each on its own field, took
  17 s, and 1,000 rules took 1.1 s.

## 2027-01-09, a second review, at a18cb0e

No wrong verdict, sentence or refusal was found. There are two more bugs, both on plain scorecards,
where each field earns its own points. The code hasn't changed, so the three above still stand.

**What was tried,** from projects that import the package:
- 100,000 random models and records, most with faults, were checked against a separate judge of the
  refusals' words and order. All agreed.
- 3,000 reasons with numbers at the ends of Int, 70 choices and names that aren't ASCII came out the
  same natively and with `stet run --js`. Wasm was built, but not run.
- 2,000 tasks that shared one model gave the same reasons as a loop. Trees that are 400,000 levels
  deep worked in tasks. With `--js`, 3,000 levels worked and 10,000 ran out of stack.
- slow/importing.sh passes.
- The same scores were written as different trees, and timed. So were the same trees with codes and
  with wider fields. Times are from a `stet build` on 4 cores, with up to four runs at once.

### Bugs

**1. A scorecard with one tree for each band takes minutes.**
- Input: 22 fields, f0 to f21, each from 0 to 99. Each has ten bands, and a band's rule is "from 20
  to 29 earns 20 points". So for f in 0..22 and b in 0..10, there's the tree
  `split(f, 10 * b - 1, leaf(0), split(f, 10 * b + 9, leaf(10 * b), leaf(0)))`. The threshold is
  990, and every value in the record is 25.
- Right answer: "no, because f7 is at most 79 and f8 is at most 29 and … and f21 is at most 29", at
  once. No tree has two fields, so a region's best score is just the sum of each field's best. With
  each field's bands in one tree, the package gives that sentence in under 1 ms.
- What happened: it gave that answer after **130 s**. With 24 fields and a threshold of 1080, it was
  stopped after **560 s** with no answer. Every two fields multiply the time by about four.
  `max_steps: 500` is quick, but gives 17 facts where 15 are enough, and every one "may not be
  needed". Unlike in bug 3 above, the scores are multiples of 10, and no two fields interact.

**2. A large scorecard of stumps takes a minute or two, even with `max_steps`.**
- Input: 300 fields, f0 to f299, each from 0 to 999, with 100 bands each, as boosted stumps would
  give. Let `points(f, b)` be `(7 * f + 3 * b * b + f * b) % 11 * 10`. Each field f has the tree
  `leaf(points(f, 0))`, and for b in 1..100 the tree
  `split(f, 10 * b - 1, leaf(0), leaf(points(f, b) - points(f, b - 1)))`. The threshold is 14722,
  and the record has `(17 * f + 3) % 1000` for field f.
- Right answer: a yes with 251 facts, in seconds. With each field's bands in one tree, the package
  gives the same sentence in 2 s.
- What happened: it took **63 s**, and **112 s** on a busy machine. With `max_steps: 500` it took
  **81 s**. With 100 fields it takes 2 s. The README warns of many cuts on one field, but no field
  here has more than 99.

### For the owner to decide
Each of these is within what README.md allows, but could hurt a user.
- **Codes for missing can turn seconds into minutes.** With the helpers in test/large.stet, take
  `rng = random.new(1)` and `boosted(edit rng, binned_fields(30), 300, 4)`. Give each field
  `missing: -1`, and keep the trees, so that missing scores just as 31 does. The tenth
  `random_record` of the original fields went from 6 s to 162 s, and the fifth from 5 s to 81 s.
  Taking in missing does make it a harder question, but the README only says that of choices.
- **A lookup table of choices takes gigabytes.** Take one field with 30,000 choices, and one tree
  that's a chain of `among(0, [c], leaf(c % 100), rest)`, with a threshold of 50 and the record [3].
  That took 26 s and **10 GB**, and as much memory with `max_steps: 1`. Memory grows with the square
  of the choices: the 5,000 in test/large.stet's chain take 0.3 GB. The same chain of cuts on a
  number field takes 20 ms and 12 MB. The README's warnings on memory don't cover this.
- **A note can cast a doubt that the fact's own example settles.** The fields a and b are from 0 to
  1, the trees are `split(0, 0, split(1, 0, leaf(2), leaf(-2)), leaf(2))` and
  `split(1, 0, leaf(-2), leaf(1))`, and the threshold is 0. With `max_steps: 1`, [1, 1] gets "yes,
  because a is 1 (the range may reach lower)". But its `without` is [0, 1], which shows that it
  can't. NOTES.md has that example settle a choice or missing, but not an end. It happened in up
  to 2% of tiny models with 1 or 2 steps. On a boosted model with 500 steps, it happened to none of
  291 undecided ends.
