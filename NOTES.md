# Notes

## Open questions about the spec
None.

## Rules that must always hold
1. The verdict is the trees' own: yes exactly when their scores add up to the threshold or more.
2. Every record that matches my reason gets my verdict, whichever choices it has and whichever
   values it lacks.
3. My reason is true of me: each fact has my own value, and allows it.
4. A fact that's called necessary comes with a possible record that has all my other stated facts,
   and gets the other verdict.
5. No fact could be left out, and no range could be wider, unless the reason says it's undecided.
6. A model or a record that makes no sense is refused, and only for a fault that it really has.
7. The sentence that I'm told promises no more than my reason does, so every record that fits it
   gets my verdict. It promises less only where an end is rounded to its field's unit, and it's
   still true of me.
8. Fields are freed, and then widened, in their order.
9. No search takes more than `max_steps`, or gives up before it has taken them all. The number of
   searches is limited by the number of fields that the trees split on, and of their choices and
   codes.
10. No call panics, unless it runs out of stack or memory.
11. Each name in my sentence means just one field.
12. My sentence never gives an end, a choice or missing as settled when the search gave up on it,
    and never casts doubt on a fact whose evidence is all decided.
13. Each choice that my fact leaves out comes with a possible record that has it, fits my other
    facts and gets the other verdict, unless it's marked undecided. So does missing, where a range
    leaves it out.
14. A unit never changes my verdict, my facts, their examples or which records match.
15. Without `max_steps`, my sentence depends on the scores that records get, and not on how those
    are divided among trees.
16. Adding fields that no tree uses never changes my sentence.

## Other rules
- A field holds a whole number in its range, its code for missing if it has one, or the position of
  one of its choices. Every combination of values counts as a possible record.
- A field with choices has no range, code or unit of its own. `Field.with_choices` makes one, and a
  `Field` that's written out with both is the caller's mistake, which panics where it's written.
- Any text is a name, for a field or a choice, and is printed as given, even if it reads like part
  of a sentence.
- Two fields with one name are refused, even if no tree uses them, and so are two choices of one
  field. Names are compared exactly. The error gives the first that repeats an earlier name.
- A model with several faults is refused for the first of these kinds that it has: an empty range, a
  split on an unknown field, a repeated field name, no choices, a repeated choice, a code in its
  field's range, the wrong kind of split, an unknown choice, a unit below 1.
- Of several faults of one kind, the first is in the earliest field or tree. In a tree, a split
  comes before its left branch, and that before its right. A set's choices are in the order given.
- Missing goes right at a cut, whatever its code is, unless the cut says that it goes left. Saying
  so is harmless on a field with no code.
- A fact takes in every choice that lets in no flip, and a range takes in missing if that lets in
  none. A fact whose own value is missing isn't widened.
- A printed range's low end is rounded up to a multiple of its field's unit, and its high end down.
  Multiples count from 0. An end stays exact if it's the field's own, or if rounding would take it
  past my own value, and then the other end is still rounded. So a range with no multiple in it
  isn't rounded.
- Printed ends that meet are one number, even if one of them is the field's own: from 0 to 999, with
  a unit of 1000, is "income is 0" for someone whose income is 0.
- An undecided end is rounded like any other, and keeps its note. The numbers in a refusal are never
  rounded.
- A fact that allows every number is "is not missing", even if its field has just one number.
- An undecided choice counts as left out. Choices are listed in the field's order, and the ones that
  are left out are listed only if they're fewer than the ones allowed.
- A needed fact with an undecided end is followed by "(the range may reach lower)", "(the range may
  reach higher)" or "(the range may reach lower or higher)", and then by "(missing may be enough)"
  if missing is undecided. One with an undecided choice is followed by "(other choices may be
  enough)". A fact that may not be needed says only that.
- The example that shows a fact's need is also the example for the choice, or the missing value,
  that it has. So that one is never undecided.
- `max_steps` is optional, and is for each search. There's no budget for a whole reason.
- A scorecard, where no tree splits on two fields, is fully decided with `max_steps: 1`.
- Each kind of model in the README's table of scorecards, unused fields and long lists of choices
  gets its reason within 10 s and 1 GB in a native build, at that size, with no limit or with 500
  steps.
- A tree of any depth is accepted.
- Facts are listed in the fields' order.
- A cut may lie outside its field's range, and a set may be empty, full or have repeats. A branch
  that no possible record reaches is ignored.
- A field that no tree splits on is freed without a search, so it's never a fact, even with
  `max_steps: 0`.
- An example may differ from the record in any field that has no fact.
