# Notes

## Open questions about the spec
None.

## Rules that must always hold
1. The verdict is the trees' own: yes exactly when their scores add up to the threshold or more.
2. Every record that matches my reason, or fits the sentence that I'm told, gets my verdict,
   whichever choices it has and whichever values it lacks.
3. My reason and my sentence are true of me. Each fact has my own value and allows it, and its name
   means just one field.
4. No fact could be left out or allow more, unless it's marked undecided. A fact's need, and each
   end, choice or missing value where it stops, comes with a possible record that shows it. That
   record has my other stated facts, and gets the other verdict.
5. My sentence says what my reason does, except where an end is rounded inward to its field's unit,
   and a unit changes nothing else. It never gives an end, a choice or missing as settled when the
   search gave up on it, and never casts doubt on a fact whose evidence is all decided.
6. Fields are freed, and then widened, in their order.
7. My sentence never depends on fields that no tree uses. Without `max_steps`, it depends on the
   scores that records get, and not on how those are divided among trees.
8. No search takes more than `max_steps`, or gives up before it has taken them all. The number of
   searches is limited by the number of fields that the trees split on, and of their choices and
   codes.
9. A model or a record that makes no sense is refused, and only for a fault that it really has.
10. No call panics, unless it runs out of stack or memory.

## Other rules
These are the ones that neither SPEC.md nor README.md gives.

Models:
- A cut may lie outside its field's range, and a set may be empty, full or have repeats. A branch
  that no possible record reaches is ignored.
- A code's own value has no effect on which way missing goes. Saying that it goes left is harmless
  on a field with no code.
- A field's faults are refused even if no tree uses it. Choices' names are compared exactly, as
  fields' are.
- The faults to do with choices or codes are reported in this order: no choices, a repeated choice,
  a code in its field's range, the wrong kind of split, an unknown choice.
- Of several faults of one kind, the first is in the earliest field or tree. In a tree, a split
  comes before its left branch, and that before its right. A set's choices are in the order given,
  and the first repeat is the first name that repeats an earlier one.

Reasons:
- A field that no tree splits on is never a fact, even with `max_steps: 0`.
- An example may differ from the record in any field that has no fact.
- Each kind of model in the README's table of scorecards, unused fields and long lists of choices
  gets its reason within 10 s and 1 GB in a native build, at that size, with no limit or with 500
  steps.

Sentences:
- Facts are listed in the fields' order, and choices in their field's. An undecided choice counts as
  left out.
- A fact that allows every number is "is not missing", even if its field has just one number.
- A unit's multiples count from 0. If one end stays exact, the other is still rounded, and so is an
  undecided end. The numbers in a refusal are never rounded.
- Printed ends that meet are one number, even if one of them is the field's own: from 0 to 999, with
  a unit of 1000, is "income is 0" for someone whose income is 0.
