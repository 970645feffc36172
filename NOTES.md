# Notes

## Open questions about the spec
- **Should a name that reads like part of a sentence be refused?** Any text is a name, and it's
  printed as it is. With fields named "a", "b" and "a is 1 and b", the words "a is 1 and b is 1" can
  be read as two facts or as one. Only names that are exactly the same are refused.

## Rules that must always hold
1. The verdict is the trees' own: yes exactly when their scores add up to the threshold or more.
2. Every record that matches my reason gets my verdict.
3. My reason is true of me: each fact has my own value, and a range that includes it.
4. A fact that's called necessary comes with a possible record that has all my other stated facts,
   and gets the other verdict.
5. No fact could be left out, and no range could be wider, unless the reason says it's undecided.
6. A model or a record that makes no sense is refused, and only for a fault that it really has.
7. The sentence that I'm told promises no more, and no less, than my reason does.
8. Fields are freed, and then widened, in their order.
9. No search takes more than `max_steps`, or gives up before it has taken them all. The number of
   searches is limited by the number of fields that the trees split on.
10. No call panics, unless it runs out of stack or memory.
11. Each name in my sentence means just one field.
12. My sentence never gives an end as settled when the search gave up on it, and never casts doubt on
    a fact whose evidence is all decided.

## Other rules
- A field holds a whole number in its range. Every combination of values counts as a possible record,
  and there are no missing values.
- Two fields with one name are refused, even if no tree uses them. Names are compared exactly. The
  error gives the first field that repeats an earlier name, and that earlier field.
- A model with several faults is refused for an empty range first, then for a split on an unknown
  field, and only then for a repeated name.
- A needed fact with an undecided end is followed by "(the range may reach lower)", "(the range may
  reach higher)" or "(the range may reach lower or higher)". A fact that may not be needed says only
  that, whatever its ends are.
- `max_steps` is optional, and is for each search. There's no budget for a whole reason.
- A tree of any depth is accepted.
- Facts are listed in the fields' order.
- A cut may lie outside its field's range. A branch that no possible record reaches is ignored.
- A field that no tree splits on is freed without a search, so it's never a fact, even with
  `max_steps: 0`.
- An example may differ from the record in any field that has no fact.
