# Notes

## Open questions about the spec
- **What if the score equals the threshold?** The verdict is yes.
- **Does "minimal" mean the fewest facts?** It's taken to mean that no fact can be left out, which
  is what freeing fields one at a time gives. A shorter reason may exist.
- **What can a field hold?** A whole number, from a range that includes both ends. Every combination
  of values counts as a possible record. There are no missing values.
- **What if a search would take too long?** By default it runs to the end. If the caller sets a limit,
  a fact that the search gives up on is kept, and is called undecided and not necessary.
- **Should there be a limit on a whole reason?** `max_steps` is for each search, and there's none by
  default. One budget for all the searches would be easier to choose, but the first fields could use
  it all up.
- **Should a very deep tree be refused?** Any depth is accepted, and one of about half a million
  levels panics when the stack runs out, or sooner on a smaller stack. A limit in `Model.new` would
  make that an error, but the spec gives none.
- **May two fields share a name?** They may, since a name is only a label. But the sentence doesn't
  tell them apart, so its reader can take a fact to be about the wrong one. `Model.new` could refuse
  them instead.
- **Should the sentence mark an undecided end of a range?** It prints one as it does any other. The
  range is still enough, but a reader may take its end for the point where the verdict can flip.

## Rules that must always hold
1. The verdict is the trees' own: yes exactly when their scores add up to the threshold or more.
2. Every record that matches my reason gets my verdict.
3. My reason is true of me: each fact has my own value, and a range that includes it.
4. A fact that's called necessary comes with a possible record that has all my other stated facts,
   and gets the other verdict.
5. No fact could be left out, and no range could be wider, unless the reason says it's undecided.
6. A model or a record that makes no sense is refused, and nothing else is.
7. The sentence that I'm told promises no more, and no less, than my reason does.
8. Fields are freed, and then widened, in their order.
9. No search takes more than `max_steps`, or gives up before it has taken them all. The number of
   searches is limited by the number of fields that the trees split on.
10. No call panics, unless it runs out of stack or memory.

## Other rules
- Facts are listed in the fields' order.
- A cut may lie outside its field's range. A branch that no possible record reaches is ignored.
- A field that no tree splits on is freed without a search, so it's never a fact, even with
  `max_steps: 0`.
- An example may differ from the record in any field that has no fact.
