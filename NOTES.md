# Notes

## Open questions about the spec
- **What if the score equals the threshold?** The verdict is yes.
- **Does "minimal" mean the fewest facts?** It's taken to mean that no fact can be left out, which
  is what freeing fields one at a time gives. A shorter reason may exist.
- **What can a field hold?** A whole number, from a range that includes both ends. Every combination
  of values counts as a possible record. There are no missing values.

## Rules that must always hold
1. The verdict is the trees' own: yes exactly when their scores add up to the threshold or more.
2. Every record that matches my reason gets my verdict.
3. My reason is true of me: each fact has my own value, and a range that includes it.
4. A fact that's called necessary comes with a possible record that has all my other stated facts,
   and gets the other verdict.
5. No fact could be left out, and no range could be wider, unless the reason says it's undecided.
6. A model or a record that makes no sense is refused, and nothing else is.
