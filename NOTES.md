# Notes

## Open questions
- **May a list repeat a key?** SPEC.md doesn't say whether repeats would pair off or multiply, as in
  a SQL join. Either guess would silently give some users wrong totals, so such a list is refused.
- **May a stream be used while it feeds another?** Pulling, skipping, replacing or sharing an input
  would make its intersection miss keys or go backward, so each of those traps.

## Rules that must always hold
1. An intersection yields exactly the keys that are in both inputs, in order. A merge yields exactly
   those in either, in order, once each.
2. Skipping ahead never passes a key that could still match.
3. Nothing is read or fetched beyond a list's end.
4. A connection that would make a stream feed itself traps before anything changes.
5. The scalar program gives the same answers as the stream program that it's measured against.
6. The comparison is fair: both programs pay the same for memory, the port carries one line at a
   time, and no entry is used before it has arrived.
