# Notes

## Open questions
- **May a nested intersection that's read to its end pay for being lazy?** The demo's programs pay
  under 5%, but none of them has one. Those that do can pay far more, as README.md says. Searching
  ahead would avoid that and break rule 7, so rule 7 wins.

## Rules that must always hold
1. An intersection yields exactly the keys that are in both inputs, in order. A merge yields exactly
   those in either, in order, once each.
2. Skipping ahead never passes a key that could still match.
3. Nothing is read or fetched beyond a list's end.
4. A connection that would make a stream feed itself traps before anything changes.
5. Both scalar programs give the same answers and trap for the same causes as the stream program,
   wherever it stops, and however it mixes pulls, skips and connections.
6. The comparison is fair: both programs pay the same for memory, the port carries one line at a
   time, and no entry is used before it has arrived.
7. The scalar programs never search for a row that no pull needs.

## Other rules
- A list that repeats a key is refused.
- Pulling, skipping, replacing, closing or sharing a stream while it feeds another traps.
- A stream finds its next key straight away, even if nothing pulls it. That's a true cost of this
  processor.
- Opening or connecting a register closes what it named before, along with all that fed it.
- Closing a register that's already closed does nothing.
- A stream that's partly read brings only its remaining keys to a connection.
- To join a list with itself, open it in two registers. One register can't be both inputs.
- A stream that has ended can be pulled again. It jumps again, and leaves both registers alone.
- Values are only combined for rows that are pulled, so a row that's skipped can't overflow. Both
  values are read even for `:left` and `:right`, and `:pack` overflows unless its right fits a u32.
- A connection that's wrong in several ways traps as `feeds_itself` first.
- An instruction that traps is counted, with its one cycle, and so is the final halt.
- A list tests one key when it's opened and one after each pull. Finding its end costs a test too,
  and fetches nothing. A key is paid for before its line is asked for.
- A skip of a list tests the keys 1, 3, 7, 15, … entries ahead until one is high enough, and then
  halves the last gap, rounding down. A skip of any stream that's already there tests nothing.
- A junction compares its inputs' heads when it's connected, pulled or moved by a skip, and the left
  input always moves first. An intersection then skips its lower input to the other's head and
  compares again, until they agree or one ends. A skip of an intersection only moves its left input
  before that.
- In the scalar programs, a list loads its next key when it's opened or pulled, and a skip may move
  lists up to its target. A pull only searches a merge's input as far as the other input's next key,
  and only tries an intersection inside another at keys that the other input could have.
- A predictor starts by weakly guessing that there's no jump. A pull's wrong guess is paid for after
  its stream has moved, and one that overflows makes no guess.
- A buffer only reads ahead when its first load is from line 0, or it moves to the very next line. A
  line holds the port for a whole number of cycles.
- A buffer replaces its least recently used line, even one that it's about to read ahead.
- Buffers share nothing, and start empty on each `open` or `attach`. There's no cache behind them.
- Bytes fetched and queue cycles include lines that were read ahead and never used, even those that
  are still waiting when the program stops. The cycles don't wait for them.
- `instruction_limit` applies to each of `compare`'s three runs, and the scalar ones run more
  instructions. A trap in a translation has an address in the translation.
- A translation repeats code for each wiring that can reach it, and fails with `TooLarge` if that
  adds more than `max_added` instructions. That's a million unless the caller says otherwise.
  A stream that's left open counts as part of the wiring, even if it's never read again.
- Builders aren't told apart. Using one's register, base or label in another names that builder's of
  the same number. If there's none yet, the builder's call panics.
