# Notes

## Open questions
- **Does "the demo's scalar cycles may not rise" cover its tiniest sizes?** It's taken to mean the
  figures that README.md quotes. A loop's rounds share their predictors under rule 15, which can add a
  wrong guess. So `demo 400`, which counts the triangles of four nodes, rose by 9 cycles.

## Rules that must always hold
1. An intersection yields exactly the keys that are in both inputs, in order. A merge yields exactly
   those in either, in order. Where no list repeats, each key comes once.
2. Skipping ahead never passes a key that could still match.
3. Nothing is read or fetched outside a list, even on going back over a key's rows, and whatever
   position and count a part is given.
4. A connection that would make a stream feed itself traps before anything changes.
5. Both scalar programs give the same answers and trap for the same causes as the stream program,
   wherever it stops, and however it mixes pulls, skips and connections.
6. The comparison is fair: both programs pay the same for memory, the port carries one line at a
   time, and no entry is used before it has arrived.
7. The scalar programs never search for a row that no pull needs.
8. A join yields every pair of rows that share a key exactly once, however pulls, skips and
   connections are mixed. The first left row goes with each right row in turn, then the second does,
   and so on. A merge yields the rows of a key that's in one input as they are.
9. A skip drops exactly the rows whose keys are below its target, and never works through their pairs.
10. Neither processor keeps more than one row for each stream. Rows that are needed again are read
    again through the buffers, at the usual costs.
11. A program pays nothing for repeating lists unless it opens one as repeating.
12. A part gives the same rows, in any join, as a list that held just its entries would.
13. A program pays nothing for parts unless it opens one.
14. A program with no stream instruction gets the same report from all three runs, number for number,
    however it jumps. Its translations need no room to grow.
15. A loop costs the scalar runs no more each time round for being entered by a jump to its test, or
    for leaving out a close that the next open makes needless. An extra cycle may only remain where
    two paths leave different streams still to be read, or to cause a trap.
16. On the default hardware with wrong guesses made free, the scalar run of a join of customers with
    up to eight orders each takes at most 130% of the textbook loop's cycles plus 60, whatever its
    size or pattern. Where wrong guesses have their cost, no bound is promised.

## Other rules
- A list that's stored as repeating is refused at the first key that's below the one before it. Any
  other list is refused if it repeats a key, too. The refusal has the list's `kind`, and says that the
  key "is less than the one before it" if that's repeating, or else that it "isn't greater than" it.
- `open` traps as `repeating_list` on a list that was stored as repeating, even if no key repeats.
  Like a missing list, that comes before a register that's in use.
- A part that reaches outside its list yields the positions that the list has, and doesn't trap. So
  five entries from position -2 are the first three.
- Opening a part has the traps of opening its whole list, in the same order, even if it's empty. No
  position or count overflows.
- In the scalar programs, a nested intersection that's read to its end may pay for being lazy.
- Pulling, skipping, replacing, closing or sharing a stream while it feeds another traps.
- A stream finds its next key straight away, even if nothing pulls it. That's a true cost of this
  processor.
- Opening or connecting a register closes what it named before, along with all that fed it.
- Closing a register that's already closed does nothing.
- A stream that's partly read brings exactly its remaining rows to a connection, even from the
  middle of a key.
- To join a list with itself, open it in two registers. One register can't be both inputs.
- A stream that has ended can be pulled again. It jumps again, and leaves both registers alone.
- Values are only combined for rows that are pulled, so a row that's skipped can't overflow. Both
  values are read even for `:left` and `:right`, and `:pack` overflows unless its right fits a u32.
- A connection that's wrong in several ways traps as `feeds_itself` first.
- An instruction that traps is counted, with its one cycle, and so is the final halt.
- Here, what a stream's pull costs is for one that doesn't repeat. The last section has the others.
- A list tests one key when it's opened and one after each pull. Finding its end costs a test too,
  and fetches nothing. A key is paid for before its line is asked for.
- A skip of a list tests the keys 1, 3, 7, 15, … entries ahead until one is high enough, and then
  halves the last gap, rounding down. A skip of any stream that's already there tests nothing.
- A part is timed as a list is, from its first entry, and its end stands in for the list's. So an
  empty one costs one test. Lines are still counted from the start of the whole list, and are read
  ahead even past the part's end. The scalar programs go straight to the first entry too.
- A junction compares its inputs' heads when it's connected, pulled or moved by a skip, and the left
  input always moves first. An intersection then skips its lower input to the other's head and
  compares again, until they agree or one ends. A skip of an intersection only moves its left input
  before that.
- In the scalar programs, a list loads its next key when it's opened or pulled, and a skip may move
  lists up to its target. A pull only searches a merge's input as far as the other input's next key,
  and only tries an intersection inside another at keys that the other input could have.
- A predictor starts by weakly guessing that there's no jump. A pull's wrong guess is paid for after
  its stream has moved, and one that overflows makes no guess.
- A buffer only reads ahead when its first load is from line 0, or it moves to the very next line. A
  line holds the port for a whole number of cycles.
- A buffer replaces its least recently used line, even one that it's about to read ahead.
- Buffers share nothing, and start empty on each `open` or `attach`. There's no cache behind them.
- Bytes fetched and queue cycles include lines that were read ahead and never used, even those that
  are still waiting when the program stops. The cycles don't wait for them.
- `instruction_limit` applies to each of `compare`'s three runs, and the scalar ones run more
  instructions. A trap in a translation has an address in the translation.
- A translation repeats code for each wiring that can reach it, and fails with `TooLarge` if that
  adds more than `max_added` instructions. That's a million unless the caller says otherwise.
  A stream that's left open counts as part of the wiring, even if it's never read again. It only stops
  counting where some path goes on to replace or close it, and none uses it or its inputs first.
- Builders aren't told apart. Using one's register, base or label in another names that builder's of
  the same number. If there's none yet, the builder's call panics.

## The timing of a stream that repeats
A stream *repeats* if any list or part in it was opened as repeating, whatever its keys are. Opening,
connecting and skipping cost what the rules above say. So does a pull that finds no row. Any other
pull of a stream that repeats does these three things in order, and then makes its guess or traps.
The first two only involve the lists and junctions that make the row. Those are the stream itself, and
each input of one of them whose head is the row's key.
1. **It reads the row.** Each of those lists loads its value, from left to right. That tests no key,
   and only waits if the line hasn't arrived.
2. **It tries to step** to another row with the same key.
   - A list that was opened as repeating tests its next key, or its end, and steps if the key is the
     same. Any other can't step, and pays nothing.
   - A junction tries its right input, and if that can't step, its left. If the left steps, the right
     goes back. A junction that has stepped either input then compares their heads once.
   - An input *goes back* to where it was when the junction was connected or last moved to a new key.
     From left to right, each of its lists that makes the row and is anywhere else returns there,
     and tests that key.
     Remembering those places is free, and junctions compare nothing on going back.
3. **If it couldn't step, it's skipped** to the row's key plus one, at a skip's usual cost. So a list
   tests the key after a run a second time, and nothing is searched for while a key has rows left.
