# Notes

A *junction* is a stream that intersects or merges two others, which are its *inputs*. A stream's
*head* is its next key. A stream *repeats* if any list or part in it was opened as repeating, whatever
its keys are.

## Rules that must always hold
1. An intersection yields exactly the keys that are in both inputs, in order, and a merge exactly
   those in either. Both yield every pair of rows that share a key exactly once, however pulls, skips
   and connections are mixed. The first left row goes with each right row in turn, then the second
   does, and so on. A merge yields the rows of a key that's in one input as they are. So where no list
   repeats, each key comes once.
2. A skip drops exactly the rows whose keys are below its target, so it never passes a key that could
   still match. It never works through the pairs that it drops.
3. A part gives the same rows, in any join, as a list that held just its entries would.
4. Nothing is read or fetched outside a list, even on going back over a key's rows, and whatever
   position and count a part is given.
5. A connection that would make a stream feed itself traps before anything changes.
6. Both scalar programs give the same answers and trap for the same causes as the stream program,
   wherever it stops, and however it mixes pulls, skips and connections.
7. The comparison is fair: both programs pay the same for memory, the port carries one line at a
   time, and no entry is used before it has arrived. Neither keeps more than one row for each stream,
   so rows that are needed again are read again through the buffers, at the usual costs.
8. A program pays nothing for repeating lists unless it opens one as repeating, and nothing for parts
   unless it opens one.
9. The scalar programs never search for a row that no pull needs.
10. A program with no stream instruction gets the same report from all three runs, number for number,
    however it jumps. Its translations need no room to grow.
11. A loop costs the scalar runs no more each time round for being entered by a jump to its test, or
    for leaving out a close that the next open makes needless. An extra cycle may only remain where
    two paths leave different streams still to be read, or to cause a trap.
12. On the default hardware with wrong guesses made free, the scalar run of a join of customers with
    up to eight orders each takes at most 130% of the textbook loop's cycles plus 60, whatever its
    size or pattern. Where wrong guesses have their cost, no bound is promised.

## Other rules
- A list's refusal names its first key that's out of order, and has the list's `kind`. It says that
  the key "is less than the one before it" if that's repeating, or else that it "isn't greater than"
  it.
- A list that's missing, or that needs to be opened as repeating, traps before a register that's in
  use does. Opening a part has the same traps in the same order, even if it's empty, and no position
  or count overflows.
- Opening or connecting a register closes what it named before, along with all that fed it.
- Closing a register that's already closed does nothing.
- A stream that has ended can be pulled again. It jumps again, and leaves both registers alone.
- Values are only combined for rows that are pulled, so a row that's skipped can't overflow. Both
  values are read even for `:left` and `:right`.
- `instruction_limit` applies to each of `compare`'s three runs, and the scalar ones run more
  instructions.
- A stream that's left open can make a translation `TooLarge`, even if it's never read again. It only
  stops counting where some path goes on to replace or close it, and none uses it or its inputs first.
- Using one builder's register, base or label in another names that builder's of the same number.

## The rules of timing
README.md gives the hardware's settings, and what each one is charged for.

### Instructions
- An instruction that traps is counted, with its one cycle, and so is the final halt.
- A predictor starts by weakly guessing that there's no jump. A pull's wrong guess is paid for after
  its stream has moved, and one that overflows makes no guess.

### Memory
- Buffers share nothing, and start empty on each `open` or `attach`. There's no cache behind them.
- A buffer only reads ahead when its first load is from line 0, or it moves to the very next line.
- A buffer replaces its least recently used line, even one that it's about to read ahead.
- A line holds the port for a whole number of cycles.
- Bytes fetched and queue cycles include lines that were read ahead and never used, even those that
  are still waiting when the program stops. The cycles don't wait for them.

### Streams
These cover every stream instruction, except a pull that finds a row in a stream that repeats.
- A list tests one key when it's opened and one after each pull. Finding its end costs a test too,
  and fetches nothing. A key is paid for before its line is asked for.
- A skip of a list tests the keys 1, 3, 7, 15, … entries ahead until one is high enough, and then
  halves the last gap, rounding down. A skip of any stream that's already there tests nothing.
- A part is timed as a list is, from its first entry to its own end. So an empty one costs one test.
- A junction compares its inputs' heads when it's connected, pulled or moved by a skip, and the left
  input always moves first. An intersection then skips its lower input to the other's head and
  compares again, until they agree or one ends. A skip of an intersection only moves its left input
  before that.

### Pulling a row from a stream that repeats
The pull does these three things in order, and then makes its guess or traps. The first two only
involve the lists and junctions that make the row. Those are the stream itself, and each input of one
of them whose head is the row's key.
1. **It reads the row.** Each of those lists loads its value, from left to right. That tests no key,
   and only waits if the line hasn't arrived.
2. **It tries to step** to another row with the same key.
   - A list that was opened as repeating tests its next key, or its end, and steps if the key is the
     same. Any other can't step, and pays nothing.
   - A junction tries its right input, and if that can't step, its left. If the left steps, the right
     goes back. A junction that has stepped either input then compares their heads once.
   - An input *goes back* to where it was when the junction was connected or last moved to a new key.
     From left to right, each of its lists that makes the row and is anywhere else returns there,
     and tests that key. Remembering those places is free, and junctions compare nothing on going
     back.
3. **If it couldn't step, it's skipped** to the row's key plus one, at a skip's usual cost. So a list
   tests the key after a run a second time, and nothing is searched for while a key has rows left.

### The scalar programs
- A list loads its next key when it's opened or pulled, and a skip may move lists up to its target.
- A pull only searches a merge's input as far as the other input's next key, and only tries an
  intersection inside another at keys that the other input could have.
