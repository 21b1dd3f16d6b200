# streamcpu

Does joining sorted lists deserve its own instructions? This Stet package helps a database researcher
to find out. It emulates a processor with 32 *stream registers*. Each names a sorted list of keys and
values, or a *junction*, which is the intersection or the merge of two other streams. You build a
program by calls, and get its answers, cycles and bytes fetched. Beside those, you get the same for an
equivalent *scalar* program, which the package writes for you from ordinary loads, compares and
branches.

Before you quote a result, read [How far to trust a gain](#how-far-to-trust-a-gain).

## Start here
Add the package to your project with `stet add DIR lab/streamcpu`, where DIR is this folder. This
program joins 100,000 prices with two orders. Save it as main.stet, and run `stet run main.stet`.

```stet
import lab/streamcpu { Builder, Entry, Memory }

fn main() {
  var memory = Memory()
  prices = memory.add(List.filled_by(100_000, n => Entry { key: u32(n), value: 5 }))
  orders = memory.add([Entry { key: 7, value: 2 }, Entry { key: 90_000, value: 3 }])

  var code = Builder()
  code.open(0, code.register(prices))
  code.open(1, code.register(orders))
  code.intersect(2, 0, 1, :multiply)  // Stream 2 has the keys that are in both 0 and 1.
  code.emit_all(2)

  costs = streamcpu.compare(code.finish(), memory)
  for row in costs.streams.answers { Console.print("{row.key}: {row.value}") }
  Console.print("streams: {costs.streams.cycles} cycles, {costs.streams.bytes_fetched} bytes")
  Console.print("scalar: {costs.scalar.cycles} cycles, {costs.scalar.bytes_fetched} bytes")
}
```

It prints this:

    7: 10
    90000: 15
    streams: 1306 cycles, 2064 bytes
    scalar: 360202 cycles, 720272 bytes

`compare` returns three reports: `streams`, `scalar` for ordinary compare-and-branch loops, and
`galloping` for scalar code that searches a list as a stream does. The third shows how much of the gain
needs no new instructions. `run` runs one program, and `to_scalar` returns a translation.

The demo measures seven jobs, and one of them on five processors. demo/workloads.stet has their
programs. Run it from this folder, and it prints these results, along with their answers and bytes.

    stet build demo/main.stet -o tmp/demo && tmp/demo

| Job | Scalar cycles | Galloping's speed | Streams' speed |
|-|-:|-:|-:|
| Join, equal sizes | 12,929,757 | 0.7x | 5.4x |
| Join, 1 to 1000 | 2,011,414 | 5.5x | 7.3x |
| Merge | 15,101,773 | 1.0x | 3.8x |
| (a or b) and c | 2,519,615 | 1.1x | 3.9x |
| Count triangles | 66,068,083 | 0.8x | 2.5x |
| Join, foreign key | 7,158,959 | 1.0x | 2.5x |
| Join, both repeat | 7,342,439 | 1.0x | 2.6x |

It takes about 2 seconds. With lists of ten million entries, as `tmp/demo 20000000`, its 36 runs take
about 45 seconds and 1.4 GB.

## Keys that repeat
A customer has many orders. Store such a list with `add_repeating`, and open it with `open_repeating`.
This example and the next are pieces of a `main` like the one above.

```stet
var memory = Memory()
customers = memory.add([Entry { key: 1, value: 2 }, Entry { key: 3, value: 3 }])
orders = memory.add_repeating([
  Entry { key: 1, value: 10 },
  Entry { key: 1, value: 20 },
  Entry { key: 3, value: 30 },
])

var code = Builder()
code.open_repeating(0, code.register(orders))
code.open(1, code.register(customers))
code.intersect(2, 0, 1, :multiply)
code.emit_all(2)  // This answers 1:20, 1:40 and 3:90, in 124 cycles.
```

For a key that's in both inputs, an intersection or a merge yields every pair of rows, as SQL does.
The first left row goes with each right row in turn, and then the second does. Either input may repeat,
at any depth, and a stream that's partly read brings just its remaining rows to a connection.

**A long run of a key on the left can save bytes, but often costs cycles.** The left is gone through
once, but the right's rows are read again for each left row, and fetched again unless they're still in
the buffer. So the left saves bytes when the longer run doesn't fit in a buffer and the shorter one
does. With the default hardware, a run of 32 rows always fits. But each left row also pays to go back,
so fewer rows on the left usually take fewer cycles, unless fetching again makes the processor wait.
Try both orders. These intersections have consecutive keys, with the same rows for each:

| Input | Left rows × right | Streams' cycles | Scalar cycles | Bytes, in each run |
|-|-|-:|-:|-:|
| 2,500 keys | 8 × 2 | 245,114 | 777,775 | 200,000 |
| | 2 × 8 | 215,114 | 522,709 | 200,000 |
| One key | 1,000 × 3 | 17,111 | 59,217 | 8,024 |
| | 3 × 1,000 | 15,309 | 27,493 | 24,024 |
| One key, and a port of 1 byte a cycle | 1,000 × 3 | 17,338 | 59,442 | 8,024 |
| | 3 × 1,000 | 24,491 | 27,794 | 24,024 |

If one side isn't opened as repeating, nothing goes back, so either order will do. Swapping the inputs
also swaps the operands, and changes the order of a key's rows.

## A join in batches
`open_part` and `open_repeating_part` open just `count` entries of a list, from a `position` that
counts from 0. Both are registers, which are read when the instruction runs. This joins the same
lists, two orders at a time.

```stet
var code = Builder()
(position, batch_size, order_count) = (code.register(0), code.register(2), code.register(3))
next_batch = code.here()
code.open_repeating_part(0, code.register(orders), position, batch_size)
code.open(1, code.register(customers))
code.intersect(2, 0, 1, :multiply)
code.emit_all(2)
code.close(2)
code.compute(position, :add, position, batch_size)
code.branch(position, :less, order_count, next_batch)  // It has the same answers, in 258 cycles.
```

A part gives the same rows as a list of just its entries would, even if it begins or ends among a
key's rows. Positions that the list lacks are left out, so the last batch may be short, and five
entries from position -2 are the first three. A count of 0 or less yields nothing. Batch an
intersection's left input to keep the order of its rows.

A part's end stands in for the list's when a pull finds it or a skip searches. But lines are counted
from the start of the whole list, and are read ahead even past the part's end. The scalar programs go
straight to the first entry, in five more instructions than a whole list takes.

## Instructions
Keys are u32s, and values are i32s. A list's keys strictly rise, or never fall if it's repeating.
`code.register(value)` makes a 64-bit register that starts with a value, which is also how to write a
constant. Streams are numbered 0 to 31.

| Builder call | What it does |
|-|-|
| `open(stream, list)` | Starts a stream on the list whose number is in the register `list`. |
| `open_repeating(stream, list)` | The same, for a list that may repeat keys. It takes either kind. |
| `open_part(stream, list, position, count)` | As `open`, but yields just `count` entries from `position` on. All three are registers. |
| `open_repeating_part(stream, list, position, count)` | The same, for a list that may repeat keys. |
| `intersect(stream, left, right, operation)` | Yields each pair of rows that share a key, with their values combined. |
| `merge(stream, left, right, operation)` | Yields those pairs, and the rows of each key that's in just one input. |
| `skip(stream, target)` | Drops the rows whose keys are below the register `target`. |
| `pull(key, value, stream, at_end)` | Takes the next row, or jumps to `at_end` if there's none. |
| `close(stream)` | Frees a stream and all that feed it. |
| `emit(key, value)`, `emit_all(stream)` | Adds a row to the answers, or loops to add all of a stream's. |
| `compute(to, operation, left, right)`, `move(to, from)` | Does arithmetic on registers. |
| `branch(left, condition, right, label)`, `jump(label)`, `halt()` | Controls the flow. Make labels with `label()` and `place(label)`, or `here()`. |
| `attach(base, list, size)` | Points a `base()` at either kind of list, and sets `size` to its length. |
| `load_key(to, base, index)`, `load_value(to, base, index)` | Loads from that list. |

The operations are `:add`, `:subtract`, `:multiply`, `:min`, `:max`, `:midpoint`, `:left`, `:right`
and `:pack`, which is left × 2³² + right. The conditions are `:equal`, `:not_equal`, `:less`,
`:at_most`, `:greater` and `:at_least`.

A run fails with `Trapped`, which has the cause, the instruction and the report so far. It traps if:
- A connection would make a stream feed itself.
- A stream is read while it's closed.
- A stream is pulled, skipped, replaced, closed or shared while it feeds another. One register can't
  be both of a junction's inputs either, so to join a list with itself, open it in two.
- A list or an index doesn't exist, or a load's base isn't attached.
- `open` or `open_part` is given a list that was stored as repeating, even if no key repeats.
- A result overflows.
- The run reaches the hardware's `instruction_limit`.

From `compare`, a trap's `run` field and its text also say which run trapped: `streams`, `scalar` or
`galloping`, and the first in that order if several would. The cause, the instruction and the report
are that run's.

`compare` and `to_scalar` fail with `TooLarge` if a translation would grow by more than `max_added`
instructions, which is a million by default. Each stream that's opened under a branch and left open
can double the code after it, so 16 of them may be too many. Closing each after its use avoids that.

## The hardware's settings
Pass a `Hardware` to `compare` or `run` to change these, as in `Hardware { latency_cycles: 200 }`.

| Field | Default | Meaning |
|-|-:|-|
| `compare_cycles` | 1 | Each key that a stream tests, and each comparison of two streams. |
| `mispredict_cycles` | 12 | A wrong guess by a branch or a pull. Each has its own two-bit predictor. |
| `line_entries` | 8 | The 8-byte entries in a line. A list's last line is cut short at its end. |
| `buffer_lines` | 8 | The lines held for each open list or base. The least recently used is replaced. |
| `read_ahead_lines` | 3 | The lines asked for on moving to the next one. It must be below `buffer_lines`. |
| `port_bytes_per_cycle` | 8 | All buffers share one port, which serves lines in the order asked. |
| `latency_cycles` | 40 | The further wait for a line, which overlaps with other lines'. |
| `instruction_limit` | none | Traps a run that goes on longer than this. |

An instruction takes one cycle, and the core waits for it to finish. Only reading ahead overlaps with
other work. A stream always finds its next key straight away, and gallops when it skips. NOTES.md
has the exact rules, including those for going through a key's rows.

Keep `buffer_lines` at least two above `read_ahead_lines`, or a search that steps back a line fetches
its whole buffer again. Reading thousands of lines ahead also makes the emulator itself slow.

## How far to trust a gain
A gain is the scalar program's cycles divided by the streams', so it's only as good as that program.
The cycles follow this package's own rules, and aren't measured from a real chip. The scalar core
issues one instruction at a time, has no vector instructions, and never spills a register.

To check a gain:
1. Compare it with `galloping`, which shows how much of it needs no new instructions.
2. Run it again with free wrong guesses, as `Hardware { mispredict_cycles: 0 }` gives.
3. Look for your kind of program among the overstated gains below.
4. If it matters, write your own baseline with the scalar calls and `run` it, as tests/fairness.tests
   does.

### The scalar programs against loops written by hand
The generated loops aren't hand-tuned, so they're measured against *textbook loops*. A textbook loop
is what a programmer would write by hand for just one join of two lists: it keeps both keys in
registers, and steps the list whose key is lower. These run on the same emulated core, and
tests/fairness.tests has them.

| Job | `scalar`'s cycles, as a share of the textbook loop's |
|-|-:|
| An intersection, on six shapes of input in which a list has from 1% to all of the keys | 69% to 115% |
| A merge, on the same shapes | 111% to 128% |
| A join of customers with from 0 to 8 orders each, with the orders on either side | **118%** |
| A join in which both sides have from 0 to 8 rows of a key | **117%** |

### Some gains are overstated
- **A merge's gain** is overstated by 11% to 28% on those shapes, and by 50% on a long list and an
  empty one.
- **A dense intersection's gain** is overstated by up to 15% on those shapes.
- **An intersection of two lists, where either repeats,** has its gain overstated by about 17% or 18%,
  and by 22% if every customer has eight orders.
- **Any other junction that repeats** uses more general code. That covers a merge, a nested join and a
  join of joins. In one measurement, that code took 152% and 168% of the textbook loop's cycles on the
  table's last two joins.
- **An intersection inside another stream** costs the scalar code more if it's read to the end. The
  code keeps stopping its search to see whether it's still needed. In one measurement of 48 such
  programs, `scalar` took 90% to 158% of the cycles of code that searched ahead, and `galloping` 86% to
  207%.
- **A join in batches should be compared with `galloping`.** The loop in [A join in
  batches](#a-join-in-batches) opens the customers afresh for each batch, and `scalar` scans them from
  the start each time. With 10,000 customers of four orders each, batches of 1,000 take 115% of a
  single batch's cycles with streams and 108% in `galloping`, but 310% in `scalar`.
- **Two paths that leave different streams still to be read, or to cause a trap,** each get their own
  scalar code, and one may pay **an extra cycle** to jump to where they meet. It can pay that each time
  round a loop, even if only the first round's streams are different. Entering a loop by a jump to its
  test costs nothing of the kind, and nor does leaving out a close that the next open makes needless.

### A program that stops early can show a loss
A stream always finds its next key straight away. The scalar programs only look for an intersection's
row when a pull needs it, however deeply it's nested. So a program that stops early, as an EXISTS or a
LIMIT does, can show the streams at a loss.

### One limit holds for customers and their orders
On the default hardware with wrong guesses made free, a join of customers with up to eight orders each
takes **at most 130% of the textbook loop's cycles plus 60**, whatever its size or pattern. That's the
`scalar` run of emitting the intersection of customers from `open` with orders from `open_repeating`,
on either side.

Where wrong guesses have their cost, no bound is promised, and these are only measurements:
- The tested mixes of 2,000 keys took under 130%. So did 300 customers whose orders follow a pattern
  that's two or three keys long.
- Joins of up to three customers with their own orders passed 130% by under 60 cycles. No customers
  with eight orders passed it by 91, taking 111 cycles against 16.
- If every customer has two orders, a branch goes each way in turn, and is guessed wrong either half
  the time or always. That took 84%, but 151% if just the first customer has three.

### Regular keys can move these figures far either way
For every kind of join, the figures in this file are from keys drawn at random, unless it says
otherwise. A pattern can cause far more wrong guesses in one loop than in another. So check a gain on
such keys by running again with free wrong guesses. This is what `scalar` took, as a share of the
textbook loop's cycles:

| Intersection | Default | Free wrong guesses |
|-|-:|-:|
| The multiples of 5 with the multiples of 2, below 20,000 | **153%** | 97% |
| The even keys with the odd ones, below 20,000 | **34%** | 109% |
| 1,200 keys in threes: a customer with no orders, two orders with no customer, and a customer with one order | **172%** | 112% |

## What's proved and what's tested
The proofs cover what each stream instruction does. They don't cover the loop that runs a program's
instructions, the scalar programs' answers, or any report's cycles. Those are only tested.

These are proved of the stream instructions, for any lists and nesting:
- An intersection yields exactly the keys in both inputs, and a merge exactly those in either. Keys
  never fall, and where no list repeats, each comes once.
- An opened list yields its entries as they're stored. A join yields every pair of its inputs'
  remaining rows that share a key exactly once, in the order above, even if it's connected in the
  middle of a key. A merge yields the rows of a key that's in one input as they are.
- An opened part yields just the entries that its list has at its positions, for any position and
  count. So it gives the same rows, in any join, as a list of just those entries would.
- A pair's values are combined exactly. A pull traps as `overflow` exactly when a result for that row
  doesn't fit, or `:pack`'s right isn't a u32.
- A pull takes just the first row, and a skip drops exactly the rows whose keys are below its target,
  so it never passes a possible match. Neither changes the rows that remain.
- A connection is accepted exactly when it names three different registers, both inputs are open, and
  none of the three feeds another stream. It traps as `feeds_itself` exactly when it would make a
  loop, and no loop ever exists.
- Where no loop would be made, using a stream that feeds another traps as `in_use`, and so does giving
  one stream as both inputs. Reading a closed one traps as `not_open`. Nothing else causes those traps,
  and they name the right register. They and `feeds_itself` leave the streams, their buffers and the
  port as they were.
- Closing or replacing a stream closes just what fed it. No stream instruction changes an unrelated
  stream or its buffers.
- Each stream instruction ends, and doesn't panic. That leaves out running out of stack or memory,
  and panics in the code that counts cycles and bytes, whose 64-bit counts could overflow. All the
  other proofs are about calls that don't panic.

These are proved of the rest:
- No stream or load reads or fetches outside a list, even on going back over a key's rows.
- `add` accepts a list exactly when its keys strictly rise, and `add_repeating` exactly when they never
  fall. It's stored as given, and changes no other. `add_repeating`'s refusal names the first key that
  falls. A refusal's text is only tested.
- `open` and `open_part` refuse a list that was stored as repeating, as `repeating_list` with its
  number. That the run then stops with nothing changed is only tested.
- Each fetch is counted in full, and gets a turn on the port after all earlier ones that's long enough
  to carry it.
- `compare`'s reports are those of running the program and its two translations, all on the caller's
  memory and hardware. It only fails if one of those runs or translations does. Its trap is that of
  the first run to trap, and its `run` field names that run. The trap's text is only tested.
- A program only names registers, bases and labels that it has, which the builder checks on every
  call. It may still name the wrong one, if you mix up two builders.
- No further instruction is translated once a translation has grown by more than `max_added`. That a
  smaller one is accepted is only tested.

These are only tested:
- **The cycles, and every other count in a report, follow the rules of timing** in NOTES.md. Random
  programs and their translations have to get exactly the report of a plain machine, whose memory ticks
  one cycle at a time, on random hardware. That includes waiting for each line to arrive. Each kind of
  cost is also worked by hand.
- The builder writes the instruction that was asked for, a run hands it the right operands and reports
  the rows that were emitted, and `instruction_limit` stops an endless program. Missing lists and bad
  scalar loads trap.
- Translating ends, and both translations give the same answers and traps as the program. They're
  compared with a plain model, and with the program itself, on random programs. That includes every
  rule above about keys that repeat, and about parts.
- Rows that are needed again are fetched at the usual cost, a skip doesn't work through the pairs that
  it drops, and a program pays nothing for repeating lists unless it opens one.
- A part's registers are read when it's opened, the scalar programs go straight to its first entry,
  and a program pays nothing for parts unless it opens one.
- The translations search for no row that a pull doesn't need. Random programs have to cost exactly
  the same when the keys that they never reach are replaced.
- A program with no stream instruction gets the same report from all three runs, however it jumps, and
  needs no room to grow. Random loops also have to cost the scalar runs no more for being entered at
  their tests, or for leaving out needless closes.
- The limit of 130% plus 60 cycles holds. It's tried on every join of up to three keys, and on long
  patterns.
- The translations are a fair baseline. Tests pin their cost against the textbook loops, and the cycles
  and bytes that the example and the demo print.

Two mistakes are checked at run time, by a panic: a `Hardware` whose buffers are too small for its
read-ahead, and a register, base or label that its builder doesn't have.

To check all of this, run `stet prove --thorough` and then `stet test --thorough --scripts`.
