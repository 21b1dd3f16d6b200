# Reviews

## 2027-01-08, of 1c05cf3
No wrong answer, wrong trap, panic or slow run was found. One figure in README.md is wrong.

### What was tried
All from a separate project that added this package.
- 150,000 random programs against a new plain model, in all three runs. They had trees of up to 16
  lists, many tied keys, the largest key, and parts that reach outside their lists. They pulled and
  skipped before connecting, reused registers and overflowed. All five million rows and 2,114 traps
  agreed.
- Chains of 16 lists of 200,000 entries, batches of one row, the least and the greatest hardware, and
  up to 32 streams opened under branches. No comparison took much over two seconds.
- README.md's figures for batches, and that a run of 32 rows fits a buffer, at 140 offsets. They hold.
- The 130% limit, against `textbook_join` in tests/fairness.tests. It held on about 7,000 random mixes
  of 3,000 keys, across five processors. Small joins and repeating patterns are below.

### Bug: a small join passes the 130% limit by more than README.md allows (minor)
README.md says that a join of a few rows can pass the limit "by up to **60 cycles**". The ticket asked
for that figure. Both inputs below use the default hardware. Customers are opened with `open` as the
left input, and orders with `open_repeating`. They're intersected by subtracting, and all is emitted.

| Input | Textbook loop | The most that README.md allows | `scalar` took |
|-|-:|-:|-:|
| No customers, and eight orders with the key 0 | 16 | 80 | **111**, which is 91 over the limit |
| Customers 0 to 4, with 3, 2, 2, 2 and 4 orders | 292 | 439 | **445**, which is 66 over the limit |

The rows are right. The second input may also count as a predictor that's out of step, but the first
has no row to loop over.

### For the owner to decide
- **Some regular joins stay well over 130%, however they start.** Take the keys 0 to 1,199, in threes.
  The first has a customer and no orders, the second has two orders and no customer, and the third
  has a customer with one order. `scalar` takes 38,159 cycles against the textbook's 22,133, or 172%.
  With each of 300 random beginnings put before it, it took 149% to 172%. The excess is wrong guesses,
  since it's 113% when those are free. So it may be the settled case of a predictor that "happens to
  be locked out of step". But that case swings from 84% to 151%, and this one flattered the streams
  every time.
- **A part with a wrong position loses rows without warning.** Of a list of three entries, three from
  position -2 yield one row, and three from position 7 yield none. That's NOTES.md's open question.
- **A register from another builder gives a wrong answer without warning.** One builder's first
  register named the orders, and another's named the customers. Opening the former in the second
  builder emitted the customers. README.md and NOTES.md both admit this.

## 2027-01-08, of 8d9da2f
A second review, which looked where the first didn't. It found no wrong row, wrong trap, panic or slow
run, but the scalar programs are overcharged for some loops. The 60-cycle figure above is still in
README.md.

### What was tried
From a separate project that added this package, and with the demo.
- 62,000 random programs that rewire their streams inside loops and under branches, with jumps in
  either direction, shared registers, and the least and greatest targets, positions and counts. On
  random buffers, both translations gave the stream run's 18 million rows and 1,833 traps.
- The same loop written in several ways, with and without streams. That found the bug below.
- Long programs and many lists. A million branches compare in 6 seconds, and 10,000 unrolled joins in
  0.3. 20,000 are refused as `TooLarge`. Two million lists, or 200,000 opens with the largest buffers,
  take under a second.
- 32 comparisons in tasks that share one memory and program. They matched those made one by one.
- README.md's first example, its figures for 1,000 rows with 3, and its advice on `buffer_lines`, on
  12 sizes of buffer and read-ahead. They hold.
- The demo, with tiny and bad arguments. Its table is right, and `20000000` took 51 seconds and 1.4 GB.
- Intersections and merges of 22 regular shapes, against `textbook` in tests/fairness.tests.

### Bug: some loops cost the scalar runs an extra cycle each time round, so streams show a false gain
This program has no stream instruction. It's a `while` loop with its test at the bottom, as compilers
write one.

```stet
var code = Builder()
(i, one, n, check) = (code.register(0), code.register(1), code.register(100_000), code.label())
code.jump(check)
body = code.here()
code.compute(i, :add, i, one)
code.place(check)
code.branch(i, :less, n, body)
code.emit(i, i)
costs = streamcpu.compare(code.finish(), Memory())
```

All three runs should cost the same. `to_scalar` is only meant to replace stream instructions, and
core/translate.tests has a test that "translation adds no cost to code that has no streams". README.md's
list of overstated gains doesn't have this one either. But `compare` gives the streams a gain of 1.5x:

| Program, with 100,000 rounds | `streams` cycles | `scalar` and `galloping` |
|-|-:|-:|
| The one above | 200,028 | **300,028** |
| The same, without `code.jump(check)` | 200,026 | 200,026 |
| A loop of the first kind that sums a list with `load_value` | 400,077 | **500,077** |

`to_scalar` with `max_added: 0` also refuses the first as `TooLarge`, though it accepts the second.

Programs with streams pay it too, even without that jump. On a list of 100,000 entries, loop over
`open_part` of one entry, `emit_all`, `close`, adding 1 to the position, and a branch back. The scalar
runs take 8,100,037 cycles. Leaving out the `close` should cost nothing, since the next `open_part`
closes the stream, and it saves the stream run 100,000 cycles. But the scalar runs then take
**8,200,036**. The rows are right in every case, and the error matters most in short loops.

### For the owner to decide
- **A plain intersection of regular keys can be far outside README.md's 69% to 115%.** Those figures
  are only given for six shapes, and the warning about predictors is only under joins that repeat.
  Below 20,000, the multiples of 5 intersected with the multiples of 2 take `scalar` 202,135 cycles
  against the textbook's 132,113, or 153%. The even keys with the odd ones take 34%. With free wrong
  guesses those are 97% and 109%, so it's the predictor again. But a researcher may well generate
  keys like these, and README.md could say that the warning applies to them too.
