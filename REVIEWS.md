# Reviews

## 2027-01-08, of 1c05cf3
No wrong answer, wrong trap, panic or slow run was found. One figure in README.md is wrong.

### What was tried
All from a separate project that added this package.
- 150,000 random programs against a new plain model, in all three runs. They had trees of up to 16
  lists, many tied keys, the largest key, and parts that reach outside their lists. They pulled and
  skipped before connecting, reused registers and overflowed. All five million rows and 2,114 traps
  agreed.
- Chains of 16 lists of 200,000 entries, batches of one row, the least and the greatest hardware, and
  up to 32 streams opened under branches. No comparison took much over two seconds.
- README.md's figures for batches, and that a run of 32 rows fits a buffer, at 140 offsets. They hold.
- The 130% limit, against `textbook_join` in tests/fairness.tests. It held on about 7,000 random mixes
  of 3,000 keys, across five processors. Small joins and repeating patterns are below.

### Bug: a small join passes the 130% limit by more than README.md allows (minor)
README.md says that a join of a few rows can pass the limit "by up to **60 cycles**". The ticket asked
for that figure. Both inputs below use the default hardware. Customers are opened with `open` as the
left input, and orders with `open_repeating`. They're intersected by subtracting, and all is emitted.

| Input | Textbook loop | The most that README.md allows | `scalar` took |
|-|-:|-:|-:|
| No customers, and eight orders with the key 0 | 16 | 80 | **111**, which is 91 over the limit |
| Customers 0 to 4, with 3, 2, 2, 2 and 4 orders | 292 | 439 | **445**, which is 66 over the limit |

The rows are right. The second input may also count as a predictor that's out of step, but the first
has no row to loop over.

### For the owner to decide
- **Some regular joins stay well over 130%, however they start.** Take the keys 0 to 1,199, in threes.
  The first has a customer and no orders, the second has two orders and no customer, and the third
  has a customer with one order. `scalar` takes 38,159 cycles against the textbook's 22,133, or 172%.
  With each of 300 random beginnings put before it, it took 149% to 172%. The excess is wrong guesses,
  since it's 113% when those are free. So it may be the settled case of a predictor that "happens to
  be locked out of step". But that case swings from 84% to 151%, and this one flattered the streams
  every time.
- **A part with a wrong position loses rows without warning.** Of a list of three entries, three from
  position -2 yield one row, and three from position 7 yield none. That's NOTES.md's open question.
- **A register from another builder gives a wrong answer without warning.** One builder's first
  register named the orders, and another's named the customers. Opening the former in the second
  builder emitted the customers. README.md and NOTES.md both admit this.
