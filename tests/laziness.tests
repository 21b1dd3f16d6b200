// A baseline that searched for rows that nobody asked for would flatter the streams.

import random
import streamcpu { Builder, Comparison, Entry, Memory, Program, Report, Search, StreamRegister }
import ./runs { agreed_rows }
import ./samples { Rows, drop_next, emit_next, entries_of }

// Opens list n in stream n, intersects the first two in stream 8, and adds whatever `write` does.
fn compare_join(lists: [Rows], write: fn(edit Builder)) -> Comparison {
  var memory = Memory(), code = Builder()
  for stream, rows in lists {
    list = memory.add(entries_of(rows))
    code.open(StreamRegister(stream), code.register(list))
  }

  code.intersect(8, 0, 1, :multiply)
  write(edit code)
  streamcpu.compare(code.finish(), memory)
}

fn prices() -> Rows { List.filled_by(100_000, n => (u32(n), i32(5))) }
fn orders() -> Rows { [(7, 2), (90_000, 3)] }

fn every_other_key(first: Int) -> Rows {
  List.filled_by(100_000, n => (u32(first + 2 * n), i32(1)))
}

fn expect_cheap(costs: Comparison) {
  for report in [costs.scalar, costs.galloping] {
    expect report.cycles < 1000 and report.bytes_fetched < 1000
  }
}

test "taking a join's first row doesn't pay for its second" {
  costs = compare_join([prices(), orders()], code => emit_next(edit code, 8))
  expect agreed_rows(costs) == [(7, 10)]
  expect (costs.streams.cycles, costs.streams.bytes_fetched) == (1286, 2064)
  expect_cheap(costs)
}

test "a skip looks for no row" {
  costs = compare_join([prices(), orders()], code => code.skip(8, code.register(8)))
  expect agreed_rows(costs) == []
  expect_cheap(costs)
}

test "the rows after a skip are still found" {
  costs = compare_join([prices(), orders()], code => {
    code.skip(8, code.register(8))
    code.emit_all(8)
  })

  expect agreed_rows(costs) == [(90_000, 15)]
}

test "a connection looks for no row" {
  costs = compare_join([every_other_key(0), every_other_key(1)], _ => {})
  expect agreed_rows(costs) == []
  expect costs.streams.cycles == 400_101
  expect_cheap(costs)
}

test "a join inside a merge doesn't look for its next row" {
  costs = compare_join([prices(), orders(), [(3, 1)]], code => {
    code.merge(9, 8, 2, :add)
    for _ in 0..2 { emit_next(edit code, 9) }
  })

  expect agreed_rows(costs) == [(3, 1), (7, 10)]
  expect_cheap(costs)
}

test "a join inside an intersection doesn't look for its next row" {
  costs = compare_join([prices(), orders(), [(7, 1), (90_000, 1)]], code => {
    code.intersect(9, 8, 2, :add)
    emit_next(edit code, 9)
  })

  expect agreed_rows(costs) == [(7, 11)]
  expect_cheap(costs)
}

test "a join that has been pulled brings only its remaining rows to a merge" {
  costs = compare_join([prices(), orders(), [(7, 1), (90_000, 1)]], code => {
    drop_next(edit code, 8)
    code.merge(9, 8, 2, :add)
    code.emit_all(9)
  })

  expect agreed_rows(costs) == [(7, 1), (90_000, 16)]
}

// A merge's inputs take turns, and each turn is so short that a long list alone can use it up.
test "merged joins see that their short lists have ended, however their long ones interleave" {
  long = [0, 1, 2, 3].map(first => List.filled_by(1000, n => (u32(first + 4 * n), i32(1))))
  (a, b, c, d) = (each(0..4), each(0..4), each(0..4), each(0..4))
  if Set.of([a, b, c, d]).size < 4 { return }
  costs = compare_join([long[a], [(0, 1)], long[b], long[c], [(0, 1)], long[d]], code => {
    code.intersect(9, 8, 2, :add)
    code.intersect(10, 3, 4, :add)
    code.intersect(11, 10, 5, :add)
    code.merge(12, 9, 11, :add)
    code.emit_all(12)
  })

  expect agreed_rows(costs) == []
  for report in [costs.scalar, costs.galloping] { expect report.instructions < 1000 }
}

fn random_keys(edit rng: random.Rng, key_count: Int) -> List<Int> {
  density = [0.1, 0.5, 0.9, 1.0][rng.below(4)]
  List.filled_by(key_count, n => n).filter(_ => rng.chance(density))
}

// The first `repeating` of these lists have each of their keys up to three times.
fn random_lists(
  edit rng: random.Rng,
  count: Int,
  key_count: Int,
  repeating: Int,
) -> List<List<Int>> {
  List.filled_by(count, list => {
    keys = random_keys(edit rng, key_count)
    if list >= repeating { return keys }
    keys.flat_map(key => List.filled(rng.between(1, 3), key))
  })
}

// Keys for the end of a list, which are above every random key and in no other list.
fn unmatched_keys(list: Int, count: Int) -> List<Int> {
  List.filled_by(count, n => 1000 + 8 * n + list)
}

fn report_of(program: Program, lists: [List<Int>]) -> Report {
  var memory = Memory()
  for keys in lists {
    entries = keys.map(key => Entry { key: u32(key), value: i32(key) })
    _ = memory.add(entries) catch _ { memory.add_repeating(entries) }
  }

  streamcpu.run(program, memory)
}

// A stream that the program may use, and the lists that feed it.
type Root { stream: StreamRegister, lists: List<Int> }

// Opens list n in stream n, and the first `repeating` of them as repeating.
fn open_roots(edit code: Builder, count: Int, repeating: Int) -> List<Root> {
  List.filled_by(count, list => {
    (stream, number) = (StreamRegister(list), code.register(list))
    if list < repeating { code.open_repeating(stream, number) } else { code.open(stream, number) }
    Root { stream, lists: [list] }
  })
}

// The higher of the inputs' first lists picks the register, since it can't be a first list again.
fn connect(edit code: Builder, is_merge: Bool, left: Root, right: Root) -> Root {
  stream = StreamRegister(8 + max(left.lists[0], right.lists[0]))
  if is_merge {
    code.merge(stream, left.stream, right.stream, :add)
  } else {
    code.intersect(stream, left.stream, right.stream, :add)
  }

  Root { stream, lists: (left.lists + right.lists).sorted() }
}

fn take_any<T: Owned>(edit rng: random.Rng, edit items: List<T>) -> T {
  items.swap_remove(rng.below(items.size))
}

// A list is only needed as far as the rows that were pulled through it and the targets that it was
// skipped to, and may load one key more. So replacing its later keys mustn't change a report at
// all.
test "random pulls, skips and connections never look beyond the keys that they reach" {
  var rng = random.new(u64(each(0..1500))), code = Builder()
  repeating = each(0, 4)
  lists = random_lists(edit rng, 6, 200, repeating)
  var roots = open_roots(edit code, lists.size, repeating), reached = List.filled(lists.size, -1)
  for _ in 0..rng.between(1, 20) {
    if roots.size > 1 and rng.chance(0.4) {
      (left, right) = (take_any(edit rng, edit roots), take_any(edit rng, edit roots))
      roots.push(connect(edit code, rng.chance(0.5), left, right))
      continue
    }

    root = roots[rng.below(roots.size)]
    var key = rng.below(40)
    if rng.chance(0.2) {
      code.skip(root.stream, code.register(key))
    } else {
      rows_before = report_of(code.finish(), lists).answers.size
      emit_next(edit code, root.stream)

      // A pull that finds no row may need all of its lists.
      key = report_of(code.finish(), lists).answers.get(rows_before)?.key else Int.max_value()
    }

    for list in root.lists { reached[list] = max(reached[list], key) }
  }

  altered = List.filled_by(lists.size, list => {
    kept = lists[list].first_items(lists[list].count(key => key <= reached[list]) + 1)
    kept + unmatched_keys(list, lists[list].size - kept.size)
  })

  scalar = streamcpu.to_scalar(code.finish(), each(Search.all))
  expect report_of(scalar, lists).answers == report_of(code.finish(), lists).answers
  expect report_of(scalar, altered) == report_of(scalar, lists)
}

// A stream is short if it's a short list, an intersection with a short stream or a merge of two.
// Once its short lists have ended, no row is needed from the long ones, however long they are.
test "finding a short stream's end never searches the long lists inside it" {
  var rng = random.new(u64(each(0..1000))), code = Builder()
  (count, repeating) = (rng.between(3, 8), each(0, 4))
  lists = random_lists(edit rng, count, 20, repeating)
  is_short = lists.map(_ => rng.chance(0.3))
  var roots =
    open_roots(edit code, lists.size, repeating).map(root => (root, is_short[root.stream]))
  while roots.size > 1 {
    (left, left_is_short) = take_any(edit rng, edit roots)
    (right, right_is_short) = take_any(edit rng, edit roots)
    is_merge = rng.chance(0.3)
    ends_early = if is_merge {
      left_is_short and right_is_short
    } else {
      left_is_short or right_is_short
    }

    roots.push((connect(edit code, is_merge, left, right), ends_early))
  }

  (root, true) = roots[0] else return
  code.emit_all(root.stream)
  scalar = streamcpu.to_scalar(code.finish(), each(Search.all))
  reports = [100, 200].map(extra => report_of(scalar, List.filled_by(lists.size, list => {
    lists[list] + unmatched_keys(list, if is_short[list] { 0 } else { extra })
  })))

  expect reports[0].answers == report_of(code.finish(), lists).answers
  expect reports[1] == reports[0]
}
