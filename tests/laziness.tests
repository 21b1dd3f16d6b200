// A baseline that searched for rows that nobody asked for would flatter the streams.

import streamcpu { Builder, Comparison, Entry, Memory, StreamRegister }

type Rows = List<(u32, i32)>

// Opens list n in stream n, intersects the first two in stream 8, and adds whatever `write` does.
fn compare_join(lists: [Rows], write: fn(edit Builder)) -> Comparison {
  var memory = Memory(), code = Builder()
  for stream, rows in lists {
    list = memory.add(rows.map(((key, value)) => Entry { key, value }))
    code.open(StreamRegister(stream), code.register(list))
  }

  code.intersect(8, 0, 1, :multiply)
  write(edit code)
  streamcpu.compare(code.finish(), memory)
}

fn prices() -> Rows { List.filled_by(100_000, n => (u32(n), i32(5))) }
fn orders() -> Rows { [(7, 2), (90_000, 3)] }

fn every_other_key(first: Int) -> Rows {
  List.filled_by(100_000, n => (u32(first + 2 * n), i32(1)))
}

fn emit_next(edit code: Builder, stream: StreamRegister) {
  (key, value, done) = (code.register(), code.register(), code.label())
  code.pull(key, value, stream, done)
  code.emit(key, value)
  code.place(done)
}

fn expect_answers(costs: Comparison, rows: [(Int, Int)]) {
  for report in [costs.streams, costs.scalar, costs.galloping] {
    expect report.answers.map(row => (row.key, row.value)) == rows
  }
}

fn expect_cheap(costs: Comparison) {
  for report in [costs.scalar, costs.galloping] {
    expect report.cycles < 1000 and report.bytes_fetched < 1000
  }
}

test "taking a join's first row doesn't pay for its second" {
  costs = compare_join([prices(), orders()], code => emit_next(edit code, 8))
  expect_answers(costs, [(7, 10)])
  expect (costs.streams.cycles, costs.streams.bytes_fetched) == (1286, 2064)
  expect_cheap(costs)
}

test "a skip looks for no row" {
  costs = compare_join([prices(), orders()], code => code.skip(8, code.register(8)))
  expect_answers(costs, [])
  expect_cheap(costs)
}

test "the rows after a skip are still found" {
  costs = compare_join([prices(), orders()], code => {
    code.skip(8, code.register(8))
    code.emit_all(8)
  })

  expect_answers(costs, [(90_000, 15)])
}

test "a connection looks for no row" {
  costs = compare_join([every_other_key(0), every_other_key(1)], _ => {})
  expect_answers(costs, [])
  expect costs.streams.cycles == 400_101
  expect_cheap(costs)
}

test "a join inside a merge doesn't look for its next row" {
  costs = compare_join([prices(), orders(), [(3, 1)]], code => {
    code.merge(9, 8, 2, :add)
    for _ in 0..2 { emit_next(edit code, 9) }
  })

  expect_answers(costs, [(3, 1), (7, 10)])
  expect_cheap(costs)
}

test "nor does a join inside an intersection" {
  costs = compare_join([prices(), orders(), [(7, 1), (90_000, 1)]], code => {
    code.intersect(9, 8, 2, :add)
    emit_next(edit code, 9)
  })

  expect_answers(costs, [(7, 11)])
  expect_cheap(costs)
}

test "a join that has been pulled brings only its remaining rows to a merge" {
  costs = compare_join([prices(), orders(), [(7, 1), (90_000, 1)]], code => {
    (ignored, after) = (code.register(), code.label())
    code.pull(ignored, ignored, 8, after)
    code.place(after)
    code.merge(9, 8, 2, :add)
    code.emit_all(9)
  })

  expect_answers(costs, [(7, 1), (90_000, 16)])
}
