// Worked examples of lists that repeat keys. Each runs as a stream program and as both
// translations.

import streamcpu { Builder, Hardware, Memory, Operation, Report, StreamRegister, Trapped }
import ./runs { agreed_rows, each_version, rows_of, run_to_end }
import ./samples { Rows, customers, drop_next, emit_next, entries_of, orders, payments }

// A program that's being written, and its memory.
type Job { code: Builder = Builder(), memory: Memory = Memory() }

fn Job.open(edit self, stream: StreamRegister, rows: Rows) {
  @code.open_repeating(stream, @code.register(@memory.add_repeating(entries_of(rows))))
}

// Intersects two repeating lists in stream 2.
fn join(left: Rows, right: Rows, operation: Operation) -> Job {
  var job = Job {}
  job.open(0, left)
  job.open(1, right)
  job.code.intersect(2, 0, 1, operation)
  job
}

fn balance() -> Job { join(orders, payments, :subtract) }

fn Job.skip(edit self, stream: StreamRegister, target: Int) {
  @code.skip(stream, @code.register(target))
}

fn Job.all_rows(take self, stream: StreamRegister) -> List<(Int, Int)> {
  @code.emit_all(stream)
  rows_of(@run())
}

fn with_key(key: Int, values: [Int]) -> List<(Int, Int)> { values.map(value => (key, value)) }

fn Job.run(self) -> Report { streamcpu.run(each_version(@code.finish()), @memory) }

fn Job.trap(self) -> Trapped {
  run_to_end(each_version(@code.finish()), @memory).trapped else panic("it didn't trap")
}

test "open traps on a list that's stored as repeating, even if no key repeats" {
  var job = Job {}
  _ = job.memory.add([])
  list = job.memory.add_repeating(entries_of(each(payments, [(1, 1)], [])))
  job.code.emit(job.code.register(1), job.code.register(2))
  job.code.open(0, job.code.register(list))
  trapped = job.trap()
  expect trapped.cause == :repeating_list(1) and trapped.address == 1
  expect trapped.cause.text() == "list 1 may repeat keys, so it needs open_repeating"
  expect rows_of(trapped.so_far) == [(1, 2)]
  expect (trapped.so_far.cycles, trapped.so_far.bytes_fetched) == (2, 0)
}

test "open traps on a repeating list before it traps on a register that's in use" {
  var job = Job {}
  for stream in [0, 1] {
    job.code.open(u8(stream), job.code.register(job.memory.add([])))
  }

  job.code.merge(2, 0, 1, :add)
  job.code.open(0, job.code.register(job.memory.add_repeating([])))
  expect job.trap().cause == :repeating_list(2)
}

test "scalar loads read a repeating list" {
  var job = Job {}
  (base, size, value) = (job.code.base(), job.code.register(), job.code.register())
  job.code.attach(base, job.code.register(job.memory.add_repeating(entries_of(payments))), size)
  job.code.load_value(value, base, job.code.register(1))
  job.code.emit(size, value)
  expect rows_of(job.run()) == [(3, 2)]
}

// Customers are in stream 0, and orders in stream 1.
fn customers_and_orders() -> Job {
  var job = Job {}
  job.code.open(0, job.code.register(job.memory.add(entries_of(customers))))
  job.open(1, orders)
  job
}

test "each order is joined with its customer, on either side" {
  var job = customers_and_orders()
  left: StreamRegister = each(0, 1)
  job.code.intersect(2, left, 1 - left, :multiply)
  expect job.all_rows(2) == [(1, 20), (1, 40), (3, 90), (3, 120), (3, 120)]
}

test "a merge of customers and orders keeps the rows that have no match" {
  var job = customers_and_orders()
  left: StreamRegister = each(0, 1)
  job.code.merge(2, left, 1 - left, :multiply)
  expect job.all_rows(2) == [(1, 20), (1, 40), (2, 7), (3, 90), (3, 120), (3, 120), (4, 50)]
}

test "each left row goes with each right row in turn" {
  expect balance().all_rows(2) == with_key(3, [29, 28, 39, 38, 39, 38])
}

test "swapping a join's inputs changes the order of its pairs" {
  expect join(payments, orders, :subtract).all_rows(2)
    == with_key(3, [-29, -39, -39, -28, -38, -38])
}

test "a merge yields a shared key's pairs, among the rows of the keys that are in one input" {
  var job = Job {}
  job.open(0, orders)
  job.open(1, payments)
  job.code.merge(2, 0, 1, :subtract)
  expect job.all_rows(2)
    == with_key(1, [10, 20]) + with_key(3, [29, 28, 39, 38, 39, 38]) + [(4, 50), (5, 9)]
}

fn payments_times(take job: Job) -> List<(Int, Int)> {
  job.open(3, payments)
  job.code.intersect(4, 3, 2, :multiply)
  job.all_rows(4)
}

test "a join on the right is gone through again for each left row" {
  expect payments_times(balance()) == with_key(3, [29, 28, 39, 38, 39, 38, 58, 56, 78, 76, 78, 76])
}

test "a join that's partly read brings only its remaining rows, unless a skip drops them" {
  var job = balance()
  for _ in 0..3 { drop_next(edit job.code, 2) }
  target = each(3, 4)
  job.skip(2, target)
  expect payments_times(job) == if target == 3 { with_key(3, [38, 39, 38, 76, 78, 76]) } else { [] }
}

test "a list that's stored as unique can be opened as repeating" {
  var job = Job {}
  job.code.open_repeating(0, job.code.register(job.memory.add(entries_of(customers))))
  expect job.all_rows(0) == [(1, 2), (2, 7), (3, 3)]
}

fn packed() -> Job { join([(5, 1), (5, 2)], [(5, 3), (5, -1)], :pack) }

test "a pair overflows when it's pulled" {
  var job = packed()
  job.code.emit_all(2)
  trapped = job.trap()
  expect trapped.cause == :overflow and rows_of(trapped.so_far) == [(5, 4_294_967_299)]
}

test "a pair that's skipped can't overflow" {
  var job = packed()
  emit_next(edit job.code, 2)
  job.skip(2, 6)
  expect job.all_rows(2) == [(5, 4_294_967_299)]
}

fn fives(count: Size) -> Rows { List.filled(count, (u32(5), i32(1))) }

test "right rows that don't fit in a buffer are fetched again for each left row" {
  is_long_on_right = each(true, false)
  (left, right) = if is_long_on_right { (3, 1000) } else { (1000, 3) }
  var job = join(fives(Size(left)), fives(Size(right)), :add)
  job.code.emit_all(2)
  report = job.run()
  expect report.answers.size == 3000
  expect if is_long_on_right { report.bytes_fetched >= 22_000 } else { report.bytes_fetched < 9000 }
}

// The stream run's cycles, the scalar run's, and the bytes that each fetches, when every key has
// these counts of rows on the left and on the right.
fn costs_of_runs(
  key_count: Int,
  left: Int,
  right: Int,
  hardware: Hardware = Hardware {},
) -> [Int; 3] {
  sides =
    [left, right].map(run => List.filled_by(Size(key_count * run), n => (u32(n / run), i32(1))))
  var job = join(sides[0], sides[1], :add)
  job.code.emit_all(2)
  costs = streamcpu.compare(job.code.finish(), job.memory, hardware)
  expect costs.scalar.bytes_fetched == costs.streams.bytes_fetched
  [costs.streams.cycles, costs.scalar.cycles, costs.streams.bytes_fetched]
}

// README.md quotes these three tests.
test "when both runs fit in a buffer, the longer on the left saves no bytes and costs cycles" {
  expect costs_of_runs(2500, 8, 2) == [245_114, 777_775, 200_000]
  expect costs_of_runs(2500, 2, 8) == [215_114, 522_709, 200_000]
}

test "a run that doesn't fit saves bytes on the left, but may still cost cycles" {
  expect costs_of_runs(1, 1000, 3) == [17_111, 59_217, 8024]
  expect costs_of_runs(1, 3, 1000) == [15_309, 27_493, 24_024]
}

test "on a slow port, a run that doesn't fit saves the streams both bytes and cycles on the left" {
  slow_port = Hardware { port_bytes_per_cycle: 1 }
  expect costs_of_runs(1, 1000, 3, slow_port) == [17_338, 59_442, 8024]
  expect costs_of_runs(1, 3, 1000, slow_port) == [24_491, 27_794, 24_024]
}

fn ten_billion_pairs() -> Job {
  rows = fives(100_000) + [(9, 1)]
  var job = join(rows, rows, :add)
  emit_next(edit job.code, 2)
  job
}

test "a key's first pair doesn't pay for the others" {
  report = ten_billion_pairs().run()
  expect rows_of(report) == [(5, 2)]
  expect report.cycles < 1000 and report.bytes_fetched < 1000
}

test "a skip doesn't work through the pairs that it drops" {
  var job = ten_billion_pairs()
  job.skip(2, 6)
  job.code.emit_all(2)
  costs = streamcpu.compare(job.code.finish(), job.memory)
  expect agreed_rows(costs) == [(5, 2), (9, 2)]
  expect costs.streams.cycles < 10_000 and costs.galloping.cycles < 10_000
  expect costs.scalar.cycles < 1_000_000
}

test "going back over a join doesn't repeat its search for its next key" {
  var job = join(interleaved(10), interleaved(11), :add)
  job.open(3, fives(100))
  job.code.intersect(4, 3, 2, :add)
  job.code.emit_all(4)
  report = job.run()
  expect report.answers.size == 100 * 4 and report.bytes_fetched < 2 * (2 * 8 * 1000)
}

// The key 5 twice, and then every other key.
fn interleaved(first: Int) -> Rows {
  fives(2) + List.filled_by(1000, n => (u32(first + 2 * n), i32(1)))
}

// README.md gives this size.
test "a right run of 32 rows is fetched once, wherever it starts in a line" {
  before = List.filled(Size(each(0..8)), (u32(1), i32(1)))
  right = before + fives(32) + List.filled(100, (u32(9), i32(1)))
  var job = join(fives(100), right, :add)
  job.code.emit_all(2)
  expect job.run().bytes_fetched <= 8 * (100 + right.size)
}
