// Worked examples of opening a part of a list. Each runs as a stream program and as both
// translations.

import streamcpu { Builder, Comparison, Memory, Report, StreamRegister, Trap }
import ./runs { agreed_rows, each_version, run_to_end }
import ./samples { entries_of, keys_below }

// The lists' numbers in the shop's memory.
const customers = 0
const orders = 1
const payments = 2

fn shop() -> Memory {
  var memory = Memory()
  _ = memory.add(entries_of(samples.customers))
  _ = memory.add_repeating(entries_of(samples.orders))
  _ = memory.add_repeating(entries_of(samples.payments))
  memory
}

// Starts a program by opening a part in stream 0, with `open_part`.
fn part_of(list: Int, position: Int, count: Int) -> Builder {
  var code = Builder()
  code.open_part(0, code.register(list), code.register(position), code.register(count))
  code
}

// The same for a part of the orders, which is opened as repeating.
fn some_orders(position: Int, count: Int) -> Builder {
  var code = Builder()
  code.open_repeating_part(0, code.register(orders), code.register(position), code.register(count))
  code
}

fn emitting(take code: Builder, stream: StreamRegister, memory: Memory = shop()) -> Comparison {
  code.emit_all(stream)
  streamcpu.compare(code.finish(), memory)
}

fn all_rows(code: Builder, stream: StreamRegister) -> List<(Int, Int)> {
  agreed_rows(emitting(code, stream))
}

fn bytes_of(costs: Comparison) -> [Int; 3] {
  [costs.streams.bytes_fetched, costs.scalar.bytes_fetched, costs.galloping.bytes_fetched]
}

fn trap_of(code: Builder) -> Trap? { run_to_end(each_version(code.finish()), shop()).trap() }

test "a part yields its count of entries from its position on" {
  expect all_rows(part_of(customers, 1, 2), 0) == [(2, 7), (3, 3)]
  expect all_rows(part_of(customers, 0, 3), 0) == [(1, 2), (2, 7), (3, 3)]
}

test "a part whose count is 0 or less yields nothing, and fetches nothing" {
  costs = emitting(part_of(customers, 1, each(0, -1, Int.min_value())), 0)
  expect agreed_rows(costs) == [] and bytes_of(costs) == [0, 0, 0]

  (instructions, end_test, last_pull) = (3, 1, 12)
  expect costs.streams.cycles == instructions + end_test + last_pull
}

test "a part that reaches outside its list yields just the entries that are there" {
  (least, most) = (Int.min_value(), Int.max_value())
  expect all_rows(part_of(customers, 2, each(2, most)), 0) == [(3, 3)]
  expect all_rows(part_of(customers, -2, 4), 0) == [(1, 2), (2, 7)]
  expect all_rows(part_of(customers, -1, most), 0) == [(1, 2), (2, 7), (3, 3)]

  (position, count) = each((3, 1), (4, 1), (-2, 2), (most, most), (least, most), (least, least))
  costs = emitting(part_of(customers, position, count), 0)
  expect agreed_rows(costs) == [] and bytes_of(costs) == [0, 0, 0]
}

test "a part that begins and ends among a key's rows joins just its own" {
  var code = some_orders(1, 3)
  code.open(1, code.register(customers))
  if each(true, false) {
    code.intersect(2, 0, 1, :multiply)
    expect all_rows(code, 2) == [(1, 40), (3, 90), (3, 120)]
  } else {
    code.merge(2, 0, 1, :multiply)
    expect all_rows(code, 2) == [(1, 40), (2, 7), (3, 90), (3, 120)]
  }
}

fn payments_minus(take code: Builder) -> List<(Int, Int)> {
  code.open_repeating(1, code.register(payments))
  code.intersect(2, 1, 0, :subtract)
  all_rows(code, 2)
}

test "going back over a key's rows stays inside the part" {
  expect payments_minus(some_orders(2, 2)) == [(3, -29), (3, -39), (3, -28), (3, -38)]
  expect payments_minus(some_orders(3, 3)) == [(3, -39), (3, -39), (3, -38), (3, -38)]
}

test "a loop opens one batch after another, and changing a register doesn't move an open one" {
  var code = Builder()
  (position, two) = (code.register(0), code.register(2))
  again = code.here()
  code.open_repeating_part(0, code.register(orders), position, two)
  code.compute(position, :add, position, two)
  code.open(1, code.register(customers))
  code.intersect(2, 0, 1, :multiply)
  code.emit_all(2)
  code.close(2)
  code.branch(position, :less, code.register(6), again)
  expect agreed_rows(streamcpu.compare(code.finish(), shop()))
    == [(1, 20), (1, 40), (3, 90), (3, 120), (3, 120)]
}

test "one register can be the list, the position and the count, and then be changed" {
  var code = Builder()
  two = code.register(2)
  code.open_repeating_part(0, two, two, two)
  code.move(two, code.register(0))
  expect all_rows(code, 0) == [(5, 9)]
}

fn skipped_to(take code: Builder, target: Int) -> Builder {
  code.skip(0, code.register(target))
  code
}

test "a skip stays inside the part" {
  expect all_rows(skipped_to(some_orders(0, 3), 2), 0) == [(3, 30)]
  expect all_rows(skipped_to(some_orders(0, 3), 4), 0) == []
  expect all_rows(skipped_to(some_orders(3, 3), 0), 0) == [(3, 40), (3, 40), (4, 50)]
}

test "open_part traps on a repeating list, even if no key of the part repeats" {
  expect trap_of(part_of(orders, 5, each(1, 0))) == :repeating_list(orders)
}

test "a bad list traps before a register that's in use does, whatever the part" {
  var code = part_of(customers, 0, 1)
  code.open(1, code.register(customers))
  code.merge(2, 0, 1, :add)
  (list, cause) =
    each((9, Trap.no_such_list(9)), (orders, :repeating_list(orders)), (customers, :in_use(0)))
  numbers = [Int.min_value(), 0, 1, Int.max_value()]
  (position, count) = (code.register(each(numbers)), code.register(each(numbers)))
  code.open_part(0, code.register(list), position, count)
  expect trap_of(code) == cause
}

test "lines are counted from the list's start, and are read ahead past the part's end" {
  costs = emitting(part_of(0, 500, 10), 0, keys_below(100_000))
  expect agreed_rows(costs) == List.filled_by(10, n => (500 + n, 1))

  // The part is in lines 62 and 63, and moving to the second asks for three more.
  expect bytes_of(costs) == [320, 320, 320]
  expect costs.streams.cycles == 152
  expect costs.scalar.cycles < 300 and costs.galloping.cycles < 300
}

test "a skip searches no further than the part's end" {
  costs = emitting(skipped_to(part_of(0, 1000, 100), 50_000), 0, keys_below(100_000))
  expect agreed_rows(costs) == []
  expect (costs.streams.cycles, costs.streams.bytes_fetched) == (291, 768)
  expect costs.scalar.bytes_fetched < 1200 and costs.galloping.bytes_fetched < 1200
}

// Waits are left out, since a part's lines fall differently from those of a list of its own.
fn work_of(report: Report) -> Int { report.cycles - report.stall_cycles }

test "a part takes the work that a list of its own would, and five more scalar instructions" {
  (first, end) = (each(0..=6), each(0..=6))
  if first > end { return }
  var memory = shop(), own = Builder()
  own.open_repeating(0, own.register(memory.add_repeating(entries_of(samples.orders)[first..end])))
  (left, is_merge, target) = (StreamRegister(each(0, 1)), each(true, false), each(0, 3, 4))
  costs = [some_orders(first, end - first), own].map(start => {
    var code = skipped_to(start, target)
    code.open_repeating(1, code.register(payments))
    if is_merge {
      code.merge(2, left, 1 - left, :subtract)
    } else {
      code.intersect(2, left, 1 - left, :subtract)
    }

    emitting(code, 2, memory)
  })

  (part, stored) = (costs[0], costs[1])
  expect agreed_rows(part) == agreed_rows(stored)
  expect work_of(part.streams) == work_of(stored.streams)
  expect work_of(part.scalar) == work_of(stored.scalar) + 5
  expect work_of(part.galloping) == work_of(stored.galloping) + 5
}
