// A clumsy translation would flatter the streams, so it's held against loops written by hand.

import random
import streamcpu { Builder, Entry, Hardware, Memory, Program }

const free_guesses = Hardware { mispredict_cycles: 0 }

type Job = intersection | merge

// The textbook loop over lists 0 and 1, which adds the values of equal keys. It keeps both keys in
// registers, and only reloads the one that moved.
fn textbook(job: Job) -> Program {
  var code = Builder()
  bases = [code.base(), code.base()]
  (indexes, sizes) = ([code.register(), code.register()], [code.register(), code.register()])
  (keys, values) = ([code.register(), code.register()], [code.register(), code.register()])
  (is_lower, has_ended) = ([code.label(), code.label()], [code.label(), code.label()])
  (one, done) = (code.register(1), code.label())
  for side in 0..2 { code.attach(bases[side], code.register(side), sizes[side]) }

  load_both = code.here()
  for side in 0..2 {
    code.branch(indexes[side], :equal, sizes[side], has_ended[side])
    code.load_key(keys[side], bases[side], indexes[side])
  }

  compare = code.here()
  for side in 0..2 {
    code.branch(keys[side], :less, keys[1 - side], is_lower[side])
  }

  for side in 0..2 {
    code.load_value(values[side], bases[side], indexes[side])
    code.compute(indexes[side], :add, indexes[side], one)
  }

  code.compute(values[0], :add, values[0], values[1])
  code.emit(keys[0], values[0])
  code.jump(load_both)

  for side in 0..2 {
    code.place(is_lower[side])
    if job is :merge {
      code.load_value(values[side], bases[side], indexes[side])
      code.emit(keys[side], values[side])
    }

    code.compute(indexes[side], :add, indexes[side], one)
    code.branch(indexes[side], :equal, sizes[side], has_ended[side])
    code.load_key(keys[side], bases[side], indexes[side])
    code.jump(compare)
  }

  for side in 0..2 {
    code.place(has_ended[1 - side])
    if job is :intersection { continue }
    code.branch(indexes[side], :equal, sizes[side], done)
    code.load_key(keys[side], bases[side], indexes[side])
    code.load_value(values[side], bases[side], indexes[side])
    code.emit(keys[side], values[side])
    code.compute(indexes[side], :add, indexes[side], one)
    code.jump(has_ended[1 - side])
  }

  code.place(done)
  code.finish()
}

// The translation's cycles, as a percentage of the textbook loop's.
fn cost_percent(job: Job, densities: [F64; 2]) -> Int {
  var rng = random.new(1), memory = Memory()
  for density in densities {
    keys = List.filled_by(5000, n => u32(n)).filter(_ => rng.chance(density))
    _ = memory.add(keys.map(key => Entry { key, value: i32(rng.below(100)) }))
  }

  cost_percent_on(memory, job, Hardware {})
}

// The same on any two lists, and any hardware.
fn cost_percent_on(memory: Memory, job: Job, hardware: Hardware) -> Int {
  var code = Builder()
  code.open(0, code.register(0))
  code.open(1, code.register(1))
  if job is :merge { code.merge(2, 0, 1, :add) } else { code.intersect(2, 0, 1, :add) }
  code.emit_all(2)

  translated = streamcpu.compare(code.finish(), memory, hardware).scalar
  by_hand = streamcpu.run(textbook(job), memory, hardware)
  expect translated.answers == by_hand.answers
  expect translated.bytes_fetched == by_hand.bytes_fetched
  100 * translated.cycles / by_hand.cycles
}

// The share of all keys that each list holds.
const shapes = [[0.1, 0.1], [0.5, 0.5], [0.9, 0.9], [1.0, 1.0], [0.01, 0.9], [0.9, 0.01]]

// README.md quotes these.
test "the translation's cost is known against the textbook loops" {
  expect shapes.map(shape => cost_percent(:intersection, shape)) == [99, 104, 111, 115, 69, 82]
  expect shapes.map(shape => cost_percent(:merge, shape)) == [111, 111, 118, 123, 112, 128]

  // The textbook has a shorter loop for when one list has ended.
  expect cost_percent(:merge, each([0.9, 0.0], [0.0, 0.9])) == 150
}

type EvenlySpaced { first: Int = 0, gap: Int }

// Intersects two lists of keys below 20,000. It returns the percentages by default and then with
// free guesses.
fn regular_percents(lists: [EvenlySpaced]) -> List<Int> {
  var memory = Memory()
  for list in lists {
    keys = List.filled_by(20_000, n => n).filter(key => key % list.gap == list.first)
    _ = memory.add(keys.map(key => Entry { key: u32(key), value: 1 }))
  }

  [Hardware {}, free_guesses].map(hardware => cost_percent_on(memory, :intersection, hardware))
}

// README.md quotes these.
test "on regular keys, wrong guesses can move an intersection's cost far either way" {
  expect regular_percents([EvenlySpaced { gap: 5 }, EvenlySpaced { gap: 2 }]) == [153, 97]
  expect regular_percents([EvenlySpaced { gap: 2 }, EvenlySpaced { first: 1, gap: 2 }]) == [34, 109]
}

// Each percentage is rounded down, so it has to be below its limit.
test "a merge stays within each shape's limit" {
  limits = [115, 115, 126, 130, 125, 130]
  shape = each(0..shapes.size)
  expect cost_percent(:merge, shapes[shape]) < limits[shape]
}

test "at any densities, a merge costs at most 130% of the textbook loop" {
  densities = [0.01, 0.03, 0.1, 0.3, 0.5, 0.7, 0.9, 1.0]
  expect cost_percent(:merge, [each(densities), each(densities)]) < 130
}

// Orders repeat keys, and customers don't unless both do. List 0 is the left input, and `outer` is
// the number of the customers' list.
table Join        | outer: Int {
  orders_on_left  | 1
  orders_on_right | 0
  both_repeat     | 0
}

// The textbook join of the outer list with the other, which repeats. It holds an outer row's value
// while a tight loop goes through the inner rows with its key, and goes back over those if the
// outer list repeats too.
fn textbook_join(join: Join) -> Program {
  var code = Builder()
  (outer, inner, both_repeat) = (join.outer, 1 - join.outer, join is :both_repeat)
  bases = [code.base(), code.base()]
  (indexes, sizes) = ([code.register(), code.register()], [code.register(), code.register()])
  (keys, values) = ([code.register(), code.register()], [code.register(), code.register()])
  (is_lower, inner_ended, done) = ([code.label(), code.label()], code.label(), code.label())
  (one, key, start) = (code.register(1), code.register(), code.register())
  for side in 0..2 { code.attach(bases[side], code.register(side), sizes[side]) }
  for side in 0..2 {
    code.branch(indexes[side], :equal, sizes[side], done)
    code.load_key(keys[side], bases[side], indexes[side])
  }

  compare = code.here()
  for side in [outer, inner] {
    code.branch(keys[side], :less, keys[1 - side], is_lower[side])
  }

  if both_repeat {
    code.move(key, keys[outer])
    code.move(start, indexes[inner])
  }

  outer_row = code.here()
  code.load_value(values[outer], bases[outer], indexes[outer])
  if both_repeat { code.move(indexes[inner], start) }

  inner_row = code.here()
  code.load_value(values[inner], bases[inner], indexes[inner])
  code.compute(values[inner], :subtract, values[0], values[1])
  code.emit(keys[outer], values[inner])
  code.compute(indexes[inner], :add, indexes[inner], one)
  code.branch(indexes[inner], :equal, sizes[inner], if both_repeat { inner_ended } else { done })
  code.load_key(keys[inner], bases[inner], indexes[inner])
  code.branch(keys[inner], :equal, keys[outer], inner_row)

  code.place(inner_ended)
  if both_repeat {
    code.compute(indexes[outer], :add, indexes[outer], one)
    code.branch(indexes[outer], :equal, sizes[outer], done)
    code.load_key(keys[outer], bases[outer], indexes[outer])
    code.branch(keys[outer], :equal, key, outer_row)
    code.branch(indexes[inner], :not_equal, sizes[inner], compare)
    code.jump(done)
  }

  for side in [outer, inner] {
    code.place(is_lower[side])
    code.compute(indexes[side], :add, indexes[side], one)
    code.branch(indexes[side], :equal, sizes[side], done)
    code.load_key(keys[side], bases[side], indexes[side])
    code.jump(compare)
  }

  code.place(done)
  code.finish()
}

// The cycles of the translation and of that loop, where the key k has customers[k] rows in one list
// and orders[k] in the other.
fn join_cycles(
  customers: [Int],
  orders: [Int],
  join: Join,
  hardware: Hardware = Hardware {},
) -> (Int, Int) {
  var rng = random.new(1), memory = Memory(), code = Builder()
  for side in 0..2 {
    var entries = List<Entry>()
    counts = if side == join.outer { customers } else { orders }
    for key, count in counts {
      for _ in 0..count {
        entries.push(Entry { key: u32(key), value: i32(rng.below(100)) })
      }
    }

    if side == join.outer and join is not :both_repeat {
      code.open(u8(side), code.register(memory.add(entries)))
    } else {
      code.open_repeating(u8(side), code.register(memory.add_repeating(entries)))
    }
  }

  code.intersect(2, 0, 1, :subtract)
  code.emit_all(2)
  translated = streamcpu.run(streamcpu.to_scalar(code.finish(), :linear), memory, hardware)
  by_hand = streamcpu.run(textbook_join(join), memory, hardware)
  expect translated.answers == by_hand.answers
  (translated.cycles, by_hand.cycles)
}

fn join_percent(customers: [Int], orders: [Int], join: Join) -> Int {
  (translated, by_hand) = join_cycles(customers, orders, join)
  100 * translated / by_hand
}

const either_side = [Join.orders_on_left, :orders_on_right]

// The percentages with the orders on the left, and then on the right.
fn foreign_key_percents(customers: [Int], orders: [Int]) -> List<Int> {
  either_side.map(join => join_percent(customers, orders, join))
}

// With this chance, each of 2000 keys has from `rows.0` to `rows.1` rows. Otherwise it has none.
fn random_counts(seed: u64, rows: (Int, Int), chance: F64 = 1.0) -> List<Int> {
  var rng = random.new(seed)
  List.filled_by(2000, _ => if rng.chance(chance) { rng.between(rows.0, rows.1) } else { 0 })
}

// README.md quotes these.
test "the cost of a join that repeats is known against the textbook loops" {
  customers = random_counts(seed: 1, rows: (1, 1))
  expect foreign_key_percents(customers, random_counts(seed: 2, rows: (0, 8))) == [118, 118]
  expect [1, 2, 3, 4, 5, 6, 7, 8].map(count => {
    foreign_key_percents(customers, random_counts(seed: 2, rows: (count, count))).max()
  }) == [121, 84, 117, 119, 120, 121, 122, 122]

  expect join_percent(
    random_counts(seed: 1, rows: (0, 8)),
    random_counts(seed: 2, rows: (0, 8)),
    :both_repeat,
  ) == 117
}

// This test and the next three measure joins whose wrong guesses have their cost. README.md
// promises no bound for those.
test "random foreign-key joins of up to eight orders each cost under 130% of the textbook loop" {
  (least, most) = (each(0..=8), each(1..=8))
  if least > most { return }

  // Some customers have no orders, and some orders have lost their customer.
  customers = random_counts(seed: 1, rows: (1, 1), chance: each(0.05, 0.5, 1.0))
  orders = random_counts(seed: 2, rows: (least, most), chance: each(0.05, 0.5, 1.0))
  expect foreign_key_percents(customers, orders).all(percent => percent < 130)
}

// A branch that goes each way in turn can be mispredicted every time.
test "foreign-key joins with a pattern of orders cost under 130% of the textbook loop" {
  pattern = [each(0..=8), each(0..=8), each(0..=8)].first_items(each(2, 3))
  if pattern.sum() == 0 { return }  // The next test has the joins that are over at once.
  orders = List.filled_by(300, key => pattern[key % pattern.size])
  expect foreign_key_percents(List.filled(300, 1), orders).all(percent => percent < 130)
}

// Opening a list loads its first key, even if the other is empty, and a pull takes a few more wrong
// guesses than the textbook loop to see the end.
test "with up to three customers and no other orders, a join passes 130% by under 60 cycles" {
  orders = [each(0..=8), each(0..=8), each(0..=8)].first_items(each(0..=3))
  customers = List.filled(orders.size, 1)
  (translated, by_hand) = join_cycles(customers, orders, each(either_side))
  expect translated < by_hand * 130 / 100 + 60
}

test "on pairs of orders, one customer can decide which loop's predictor is always wrong" {
  customers = List.filled(2000, 1)
  expect foreign_key_percents(customers, [2] + List.filled(1999, 2)) == [84, 84]
  expect foreign_key_percents(customers, [3] + List.filled(1999, 2)) == [151, 151]
}

// The cycles of the translation and of the textbook loop, by default and then with free guesses.
fn both_ways(customers: [Int], orders: [Int]) -> List<(Int, Int)> {
  [Hardware {}, free_guesses].map(
    hardware => join_cycles(customers, orders, :orders_on_right, hardware)
  )
}

// README.md quotes the first and the last.
test "wrong guesses can take a small join or a regular one well past 130%" {
  expect both_ways(customers: [], orders: [8]) == [(111, 16), (63, 4)]
  expect both_ways(customers: [1, 1, 1, 1, 1], orders: [3, 2, 2, 2, 4]) == [(445, 292), (265, 220)]

  customers = List.filled_by(1200, key => [1, 0, 1][key % 3])
  orders = List.filled_by(1200, key => [0, 2, 1][key % 3])
  expect both_ways(customers, orders) == [(38_159, 22_133), (14_111, 12_497)]
}

// Whether a key has a customer, and how many orders.
type KeyRows { has_customer: Bool, orders: OrderCount }
type OrderCount = Int where 0 <= it <= 8

// README.md's rule, with the orders on either side.
fn expect_within_limit(keys: [KeyRows]) {
  customers = keys.map(key => if key.has_customer { 1 } else { 0 })
  orders = keys.map(key => Int(key.orders))
  for join in either_side {
    (translated, by_hand) = join_cycles(customers, orders, join, free_guesses)
    expect 100 * (translated - 60) <= 130 * by_hand
  }
}

fn each_key() -> KeyRows {
  KeyRows { has_customer: each(true, false), orders: each(0..=8) }
}

test "with free guesses, every join of three keys takes at most 130% of the textbook loop plus 60" {
  expect_within_limit([each_key(), each_key(), each_key()])
}

test "with free guesses, two keys' rows in turn take at most 130% of the textbook loop plus 60" {
  pattern = [each_key(), each_key()]
  expect_within_limit(List.filled_by(1000, key => pattern[key % 2]))
}

test "with free guesses, any series of patterns takes at most 130% of the textbook loop plus 60" (
  stretches: List<(List<KeyRows>, u8)>,
) {
  var keys = List<KeyRows>()
  for (pattern, length) in stretches {
    if pattern.is_empty() { continue }
    keys.extend(List.filled_by(length, key => pattern[key % pattern.size]))
  }

  expect_within_limit(keys)
}
