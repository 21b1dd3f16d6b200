import ./tests/runs { agreed_rows }
import ./tests/samples { keys_below }

// A program that skips to the last of 1000 keys, and its memory.
fn long_skip() -> (Program, Memory) {
  var code = Builder()
  code.open(0, code.register(0))
  code.skip(0, code.register(999))
  code.emit_all(0)
  (code.finish(), keys_below(1000))
}

test "the instruction limit applies to each run of a comparison" {
  (skipping, lists) = long_skip()
  needed = compare(skipping, lists).scalar.instructions
  expect compare(skipping, lists, Hardware { instruction_limit: Size(needed) }) succeeds
  expect compare(skipping, lists, Hardware { instruction_limit: Size(needed - 1) }) fails Trapped {
    cause: :instruction_limit,
    ..,
  }
}

test "max_added applies to each translation of a comparison" {
  (skipping, lists) = long_skip()
  expect compare(skipping, lists, max_added: 0) fails TooLarge { max_added: 0 }

  // This is room for a scan, but not for a gallop.
  expect to_scalar(skipping, :linear, 25) succeeds
  expect compare(skipping, lists, max_added: 25) fails TooLarge { max_added: 25 }
}

fn readme_example() -> (Program, Memory) {
  var lists = Memory(), code = Builder()
  prices = lists.add(List.filled_by(100_000, n => Entry { key: u32(n), value: 5 }))
  orders = lists.add([Entry { key: 7, value: 2 }, Entry { key: 90_000, value: 3 }])
  code.open(0, code.register(prices))
  code.open(1, code.register(orders))
  code.intersect(2, 0, 1, :multiply)
  code.emit_all(2)
  (code.finish(), lists)
}

test "README.md's first example costs what it says" {
  (example, lists) = readme_example()
  costs = compare(example, lists)
  expect costs.streams.answers == [Row { key: 7, value: 10 }, Row { key: 90_000, value: 15 }]
  expect (costs.streams.cycles, costs.streams.bytes_fetched) == (1306, 2064)
  expect (costs.scalar.cycles, costs.scalar.bytes_fetched) == (360_202, 720_272)
}

test "README.md's foreign-key join costs what it says" {
  var lists = Memory(), code = Builder()
  customers = lists.add([Entry { key: 1, value: 2 }, Entry { key: 3, value: 3 }])
  orders = lists.add_repeating([
    Entry { key: 1, value: 10 },
    Entry { key: 1, value: 20 },
    Entry { key: 3, value: 30 },
  ])

  code.open_repeating(0, code.register(orders))
  code.open(1, code.register(customers))
  code.intersect(2, 0, 1, :multiply)
  code.emit_all(2)
  costs = compare(code.finish(), lists)
  expect agreed_rows(costs) == [(1, 20), (1, 40), (3, 90)]

  // It opens and connects, steps an order, and then leaves each of the two keys.
  tests = (2 + 1) + (1 + 1) + (1 + 2 + 2) + (1 + 2)
  (instructions, stalls, last_pull) = (3 + 3 * 3 + 2, (3 + 40) + (2 + 40), 12)
  expect costs.streams.cycles == instructions + tests + stalls + last_pull
  expect costs.streams.cycles == 124
}

// README.md's join in batches, on any lists.
fn join_in_batches(customer_rows: [Entry], order_rows: [Entry], batch: Int) -> Comparison {
  var lists = Memory(), code = Builder()
  (customers, orders) = (lists.add(customer_rows), lists.add_repeating(order_rows))
  (position, batch_size) = (code.register(0), code.register(batch))
  next_batch = code.here()
  code.open_repeating_part(0, code.register(orders), position, batch_size)
  code.open(1, code.register(customers))
  code.intersect(2, 0, 1, :multiply)
  code.emit_all(2)
  code.close(2)
  code.compute(position, :add, position, batch_size)
  code.branch(position, :less, code.register(order_rows.size), next_batch)
  compare(code.finish(), lists)
}

test "README.md's join in batches gives the whole join's rows, with a last batch that's short" {
  customers = [Entry { key: 1, value: 2 }, Entry { key: 3, value: 3 }]
  orders = [Entry { key: 1, value: 10 }, Entry { key: 1, value: 20 }, Entry { key: 3, value: 30 }]
  costs = join_in_batches(customers, orders, 2)
  expect agreed_rows(costs) == [(1, 20), (1, 40), (3, 90)]

  // Each batch opens and connects. The first steps an order, and the second leaps to customer 3.
  tests = (3 + 2 + 3) + (3 + 2 + 3)
  (instructions, stalls, wrong_guesses) = (2 * 7 + 3 * 3 + 1, 2 * ((3 + 40) + (2 + 40)), 4 * 12)
  expect costs.streams.cycles == instructions + tests + stalls + wrong_guesses
  expect costs.streams.cycles == 258
}

// README.md quotes these.
test "batches cost the scalar run most, since it scans the other list from its start for each" {
  customers = List.filled_by(10_000, n => Entry { key: u32(n), value: 1 })
  orders = List.filled_by(40_000, n => Entry { key: u32(n / 4), value: i32(n) })
  (whole, batched) =
    (join_in_batches(customers, orders, 40_000), join_in_batches(customers, orders, 1000))
  expect batched.streams.answers == whole.streams.answers
  expect [
    100 * batched.streams.cycles / whole.streams.cycles,
    100 * batched.scalar.cycles / whole.scalar.cycles,
    100 * batched.galloping.cycles / whole.galloping.cycles,
  ] == [115, 310, 108]
}

fn trap_of_comparison(code: Program, lists: Memory, instruction_limit: Size) -> Trapped? {
  _ = compare(code, lists, Hardware { instruction_limit }) catch Trapped(trapped) { return trapped }
  none
}

test "a trap in a translation says that it's in the scalar run" {
  (example, lists) = readme_example()
  trapped = trap_of_comparison(example, lists, 1000) else panic("it didn't trap")
  expect trapped.text().starts_with("in the scalar run, instruction ")
  expect trapped.run == :scalar
  expect (trapped.cause, trapped.so_far.instructions) == (:instruction_limit, 1000)
  expect trapped.so_far.answers == [Row { key: 7, value: 10 }]
}

test "a trap in the caller's own program says that it's in the streams run" {
  (example, lists) = readme_example()
  trapped = trap_of_comparison(example, lists, 5) else panic("it didn't trap")
  expect trapped.text().starts_with("in the streams run, instruction 5 trapped: ")
  expect trapped.run == :streams
  expect (trapped.cause, trapped.address) == (:instruction_limit, 5)
  expect trapped.so_far.answers == [Row { key: 7, value: 10 }]
}

test "there are 32 stream registers" {
  expect StreamRegister.of(31) is not none and StreamRegister.of(32) is none
}
