// However a loop is written, it mustn't cost the scalar runs more each time round, or the streams
// would show a gain that isn't there.

import streamcpu { Builder, Comparison, Entry, Memory, Program, Register, Row, Search }

const rounds = 100_000

// Whether a loop is entered by falling into its body, or by a jump to its test at the bottom.
type Start = at_body | at_test

// Writes a loop that runs its body and adds 1 to the counter, until that reaches the limit.
fn count_up(
  edit code: Builder,
  counter: Register,
  limit: Int,
  start: Start,
  body: fn(edit Builder),
) {
  check = code.label()
  if start is :at_test { code.jump(check) }
  again = code.here()
  body(edit code)
  code.compute(counter, :add, counter, code.register(1))
  code.place(check)
  code.branch(counter, :less, code.register(limit), again)
}

fn long_list() -> Memory {
  var memory = Memory()
  _ = memory.add(List.filled_by(rounds, n => Entry { key: u32(n), value: 1 }))
  memory
}

test "counting costs all three runs the same, in a loop that's entered at its test" {
  var code = Builder()
  counter = code.register(0)
  count_up(edit code, counter, rounds, :at_test, _ => {})
  code.emit(counter, counter)
  costs = streamcpu.compare(code.finish(), Memory())
  for report in [costs.streams, costs.scalar, costs.galloping] {
    expect report.answers == [Row { key: 100_000, value: 100_000 }]
    expect (report.cycles, report.instructions, report.mispredictions) == (200_028, 200_004, 2)
  }

  expect streamcpu.to_scalar(code.finish(), each(Search.all), max_added: 0) succeeds
}

test "so does summing a list" {
  var code = Builder()
  (base, counter, value, total) = (code.base(), code.register(), code.register(), code.register())
  code.attach(base, code.register(0), code.register())
  count_up(edit code, counter, rounds, :at_test, body => {
    body.load_value(value, base, counter)
    body.compute(total, :add, total, value)
  })

  code.emit(counter, total)
  costs = streamcpu.compare(code.finish(), long_list())
  for report in [costs.streams, costs.scalar, costs.galloping] {
    expect report.answers == [Row { key: 100_000, value: 100_000 }]
    expect (report.cycles, report.bytes_fetched) == (400_077, 800_000)
  }
}

// The cycles of the three runs of a loop that emits the long list in batches of one entry.
fn batch_cycles(start: Start, closes: Bool) -> [Int; 3] {
  var code = Builder()
  position = code.register(0)
  count_up(edit code, position, rounds, start, body => {
    body.open_part(0, body.register(0), position, body.register(1))
    body.emit_all(0)
    if closes { body.close(0) }
  })

  costs = streamcpu.compare(code.finish(), long_list())
  for report in [costs.streams, costs.scalar, costs.galloping] {
    expect report.answers == List.filled_by(rounds, key => Row { key, value: 1 })
  }

  [costs.streams.cycles, costs.scalar.cycles, costs.galloping.cycles]
}

test "entering a loop over batches at its test only costs the first jump and branch" {
  expect batch_cycles(:at_body, closes: true) == [7_000_025, 8_100_037, 8_100_037]
  expect batch_cycles(:at_test, closes: true) == [7_000_027, 8_100_039, 8_100_039]
}
