// However a loop is written, it mustn't cost the scalar runs more each time round, or the streams
// would show a gain that isn't there.

import random
import streamcpu {
  Builder, Comparison, Condition, Hardware, Memory, Operation, Program, Register, Row, Search,
  StreamRegister, Trap,
}
import ./runs { Ending, expect_same_outcome, reports_of, run_to_end }
import ./samples { drop_next, emit_next, keys_below }

const rounds = 100_000

fn short_list() -> Memory { keys_below(12) }

// Whether a loop is entered by falling into its body, or by a jump to its test at the bottom.
type Start = at_body | at_test

// Writes a loop that runs its body and adds 1 to the counter, until that reaches the limit.
fn count_up(
  edit code: Builder,
  counter: Register,
  limit: Int,
  start: Start,
  body: fn(edit Builder),
) {
  check = code.label()
  if start is :at_test { code.jump(check) }
  again = code.here()
  body(edit code)
  code.compute(counter, :add, counter, code.register(1))
  code.place(check)
  code.branch(counter, :less, code.register(limit), again)
}

test "counting costs all three runs the same, in a loop that's entered at its test" {
  var code = Builder()
  counter = code.register(0)
  count_up(edit code, counter, rounds, :at_test, _ => {})
  code.emit(counter, counter)
  costs = streamcpu.compare(code.finish(), Memory())
  for report in reports_of(costs) {
    expect report.answers == [Row { key: 100_000, value: 100_000 }]
    expect (report.cycles, report.instructions, report.mispredictions) == (200_028, 200_004, 2)
  }

  expect streamcpu.to_scalar(code.finish(), each(Search.all), max_added: 0) succeeds
}

test "summing a list costs all three runs the same, in a loop that's entered at its test" {
  var code = Builder()
  (base, counter, value, total) = (code.base(), code.register(), code.register(), code.register())
  code.attach(base, code.register(0), code.register())
  count_up(edit code, counter, rounds, :at_test, body => {
    body.load_value(value, base, counter)
    body.compute(total, :add, total, value)
  })

  code.emit(counter, total)
  costs = streamcpu.compare(code.finish(), keys_below(rounds))
  for report in reports_of(costs) {
    expect report.answers == [Row { key: 100_000, value: 100_000 }]
    expect (report.cycles, report.bytes_fetched) == (400_077, 800_000)
  }
}

// The cycles of the three runs of a loop that emits a long list in batches of one entry.
fn batch_cycles(start: Start, closes: Bool) -> [Int; 3] {
  var code = Builder()
  position = code.register(0)
  count_up(edit code, position, rounds, start, body => {
    body.open_part(0, body.register(0), position, body.register(1))
    body.emit_all(0)
    if closes { body.close(0) }
  })

  costs = streamcpu.compare(code.finish(), keys_below(rounds))
  for report in reports_of(costs) {
    expect report.answers == List.filled_by(rounds, key => Row { key, value: 1 })
  }

  [costs.streams.cycles, costs.scalar.cycles, costs.galloping.cycles]
}

test "entering a loop over batches at its test only costs the first jump and branch" {
  expect batch_cycles(:at_body, closes: true) == [7_000_025, 8_100_037, 8_100_037]
  expect batch_cycles(:at_test, closes: true) == [7_000_027, 8_100_039, 8_100_039]
}

test "leaving out a close that the next open makes needless costs the scalar runs nothing" {
  expect batch_cycles(:at_body, closes: false) == [6_900_025, 8_100_037, 8_100_037]
  expect batch_cycles(:at_test, closes: false) == [6_900_027, 8_100_039, 8_100_039]
}

// Each round reads a row and then opens the next one, but the first may read another kind of
// stream.
fn scalar_instructions(starts_repeating: Bool) -> Int {
  var code = Builder()
  (list, position) = (code.register(0), code.register(0))
  if starts_repeating { code.open_repeating(0, list) } else { code.open(0, list) }
  count_up(edit code, position, 10, :at_body, body => {
    drop_next(edit body, 0)
    body.open_part(0, list, position, body.register(1))
  })

  streamcpu.compare(code.finish(), short_list()).scalar.instructions
}

// README.md lists this among the overstated gains.
test "where two paths leave different streams to be read, one still pays a jump as they meet" {
  expect scalar_instructions(starts_repeating: true)
    == scalar_instructions(starts_repeating: false) + 9
}

// Scalar instructions of every kind, with jumps in either direction. It may trap, or never end.
fn program_without_streams(seed: u64) -> Program {
  var rng = random.new(seed), code = Builder()
  (registers, base) = (List.filled_by(4, n => code.register(n)), code.base())
  labels = List.filled_by(Size(rng.between(1, 20)), _ => code.label())
  if rng.chance(0.9) { code.attach(base, registers[0], code.register()) }
  for label in labels {
    code.place(label)
    (a, b, c) = (registers[rng.below(4)], registers[rng.below(4)], registers[rng.below(4)])
    to = labels[rng.below(labels.size)]
    match rng.below(20) {
      0..=3 => code.jump(to)
      4..=8 => code.branch(a, Condition.all[rng.below(Condition.all.size)], b, to)
      9..=13 => code.compute(a, Operation.all[rng.below(Operation.all.size)], b, c)
      14 => code.load_key(a, base, b)
      15 => code.load_value(a, base, b)
      16 => code.halt()
      17 => {}  // Two labels share an instruction.
      else => code.emit(a, b)
    }
  }

  code.finish()
}

fn run_on_short_list(program: Program, instruction_limit: Size = 200) -> Ending {
  run_to_end(program, short_list(), Hardware { instruction_limit })
}

test "however it jumps, a program with no streams keeps its report, and needs no room to grow" {
  program = program_without_streams(u64(each(0..3000)))
  original = run_on_short_list(program)
  for search in Search.all {
    translated = run_on_short_list(streamcpu.to_scalar(program, search))
    expect translated.report == original.report and translated.trap() == original.trap()
    expect streamcpu.to_scalar(program, search, max_added: 0) succeeds
  }
}

// Opens a list, a part or a junction in one of two registers, and reads some or all of it. It
// starts by opening that register, so no job needs an earlier one to have closed it.
fn write_job(edit code: Builder, edit rng: random.Rng, counter: Register, closes: Bool) {
  (stream, list) = (StreamRegister(3 * rng.below(2)), code.register(0))
  match rng.below(3) {
    0 => code.open(stream, list)
    1 => code.open_repeating(stream, list)
    else => code.open_part(stream, list, counter, code.register(2))
  }

  if rng.chance(0.5) {
    (left, right) = (stream + 1, stream + 2)
    code.open_part(left, list, counter, code.register(3))
    if rng.chance(0.5) { code.open(right, list) } else { code.open_repeating(right, list) }
    if rng.chance(0.5) {
      code.intersect(stream, left, right, :add)
    } else {
      code.merge(stream, left, right, :add)
    }
  }

  if rng.chance(0.5) { code.emit_all(stream) } else { emit_next(edit code, stream) }
  if closes { code.close(stream) }
}

// Writes a loop of four rounds over some jobs and inner loops, of which some skip the first rounds.
fn write_loop(edit code: Builder, edit rng: random.Rng, depth: Int, start: Start, closes: Bool) {
  counter = code.register()
  code.move(counter, code.register(0))
  count_up(edit code, counter, 4, start, body => {
    for _ in 0..rng.between(1, 3) {
      after = body.label()
      if rng.chance(0.4) {
        body.branch(counter, :less, body.register(rng.between(1, 3)), after)
      }

      if depth > 0 and rng.chance(0.3) {
        write_loop(edit body, edit rng, depth - 1, start, closes)
      } else {
        write_job(edit body, edit rng, counter, closes)
      }

      body.place(after)
    }
  })
}

// A seed gives the same work, whichever way its loops are written.
fn costs_of_loops(seed: u64, start: Start, closes: Bool) -> Comparison {
  var rng = random.new(seed), code = Builder()
  for _ in 0..rng.between(1, 2) { write_loop(edit code, edit rng, 2, start, closes) }
  streamcpu.compare(code.finish(), short_list())
}

test "entering loops at their tests adds as many instructions to each run as to the others" {
  (seed, closes) = (u64(each(0..500)), each(true, false))
  (plain, jumping) =
    (costs_of_loops(seed, :at_body, closes), costs_of_loops(seed, :at_test, closes))
  added = jumping.streams.instructions - plain.streams.instructions
  expect jumping.scalar.instructions - plain.scalar.instructions == added
  expect jumping.galloping.instructions - plain.galloping.instructions == added
}

test "leaving out random loops' needless closes changes nothing in the scalar runs' reports" {
  (seed, start) = (u64(each(0..500)), each(Start.all))
  (closing, not_closing) =
    (costs_of_loops(seed, start, closes: true), costs_of_loops(seed, start, closes: false))
  expect not_closing.scalar == closing.scalar
  expect not_closing.galloping == closing.galloping
}

// Rewires five stream registers among jumps in either direction, so that it often leaves a stream
// open on one path, and needs it or traps on it on another.
fn rewiring_program(seed: u64) -> Program {
  var rng = random.new(seed), code = Builder()
  (list, key, value) = (code.register(0), code.register(), code.register())
  var streams: List<StreamRegister> = [0, 1, 2, 3, 31]
  for stream in streams { code.open(stream, list) }
  labels = List.filled_by(Size(rng.between(2, 10)), _ => code.label())
  for label in labels {
    code.place(label)
    rng.shuffle(edit streams)
    to = labels[rng.below(labels.size)]
    match rng.below(12) {
      0..=2 => code.open_part(streams[0], list, key, code.register(3))
      3..=4 => code.merge(streams[0], streams[1], streams[2], :add)
      5..=6 => code.pull(key, value, streams[0], to)
      7 => code.skip(streams[0], value)
      8 => code.close(streams[0])
      9..=10 => code.branch(key, :less, code.register(rng.below(3)), to)
      else => code.jump(to)
    }

    code.emit(key, value)
  }

  code.finish()
}

test "a stream that's left open still gives its rows and causes its traps, on every path" {
  var traps = Set<Trap>()
  for seed in 0..5000 {
    program = rewiring_program(u64(seed))
    expected = run_on_short_list(program).outcome()
    actual = run_on_short_list(streamcpu.to_scalar(program, :linear), 10_000).outcome()
    expect_same_outcome(actual, expected)
    if expected.trap is some(cause) { traps.add(cause) }
  }

  expect [Trap.in_use(31), :not_open(31), :feeds_itself(31)].all(cause => traps.has(cause))
}
