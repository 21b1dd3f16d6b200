// Programs that pass data between streams and scalar code, which model.tests doesn't generate.

import random
import streamcpu {
  Builder, Condition, Entry, Hardware, Memory, Operation, Program, Search, StreamRegister, Trapped,
}
import ./runs { each_version, expect_same_outcome, rows_of, run_to_end }

// Each value is ten times its key.
fn memory_of(lists: [List<u32>]) -> Memory {
  var memory = Memory()
  for keys in lists {
    _ = memory.add(keys.map(key => Entry { key, value: i32(key * 10) }))
  }

  memory
}

fn answers(code: Builder, memory: Memory) -> List<(Int, Int)> {
  rows_of(streamcpu.run(each_version(code.finish()), memory))
}

test "keys that are loaded by scalar code can steer a stream" {
  var code = Builder()
  (probes, index, size) = (code.base(), code.register(), code.register())
  (key, value, done) = (code.register(), code.register(), code.label())
  code.attach(probes, code.register(0), size)
  code.open(0, code.register(1))
  again = code.here()
  code.load_key(key, probes, index)
  code.skip(0, key)
  code.pull(key, value, 0, done)
  code.emit(key, value)
  code.compute(index, :add, index, code.register(1))
  code.branch(index, :less, size, again)
  code.halt()
  code.place(done)
  code.emit(index, size)
  expect answers(code, memory_of([[2, 3, 9], [1, 4, 5, 6, 9]])) == [(4, 40), (5, 50), (9, 90)]
  expect answers(code, memory_of([[2, 3, 9], [1, 4]])) == [(4, 40), (1, 3)]
}

test "a pull writes the value last, and writes nothing at the end" {
  var code = Builder()
  both = code.register()
  code.open(0, code.register(0))
  code.open(1, code.register(0))
  code.intersect(2, 0, 1, :add)
  for _ in 0..3 {
    after = code.label()
    code.pull(both, both, 2, after)
    code.place(after)
    code.emit(both, both)
  }

  expect answers(code, memory_of([[7]])) == [(140, 140), (140, 140), (140, 140)]
}

test "a trap says where it was and why, and keeps the answers so far" {
  var code = Builder()
  code.open(0, code.register(0))
  code.emit_all(0)
  code.merge(1, 0, 1, :add)
  _ = streamcpu.compare(code.finish(), memory_of([[7]])) catch Trapped(trapped) {
    expect trapped.text() == "in the streams run, instruction 4 trapped: stream 1 would feed itself"
    expect trapped.so_far.answers.size == 1
    return
  }

  panic("it didn't trap")
}

test "a missing list traps before a register that's in use does" {
  var code = Builder()
  code.open(0, code.register(0))
  code.open(1, code.register(0))
  code.merge(2, 0, 1, :add)
  code.open(0, code.register(9))
  expect answers(code, memory_of([[7]])) fails Trapped { cause: :no_such_list(9), .. }
}

// Reads a stream of three lists, among scalar instructions and jumps in either direction. There are
// only four registers, so operands are often the same one, or hold what another instruction wrote.
fn mixed_program(seed: u64, repeats: Bool, opens_parts: Bool) -> Program {
  var rng = random.new(seed), code = Builder()
  registers = List.filled_by(4, n => code.register(n))
  (base, root) = (code.base(), StreamRegister(31))
  code.attach(base, registers[1], code.register())
  for list in 0..3 {
    (stream, number) = (StreamRegister(list), registers[list])
    if repeats and list > 0 {
      code.open_repeating(stream, number)
    } else {
      code.open(stream, number)
    }
  }

  var junctions: List<[StreamRegister; 3]> = [[30, 0, 1], [root, 2, 30]]

  // A join of just two lists that repeat has code of its own.
  if repeats and rng.chance(0.5) { junctions = [[root, StreamRegister(rng.below(2)), 2]] }
  for [stream, left, right] in junctions {
    operation = Operation.all[rng.below(Operation.all.size)]
    if rng.chance(0.5) {
      code.merge(stream, left, right, operation)
    } else {
      code.intersect(stream, left, right, operation)
    }
  }

  labels = List.filled_by(16, _ => code.label())
  for label in labels {
    code.place(label)
    (a, b, c) = (registers[rng.below(4)], registers[rng.below(4)], registers[rng.below(4)])
    to = labels[rng.below(labels.size)]
    match rng.below(20) {
      0..=6 => code.pull(a, b, root, to)
      7..=9 => code.skip(root, a)
      10..=13 => code.compute(a, Operation.all[rng.below(Operation.all.size)], b, c)
      14..=15 => code.branch(a, Condition.all[rng.below(Condition.all.size)], b, to)
      16 => code.load_key(a, base, b)
      17 => code.load_value(a, base, b)
      18 => code.attach(base, a, b)
      _ if opens_parts => code.open_part(root, a, b, c)
      else => code.open(root, a)
    }

    code.emit(a, b)
  }

  code.finish()
}

// If they repeat, lists 1 and 2 have each of their keys up to three times.
fn mixed_memory(repeats: Bool) -> Memory {
  var memory = Memory()
  for list, gap in [2, 3, 5, 7] {
    keys = List.filled_by(200, n => n).filter(key => key % gap != 1)
    is_repeating = repeats and list is 1 | 2
    entries = keys.flat_map(key => {
      count = if is_repeating { 3 - (key + list) % 3 } else { 1 }
      List.filled_by(count, n => Entry { key: u32(key), value: i32(key * 10 + n) })
    })

    _ = if is_repeating { memory.add_repeating(entries) } else { memory.add(entries) }
  }

  memory
}

test "random mixed programs and their translations give the same answers and traps" {
  (repeats, opens_parts) = (each(false, true), each(false, true))
  memory = mixed_memory(repeats)
  var finished = 0
  for seed in 0..1000 {
    program = mixed_program(u64(seed), repeats, opens_parts)
    expected = run_to_end(program, memory, Hardware { instruction_limit: 300 }).outcome()
    if expected.trap is none { finished += 1 }
    for search in Search.all {
      // This limit leaves room for the translation to scan whole lists.
      hardware = Hardware { instruction_limit: 60_000 }
      actual = run_to_end(streamcpu.to_scalar(program, search), memory, hardware).outcome()
      expect_same_outcome(actual, expected)
    }
  }

  expect finished > 100
}
