// Costs that are worked out by hand, in case the emulator and its plain model share a mistake.

import streamcpu { Builder, Entry, Hardware, Memory, Report }

// Opens list n in stream n, and then runs whatever `write` adds.
fn run_on(lists: [List<u32>], hardware: Hardware, write: fn(edit Builder)) -> Report {
  var memory = Memory(), code = Builder()
  for stream, keys in lists {
    list = memory.add(keys.map(key => Entry { key, value: 1 }))
    code.open(streamcpu.StreamRegister(stream), code.register(list))
  }

  write(edit code)
  streamcpu.run(code.finish(), memory, hardware)
}

// Counts a program's comparisons, from the cycles that nothing else accounts for.
fn comparisons(lists: [List<u32>], write: fn(edit Builder)) -> Int {
  compare_cycles: u16 = each(1, 7, 1000)
  report = run_on(lists, Hardware { compare_cycles, mispredict_cycles: 0 }, write)
  cycles = report.cycles - report.instructions - report.stall_cycles
  expect cycles % compare_cycles == 0
  cycles / compare_cycles
}

test "a scan tests each key, and the end" {
  expect comparisons([[1, 2, 3]], code => code.emit_all(0)) == 3 + 1
}

test "a merge compares its heads when it's connected, and after each row" {
  count = comparisons([[1, 3], [2, 3]], code => {
    code.merge(2, 0, 1, :add)
    code.emit_all(2)
  })

  (keys, ends, heads) = (4, 2, 1 + 3)
  expect count == keys + ends + heads
}

test "an intersection compares its heads again after each leap" {
  // The left leaps to 3, the right to 4, and the left to 4.
  count = comparisons([[1, 3, 4], [2, 4]], code => code.intersect(2, 0, 1, :add))
  (keys, heads) = (5, 1 + 3)
  expect count == keys + heads
}

test "a skip pays for the keys that it tests while it doubles and while it halves" {
  count = comparisons([List.filled_by(100, n => u32(n))], code => code.skip(0, code.register(20)))
  expect count == [0, 1, 3, 7, 15, 31, 23, 19, 21, 20].size
}

test "a skip to where a stream already is compares nothing" {
  count = comparisons([[5], [5]], code => {
    code.merge(2, 0, 1, :add)
    code.skip(2, code.register(5))
  })

  expect count == 2 + 1
}

test "each pull has its own predictor" {
  // One pull always jumps and the other never does, so a shared predictor would keep missing.
  report = run_on([[], [1, 2, 3, 4, 5, 6]], Hardware {}, code => {
    (key, middle, done) = (code.register(), code.label(), code.label())
    again = code.here()
    code.pull(key, key, 0, middle)
    code.place(middle)
    code.pull(key, key, 1, done)
    code.jump(again)
    code.place(done)
  })

  (first_jump, end_of_list) = (1, 1)
  expect report.mispredictions == first_jump + end_of_list
}

test "a report adds up the time that lines wait for the port" {
  // A line takes 8 cycles. The first list's four are asked for at cycle 2, and the second list's
  // one at cycle 12, when the port is taken until 34.
  lists = [List.filled_by(100, n => u32(n)), List.filled_by(8, n => u32(n))]
  report = run_on(lists, Hardware { latency_cycles: 0 }, _ => {})
  expect report.queue_cycles == (0 + 8 + 16 + 24) + (34 - 12)
  expect report.stall_cycles == 8 + (42 - 12)
  expect report.cycles == 42 + 1
}

// Intersects two lists that are opened as repeating, and emits all of their pairs.
fn repeating_join(lists: [List<u32>], hardware: Hardware) -> Report {
  var memory = Memory(), code = Builder()
  for stream, keys in lists {
    list = memory.add_repeating(keys.map(key => Entry { key, value: 1 }))
    code.open_repeating(streamcpu.StreamRegister(stream), code.register(list))
  }

  code.intersect(2, 0, 1, :add)
  code.emit_all(2)
  streamcpu.run(code.finish(), memory, hardware)
}

test "a join of two rows with two tests keys to step, to go back and to leave the key" {
  report = repeating_join([[5, 5, 7], [5, 5, 7]], Hardware {})

  // The right steps, and the junction compares.
  right_steps = 1 + 1

  // The right can't step, the left does, the right goes back, and the junction compares.
  left_steps = 1 + 1 + 1 + 1

  // Neither can step. The left is skipped, and after a comparison, so is the right.
  next_key = 2 + (1 + 1) + (1 + 1)

  // The same, but the left ends, so the right stays.
  last_key = 2 + (1 + 1)

  tests = 2 + 1 + right_steps + left_steps + right_steps + next_key + last_key
  (instructions, stalls, last_pull) = (3 + 5 * 3 + 2, 2 * (3 + 40), 12)
  expect report.cycles == instructions + tests + stalls + last_pull
}

test "going back fetches a line again exactly when the buffer has lost it" {
  lines: u16 = each(2, 3)
  hardware = Hardware { line_entries: 1, buffer_lines: lines, read_ahead_lines: 0 }
  report = repeating_join([[5, 5], [5, 5, 5]], hardware)
  expect report.bytes_fetched == 8 * (2 + if lines == 3 { 3 } else { 3 + 3 })
}
