// Worked examples of lists that repeat keys. Each runs as a stream program and as both
// translations.

import streamcpu { Builder, Entry, Memory, Report, Search, Trapped }

type Rows = List<(u32, i32)>

fn payments() -> Rows { [(3, 1), (3, 2), (5, 9)] }

fn entries_of(rows: Rows) -> List<Entry> { rows.map(((key, value)) => Entry { key, value }) }

// A program that's being written, and its memory.
type Job { code: Builder = Builder(), memory: Memory = Memory() }

// Runs the program, or either of its translations.
fn Job.run(self) -> Report {
  var program = @code.finish()
  if each(false, true) { program = streamcpu.to_scalar(program, each(Search.all)) }
  streamcpu.run(program, @memory)
}

fn Job.trap(self) -> Trapped {
  _ = @run() catch Trapped(trapped) { return trapped }
  panic("it didn't trap")
}

fn rows_of(report: Report) -> List<(Int, Int)> { report.answers.map(row => (row.key, row.value)) }

test "opening a repeating list the old way traps, even if no key repeats" {
  var job = Job {}
  _ = job.memory.add([])
  list = job.memory.add_repeating(entries_of(each(payments(), [(1, 1)], [])))
  job.code.emit(job.code.register(1), job.code.register(2))
  job.code.open(0, job.code.register(list))
  trapped = job.trap()
  expect trapped.cause == :repeating_list(1) and trapped.address == 1
  expect trapped.cause.text() == "list 1 may repeat keys, so it needs open_repeating"
  expect rows_of(trapped.so_far) == [(1, 2)]
  expect (trapped.so_far.cycles, trapped.so_far.bytes_fetched) == (2, 0)
}

test "that trap comes before the one for a register that's in use" {
  var job = Job {}
  for stream in [0, 1] {
    job.code.open(u8(stream), job.code.register(job.memory.add([])))
  }

  job.code.merge(2, 0, 1, :add)
  job.code.open(0, job.code.register(job.memory.add_repeating([])))
  expect job.trap().cause == :repeating_list(2)
}

test "scalar loads read a repeating list" {
  var job = Job {}
  (base, size, value) = (job.code.base(), job.code.register(), job.code.register())
  job.code.attach(base, job.code.register(job.memory.add_repeating(entries_of(payments()))), size)
  job.code.load_value(value, base, job.code.register(1))
  job.code.emit(size, value)
  expect rows_of(job.run()) == [(3, 2)]
}
