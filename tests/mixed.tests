// Programs that pass data between streams and scalar code, which the random ones don't do.

import streamcpu { Builder, Entry, Memory, Search, Trapped }

// Each value is ten times its key.
fn memory_of(lists: [List<u32>]) -> Memory {
  var memory = Memory()
  for keys in lists {
    _ = memory.add(keys.map(key => Entry { key, value: i32(key * 10) }))
  }

  memory
}

// Runs the program, or either of its translations.
fn answers(code: Builder, memory: Memory) -> List<(Int, Int)> {
  var program = code.finish()
  if each(false, true) { program = streamcpu.to_scalar(program, each(Search.all)) }
  streamcpu.run(program, memory).answers.map(row => (row.key, row.value))
}

test "keys that are loaded by scalar code can steer a stream" {
  var code = Builder()
  (probes, index, size) = (code.base(), code.register(), code.register())
  (key, value, done) = (code.register(), code.register(), code.label())
  code.attach(probes, code.register(0), size)
  code.open(0, code.register(1))
  again = code.here()
  code.load_key(key, probes, index)
  code.skip(0, key)
  code.pull(key, value, 0, done)
  code.emit(key, value)
  code.compute(index, :add, index, code.register(1))
  code.branch(index, :less, size, again)
  code.halt()
  code.place(done)
  code.emit(index, size)
  expect answers(code, memory_of([[2, 3, 9], [1, 4, 5, 6, 9]])) == [(4, 40), (5, 50), (9, 90)]
  expect answers(code, memory_of([[2, 3, 9], [1, 4]])) == [(4, 40), (1, 3)]
}

test "a pull writes the value last, and writes nothing at the end" {
  var code = Builder()
  both = code.register()
  code.open(0, code.register(0))
  code.open(1, code.register(0))
  code.intersect(2, 0, 1, :add)
  for _ in 0..3 {
    after = code.label()
    code.pull(both, both, 2, after)
    code.place(after)
    code.emit(both, both)
  }

  expect answers(code, memory_of([[7]])) == [(140, 140), (140, 140), (140, 140)]
}

test "a trap says where it was and why, and keeps the answers so far" {
  var code = Builder()
  code.open(0, code.register(0))
  code.emit_all(0)
  code.merge(1, 0, 1, :add)
  _ = streamcpu.compare(code.finish(), memory_of([[7]])) catch Trapped(trapped) {
    expect trapped.text() == "instruction 4 trapped: stream 1 would feed itself"
    expect trapped.so_far.answers.size == 1
    return
  }

  panic("it didn't trap")
}
