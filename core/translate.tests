import tasks
import ./hardware { Hardware }
import ./machine
import ./memory { Entry, Memory }
import ./stream { Kind }
import ./wiring { Connection, StreamRegister }

// Connects streams 1 to 16, one at a time, into stream 31.
fn connect_in_a_chain(edit code: Builder, kinds: [Kind], leans_left: Bool) {
  for level in 1..16 {
    (deep, list) = (StreamRegister(15 + level), StreamRegister(level))
    (left, right) = if leans_left { (deep, list) } else { (list, deep) }
    connection = Connection { kind: kinds[level % 2], left, right, operation: :subtract }
    code.append(:connect(deep + 1, connection))
  }
}

test "the deepest streams translate to modest code, with no stream instruction left" {
  kinds = [each(Kind.all), each(Kind.all)]
  leans_left = each(true, false)
  var memory = Memory(), code = Builder()
  for list in 0..16 {
    keys = List.filled_by(100, n => n).filter(key => key % 20 != list)
    number = memory.add(keys.map(key => Entry { key: u32(key), value: i32(list) }))
    code.open(StreamRegister(list + 1), code.register(number))
  }

  connect_in_a_chain(edit code, kinds, leans_left)
  code.emit_all(31)

  // There are about 270 searches, and a gallop is three times as long as a scan.
  (search, max_added) = each((Search.linear, 5000), (Search.galloping, 10_000))
  scalar = to_scalar(code.finish(), search, max_added)
  expect not scalar.instructions.any(found => {
    found is :open(..) | :connect(..) | :pull(..) | :skip(..) | :close(_)
  })

  answers = machine.run(code.finish(), memory, Hardware {}).answers
  expect answers.size >= 20
  expect machine.run(scalar, memory, Hardware {}).answers == answers
}

test "so do the deepest streams that repeat" {
  kinds = [each(Kind.all), each(Kind.all)]
  leans_left = each(true, false)
  var memory = Memory(), code = Builder()
  for list in 0..16 {
    // Each key is in a few lists twice, and one is missing from this list.
    keys = List.filled_by(20, n => n).filter(key => key != list)
    entries = keys.flat_map(key => {
      count = if (key + list) % 5 == 0 { 2 } else { 1 }
      List.filled_by(count, n => Entry { key: u32(key), value: i32((n + 1) << list) })
    })

    code.open_repeating(StreamRegister(list + 1), code.register(memory.add_repeating(entries)))
  }

  connect_in_a_chain(edit code, kinds, leans_left)
  code.emit_all(31)
  (search, max_added) = each((Search.linear, 5000), (Search.galloping, 10_000))
  answers = machine.run(code.finish(), memory, Hardware {}).answers
  expect answers.size >= 32
  expect machine.run(to_scalar(code.finish(), search, max_added), memory, Hardware {}).answers
    == answers
}

test "a program whose branches multiply its wirings is refused" {
  var code = Builder()
  for register in 0..32 {
    after = code.label()
    code.branch(code.register(), :less, code.register(), after)
    code.open(StreamRegister(register), code.register())
    code.place(after)
  }

  expect to_scalar(code.finish(), :linear, 2000) fails TooLarge { max_added: 2000 }
}

test "closing the streams that were opened under branches avoids that" {
  var code = Builder()
  for register in 0..32 {
    after = code.label()
    code.branch(code.register(), :less, code.register(), after)
    code.open(StreamRegister(register), code.register())
    code.place(after)
    code.close(StreamRegister(register))
  }

  expect to_scalar(code.finish(), :linear, 2000) succeeds
}

test "a long run of straight-line code is refused before its translation fills the memory" {
  var code = Builder()
  for list in 0..16 { code.open(StreamRegister(list + 1), code.register(list)) }
  for level in 1..16 {
    (deep, list) = (StreamRegister(15 + level), StreamRegister(level))
    code.intersect(deep + 1, deep, list, :add)
  }

  // Each of these takes over a thousand scalar instructions.
  (key, value, done) = (code.register(), code.register(), code.label())
  for _ in 0..2000 { code.pull(key, value, 31, done) }
  code.place(done)

  (lookups, search) = (code.finish(), each(Search.all))
  limits = tasks.Limits { memory: 16 << 20 }
  expect tasks.isolated(limits, f: () => to_scalar(lookups, search, 10_000)) fails TooLarge { .. }
}

test "translation adds no cost to code that has no streams" {
  var code = Builder()
  (count, otherwise, joined) = (code.register(), code.label(), code.label())
  again = code.here()
  code.branch(count, :less, code.register(4), otherwise)
  code.emit(count, count)
  code.jump(joined)
  code.place(otherwise)
  code.emit(count, code.register(-1))
  code.place(joined)
  code.compute(count, :add, count, code.register(1))
  code.branch(count, :less, code.register(9), again)
  expect machine.run(to_scalar(code.finish(), :linear, 0), Memory(), Hardware {})
    == machine.run(code.finish(), Memory(), Hardware {})
}
