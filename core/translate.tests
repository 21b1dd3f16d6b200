import streamcpu
import tasks
import /tests/runs { reports_of }
import /tests/samples { just_customers }
import ./hardware { Hardware }
import ./machine
import ./memory { Entry, Memory, OpenedAs }
import ./stream { JunctionMode }
import ./wiring { Connection, StreamRegister }

// Opens list n in stream n + 1, and connects those 16 streams, one at a time, into stream 31. The
// junctions take the two modes in turn.
fn deepest_stream(opened_as: OpenedAs, modes: [JunctionMode], leans_left: Bool) -> Builder {
  var code = Builder()
  for list in 0..16 {
    code.append(:open(StreamRegister(list + 1), code.register(list), opened_as, none))
  }

  for level in 1..16 {
    (deep, list) = (StreamRegister(15 + level), StreamRegister(level))
    (left, right) = if leans_left { (deep, list) } else { (list, deep) }
    connection = Connection { mode: modes[level % 2], left, right, operation: :subtract }
    code.append(:connect(deep + 1, connection))
  }

  code
}

// Emits every shape of the deepest stream over these lists, and holds its translations to the same
// answers, in modest code that has no stream instruction left.
fn expect_modest_translations(memory: Memory, opened_as: OpenedAs, least_rows: Int) {
  modes = [each(JunctionMode.all), each(JunctionMode.all)]
  var code = deepest_stream(opened_as, modes, leans_left: each(true, false))
  code.emit_all(31)

  // There are about 270 searches, and a gallop is three times as long as a scan.
  (search, max_added) = each((Search.linear, 5000), (Search.galloping, 10_000))
  scalar = to_scalar(code.finish(), search, max_added)
  expect not scalar.instructions.any(found => {
    found is :open(..) | :connect(..) | :pull(..) | :skip(..) | :close(_)
  })

  answers = machine.run(code.finish(), memory, Hardware {}).answers
  expect answers.size >= least_rows
  expect machine.run(scalar, memory, Hardware {}).answers == answers
}

test "the deepest streams translate to modest code" {
  var memory = Memory()
  for list in 0..16 {
    keys = List.filled_by(100, n => n).filter(key => key % 20 != list)
    _ = memory.add(keys.map(key => Entry { key: u32(key), value: i32(list) }))
  }

  expect_modest_translations(memory, :unique, least_rows: 20)
}

test "the deepest streams that repeat translate to modest code" {
  var memory = Memory()
  for list in 0..16 {
    // Each key is in a few lists twice, and one is missing from this list.
    keys = List.filled_by(20, n => n).filter(key => key != list)
    entries = keys.flat_map(key => {
      count = if (key + list) % 5 == 0 { 2 } else { 1 }
      List.filled_by(count, n => Entry { key: u32(key), value: i32((n + 1) << list) })
    })

    _ = memory.add_repeating(entries)
  }

  expect_modest_translations(memory, :repeating, least_rows: 32)
}

type Closing = never_closed | after_each_open | at_the_end

// Each stream opens list 0, under its own branch that could pass over the open but is never taken.
fn opens_under_branches(closing: Closing) -> Program {
  var code = Builder()
  for register in 0..32 {
    after = code.label()
    code.branch(code.register(), :less, code.register(), after)
    code.open(StreamRegister(register), code.register())
    code.place(after)
    if closing is :after_each_open { code.close(StreamRegister(register)) }
  }

  if closing is :at_the_end {
    for register in 0..32 { code.close(StreamRegister(register)) }
  }

  code.finish()
}

test "a program whose branches multiply its wirings is refused" {
  expect to_scalar(opens_under_branches(:never_closed), :linear, 2000) fails TooLarge {
    max_added: 2000,
  }
}

test "a comparison's refusal gives the default limit, which 32 opens under branches pass" {
  _ = streamcpu.compare(
    opens_under_branches(:never_closed),
    just_customers(),
  ) catch TooLarge(refusal) {
    expect refusal.text()
      == "the scalar program needs more than max_added = 1000000 further instructions"
    return
  }

  panic("it wasn't refused")
}

test "streams that are opened under branches are accepted if they're all closed at the very end" {
  reports = reports_of(streamcpu.compare(opens_under_branches(:at_the_end), just_customers()))
  expect reports.map(report => report.cycles) == [1505, 1537, 1537]
  expect reports.map(report => report.bytes_fetched) == [768, 768, 768]
}

test "streams that are opened under branches need little code if each is then closed" {
  expect to_scalar(opens_under_branches(:after_each_open), :linear, 2000) succeeds
}

test "a long run of straight-line code is refused before its translation fills the memory" {
  var code = deepest_stream(:unique, [:intersection, :intersection], leans_left: true)

  // Each of these takes over a thousand scalar instructions.
  (key, value, done) = (code.register(), code.register(), code.label())
  for _ in 0..2000 { code.pull(key, value, 31, done) }
  code.place(done)

  (lookups, search) = (code.finish(), each(Search.all))
  limits = tasks.Limits { memory: 16 << 20 }
  expect tasks.isolated(limits, f: () => to_scalar(lookups, search, 10_000)) fails TooLarge { .. }
}
