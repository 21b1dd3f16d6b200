// The smallest programs and the plainest mistakes, with their exact costs and words.

import streamcpu { Builder, Hardware, Program }
import ./runs { agreed_rows, each_version, reports_of, rows_of, run_to_end }
import ./samples { just_customers }

fn program_of(write: fn(edit Builder)) -> Program {
  var code = Builder()
  write(edit code)
  code.finish()
}

test "a program with no instructions only pays for its halt" {
  for report in reports_of(streamcpu.compare(Builder().finish(), just_customers())) {
    expect report.answers == []
    expect (report.cycles, report.instructions, report.bytes_fetched) == (1, 1, 0)
  }
}

test "an instruction limit of 0 traps before the first cycle" {
  ending = run_to_end(Builder().finish(), just_customers(), Hardware { instruction_limit: 0 })
  expect ending.report.cycles == 0
  expect ending.trapped?.text()
    == "instruction 0 trapped: the program reached the hardware's instruction_limit"
}

test "closing a stream that was never opened doesn't trap, and only costs the stream run" {
  program = program_of(code => {
    code.close(5)
    code.close(5)
  })

  expect reports_of(streamcpu.compare(program, just_customers())).map(report => report.cycles)
    == [3, 1, 1]
}

fn emit_squares(edit code: Builder) {
  code.open(0, code.register(0))
  code.open(1, code.register(0))
  code.intersect(2, 0, 1, :multiply)
  code.emit_all(2)
}

test "a list that's joined with itself is fetched twice, since buffers share nothing" {
  costs = streamcpu.compare(program_of(emit_squares), just_customers())
  expect agreed_rows(costs) == [(1, 4), (2, 49), (3, 9)]
  expect reports_of(costs).map(report => report.bytes_fetched) == [48, 48, 48]
  expect reports_of(costs).map(report => report.cycles) == [124, 205, 205]
}

test "a loop that doesn't close its junction traps when it opens an input again" {
  program = program_of(code => {
    (round, again) = (code.register(0), code.here())
    emit_squares(edit code)
    code.compute(round, :add, round, code.register(1))
    code.branch(round, :less, code.register(2), again)
  })

  expect run_to_end(program, just_customers()).trapped?.address == 0
  ending = run_to_end(each_version(program), just_customers())
  expect rows_of(ending.report) == [(1, 4), (2, 49), (3, 9)]
  expect ending.trap()?.text() == "stream 0 already feeds another stream"
}

// The words for the cause of a trap, in the program or in either translation.
fn cause_of(write: fn(edit Builder)) -> Text? {
  run_to_end(each_version(program_of(write)), just_customers()).trap()?.text()
}

test "a trap names the stream that isn't open" {
  expect cause_of(code => code.emit_all(3)) == "stream 3 isn't open"
}

test "a trap names the list that doesn't exist" {
  expect cause_of(code => code.open(0, code.register(9))) == "there's no list 9"
}

test "a trap says that a load's base isn't attached" {
  expect cause_of(code => code.load_key(code.register(), code.base(), code.register()))
    == "the base isn't attached to a list"
}

test "a trap names the index that's outside its list" {
  cause = cause_of(code => {
    base = code.base()
    code.attach(base, code.register(0), code.register())
    code.load_key(code.register(), base, code.register(3))
  })

  expect cause == "index 3 is outside the list"
}

test "a trap says that a result doesn't fit" {
  cause = cause_of(code => {
    huge = code.register(1 << 62)
    code.compute(huge, :add, huge, huge)
  })

  expect cause == "a result doesn't fit"
}

fn refusal_of(code: Builder) -> Text? {
  _ = code.finish() catch refusal { return refusal.text() }
  none
}

test "a builder's refusal names the label that wasn't placed exactly once" {
  var code = Builder()
  (first, second) = (code.label(), code.label())
  code.place(first)
  expect refusal_of(code) == "label 1 was never placed"
  code.place(second)
  code.place(second)
  expect refusal_of(code) == "label 1 was placed more than once"
}
