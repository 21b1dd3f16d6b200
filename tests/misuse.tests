// A caller's mistakes have to panic, and never give answers.

import sim
import streamcpu { Builder, Entry, Hardware, Memory, Program, Search }
import tasks

test "another builder's register can't reach one that a translation adds" {
  var other = Builder(), memory = Memory()
  stray = List.filled_by(4, _ => other.register())[3]
  _ = memory.add([Entry { key: 7, value: 1 }])
  search = each(Search.all)

  sim.allow_panics(1)
  expect tasks.isolated(f: () => {
    var code = Builder()
    zero = code.register(0)
    code.open(0, zero)
    code.move(stray, zero)
    code.emit_all(0)
    streamcpu.run(streamcpu.to_scalar(code.finish(), search), memory).answers
  }) fails tasks.StopReport { reason: :panic, .. }
}

// Writes each instruction that has operands, in a builder with one register, one base and one
// label. The operand in the place `stray` is another builder's second, which this one doesn't have.
fn program_with(stray: Int?) -> Program {
  var code = Builder(), other = Builder()
  _ = (other.register(), other.base(), other.label())
  own = (code.register(), code.base(), code.here())
  foreign = (other.register(), other.base(), other.label())
  at = List.filled_by(places, place => if place == stray { foreign } else { own })

  code.compute(at[0].0, :add, at[1].0, at[2].0)
  code.branch(at[3].0, :less, at[4].0, at[5].2)
  code.jump(at[6].2)
  code.attach(at[7].1, at[8].0, at[9].0)
  code.load_key(at[10].0, at[11].1, at[12].0)
  code.load_value(at[13].0, at[14].1, at[15].0)
  code.emit(at[16].0, at[17].0)
  code.open(0, at[18].0)
  code.pull(at[19].0, at[20].0, 0, at[21].2)
  code.skip(0, at[22].0)
  code.open_part(0, at[23].0, at[24].0, at[25].0)
  code.open_repeating_part(0, at[26].0, at[27].0, at[28].0)
  code.finish()
}

const places = 29

test "no program can be built with an operand that its builder doesn't have" {
  expect program_with(none) succeeds
  stray = each(0..places)
  sim.allow_panics(1)
  expect tasks.isolated(f: () => program_with(stray)) fails tasks.StopReport { reason: :panic, .. }
}

fn hardware_with(buffer_lines: u16) -> Hardware { Hardware { buffer_lines, read_ahead_lines: 3 } }

test "a buffer has to hold its current line and those read ahead" {
  expect hardware_with(4).buffer_lines == 4
  lines: u16 = each(1, 3)
  sim.allow_panics(1)
  expect tasks.isolated(f: () => hardware_with(lines)) fails tasks.StopReport { reason: :panic, .. }
}
