// A caller's mistakes have to panic, and never give answers.

import sim
import streamcpu { Builder, Entry, Memory, Search }
import tasks

test "another builder's register can't reach one that a translation adds" {
  var other = Builder(), memory = Memory()
  stray = List.filled_by(4, _ => other.register())[3]
  _ = memory.add([Entry { key: 7, value: 1 }])
  search = each(Search.all)

  sim.allow_panics(1)
  expect tasks.isolated(f: () => {
    var code = Builder()
    zero = code.register(0)
    code.open(0, zero)
    code.move(stray, zero)
    code.emit_all(0)
    streamcpu.run(streamcpu.to_scalar(code.finish(), search), memory).answers
  }) fails tasks.StopReport { reason: :panic, .. }
}
