// Holds every number in a report against the plain model of the machine.

import streamcpu { Builder, Entry, Hardware, Memory, Program, Search, StreamRegister }
import /core/plain_machine { expected_report }
import ./model { Family, Scenario }
import ./runs { Ending, versions_of }

fn expect_plain_report(program: Program, scenario: Scenario) {
  expect scenario.run(program).report
    == expected_report(program, scenario.lists, scenario.hardware, scenario.repeating)
}

test "random programs cost what the plain machine says" {
  scenario = Scenario(each(Family.all), u64(each(0..600)))
  expect_plain_report(scenario.program(), scenario)
}

test "random programs' translations cost what the plain machine says" {
  scenario = Scenario(each(Family.all), u64(each(0..200)))
  expect_plain_report(streamcpu.to_scalar(scenario.program(), each(Search.all)), scenario)
}

test "all three runs of a comparison cost what the plain machine says, on the caller's hardware" {
  scenario = Scenario(:unique, u64(each(0..100)))
  if scenario.expected().trap is not none { return }
  (program, lists, hardware) = (scenario.program(), scenario.lists, scenario.hardware)
  expect streamcpu.compare(program, scenario.memory(), hardware) == streamcpu.Comparison {
    streams: expected_report(program, lists, hardware),
    scalar: expected_report(streamcpu.to_scalar(program, :linear), lists, hardware),
    galloping: expected_report(streamcpu.to_scalar(program, :galloping), lists, hardware),
  }
}

test "runs that the instruction limit cuts short cost what the plain machine says" (
  seed: u64,
  limit: u8,
) {
  var scenario = Scenario(:unique, seed)
  scenario.hardware.instruction_limit = Size(limit)
  expect_plain_report(scenario.program(), scenario)
}

const most: u16 = 65_535

// The random programs have short lists, and hardware with small numbers.
test "long skips cost what the plain machine says, on hardware at the ends of its ranges" {
  hardware = each(
    Hardware {},
    Hardware { line_entries: most, port_bytes_per_cycle: 1 },
    Hardware { buffer_lines: most, read_ahead_lines: most - 1, port_bytes_per_cycle: most },
    Hardware { line_entries: 1000, latency_cycles: most, mispredict_cycles: most },
    Hardware { line_entries: 1, buffer_lines: 1, read_ahead_lines: 0, compare_cycles: 1000 },
  )

  lists = [List.filled_by(3000, n => u32(n)), [5, 700, 701, 2900, 4000]].map(
    keys => keys.map(key => Entry { key, value: 1 })
  )
  var memory = Memory(), code = Builder()
  for stream, entries in lists {
    code.open(StreamRegister(stream), code.register(memory.add(entries)))
  }

  code.intersect(31, 0, 1, :add)
  code.emit_all(31)
  for program in [code.finish(), streamcpu.to_scalar(code.finish(), :galloping)] {
    expect streamcpu.run(program, memory, hardware) == expected_report(program, lists, hardware)
  }
}

// Adds up every count in each of the three runs of 1000 programs, and where each trap happened.
fn total_counts(family: Family) -> [Int; 3] {
  var totals = [0, 0, 0]
  for seed in 0..1000 {
    scenario = Scenario(family, u64(seed))
    for index, version in versions_of(scenario.program()) {
      Ending { report, trapped } = scenario.run(version)
      totals[index] += trapped?.address else 0
      totals[index] += report.cycles + report.bytes_fetched + report.instructions
      totals[index] += report.mispredictions + report.stall_cycles + report.queue_cycles
    }
  }

  totals
}

// The plain machine takes a translation as it's given, so only these totals show one that has grown
// dearer. They also show if support for repeats or parts starts to cost a program that uses none.
test "random programs that open no part have known total costs in all three runs" {
  expect total_counts(:unique) == [1_662_410, 2_268_616, 2_363_747]
  expect total_counts(:repeating) == [1_932_065, 3_381_384, 3_576_309]
}
