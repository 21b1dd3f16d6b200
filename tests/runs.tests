// Helpers that run a program or its translations, and read their reports.

import streamcpu { Comparison, Hardware, Memory, Program, Report, Row, Search, Trap, Trapped }

// How a run ended. If it trapped, the report has all that was done before that.
pub data Ending { report: Report, trapped: Trapped? }

// What a program and its translations have to agree on.
pub data Outcome { answers: List<Row>, trap: Trap? }

// Runs a program until it halts or traps.
pub fn run_to_end(program: Program, memory: Memory, hardware: Hardware = Hardware {}) -> Ending {
  report = streamcpu.run(program, memory, hardware) catch trapped {
    return Ending { report: trapped.so_far, trapped }
  }

  Ending { report, trapped: none }
}

pub fn Ending.trap(self) -> Trap? { @trapped?.cause }

pub fn Ending.outcome(self) -> Outcome { Outcome { answers: @report.answers, trap: @trap() } }

// A translation is given a far higher instruction limit than its program. So if the program reached
// its own, the translation only has to begin with the same answers.
pub fn expect_same_outcome(translated: Outcome, original: Outcome) {
  if original.trap == :instruction_limit {
    expect translated.answers.first_items(original.answers.size) == original.answers
  } else {
    expect translated == original
  }
}

// A program and its two translations, in the order of a comparison's runs.
pub fn versions_of(program: Program) -> List<Program> {
  [program] + Search.all.map(search => streamcpu.to_scalar(program, search))
}

// The test that calls this runs once for each of those three.
pub fn each_version(program: Program) -> Program { versions_of(program)[each(0..3)] }

pub fn reports_of(costs: Comparison) -> [Report; 3] {
  [costs.streams, costs.scalar, costs.galloping]
}

// The answers, as keys and values.
pub fn rows_of(report: Report) -> List<(Int, Int)> {
  report.answers.map(row => (row.key, row.value))
}

// The answers of a comparison, which all three runs have to agree on.
pub fn agreed_rows(costs: Comparison) -> List<(Int, Int)> {
  expect costs.scalar.answers == costs.streams.answers
  expect costs.galloping.answers == costs.streams.answers
  rows_of(costs.streams)
}
