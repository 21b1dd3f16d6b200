// Asks whether joining sorted lists deserves its own instructions, for several jobs and processors.
// An optional argument sets how many keys the lists draw from.

import streamcpu { Hardware }
import unicode
import ./workloads { Workload }

const processors: List<(Text, Hardware)> = [
  ("default", Hardware {}),
  ("free mispredictions", Hardware { mispredict_cycles: 0 }),
  ("slow stream unit", Hardware { compare_cycles: 8 }),
  ("no reading ahead", Hardware { read_ahead_lines: 0 }),
  ("1-byte port", Hardware { port_bytes_per_cycle: 1 }),
]

// Returns a table's rows for one workload on one processor.
fn measure(name: Str, workload: Workload, hardware: Hardware) -> List<List<Text>> {
  costs = streamcpu.compare(workload.program, workload.memory, hardware)
  [
    row(name, "scalar", costs.scalar, costs.scalar.cycles),
    row("", "galloping", costs.galloping, costs.scalar.cycles),
    row("", "streams", costs.streams, costs.scalar.cycles),
  ]
}

fn row(name: Str, program: Str, report: streamcpu.Report, scalar_cycles: Int) -> List<Text> {
  [
    name,
    program,
    report.answers.size.with_commas(),
    report.bytes_fetched.with_commas(),
    report.cycles.with_commas(),
    "{(F64(scalar_cycles) / F64(report.cycles)).to_fixed(1)}x",
  ]
}

fn print_table(title: Str, rows: [List<Text>]) {
  var lines: List<List<Text>> = [[title, "program", "answers", "bytes", "cycles", "speed"]]
  lines.extend(rows)
  Console.print(unicode.format_table(lines, [:left, :left, :right, :right, :right, :right]))
}

fn requested_key_count() -> u32? {
  match Env.args() {
    [] => 1_000_000
    [argument] => u32.of(try argument.to_int())
    else => none
  }
}

fn main() -> u8 {
  key_count = requested_key_count() else {
    Log.line("usage: demo [KEY_COUNT]")
    return 2
  }

  jobs = workloads.all(key_count)
  print_table("job", jobs.flat_map(job => measure(job.name, job, Hardware {})))
  print_table(
    jobs[0].name,
    processors.flat_map(((name, hardware)) => measure(name, jobs[0], hardware)),
  )
  0
}
