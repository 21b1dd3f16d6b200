// Emulates a processor whose stream registers walk sorted lists, and measures its programs against
// ordinary compare-and-branch loops.

pub module

import ./core/hardware
import ./core/machine
import ./core/memory
import ./core/operation
import ./core/program
import ./core/scalar_loops
import ./core/stream_unit
import ./core/translate
import ./core/trap
import ./core/wiring

pub type Entry = memory.Entry
pub type Memory = memory.Memory
pub type ListKind = memory.ListKind
pub type OutOfOrder = memory.OutOfOrder

pub type Builder = program.Builder
pub type Program = program.Program
pub type Register = program.Register
pub type StreamRegister = wiring.StreamRegister
pub type Base = program.Base
pub type Label = program.Label
pub type Condition = program.Condition
pub type Operation = operation.Operation
pub type BadLabel = program.BadLabel

pub type Hardware = hardware.Hardware
pub type Positive = hardware.Positive
pub type Report = machine.Report
pub type Row = stream_unit.Row
pub type Trap = trap.Trap
pub type Trapped = machine.Trapped
pub type Run = machine.Run
pub type Search = scalar_loops.Search
pub type TooLarge = translate.TooLarge

pub const default_max_added = 1_000_000

// Runs a program until it halts, on a fresh processor with empty buffers.
pub fn run(program: Program, memory: Memory, hardware: Hardware = Hardware {}) -> Report
    fails Trapped {
  machine.run(program, memory, hardware)
}

// Returns a program with the same answers and traps, in which compare-and-branch loops replace the
// stream instructions. It fails if that would add more than `max_added` instructions.
pub fn to_scalar(program: Program, search: Search, max_added: Size = default_max_added) -> Program
    fails TooLarge {
  translate.to_scalar(program, search, max_added)
}

pub data Comparison {
  streams: Report,
  // Ordinary compare-and-branch loops.
  scalar: Report,
  // Scalar code that gallops as a stream does, which shows how much needs no new instructions.
  galloping: Report,
}

// Runs a program and its two scalar translations on the same hardware.
pub fn compare(
  program: Program,
  memory: Memory,
  hardware: Hardware = Hardware {},
  max_added: Size = default_max_added,
) -> Comparison fails Trapped | TooLarge {
  claim fails
    == (run(program, memory, hardware) fails
      or to_scalar(program, :linear, max_added) fails
      or run(to_scalar(program, :linear, max_added), memory, hardware) fails
      or to_scalar(program, :galloping, max_added) fails
      or run(to_scalar(program, :galloping, max_added), memory, hardware) fails)

  claim if succeeds {
    result.streams == run(program, memory, hardware)
      and result.scalar == run(to_scalar(program, :linear, max_added), memory, hardware)
      and result.galloping == run(to_scalar(program, :galloping, max_added), memory, hardware)
  }

  // A trap is that of the first run to trap, and names that run.
  claim if run(program, memory, hardware) fails trapped {
    fails Trapped(failure) and failure == Trapped { ..trapped, run: :streams }
  }

  claim if run(program, memory, hardware) succeeds
      and to_scalar(program, :linear, max_added) succeeds {
    if run(to_scalar(program, :linear, max_added), memory, hardware) fails Trapped(trapped) {
      fails Trapped(failure) and failure == Trapped { ..trapped, run: :scalar }
    } else if to_scalar(program, :galloping, max_added) succeeds {
      if run(to_scalar(program, :galloping, max_added), memory, hardware) fails Trapped(trapped) {
        fails Trapped(failure) and failure == Trapped { ..trapped, run: :galloping }
      }
    }
  }

  Comparison {
    streams: run_as(:streams, program, memory, hardware),
    scalar: run_as(:scalar, to_scalar(program, :linear, max_added), memory, hardware),
    galloping: run_as(:galloping, to_scalar(program, :galloping, max_added), memory, hardware),
  }
}

fn run_as(name: Run, program: Program, memory: Memory, hardware: Hardware) -> Report fails Trapped {
  run(program, memory, hardware) catch trapped { fail Trapped { ..trapped, run: name } }
}
