// Looks ahead in a program for streams that it has finished with, but leaves for a later open to
// close.
//
// Such a stream would make a loop's first round differ from its others in their wiring. So they'd
// each get their own code, and one would have to jump to where the two meet.

import ./program { Instruction, Label, Program }
import ./wiring { StreamRegister, Wiring }

// A set of stream registers, with a bit for each.
type Registers = u32

fn just(stream: StreamRegister) -> Registers { u32(1) << stream }

// What may happen on the paths from an instruction, before one register is opened, connected or
// closed again.
type Future {
  // Whether any path gets that far.
  is_replaced: Bool = false,
  // The registers that are named on the way. If the stream or one that feeds it is named, it's
  // needed, whether for its rows or for an `in_use` trap.
  named: Registers = 0,
}

// For each stream that the program uses, its future at each label.
pub type Outlook { futures: Map<StreamRegister, List<Future>> }

pub fn Outlook.new(program: Program) -> Outlook {
  var futures = Map<StreamRegister, List<Future>>()
  streams = Set.of(program.instructions.filter_map(replaced_by))
  if streams.is_empty() { return Outlook { futures } }

  var jumps_to = List.filled(program.instructions.size, List<Int>())
  for address, instruction in program.instructions {
    if instruction.target() is some(to) {
      jumps_to[program.label_addresses[to.number]].push(address)
    }
  }

  for stream in streams {
    by_address = futures_of(stream, program, jumps_to)
    futures[stream] = program.label_addresses.map(address => by_address[address])
  }

  Outlook { futures }
}

// Closes each stream that's only waiting to be replaced from this label on. One that's never
// replaced stays, since paths that differ in it don't meet again.
pub fn Outlook.close_finished(self, label: Label, edit wiring: Wiring) {
  for stream, futures in @futures {
    future = futures[label.number]
    if wiring.sources[stream] is :closed or not future.is_replaced { continue }

    // This refuses an input, which only closes along with its junction.
    if registers_in(wiring, stream) & future.named == 0 {
      wiring.close(stream) catch _ {}
    }
  }
}

// Returns this stream's future at each address. A future only grows, so the work comes to an end.
fn futures_of(stream: StreamRegister, program: Program, jumps_to: [List<Int>]) -> List<Future> {
  var futures = List.filled(program.instructions.size, Future {})
  var pending = List.filled_by(program.instructions.size, address => address)
  while pending.pop() is some(address) {
    instruction = program.instructions[address]
    replaced = replaced_by(instruction)
    var future = Future { is_replaced: replaced == stream, named: read_by(instruction) }
    if not future.is_replaced {
      if replaced is some(other) { future.named |= just(other) }
      if instruction.falls_through() { future.add(futures[address + 1]) }
      if instruction.target() is some(to) {
        future.add(futures[program.label_addresses[to.number]])
      }
    }

    if replace(edit futures[address], future) == future { continue }
    if address > 0 { pending.push(address - 1) }
    pending.extend(jumps_to[address])
  }

  futures
}

fn Future.add(edit self, path: Future) {
  @is_replaced = @is_replaced or path.is_replaced
  @named |= path.named
}

fn replaced_by(instruction: Instruction) -> StreamRegister? {
  match instruction {
    :open(stream, _, _, _) | :connect(stream, _) | :close(stream) => stream
    else => none
  }
}

fn read_by(instruction: Instruction) -> Registers {
  match instruction {
    :connect(_, inputs) => just(inputs.left) | just(inputs.right)
    :pull(_, _, stream, _) | :skip(stream, _) => just(stream)
    else => 0
  }
}

// A stream and all that feed it.
fn registers_in(wiring: Wiring, stream: StreamRegister) -> Registers {
  :junction(inputs, _) = wiring.sources[stream] else return just(stream)

  // allow(may-not-terminate): It only goes down the wiring, which has no loop.
  just(stream) | registers_in(wiring, inputs.left) | registers_in(wiring, inputs.right)
}
