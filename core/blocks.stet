// Divides a program into blocks, and follows the wiring through each.
//
// The translator goes over a program twice, to find its blocks and then to write them. Both passes
// use `walk`, so the second only meets blocks that the first has found.

import ./outlook { Outlook }
import ./program { Instruction, Label, Program }
import ./trap { Trap }
import ./wiring { Wiring }

// A program from this address up to its next label, when it's reached with this wiring.
pub data Block { address: Int, wiring: Wiring }

pub type Blocks { program: read Program, labels: Map<Int, Label>, outlook: Outlook }

pub fn Blocks.new(program: read Program) -> Blocks {
  Blocks { program, labels: program.labels_by_address(), outlook: Outlook(program) }
}

// Visits each of a block's instructions, with the wiring after it and any block that it may jump
// to. One that's sure to trap is visited as a `:trap`. Returns the block that this one falls into,
// if any.
pub fn Blocks.walk<E>(self, block: Block, visit: fn(Instruction, Wiring, Block?) fails E) -> Block?
    fails E {
  var address = block.address, wiring = copy block.wiring
  loop {
    instruction = @program.instructions[address]
    rewire(edit wiring, instruction) catch cause {
      // An open still looks for its list, since a bad list is the first to trap.
      if instruction is :open(..) { visit(instruction, wiring, none) }
      visit(:trap(cause), wiring, none)
      return none
    }

    visit(instruction, wiring, instruction.target().map(to => @block_at(to, wiring)))
    if not instruction.falls_through() { return none }
    address += 1
    if @labels.get(address) is some(next) { return @block_at(next, wiring) }
  }
}

// Does what an instruction does to the wiring. It fails if the instruction is sure to trap.
fn rewire(edit wiring: Wiring, instruction: Instruction) fails Trap {
  match instruction {
    :open(stream, _, opened_as, _) => wiring.open(stream, opened_as)
    :connect(stream, connection) => wiring.connect(stream, connection)
    :pull(_, _, stream, _) | :skip(stream, _) => wiring.check_readable(stream)
    :close(stream) => wiring.close(stream)
    else => {}
  }
}

// Paths that only differ in streams that they've finished with share a block.
fn Blocks.block_at(self, label: Label, take wiring: Wiring) -> Block {
  @outlook.close_finished(label, edit wiring)
  Block { address: @program.label_addresses[label.number], wiring }
}
