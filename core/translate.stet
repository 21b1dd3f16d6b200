// Turns any program into one that gives the same answers and traps with no stream instructions.
//
// The code for a pull depends on how the registers are wired. So this follows the wiring along
// every path, and writes a block again for each wiring that can reach it. Most blocks have only
// one.

import ./outlook { Outlook }
import ./program { Builder, Instruction, Label, Program }
import ./scalar_loops { Search, Writer }
import ./trap { Trap }
import ./wiring { Wiring }

// Each branch that changes the wiring can double the code after it, so the growth has a limit.
pub data TooLarge { max_added: Int }

pub TooLarge is Shown {
  fn text(self) -> Text {
    "the scalar program needs more than max_added = {@max_added} further instructions"
  }
}

// The original program from this address on, when it's reached with this wiring.
type Block { address: Int, wiring: Wiring }

type Version { label: Label, is_written: Bool = false }

type Translator {
  writer: Writer,
  original_size: Size,
  max_added: Size,
  label_addresses: List<Int>,
  outlook: Outlook,
  versions: Map<Block, Version> = Map(),
}

pub fn to_scalar(program: Program, search: Search, max_added: Size) -> Program fails TooLarge {
  var translator = Translator {
    writer: Writer(Builder.with_registers_of(program), search),
    original_size: program.instructions.size,
    max_added,
    label_addresses: program.label_addresses,
    outlook: Outlook(program),
  }

  jump_targets = program.labels_by_address()
  translator.find_blocks(program.instructions, jump_targets)

  // Writing blocks in their original order keeps each fall-through free of a jump. They all have to
  // be found first, since one may only be reached from the code that it falls into. The sort is
  // stable, so the block that starts the program stays first.
  var positions = List.filled_by(translator.versions.size, position => position)
  positions.sort_by_int(position => translator.versions.key_at(position).address)
  for position in positions {
    if translator.versions.value_at(position).is_written { continue }
    translator.write_from(translator.versions.key_at(position), program.instructions, jump_targets)
    translator.check_size(translator.writer.code.size())
  }

  translator.writer.code.finish() catch _ { panic("every block is written exactly once") }
}

// Gives a label to every block that can be reached, and writes no code.
fn Translator.find_blocks(edit self, instructions: [Instruction], jump_targets: Map<Int, Label>)
    fails TooLarge {
  _ = @label_for(Block { address: 0, wiring: Wiring() })
  var followed = 0, least_size = 0
  while followed < @versions.size {
    var block = copy @versions.key_at(followed)
    followed += 1
    loop {
      instruction = instructions[block.address]

      // Any other instruction needs code, so a search that's too large can stop early.
      if instruction is not :connect(..) | :close(_) { least_size += 1 }
      @check_size(least_size)

      rewire(edit block.wiring, instruction) catch _ { break }
      if instruction.target() is some(to) { _ = @destination(to, block.wiring) }
      if not instruction.falls_through() { break }
      block.address += 1
      if jump_targets.get(block.address) is some(next) {
        _ = @destination(next, block.wiring)
        break
      }
    }
  }
}

// Does what an instruction does to the wiring. It fails if the instruction is sure to trap.
fn rewire(edit wiring: Wiring, instruction: Instruction) fails Trap {
  match instruction {
    :open(stream, _, kind, _) => wiring.open(stream, kind)
    :connect(stream, connection) => wiring.connect(stream, connection)
    :pull(_, _, stream, _) | :skip(stream, _) => wiring.check_readable(stream)
    :close(stream) => wiring.close(stream)
    else => {}
  }
}

// Writes straight-line code until it jumps, stops or joins code that's already written.
fn Translator.write_from(
  edit self,
  start: Block,
  instructions: [Instruction],
  jump_targets: Map<Int, Label>,
) fails TooLarge {
  var block = start, falls_through = @enter(start)
  while falls_through {
    @check_size(@writer.code.size())
    falls_through = @write(instructions[block.address], edit block.wiring) catch cause {
      @writer.code.append(:trap(cause))
      false
    }

    block.address += 1
    if falls_through and jump_targets.get(block.address) is some(next) {
      block = @block_at(next, block.wiring)
      falls_through = @enter(block)
    }
  }

  @writer.write_list_ends()
}

fn Translator.check_size(self, size: Int) fails TooLarge {
  if size - @original_size > @max_added { fail TooLarge { max_added: @max_added } }
}

// Starts a block here and returns true, or else jumps to where it's already written.
fn Translator.enter(edit self, block: Block) -> Bool {
  label = @label_for(block)
  is_new = not replace(edit @versions[block].is_written, true)
  if is_new { @writer.code.place(label) } else { @writer.code.jump(label) }
  is_new
}

// Returns whether the next instruction can follow this one. It fails if this one is sure to trap.
fn Translator.write(edit self, instruction: Instruction, edit wiring: Wiring) -> Bool fails Trap {
  // Every instruction is translated here, so the work stops once the limit has been passed.
  proved require @writer.code.size() <= @original_size + @max_added

  // This comes first, since a bad list is the first to trap.
  if instruction is :open(stream, list, kind, part) { @writer.open(stream, list, kind, part) }
  rewire(edit wiring, instruction)

  match instruction {
    :compute(..) | :attach(..) | :load_key(..) | :load_value(..) | :emit(..) | :halt | :trap(_) => {
      @writer.code.append(instruction)
    }
    :branch(left, condition, right, to) => {
      target = @destination(to, wiring)
      @writer.code.branch(left, condition, right, target)
    }
    :jump(to) => {
      target = @destination(to, wiring)
      @writer.code.jump(target)
    }
    :connect(stream, connection) => @writer.connect(wiring, stream, connection)
    :pull(key, value, stream, at_end) => {
      target = @destination(at_end, wiring)
      @writer.pull(wiring, key, value, stream, target)
    }
    :skip(stream, target) => @writer.skip(wiring, stream, target)
    :open(..) | :close(_) => {}
  }

  instruction.falls_through()
}

fn Translator.destination(edit self, original: Label, wiring: Wiring) -> Label {
  @label_for(@block_at(original, wiring))
}

// Paths that only differ in streams that they've finished with share a block.
fn Translator.block_at(self, original: Label, take wiring: Wiring) -> Block {
  @outlook.close_finished(original, edit wiring)
  Block { address: @label_addresses[original.number], wiring }
}

fn Translator.label_for(edit self, block: Block) -> Label {
  if @versions.get(block) is some(version) { return version.label }
  label = @writer.code.label()
  @versions[block] = Version { label }
  label
}
