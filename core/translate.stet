// Turns any program into one that gives the same answers and traps with no stream instructions.
//
// The code for a pull depends on how the registers are wired. So this follows the wiring along
// every path, and writes a block again for each wiring that can reach it. Most blocks have only
// one.

import ./blocks { Block, Blocks }
import ./program { Builder, Instruction, Label, Program }
import ./scalar_loops { Search, Writer }
import ./wiring { Wiring }

// Each branch that changes the wiring can double the code after it, so the growth has a limit.
pub data TooLarge { max_added: Int }

pub TooLarge is Shown {
  fn text(self) -> Text {
    "the scalar program needs more than max_added = {@max_added} further instructions"
  }
}

type SizeLimit { original_size: Size, max_added: Size }

fn SizeLimit.check(self, size: Int) fails TooLarge {
  if size - @original_size > @max_added { fail TooLarge { max_added: @max_added } }
}

// A block's place in the translation.
type Version { label: Label, is_written: Bool = false }

type Translator { writer: Writer, limit: SizeLimit, versions: Map<Block, Version> = Map() }

pub fn to_scalar(program: Program, search: Search, max_added: Size) -> Program fails TooLarge {
  original = Blocks(program)
  var translator = Translator {
    writer: Writer(Builder.with_registers_of(program), search),
    limit: SizeLimit { original_size: program.instructions.size, max_added },
  }

  translator.find_blocks(original)

  // Writing blocks in their original order keeps each fall-through free of a jump. They all have to
  // be found first, since one may only be reached from the code that it falls into. The sort is
  // stable, so the block that starts the program stays first.
  var positions = List.filled_by(translator.versions.size, position => position)
  positions.sort_by_int(position => translator.versions.key_at(position).address)
  for position in positions {
    if translator.versions.value_at(position).is_written { continue }
    translator.write_from(translator.versions.key_at(position), original)
  }

  translator.writer.code.finish() catch _ { panic("every block is written exactly once") }
}

// Gives a label to every block that can be reached, and writes no code.
fn Translator.find_blocks(edit self, original: Blocks) fails TooLarge {
  @add(Block { address: 0, wiring: Wiring() })
  var walked = 0, least_size = 0
  while walked < @versions.size {
    block = copy @versions.key_at(walked)
    next = original.walk(block, (instruction, _, target) => {
      // Any other instruction needs code, so a search that's too large can stop early.
      if instruction is not :connect(..) | :close(_) { least_size += 1 }
      @limit.check(least_size)
      if target is some(reached) { @add(reached) }
    })

    if next is some(reached) { @add(reached) }
    walked += 1
  }
}

fn Translator.add(edit self, block: Block) {
  if not @versions.has(block) { @versions[block] = Version { label: @writer.code.label() } }
}

// Writes straight-line code until it jumps, stops or joins code that's already written.
fn Translator.write_from(edit self, start: Block, original: Blocks) fails TooLarge {
  var block = start
  while @enter(block) {
    next = original.walk(block, (instruction, wiring, target) => {
      @limit.check(@writer.code.size())
      relabeled = if target is some(to) {
        instruction.with_target(@versions[to].label)
      } else {
        instruction
      }

      @write(relabeled, wiring)
    })

    block = next else break
  }

  @writer.write_list_ends()
  @limit.check(@writer.code.size())
}

// Starts a block here and returns true, or else jumps to where it's already written.
fn Translator.enter(edit self, block: Block) -> Bool {
  edit version = @versions[block]
  is_new = not replace(edit version.is_written, true)
  if is_new { @writer.code.place(version.label) } else { @writer.code.jump(version.label) }
  is_new
}

// Writes one instruction's code. If it jumps, its label has to be one of the translation's.
fn Translator.write(edit self, instruction: Instruction, wiring: Wiring) {
  // Every instruction is translated here, so the work stops once the limit has been passed.
  proved require @writer.code.size() <= @limit.original_size + @limit.max_added

  match instruction {
    :open(stream, list, opened_as, part) => @writer.open(stream, list, opened_as, part)
    :connect(stream, connection) => @writer.connect(wiring, stream, connection)
    :pull(key, value, stream, at_end) => @writer.pull(wiring, key, value, stream, at_end)
    :skip(stream, target) => @writer.skip(wiring, stream, target)
    :close(_) => {}
    :compute(..)
      | :branch(..)
      | :jump(_)
      | :attach(..)
      | :load_key(..)
      | :load_value(..)
      | :emit(..)
      | :halt
      | :trap(_) => @writer.code.append(instruction)
  }
}
