// The instruction set, and the builder that programs are written with.

import ./memory { OpenedAs }
import ./operation { Operation }
import ./trap { Trap }
import ./wiring { Connection, StreamRegister }

// A 64-bit register. A program has as many as it asks for, so scalar code never pays for a spill.
pub type Register { internal number: u32 }

// A register that names a list for scalar loads. It has a buffer of its own, as a stream does.
pub type Base { internal number: u32 }

pub type Label { internal number: u32 }
pub type Condition = equal | not_equal | less | at_most | greater | at_least

internal inline fn Condition.holds(self, left: Int, right: Int) -> Bool {
  match self {
    :equal => left == right
    :not_equal => left != right
    :less => left < right
    :at_most => left <= right
    :greater => left > right
    :at_least => left >= right
  }
}

// The registers that say which part of a list to open.
internal data Part { position: Register, count: Register }

// Each case has the operands of the Builder method with its name.
internal type Instruction =
  | compute(Register, Operation, Register, Register)
  | branch(Register, Condition, Register, Label)
  | jump(Label)
  // In a translation, this stands in for an open, and traps as that would. A caller's opens
  // nothing, so it has no OpenedAs, and takes either kind of list.
  | attach(Base, Register, Register, OpenedAs?)
  | load_key(Register, Base, Register)
  | load_value(Register, Base, Register)
  | emit(Register, Register)
  | halt
  // This is all four ways of opening. With no part, it opens the whole list.
  | open(StreamRegister, Register, OpenedAs, Part?)
  // This is both intersect and merge.
  | connect(StreamRegister, Connection)
  | pull(Register, Register, StreamRegister, Label)
  | skip(StreamRegister, Register)
  | close(StreamRegister)
  // The translator writes this in place of a stream instruction that would trap.
  | trap(Trap)

// Whether every operand exists, given how many registers, bases and labels there are.
fn Instruction.fits(self, registers: Int, bases: Int, labels: Int) -> Bool {
  match self {
    :compute(a, _, b, c) => a.number < registers and b.number < registers and c.number < registers
    :branch(a, _, b, label) | :pull(a, b, _, label) => {
      a.number < registers and b.number < registers and label.number < labels
    }
    :attach(base, a, b, _) | :load_key(a, base, b) | :load_value(a, base, b) => {
      a.number < registers and b.number < registers and base.number < bases
    }
    :emit(a, b) => a.number < registers and b.number < registers
    :open(_, a, _, some(Part { position, count })) => {
      a.number < registers and position.number < registers and count.number < registers
    }
    :open(_, a, _, none) | :skip(_, a) => a.number < registers
    :jump(label) => label.number < labels
    :halt | :connect(..) | :close(_) | :trap(_) => true
  }
}

// Where it may jump to.
internal fn Instruction.target(self) -> Label? {
  if self is :branch(_, _, _, to) | :jump(to) | :pull(_, _, _, to) { to } else { none }
}

// The same instruction, but jumping to this label if it jumps at all.
internal fn Instruction.with_target(self, to: Label) -> Instruction {
  match self {
    :branch(left, condition, right, _) => :branch(left, condition, right, to)
    :jump(_) => :jump(to)
    :pull(key, value, stream, _) => :pull(key, value, stream, to)
    else => self
  }
}

// Whether the next instruction can follow it.
internal fn Instruction.falls_through(self) -> Bool { self is not :jump(_) | :halt | :trap(_) }

// A finished program. Its last instruction is a halt.
pub type Program {
  internal readonly instructions: List<Instruction>,
  internal readonly initial_values: List<Int>,
  internal readonly label_addresses: List<Int>,
  internal readonly base_count: u32,
}
  // A translation adds registers and bases after these, and the program mustn't reach those.
  claim every instruction in @instructions {
    instruction.fits(@initial_values.size, @base_count, @label_addresses.size)
  }

// One label for each address that has any.
internal fn Program.labels_by_address(self) -> Map<Int, Label> {
  var labels = Map<Int, Label>()
  for number, address in @label_addresses { labels[address] = Label { number: u32(number) } }
  labels
}

// Registers, bases and labels belong to the builder that made them, and mean nothing to another.
pub type Builder {
  instructions: List<Instruction> = [],
  initial_values: List<Int> = [],
  // Where each label has been placed, which has to be exactly once.
  placements: List<List<Int>> = [],
  base_count: u32 = 0,
}
  claim every instruction in @instructions {
    instruction.fits(@initial_values.size, @base_count, @placements.size)
  }

// Labels are numbered from 0, in the order that they were made.
pub type BadLabel = never_placed(Int) | placed_twice(Int)

pub BadLabel is Shown {
  fn text(self) -> Text {
    match self {
      :never_placed(number) => "label {number} was never placed"
      :placed_twice(number) => "label {number} was placed more than once"
    }
  }
}

pub fn Builder.new() -> Builder { Builder {} }

internal fn Builder.with_registers_of(program: Program) -> Builder {
  Builder { initial_values: program.initial_values, base_count: program.base_count }
}

// How many instructions have been written, which is the address of the next.
pub fn Builder.size(self) -> Size { @instructions.size }

// Makes a register, which holds this value when the program starts. Constants are made this way.
pub fn Builder.register(edit self, value: Int = 0) -> Register {
  number = u32(@initial_values.size)
  @initial_values.push(value)
  Register { number }
}

pub fn Builder.base(edit self) -> Base {
  @base_count += 1
  Base { number: @base_count - 1 }
}

// Makes a label, to be placed later.
pub fn Builder.label(edit self) -> Label {
  number = u32(@placements.size)
  @placements.push([])
  Label { number }
}

// Puts a label at the next instruction.
pub fn Builder.place(edit self, label: Label) { @placements[label.number].push(@instructions.size) }

// Makes a label at the next instruction.
pub fn Builder.here(edit self) -> Label {
  label = @label()
  @place(label)
  label
}

pub fn Builder.compute(
  edit self,
  to: Register,
  operation: Operation,
  left: Register,
  right: Register,
) {
  @append(:compute(to, operation, left, right))
}

pub fn Builder.move(edit self, to: Register, from: Register) { @compute(to, :left, from, from) }

pub fn Builder.branch(edit self, left: Register, condition: Condition, right: Register, to: Label) {
  @append(:branch(left, condition, right, to))
}

pub fn Builder.jump(edit self, to: Label) { @append(:jump(to)) }

// Points a base at the list whose number is in `list`, and sets `size` to its count of entries. The
// list may be of either kind.
pub fn Builder.attach(edit self, base: Base, list: Register, size: Register) {
  @append(:attach(base, list, size, none))
}

pub fn Builder.load_key(edit self, to: Register, base: Base, index: Register) {
  @append(:load_key(to, base, index))
}

pub fn Builder.load_value(edit self, to: Register, base: Base, index: Register) {
  @append(:load_value(to, base, index))
}

// Adds a row to the program's answers.
pub fn Builder.emit(edit self, key: Register, value: Register) { @append(:emit(key, value)) }

// Ends the program, as running past its last instruction does.
pub fn Builder.halt(edit self) { @append(:halt) }

// Starts a stream at the beginning of the list whose number is in `list`. Like `intersect` and
// `merge`, it closes whatever the register named before. It traps on a list that's stored as
// repeating.
pub fn Builder.open(edit self, stream: StreamRegister, list: Register) {
  @append(:open(stream, list, :unique, none))
}

// The same for a list that may repeat keys. It takes either kind of list.
pub fn Builder.open_repeating(edit self, stream: StreamRegister, list: Register) {
  @append(:open(stream, list, :repeating, none))
}

// Opens a list as `open` does, but only yields `count` entries from `position` on, counting from 0.
// Both registers are read when it runs. Any of those positions that the list lacks are left out, so
// a last batch may be short, and a count of 0 or less yields nothing.
pub fn Builder.open_part(
  edit self,
  stream: StreamRegister,
  list: Register,
  position: Register,
  count: Register,
) {
  @append(:open(stream, list, :unique, Part { position, count }))
}

// The same for a list that may repeat keys. The part may begin or end among a key's rows.
pub fn Builder.open_repeating_part(
  edit self,
  stream: StreamRegister,
  list: Register,
  position: Register,
  count: Register,
) {
  @append(:open(stream, list, :repeating, Part { position, count }))
}

// Makes a stream of each pair of remaining rows that share a key, with their two values combined.
// The first left row goes with each right row in turn, and then the second does. The inputs are in
// use until that stream is closed.
pub fn Builder.intersect(
  edit self,
  stream: StreamRegister,
  left: StreamRegister,
  right: StreamRegister,
  operation: Operation,
) {
  @append(:connect(stream, Connection { mode: :intersection, left, right, operation }))
}

// The same for the keys that are in either input. A key that's in just one keeps its rows.
pub fn Builder.merge(
  edit self,
  stream: StreamRegister,
  left: StreamRegister,
  right: StreamRegister,
  operation: Operation,
) {
  @append(:connect(stream, Connection { mode: :merge, left, right, operation }))
}

// Takes a stream's next key and value. If there's none, it leaves both registers alone and jumps.
pub fn Builder.pull(
  edit self,
  key: Register,
  value: Register,
  stream: StreamRegister,
  at_end: Label,
) {
  @append(:pull(key, value, stream, at_end))
}

// Drops a stream's rows whose keys are below the number in `target`. It never moves backward.
pub fn Builder.skip(edit self, stream: StreamRegister, target: Register) {
  @append(:skip(stream, target))
}

// Frees a stream register, and all those that feed it.
pub fn Builder.close(edit self, stream: StreamRegister) { @append(:close(stream)) }

// Writes a loop that pulls and emits all of a stream's remaining rows.
pub fn Builder.emit_all(edit self, stream: StreamRegister) {
  (key, value, done) = (@register(), @register(), @label())
  again = @here()
  @pull(key, value, stream, done)
  @emit(key, value)
  @jump(again)
  @place(done)
}

internal fn Builder.append(edit self, instruction: Instruction) {
  require instruction.fits(@initial_values.size, @base_count, @placements.size),
    "a register, base or label was made by another builder"

  @instructions.push(instruction)
}

pub fn Builder.finish(self) -> Program fails BadLabel {
  var label_addresses = List<Int>()
  for number, addresses in @placements {
    match addresses {
      [] => fail :never_placed(number)
      [address] => label_addresses.push(address)
      else => fail :placed_twice(number)
    }
  }

  Program {
    instructions: @instructions + [:halt],
    initial_values: @initial_values,
    label_addresses,
    base_count: @base_count,
  }
}
