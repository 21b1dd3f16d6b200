// A plain model of what any program costs, written from the rules of timing in README.md and
// NOTES.md. It keeps no heads, and works each one out afresh.
//
// It borrows the emulator's arithmetic and wiring, which take no time and are checked elsewhere.

import /tests/plain_memory { PlainMemory }
import ./hardware { Hardware }
import ./machine { Report }
import ./memory { Entry, OpenedAs }
import ./program { Instruction, Program }
import ./stream_unit { Row }
import ./trap { Trap }
import ./wiring { StreamRegister, Wiring }

const no_key = Int.max_value()

// A list that a stream or a base is on. Only a stream has a position. A part's entries stop at its
// end, but its buffer is on the whole list.
type Reader { entries: List<Entry>, buffer: Int, at: Int = 0 }

type PlainMachine {
  hardware: Hardware,
  lists: List<List<Entry>>,
  repeating: List<Int>,
  memory: PlainMemory,
  values: List<Int>,
  wiring: Wiring = Wiring(),
  streams: Map<StreamRegister, Reader> = Map(),
  // Where every list was when each junction was connected, or last moved to a new key.
  places: Map<StreamRegister, Map<StreamRegister, Int>> = Map(),
  bases: Map<u32, Reader> = Map(),
  // The counter of each branch and pull, by its address.
  confidence: Map<Int, Int> = Map(),
  address: Int = 0,
  answers: List<Row> = [],
  instructions: Int = 0,
  mispredictions: Int = 0,
}

// The report of a run, or of its work so far if it traps. `repeating` has the numbers of the lists
// that are stored as repeating.
pub fn expected_report(
  program: Program,
  lists: [List<Entry>],
  hardware: Hardware,
  repeating: [Int] = [],
) -> Report {
  var machine = PlainMachine {
    hardware,
    lists,
    repeating,
    memory: PlainMemory(hardware),
    values: program.initial_values,
  }

  while machine.instructions != hardware.instruction_limit {
    machine.instructions += 1
    machine.memory.pass(1)
    instruction = program.instructions[machine.address]
    if instruction is :halt { break }
    label = machine.perform(instruction) catch _ { break }
    machine.address =
      label.map(number => program.label_addresses[number]) else (machine.address + 1)
  }

  Report {
    answers: machine.answers,
    cycles: machine.memory.now,
    bytes_fetched: machine.memory.bytes,
    instructions: machine.instructions,
    mispredictions: machine.mispredictions,
    stall_cycles: machine.memory.stall_cycles,
    queue_cycles: machine.memory.final_queue_cycles(),
  }
}

// Returns the number of the label to jump to, if any.
fn PlainMachine.perform(edit self, instruction: Instruction) -> u32? fails Trap {
  match instruction {
    :compute(to, operation, left, right) => {
      result = operation.apply(@values[left.number], @values[right.number])
      @values[to.number] = result else fail :overflow
    }
    :branch(left, condition, right, to) => {
      is_taken = condition.holds(@values[left.number], @values[right.number])
      @predict(is_taken)
      if is_taken { return to.number }
    }
    :jump(to) => return to.number
    :attach(base, list, size, opened_as) => {
      reader = @new_reader(@values[list.number], opened_as)
      @values[size.number] = reader.entries.size
      @bases[base.number] = reader
    }
    :load_key(to, base, index) | :load_value(to, base, index) => {
      reader = @bases.get(base.number) else fail :not_attached
      at = @values[index.number]
      entry = reader.entries.get(at) else fail :outside_list(at)
      @memory.load(reader.buffer, at)
      @values[to.number] = if instruction is :load_key(..) { entry.key } else { entry.value }
    }
    :emit(key, value) => {
      @answers.push(Row { key: @values[key.number], value: @values[value.number] })
    }
    :open(stream, list, opened_as, part) => {
      var reader = @new_reader(@values[list.number], opened_as)
      if part is some(wanted) {
        reader.narrow(@values[wanted.position.number], @values[wanted.count.number])
      }

      @wiring.open(stream, opened_as)
      @streams[stream] = reader
      _ = @test_key(stream, reader.at)
    }
    :connect(stream, connection) => {
      @wiring.connect(stream, connection)
      @compare_inputs(stream)
    }
    :pull(key, value, stream, at_end) => {
      @wiring.check_readable(stream)
      head = @head(stream)
      if head != no_key {
        row = if @repeats(stream) { @pull_repeating(stream) } else { @pull(stream) }
        pulled = row else fail :overflow
        @values[key.number] = head
        @values[value.number] = pulled
      }

      @predict(head == no_key)
      if head == no_key { return at_end.number }
    }
    :skip(stream, target) => {
      @wiring.check_readable(stream)
      @skip(stream, @values[target.number])
    }
    :close(stream) => @wiring.close(stream)
    :trap(cause) => fail cause
    :halt => {}
  }

  none
}

fn PlainMachine.predict(edit self, is_taken: Bool) {
  edit confidence = @confidence.get_or_insert(@address, 1)
  if is_taken != (confidence > 1) {
    @mispredictions += 1
    @memory.pass(@hardware.mispredict_cycles)
  }

  confidence = (confidence + if is_taken { 1 } else { -1 }).clamp(0, 3)
}

fn PlainMachine.new_reader(edit self, list: Int, opened_as: OpenedAs?) -> Reader fails Trap {
  entries = @lists.get(list) else fail :no_such_list(list)
  if opened_as == :unique and @repeating.has(list) { fail :repeating_list(list) }
  Reader { entries, buffer: @memory.add_buffer(entries.size) }
}

fn Reader.narrow(edit self, position: Int, count: Int) {
  indexes = List.filled_by(@entries.size, n => n)
  inside = indexes.filter(index => position <= index < i128(position) + count)
  @at = inside.first() else 0
  @entries.truncate(@at + inside.size)
}

fn Reader.key_at(self, index: Int) -> Int {
  @entries.get(index).map(entry => Int(entry.key)) else no_key
}

fn PlainMachine.head(self, stream: StreamRegister) -> Int {
  :junction(inputs, _) =
    @wiring.sources[stream] else return @streams[stream].key_at(@streams[stream].at)

  (left, right) = (@head(inputs.left), @head(inputs.right))
  if inputs.mode is :merge { min(left, right) } else if left == right { left } else { no_key }
}

fn PlainMachine.test_key(edit self, stream: StreamRegister, index: Int) -> Int {
  @memory.pass(@hardware.compare_cycles)
  key = @streams[stream].key_at(index)
  if key != no_key { @memory.load(@streams[stream].buffer, index) }
  key
}

// This does nothing to a list.
fn PlainMachine.compare_inputs(edit self, stream: StreamRegister) {
  :junction(inputs, _) = @wiring.sources[stream] else return
  loop {
    @memory.pass(@hardware.compare_cycles)
    (left, right) = (@head(inputs.left), @head(inputs.right))
    if inputs.mode is :merge or left == right or left == no_key or right == no_key { break }
    if left < right { @skip(inputs.left, right) } else { @skip(inputs.right, left) }
  }

  @places[stream] = Map.of_pairs(@streams.map((list, reader) => (list, reader.at)))
}

// Returns none if the value overflows.
fn PlainMachine.pull(edit self, stream: StreamRegister) -> Int? {
  :junction(inputs, _) = @wiring.sources[stream] else {
    at = @streams[stream].at
    @memory.load(@streams[stream].buffer, at)
    @streams[stream].at += 1
    _ = @test_key(stream, at + 1)
    return @streams[stream].entries[at].value
  }

  key = @head(stream)
  var values = List<Int?>()
  for input in [inputs.left, inputs.right] {
    if @head(input) == key { values.push(@pull(input)) }
  }

  @compare_inputs(stream)
  [left, right] = values else return values[0]
  inputs.operation.apply(try left, try right)
}

fn PlainMachine.repeats(self, stream: StreamRegister) -> Bool {
  match @wiring.sources[stream] {
    :junction(inputs, _) => @repeats(inputs.left) or @repeats(inputs.right)
    else => @wiring.sources[stream] is :list(:repeating)
  }
}

// The lists that make a stream's row with this key, from left to right.
fn PlainMachine.makers(self, stream: StreamRegister, key: Int) -> List<StreamRegister> {
  if @head(stream) != key { return [] }
  :junction(inputs, _) = @wiring.sources[stream] else return [stream]
  @makers(inputs.left, key) + @makers(inputs.right, key)
}

fn PlainMachine.value(self, stream: StreamRegister) -> Int? {
  :junction(inputs, _) =
    @wiring.sources[stream] else return @streams[stream].entries[@streams[stream].at].value

  sides = [inputs.left, inputs.right]
  values = sides.filter(input => @head(input) == @head(stream)).map(input => @value(input))
  [left, right] = values else return values[0]
  inputs.operation.apply(try left, try right)
}

fn PlainMachine.pull_repeating(edit self, stream: StreamRegister) -> Int? {
  (key, value) = (@head(stream), @value(stream))
  for list in @makers(stream, key) { @memory.load(@streams[list].buffer, @streams[list].at) }
  if not @step(stream, key) { @skip(stream, key + 1) }
  value
}

fn PlainMachine.step(edit self, stream: StreamRegister, key: Int) -> Bool {
  if @head(stream) != key or @wiring.sources[stream] is :list(:unique) { return false }
  :junction(inputs, _) = @wiring.sources[stream] else {
    is_same = @test_key(stream, @streams[stream].at + 1) == key
    if is_same { @streams[stream].at += 1 }
    return is_same
  }

  if not @step(inputs.right, key) {
    if not @step(inputs.left, key) { return false }
    for list in @makers(inputs.right, key) {
      place = @places[stream][list]
      if replace(edit @streams[list].at, place) != place { _ = @test_key(list, place) }
    }
  }

  @memory.pass(@hardware.compare_cycles)
  true
}

fn PlainMachine.skip(edit self, stream: StreamRegister, target: Int) {
  if @head(stream) >= target { return }
  :junction(inputs, _) = @wiring.sources[stream] else return @gallop(stream, target)
  @skip(inputs.left, target)
  if inputs.mode is :merge { @skip(inputs.right, target) }
  @compare_inputs(stream)
}

// It knows where the skip will land, and only has to pay for the keys that are tested on the way.
fn PlainMachine.gallop(edit self, stream: StreamRegister, target: Int) {
  (start, size) = (@streams[stream].at, @streams[stream].entries.size)
  landing = @streams[stream].entries.count(entry => entry.key < target)
  var below = start, above = size
  for round in 1..32 {
    above = min(start + (1 << round) - 1, size)
    _ = @test_key(stream, above)
    if above >= landing { break }
    below = above
  }

  while above - below > 1 {
    middle = below + (above - below) / 2
    _ = @test_key(stream, middle)
    if middle >= landing { above = middle } else { below = middle }
  }

  @streams[stream].at = landing
}
