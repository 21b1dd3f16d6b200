// Runs a program on an in-order core. An instruction takes one cycle, and then waits for any
// memory, stream work or mispredicted branch of its own.

import ./buffer { Buffer }
import ./bus { Bus }
import ./hardware { Hardware }
import ./memory { Entry, Memory, OpenedAs, SortedList, Span, whole_list }
import ./program { Part, Program }
import ./stream_unit { Row, StreamUnit }
import ./trap { Trap }

pub data Report {
  // The rows that the program emitted, in order.
  answers: List<Row>,
  cycles: Int,
  // This includes lines that were read ahead and never used.
  bytes_fetched: Int,
  instructions: Int,
  mispredictions: Int,
  // The cycles that the processor spent waiting for a line.
  stall_cycles: Int,
  // The cycles that lines spent waiting for the port, added up over all lines.
  queue_cycles: Int,
}

// A comparison's three runs.
pub type Run = streams | scalar | galloping

pub data Trapped {
  cause: Trap,
  // This counts the instructions of the program that was running, from 0.
  address: Int,
  // All that was done before the trap.
  so_far: Report,
  // Which run trapped, if it was part of a comparison.
  run: Run? = none,
}

pub Trapped is Shown {
  fn text(self) -> Text {
    place = if @run is some(which) { "in the {which.name} run, " } else { "" }
    "{place}instruction {@address} trapped: {@cause.text()}"
  }
}

// A two-bit counter, of which each branch has its own.
type Predictor { confidence: u8 = 1 }

// Returns whether it guessed right.
inline fn Predictor.learn(edit self, is_taken: Bool) -> Bool {
  guess = @confidence >= 2
  @confidence = if is_taken { min(@confidence, 2) + 1 } else { max(@confidence, 1) - 1 }
  guess == is_taken
}

type Machine {
  bus: Bus,
  address: Int = 0,
  answers: List<Row> = [],
  instructions: Int = 0,
  mispredictions: Int = 0,
}

pub fn run(program: Program, memory: Memory, hardware: Hardware) -> Report fails Trapped {
  var machine = Machine { bus: Bus(hardware) }
  machine.execute(program, memory) catch cause {
    fail Trapped { cause, address: machine.address, so_far: machine.into_report() }
  }

  machine.into_report()
}

fn Machine.execute(edit self, program: Program, memory: Memory) fails Trap {
  var values = copy program.initial_values, streams = StreamUnit()
  var buffers = List<Buffer?>.filled(program.base_count, none)
  var predictors = List.filled(program.instructions.size, Predictor {})
  limit = @bus.hardware.instruction_limit
  loop {
    if @instructions == limit { fail :instruction_limit }
    @instructions += 1
    @bus.spend(1)
    var next = @address + 1
    match program.instructions[@address] {
      :compute(to, operation, left, right) => {
        result = operation.apply(values[left.number], values[right.number])
        values[to.number] = result else fail :overflow
      }
      :branch(left, condition, right, to) => {
        is_taken = condition.holds(values[left.number], values[right.number])
        @resolve_branch(edit predictors[@address], is_taken)
        if is_taken { next = program.label_addresses[to.number] }
      }
      :jump(to) => next = program.label_addresses[to.number]
      :attach(base, list, size, opened_as) => {
        buffer = Buffer(find_list(memory, values[list.number], opened_as), @bus.hardware)
        values[size.number] = buffer.size()
        buffers[base.number] = buffer
      }
      :load_key(to, base, index) => {
        values[to.number] = load(edit buffers[base.number], values[index.number], edit @bus).key
      }
      :load_value(to, base, index) => {
        values[to.number] = load(edit buffers[base.number], values[index.number], edit @bus).value
      }
      :emit(key, value) => {
        @answers.push(Row { key: values[key.number], value: values[value.number] })
      }
      :halt => return
      :open(stream, list, opened_as, part) => {
        found = find_list(memory, values[list.number], opened_as)
        streams.open(stream, found, edit @bus, opened_as, span_of(part, values))
      }
      :connect(stream, connection) => streams.connect(stream, connection, edit @bus)
      :pull(key, value, stream, at_end) => {
        pulled = streams.pull(stream, edit @bus)
        @resolve_branch(edit predictors[@address], pulled is none)
        if pulled is some(row) {
          values[key.number] = row.key
          values[value.number] = row.value
        } else {
          next = program.label_addresses[at_end.number]
        }
      }
      :skip(stream, target) => streams.skip(stream, values[target.number], edit @bus)
      :close(stream) => streams.close(stream)
      :trap(cause) => fail cause
    }

    @address = next
  }
}

inline fn Machine.resolve_branch(edit self, edit predictor: Predictor, is_taken: Bool) {
  if not predictor.learn(is_taken) {
    @mispredictions += 1
    @bus.spend(@bus.hardware.mispredict_cycles)
  }
}

// Finds a list, and refuses a repeating one if it's being opened as unique.
fn find_list(memory: Memory, number: Int, opened_as: OpenedAs?) -> Frozen<SortedList> fails Trap {
  claim if memory.list(number) is some(stored) {
    if stored.kind is :repeating and opened_as == :unique {
      fails cause and cause == :repeating_list(number)
    } else {
      succeeds and identical(result, stored)
    }
  }

  list = memory.list(number) else fail :no_such_list(number)
  if list.kind is :repeating and opened_as == :unique { fail :repeating_list(number) }
  list
}

fn span_of(part: Part?, values: [Int]) -> Span {
  Part { position, count } = part else return whole_list
  Span { position: values[position.number], count: values[count.number] }
}

inline fn load(edit attached: Buffer?, index: Int, edit bus: Bus) -> Entry fails Trap {
  edit buffer = attached else fail :not_attached
  if not 0 <= index < buffer.size() { fail :outside_list(index) }
  buffer.load(index, edit bus)
}

fn Machine.into_report(take self) -> Report {
  Report {
    answers: @answers,
    cycles: @bus.now,
    bytes_fetched: @bus.bytes_fetched,
    instructions: @instructions,
    mispredictions: @mispredictions,
    stall_cycles: @bus.stall_cycles,
    queue_cycles: @bus.queue_cycles,
  }
}
