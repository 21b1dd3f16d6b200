// A plain model of what stream programs mean, in which each stream is a finished list of rows, and
// a generator of programs to try it on. It shares no logic with the emulator.

import random
import streamcpu { Builder, Entry, Hardware, Memory, Operation, Program, Row, StreamRegister, Trap }

// The Int in `pull` and `repeat` is a step to jump to. A pull emits what it gets, and only jumps
// forward. A repeat jumps until the program's few repeats are used up.
type Step =
  | open(StreamRegister, Int)
  | intersect(StreamRegister, StreamRegister, StreamRegister, Operation)
  | merge(StreamRegister, StreamRegister, StreamRegister, Operation)
  | pull(StreamRegister, Int)
  | emit_all(StreamRegister)
  | skip(StreamRegister, Int)
  | close(StreamRegister)
  | repeat(Int)

const repeats = 6

pub data Outcome { answers: List<Row>, trap: Trap? }
pub type Scenario { pub lists: List<List<Entry>>, steps: List<Step>, pub hardware: Hardware }

// A value is none if it overflowed.
type PlainStream { rows: Map<Int, Int?>, inputs: List<StreamRegister> = [] }

type Model {
  lists: List<List<Entry>>,
  streams: Map<StreamRegister, PlainStream> = Map(),
  answers: List<Row> = [],
  repeats_left: Int = repeats,
}

fn Model.upstream(self, stream: StreamRegister) -> List<StreamRegister> {
  var found: List<StreamRegister> = [stream]
  if @streams.get(stream) is some(plain) {
    for input in plain.inputs { found.append(@upstream(input)) }
  }

  found
}

fn Model.readable(self, stream: StreamRegister) -> Map<Int, Int?> fails Trap {
  if @streams.any((_, plain) => plain.inputs.has(stream)) { fail :in_use(stream) }
  (@streams.get(stream) else fail :not_open(stream)).rows
}

fn Model.close(edit self, stream: StreamRegister) fails Trap {
  if @streams.has(stream) { _ = @readable(stream) }
  for closed in @upstream(stream) { _ = @streams.swap_remove(closed) }
}

fn Model.pull(edit self, stream: StreamRegister) -> Bool fails Trap {
  rows = @readable(stream)
  key = rows.keys().min() else return false
  @answers.push(Row { key, value: rows[key] else fail :overflow })
  _ = @streams[stream].rows.swap_remove(key)
  true
}

fn combined(operation: Operation, left: Int?, right: Int?) -> Int? {
  (a, b) = (i128(try left), i128(try right))
  Int.of(match operation {
    :add => a + b
    :subtract => a - b
    :multiply => a * b
    :min => min(a, b)
    :max => max(a, b)
    :midpoint => min(a, b) + (max(a, b) - min(a, b)) / 2
    :left => a
    :right => b
    :pack => if 0 <= b < 4_294_967_296 { a * 4_294_967_296 + b } else { return none }
  })
}

// Returns the step to jump to, if any.
fn Model.perform(edit self, step: Step) -> Int? fails Trap {
  match step {
    :open(stream, list) => {
      entries = @lists.get(list) else fail :no_such_list(list)
      rows = Map.of(entries, entry => (Int(entry.key), some(Int(entry.value))))
      @close(stream)
      @streams[stream] = PlainStream { rows }
    }
    :intersect(stream, left, right, operation) | :merge(stream, left, right, operation) => {
      if (@upstream(left) + @upstream(right)).has(stream) { fail :feeds_itself(stream) }
      (a, b) = (@readable(left), @readable(right))
      if left == right { fail :in_use(left) }
      var rows = Map<Int, Int?>()
      for key in a.keys() + b.keys() {
        if a.has(key) and b.has(key) {
          rows[key] = combined(operation, a[key], b[key])
        } else if step is :merge(_, _, _, _) {
          rows[key] = if a.has(key) { a[key] } else { b[key] }
        }
      }

      @close(stream)
      @streams[stream] = PlainStream { rows, inputs: [left, right] }
    }
    :pull(stream, at_end) => if not @pull(stream) { return at_end }
    :emit_all(stream) => {
      while @pull(stream) {}
    }
    :skip(stream, target) => {
      _ = @readable(stream)
      @streams[stream].rows.retain((key, _) => key >= target)
    }
    :close(stream) => @close(stream)
    :repeat(to) => {
      @repeats_left -= 1
      if @repeats_left > 0 { return to }
    }
  }

  none
}

pub fn Scenario.expected(self) -> Outcome {
  var model = Model { lists: @lists }, at = 0
  while at < @steps.size {
    jump = model.perform(@steps[at]) catch trap { return Outcome { answers: model.answers, trap } }
    at = jump else (at + 1)
  }

  Outcome { answers: model.answers, trap: none }
}

// The most registers that the program wires into one stream and emits, if it takes no jumps.
pub fn Scenario.largest_stream(self) -> Int {
  var model = Model { lists: @lists }, largest = 0
  for step in @steps {
    _ = model.perform(step) catch _ { break }
    if step is :emit_all(stream) { largest = max(largest, model.upstream(stream).size) }
  }

  largest
}

pub fn Scenario.with_merges_only(self) -> Scenario {
  steps = @steps.map(step => match step {
    :intersect(stream, left, right, operation) => Step.merge(stream, left, right, operation)
    else => step
  })

  Scenario { ..self, steps }
}

pub fn Scenario.memory(self) -> Memory {
  var memory = Memory()
  for entries in @lists { _ = memory.add(entries) }
  memory
}

pub fn Scenario.program(self) -> Program {
  var code = Builder()
  labels = List.filled_by(@steps.size + 1, _ => code.label())
  (key, value, repeats_left) = (code.register(), code.register(), code.register(repeats))
  for at, step in @steps {
    code.place(labels[at])
    match step {
      :open(stream, list) => code.open(stream, code.register(list))
      :intersect(stream, left, right, operation) => code.intersect(stream, left, right, operation)
      :merge(stream, left, right, operation) => code.merge(stream, left, right, operation)
      :pull(stream, at_end) => {
        code.pull(key, value, stream, labels[at_end])
        code.emit(key, value)
      }
      :emit_all(stream) => code.emit_all(stream)
      :skip(stream, target) => code.skip(stream, code.register(target))
      :close(stream) => code.close(stream)
      :repeat(to) => {
        code.compute(repeats_left, :subtract, repeats_left, code.register(1))
        code.branch(repeats_left, :greater, code.register(0), labels[to])
      }
    }
  }

  code.place(labels[@steps.size])
  code.finish()
}

// Most random steps would trap, so nearly all of those are drawn again. The program ends by
// emitting what is left in each stream, so that no connection goes unchecked.
pub fn Scenario.new(seed: u64) -> Scenario {
  var rng = random.new(seed)
  lists = List.filled_by(5, _ => random_list(edit rng))
  size = rng.between(1, 40)
  var model = Model { lists }, steps = List<Step>()
  while steps.size < size {
    step = random_step(edit rng, steps.size, size)
    if model.replaces_junction(step) and rng.chance(0.9) { continue }  // Let streams grow deep.
    _ = model.perform(step) catch _ {
      if not rng.chance(0.002) { continue }
    }

    steps.push(step)
  }

  for stream in model.streams.keys() {
    _ = model.readable(stream) catch _ { continue }
    steps.extend([:emit_all(stream), :close(stream)])
  }

  if rng.chance(0.2) { steps.push(:repeat(0)) }
  Scenario { lists, steps, hardware: random_hardware(edit rng) }
}

fn Model.replaces_junction(self, step: Step) -> Bool {
  match step {
    :open(stream, _) | :intersect(stream, _, _, _) | :merge(stream, _, _, _) => {
      @upstream(stream).size > 1
    }
    else => false
  }
}

fn random_list(edit rng: random.Rng) -> List<Entry> {
  density = [0.0, 0.1, 0.5, 0.5, 0.9, 1.0][rng.below(6)]
  largest = if rng.chance(0.3) { (1 << 31) - 1 } else { 9 }
  keys = (List.filled_by(40, n => u32(n)) + [0xffff_ffff]).filter(_ => rng.chance(density))
  keys.map(key => Entry { key, value: i32(rng.between(-largest / 8, largest)) })
}

fn random_step(edit rng: random.Rng, at: Int, size: Int) -> Step {
  (stream, left, right) =
    (random_stream(edit rng), random_stream(edit rng), random_stream(edit rng))
  operation = Operation.all[rng.below(Operation.all.size)]
  extreme = [Int.min_value(), 0xffff_ffff, 1 << 32, Int.max_value()][rng.below(4)]
  match rng.below(60) {
    0..=5 => :open(stream, rng.between(-1, 5))
    6..=23 => :intersect(stream, left, right, operation)
    24..=41 => :merge(stream, left, right, operation)
    42..=48 => :pull(stream, if rng.chance(0.7) { at + 1 } else { rng.between(at + 1, size) })
    49 => :emit_all(stream)
    50..=57 => :skip(stream, if rng.chance(0.1) { extreme } else { rng.below(45) })
    58 => :close(stream)
    else => :repeat(rng.between(0, size))
  }
}

fn random_stream(edit rng: random.Rng) -> StreamRegister { StreamRegister(rng.below(10)) }

fn random_hardware(edit rng: random.Rng) -> Hardware {
  read_ahead_lines = u16(rng.below(4))
  Hardware {
    line_entries: u16(rng.between(1, 9)),
    buffer_lines: read_ahead_lines + u16(rng.between(1, 4)),
    read_ahead_lines,
    port_bytes_per_cycle: u16(rng.between(1, 20)),
    latency_cycles: u16(rng.below(50)),
    compare_cycles: u16(rng.below(3)),
    mispredict_cycles: u16(rng.below(20)),
  }
}
