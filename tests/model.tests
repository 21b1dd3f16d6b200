// A plain model of what stream programs mean, in which each stream is a finished list of rows, and
// a generator of programs to try it on. It shares no logic with the emulator.

import random
import streamcpu { Builder, Entry, Hardware, Memory, Operation, Program, Row, StreamRegister, Trap }
import ./runs { Ending, Outcome, run_to_end }

// The Int in `pull` and `repeat` is a step to jump to. A pull emits what it gets, and only jumps
// forward. A repeat jumps until the program's few repeats are used up.
type Step =
  | open(StreamRegister, Int)
  | open_repeating(StreamRegister, Int)
  | open_part(StreamRegister, Part)
  | intersect(StreamRegister, StreamRegister, StreamRegister, Operation)
  | merge(StreamRegister, StreamRegister, StreamRegister, Operation)
  | pull(StreamRegister, Int)
  | emit_all(StreamRegister)
  | skip(StreamRegister, Int)
  | close(StreamRegister)
  | repeat(Int)

type Part { list: Int, position: Int, count: Int, is_repeating: Bool }

const repeats = 6

pub type Scenario {
  pub lists: List<List<Entry>>,
  // The numbers of the lists that are stored as repeating.
  pub repeating: List<Int> = [],
  steps: List<Step>,
  pub hardware: Hardware,
}

// The values of each key's rows, in order. A value is none if it overflowed.
type Rows = Map<Int, List<Int?>>

type PlainStream { rows: Rows, inputs: List<StreamRegister> = [], last_pulled: Int? = none }

type Model {
  lists: List<List<Entry>>,
  repeating: List<Int>,
  streams: Map<StreamRegister, PlainStream> = Map(),
  answers: List<Row> = [],
  repeats_left: Int = repeats,
}

fn Model.upstream(self, stream: StreamRegister) -> List<StreamRegister> {
  var found: List<StreamRegister> = [stream]
  if @streams.get(stream) is some(plain) {
    for input in plain.inputs { found.append(@upstream(input)) }
  }

  found
}

fn Model.readable(self, stream: StreamRegister) -> Rows fails Trap {
  if @streams.any((_, plain) => plain.inputs.has(stream)) { fail :in_use(stream) }
  (@streams.get(stream) else fail :not_open(stream)).rows
}

fn Model.close(edit self, stream: StreamRegister) fails Trap {
  if @streams.has(stream) { _ = @readable(stream) }
  for closed in @upstream(stream) { _ = @streams.swap_remove(closed) }
}

fn Model.entries_of(self, list: Int, may_repeat: Bool) -> List<Entry> fails Trap {
  entries = @lists.get(list) else fail :no_such_list(list)
  if not may_repeat and @repeating.has(list) { fail :repeating_list(list) }
  entries
}

fn Model.open(edit self, stream: StreamRegister, entries: [Entry]) fails Trap {
  var rows = Map<Int, List<Int?>>()
  for entry in entries { rows.get_or_insert(entry.key, []).push(Int(entry.value)) }
  @close(stream)
  @streams[stream] = PlainStream { rows }
}

fn Model.pull(edit self, stream: StreamRegister) -> Bool fails Trap {
  rows = @readable(stream)
  key = rows.keys().min() else return false
  @answers.push(Row { key, value: rows[key][0] else fail :overflow })
  edit plain = @streams[stream]
  _ = plain.rows[key].remove(0)
  plain.rows.retain((_, values) => not values.is_empty())
  plain.last_pulled = key
  true
}

fn combined(operation: Operation, left: Int?, right: Int?) -> Int? {
  (a, b) = (i128(try left), i128(try right))
  Int.of(match operation {
    :add => a + b
    :subtract => a - b
    :multiply => a * b
    :min => min(a, b)
    :max => max(a, b)
    :midpoint => min(a, b) + (max(a, b) - min(a, b)) / 2
    :left => a
    :right => b
    :pack => if 0 <= b < 4_294_967_296 { a * 4_294_967_296 + b } else { return none }
  })
}

// Returns the step to jump to, if any.
fn Model.perform(edit self, step: Step) -> Int? fails Trap {
  match step {
    :open(stream, list) => @open(stream, @entries_of(list, false))
    :open_repeating(stream, list) => @open(stream, @entries_of(list, true))
    :open_part(stream, part) => {
      var entries = List<Entry>()
      for index, entry in @entries_of(part.list, part.is_repeating) {
        if 0 <= i128(index) - part.position < part.count { entries.push(entry) }
      }

      @open(stream, entries)
    }
    :intersect(stream, left, right, operation) | :merge(stream, left, right, operation) => {
      if (@upstream(left) + @upstream(right)).has(stream) { fail :feeds_itself(stream) }
      (a, b) = (@readable(left), @readable(right))
      if left == right { fail :in_use(left) }
      var rows = Map<Int, List<Int?>>()
      for key in a.keys() + b.keys() {
        if a.has(key) and b.has(key) {
          rows[key] = a[key].flat_map(x => b[key].map(y => combined(operation, x, y)))
        } else if step is :merge(_, _, _, _) {
          rows[key] = if a.has(key) { a[key] } else { b[key] }
        }
      }

      @close(stream)
      @streams[stream] = PlainStream { rows, inputs: [left, right] }
    }
    :pull(stream, at_end) => if not @pull(stream) { return at_end }
    :emit_all(stream) => {
      while @pull(stream) {}
    }
    :skip(stream, target) => {
      _ = @readable(stream)
      @streams[stream].rows.retain((key, _) => key >= target)
    }
    :close(stream) => @close(stream)
    :repeat(to) => {
      @repeats_left -= 1
      if @repeats_left > 0 { return to }
    }
  }

  none
}

pub fn Scenario.expected(self) -> Outcome {
  var model = Model { lists: @lists, repeating: @repeating }, at = 0
  while at < @steps.size {
    jump = model.perform(@steps[at]) catch trap { return Outcome { answers: model.answers, trap } }
    at = jump else (at + 1)
  }

  Outcome { answers: model.answers, trap: none }
}

// The most registers that the program wires into one stream and emits, if it takes no jumps.
pub fn Scenario.largest_stream(self) -> Int {
  var model = Model { lists: @lists, repeating: @repeating }, largest = 0
  for step in @steps {
    _ = model.perform(step) catch _ { break }
    if step is :emit_all(stream) { largest = max(largest, model.upstream(stream).size) }
  }

  largest
}

// Whether a junction that's in the middle of a key becomes a right input, if no jump is taken.
pub fn Scenario.connects_in_mid_key(self) -> Bool {
  var model = Model { lists: @lists, repeating: @repeating }
  for step in @steps {
    if step is :intersect(_, _, right, _) | :merge(_, _, right, _)
        and model.streams.get(right) is some(plain)
        and plain.last_pulled is some(key) {
      if plain.rows.has(key) and not plain.inputs.is_empty() { return true }
    }

    _ = model.perform(step) catch _ { break }
  }

  false
}

pub fn Scenario.with_merges_only(self) -> Scenario {
  steps = @steps.map(step => match step {
    :intersect(stream, left, right, operation) => Step.merge(stream, left, right, operation)
    else => step
  })

  Scenario { ..self, steps }
}

pub fn Scenario.memory(self) -> Memory {
  var memory = Memory()
  for number, entries in @lists {
    _ = if @repeating.has(number) { memory.add_repeating(entries) } else { memory.add(entries) }
  }

  memory
}

// Runs its program, or a translation of that, on its memory and hardware.
pub fn Scenario.run(self, version: Program) -> Ending { run_to_end(version, @memory(), @hardware) }

pub fn Scenario.program(self) -> Program {
  var code = Builder()
  labels = List.filled_by(@steps.size + 1, _ => code.label())
  (key, value, repeats_left) = (code.register(), code.register(), code.register(repeats))
  for at, step in @steps {
    code.place(labels[at])
    match step {
      :open(stream, list) => code.open(stream, code.register(list))
      :open_repeating(stream, list) => code.open_repeating(stream, code.register(list))
      :open_part(stream, part) => {
        list = code.register(part.list)
        (position, count) = (code.register(part.position), code.register(part.count))
        if part.is_repeating {
          code.open_repeating_part(stream, list, position, count)
        } else {
          code.open_part(stream, list, position, count)
        }
      }
      :intersect(stream, left, right, operation) => code.intersect(stream, left, right, operation)
      :merge(stream, left, right, operation) => code.merge(stream, left, right, operation)
      :pull(stream, at_end) => {
        code.pull(key, value, stream, labels[at_end])
        code.emit(key, value)
      }
      :emit_all(stream) => code.emit_all(stream)
      :skip(stream, target) => code.skip(stream, code.register(target))
      :close(stream) => code.close(stream)
      :repeat(to) => {
        code.compute(repeats_left, :subtract, repeats_left, code.register(1))
        code.branch(repeats_left, :greater, code.register(0), labels[to])
      }
    }
  }

  code.place(labels[@steps.size])
  code.finish()
}

// The random programs only open whole lists with `open`, or also use lists that repeat, or mostly
// open parts of either kind.
pub type Family = unique | repeating | parts

pub fn Scenario.new(family: Family, seed: u64) -> Scenario {
  match family {
    :unique => unique_scenario(seed)
    :repeating => repeating_scenario(seed)
    :parts => parts_scenario(seed)
  }
}

fn unique_scenario(seed: u64) -> Scenario {
  var rng = random.new(seed)
  lists = List.filled_by(5, _ => random_list(edit rng))
  random_scenario(edit rng, lists, [])
}

// Three of its lists repeat. They have few keys, so that streams often meet in the middle of one.
fn repeating_scenario(seed: u64) -> Scenario {
  var rng = random.new(seed)
  key_count = rng.between(1, 8)
  lists = List.filled_by(5, number => {
    draws = List.filled_by(3, _ => random_list(edit rng)).sorted_by(entries => entries.size)
    entries = draws[rng.between(1, 2)].filter(entry => not key_count <= entry.key < 40)
    entries.flat_map(entry => List.filled_by(if number < 3 { rng.between(1, 4) } else { 1 }, n => {
      Entry { ..entry, value: entry.value - i32(n) }
    }))
  })

  random_scenario(edit rng, lists, [0, 1, 2])
}

// One of the two kinds of program above, in which most opens are of a part.
fn parts_scenario(seed: u64) -> Scenario {
  var scenario = if seed % 3 == 0 { unique_scenario(seed) } else { repeating_scenario(seed) }
  var rng = random.new(~seed)
  for edit step in scenario.steps {
    if step is :open(stream, list) | :open_repeating(stream, list) and rng.chance(0.7) {
      size = scenario.lists.get(list)?.size else 0
      position = random_or_extreme(edit rng, -1, size / 3)
      count = random_or_extreme(edit rng, size / 3, size + 1)
      is_repeating = step is :open_repeating(_, _)
      step = :open_part(stream, Part { list, position, count, is_repeating })
    }
  }

  scenario
}

fn random_or_extreme(edit rng: random.Rng, least: Int, most: Int) -> Int {
  extreme = [Int.min_value(), -3, 0, 100, Int.max_value()][rng.below(5)]
  if rng.chance(0.1) { extreme } else { rng.between(least, most) }
}

// Most random steps would trap, so nearly all of those are drawn again. The program ends by
// emitting what is left in each stream, so that no connection goes unchecked.
fn random_scenario(edit rng: random.Rng, lists: [List<Entry>], repeating: [Int]) -> Scenario {
  size = rng.between(1, if repeating.is_empty() { 40 } else { 60 })
  var model = Model { lists, repeating }, steps = List<Step>()
  while steps.size < size {
    var step = random_step(edit rng, steps.size, size)
    if not repeating.is_empty() { step = suited_to_repeats(edit rng, step, steps) }
    if model.replaces_junction(step) and rng.chance(0.9) { continue }  // Let streams grow deep.
    _ = model.perform(step) catch _ {
      if not rng.chance(if repeating.is_empty() { 0.002 } else { 0.0002 }) { continue }
    }

    steps.push(step)
  }

  for stream in model.streams.keys() {
    _ = model.readable(stream) catch _ { continue }
    steps.extend([:emit_all(stream), :close(stream)])
  }

  if rng.chance(0.2) { steps.push(:repeat(0)) }
  Scenario { lists, repeating, steps, hardware: random_hardware(edit rng) }
}

fn Model.replaces_junction(self, step: Step) -> Bool {
  match step {
    :open(stream, _)
        | :open_repeating(stream, _)
        | :intersect(stream, _, _, _)
        | :merge(stream, _, _, _) => {
      @upstream(stream).size > 1
    }
    else => false
  }
}

fn random_list(edit rng: random.Rng) -> List<Entry> {
  density = [0.0, 0.1, 0.5, 0.5, 0.9, 1.0][rng.below(6)]
  largest = if rng.chance(0.3) { (1 << 31) - 1 } else { 9 }
  keys = (List.filled_by(40, n => u32(n)) + [0xffff_ffff]).filter(_ => rng.chance(density))
  keys.map(key => Entry { key, value: i32(rng.between(-largest / 8, largest)) })
}

fn random_step(edit rng: random.Rng, at: Int, size: Int) -> Step {
  (stream, left, right) =
    (random_stream(edit rng), random_stream(edit rng), random_stream(edit rng))
  operation = Operation.all[rng.below(Operation.all.size)]
  extreme = [Int.min_value(), 0xffff_ffff, 1 << 32, Int.max_value()][rng.below(4)]
  match rng.below(60) {
    0..=5 => :open(stream, rng.between(-1, 5))
    6..=23 => :intersect(stream, left, right, operation)
    24..=41 => :merge(stream, left, right, operation)
    42..=48 => :pull(stream, if rng.chance(0.7) { at + 1 } else { rng.between(at + 1, size) })
    49 => :emit_all(stream)
    50..=57 => :skip(stream, if rng.chance(0.1) { extreme } else { rng.below(45) })
    58 => :close(stream)
    else => :repeat(rng.between(0, size))
  }
}

// Often pulls a new junction straight away, and opens most lists as repeating. Most jumps would
// lead to a trap, and most skips and emit_alls would use up the few keys, so those become pulls.
fn suited_to_repeats(edit rng: random.Rng, step: Step, earlier: [Step]) -> Step {
  next = earlier.size + 1
  if earlier.last() is some(:intersect(made, _, _, _) | :merge(made, _, _, _)) and rng.chance(0.2) {
    return :pull(made, next)
  }

  match step {
    :pull(stream, _) if rng.chance(0.8) => :pull(stream, next)
    :repeat(_) if rng.chance(0.9) => :pull(random_stream(edit rng), next)
    :open(stream, list) if rng.chance(0.6) => :open_repeating(stream, list)
    :skip(stream, _) | :emit_all(stream) if rng.chance(0.6) => :pull(stream, next)
    :skip(stream, target) if 0 <= target < 45 => :skip(stream, target / 8)
    else => step
  }
}

fn random_stream(edit rng: random.Rng) -> StreamRegister { StreamRegister(rng.below(10)) }

fn random_hardware(edit rng: random.Rng) -> Hardware {
  read_ahead_lines = u16(rng.below(4))
  Hardware {
    line_entries: u16(rng.between(1, 9)),
    buffer_lines: read_ahead_lines + u16(rng.between(1, 4)),
    read_ahead_lines,
    port_bytes_per_cycle: u16(rng.between(1, 20)),
    latency_cycles: u16(rng.below(50)),
    compare_cycles: u16(rng.below(3)),
    mispredict_cycles: u16(rng.below(20)),
  }
}
