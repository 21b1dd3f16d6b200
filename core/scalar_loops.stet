// Writes the compare-and-branch code that stands in for each stream instruction.
//
// It's all inlined, with each stream's head in a register, as a query compiler would write it. No
// input's code is repeated at every level of a deep stream, since that would grow exponentially.

import ./cursor { ended }
import ./program { Base, Builder, Label, Register }
import ./wiring { Connection, StreamRegister, Wiring, stream_count }

// How scalar code looks for a key: one entry at a time, or with the probes that a stream makes.
pub type Search = linear | galloping

// The registers that stand in for one stream register.
type StreamState {
  head: Register,
  // A list uses these three.
  base: Base,
  index: Register,
  size: Register,
  // A junction keeps its second input's value here.
  operand: Register,
}

// Running off a list is rare, so it's handled out of line, where it costs the loop no jump.
type ListEnd { entry: Label, head: Register, resume: Label }

pub type Writer {
  pub code: Builder,
  search: Search,
  states: List<StreamState>,
  list_ends: List<ListEnd> = [],
  zero: Register,
  one: Register,
  ended: Register,
}

pub fn Writer.new(take code: Builder, search: Search) -> Writer {
  states = List.filled_by(stream_count, _ => StreamState {
    head: code.register(),
    base: code.base(),
    index: code.register(),
    size: code.register(),
    operand: code.register(),
  })

  (zero, one, end) = (code.register(0), code.register(1), code.register(ended))
  Writer { code, search, states, zero, one, ended: end }
}

pub fn Writer.open(edit self, stream: StreamRegister, list: Register) {
  state = @states[stream]
  @code.attach(state.base, list, state.size)
  @code.move(state.index, @zero)
  @load_head(state)
}

pub fn Writer.pull(
  edit self,
  wiring: Wiring,
  key: Register,
  value: Register,
  stream: StreamRegister,
  at_end: Label,
) {
  @code.branch(@head(stream), :equal, @ended, at_end)
  @code.move(key, @head(stream))
  @pull_value(wiring, stream, value)
}

pub fn Writer.skip(edit self, wiring: Wiring, stream: StreamRegister, target: Register) {
  done = @code.label()
  @code.branch(@head(stream), :at_least, target, done)

  // allow(may-not-terminate): It only goes down the wiring, which has no loop.
  @advance(wiring, stream, target)
  @code.place(done)
}

// Writes the out-of-line code. The instruction before it mustn't fall through.
pub fn Writer.write_list_ends(edit self) {
  while @list_ends.pop() is some(end) {
    @code.place(end.entry)
    @code.move(end.head, @ended)
    @code.jump(end.resume)
  }
}

fn Writer.head(self, stream: StreamRegister) -> Register { @states[stream].head }

fn Writer.load_head(edit self, list: StreamState) {
  entry = @code.label()
  @code.branch(list.index, :equal, list.size, entry)
  @code.load_key(list.head, list.base, list.index)
  @list_ends.push(ListEnd { entry, head: list.head, resume: @code.here() })
}

fn Writer.step(edit self, list: StreamState) {
  @code.compute(list.index, :add, list.index, @one)
  @load_head(list)
}

// Takes the value from a stream that hasn't ended, and moves it to its next key.
fn Writer.pull_value(edit self, wiring: Wiring, stream: StreamRegister, value: Register) {
  state = @states[stream]
  :junction(inputs, _) = wiring.sources[stream] else {
    @code.load_value(value, state.base, state.index)
    return @step(state)
  }

  match inputs.kind {
    :intersection => {
      // allow(may-not-terminate): It only goes down the wiring, which has no loop.
      @pull_value(wiring, inputs.left, value)
      @pull_value(wiring, inputs.right, state.operand)
      @code.compute(value, inputs.operation, value, state.operand)
    }
    :merge => @pull_lower_input(wiring, state, inputs, value)
  }

  @settle(wiring, stream, inputs)
}

// One input's code is written twice to save a branch, so that has to be the shallower one.
fn Writer.pull_lower_input(
  edit self,
  wiring: Wiring,
  merge: StreamState,
  inputs: Connection,
  value: Register,
) {
  (left, right) = (inputs.left, inputs.right)
  is_left_deep = wiring.sources[left].depth() >= wiring.sources[right].depth()
  (deep, shallow) = if is_left_deep { (left, right) } else { (right, left) }
  (only_shallow, done) = (@code.label(), @code.label())

  @code.branch(@head(shallow), :less, @head(deep), only_shallow)
  @pull_value(wiring, deep, value)
  @code.branch(@head(shallow), :not_equal, merge.head, done)
  @pull_value(wiring, shallow, merge.operand)
  (first, second) = if is_left_deep { (value, merge.operand) } else { (merge.operand, value) }
  @code.compute(value, inputs.operation, first, second)
  @code.jump(done)

  @code.place(only_shallow)
  @pull_value(wiring, shallow, value)
  @code.place(done)
}

// Finds a junction's head after its inputs have moved.
pub fn Writer.settle(edit self, wiring: Wiring, stream: StreamRegister, inputs: Connection) {
  match inputs.kind {
    :intersection => @leapfrog(wiring, @head(stream), inputs, none)
    :merge => @code.compute(@head(stream), :min, @head(inputs.left), @head(inputs.right))
  }
}

// Skips a stream whose head is known to be below the target.
fn Writer.advance(edit self, wiring: Wiring, stream: StreamRegister, target: Register) {
  :junction(inputs, _) = wiring.sources[stream] else {
    match @search {
      :linear => @scan(@states[stream], target)
      :galloping => @gallop(@states[stream], target)
    }

    return
  }

  match inputs.kind {
    :intersection => @leapfrog(wiring, @head(stream), inputs, target)
    :merge => {
      @skip(wiring, inputs.left, target)
      @skip(wiring, inputs.right, target)
      @settle(wiring, stream, inputs)
    }
  }
}

// Advances each input to the other's head, until they agree or one ends. If there's a target, the
// left input goes there first, with `head` holding its goal so that its code is only written once.
fn Writer.leapfrog(
  edit self,
  wiring: Wiring,
  head: Register,
  inputs: Connection,
  target: Register?,
) {
  (left, right) = (@head(inputs.left), @head(inputs.right))
  (left_is_level, done) = (@code.label(), @code.label())
  goal = if target is none { right } else { head }
  if target is some(first_goal) {
    @code.move(goal, first_goal)
  } else {
    @code.branch(left, :at_least, right, left_is_level)
    @code.branch(right, :equal, @ended, done)
  }

  again = @code.here()
  @advance(wiring, inputs.left, goal)
  @code.place(left_is_level)
  @code.branch(left, :equal, right, done)
  @code.branch(left, :equal, @ended, done)
  @advance(wiring, inputs.right, left)
  @code.branch(left, :equal, right, done)
  if goal != right { @code.move(goal, right) }
  @code.branch(right, :not_equal, @ended, again)

  @code.place(done)
  @code.compute(head, :max, left, right)
}

fn Writer.scan(edit self, list: StreamState, target: Register) {
  again = @code.here()
  @step(list)
  @code.branch(list.head, :less, target, again)
}

// This is Cursor.skip in scalar instructions, with the list's index as the upper bound.
fn Writer.gallop(edit self, list: StreamState, target: Register) {
  (low, stride) = (@code.register(), @code.register())
  @code.move(stride, @one)
  double = @code.here()
  @code.move(low, list.index)
  @code.compute(list.index, :add, low, stride)
  @code.compute(list.index, :min, list.index, list.size)
  @load_head(list)
  @code.compute(stride, :add, stride, stride)
  @code.branch(list.head, :less, target, double)

  (middle, key) = (@code.register(), @code.register())
  (is_below, done) = (@code.label(), @code.label())
  halve = @code.here()
  @code.compute(middle, :midpoint, low, list.index)
  @code.branch(middle, :equal, low, done)
  @code.load_key(key, list.base, middle)
  @code.branch(key, :less, target, is_below)
  @code.move(list.index, middle)
  @code.move(list.head, key)
  @code.jump(halve)

  @code.place(is_below)
  @code.move(low, middle)
  @code.jump(halve)
  @code.place(done)
}
