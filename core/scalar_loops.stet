// Writes the compare-and-branch code that stands in for each stream instruction.
//
// It's all inlined, with each stream's head in a register, as a query compiler would write it. No
// input's code is repeated at every level of a deep stream, since that would grow exponentially.
//
// Unlike a stream, it only searches for a row when a pull needs one. So a head is just a bound,
// with no key left below it. It's *confirmed* once it's known to be a row, and the lists that make
// that row all stand at it. A junction only keeps its head up to date while it's an input.

part scalar_list_join, scalar_repeats

import ./cursor { ended }
import ./memory { ListKind }
import ./operation { Operation }
import ./program { Base, Builder, Label, Part, Register }
import ./wiring { Connection, StreamRegister, Wiring, stream_count }

// How scalar code looks for a key: one entry at a time, or with the probes that a stream makes.
pub type Search = linear | galloping

// The registers that stand in for one stream register.
type StreamState {
  head: Register,
  // A list uses these three. For a part of a list, `size` is the index at which the part ends.
  base: Base,
  index: Register,
  size: Register,
  // A junction keeps one input's value here.
  operand: Register,
  // An intersection keeps the key at which it last tried its first input here.
  tried: Register,
  // An input of a merge keeps the highest key that's worth searching for here.
  limit: Register,
  // A junction that repeats keeps the key whose rows it has begun here, or else `no_key`.
  begun: Register,
}

// Whether taking a row's value also steps the lists that it came from.
type Motion = step | stay

// Running off a list is rare, so it's handled out of line, where it costs the loop no jump.
type ListEnd { entry: Label, head: Register, resume: Label }

pub type Writer {
  pub code: Builder,
  search: Search,
  states: List<StreamState>,
  list_ends: List<ListEnd> = [],
  zero: Register,
  one: Register,
  ended: Register,
  // The limit of a search that may go on until a list ends.
  no_limit: Register,
  // This is below every key.
  no_key: Register,
  // By a junction and a list in its right input, the index at which the list starts again.
  restarts: Map<(StreamRegister, StreamRegister), Register> = Map(),
}

pub fn Writer.new(take code: Builder, search: Search) -> Writer {
  states = List.filled_by(stream_count, _ => StreamState {
    head: code.register(),
    base: code.base(),
    index: code.register(),
    size: code.register(),
    operand: code.register(),
    tried: code.register(),
    limit: code.register(),
    begun: code.register(),
  })

  (zero, one, end) = (code.register(0), code.register(1), code.register(ended))
  (no_limit, no_key) = (code.register(ended - 1), code.register(-1))
  Writer { code, search, states, zero, one, ended: end, no_limit, no_key }
}

pub fn Writer.open(edit self, stream: StreamRegister, list: Register, kind: ListKind, part: Part?) {
  state = @states[stream]
  @code.append(:attach(state.base, list, state.size, kind))
  if part is some(wanted) { @narrow(state, wanted) } else { @code.move(state.index, @zero) }
  @load_head(state)
}

// This is Span.bounds in scalar instructions, none of which can overflow. A part that starts past
// the list's end is left there, since nothing is loaded from a list whose index is its size.
fn Writer.narrow(edit self, list: StreamState, part: Part) {
  count = @code.register()
  @code.compute(count, :max, part.count, @zero)
  @code.compute(list.size, :subtract, list.size, count)
  @code.compute(list.size, :min, list.size, part.position)
  @code.compute(list.size, :add, list.size, count)
  @code.compute(list.index, :max, part.position, @zero)
  @code.compute(list.size, :max, list.size, list.index)
}

pub fn Writer.connect(edit self, wiring: Wiring, stream: StreamRegister, inputs: Connection) {
  for input in [inputs.left, inputs.right] {
    if list_join(wiring, input) is some(join) { @put_back(join) }
    @update_head(wiring, input)
  }

  if repeats(wiring, stream) { @code.move(@states[stream].begun, @no_key) }
}

pub fn Writer.pull(
  edit self,
  wiring: Wiring,
  key: Register,
  value: Register,
  stream: StreamRegister,
  at_end: Label,
) {
  if list_join(wiring, stream) is some(join) { return @pull_list_join(join, key, value, at_end) }
  :junction(inputs, _) = wiring.sources[stream] else {
    @pull_key(stream, key, at_end)
    return @pull_value(wiring, stream, value, :step)
  }

  match inputs.kind {
    :intersection => {
      @leapfrog(wiring, @states[stream], inputs, @no_limit, at_end)
      @pull_key(inputs.left, key, at_end)
      @pull_pair(wiring, stream, inputs, value)
    }
    :merge => {
      @find_lower_input(wiring, inputs, @no_limit)
      @pull_merge(wiring, stream, inputs, key, value, at_end)
    }
  }
}

pub fn Writer.skip(edit self, wiring: Wiring, stream: StreamRegister, target: Register) {
  done = @code.label()
  if list_join(wiring, stream) is not none { @leave_key_below(stream, target, done) }
  @update_head(wiring, stream)
  @code.branch(@head(stream), :at_least, target, done)
  @advance(wiring, stream, target)
  @code.place(done)
}

// Writes the out-of-line code. The instruction before it mustn't fall through.
pub fn Writer.write_list_ends(edit self) {
  while @list_ends.pop() is some(end) {
    @code.place(end.entry)
    @code.move(end.head, @ended)
    @code.jump(end.resume)
  }
}

fn Writer.head(self, stream: StreamRegister) -> Register { @states[stream].head }

// Works out a junction's head from its inputs' heads, and moves nothing.
fn Writer.update_head(edit self, wiring: Wiring, stream: StreamRegister) {
  :junction(inputs, _) = wiring.sources[stream] else return
  operation: Operation = if inputs.kind is :merge { :min } else { :max }
  @code.compute(@head(stream), operation, @head(inputs.left), @head(inputs.right))
}

fn Writer.load_head(edit self, list: StreamState) {
  entry = @code.label()
  @code.branch(list.index, :equal, list.size, entry)
  @code.load_key(list.head, list.base, list.index)
  @list_ends.push(ListEnd { entry, head: list.head, resume: @code.here() })
}

fn Writer.step(edit self, list: StreamState) {
  @code.compute(list.index, :add, list.index, @one)
  @load_head(list)
}

fn Writer.pull_key(edit self, stream: StreamRegister, key: Register, at_end: Label) {
  @code.branch(@head(stream), :equal, @ended, at_end)
  @code.move(key, @head(stream))
}

// Takes the value from a stream whose head is confirmed.
fn Writer.pull_value(
  edit self,
  wiring: Wiring,
  stream: StreamRegister,
  value: Register,
  motion: Motion,
) {
  state = @states[stream]
  :junction(inputs, _) = wiring.sources[stream] else {
    @code.load_value(value, state.base, state.index)
    if motion is :step { @step(state) }
    return
  }

  match inputs.kind {
    :intersection => @pull_both_inputs(wiring, state, inputs, value, motion)
    :merge => @pull_lower_input(wiring, state, inputs, value, motion)
  }
}

fn Writer.pull_input(
  edit self,
  wiring: Wiring,
  input: StreamRegister,
  value: Register,
  motion: Motion,
) {
  // allow(may-not-terminate): It only goes down the wiring, which has no loop.
  if motion is :step and repeats(wiring, input) { return @pull_repeating(wiring, input, value) }
  @pull_value(wiring, input, value, motion)
  if motion is :step { @update_head(wiring, input) }
}

// Pulls from a junction that isn't an input, once both of its inputs are confirmed at the same key.
fn Writer.pull_pair(
  edit self,
  wiring: Wiring,
  junction: StreamRegister,
  inputs: Connection,
  value: Register,
) {
  if repeats(wiring, junction) {
    @update_head(wiring, junction)
    @pull_repeating(wiring, junction, value)
  } else {
    @pull_both_inputs(wiring, @states[junction], inputs, value, :step)
  }
}

fn Writer.pull_both_inputs(
  edit self,
  wiring: Wiring,
  junction: StreamState,
  inputs: Connection,
  value: Register,
  motion: Motion,
) {
  @pull_input(wiring, inputs.left, value, motion)
  @pull_input(wiring, inputs.right, junction.operand, motion)
  @code.compute(value, inputs.operation, value, junction.operand)
}

// Branches three ways as the textbook does, so it needs no head for the merge, and only tests for
// the end when the inputs are level. It writes both inputs' code twice, so it mustn't be nested.
fn Writer.pull_merge(
  edit self,
  wiring: Wiring,
  merge: StreamRegister,
  inputs: Connection,
  key: Register,
  value: Register,
  at_end: Label,
) {
  (left, right) = (inputs.left, inputs.right)
  (only_left, only_right, done) = (@code.label(), @code.label(), @code.label())
  @code.branch(@head(left), :less, @head(right), only_left)
  @code.branch(@head(right), :less, @head(left), only_right)
  @pull_key(left, key, at_end)
  @pull_pair(wiring, merge, inputs, value)

  for (only_this, input) in [(only_left, left), (only_right, right)] {
    @code.jump(done)
    @code.place(only_this)
    @code.move(key, @head(input))
    @pull_input(wiring, input, value, :step)
  }

  @code.place(done)
}

// This is for a merge that's an input. One input's code is written twice to save a branch, so that
// has to be the shallower one.
fn Writer.pull_lower_input(
  edit self,
  wiring: Wiring,
  merge: StreamState,
  inputs: Connection,
  value: Register,
  motion: Motion,
) {
  (left, right) = (inputs.left, inputs.right)
  is_left_deep = wiring.sources[left].depth() >= wiring.sources[right].depth()
  (deep, shallow) = if is_left_deep { (left, right) } else { (right, left) }
  (only_shallow, done) = (@code.label(), @code.label())

  @code.branch(@head(shallow), :less, @head(deep), only_shallow)
  @pull_input(wiring, deep, value, motion)
  @code.branch(@head(shallow), :not_equal, merge.head, done)
  @pull_input(wiring, shallow, merge.operand, motion)
  (first, second) = if is_left_deep { (value, merge.operand) } else { (merge.operand, value) }
  @code.compute(value, inputs.operation, first, second)
  @code.jump(done)

  @code.place(only_shallow)
  @pull_input(wiring, shallow, value, motion)
  @code.place(done)
}

// Whether a stream has no intersection in it, so that its head is always confirmed.
fn is_exact(wiring: Wiring, stream: StreamRegister) -> Bool {
  :junction(inputs, _) = wiring.sources[stream] else return true

  // allow(may-not-terminate): It only goes down the wiring, which has no loop.
  inputs.kind is :merge and is_exact(wiring, inputs.left) and is_exact(wiring, inputs.right)
}

// An exact input moves first, since it may show that the other needn't be searched.
fn search_order(wiring: Wiring, inputs: Connection) -> (StreamRegister, StreamRegister) {
  (left, right) = (inputs.left, inputs.right)
  if is_exact(wiring, right) and not is_exact(wiring, left) { (right, left) } else { (left, right) }
}

// Searches a merge's inputs until the lower head is confirmed, or is above the limit. Neither is
// searched beyond the other's head, so if both need searching, they take turns.
fn Writer.find_lower_input(edit self, wiring: Wiring, inputs: Connection, limit: Register) {
  (left, right) = (inputs.left, inputs.right)
  again = @code.here()
  @find_up_to(wiring, left, @head(right), limit)
  @find_up_to(wiring, right, @head(left), limit)
  if is_exact(wiring, left) or is_exact(wiring, right) { return }

  done = @code.label()
  @code.branch(@head(right), :less, @head(left), done)
  @code.branch(@head(left), :at_most, @states[left].limit, done)
  @code.branch(@head(left), :at_most, limit, again)
  @code.place(done)
}

// Searches one of a merge's inputs, as far as the other's head or the merge's own limit.
fn Writer.find_up_to(
  edit self,
  wiring: Wiring,
  input: StreamRegister,
  other_head: Register,
  merge_limit: Register,
) {
  :junction(inputs, _) = wiring.sources[input] else return
  if is_exact(wiring, input) { return }
  (state, searched, done) = (@states[input], @code.label(), @code.label())
  @code.compute(state.limit, :min, other_head, merge_limit)
  @code.branch(state.head, :greater, state.limit, done)
  match inputs.kind {
    :intersection => @leapfrog(wiring, state, inputs, state.limit, searched)
    // allow(may-not-terminate): It only goes down the wiring, which has no loop.
    :merge => @find_lower_input(wiring, inputs, state.limit)
  }

  @code.place(searched)
  @update_head(wiring, input)
  @code.place(done)
}

// Advances each input to the other's head until both are confirmed there, or jumps if one passes
// the limit. An intersection inside an input is only tried at those keys, and isn't searched for a
// next row of its own. Inputs that are level may not jump, even if both have ended.
fn Writer.leapfrog(
  edit self,
  wiring: Wiring,
  state: StreamState,
  inputs: Connection,
  limit: Register,
  passed: Label,
) {
  (first, second) = search_order(wiring, inputs)
  (first_head, second_head) = (@head(first), @head(second))
  (first_is_level, done) = (@code.label(), @code.label())

  // If the first input isn't exact, it's only confirmed where it was last tried.
  confirmed = if is_exact(wiring, first) { first_head } else { state.tried }
  if confirmed != first_head { @code.move(confirmed, second_head) }
  @branch_if_reached(wiring, first, second_head, first_is_level)
  @code.branch(second_head, :greater, limit, passed)

  again = @code.here()
  @advance(wiring, first, second_head)
  @code.place(first_is_level)
  if is_exact(wiring, second) { @code.branch(first_head, :equal, second_head, done) }
  @code.branch(first_head, :greater, limit, passed)
  @advance(wiring, second, first_head)
  @code.branch(second_head, :equal, confirmed, done)
  if confirmed != first_head { @code.move(confirmed, second_head) }
  @code.branch(second_head, :at_most, limit, again)
  @code.jump(passed)
  @code.place(done)
}

// Jumps if an input's head is above the target, or is sure to be confirmed at it.
fn Writer.branch_if_reached(
  edit self,
  wiring: Wiring,
  input: StreamRegister,
  target: Register,
  to: Label,
) {
  @code.branch(@head(input), if is_exact(wiring, input) { :at_least } else { :greater }, target, to)
}

// Moves a stream that hasn't reached the target, until its head is above it or confirmed at it. Its
// lists only drop keys below the target.
fn Writer.advance(edit self, wiring: Wiring, stream: StreamRegister, target: Register) {
  :junction(inputs, _) = wiring.sources[stream] else {
    match @search {
      :linear => @scan(@states[stream], target)
      :galloping => @gallop(@states[stream], target)
    }

    return
  }

  (first, second) = search_order(wiring, inputs)
  (first_is_level, done) = (@code.label(), @code.label())
  @branch_if_reached(wiring, first, target, first_is_level)

  // allow(may-not-terminate): It only goes down the wiring, which has no loop.
  @advance(wiring, first, target)

  // An intersection's second input moves even if its first lacks the target. Otherwise a search
  // could go on for a long time without seeing that the second has nothing left.
  if inputs.kind is :intersection { @code.branch(@head(first), :equal, @ended, done) }
  @code.place(first_is_level)
  @branch_if_reached(wiring, second, target, done)
  @advance(wiring, second, target)
  @code.place(done)
  @update_head(wiring, stream)
}

fn Writer.scan(edit self, list: StreamState, target: Register) {
  again = @code.here()
  @step(list)
  @code.branch(list.head, :less, target, again)
}

// This is Cursor.skip in scalar instructions, with the list's index as the upper bound.
fn Writer.gallop(edit self, list: StreamState, target: Register) {
  (low, stride) = (@code.register(), @code.register())
  @code.move(stride, @one)
  double = @code.here()
  @code.move(low, list.index)
  @code.compute(list.index, :add, low, stride)
  @code.compute(list.index, :min, list.index, list.size)
  @load_head(list)
  @code.compute(stride, :add, stride, stride)
  @code.branch(list.head, :less, target, double)

  (middle, key) = (@code.register(), @code.register())
  (is_below, done) = (@code.label(), @code.label())
  halve = @code.here()
  @code.compute(middle, :midpoint, low, list.index)
  @code.branch(middle, :equal, low, done)
  @code.load_key(key, list.base, middle)
  @code.branch(key, :less, target, is_below)
  @code.move(list.index, middle)
  @code.move(list.head, key)
  @code.jump(halve)

  @code.place(is_below)
  @code.move(low, middle)
  @code.jump(halve)
  @code.place(done)
}
