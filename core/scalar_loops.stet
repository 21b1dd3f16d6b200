// Writes the compare-and-branch code that stands in for each stream instruction.
//
// It's all inlined, with each stream's head in a register, as a query compiler would write it. No
// input's code is repeated at every level of a deep stream, since that would grow exponentially.
//
// Unlike a stream, it only searches for a row when a pull needs one. So a head is just a bound,
// with no key left below it. It's *confirmed* once it's known to be a row, and the lists that make
// that row all stand at it. A *root* is a stream that isn't an input, so the program can pull it.
// A junction that's a root doesn't keep its head up to date.
//
// This file has each instruction's outline, and its parts do the rest:
// - scalar_lists moves along one list.
// - scalar_search confirms a stream's head.
// - scalar_values works out a confirmed row's value.
// - scalar_repeats moves past a row of a stream that repeats.
// - scalar_list_join has the tighter loops for an intersection of two lists that repeats.

part scalar_list_join, scalar_lists, scalar_repeats, scalar_search, scalar_values

import ./cursor { ended }
import ./memory { OpenedAs }
import ./operation { Operation }
import ./program { Base, Builder, Label, Part, Register }
import ./shape { ListJoin, form_of, is_exact, lists_in, loop_order, repeats, search_order }
import ./wiring { Connection, StreamRegister, Wiring, stream_count }

// How scalar code looks for a key: one entry at a time, or with the probes that a stream makes.
pub type Search = linear | galloping

// The registers that stand in for one stream register.
type StreamState {
  head: Register,
  // A list uses these three. For a part of a list, `size` is the index at which the part ends.
  base: Base,
  index: Register,
  size: Register,
  // A junction keeps one input's value here.
  operand: Register,
  // An intersection keeps the key at which it last tried its first input here.
  tried: Register,
  // An input of a merge keeps the highest key that's worth searching for here.
  limit: Register,
  // A junction that repeats keeps the key whose rows it has begun here, or else `no_key`.
  begun: Register,
}

pub type Writer {
  pub code: Builder,
  search: Search,
  states: List<StreamState>,
  list_ends: List<ListEnd> = [],
  zero: Register,
  one: Register,
  ended: Register,
  // The limit of a search that may go on until a list ends.
  no_limit: Register,
  // This is below every key.
  no_key: Register,
  // By a junction and a list in its right input, the index at which the list starts again.
  restarts: Map<(StreamRegister, StreamRegister), Register> = Map(),
}

pub fn Writer.new(take code: Builder, search: Search) -> Writer {
  states = List.filled_by(stream_count, _ => StreamState {
    head: code.register(),
    base: code.base(),
    index: code.register(),
    size: code.register(),
    operand: code.register(),
    tried: code.register(),
    limit: code.register(),
    begun: code.register(),
  })

  (zero, one, end) = (code.register(0), code.register(1), code.register(ended))
  (no_limit, no_key) = (code.register(ended - 1), code.register(-1))
  Writer { code, search, states, zero, one, ended: end, no_limit, no_key }
}

pub fn Writer.open(
  edit self,
  stream: StreamRegister,
  list: Register,
  opened_as: OpenedAs,
  part: Part?,
) {
  state = @states[stream]
  @code.append(:attach(state.base, list, state.size, opened_as))
  if part is some(wanted) { @narrow(state, wanted) } else { @code.move(state.index, @zero) }
  @load_head(state)
}

pub fn Writer.connect(edit self, wiring: Wiring, stream: StreamRegister, inputs: Connection) {
  for input in [inputs.left, inputs.right] {
    match form_of(wiring, input) {
      :list => {}
      :list_join(join) => @connect_list_join(wiring, join)
      :intersection(_) | :merge(_) => @update_head(wiring, input)
    }
  }

  if repeats(wiring, stream) { @code.move(@states[stream].begun, @no_key) }
}

pub fn Writer.pull(
  edit self,
  wiring: Wiring,
  key: Register,
  value: Register,
  stream: StreamRegister,
  at_end: Label,
) {
  match form_of(wiring, stream) {
    :list => {
      @get_key(stream, key, at_end)
      @get_value(wiring, stream, value, :drop_row)
    }
    :list_join(join) => @pull_list_join(join, key, value, at_end)
    :intersection(inputs) => {
      @leapfrog(wiring, @states[stream], inputs, @no_limit, at_end)
      @get_key(inputs.left, key, at_end)
      @take_root_pair(wiring, stream, inputs, value)
    }
    :merge(inputs) => {
      @find_lower_input(wiring, inputs, @no_limit)
      @pull_merge(wiring, stream, inputs, key, value, at_end)
    }
  }
}

pub fn Writer.skip(edit self, wiring: Wiring, stream: StreamRegister, target: Register) {
  match form_of(wiring, stream) {
    :list_join(join) => @skip_list_join(wiring, join, target)
    :list | :intersection(_) | :merge(_) => @skip_by_head(wiring, stream, target)
  }
}

// Skips a root, unless its head shows that it's already there.
fn Writer.skip_by_head(edit self, wiring: Wiring, root: StreamRegister, target: Register) {
  done = @code.label()
  @update_head(wiring, root)
  @code.branch(@head(root), :at_least, target, done)
  @advance(wiring, root, target)
  @code.place(done)
}

fn Writer.head(self, stream: StreamRegister) -> Register { @states[stream].head }

// Works out a junction's head from its inputs' heads, and moves nothing.
fn Writer.update_head(edit self, wiring: Wiring, stream: StreamRegister) {
  :junction(inputs, _) = wiring.sources[stream] else return
  operation: Operation = if inputs.mode is :merge { :min } else { :max }
  @code.compute(@head(stream), operation, @head(inputs.left), @head(inputs.right))
}

// Copies a stream's confirmed head, or jumps if it has ended.
fn Writer.get_key(edit self, stream: StreamRegister, key: Register, at_end: Label) {
  @code.branch(@head(stream), :equal, @ended, at_end)
  @code.move(key, @head(stream))
}

// Gets the value of a root whose inputs are confirmed at the same key, and drops that row. Unlike
// `get_value`, it only works out the root's head if that's needed to go through a key's rows.
fn Writer.take_root_pair(
  edit self,
  wiring: Wiring,
  junction: StreamRegister,
  inputs: Connection,
  value: Register,
) {
  if repeats(wiring, junction) {
    @update_head(wiring, junction)
    @get_value(wiring, junction, value, :drop_row)
  } else {
    @combine_both_inputs(wiring, @states[junction], inputs, value, :drop_row)
  }
}

// Branches three ways as the textbook does, so it needs no head for the merge, and only tests for
// the end when the inputs are level. It writes both inputs' code twice, so it mustn't be nested.
fn Writer.pull_merge(
  edit self,
  wiring: Wiring,
  merge: StreamRegister,
  inputs: Connection,
  key: Register,
  value: Register,
  at_end: Label,
) {
  (left, right) = (inputs.left, inputs.right)
  (only_left, only_right, done) = (@code.label(), @code.label(), @code.label())
  @code.branch(@head(left), :less, @head(right), only_left)
  @code.branch(@head(right), :less, @head(left), only_right)
  @get_key(left, key, at_end)
  @take_root_pair(wiring, merge, inputs, value)

  for (only_this, input) in [(only_left, left), (only_right, right)] {
    @code.jump(done)
    @code.place(only_this)
    @code.move(key, @head(input))
    @get_value(wiring, input, value, :drop_row)
  }

  @code.place(done)
}
