// The scalar code that works out a row's value, once a search has confirmed its key.

part of scalar_loops

// Whether taking a row's value also steps the lists that it came from.
type Motion = step | stay

// Takes the value from a stream whose head is confirmed.
fn Writer.pull_value(
  edit self,
  wiring: Wiring,
  stream: StreamRegister,
  value: Register,
  motion: Motion,
) {
  state = @states[stream]
  :junction(inputs, _) = wiring.sources[stream] else {
    @code.load_value(value, state.base, state.index)
    if motion is :step { @step(state) }
    return
  }

  match inputs.kind {
    :intersection => @pull_both_inputs(wiring, state, inputs, value, motion)
    :merge => @pull_lower_input(wiring, state, inputs, value, motion)
  }
}

fn Writer.pull_input(
  edit self,
  wiring: Wiring,
  input: StreamRegister,
  value: Register,
  motion: Motion,
) {
  // allow(may-not-terminate): It only goes down the wiring, which has no loop.
  if motion is :step and repeats(wiring, input) { return @pull_repeating(wiring, input, value) }
  @pull_value(wiring, input, value, motion)
  if motion is :step { @update_head(wiring, input) }
}

fn Writer.pull_both_inputs(
  edit self,
  wiring: Wiring,
  junction: StreamState,
  inputs: Connection,
  value: Register,
  motion: Motion,
) {
  @pull_input(wiring, inputs.left, value, motion)
  @pull_input(wiring, inputs.right, junction.operand, motion)
  @code.compute(value, inputs.operation, value, junction.operand)
}

// This is for a merge that's an input. One input's code is written twice to save a branch, so that
// has to be the shallower one.
fn Writer.pull_lower_input(
  edit self,
  wiring: Wiring,
  merge: StreamState,
  inputs: Connection,
  value: Register,
  motion: Motion,
) {
  (left, right) = (inputs.left, inputs.right)
  is_left_deep = wiring.sources[left].depth() >= wiring.sources[right].depth()
  (deep, shallow) = if is_left_deep { (left, right) } else { (right, left) }
  (only_shallow, done) = (@code.label(), @code.label())

  @code.branch(@head(shallow), :less, @head(deep), only_shallow)
  @pull_input(wiring, deep, value, motion)
  @code.branch(@head(shallow), :not_equal, merge.head, done)
  @pull_input(wiring, shallow, merge.operand, motion)
  (first, second) = if is_left_deep { (value, merge.operand) } else { (merge.operand, value) }
  @code.compute(value, inputs.operation, first, second)
  @code.jump(done)

  @code.place(only_shallow)
  @pull_input(wiring, shallow, value, motion)
  @code.place(done)
}
