// The scalar code that works out a row's value, once a search has confirmed its key.

part of scalar_loops

// What becomes of a row once its value has been read.
type Afterward = keep_row | drop_row

// Gets the value of any stream whose head is confirmed and up to date, and leaves it up to date.
fn Writer.get_value(
  edit self,
  wiring: Wiring,
  stream: StreamRegister,
  value: Register,
  afterward: Afterward,
) {
  state = @states[stream]
  :junction(inputs, _) = wiring.sources[stream] else {
    @code.load_value(value, state.base, state.index)
    if afterward is :drop_row { @step(state) }
    return
  }

  // A junction that repeats may need its inputs' rows again, so they can't be dropped as they're
  // read.
  if afterward is :drop_row and repeats(wiring, stream) {
    // allow(may-not-terminate): It only goes down the wiring, which has no loop.
    @get_value(wiring, stream, value, :keep_row)
    return @drop_row(wiring, stream)
  }

  match inputs.mode {
    :intersection => @combine_both_inputs(wiring, state, inputs, value, afterward)
    :merge => @combine_lowest_inputs(wiring, state, inputs, value, afterward)
  }

  if afterward is :drop_row { @update_head(wiring, stream) }
}

// Combines the values of two inputs that are confirmed at the same key.
fn Writer.combine_both_inputs(
  edit self,
  wiring: Wiring,
  junction: StreamState,
  inputs: Connection,
  value: Register,
  afterward: Afterward,
) {
  @get_value(wiring, inputs.left, value, afterward)
  @get_value(wiring, inputs.right, junction.operand, afterward)
  @code.compute(value, inputs.operation, value, junction.operand)
}

// Gets the value of a merge's lower input, or combines both if they're level. One input's code is
// written twice to save a branch, so that has to be the shallower one.
fn Writer.combine_lowest_inputs(
  edit self,
  wiring: Wiring,
  merge: StreamState,
  inputs: Connection,
  value: Register,
  afterward: Afterward,
) {
  (left, right) = (inputs.left, inputs.right)
  is_left_deep = wiring.sources[left].depth() >= wiring.sources[right].depth()
  (deep, shallow) = if is_left_deep { (left, right) } else { (right, left) }
  (only_shallow, done) = (@code.label(), @code.label())

  @code.branch(@head(shallow), :less, @head(deep), only_shallow)
  @get_value(wiring, deep, value, afterward)
  @code.branch(@head(shallow), :not_equal, merge.head, done)
  @get_value(wiring, shallow, merge.operand, afterward)
  (first, second) = if is_left_deep { (value, merge.operand) } else { (merge.operand, value) }
  @code.compute(value, inputs.operation, first, second)
  @code.jump(done)

  @code.place(only_shallow)
  @get_value(wiring, shallow, value, afterward)
  @code.place(done)
}
