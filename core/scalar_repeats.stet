// The scalar code for streams that repeat keys.
//
// Dropping a row never searches, and leaves the head at the same key exactly when that key has rows
// left. To go back over a key's rows, the code only keeps indexes, and loads each row again.

part of scalar_loops

// Moves a stream whose head is confirmed and up to date past its next row, and updates that head.
fn Writer.drop_row(edit self, wiring: Wiring, stream: StreamRegister) {
  state = @states[stream]
  :junction(inputs, _) = wiring.sources[stream] else return @step(state)
  (outer, inner) = loop_order(wiring, inputs)
  (key, is_merge, goes_back) = (state.head, inputs.mode is :merge, repeats(wiring, outer))
  (drop_outer, moved, done) = (@code.label(), @code.label(), @code.label())

  if is_merge { @code.branch(@head(inner), :not_equal, key, drop_outer) }
  if goes_back { @begin_key(wiring, stream, inner) }

  // allow(may-not-terminate): It only goes down the wiring, which has no loop.
  @drop_row(wiring, inner)
  if repeats(wiring, inner) { @code.branch(@head(inner), :equal, key, done) }
  if is_merge { @code.branch(@head(outer), :not_equal, key, moved) }

  @code.place(drop_outer)
  @drop_row(wiring, outer)
  if goes_back {
    // A merge hasn't begun a key that its inner input lacks.
    if is_merge { @code.branch(state.begun, :not_equal, key, moved) }
    @code.branch(@head(outer), :not_equal, key, moved)
    @go_back(wiring, stream, inner)
  }

  @code.place(moved)
  @update_head(wiring, stream)
  @code.place(done)
}

// On a junction's first pair with a key, this notes where its inner input's lists are. A junction
// above may bring it back to that key, so the notes have to last until it begins another.
fn Writer.begin_key(edit self, wiring: Wiring, junction: StreamRegister, inner: StreamRegister) {
  (state, done) = (@states[junction], @code.label())
  @code.branch(state.begun, :equal, state.head, done)
  @code.move(state.begun, state.head)
  for list in lists_in(wiring, inner) {
    restart = @restart(junction, list)
    @code.move(restart, @states[list].index)
  }

  @code.place(done)
}

// Returns a stream to where it was when this junction above it began its key.
fn Writer.go_back(edit self, wiring: Wiring, junction: StreamRegister, stream: StreamRegister) {
  :junction(inputs, _) = wiring.sources[stream] else {
    restart = @restart(junction, stream)
    @code.move(@states[stream].index, restart)
    return @load_head(@states[stream])
  }

  // allow(may-not-terminate): It only goes down the wiring, which has no loop.
  for input in [inputs.left, inputs.right] { @go_back(wiring, junction, input) }
  @update_head(wiring, stream)
}

fn Writer.restart(edit self, junction: StreamRegister, list: StreamRegister) -> Register {
  if not @restarts.has((junction, list)) { @restarts[(junction, list)] = @code.register() }
  @restarts[(junction, list)]
}
