// The scalar code for an intersection of two lists, of which one or both repeat, while it isn't an
// input. That's the join that a programmer would write as two tight loops, so this does too.
//
// It takes a row from the outer list and holds its value, and each pull pairs that with the inner
// list's next row. So between pulls, the outer list is one row further on than other code expects,
// and it has its own code for each of the three things that can be done with a root.

part of scalar_loops

fn Writer.pull_list_join(edit self, join: ListJoin, key: Register, value: Register, at_end: Label) {
  (state, outer, inner) = (@states[join.junction], @states[join.outer], @states[join.inner])
  (next_key, hold, pair) = (@code.label(), @code.label(), @code.label())
  restart = @restart(join.junction, join.inner)
  @code.branch(inner.head, :equal, state.begun, pair)
  if join.goes_back {
    @code.branch(outer.head, :not_equal, state.begun, next_key)
    @code.move(inner.index, restart)
    @code.jump(hold)
  }

  @code.place(next_key)
  @find_shared_key(outer, inner, at_end)
  @code.move(state.begun, inner.head)
  if join.goes_back { @code.move(restart, inner.index) }

  @code.place(hold)
  @code.load_value(state.operand, outer.base, outer.index)
  @step(outer)

  @code.place(pair)
  @code.move(key, state.begun)
  @code.load_value(value, inner.base, inner.index)
  @step(inner)
  (left, right) = if join.is_outer_left { (state.operand, value) } else { (value, state.operand) }
  @code.compute(value, join.operation, left, right)
}

// Moves the lower list until the two are level, or jumps if one has ended. Its branches go the way
// that the textbook loop's do, so that they're mispredicted no more often.
fn Writer.find_shared_key(edit self, outer: StreamState, inner: StreamState, at_end: Label) {
  compare = @code.label()
  @code.branch(inner.head, :not_equal, @ended, compare)
  @code.jump(at_end)

  outer_is_lower = @code.here()
  @move_toward(outer, inner.head)
  @code.jump(compare)

  inner_is_lower = @code.here()
  @code.branch(outer.head, :equal, @ended, at_end)
  @move_toward(inner, outer.head)
  @code.branch(inner.head, :equal, @ended, at_end)

  @code.place(compare)
  @code.branch(inner.head, :less, outer.head, inner_is_lower)
  @code.branch(outer.head, :less, inner.head, outer_is_lower)
}

// If the key that's begun is high enough, nothing moves. Otherwise the join lets go of that key.
fn Writer.skip_list_join(edit self, wiring: Wiring, join: ListJoin, target: Register) {
  (begun, done) = (@states[join.junction].begun, @code.label())
  @code.branch(begun, :at_least, target, done)
  @code.move(begun, @no_key)
  @skip_by_head(wiring, join.junction, target)
  @code.place(done)
}

// Makes the join an input like any other, with both lists at the next pair and its head up to date.
fn Writer.connect_list_join(edit self, wiring: Wiring, join: ListJoin) {
  (begun, outer, inner) = (@states[join.junction].begun, @states[join.outer], @states[join.inner])
  (is_used_up, done) = (@code.label(), @code.label())
  @code.branch(inner.head, :not_equal, begun, is_used_up)
  @code.compute(outer.index, :subtract, outer.index, @one)
  @code.move(outer.head, begun)

  @code.place(is_used_up)
  if join.goes_back {
    @code.branch(inner.head, :equal, begun, done)
    @code.branch(outer.head, :not_equal, begun, done)
    restart = @restart(join.junction, join.inner)
    @code.move(inner.index, restart)
    @code.move(inner.head, begun)
  }

  @code.place(done)
  @update_head(wiring, join.junction)
}
