// The scalar code that searches a stream until its head is confirmed, and no further than it has
// to.

part of scalar_loops

// Searches a merge's inputs until the lower head is confirmed, or is above the limit. Neither is
// searched beyond the other's head, so if both need searching, they take turns.
fn Writer.find_lower_input(edit self, wiring: Wiring, inputs: Connection, limit: Register) {
  (left, right) = (inputs.left, inputs.right)
  again = @code.here()
  @find_up_to(wiring, left, @head(right), limit)
  @find_up_to(wiring, right, @head(left), limit)
  if is_exact(wiring, left) or is_exact(wiring, right) { return }

  done = @code.label()
  @code.branch(@head(right), :less, @head(left), done)
  @code.branch(@head(left), :at_most, @states[left].limit, done)
  @code.branch(@head(left), :at_most, limit, again)
  @code.place(done)
}

// Searches one of a merge's inputs, as far as the other's head or the merge's own limit.
fn Writer.find_up_to(
  edit self,
  wiring: Wiring,
  input: StreamRegister,
  other_head: Register,
  merge_limit: Register,
) {
  :junction(inputs, _) = wiring.sources[input] else return
  if is_exact(wiring, input) { return }
  (state, searched, done) = (@states[input], @code.label(), @code.label())
  @code.compute(state.limit, :min, other_head, merge_limit)
  @code.branch(state.head, :greater, state.limit, done)
  match inputs.mode {
    :intersection => @leapfrog(wiring, state, inputs, state.limit, searched)
    // allow(may-not-terminate): It only goes down the wiring, which has no loop.
    :merge => @find_lower_input(wiring, inputs, state.limit)
  }

  @code.place(searched)
  @update_head(wiring, input)
  @code.place(done)
}

// Advances each input to the other's head until both are confirmed there, or jumps if one passes
// the limit. An intersection inside an input is only tried at those keys, and isn't searched for a
// next row of its own. Inputs that are level may not jump, even if both have ended.
fn Writer.leapfrog(
  edit self,
  wiring: Wiring,
  state: StreamState,
  inputs: Connection,
  limit: Register,
  passed: Label,
) {
  (first, second) = search_order(wiring, inputs)
  (first_head, second_head) = (@head(first), @head(second))
  (first_is_level, done) = (@code.label(), @code.label())

  // If the first input isn't exact, it's only confirmed where it was last tried.
  is_first_exact = is_exact(wiring, first)
  first_confirmed_at = if is_first_exact { first_head } else { state.tried }
  if not is_first_exact { @code.move(state.tried, second_head) }
  @branch_if_reached(wiring, first, second_head, first_is_level)
  @code.branch(second_head, :greater, limit, passed)

  again = @code.here()
  @advance(wiring, first, second_head)
  @code.place(first_is_level)
  if is_exact(wiring, second) { @code.branch(first_head, :equal, second_head, done) }
  @code.branch(first_head, :greater, limit, passed)
  @advance(wiring, second, first_head)
  @code.branch(second_head, :equal, first_confirmed_at, done)
  if not is_first_exact { @code.move(state.tried, second_head) }
  @code.branch(second_head, :at_most, limit, again)
  @code.jump(passed)
  @code.place(done)
}

// Jumps if an input's head is above the target, or is sure to be confirmed at it.
fn Writer.branch_if_reached(
  edit self,
  wiring: Wiring,
  input: StreamRegister,
  target: Register,
  to: Label,
) {
  @code.branch(@head(input), if is_exact(wiring, input) { :at_least } else { :greater }, target, to)
}

// Moves a stream that hasn't reached the target, until its head is above it or confirmed at it. Its
// lists only drop keys below the target.
fn Writer.advance(edit self, wiring: Wiring, stream: StreamRegister, target: Register) {
  :junction(inputs, _) = wiring.sources[stream] else {
    match @search {
      :linear => @scan(@states[stream], target)
      :galloping => @gallop(@states[stream], target)
    }

    return
  }

  (first, second) = search_order(wiring, inputs)
  (first_is_level, done) = (@code.label(), @code.label())
  @branch_if_reached(wiring, first, target, first_is_level)

  // allow(may-not-terminate): It only goes down the wiring, which has no loop.
  @advance(wiring, first, target)

  // An intersection's second input moves even if its first lacks the target. Otherwise a search
  // could go on for a long time without seeing that the second has nothing left.
  if inputs.mode is :intersection { @code.branch(@head(first), :equal, @ended, done) }
  @code.place(first_is_level)
  @branch_if_reached(wiring, second, target, done)
  @advance(wiring, second, target)
  @code.place(done)
  @update_head(wiring, stream)
}
