// The scalar code that moves along one list.

part of scalar_loops

// Running off a list is rare, so it's handled out of line, where it costs the loop no jump.
type ListEnd { entry: Label, head: Register, resume: Label }

// This is Span.bounds in scalar instructions, none of which can overflow. A part that starts past
// the list's end is left there, since nothing is loaded from a list whose index is its size.
fn Writer.narrow(edit self, list: StreamState, part: Part) {
  count = @code.register()
  @code.compute(count, :max, part.count, @zero)
  @code.compute(list.size, :subtract, list.size, count)
  @code.compute(list.size, :min, list.size, part.position)
  @code.compute(list.size, :add, list.size, count)
  @code.compute(list.index, :max, part.position, @zero)
  @code.compute(list.size, :max, list.size, list.index)
}

fn Writer.load_head(edit self, list: StreamState) {
  entry = @code.label()
  @code.branch(list.index, :equal, list.size, entry)
  @code.load_key(list.head, list.base, list.index)
  @list_ends.push(ListEnd { entry, head: list.head, resume: @code.here() })
}

// Writes the out-of-line code. The instruction before it mustn't fall through.
pub fn Writer.write_list_ends(edit self) {
  while @list_ends.pop() is some(end) {
    @code.place(end.entry)
    @code.move(end.head, @ended)
    @code.jump(end.resume)
  }
}

fn Writer.step(edit self, list: StreamState) {
  @code.compute(list.index, :add, list.index, @one)
  @load_head(list)
}

// Moves a list that's below the target, by one entry or by a whole search.
fn Writer.move_toward(edit self, list: StreamState, target: Register) {
  match @search {
    :linear => @step(list)
    :galloping => @gallop(list, target)
  }
}

fn Writer.scan(edit self, list: StreamState, target: Register) {
  again = @code.here()
  @step(list)
  @code.branch(list.head, :less, target, again)
}

// This is Cursor.skip in scalar instructions, with the list's index as the upper bound.
fn Writer.gallop(edit self, list: StreamState, target: Register) {
  (low, stride) = (@code.register(), @code.register())
  @code.move(stride, @one)
  double = @code.here()
  @code.move(low, list.index)
  @code.compute(list.index, :add, low, stride)
  @code.compute(list.index, :min, list.index, list.size)
  @load_head(list)
  @code.compute(stride, :add, stride, stride)
  @code.branch(list.head, :less, target, double)

  (middle, key) = (@code.register(), @code.register())
  (is_below, done) = (@code.label(), @code.label())
  halve = @code.here()
  @code.compute(middle, :midpoint, low, list.index)
  @code.branch(middle, :equal, low, done)
  @code.load_key(key, list.base, middle)
  @code.branch(key, :less, target, is_below)
  @code.move(list.index, middle)
  @code.move(list.head, key)
  @code.jump(halve)

  @code.place(is_below)
  @code.move(low, middle)
  @code.jump(halve)
  @code.place(done)
}
