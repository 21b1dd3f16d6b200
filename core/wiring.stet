// What each stream register names, and the rules for changing that. None of it depends on the
// data, so the scalar translator can follow the same rules before a program runs.

part proofs/wiring

import ./memory { OpenedAs }
import ./operation { Operation }
import ./stream as streams { JunctionMode }
import ./trap { Trap }

pub const stream_count = 32

pub type StreamRegister = u8 where it < stream_count

pub data Connection {
  mode: JunctionMode,
  left: StreamRegister,
  right: StreamRegister,
  operation: Operation,
}

// A junction's number is its depth, which counts the junctions on the longest path down to a list.
pub type Source = closed | list(OpenedAs) | junction(Connection, u8)

pub type Wiring { pub readonly sources: [Source; stream_count] }
  // Depths fall along every path, so no path can come back to where it began.
  claim every reader: StreamRegister {
    every input: StreamRegister {
      if @sources[reader].reads(input) { @sources[input].depth() < @sources[reader].depth() }
    }
  }

  // The junctions form trees: each reads two different open streams, which nothing else reads.
  claim every reader: StreamRegister {
    if @sources[reader] is :junction(inputs, _) {
      inputs.left != inputs.right
        and @sources[inputs.left] is not :closed
        and @sources[inputs.right] is not :closed
    }
  }

  claim every input: StreamRegister {
    every first: StreamRegister {
      every second: StreamRegister {
        if @sources[first].reads(input) and @sources[second].reads(input) { first == second }
      }
    }
  }

  // Depths leave no gaps, so 32 registers keep them small.
  claim every reader: StreamRegister {
    if @sources[reader] is :junction(inputs, depth) {
      depth == 1 + max(@sources[inputs.left].depth(), @sources[inputs.right].depth())
    }
  }

pub fn Source.reads(self, input: StreamRegister) -> Bool {
  self is :junction(connection, _) and (connection.left == input or connection.right == input)
}

pub fn Source.depth(self) -> u8 {
  if self is :junction(_, depth) { depth } else { 0 }
}

// Whether some junction reads this stream.
pub spec fn Wiring.is_input(self, stream: StreamRegister) -> Bool {
  any reader: StreamRegister { @sources[reader].reads(stream) }
}

pub spec fn Wiring.is_readable(self, stream: StreamRegister) -> Bool {
  @sources[stream] is not :closed and not @is_input(stream)
}

// The trap for reading a stream that isn't readable.
pub spec fn Wiring.trap_for_reading(self, stream: StreamRegister) -> Trap {
  if @sources[stream] is :closed { :not_open(stream) } else { :in_use(stream) }
}

// A valid connection has three different registers, two open inputs, and nothing that's in use.
pub spec fn Wiring.can_connect(self, stream: StreamRegister, inputs: Connection) -> Bool {
  stream != inputs.left
    and stream != inputs.right
    and inputs.left != inputs.right
    and @is_readable(inputs.left)
    and @is_readable(inputs.right)
    and not @is_input(stream)
}

// The trap for a connection that isn't valid.
pub spec fn Wiring.trap_for_connecting(self, stream: StreamRegister, inputs: Connection) -> Trap {
  if @would_loop(stream, inputs) { return :feeds_itself(stream) }
  if not @is_readable(inputs.left) { return @trap_for_reading(inputs.left) }
  if not @is_readable(inputs.right) { return @trap_for_reading(inputs.right) }
  :in_use(if inputs.left == inputs.right { inputs.left } else { stream })
}

// Whether all that fed this stream before is now closed, and every other register is as it was. It
// says nothing of the stream itself.
pub spec fn Wiring.closed_only_inputs_of(self, stream: StreamRegister, before: Wiring) -> Bool {
  every other: StreamRegister {
    if other != stream {
      @sources[other]
        == if before.flows_to(other, stream) { :closed } else { before.sources[other] }
    }
  }
}

pub fn Wiring.new() -> Wiring { Wiring { sources: [:closed; stream_count] } }

// Fails unless the program may pull from this stream, skip it or make it an input.
pub fn Wiring.check_readable(self, stream: StreamRegister) fails Trap {
  claim succeeds == @is_readable(stream)
  claim if fails cause { cause == @trap_for_reading(stream) }

  if @sources[stream] is :closed { fail :not_open(stream) }
  @check_unused(stream)
}

pub fn Wiring.open(edit self, stream: StreamRegister, opened_as: OpenedAs) fails Trap {
  claim if succeeds {
    every each: StreamRegister {
      @is_readable(each) == (each == stream or (old self).is_readable(each))
    }
  }

  @check_unused(stream)
  @close_with_inputs(stream)
  @sources[stream] = :list(opened_as)
}

pub fn Wiring.connect(edit self, stream: StreamRegister, connection: Connection) fails Trap {
  claim succeeds == (old self).can_connect(stream, connection)
  claim if fails cause { cause == (old self).trap_for_connecting(stream, connection) }
  claim if succeeds {
    every each: StreamRegister {
      @is_readable(each)
        == (each == stream
          or ((old self).is_readable(each)
            and each != connection.left
            and each != connection.right))
    }
  }

  (left, right) = (connection.left, connection.right)
  if @draws_on(left, stream) or @draws_on(right, stream) { fail :feeds_itself(stream) }
  @check_readable(left)
  @check_readable(right)
  if left == right { fail :in_use(right) }
  @check_unused(stream)

  @close_with_inputs(stream)

  // Neither input is deeper than there are registers, so the new depth fits.
  proof depth_is_small(self, left)
  proof depth_is_small(self, right)
  depth = max(@sources[left].depth(), @sources[right].depth()) + 1
  @sources[stream] = :junction(connection, depth)
}

pub fn Wiring.close(edit self, stream: StreamRegister) fails Trap {
  @check_unused(stream)
  @close_with_inputs(stream)
}

pub spec fn Wiring.would_loop(self, stream: StreamRegister, connection: Connection) -> Bool {
  @flows_to(stream, connection.left) or @flows_to(stream, connection.right)
}

// Whether `origin` is `stream`, or feeds it through any number of junctions.
pub spec fn Wiring.flows_to(self, origin: StreamRegister, stream: StreamRegister) -> Bool {
  decreases @sources[stream].depth()

  claim if result and origin != stream { @is_input(origin) }

  origin == stream
    or (@sources[stream] is :junction(inputs, _)
      and (@flows_to(origin, inputs.left) or @flows_to(origin, inputs.right)))
}

fn Wiring.draws_on(self, stream: StreamRegister, origin: StreamRegister) -> Bool {
  decreases @sources[stream].depth()

  claim result == @flows_to(origin, stream)
  claim terminates

  if stream == origin { return true }
  :junction(connection, _) = @sources[stream] else return false

  // allow(deep-input): A path visits each of the 32 registers at most once.
  @draws_on(connection.left, origin) or @draws_on(connection.right, origin)
}

fn Wiring.check_unused(self, stream: StreamRegister) fails Trap {
  claim fails == @is_input(stream)
  claim if fails cause { cause == :in_use(stream) }

  if @sources.any(source => source.reads(stream)) { fail :in_use(stream) }
}

// The inputs close too, since an intersection has already dropped keys that they never yielded.
fn Wiring.close_with_inputs(edit self, stream: StreamRegister) {
  decreases @sources[stream].depth()

  proved require not @is_input(stream)

  claim terminates
  claim @sources[stream] is :closed and @closed_only_inputs_of(stream, old self)
  claim every each: StreamRegister {
    @is_readable(each) == (each != stream and (old self).is_readable(each))
  }

  source = replace(edit @sources[stream], :closed)
  if source is :junction(connection, _) {
    spec whole = self
    proof same_feeders(old self, whole, connection.left)
    proof same_feeders(old self, whole, connection.right)
    proof trees_are_apart(whole, connection.left, connection.right)

    // allow(deep-input): A path visits each of the 32 registers at most once.
    @close_with_inputs(connection.left)
    proof same_feeders(whole, self, connection.right)
    @close_with_inputs(connection.right)
  }
}
