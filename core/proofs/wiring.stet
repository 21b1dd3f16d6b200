// Lemmas about which registers feed which.

part of wiring

// What feeds a stream depends only on the registers that feed it.
proof fn same_feeders(before: Wiring, after: Wiring, stream: StreamRegister) {
  decreases before.sources[stream].depth()

  require every each: StreamRegister {
    if before.flows_to(each, stream) { after.sources[each] == before.sources[each] }
  }

  claim every each: StreamRegister {
    after.flows_to(each, stream) == before.flows_to(each, stream)
  }

  if before.sources[stream] is :junction(inputs, _) {
    same_feeders(before, after, inputs.left)
    same_feeders(before, after, inputs.right)
  }
}

// No register feeds two streams that aren't inputs.
proof fn trees_are_apart(wired: Wiring, first: StreamRegister, second: StreamRegister) {
  require first != second, not wired.is_input(first), not wired.is_input(second)

  claim every each: StreamRegister {
    not (wired.flows_to(each, first) and wired.flows_to(each, second))
  }

  all_or_nothing(wired, first, second)
}

// If any part of a stream feeds a root, then all of it does.
proof fn all_or_nothing(wired: Wiring, stream: StreamRegister, root: StreamRegister) {
  decreases wired.sources[stream].depth()

  require not wired.is_input(root)

  claim every each: StreamRegister {
    if wired.flows_to(each, stream) and wired.flows_to(each, root) { wired.flows_to(stream, root) }
  }

  if wired.sources[stream] is :junction(inputs, _) {
    all_or_nothing(wired, inputs.left, root)
    all_or_nothing(wired, inputs.right, root)
    flows_through_reader(wired, root)
  }
}

// An input only reaches another stream by way of the junction that reads it.
proof fn flows_through_reader(wired: Wiring, stream: StreamRegister) {
  decreases wired.sources[stream].depth()

  claim every input: StreamRegister {
    every reader: StreamRegister {
      if input != stream and wired.sources[reader].reads(input) {
        wired.flows_to(input, stream) == wired.flows_to(reader, stream)
      }
    }
  }

  if wired.sources[stream] is :junction(inputs, _) {
    flows_through_reader(wired, inputs.left)
    flows_through_reader(wired, inputs.right)
  }
}

// A stream's depth is at most the count of registers that are shallower.
proof fn depth_is_small(wired: Wiring, stream: StreamRegister) {
  decreases wired.sources[stream].depth()

  spec depth = wired.sources[stream].depth()

  claim depth <= wired.sources[..].count(source => source.depth() < depth)

  if wired.sources[stream] is :junction(inputs, _) {
    deeper = if wired.sources[inputs.left].depth() == depth - 1 {
      inputs.left
    } else {
      inputs.right
    }

    depth_is_small(wired, deeper)
  }
}
