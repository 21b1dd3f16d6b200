// What the wiring says about a stream, which decides the scalar code that it gets.

import ./operation { Operation }
import ./wiring { Connection, StreamRegister, Wiring }

// The forms of code that a stream can get while it isn't an input.
pub type Form = list | list_join(ListJoin) | intersection(Connection) | merge(Connection)

// An intersection of two lists, of which one or both repeat.
pub data ListJoin {
  junction: StreamRegister,
  outer: StreamRegister,
  inner: StreamRegister,
  operation: Operation,
  is_outer_left: Bool,
  // Whether both lists repeat, so that the inner one's rows are needed again.
  goes_back: Bool,
}

pub fn form_of(wiring: Wiring, stream: StreamRegister) -> Form {
  :junction(inputs, _) = wiring.sources[stream] else return :list
  if inputs.mode is :merge { return :merge(inputs) }
  reads_lists = wiring.sources[inputs.left] is :list(_) and wiring.sources[inputs.right] is :list(_)
  if not reads_lists or not repeats(wiring, stream) { return :intersection(inputs) }

  (outer, inner) = loop_order(wiring, inputs)
  :list_join(ListJoin {
    junction: stream,
    outer,
    inner,
    operation: inputs.operation,
    is_outer_left: outer == inputs.left,
    goes_back: repeats(wiring, outer),
  })
}

pub fn lists_in(wiring: Wiring, stream: StreamRegister) -> List<StreamRegister> {
  :junction(inputs, _) = wiring.sources[stream] else return [stream]

  // allow(may-not-terminate): It only goes down the wiring, which has no loop.
  lists_in(wiring, inputs.left) + lists_in(wiring, inputs.right)
}

// Whether any list in a stream was opened as repeating.
pub fn repeats(wiring: Wiring, stream: StreamRegister) -> Bool {
  lists_in(wiring, stream).any(list => wiring.sources[list] is :list(:repeating))
}

// Whether a stream has no intersection in it, so that its head is always confirmed.
pub fn is_exact(wiring: Wiring, stream: StreamRegister) -> Bool {
  :junction(inputs, _) = wiring.sources[stream] else return true

  // allow(may-not-terminate): It only goes down the wiring, which has no loop.
  inputs.mode is :merge and is_exact(wiring, inputs.left) and is_exact(wiring, inputs.right)
}

// An exact input moves first, since it may show that the other needn't be searched.
pub fn search_order(wiring: Wiring, inputs: Connection) -> (StreamRegister, StreamRegister) {
  (left, right) = (inputs.left, inputs.right)
  if is_exact(wiring, right) and not is_exact(wiring, left) { (right, left) } else { (left, right) }
}

// Returns a junction's inputs as the outer and inner loops over a key's pairs. A right input that
// doesn't repeat can be the outer one, since that gives the same order and never has to go back.
pub fn loop_order(wiring: Wiring, inputs: Connection) -> (StreamRegister, StreamRegister) {
  (left, right) = (inputs.left, inputs.right)
  if repeats(wiring, right) { (left, right) } else { (right, left) }
}
