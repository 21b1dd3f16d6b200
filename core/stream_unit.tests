import ./hardware { Hardware }
import ./memory { Entry }

fn list_of(keys: [u32]) -> Frozen<SortedList> {
  Frozen.of(SortedList(keys.map(key => Entry { key, value: 1 })))
}

fn both(left: StreamRegister, right: StreamRegister) -> Connection {
  Connection { mode: :intersection, left, right, operation: :add }
}

// Stream 4 reads 2 and 3, and stream 2 reads 0 and 1. Streams 5 and 6 are spare lists.
fn wired(edit bus: Bus) -> StreamUnit {
  var unit = StreamUnit()
  for register in [0, 1, 3, 5, 6] {
    unit.open(StreamRegister(register), list_of([1, 2]), edit bus)
  }

  unit.connect(2, both(0, 1), edit bus)
  unit.connect(4, both(2, 3), edit bus)
  unit
}

test "a loop of any length traps, costs nothing, and leaves the streams as they were" {
  var bus = Bus(Hardware {}), unit = wired(edit bus)
  before = bus
  (register, input) = each((5, 5), (9, 9), (4, 4), (3, 4), (2, 4), (1, 2), (1, 4), (0, 4))
  connection = each(both(StreamRegister(input), 6), both(6, StreamRegister(input)))
  expect unit.connect(StreamRegister(register), connection, edit bus) fails :feeds_itself(_)
  expect bus == before
  expect unit.pull(4, edit bus) == Row { key: 1, value: 3 }
  expect unit.pull(6, edit bus) == Row { key: 1, value: 1 }
}

test "nothing can take keys from a junction's input, or replace it" {
  var bus = Bus(Hardware {}), unit = wired(edit bus)
  expect unit.pull(0, edit bus) fails :in_use(0)
  expect unit.skip(2, 9, edit bus) fails :in_use(2)
  expect unit.close(3) fails :in_use(3)
  expect unit.open(1, list_of([]), edit bus) fails :in_use(1)
  expect unit.connect(1, both(5, 6), edit bus) fails :in_use(1)
  expect unit.connect(7, both(5, 2), edit bus) fails :in_use(2)
  expect unit.connect(7, both(5, 5), edit bus) fails :in_use(5)
  expect unit.pull(4, edit bus) == Row { key: 1, value: 3 }
}

test "closing or replacing a junction closes all that feeds it" {
  var bus = Bus(Hardware {}), unit = wired(edit bus)
  match each(0..3) {
    0 => unit.close(4)
    1 => unit.open(4, list_of([]), edit bus)
    else => unit.connect(4, both(5, 6), edit bus)
  }

  expect unit.pull(0, edit bus) fails :not_open(0)
  expect unit.connect(7, both(2, 3), edit bus) fails :not_open(2)
  unit.open(1, list_of([8]), edit bus)
  expect unit.pull(1, edit bus) == Row { key: 8, value: 1 }
  expect unit.pull(1, edit bus) is none and unit.pull(1, edit bus) is none
}

test "a stream that's partly read brings only its remaining keys to a connection" {
  var bus = Bus(Hardware {}), unit = wired(edit bus)
  _ = unit.pull(4, edit bus)
  unit.connect(7, both(5, 4), edit bus)
  expect unit.pull(7, edit bus) == Row { key: 2, value: 4 }
}
