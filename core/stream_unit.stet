// The stream registers, and what each stream instruction does to them.
//
// The functions that are excepted from `never panics` keep the 64-bit counts of cycles and bytes,
// which an endless run would overflow.

import ./bus { Bus }
import ./cursor { Cursor, ended }
import ./memory { ListKind, SortedList }
import ./stream { Stream }
import ./trap { Trap }
import ./wiring { Connection, StreamRegister, Wiring, stream_count }

pub data Row { key: Int, value: Int }

// A junction owns its inputs, so a register holds a stream here only while the program may read it.
pub type StreamUnit { pub readonly wiring: Wiring, streams: [Stream?; stream_count] }
  claim every register: StreamRegister {
    (@streams[register] is not none) == @wiring.is_readable(register)
  }

// Whether the program can still get this key from this register.
pub spec fn StreamUnit.has(self, register: StreamRegister, key: Int) -> Bool {
  @streams[register] is some(found) and found.has(key)
}

// The value that will come with a key that the register has, or none if it overflows.
pub spec fn StreamUnit.value(self, register: StreamRegister, key: Int) -> Int? {
  if @streams[register] is some(found) { found.value(key) } else { none }
}

// A key that's in both inputs gets their two values combined, and any other keeps the one it has.
pub spec fn StreamUnit.joined_value(self, inputs: Connection, key: Int) -> Int? {
  if not @has(inputs.right, key) { return @value(inputs.left, key) }
  if not @has(inputs.left, key) { return @value(inputs.right, key) }
  inputs.operation.outcome(try @value(inputs.left, key), try @value(inputs.right, key))
}

// Whether each key that's still to come from this register has the value that it had before.
pub spec fn StreamUnit.keeps_values_of(self, before: StreamUnit, register: StreamRegister) -> Bool {
  every key: Int {
    if @has(register, key) { @value(register, key) == before.value(register, key) }
  }
}

pub spec fn StreamUnit.next_row_overflows(self, register: StreamRegister) -> Bool {
  any key: Int {
    @has(register, key)
      and @value(register, key) is none
      and every earlier: Int { earlier >= key or not @has(register, earlier) }
  }
}

// Whether every other register holds what it did, down to its place in each list and its buffers.
pub spec fn StreamUnit.changed_only(self, registers: [StreamRegister], before: StreamUnit) -> Bool {
  every other: StreamRegister {
    registers.has(other) or identical(@streams[other], before.streams[other])
  }
}

pub fn StreamUnit.new() -> StreamUnit {
  StreamUnit { wiring: Wiring(), streams: [none; stream_count] }
}

pub fn StreamUnit.open(
  edit self,
  register: StreamRegister,
  take list: Frozen<SortedList>,
  edit bus: Bus,
  kind: ListKind = :unique,
) fails Trap {
  claim succeeds == not (old @wiring).is_input(register)
  claim if fails cause { cause == :in_use(register) }
  claim if fails { identical(self, old self) and identical(bus, old bus) }
  claim if succeeds {
    every key: Int {
      @has(register, key) == any entry in (old list).entries { entry.key == key }
    }
  }

  claim if succeeds {
    every entry in (old list).entries { @value(register, entry.key) == Int(entry.value) }
  }

  claim @changed_only([register], old self)
  claim if succeeds { @wiring.closed_only_inputs_of(register, old @wiring) }
  claim if succeeds { @wiring.sources[register] == :list(kind) }
  claim terminates
  claim never panics except [Bus.spend, Bus.fetch, Bus.wait_until, "deep recursion"]

  @wiring.open(register, kind)
  @streams[register] = :list(Cursor(list, edit bus, kind))
}

pub fn StreamUnit.connect(
  edit self,
  register: StreamRegister,
  connection: Connection,
  edit bus: Bus,
) fails Trap {
  claim succeeds == (old @wiring).can_connect(register, connection)
  claim if fails cause {
    cause == (old @wiring).trap_for_connecting(register, connection)
  }

  claim (fails :feeds_itself(_)) == (old @wiring).would_loop(register, connection)
  claim if succeeds {
    @wiring.sources[register] is :junction(made, _) and made == connection
  }

  claim if fails { identical(self, old self) and identical(bus, old bus) }
  claim if succeeds {
    every key: Int {
      @has(register, key) == match connection.kind {
        :intersection =>
          (old self).has(connection.left, key) and (old self).has(connection.right, key)
        :merge => (old self).has(connection.left, key) or (old self).has(connection.right, key)
      }
    }
  }

  claim if succeeds {
    every key: Int {
      if @has(register, key) {
        @value(register, key) == (old self).joined_value(connection, key)
      }
    }
  }

  claim @changed_only([register, connection.left, connection.right], old self)
  claim if succeeds { @wiring.closed_only_inputs_of(register, old @wiring) }
  claim terminates
  claim never panics except [Bus.spend, Bus.fetch, Bus.wait_until, "deep recursion"]

  @wiring.connect(register, connection)
  left = @streams[connection.left].take() else panic("a readable register holds a stream")
  right = @streams[connection.right].take() else panic("a readable register holds a stream")
  @streams[register] = Stream.connect(connection.kind, connection.operation, left, right, edit bus)
}

pub fn StreamUnit.close(edit self, register: StreamRegister) fails Trap {
  claim succeeds == not (old @wiring).is_input(register)
  claim if fails cause { cause == :in_use(register) }
  claim if fails { identical(self, old self) }

  claim @changed_only([register], old self)
  claim if succeeds { @wiring.closed_only_inputs_of(register, old @wiring) }
  claim if succeeds { @wiring.sources[register] is :closed }
  claim terminates
  claim never panics except ["deep recursion"]

  @wiring.close(register)
  @streams[register] = none
}

// Returns none if the stream has run out.
pub fn StreamUnit.pull(edit self, register: StreamRegister, edit bus: Bus) -> Row? fails Trap {
  claim if succeeds and result is none {
    every each: Int {
      not (old self).has(register, each) and not @has(register, each)
    }
  }

  claim if succeeds and result is some(row) {
    every each: Int {
      (old self).has(register, each) == (each == row.key or @has(register, each))
        and (each > row.key or not @has(register, each))
    }
  }

  claim if succeeds and result is some(row) { (old self).value(register, row.key) == row.value }
  claim @keeps_values_of(old self, register)

  // Only the row that's pulled can overflow.
  claim (fails :overflow) == (old self).next_row_overflows(register)
  claim if (old @wiring).is_readable(register) {
    succeeds or fails :overflow
  } else {
    fails cause
      and cause == (old @wiring).trap_for_reading(register)
      and identical(self, old self)
      and identical(bus, old bus)
  }

  claim @changed_only([register], old self) and @wiring == old @wiring
  claim terminates
  claim never panics except [Bus.spend, Bus.fetch, Bus.wait_until, "deep recursion"]

  edit found = @streams[register] else fail why_unreadable(@wiring, register)
  proof stream.head_is_least(found)
  key = found.head()
  if key == ended { return none }
  Row { key, value: found.pull(edit bus) else fail :overflow }
}

pub fn StreamUnit.skip(edit self, register: StreamRegister, target: Int, edit bus: Bus) fails Trap {
  claim succeeds == (old @wiring).is_readable(register)
  claim if fails cause { cause == (old @wiring).trap_for_reading(register) }
  claim if fails { identical(self, old self) and identical(bus, old bus) }
  claim if succeeds {
    every key: Int {
      @has(register, key) == ((old self).has(register, key) and key >= target)
    }
  }

  claim @keeps_values_of(old self, register)
  claim @changed_only([register], old self) and @wiring == old @wiring
  claim terminates
  claim never panics except [Bus.spend, Bus.fetch, Bus.wait_until, "deep recursion"]

  edit found = @streams[register] else fail why_unreadable(@wiring, register)
  found.skip(target, edit bus)
}

fn why_unreadable(current: Wiring, register: StreamRegister) -> Trap {
  current.check_readable(register) catch cause { return cause }
  panic("a readable register holds a stream")
}
