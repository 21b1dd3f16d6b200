// The stream registers, and what each stream instruction does to them.
//
// The functions that are excepted from `never panics` keep the 64-bit counts of cycles and bytes,
// which an endless run would overflow.

part proofs/stream_unit

import ./bus { Bus }
import ./cursor { Cursor, ended }
import ./memory { OpenedAs, SortedList, Span, whole_list }
import ./stream { Stream, joined }
import ./trap { Trap }
import ./wiring { Connection, StreamRegister, Wiring, stream_count }

pub data Row { key: Int, value: Int }

// A junction owns its inputs, so a register holds a stream here only while the program may read it.
pub type StreamUnit { pub readonly wiring: Wiring, streams: [Stream?; stream_count] }
  claim every register: StreamRegister {
    (@streams[register] is not none) == @wiring.is_readable(register)
  }

// Whether the program can still get this key from this register.
pub spec fn StreamUnit.has(self, register: StreamRegister, key: Int) -> Bool {
  @streams[register] is some(found) and found.has(key)
}

// The values that the program can still get with this key, in order. One is none if it overflows.
pub spec fn StreamUnit.rows(self, register: StreamRegister, key: Int) -> [Int?] {
  if @streams[register] is some(found) { found.rows(key) } else { [] }
}

// Whether any list in this register's stream was opened as repeating.
pub spec fn StreamUnit.repeats(self, register: StreamRegister) -> Bool {
  @streams[register] is some(found) and found.repeats()
}

pub spec fn StreamUnit.next_row_overflows(self, register: StreamRegister) -> Bool {
  any key: Int {
    @has(register, key)
      and @rows(register, key).size > 0
      and @rows(register, key)[0] is none
      and every earlier: Int { earlier >= key or not @has(register, earlier) }
  }
}

// Whether every other register holds what it did, down to its place in each list and its buffers.
pub spec fn StreamUnit.changed_only(self, registers: [StreamRegister], before: StreamUnit) -> Bool {
  every other: StreamRegister {
    registers.has(other) or identical(@streams[other], before.streams[other])
  }
}

pub fn StreamUnit.new() -> StreamUnit {
  StreamUnit { wiring: Wiring(), streams: [none; stream_count] }
}

pub fn StreamUnit.open(
  edit self,
  register: StreamRegister,
  take list: Frozen<SortedList>,
  edit bus: Bus,
  opened_as: OpenedAs = :unique,
  span: Span = whole_list,
) fails Trap {
  // No list that may repeat is ever opened as one that can't.
  proved require opened_as is :repeating or list.kind is :unique

  claim succeeds == not (old @wiring).is_input(register)
  claim if fails cause { cause == :in_use(register) }
  claim if fails { identical(self, old self) and identical(bus, old bus) }
  claim if succeeds {
    every key: Int {
      @has(register, key) == any entry in (old list).entries_in(span) { entry.key == key }
    }
  }

  claim if succeeds {
    every key: Int { @rows(register, key) == (old list).rows_in(span, key) }
  }

  claim if succeeds { @repeats(register) == (opened_as is :repeating) }
  claim @changed_only([register], old self)
  claim if succeeds { @wiring.closed_only_inputs_of(register, old @wiring) }
  claim if succeeds { @wiring.sources[register] == :list(opened_as) }
  claim terminates
  claim never panics except [Bus.spend, Bus.fetch, Bus.wait_until, "deep recursion"]

  @wiring.open(register, opened_as)
  @streams[register] = :list(Cursor(list, edit bus, opened_as, span))
}

pub fn StreamUnit.connect(
  edit self,
  register: StreamRegister,
  connection: Connection,
  edit bus: Bus,
) fails Trap {
  claim succeeds == (old @wiring).can_connect(register, connection)
  claim if fails cause {
    cause == (old @wiring).trap_for_connecting(register, connection)
  }

  claim (fails :feeds_itself(_)) == (old @wiring).would_loop(register, connection)
  claim if succeeds {
    @wiring.sources[register] is :junction(made, _) and made == connection
  }

  claim if fails { identical(self, old self) and identical(bus, old bus) }
  claim if succeeds {
    every key: Int {
      @has(register, key) == match connection.mode {
        :intersection =>
          (old self).has(connection.left, key) and (old self).has(connection.right, key)
        :merge => (old self).has(connection.left, key) or (old self).has(connection.right, key)
      }
    }
  }

  claim if succeeds {
    every key: Int {
      @rows(register, key) == joined(
        connection.mode,
        connection.operation,
        (old self).rows(connection.left, key),
        (old self).rows(connection.right, key),
      )
    }
  }

  claim if succeeds {
    @repeats(register)
      == ((old self).repeats(connection.left) or (old self).repeats(connection.right))
  }

  claim @changed_only([register, connection.left, connection.right], old self)
  claim if succeeds { @wiring.closed_only_inputs_of(register, old @wiring) }
  claim terminates
  claim never panics except [Bus.spend, Bus.fetch, Bus.wait_until, "deep recursion"]

  @wiring.connect(register, connection)
  left = @streams[connection.left].take() else panic("a readable register holds a stream")
  right = @streams[connection.right].take() else panic("a readable register holds a stream")
  @streams[register] = Stream.connect(connection.mode, connection.operation, left, right, edit bus)
}

pub fn StreamUnit.close(edit self, register: StreamRegister) fails Trap {
  claim succeeds == not (old @wiring).is_input(register)
  claim if fails cause { cause == :in_use(register) }
  claim if fails { identical(self, old self) }

  claim @changed_only([register], old self)
  claim if succeeds { @wiring.closed_only_inputs_of(register, old @wiring) }
  claim if succeeds { @wiring.sources[register] is :closed }
  claim terminates
  claim never panics except ["deep recursion"]

  @wiring.close(register)
  @streams[register] = none
}

// Returns none if the stream has run out.
pub fn StreamUnit.pull(edit self, register: StreamRegister, edit bus: Bus) -> Row? fails Trap {
  claim if succeeds and result is none {
    every each: Int {
      not (old self).has(register, each) and not @has(register, each)
    }
  }

  claim if succeeds and result is some(row) {
    every each: Int {
      (old self).has(register, each) == (each == row.key or @has(register, each))
        and (each >= row.key or not (old self).has(register, each))
    }
  }

  // It takes that key's first row, and leaves every other row as it was.
  claim if succeeds and result is some(row) {
    (old self).rows(register, row.key) == [some(row.value)] + @rows(register, row.key)
      and every each: Int {
        each == row.key or @rows(register, each) == (old self).rows(register, each)
      }
  }

  // Where no list repeats, that was the key's only row.
  claim if succeeds and result is some(row) { @repeats(register) or not @has(register, row.key) }
  claim @repeats(register) == (old self).repeats(register)

  // Even if it traps, it takes no row but the least key's first.
  claim every each: Int {
    @rows(register, each) == (old self).rows(register, each)
      or ((old self).rows(register, each).size > 0
        and @rows(register, each) == (old self).rows(register, each)[1..]
        and every earlier: Int { earlier >= each or not (old self).has(register, earlier) })
  }

  // Only the row that's pulled can overflow.
  claim (fails :overflow) == (old self).next_row_overflows(register)
  claim if (old @wiring).is_readable(register) {
    succeeds or fails :overflow
  } else {
    fails cause
      and cause == (old @wiring).trap_for_reading(register)
      and identical(self, old self)
      and identical(bus, old bus)
  }

  claim @changed_only([register], old self) and @wiring == old @wiring
  claim terminates
  claim never panics except [Bus.spend, Bus.fetch, Bus.wait_until, "deep recursion"]

  edit found = @streams[register] else fail why_unreadable(@wiring, register)
  proof stream.rows_match_keys(found)
  key = found.head()
  if key == ended { return none }
  value = found.pull(edit bus)
  proof stream.rows_match_keys(found)
  Row { key, value: value else fail :overflow }
}

pub fn StreamUnit.skip(edit self, register: StreamRegister, target: Int, edit bus: Bus) fails Trap {
  claim succeeds == (old @wiring).is_readable(register)
  claim if fails cause { cause == (old @wiring).trap_for_reading(register) }
  claim if fails { identical(self, old self) and identical(bus, old bus) }
  claim if succeeds {
    every key: Int {
      @has(register, key) == ((old self).has(register, key) and key >= target)
    }
  }

  claim if succeeds {
    every key: Int {
      @rows(register, key) == if key < target { [] } else { (old self).rows(register, key) }
    }
  }

  claim @repeats(register) == (old self).repeats(register)
  claim @changed_only([register], old self) and @wiring == old @wiring
  claim terminates
  claim never panics except [Bus.spend, Bus.fetch, Bus.wait_until, "deep recursion"]

  edit found = @streams[register] else fail why_unreadable(@wiring, register)
  proof stream.rows_match_keys(found)
  found.skip(target, edit bus)
  proof stream.rows_match_keys(found)
}

fn why_unreadable(current: Wiring, register: StreamRegister) -> Trap {
  current.check_readable(register) catch cause { return cause }
  panic("a readable register holds a stream")
}
