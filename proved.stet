// Laws about several calls. This file is only here for its proofs, and users can't import it.

import ./core/bus { Bus }
import ./core/cursor { ended }
import ./core/memory { SortedList }
import ./core/operation { Operation }
import ./core/stream { Stream, head_is_least }
import ./core/stream_unit { Row, StreamUnit }
import ./core/trap { Trap }
import ./core/wiring { Connection, StreamRegister, Wiring }

// An intersection yields exactly the keys that are in both inputs, in order.
pub fn intersection_keys(
  take left: Stream,
  take right: Stream,
  operation: Operation,
  edit bus: Bus,
) -> List<Int> {
  claim every key: Int {
    result.has(key) == ((old left).has(key) and (old right).has(key))
  }

  claim strictly_rise(result)
  claim terminates

  both = Stream.connect(:intersection, operation, left, right, edit bus)
  pull_all(both, edit bus)
}

// A merge yields exactly the keys that are in either input, in order, once each.
pub fn merged_keys(
  take left: Stream,
  take right: Stream,
  operation: Operation,
  edit bus: Bus,
) -> List<Int> {
  claim every key: Int {
    result.has(key) == ((old left).has(key) or (old right).has(key))
  }

  claim strictly_rise(result)
  claim terminates

  either = Stream.connect(:merge, operation, left, right, edit bus)
  pull_all(either, edit bus)
}

fn pull_all(take rest: Stream, edit bus: Bus) -> List<Int> {
  claim every key: Int { result.has(key) == (old rest).has(key) }
  claim strictly_rise(result)
  claim terminates

  var keys = List<Int>()
  while rest.head() != ended {
    decreases ended - rest.head()

    invariant every key: Int { (keys.has(key) or rest.has(key)) == (old rest).has(key) }

    proof head_is_least(rest)
    keys.push(rest.head())
    _ = rest.pull(edit bus)
    proof head_is_least(rest)
  }

  proof head_is_least(rest)
  keys
}

spec fn strictly_rise(keys: [Int]) -> Bool {
  every index in 1..keys.size { keys[index - 1] < keys[index] }
}

// A join never loses a match or mixes up its rows. This is said of the lists' own entries, so it
// doesn't rest on the definitions that the instructions' claims use.
pub fn look_up_difference(left: SortedList, right: SortedList, key: u32, edit bus: Bus) -> Row?
    fails Trap {
  claim succeeds
  claim every a in left.entries {
    every b in right.entries {
      if a.key == key and b.key == key {
        succeeds and result is some(row) and row.key == key and row.value == a.value - b.value
      }
    }
  }

  var unit = StreamUnit()
  unit.open(0, Frozen.of(left), edit bus)
  unit.open(1, Frozen.of(right), edit bus)
  unit.connect(
    2,
    Connection { kind: :intersection, left: 0, right: 1, operation: :subtract },
    edit bus,
  )
  prove every each: Int {
    if unit.has(2, each) { unit.value(2, each) is not none }
  }

  unit.skip(2, key, edit bus)
  unit.pull(2, edit bus)
}

// However the registers came to be wired, a chain in which each stream reads the next never comes
// back to its first.
pub proof fn no_stream_feeds_itself(wired: Wiring, chain: [StreamRegister]) {
  require chain.size >= 2
  require every link in 1..chain.size { wired.sources[chain[link - 1]].reads(chain[link]) }

  claim chain[chain.size - 1] != chain[0]
  claim wired.sources[chain[chain.size - 1]].depth() < wired.sources[chain[0]].depth()

  if chain.size > 2 { no_stream_feeds_itself(wired, chain[..chain.size - 1]) }
}
