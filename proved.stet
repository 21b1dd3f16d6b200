// Laws about several calls. This file is only here for its proofs, and users can't import it.

import ./core/bus { Bus }
import ./core/cursor { Cursor, ended }
import ./core/memory { OpenedAs, SortedList, Span }
import ./core/operation { Operation }
import ./core/pairs { all_pairs, combined }
import ./core/stream { JunctionMode, Stream, joined, rows_match_keys }
import ./core/stream_unit { Row, StreamUnit }
import ./core/trap { Trap }
import ./core/wiring { Connection, StreamRegister, Wiring }

// An intersection yields exactly the keys that are in both inputs, in order. Where no list repeats,
// each comes once.
pub fn intersection_keys(
  take left: Stream,
  take right: Stream,
  operation: Operation,
  edit bus: Bus,
) -> List<Int> {
  claim every key: Int {
    result.has(key) == ((old left).has(key) and (old right).has(key))
  }

  claim never_fall(result)
  claim (old left).repeats() or (old right).repeats() or strictly_rise(result)
  claim terminates

  both = Stream.connect(:intersection, operation, left, right, edit bus)
  pull_all(both, edit bus)
}

// A merge yields exactly the keys that are in either input, in order. Where no list repeats, each
// comes once.
pub fn merged_keys(
  take left: Stream,
  take right: Stream,
  operation: Operation,
  edit bus: Bus,
) -> List<Int> {
  claim every key: Int {
    result.has(key) == ((old left).has(key) or (old right).has(key))
  }

  claim never_fall(result)
  claim (old left).repeats() or (old right).repeats() or strictly_rise(result)
  claim terminates

  either = Stream.connect(:merge, operation, left, right, edit bus)
  pull_all(either, edit bus)
}

fn pull_all(take rest: Stream, edit bus: Bus) -> List<Int> {
  claim every key: Int { result.has(key) == (old rest).has(key) }
  claim never_fall(result)
  claim (old rest).repeats() or strictly_rise(result)
  claim terminates

  var keys = List<Int>()
  while rest.head() != ended {
    decreases (ended - rest.head(), rest.rows(rest.head()).size)

    invariant every key: Int { (keys.has(key) or rest.has(key)) == (old rest).has(key) }
    invariant rest.repeats() == (old rest).repeats()
    invariant every key in keys { key < rest.head() or (key == rest.head() and rest.repeats()) }

    keys.push(rest.head())
    _ = rest.pull(edit bus)
    proof rows_match_keys(rest)
  }

  proof rows_match_keys(rest)
  keys
}

spec fn never_fall(keys: [Int]) -> Bool {
  every index in 1..keys.size { keys[index - 1] <= keys[index] }
}

spec fn strictly_rise(keys: [Int]) -> Bool {
  every index in 1..keys.size { keys[index - 1] < keys[index] }
}

// Pulling all of a join yields, for any key, each pair of the rows that its inputs had left. The
// inputs may be any streams, after any pulls and skips.
pub fn values_of_join(
  mode: JunctionMode,
  take left: Stream,
  take right: Stream,
  operation: Operation,
  key: Int,
  edit bus: Bus,
) -> List<Int?> {
  spec lefts = (old left).rows(key)
  spec rights = (old right).rows(key)

  claim if lefts.size > 0 and rights.size > 0 {
    result == all_pairs(operation, lefts, rights)
  } else {
    result == if mode is :merge { lefts + rights } else { [] }
  }

  claim terminates

  var rest = Stream.connect(mode, operation, left, right, edit bus), values = List<Int?>()
  while rest.head() != ended {
    decreases (ended - rest.head(), rest.rows(rest.head()).size)

    invariant values + rest.rows(key) == joined(mode, operation, lefts, rights)

    proof rows_match_keys(rest)
    has_key = rest.head() == key
    value = rest.pull(edit bus)
    if has_key { values.push(value) }
    proof rows_match_keys(rest)
  }

  proof rows_match_keys(rest)
  values
}

// A part gives the same rows as a list that holds just its entries, in a join with any stream and
// on either side. This returns the values that the two joins yield for a key.
pub fn values_of_part_and_copy(
  list: SortedList,
  span: Span,
  copied: SortedList,
  opened_as: OpenedAs,
  other: Stream,
  is_on_left: Bool,
  mode: JunctionMode,
  operation: Operation,
  key: Int,
  edit bus: Bus,
) -> (List<Int?>, List<Int?>) {
  proved require opened_as is :repeating or (list.kind is :unique and copied.kind is :unique)
  proved require span.position >= 0 and 0 <= span.count <= list.entries.size - span.position
  proved require copied.entries == list.entries[span.position..span.position + span.count]

  claim result.0 == result.1

  part = Stream.list(Cursor(Frozen.of(list), edit bus, opened_as, span))
  whole = Stream.list(Cursor(Frozen.of(copied), edit bus, opened_as))
  if is_on_left {
    from_part = values_of_join(mode, part, other, operation, key, edit bus)
    (from_part, values_of_join(mode, whole, other, operation, key, edit bus))
  } else {
    from_part = values_of_join(mode, other, part, operation, key, edit bus)
    (from_part, values_of_join(mode, other, whole, operation, key, edit bus))
  }
}

// No pair is lost or comes twice. There are just enough rows, and each pair has a place of its own.
pub proof fn each_pair_once(operation: Operation, left: [Int?], right: [Int?], i: Int, j: Int) {
  decreases left.size

  spec rows = all_pairs(operation, left, right)

  claim rows.size == left.size * right.size
  claim if 0 <= i < left.size and 0 <= j < right.size {
    i * right.size + j < rows.size
      and rows[i * right.size + j] == combined(operation, left[i], right[j])
  }

  if left.size > 0 { each_pair_once(operation, left[1..], right, i - 1, j) }
}

// A join never loses a match or mixes up its rows. This is said of the lists' own entries, so it
// doesn't rest on the definitions that the instructions' claims use.
pub fn look_up_difference(left: SortedList, right: SortedList, key: u32, edit bus: Bus) -> Row?
    fails Trap {
  require left.kind is :unique, right.kind is :unique

  claim succeeds
  claim every a in left.entries {
    every b in right.entries {
      if a.key == key and b.key == key {
        succeeds and result is some(row) and row.key == key and row.value == a.value - b.value
      }
    }
  }

  var unit = StreamUnit()
  unit.open(0, Frozen.of(left), edit bus)
  unit.open(1, Frozen.of(right), edit bus)
  unit.connect(
    2,
    Connection { mode: :intersection, left: 0, right: 1, operation: :subtract },
    edit bus,
  )

  prove every each: Int {
    unit.rows(2, each) == joined(:intersection, :subtract, left.rows(each), right.rows(each))
  }

  prove every each: Int {
    unit.rows(2, each).size == 0 or unit.rows(2, each)[0] is not none
  } by {
    first_difference(left, right, each)
  }

  proof first_difference(left, right, key)
  unit.skip(2, key, edit bus)
  proof stream_unit.rows_match_keys(unit, 2)
  unit.pull(2, edit bus)
}

proof fn first_difference(left: SortedList, right: SortedList, key: Int) {
  require left.kind is :unique, right.kind is :unique

  spec rows = joined(:intersection, :subtract, left.rows(key), right.rows(key))

  claim rows.size == 0 or rows[0] is not none
  claim every a in left.entries {
    every b in right.entries {
      if a.key == key and b.key == key { rows.size > 0 and rows[0] == a.value - b.value }
    }
  }
}

// However the registers came to be wired, a chain in which each stream reads the next never comes
// back to its first.
pub proof fn no_stream_feeds_itself(wired: Wiring, chain: [StreamRegister]) {
  require chain.size >= 2
  require every link in 1..chain.size { wired.sources[chain[link - 1]].reads(chain[link]) }

  claim chain[chain.size - 1] != chain[0]
  claim wired.sources[chain[chain.size - 1]].depth() < wired.sources[chain[0]].depth()

  if chain.size > 2 { no_stream_feeds_itself(wired, chain[..chain.size - 1]) }
}
