import ./hardware { Hardware }
import ./memory { Entry, SortedList }

// A list with a key for each bit that's set.
fn list_of(bits: Int, value: i32, edit bus: Bus) -> Stream {
  keys = [0, 1, 2, 3].filter(key => has_bit(bits, key))
  list = SortedList(keys.map(key => Entry { key: u32(key), value }))
  :list(Cursor(Frozen.of(list), edit bus))
}

fn has_bit(bits: Int, key: Int) -> Bool { ((bits >> key) & 1) == 1 }

fn drain(take stream: Stream, edit bus: Bus) -> List<(Int, Int?)> {
  var rows = List<(Int, Int?)>()
  while stream.head() != ended {
    key = stream.head()
    rows.push((key, stream.pull(edit bus)))
  }

  rows
}

fn difference(mode: JunctionMode, left: Int?, right: Int?) -> Int? {
  if left is some(a) and right is some(b) { return a - b }
  if mode is :merge { left else right } else { none }
}

test "every pair of connections over three tiny lists gives the right rows, after any skip" {
  (inner, outer) = (each(JunctionMode.all), each(JunctionMode.all))
  target = each(0..=4)
  for bits in 0..1 << 12 {
    var bus = Bus(Hardware {})
    a = list_of(bits, 100, edit bus)
    b = list_of(bits >> 4, 10, edit bus)
    c = list_of(bits >> 8, 1, edit bus)
    right = Stream.connect(inner, :subtract, b, c, edit bus)
    var stream = Stream.connect(outer, :subtract, a, right, edit bus)
    stream.skip(target, edit bus)

    var expected = List<(Int, Int?)>()
    for key in target..4 {
      in_a: Int? = if has_bit(bits, key) { 100 } else { none }
      in_b: Int? = if has_bit(bits, key + 4) { 10 } else { none }
      in_c: Int? = if has_bit(bits, key + 8) { 1 } else { none }
      value = difference(outer, in_a, difference(inner, in_b, in_c))
      if value is not none { expected.push((key, value)) }
    }

    expect drain(stream, edit bus) == expected
  }
}

test "a value that overflows in an input isn't hidden by the junction above it" {
  var bus = Bus(Hardware {})
  a = list_of(1, -1, edit bus)
  packed = Stream.connect(:intersection, :pack, a, a, edit bus)
  stream = Stream.connect(:merge, :left, a, packed, edit bus)
  expect drain(stream, edit bus) == [(0, none)]
}

// A stream, and the rows that it should have left.
type Tracked { stream: Stream, rows: List<(Int, Int?)> }

// The key 0 comes `count` times, and then the key 1 twice. No two values are the same.
fn repeating(count: Int, scale: Int, edit bus: Bus) -> Tracked {
  entries = List.filled_by(count + 2, n => {
    Entry { key: if n < count { 0 } else { 1 }, value: i32((n + 1) * scale) }
  })

  Tracked {
    stream: :list(Cursor(Frozen.of(SortedList(entries, :repeating)), edit bus, :repeating)),
    rows: entries.map(entry => (Int(entry.key), some(Int(entry.value)))),
  }
}

fn Tracked.after_pulls(take self, count: Int, edit bus: Bus) -> Tracked {
  for _ in 0..min(count, @rows.size) {
    key = @stream.head()
    expect (key, @stream.pull(edit bus)) == @rows.remove(0)
  }

  self
}

fn joined(mode: JunctionMode, take left: Tracked, take right: Tracked, edit bus: Bus) -> Tracked {
  var rows = List<(Int, Int?)>()
  for key in 0..2 {
    (lefts, rights) =
      (left.rows.filter(row => row.0 == key), right.rows.filter(row => row.0 == key))
    for (_, a) in lefts {
      for (_, b) in rights { rows.push((key, difference(mode, a, b))) }
    }

    if mode is :merge and (lefts.is_empty() or rights.is_empty()) { rows.append(lefts + rights) }
  }

  Tracked { stream: Stream.connect(mode, :subtract, left.stream, right.stream, edit bus), rows }
}

test "streams that are connected in the middle of a key, at every level, yield each pair once" {
  modes = [each(JunctionMode.all), each(JunctionMode.all), each(JunctionMode.all)]
  is_on_right = [each(true, false), each(true, false), each(true, false)]
  for counts in 0..81 {
    for pulls in 0..64 {
      var bus = Bus(Hardware {}), deep = repeating(counts % 3, 1, edit bus)
      for level in 0..3 {
        deep = deep.after_pulls(pulls / 4.pow(level) % 4, edit bus)
        list = repeating(counts / 3.pow(level + 1) % 3, 10.pow(level + 1), edit bus)
        (left, right) = if is_on_right[level] { (list, deep) } else { (deep, list) }
        deep = joined(modes[level], left, right, edit bus)
      }

      expect drain(deep.stream, edit bus) == deep.rows
    }
  }
}
