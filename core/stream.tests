import ./hardware { Hardware }
import ./memory { Entry, SortedList }

// A list with a key for each bit that's set.
fn list_of(bits: Int, value: i32, edit bus: Bus) -> Stream {
  keys = [0, 1, 2, 3].filter(key => has_bit(bits, key))
  list = SortedList(keys.map(key => Entry { key: u32(key), value }))
  :list(Cursor(Frozen.of(list), edit bus))
}

fn has_bit(bits: Int, key: Int) -> Bool { ((bits >> key) & 1) == 1 }

fn drain(take stream: Stream, edit bus: Bus) -> List<(Int, Int?)> {
  var rows = List<(Int, Int?)>()
  while stream.head() != ended {
    key = stream.head()
    rows.push((key, stream.pull(edit bus)))
  }

  rows
}

fn difference(kind: Kind, left: Int?, right: Int?) -> Int? {
  if left is some(a) and right is some(b) { return a - b }
  if kind is :merge { left else right } else { none }
}

test "every pair of connections over three tiny lists gives the right rows, after any skip" {
  (inner, outer) = (each(Kind.all), each(Kind.all))
  target = each(0..=4)
  for bits in 0..1 << 12 {
    var bus = Bus(Hardware {})
    a = list_of(bits, 100, edit bus)
    b = list_of(bits >> 4, 10, edit bus)
    c = list_of(bits >> 8, 1, edit bus)
    right = Stream.connect(inner, :subtract, b, c, edit bus)
    var stream = Stream.connect(outer, :subtract, a, right, edit bus)
    stream.skip(target, edit bus)

    var expected = List<(Int, Int?)>()
    for key in target..4 {
      in_a: Int? = if has_bit(bits, key) { 100 } else { none }
      in_b: Int? = if has_bit(bits, key + 4) { 10 } else { none }
      in_c: Int? = if has_bit(bits, key + 8) { 1 } else { none }
      value = difference(outer, in_a, difference(inner, in_b, in_c))
      if value is not none { expected.push((key, value)) }
    }

    expect drain(stream, edit bus) == expected
  }
}

test "a value that overflows in an input isn't hidden by the junction above it" {
  var bus = Bus(Hardware {})
  a = list_of(1, -1, edit bus)
  packed = Stream.connect(:intersection, :pack, a, a, edit bus)
  stream = Stream.connect(:merge, :left, a, packed, edit bus)
  expect drain(stream, edit bus) == [(0, none)]
}
