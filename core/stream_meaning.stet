// What a stream means, in the terms that its claims use. None of this is ever run.

part of stream

// Whether this key is still to come. This is what it means to intersect or merge.
pub spec fn Stream.has(self, key: Int) -> Bool {
  match self {
    :list(cursor) => cursor.has(key)
    :junction(junction) => match junction.mode {
      :intersection => junction.left.has(key) and junction.right.has(key)
      :merge => junction.left.has(key) or junction.right.has(key)
    }
  }
}

// The values that are still to come with this key, in order. One is none if it overflows.
pub spec fn Stream.rows(self, key: Int) -> [Int?] {
  match self {
    :list(cursor) => cursor.rows(key)
    :junction(junction) => {
      (left, right) = (junction.left.rows(key), junction.right.rows(key))
      if key == junction.head and junction.restart is some(restart) {
        resumed(
          junction.mode,
          junction.operation,
          left,
          right,
          junction.right.rows_from(restart, key),
        )
      } else {
        joined(junction.mode, junction.operation, left, right)
      }
    }
  }
}

// The same if the stream went back to this place, or none of them unless the key is its head.
spec fn Stream.rows_from(self, place: Place, key: Int) -> [Int?] {
  if key != @head() { return [] }
  match self {
    :list(cursor) => if place is :list(index) { cursor.rows_from(index, key) } else { [] }
    :junction(junction) => {
      :junction(places) = place else return []
      left = junction.left.rows_from(places.left, key)
      right = junction.right.rows_from(places.right, key)
      if junction.restart is some(restart) {
        resumed(
          junction.mode,
          junction.operation,
          left,
          right,
          junction.right.rows_from(restart, key),
        )
      } else {
        joined(junction.mode, junction.operation, left, right)
      }
    }
  }
}

// A key that's in both inputs gets every pair of their rows, and a merge keeps any other's rows.
pub spec fn joined(
  mode: JunctionMode,
  operation: Operation,
  left: [Int?],
  right: [Int?],
) -> [Int?] {
  if mode is :merge and right.size == 0 { return left }
  if mode is :merge and left.size == 0 { return right }
  all_pairs(operation, left, right)
}

// The same when the first left row has only these right rows to go, and the others have `again`.
spec fn resumed(
  mode: JunctionMode,
  operation: Operation,
  left: [Int?],
  right: [Int?],
  again: [Int?],
) -> [Int?] {
  if left.size == 0 or right.size == 0 { return joined(mode, operation, left, right) }
  with_each(operation, left[0], right) + all_pairs(operation, left[1..], again)
}

// Whether this place has the stream's shape, and each list would have the same head there.
spec fn Stream.fits(self, place: Place) -> Bool {
  match self {
    :list(cursor) => place is :list(index) and cursor.fits(index)
    :junction(junction) => {
      place is :junction(places)
        and junction.left.fits(places.left)
        and junction.right.fits(places.right)
    }
  }
}

// Whether it has rows for just the keys that it has, and only one for each unless it repeats, and
// the least key with a row is its head.
pub spec fn Stream.rows_agree_with_keys(self) -> Bool {
  every key: Int { @has(key) == (@rows(key).size > 0) }
    and every key: Int { @repeats() or @rows(key).size <= 1 }
    and (@head() != ended) == (@rows(@head()).size > 0)
    and every key: Int { @rows(key).size == 0 or @head() <= key < ended }
}

// Whether each key that's still to come has the rows that it had before.
pub spec fn Stream.keeps_rows_of(self, before: Stream) -> Bool {
  every key: Int {
    if @has(key) { @rows(key) == before.rows(key) }
  }
}

// Whether it has only moved among its head's rows, so that every place means what it did.
spec fn Stream.stays_at_key_of(self, before: Stream) -> Bool {
  @head() == before.head()
    and @repeats() == before.repeats()
    and every key: Int { key == @head() or @rows(key) == before.rows(key) }
    and every place: Place { @fits(place) == before.fits(place) }
    and every place: Place {
      @rows_from(place, @head()) == before.rows_from(place, @head())
    }
}

spec fn share_same_keys(left: Stream, right: Stream, old_left: Stream, old_right: Stream) -> Bool {
  every key: Int {
    (left.has(key) and right.has(key)) == (old_left.has(key) and old_right.has(key))
  }
}

// How many junctions are on the longest path down to a list.
pub spec fn Stream.height(self) -> Int {
  claim result >= 0

  match self {
    :list(_) => 0
    :junction(junction) => 1 + max(junction.left.height(), junction.right.height())
  }
}
