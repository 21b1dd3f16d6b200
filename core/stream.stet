// A stream of keys and values, which is a list or the combined output of two other streams. Every
// stream keeps its next key, called its head, ready.
//
// A stream that repeats goes through a key's rows as an odometer does, with its right input moving
// fastest. No head changes until the key's last row is pulled, so going back over the rows only has
// to restore each list's index, and never repeats a search.

part proofs/stream

import ./bus { Bus }
import ./cursor { Cursor, ended }
import ./operation { Operation }
import ./pairs { all_pairs, combined, with_each }

pub type JunctionMode = intersection | merge
pub type Stream = list(Cursor) | junction(Box<Junction>)

// An index for each list in a stream. It holds no rows.
type Place = list(Int) | junction(Box<Places>)
type Places { left: Place, right: Place }

pub type Junction {
  mode: JunctionMode,
  operation: Operation,
  left: Stream,
  right: Stream,
  head: Int,
  // Where the right input starts again for each left row, or none if neither input repeats. That's
  // in the middle of a key if the input was partly read before it was connected.
  restart: Place?,
}
  claim @head == next_head(@mode, @left.head(), @right.head())
  claim if @mode is :intersection { @left.head() == @right.head() or @head == ended }
  claim (@restart is not none) == (@left.repeats() or @right.repeats())
  claim if @restart is some(place) { @right.fits(place) }

// Whether this key is still to come. This is what it means to intersect or merge.
pub spec fn Stream.has(self, key: Int) -> Bool {
  match self {
    :list(cursor) => cursor.has(key)
    :junction(junction) => match junction.mode {
      :intersection => junction.left.has(key) and junction.right.has(key)
      :merge => junction.left.has(key) or junction.right.has(key)
    }
  }
}

// The values that are still to come with this key, in order. One is none if it overflows.
pub spec fn Stream.rows(self, key: Int) -> [Int?] {
  match self {
    :list(cursor) => cursor.rows(key)
    :junction(junction) => {
      (left, right) = (junction.left.rows(key), junction.right.rows(key))
      if key == junction.head and junction.restart is some(restart) {
        resumed(
          junction.mode,
          junction.operation,
          left,
          right,
          junction.right.rows_from(restart, key),
        )
      } else {
        joined(junction.mode, junction.operation, left, right)
      }
    }
  }
}

// The same if the stream went back to this place, or none of them unless the key is its head.
spec fn Stream.rows_from(self, place: Place, key: Int) -> [Int?] {
  if key != @head() { return [] }
  match self {
    :list(cursor) => if place is :list(index) { cursor.rows_from(index, key) } else { [] }
    :junction(junction) => {
      :junction(places) = place else return []
      left = junction.left.rows_from(places.left, key)
      right = junction.right.rows_from(places.right, key)
      if junction.restart is some(restart) {
        resumed(
          junction.mode,
          junction.operation,
          left,
          right,
          junction.right.rows_from(restart, key),
        )
      } else {
        joined(junction.mode, junction.operation, left, right)
      }
    }
  }
}

// A key that's in both inputs gets every pair of their rows, and a merge keeps any other's rows.
pub spec fn joined(
  mode: JunctionMode,
  operation: Operation,
  left: [Int?],
  right: [Int?],
) -> [Int?] {
  if mode is :merge and right.size == 0 { return left }
  if mode is :merge and left.size == 0 { return right }
  all_pairs(operation, left, right)
}

// The same when the first left row has only these right rows to go, and the others have `again`.
spec fn resumed(
  mode: JunctionMode,
  operation: Operation,
  left: [Int?],
  right: [Int?],
  again: [Int?],
) -> [Int?] {
  if left.size == 0 or right.size == 0 { return joined(mode, operation, left, right) }
  with_each(operation, left[0], right) + all_pairs(operation, left[1..], again)
}

// Whether this place has the stream's shape, and each list would have the same head there.
spec fn Stream.fits(self, place: Place) -> Bool {
  match self {
    :list(cursor) => place is :list(index) and cursor.fits(index)
    :junction(junction) => {
      place is :junction(places)
        and junction.left.fits(places.left)
        and junction.right.fits(places.right)
    }
  }
}

// Whether each key that's still to come has the rows that it had before.
pub spec fn Stream.keeps_rows_of(self, before: Stream) -> Bool {
  every key: Int {
    if @has(key) { @rows(key) == before.rows(key) }
  }
}

// Whether it has only moved among its head's rows, so that every place means what it did.
spec fn Stream.stays_at_key_of(self, before: Stream) -> Bool {
  @head() == before.head()
    and @repeats() == before.repeats()
    and every key: Int { key == @head() or @rows(key) == before.rows(key) }
    and every place: Place { @fits(place) == before.fits(place) }
    and every place: Place {
      @rows_from(place, @head()) == before.rows_from(place, @head())
    }
}

// How many junctions are on the longest path down to a list.
pub spec fn Stream.height(self) -> Int {
  claim result >= 0

  match self {
    :list(_) => 0
    :junction(junction) => 1 + max(junction.left.height(), junction.right.height())
  }
}

pub inline fn Stream.head(self) -> Int {
  match self {
    :list(cursor) => cursor.head
    :junction(junction) => junction.head
  }
}

// Whether any of its lists was opened as repeating.
pub inline fn Stream.repeats(self) -> Bool {
  match self {
    :list(cursor) => cursor.opened_as is :repeating
    :junction(junction) => junction.restart is not none
  }
}

fn Stream.place(self) -> Place {
  claim @fits(result)
  claim @rows_from(result, @head()) == @rows(@head())
  claim terminates

  proof inputs_have_rows(self)
  match self {
    :list(cursor) => :list(cursor.at)
    :junction(junction) => {
      :junction(Box.of(Places { left: junction.left.place(), right: junction.right.place() }))
    }
  }
}

pub proof fn head_is_least(stream: Stream) {
  claim stream.head() == ended or stream.has(stream.head())
  claim every key: Int {
    if stream.has(key) { stream.head() <= key < ended }
  }

  match stream {
    :list(list) => cursor.head_is_least(list)
    :junction(junction) => {
      head_is_least(junction.left)
      head_is_least(junction.right)
    }
  }
}

// A stream has rows for just the keys that it has, and only one for each unless it repeats.
pub proof fn rows_match_keys(stream: Stream) {
  claim every key: Int { stream.has(key) == (stream.rows(key).size > 0) }
  claim every key: Int { stream.repeats() or stream.rows(key).size <= 1 }

  match stream {
    :list(list) => cursor.rows_match_keys(list)
    :junction(junction) => {
      rows_match_keys(junction.left)
      rows_match_keys(junction.right)
    }
  }
}

pub fn Stream.connect(
  mode: JunctionMode,
  operation: Operation,
  take left: Stream,
  take right: Stream,
  edit bus: Bus,
) -> Stream {
  claim every key: Int {
    result.has(key) == match mode {
      :intersection => (old left).has(key) and (old right).has(key)
      :merge => (old left).has(key) or (old right).has(key)
    }
  }

  claim every key: Int {
    result.rows(key) == joined(mode, operation, (old left).rows(key), (old right).rows(key))
  }

  claim result.repeats() == ((old left).repeats() or (old right).repeats())
  claim terminates

  proof has_rows(left)
  proof has_rows(right)
  head = settle(mode, edit left, edit right, edit bus)
  proof has_rows(left)
  proof has_rows(right)
  restart: Place? = if left.repeats() or right.repeats() { right.place() } else { none }
  :junction(Box.of(Junction { mode, operation, left, right, head, restart }))
}

// Returns the next row's value, and moves past that row. The value is none if it overflowed.
pub fn Stream.pull(edit self, edit bus: Bus) -> Int? {
  proved require @head() != ended

  spec pulled = (old self).head()

  // It takes the first row of the least key, and leaves every other row as it was.
  claim (old self).rows(pulled) == [result] + @rows(pulled)
  claim every key: Int { key == pulled or @rows(key) == (old self).rows(key) }
  claim @repeats() == (old self).repeats()
  claim terminates

  proof has_rows(self)
  if not @repeats() {
    value = @pull_unique(edit bus)
    proof has_rows(self)
    return value
  }

  value = @read(edit bus)
  if not @step(edit bus) {
    proof has_rows(self)
    @skip(@head() + 1, edit bus)
    proof has_rows(self)
  }

  value
}

// Returns the next row's value, and moves nothing.
fn Stream.read(edit self, edit bus: Bus) -> Int? {
  proved require @head() != ended

  claim @rows(@head()).size > 0 and result == @rows(@head())[0]
  claim @stays_at_key_of(old self) and @rows(@head()) == (old self).rows(@head())
  claim terminates

  proof inputs_have_rows(self)
  match edit self {
    :list(cursor) => cursor.read(edit bus)
    :junction(junction) => {
      if junction.right.head() != junction.head { return junction.left.read(edit bus) }
      if junction.left.head() != junction.head { return junction.right.read(edit bus) }
      left = junction.left.read(edit bus)
      right = junction.right.read(edit bus)
      combine(junction.operation, left, right)
    }
  }
}

// Moves to the next row if it has the same key, and returns whether it did.
fn Stream.step(edit self, edit bus: Bus) -> Bool {
  proved require @head() != ended

  claim result == ((old self).rows(@head()).size > 1)
  claim @rows(@head()) == (old self).rows(@head())[if result { 1 } else { 0 }..]
  claim @stays_at_key_of(old self)
  claim terminates

  proof has_rows(self)
  proof inputs_have_rows(self)
  match edit self {
    :list(cursor) => cursor.step(edit bus)
    :junction(junction) => {
      restart = junction.restart else return false
      if junction.right.head() != junction.head or not junction.right.step(edit bus) {
        if junction.left.head() != junction.head or not junction.left.step(edit bus) {
          return false
        }

        junction.right.go_back(restart, junction.head, edit bus)
      }

      bus.spend_comparison()
      true
    }
  }
}

// If the stream is at this key, it returns to a place where it was earlier in that key.
fn Stream.go_back(edit self, place: Place, key: Int, edit bus: Bus) {
  proved require @fits(place)

  claim @rows(@head())
    == if @head() == key { (old self).rows_from(place, key) } else { (old self).rows(@head()) }
  claim @stays_at_key_of(old self)
  claim terminates

  proof inputs_have_rows(self)
  if @head() != key { return }
  match edit self {
    :list(cursor) => {
      :list(index) = place else panic("a place has its stream's shape")
      cursor.go_back(index, edit bus)
    }
    :junction(junction) => {
      :junction(places) = place else panic("a place has its stream's shape")
      junction.left.go_back(places.left, key, edit bus)
      junction.right.go_back(places.right, key, edit bus)
    }
  }
}

// A pull for a stream that doesn't repeat, in which each list moves on as soon as it's read.
fn Stream.pull_unique(edit self, edit bus: Bus) -> Int? {
  proved require @head() != ended and not @repeats()

  claim every key: Int {
    @has(key) == ((old self).has(key) and key > (old self).head())
  }

  claim (old self).rows((old self).head()) == [result]
  claim @keeps_rows_of(old self) and not @repeats()
  claim terminates

  proof inputs_have_rows(self)
  match edit self {
    :list(cursor) => cursor.pull(edit bus)
    :junction(junction) => {
      proof head_is_least(junction.left)
      proof head_is_least(junction.right)
      value = if junction.left.head() < junction.right.head() {
        junction.left.pull_unique(edit bus)
      } else if junction.right.head() < junction.left.head() {
        junction.right.pull_unique(edit bus)
      } else {
        left = junction.left.pull_unique(edit bus)
        right = junction.right.pull_unique(edit bus)
        combine(junction.operation, left, right)
      }

      junction.head = settle(junction.mode, edit junction.left, edit junction.right, edit bus)
      proof has_rows(junction.left)
      proof has_rows(junction.right)
      value
    }
  }
}

// Drops the keys below the target.
pub fn Stream.skip(edit self, target: Int, edit bus: Bus) {
  decreases 2 * @height()

  claim every key: Int { @has(key) == ((old self).has(key) and key >= target) }
  claim @keeps_rows_of(old self) and @repeats() == (old self).repeats()
  claim @head() >= target
  claim @height() == (old self).height()
  claim terminates

  match edit self {
    :list(cursor) => cursor.skip(target, edit bus)
    :junction(junction) => if junction.head < target {
      // allow(deep-input): Each skip is on an input of the last, and there are only 32 registers.
      junction.left.skip(target, edit bus)

      // An intersection's right input catches up as it settles, which may take it further.
      if junction.mode is :merge { junction.right.skip(target, edit bus) }
      junction.head = settle(junction.mode, edit junction.left, edit junction.right, edit bus)
      if junction.restart is not none { junction.restart = junction.right.place() }
      proof has_rows(junction.left)
      proof has_rows(junction.right)
    }
  }

  proof head_is_least(old self)
  proof inputs_have_rows(old self)
}

// Returns a junction's head after its inputs have moved. An intersection's inputs first leapfrog
// each other, until they agree or one runs out.
fn settle(mode: JunctionMode, edit left: Stream, edit right: Stream, edit bus: Bus) -> Int {
  decreases 2 * max(left.height(), right.height()) + 1

  claim result == next_head(mode, left.head(), right.head())
  claim if mode is :merge { identical(left, old left) and identical(right, old right) }
  claim if mode is :intersection { left.head() == right.head() or result == ended }
  claim share_same_keys(left, right, old left, old right)
  claim left.keeps_rows_of(old left) and right.keeps_rows_of(old right)
  claim left.repeats() == (old left).repeats() and right.repeats() == (old right).repeats()
  claim left.head() >= (old left).head()
  claim left.height() == (old left).height() and right.height() == (old right).height()
  claim terminates

  loop {
    // Each leap raises the lower head, and no head is above `ended`.
    decreases (ended - left.head()) + (ended - right.head())

    // An input only drops keys below the other's head, and none of those can be in both.
    invariant share_same_keys(left, right, old left, old right)

    bus.spend_comparison()
    head = next_head(mode, left.head(), right.head())
    if mode is :merge or left.head() == right.head() or head == ended { return head }
    proof head_is_least(left)
    proof head_is_least(right)
    if left.head() < head { left.skip(head, edit bus) } else { right.skip(head, edit bus) }
  }
}

spec fn share_same_keys(left: Stream, right: Stream, old_left: Stream, old_right: Stream) -> Bool {
  every key: Int {
    (left.has(key) and right.has(key)) == (old_left.has(key) and old_right.has(key))
  }
}

fn next_head(mode: JunctionMode, left: Int, right: Int) -> Int {
  match mode {
    :intersection => max(left, right)
    :merge => min(left, right)
  }
}

fn combine(operation: Operation, left: Int?, right: Int?) -> Int? {
  operation.apply(try left, try right)
}
