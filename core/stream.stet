// A stream of keys and values, which is a list or the combined output of two other streams. Every
// stream keeps its next key, called its head, ready.
//
// A stream that repeats goes through a key's rows as an odometer does, with its right input moving
// fastest. No head changes until the key's last row is pulled, so going back over the rows only has
// to restore each list's index, and never repeats a search.

import ./bus { Bus }
import ./cursor { Cursor, ended }
import ./operation { Operation }

pub type Kind = intersection | merge
pub type Stream = list(Cursor) | junction(Box<Junction>)

// An index for each list in a stream. It holds no rows.
type Place = list(Int) | junction(Box<Places>)
type Places { left: Place, right: Place }

pub type Junction {
  kind: Kind,
  operation: Operation,
  left: Stream,
  right: Stream,
  head: Int,
  // Where the right input starts again for each left row, or none if neither input repeats. That's
  // in the middle of a key if the input was partly read before it was connected.
  restart: Place?,
}
  claim @head == next_head(@kind, @left.head(), @right.head())
  claim if @kind is :intersection { @left.head() == @right.head() or @head == ended }

// Whether this key is still to come. This is what it means to intersect or merge.
pub spec fn Stream.has(self, key: Int) -> Bool {
  match self {
    :list(cursor) => cursor.has(key)
    :junction(junction) => match junction.kind {
      :intersection => junction.left.has(key) and junction.right.has(key)
      :merge => junction.left.has(key) or junction.right.has(key)
    }
  }
}

// The value that will come with a key that the stream has, or none if it overflows.
pub spec fn Stream.value(self, key: Int) -> Int? {
  match self {
    :list(cursor) => cursor.value(key)
    :junction(junction) => joined_value(junction.operation, junction.left, junction.right, key)
  }
}

// A key that's in both inputs gets their two values combined, and any other keeps the one it has.
pub spec fn joined_value(operation: Operation, left: Stream, right: Stream, key: Int) -> Int? {
  if not right.has(key) { return left.value(key) }
  if not left.has(key) { return right.value(key) }
  operation.outcome(try left.value(key), try right.value(key))
}

// Whether each key that's still to come has the value that it had before.
pub spec fn Stream.keeps_values_of(self, before: Stream) -> Bool {
  every key: Int {
    if @has(key) { @value(key) == before.value(key) }
  }
}

// How many junctions are on the longest path down to a list.
pub spec fn Stream.height(self) -> Int {
  claim result >= 0

  match self {
    :list(_) => 0
    :junction(junction) => 1 + max(junction.left.height(), junction.right.height())
  }
}

pub inline fn Stream.head(self) -> Int {
  match self {
    :list(cursor) => cursor.head
    :junction(junction) => junction.head
  }
}

// Whether any of its lists was opened as repeating.
pub inline fn Stream.repeats(self) -> Bool {
  match self {
    :list(cursor) => cursor.repeats
    :junction(junction) => junction.restart is not none
  }
}

fn Stream.place(self) -> Place {
  match self {
    :list(cursor) => :list(cursor.at)
    :junction(junction) => {
      :junction(Box.of(Places { left: junction.left.place(), right: junction.right.place() }))
    }
  }
}

pub proof fn head_is_least(stream: Stream) {
  claim stream.head() == ended or stream.has(stream.head())
  claim every key: Int {
    if stream.has(key) { stream.head() <= key < ended }
  }

  match stream {
    :list(list) => cursor.head_is_least(list)
    :junction(junction) => {
      head_is_least(junction.left)
      head_is_least(junction.right)
    }
  }
}

pub fn Stream.connect(
  kind: Kind,
  operation: Operation,
  take left: Stream,
  take right: Stream,
  edit bus: Bus,
) -> Stream {
  claim every key: Int {
    result.has(key) == match kind {
      :intersection => (old left).has(key) and (old right).has(key)
      :merge => (old left).has(key) or (old right).has(key)
    }
  }

  claim every key: Int {
    if result.has(key) {
      result.value(key) == joined_value(operation, old left, old right, key)
    }
  }

  claim terminates

  head = settle(kind, edit left, edit right, edit bus)
  restart: Place? = if left.repeats() or right.repeats() { right.place() } else { none }
  :junction(Box.of(Junction { kind, operation, left, right, head, restart }))
}

// Returns the next row's value, and moves past that row. The value is none if it overflowed.
pub fn Stream.pull(edit self, edit bus: Bus) -> Int? {
  if not @repeats() { return @pull_unique(edit bus) }
  value = @read(edit bus)
  if not @step(edit bus) { @skip(@head() + 1, edit bus) }
  value
}

// Returns the next row's value, and moves nothing.
fn Stream.read(edit self, edit bus: Bus) -> Int? {
  match edit self {
    :list(cursor) => cursor.read(edit bus)
    :junction(junction) => {
      if junction.right.head() != junction.head { return junction.left.read(edit bus) }
      if junction.left.head() != junction.head { return junction.right.read(edit bus) }
      left = junction.left.read(edit bus)
      right = junction.right.read(edit bus)
      combine(junction.operation, left, right)
    }
  }
}

// Moves to the next row if it has the same key, and returns whether it did.
fn Stream.step(edit self, edit bus: Bus) -> Bool {
  match edit self {
    :list(cursor) => cursor.step(edit bus)
    :junction(junction) => {
      restart = junction.restart else return false
      if junction.right.head() != junction.head or not junction.right.step(edit bus) {
        if junction.left.head() != junction.head or not junction.left.step(edit bus) {
          return false
        }

        junction.right.go_back(restart, junction.head, edit bus)
      }

      bus.spend_comparison()
      true
    }
  }
}

// If the stream is at this key, it returns to a place where it was earlier in that key.
fn Stream.go_back(edit self, place: Place, key: Int, edit bus: Bus) {
  if @head() != key { return }
  match edit self {
    :list(cursor) => {
      :list(index) = place else panic("a place has its stream's shape")
      cursor.go_back(index, edit bus)
    }
    :junction(junction) => {
      :junction(places) = place else panic("a place has its stream's shape")
      junction.left.go_back(places.left, key, edit bus)
      junction.right.go_back(places.right, key, edit bus)
    }
  }
}

// A pull for a stream that doesn't repeat, in which each list moves on as soon as it's read.
fn Stream.pull_unique(edit self, edit bus: Bus) -> Int? {
  proved require @head() != ended

  claim every key: Int {
    @has(key) == ((old self).has(key) and key > (old self).head())
  }

  claim result == (old self).value((old self).head())
  claim @keeps_values_of(old self)
  claim terminates

  match edit self {
    :list(cursor) => cursor.pull(edit bus)
    :junction(junction) => {
      proof head_is_least(junction.left)
      proof head_is_least(junction.right)
      value = if junction.left.head() < junction.right.head() {
        junction.left.pull_unique(edit bus)
      } else if junction.right.head() < junction.left.head() {
        junction.right.pull_unique(edit bus)
      } else {
        left = junction.left.pull_unique(edit bus)
        right = junction.right.pull_unique(edit bus)
        combine(junction.operation, left, right)
      }

      junction.head = settle(junction.kind, edit junction.left, edit junction.right, edit bus)
      value
    }
  }
}

// Drops the keys below the target.
pub fn Stream.skip(edit self, target: Int, edit bus: Bus) {
  decreases 2 * @height()

  claim every key: Int { @has(key) == ((old self).has(key) and key >= target) }
  claim @keeps_values_of(old self)
  claim @head() >= target
  claim @height() == (old self).height()
  claim terminates

  match edit self {
    :list(cursor) => cursor.skip(target, edit bus)
    :junction(junction) => if junction.head < target {
      // allow(deep-input): Each skip is on an input of the last, and there are only 32 registers.
      junction.left.skip(target, edit bus)

      // An intersection's right input catches up as it settles, which may take it further.
      if junction.kind is :merge { junction.right.skip(target, edit bus) }
      junction.head = settle(junction.kind, edit junction.left, edit junction.right, edit bus)
      if junction.restart is not none { junction.restart = junction.right.place() }
    }
  }

  proof head_is_least(old self)
}

// Returns a junction's head after its inputs have moved. An intersection's inputs first leapfrog
// each other, until they agree or one runs out.
fn settle(kind: Kind, edit left: Stream, edit right: Stream, edit bus: Bus) -> Int {
  decreases 2 * max(left.height(), right.height()) + 1

  claim result == next_head(kind, left.head(), right.head())
  claim if kind is :merge { identical(left, old left) and identical(right, old right) }
  claim if kind is :intersection { left.head() == right.head() or result == ended }
  claim share_same_keys(left, right, old left, old right)
  claim left.keeps_values_of(old left) and right.keeps_values_of(old right)
  claim left.head() >= (old left).head()
  claim left.height() == (old left).height() and right.height() == (old right).height()
  claim terminates

  loop {
    // Each leap raises the lower head, and no head is above `ended`.
    decreases (ended - left.head()) + (ended - right.head())

    // An input only drops keys below the other's head, and none of those can be in both.
    invariant share_same_keys(left, right, old left, old right)

    bus.spend_comparison()
    head = next_head(kind, left.head(), right.head())
    if kind is :merge or left.head() == right.head() or head == ended { return head }
    proof head_is_least(left)
    proof head_is_least(right)
    if left.head() < head { left.skip(head, edit bus) } else { right.skip(head, edit bus) }
  }
}

spec fn share_same_keys(left: Stream, right: Stream, old_left: Stream, old_right: Stream) -> Bool {
  every key: Int {
    (left.has(key) and right.has(key)) == (old_left.has(key) and old_right.has(key))
  }
}

fn next_head(kind: Kind, left: Int, right: Int) -> Int {
  match kind {
    :intersection => max(left, right)
    :merge => min(left, right)
  }
}

fn combine(operation: Operation, left: Int?, right: Int?) -> Int? {
  operation.apply(try left, try right)
}
