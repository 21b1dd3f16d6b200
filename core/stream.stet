// A stream of keys and values, which is a list or the combined output of two other streams. Every
// stream keeps its next key, called its head, ready.
//
// A stream that repeats goes through a key's rows as an odometer does, with its right input moving
// fastest. No head changes until the key's last row is pulled, so going back over the rows only has
// to restore each list's index, and never repeats a search.
//
// The terms that the claims use are in stream_meaning.stet, and the lemmas are in proofs/.

part proofs/stream, stream_meaning

import ./bus { Bus }
import ./cursor { Cursor, ended }
import ./operation { Operation }
import ./pairs { all_pairs, combined, with_each }

pub type JunctionMode = intersection | merge
pub type Stream = list(Cursor) | junction(Box<Junction>)

// An index for each list in a stream. It holds no rows.
type Place = list(Int) | junction(Box<Places>)
type Places { left: Place, right: Place }

pub type Junction {
  mode: JunctionMode,
  operation: Operation,
  left: Stream,
  right: Stream,
  head: Int,
  // Where the right input starts again for each left row, or none if neither input repeats. That's
  // in the middle of a key if the input was partly read before it was connected.
  restart: Place?,
}
  claim @head == next_head(@mode, @left.head(), @right.head())
  claim if @mode is :intersection { @left.head() == @right.head() or @head == ended }
  claim (@restart is not none) == (@left.repeats() or @right.repeats())
  claim if @restart is some(place) { @right.fits(place) }

pub inline fn Stream.head(self) -> Int {
  match self {
    :list(cursor) => cursor.head
    :junction(junction) => junction.head
  }
}

// Whether any of its lists was opened as repeating.
pub inline fn Stream.repeats(self) -> Bool {
  match self {
    :list(cursor) => cursor.opened_as is :repeating
    :junction(junction) => junction.restart is not none
  }
}

pub fn Stream.connect(
  mode: JunctionMode,
  operation: Operation,
  take left: Stream,
  take right: Stream,
  edit bus: Bus,
) -> Stream {
  claim every key: Int {
    result.has(key) == match mode {
      :intersection => (old left).has(key) and (old right).has(key)
      :merge => (old left).has(key) or (old right).has(key)
    }
  }

  claim every key: Int {
    result.rows(key) == joined(mode, operation, (old left).rows(key), (old right).rows(key))
  }

  claim result.repeats() == ((old left).repeats() or (old right).repeats())
  claim terminates

  proof rows_match_keys(left)
  proof rows_match_keys(right)
  head = settle(mode, edit left, edit right, edit bus)
  proof rows_match_keys(left)
  proof rows_match_keys(right)
  restart: Place? = if left.repeats() or right.repeats() { right.place() } else { none }
  :junction(Box.of(Junction { mode, operation, left, right, head, restart }))
}

// Returns the next row's value, and moves past that row. The value is none if it overflowed.
pub fn Stream.pull(edit self, edit bus: Bus) -> Int? {
  proved require @head() != ended

  spec pulled = (old self).head()

  // It takes the first row of the least key, and leaves every other row as it was.
  claim (old self).rows(pulled) == [result] + @rows(pulled)
  claim every key: Int { key == pulled or @rows(key) == (old self).rows(key) }
  claim @repeats() == (old self).repeats()
  claim terminates

  proof rows_match_keys(self)
  if not @repeats() {
    value = @pull_unique(edit bus)
    proof rows_match_keys(self)
    return value
  }

  value = @read(edit bus)
  if not @step(edit bus) {
    proof rows_match_keys(self)
    @skip(@head() + 1, edit bus)
    proof rows_match_keys(self)
  }

  value
}

// Returns the next row's value, and moves nothing.
fn Stream.read(edit self, edit bus: Bus) -> Int? {
  proved require @head() != ended

  claim @rows(@head()).size > 0 and result == @rows(@head())[0]
  claim @stays_at_key_of(old self) and @rows(@head()) == (old self).rows(@head())
  claim terminates

  proof inputs_have_rows(self)
  match edit self {
    :list(cursor) => cursor.read(edit bus)
    :junction(junction) => {
      if junction.right.head() != junction.head { return junction.left.read(edit bus) }
      if junction.left.head() != junction.head { return junction.right.read(edit bus) }
      left = junction.left.read(edit bus)
      right = junction.right.read(edit bus)
      combine(junction.operation, left, right)
    }
  }
}

// Moves to the next row if it has the same key, and returns whether it did.
fn Stream.step(edit self, edit bus: Bus) -> Bool {
  proved require @head() != ended

  claim result == ((old self).rows(@head()).size > 1)
  claim @rows(@head()) == (old self).rows(@head())[if result { 1 } else { 0 }..]
  claim @stays_at_key_of(old self)
  claim terminates

  proof rows_match_keys(self)
  proof inputs_have_rows(self)
  match edit self {
    :list(cursor) => cursor.step(edit bus)
    :junction(junction) => {
      restart = junction.restart else return false
      if junction.right.head() != junction.head or not junction.right.step(edit bus) {
        if junction.left.head() != junction.head or not junction.left.step(edit bus) {
          return false
        }

        junction.right.go_back(restart, junction.head, edit bus)
      }

      bus.spend_comparison()
      true
    }
  }
}

// Where its lists are now.
fn Stream.place(self) -> Place {
  claim @fits(result)
  claim @rows_from(result, @head()) == @rows(@head())
  claim terminates

  proof inputs_have_rows(self)
  match self {
    :list(cursor) => :list(cursor.at)
    :junction(junction) => {
      :junction(Box.of(Places { left: junction.left.place(), right: junction.right.place() }))
    }
  }
}

// If the stream is at this key, it returns to a place where it was earlier in that key.
fn Stream.go_back(edit self, place: Place, key: Int, edit bus: Bus) {
  proved require @fits(place)

  claim @rows(@head())
    == if @head() == key { (old self).rows_from(place, key) } else { (old self).rows(@head()) }
  claim @stays_at_key_of(old self)
  claim terminates

  proof inputs_have_rows(self)
  if @head() != key { return }
  match edit self {
    :list(cursor) => {
      :list(index) = place else panic("a place has its stream's shape")
      cursor.go_back(index, edit bus)
    }
    :junction(junction) => {
      :junction(places) = place else panic("a place has its stream's shape")
      junction.left.go_back(places.left, key, edit bus)
      junction.right.go_back(places.right, key, edit bus)
    }
  }
}

// A pull for a stream that doesn't repeat, in which each list moves on as soon as it's read.
fn Stream.pull_unique(edit self, edit bus: Bus) -> Int? {
  proved require @head() != ended and not @repeats()

  claim every key: Int {
    @has(key) == ((old self).has(key) and key > (old self).head())
  }

  claim (old self).rows((old self).head()) == [result]
  claim @keeps_rows_of(old self) and not @repeats()
  claim terminates

  proof inputs_have_rows(self)
  match edit self {
    :list(cursor) => cursor.pull(edit bus)
    :junction(junction) => {
      proof head_is_least(junction.left)
      proof head_is_least(junction.right)
      value = if junction.left.head() < junction.right.head() {
        junction.left.pull_unique(edit bus)
      } else if junction.right.head() < junction.left.head() {
        junction.right.pull_unique(edit bus)
      } else {
        left = junction.left.pull_unique(edit bus)
        right = junction.right.pull_unique(edit bus)
        combine(junction.operation, left, right)
      }

      junction.head = settle(junction.mode, edit junction.left, edit junction.right, edit bus)
      proof rows_match_keys(junction.left)
      proof rows_match_keys(junction.right)
      value
    }
  }
}

// Drops the keys below the target.
pub fn Stream.skip(edit self, target: Int, edit bus: Bus) {
  decreases 2 * @height()

  claim every key: Int { @has(key) == ((old self).has(key) and key >= target) }
  claim @keeps_rows_of(old self) and @repeats() == (old self).repeats()
  claim @head() >= target
  claim @height() == (old self).height()
  claim terminates

  match edit self {
    :list(cursor) => cursor.skip(target, edit bus)
    :junction(junction) => if junction.head < target {
      // allow(deep-input): Each skip is on an input of the last, and there are only 32 registers.
      junction.left.skip(target, edit bus)

      // An intersection's right input catches up as it settles, which may take it further.
      if junction.mode is :merge { junction.right.skip(target, edit bus) }
      junction.head = settle(junction.mode, edit junction.left, edit junction.right, edit bus)
      if junction.restart is not none { junction.restart = junction.right.place() }
      proof rows_match_keys(junction.left)
      proof rows_match_keys(junction.right)
    }
  }

  proof head_is_least(old self)
  proof inputs_have_rows(old self)
}

// Returns a junction's head after its inputs have moved. An intersection's inputs first leapfrog
// each other, until they agree or one runs out.
fn settle(mode: JunctionMode, edit left: Stream, edit right: Stream, edit bus: Bus) -> Int {
  decreases 2 * max(left.height(), right.height()) + 1

  claim result == next_head(mode, left.head(), right.head())
  claim if mode is :merge { identical(left, old left) and identical(right, old right) }
  claim if mode is :intersection { left.head() == right.head() or result == ended }
  claim share_same_keys(left, right, old left, old right)
  claim left.keeps_rows_of(old left) and right.keeps_rows_of(old right)
  claim left.repeats() == (old left).repeats() and right.repeats() == (old right).repeats()
  claim left.head() >= (old left).head()
  claim left.height() == (old left).height() and right.height() == (old right).height()
  claim terminates

  loop {
    // Each leap raises the lower head, and no head is above `ended`.
    decreases (ended - left.head()) + (ended - right.head())

    // An input only drops keys below the other's head, and none of those can be in both.
    invariant share_same_keys(left, right, old left, old right)

    bus.spend_comparison()
    head = next_head(mode, left.head(), right.head())
    if mode is :merge or left.head() == right.head() or head == ended { return head }
    proof head_is_least(left)
    proof head_is_least(right)
    if left.head() < head { left.skip(head, edit bus) } else { right.skip(head, edit bus) }
  }
}

fn next_head(mode: JunctionMode, left: Int, right: Int) -> Int {
  match mode {
    :intersection => max(left, right)
    :merge => min(left, right)
  }
}

fn combine(operation: Operation, left: Int?, right: Int?) -> Int? {
  operation.apply(try left, try right)
}
