// A position in one sorted list. It only moves back over rows that have its head's key.

import ./buffer { Buffer }
import ./bus { Bus }
import ./memory { Entry, ListKind, SortedList }

// The head of a stream that has run out. It's above every key and no target is above it, so
// comparisons need no special case for it.
pub const ended = Int.max_value()

pub type Cursor {
  buffer: Buffer,
  pub readonly at: Int,
  pub readonly head: Int,
  // Whether the list was opened as repeating, whatever its keys are.
  pub readonly repeats: Bool,
}
  claim 0 <= @at <= @buffer.size() and @head == head_at(@buffer.list.entries, @at)

spec fn head_at(entries: [Entry], index: Int) -> Int {
  if 0 <= index < entries.size { entries[index].key } else { ended }
}

// Whether this key is still to come.
pub spec fn Cursor.has(self, key: Int) -> Bool {
  any index in 0..@buffer.size() { index >= @at and @buffer.list.entries[index].key == key }
}

pub spec fn Cursor.value(self, key: Int) -> Int? { @buffer.list.value(key) }

pub proof fn head_is_least(cursor: Cursor) {
  claim cursor.head == ended or cursor.has(cursor.head)
  claim every key: Int {
    if cursor.has(key) { cursor.head <= key < ended }
  }
}

pub fn Cursor.new(
  take list: Frozen<SortedList>,
  edit bus: Bus,
  kind: ListKind = :unique,
) -> Cursor {
  claim every key: Int {
    result.has(key) == any entry in (old list).entries { entry.key == key }
  }

  claim every key: Int { result.value(key) == (old list).value(key) }

  var buffer = Buffer(list, bus.hardware)
  head = probe(edit buffer, 0, edit bus)
  Cursor { buffer, at: 0, head, repeats: kind is :repeating }
}

// Returns the head's value, and moves to the next entry.
pub fn Cursor.pull(edit self, edit bus: Bus) -> Int {
  proved require @head != ended

  claim every entry in @buffer.list.entries {
    if entry.key == old @head { result == entry.value }
  }

  claim every key: Int { @has(key) == ((old self).has(key) and key > old @head) }
  claim result == (old self).value(old @head)
  claim every key: Int { @value(key) == (old self).value(key) }

  value = @buffer.load(@at, edit bus).value
  @at += 1
  @head = probe(edit @buffer, @at, edit bus)
  value
}

// Returns the head's value, and stays there.
pub fn Cursor.read(edit self, edit bus: Bus) -> Int { @buffer.load(@at, edit bus).value }

// Moves to the next entry if it has the same key, and returns whether it did.
pub fn Cursor.step(edit self, edit bus: Bus) -> Bool {
  if not @repeats or probe(edit @buffer, @at + 1, edit bus) != @head { return false }
  @at += 1
  true
}

// Returns to an entry that has the head's key. It's tested again, so its line may be fetched again.
pub fn Cursor.go_back(edit self, index: Int, edit bus: Bus) {
  if index == @at { return }
  (@at, @head) = (index, probe(edit @buffer, index, edit bus))
}

// Drops the keys below the target. It gallops in doubling strides until it overshoots, and then
// halves the last stride, so passing n entries takes about 2 log n probes.
pub fn Cursor.skip(edit self, target: Int, edit bus: Bus) {
  claim every key: Int { @has(key) == ((old self).has(key) and key >= target) }
  claim every key: Int { @value(key) == (old self).value(key) }
  claim @head >= target
  claim terminates

  if @head >= target { return }
  var low = @at, high = @at, head = @head, stride = 1
  while head < target {
    // The key at `low` is too small, and `head` is the key at `high`.
    invariant @at <= low <= high <= @buffer.size() and head == head_at(@buffer.list.entries, high)
    invariant head_at(@buffer.list.entries, low) < target and stride >= 1

    low = high
    high = min(low + stride, @buffer.size())
    head = probe(edit @buffer, high, edit bus)
    stride *= 2
  }

  while low + 1 < high {
    // From here on, the key at `high` is large enough.
    invariant @at <= low <= high <= @buffer.size() and head == head_at(@buffer.list.entries, high)
    invariant head_at(@buffer.list.entries, low) < target <= head

    middle = (low + high) / 2
    key = probe(edit @buffer, middle, edit bus)
    if key < target { low = middle } else { (high, head) = (middle, key) }
  }

  (@at, @head) = (high, head)
}

// Returns the key at an index. The index just after the last reads nothing, and gives `ended`.
inline fn probe(edit buffer: Buffer, index: Int, edit bus: Bus) -> Int {
  proved require 0 <= index <= buffer.size()

  bus.spend_comparison()
  if index == buffer.size() { ended } else { buffer.load(index, edit bus).key }
}
