// A position in one sorted list, or in a part of one. It only moves back over rows that have its
// head's key.

part proofs/cursor

import ./buffer { Buffer }
import ./bus { Bus }
import ./memory { Entry, OpenedAs, SortedList, Span, whole_list }

// The head of a stream that has run out. It's above every key and no target is above it, so
// comparisons need no special case for it.
pub const ended = Int.max_value()

pub type Cursor {
  buffer: Buffer,
  pub readonly at: Int,
  // The index after its last entry. The buffer knows nothing of it, and may read ahead past it.
  end: Int,
  pub readonly head: Int,
  pub readonly opened_as: OpenedAs,
}
  claim 0 <= @at <= @end <= @buffer.size() and @head == head_at(@buffer.list.entries[..@end], @at)
  claim @opened_as is :repeating or @buffer.list.kind is :unique

spec fn head_at(entries: [Entry], index: Int) -> Int {
  if 0 <= index < entries.size { entries[index].key } else { ended }
}

// Its list, as far as its own end.
spec fn Cursor.entries(self) -> [Entry] { @buffer.list.entries[..@end] }

// Whether this key is still to come.
pub spec fn Cursor.has(self, key: Int) -> Bool {
  any index in 0..@end { index >= @at and @buffer.list.entries[index].key == key }
}

// The values that are still to come with this key, in order.
pub spec fn Cursor.rows(self, key: Int) -> [Int?] { @rows_from(@at, key) }

// The same, if it were at this index.
pub spec fn Cursor.rows_from(self, index: Int, key: Int) -> [Int?] {
  values_from(@entries(), index, key)
}

spec fn values_from(entries: [Entry], index: Int, key: Int) -> [Int?] {
  decreases entries.size - index

  if not 0 <= index < entries.size { return [] }
  later = values_from(entries, index + 1, key)
  if entries[index].key == key { [some(Int(entries[index].value))] + later } else { later }
}

// Whether its head would be the same at this index.
pub spec fn Cursor.fits(self, index: Int) -> Bool {
  0 <= index <= @end and head_at(@entries(), index) == @head
}

// Whether it's on the same list, with the same end, and opened in the same way.
pub spec fn Cursor.is_on_list_of(self, before: Cursor) -> Bool {
  identical(@buffer.list, before.buffer.list)
    and @end == before.end
    and @opened_as == before.opened_as
}

pub fn Cursor.new(
  take list: Frozen<SortedList>,
  edit bus: Bus,
  opened_as: OpenedAs = :unique,
  span: Span = whole_list,
) -> Cursor {
  proved require opened_as is :repeating or list.kind is :unique

  claim result.opened_as == opened_as
  claim every key: Int {
    result.has(key) == any entry in (old list).entries_in(span) { entry.key == key }
  }

  claim every key: Int { result.rows(key) == (old list).rows_in(span, key) }

  (at, end) = span.bounds(list.entries.size)
  proof values_are_filtered(list.entries[..end], at)
  var buffer = Buffer(list, bus.hardware)
  head = probe(edit buffer, at, end, edit bus)
  Cursor { buffer, at, end, head, opened_as }
}

// Returns the head's value, and moves to the next entry.
pub fn Cursor.pull(edit self, edit bus: Bus) -> Int {
  proved require @head != ended and @opened_as is :unique

  claim every key: Int { @has(key) == ((old self).has(key) and key > old @head) }
  claim (old self).rows(old @head) == [some(result)]
  claim every key: Int { key == old @head or @rows(key) == (old self).rows(key) }
  claim @is_on_list_of(old self)

  proof has_one_value(@entries(), @at)
  value = @buffer.load(@at, edit bus).value
  @at += 1
  @head = probe(edit @buffer, @at, @end, edit bus)
  value
}

// Returns the head's value, and stays there.
pub fn Cursor.read(edit self, edit bus: Bus) -> Int {
  proved require @head != ended

  claim @rows(@head).size > 0 and @rows(@head)[0] == result
  claim @is_on_list_of(old self) and @at == old @at

  @buffer.load(@at, edit bus).value
}

// Moves to the next entry if it has the same key, and returns whether it did.
pub fn Cursor.step(edit self, edit bus: Bus) -> Bool {
  proved require @head != ended

  claim result == ((old self).rows(@head).size > 1)
  claim @rows(@head) == (old self).rows(@head)[if result { 1 } else { 0 }..]
  claim every key: Int { key == @head or @rows(key) == (old self).rows(key) }
  claim @is_on_list_of(old self) and @head == old @head

  proof has_values(@entries(), @at + 1)
  if @opened_as is :unique or probe(edit @buffer, @at + 1, @end, edit bus) != @head { return false }
  @at += 1
  true
}

// Returns to an entry that has the head's key. It's tested again, so its line may be fetched again.
pub fn Cursor.go_back(edit self, index: Int, edit bus: Bus) {
  proved require @fits(index)

  claim @is_on_list_of(old self) and @at == index and @head == old @head
  claim every key: Int { key == @head or @rows(key) == (old self).rows(key) }

  proof passes_others(@entries(), min(index, @at), max(index, @at))
  if index == @at { return }
  (@at, @head) = (index, probe(edit @buffer, index, @end, edit bus))
}

// Drops the keys below the target. It gallops in doubling strides until it overshoots, and then
// halves the last stride, so passing n entries takes about 2 log n probes.
pub fn Cursor.skip(edit self, target: Int, edit bus: Bus) {
  claim every key: Int { @has(key) == ((old self).has(key) and key >= target) }
  claim every key: Int { key < target or @rows(key) == (old self).rows(key) }
  claim @is_on_list_of(old self)
  claim @head >= target
  claim terminates

  if @head >= target { return }
  var low = @at, high = @at, head = @head, stride = 1
  while head < target {
    // The key at `low` is too small, and `head` is the key at `high`.
    invariant @at <= low <= high <= @end and head == head_at(@entries(), high)
    invariant head_at(@entries(), low) < target and stride >= 1

    low = high
    high = min(low + stride, @end)
    head = probe(edit @buffer, high, @end, edit bus)
    stride *= 2
  }

  while low + 1 < high {
    // From here on, the key at `high` is large enough.
    invariant @at <= low <= high <= @end and head == head_at(@entries(), high)
    invariant head_at(@entries(), low) < target <= head

    middle = (low + high) / 2
    key = probe(edit @buffer, middle, @end, edit bus)
    if key < target { low = middle } else { (high, head) = (middle, key) }
  }

  proof passes_others(@entries(), @at, high)
  (@at, @head) = (high, head)
}

// Returns the key at an index. At the end, it reads nothing and gives `ended`.
inline fn probe(edit buffer: Buffer, index: Int, end: Int, edit bus: Bus) -> Int {
  proved require 0 <= index <= end <= buffer.size()

  bus.spend_comparison()
  if index == end { ended } else { buffer.load(index, edit bus).key }
}
