// The processor's memory, which holds numbered lists and is read-only while a program runs.

pub data Entry { key: u32, value: i32 }

pub const entry_bytes = 8

// How a list was stored, which says whether it may repeat a key.
pub type ListKind = unique | repeating

// How a stream opens a list, which decides what its pulls cost. A list of either kind can be opened
// as repeating, but only a unique one as unique.
pub type OpenedAs = unique | repeating

pub type SortedList { pub readonly entries: List<Entry>, pub readonly kind: ListKind }
  claim keys_never_fall(@entries)
  claim if @kind is :unique { keys_rise(@entries) }

pub spec fn keys_never_fall(entries: [Entry]) -> Bool {
  every later in 0..entries.size {
    every earlier in 0..later { entries[earlier].key <= entries[later].key }
  }
}

pub spec fn keys_rise(entries: [Entry]) -> Bool {
  every later in 0..entries.size {
    every earlier in 0..later { entries[earlier].key < entries[later].key }
  }
}

// The values that are stored with a key, in order. They're optional, as a stream's values are.
pub spec fn SortedList.rows(self, key: Int) -> [Int?] {
  @entries.filter(entry => entry.key == key).map(entry => some(Int(entry.value)))
}

// A part of a list, which is `count` positions from `position` on. It only has the entries that the
// list has there, so any two numbers will do.
pub data Span { position: Int, count: Int }

pub const whole_list = Span { position: 0, count: Int.max_value() }

// The entries that a list has in a part, as they're stored.
pub spec fn SortedList.entries_in(self, span: Span) -> [Entry] {
  claim if span == whole_list { result == @entries }

  first = max(span.position, 0)
  end = min(span.position + span.count, @entries.size)
  if first < end { @entries[first..end] } else { [] }
}

// The values that a part has with a key, in order.
pub spec fn SortedList.rows_in(self, span: Span, key: Int) -> [Int?] {
  @entries_in(span).filter(entry => entry.key == key).map(entry => some(Int(entry.value)))
}

// Returns the index of its first entry in a list of this size, and the index after its last.
pub fn Span.bounds(self, size: Size) -> (Int, Int) {
  claim 0 <= result.0 <= result.1 <= size
  claim every index in 0..size {
    (result.0 <= index < result.1) == (@position <= index < @position + @count)
  }

  (first, count) = (@position.clamp(0, size), max(@count, 0))

  // This is the lesser of position + count and size, worked out so that it can't overflow.
  end = min(@position, size - count) + count
  (first, max(first, end))
}

// The key at this index can't follow the one before it, in this kind of list.
pub data OutOfOrder { index: Int, kind: ListKind }

pub OutOfOrder is Shown {
  fn text(self) -> Text {
    match @kind {
      :unique => "the key of entry {@index} isn't greater than the one before it"
      :repeating => "the key of entry {@index} is less than the one before it"
    }
  }
}

pub fn SortedList.new(take entries: List<Entry>, kind: ListKind = :unique) -> SortedList
    fails OutOfOrder {
  claim succeeds
    == if kind is :unique { keys_rise(old entries) } else { keys_never_fall(old entries) }

  claim if succeeds { result.entries == old entries and result.kind == kind }

  for index in 1..entries.size {
    (before, key) = (entries[index - 1].key, entries[index].key)
    if key < before or (key == before and kind is :unique) { fail OutOfOrder { index, kind } }
  }

  SortedList { entries, kind }
}

pub type Memory { lists: List<Frozen<SortedList>> }

pub fn Memory.new() -> Memory { Memory { lists: [] } }

// Stores a list whose keys strictly rise, and returns the number that programs name it by. Lists
// are numbered from 0, in the order that they're added.
pub fn Memory.add(edit self, take entries: List<Entry>) -> Int fails OutOfOrder {
  claim succeeds == keys_rise(old entries)
  claim if succeeds {
    @list(result) is some(stored) and stored.entries == old entries and stored.kind is :unique
  }

  claim every number: Int {
    (succeeds and number == result and (old self).list(number) is none)
      or identical(@list(number), (old self).list(number))
  }

  @lists.push(Frozen.of(SortedList.new(entries)))
  @lists.size - 1
}

// The same for a list whose keys never fall. Programs have to open it with `open_repeating`.
pub fn Memory.add_repeating(edit self, take entries: List<Entry>) -> Int fails OutOfOrder {
  claim succeeds == keys_never_fall(old entries)
  claim if succeeds {
    @list(result) is some(stored) and stored.entries == old entries and stored.kind is :repeating
  }

  // A refusal names the first entry whose key falls.
  claim if fails refusal {
    0 < refusal.index < (old entries).size
      and (old entries)[refusal.index].key < (old entries)[refusal.index - 1].key
      and keys_never_fall((old entries)[..refusal.index])
  }

  claim every number: Int {
    (succeeds and number == result and (old self).list(number) is none)
      or identical(@list(number), (old self).list(number))
  }

  @lists.push(Frozen.of(SortedList.new(entries, :repeating)))
  @lists.size - 1
}

internal fn Memory.list(self, number: Int) -> Frozen<SortedList>? { try @lists.get(number) }
