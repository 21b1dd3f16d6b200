// The processor's memory, which holds numbered lists and is read-only while a program runs.

pub data Entry { key: u32, value: i32 }

pub const entry_bytes = 8

pub type SortedList { pub readonly entries: List<Entry> }
  claim keys_rise(@entries)

pub spec fn keys_rise(entries: [Entry]) -> Bool {
  every later in 0..entries.size {
    every earlier in 0..later { entries[earlier].key < entries[later].key }
  }
}

// The value that's stored with a key, or none if the key isn't there.
pub spec fn SortedList.value(self, key: Int) -> Int? {
  claim every entry in @entries {
    if entry.key == key { result == Int(entry.value) }
  }

  index = try @entries.find_where(entry => entry.key == key)
  Int(@entries[index].value)
}

// The key at this index isn't greater than the one before it.
pub data OutOfOrder { index: Int }

pub OutOfOrder is Shown {
  fn text(self) -> Text {
    "the key of entry {@index} isn't greater than the one before it"
  }
}

pub fn SortedList.new(take entries: List<Entry>) -> SortedList fails OutOfOrder {
  claim succeeds == keys_rise(old entries)
  claim if succeeds { result.entries == old entries }

  for index in 1..entries.size {
    if entries[index].key <= entries[index - 1].key { fail OutOfOrder { index } }
  }

  SortedList { entries }
}

pub type Memory { lists: List<Frozen<SortedList>> }

pub fn Memory.new() -> Memory { Memory { lists: [] } }

// Stores a list whose keys strictly rise, and returns the number that programs name it by. Lists
// are numbered from 0, in the order that they're added.
pub fn Memory.add(edit self, take entries: List<Entry>) -> Int fails OutOfOrder {
  claim succeeds == keys_rise(old entries)
  claim if succeeds {
    @list(result) is some(stored) and stored.entries == old entries
  }

  claim every number: Int {
    (succeeds and number == result and (old self).list(number) is none)
      or identical(@list(number), (old self).list(number))
  }

  @lists.push(Frozen.of(SortedList.new(entries)))
  @lists.size - 1
}

internal fn Memory.list(self, number: Int) -> Frozen<SortedList>? { try @lists.get(number) }
