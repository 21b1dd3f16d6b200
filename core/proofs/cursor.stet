// Lemmas about a cursor's keys, and the values that its list has for each.

part of cursor

pub proof fn head_is_least(cursor: Cursor) {
  claim cursor.head == ended or cursor.has(cursor.head)
  claim every key: Int {
    if cursor.has(key) { cursor.head <= key < ended }
  }
}

pub proof fn rows_match_keys(cursor: Cursor) {
  claim every key: Int { cursor.has(key) == (cursor.rows(key).size > 0) }
  claim every key: Int { cursor.opened_as is :repeating or cursor.rows(key).size <= 1 }

  has_values(cursor.entries(), cursor.at)
  if cursor.opened_as is :unique { has_one_value(cursor.entries(), cursor.at) }
}

proof fn values_are_filtered(entries: [Entry], index: Int) {
  decreases entries.size - index

  require 0 <= index <= entries.size

  claim every key: Int {
    values_from(entries, index, key)
      == entries[index..].filter(entry => entry.key == key).map(entry => some(Int(entry.value)))
  }

  if index < entries.size { values_are_filtered(entries, index + 1) }
}

proof fn has_values(entries: [Entry], index: Int) {
  decreases entries.size - index

  require 0 <= index <= entries.size

  claim every key: Int {
    (values_from(entries, index, key).size > 0)
      == any later in 0..entries.size { later >= index and entries[later].key == key }
  }

  if index < entries.size { has_values(entries, index + 1) }
}

proof fn has_one_value(entries: [Entry], index: Int) {
  decreases entries.size - index

  require 0 <= index <= entries.size, memory.keys_rise(entries)

  claim every key: Int { values_from(entries, index, key).size <= 1 }

  if index < entries.size {
    has_one_value(entries, index + 1)
    has_values(entries, index + 1)
  }
}

// Moving over some entries only changes the values of their own keys.
proof fn passes_others(entries: [Entry], from: Int, to: Int) {
  decreases to - from

  require 0 <= from <= to <= entries.size

  claim every key: Int {
    if every index in from..to { entries[index].key != key } {
      values_from(entries, from, key) == values_from(entries, to, key)
    }
  }

  if from < to { passes_others(entries, from + 1, to) }
}
