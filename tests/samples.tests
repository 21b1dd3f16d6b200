// Lists and bits of code that several files of tests use.

import streamcpu { Builder, Entry, Memory, StreamRegister }

// A list's keys and values, which are shorter to write than its entries.
pub type Rows = List<(u32, i32)>

pub fn entries_of(rows: Rows) -> List<Entry> { rows.map(((key, value)) => Entry { key, value }) }

// A shop's lists, by customer. Orders and payments repeat keys, and each has one that's no
// customer's.
pub const customers: Rows = [(1, 2), (2, 7), (3, 3)]
pub const orders: Rows = [(1, 10), (1, 20), (3, 30), (3, 40), (3, 40), (4, 50)]
pub const payments: Rows = [(3, 1), (3, 2), (5, 9)]

// A memory whose only list is the customers.
pub fn just_customers() -> Memory {
  var memory = Memory()
  _ = memory.add(entries_of(customers))
  memory
}

// A memory whose only list has every key below `size`, each with the value 1.
pub fn keys_below(size: Size) -> Memory {
  var memory = Memory()
  _ = memory.add(List.filled_by(size, n => Entry { key: u32(n), value: 1 }))
  memory
}

// Pulls a row and emits it, unless the stream has ended.
pub fn emit_next(edit code: Builder, stream: StreamRegister) {
  (key, value, done) = (code.register(), code.register(), code.label())
  code.pull(key, value, stream, done)
  code.emit(key, value)
  code.place(done)
}

// Pulls a row and does nothing with it.
pub fn drop_next(edit code: Builder, stream: StreamRegister) {
  (ignored, done) = (code.register(), code.label())
  code.pull(ignored, ignored, stream, done)
  code.place(done)
}
