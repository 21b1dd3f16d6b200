// A small buffer of one list's lines. Streams and scalar loads both read through one of these, so
// that a difference between their programs comes from the instructions and not from the memory.

import lru { Lru }
import ./bus { Bus }
import ./hardware { Hardware }
import ./memory { Entry, SortedList }

pub type Buffer { pub readonly list: Frozen<SortedList>, held: HeldLines }

type HeldLines {
  // When each line arrives, by its number. Memory can't change, so its entries needn't be copied.
  arrivals: Lru<Int, Int>,
  // The indexes in the line that was read last.
  first: Int = 0,
  end: Int = 0,
}

pub fn Buffer.new(take list: Frozen<SortedList>, hardware: Hardware) -> Buffer {
  // Only the count of lines is limited, so they weigh nothing.
  arrivals = Lru<Int, Int>.new(max_entries: hardware.buffer_lines, max_weight: 0)
  Buffer { list, held: HeldLines { arrivals } }
}

pub fn Buffer.size(self) -> Size { @list.entries.size }

// Returns an entry, after any stall for its line.
pub inline fn Buffer.load(edit self, index: Int, edit bus: Bus) -> Entry {
  // Every entry that's read comes through here, so nothing beyond a list is ever read.
  proved require 0 <= index < @size()

  if not @held.first <= index < @held.end { @held.enter_line(@list, index, edit bus) }
  @list.entries[index]
}

fn HeldLines.enter_line(edit self, list: SortedList, index: Int, edit bus: Bus) {
  proved require 0 <= index < list.entries.size

  width: Int = bus.hardware.line_entries
  number = index / width
  arrival = @request(list, number, edit bus)

  // Reading ahead after a jump would waste the port on lines that a search passes over.
  if number * width == @end {
    for ahead in number + 1..number + 1 + bus.hardware.read_ahead_lines {
      if ahead * width >= list.entries.size { break }
      _ = @request(list, ahead, edit bus)
    }
  }

  @first = number * width
  @end = @first + width
  bus.wait_until(arrival)
}

// Returns when a line arrives. If it isn't held, it's fetched in place of the least recently used.
fn HeldLines.request(edit self, list: SortedList, number: Int, edit bus: Bus) -> Int {
  proved require 0 <= number * bus.hardware.line_entries < list.entries.size

  if @arrivals.get(number) is some(arrival) { return arrival }

  first = number * bus.hardware.line_entries
  arrival = bus.fetch(list, first, min(first + bus.hardware.line_entries, list.entries.size))
  _ = @arrivals.put(number, arrival, weight: 0)
  arrival
}
