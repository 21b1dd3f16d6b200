// A small buffer of one list's lines. Streams and scalar loads both read through one of these, so
// that a difference between their programs comes from the instructions and not from the memory.

import ./bus { Bus }
import ./memory { Entry, SortedList }

// A line that has been asked for. Memory can't change, so its entries needn't be copied here.
type Line { number: Int, arrival: Int, last_use: Int }

pub type Buffer { pub readonly list: Frozen<SortedList>, held: HeldLines = HeldLines {} }

type HeldLines {
  lines: List<Line> = [],
  uses: Int = 0,
  // The indexes in the line that was read last.
  first: Int = 0,
  end: Int = 0,
}

pub fn Buffer.new(take list: Frozen<SortedList>) -> Buffer { Buffer { list } }

pub fn Buffer.size(self) -> Size { @list.entries.size }

// Returns an entry, after any stall for its line.
pub inline fn Buffer.load(edit self, index: Int, edit bus: Bus) -> Entry {
  // Every entry that's read comes through here, so nothing beyond a list is ever read.
  proved require 0 <= index < @size()

  if not @held.first <= index < @held.end { @held.enter_line(@list, index, edit bus) }
  @list.entries[index]
}

fn HeldLines.enter_line(edit self, list: SortedList, index: Int, edit bus: Bus) {
  proved require 0 <= index < list.entries.size

  width: Int = bus.hardware.line_entries
  number = index / width
  arrival = @request(list, number, edit bus)

  // Reading ahead after a jump would waste the port on lines that a search passes over.
  if number * width == @end {
    for ahead in number + 1..number + 1 + bus.hardware.read_ahead_lines {
      if ahead * width >= list.entries.size { break }
      _ = @request(list, ahead, edit bus)
    }
  }

  @first = number * width
  @end = @first + width
  bus.wait_until(arrival)
}

// Returns when a line arrives. If it isn't held, it's fetched in place of the least recently used.
fn HeldLines.request(edit self, list: SortedList, number: Int, edit bus: Bus) -> Int {
  proved require 0 <= number * bus.hardware.line_entries < list.entries.size

  @uses += 1
  if edit @lines.first_where(held => held.number == number) is some(found) {
    found.last_use = @uses
    return found.arrival
  }

  first = number * bus.hardware.line_entries
  arrival = bus.fetch(list, first, min(first + bus.hardware.line_entries, list.entries.size))
  line = Line { number, arrival, last_use: @uses }
  if @lines.size < bus.hardware.buffer_lines {
    @lines.push(line)
  } else {
    oldest = @lines.find_min_by(held => held.last_use) else panic("a full buffer has a line")
    @lines[oldest] = line
  }

  arrival
}
