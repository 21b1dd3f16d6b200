// A plain model of the memory system, which moves bytes one cycle at a time.

import streamcpu { Hardware }

type Transfer { bytes_left: Int, delay_left: Int }

fn Transfer.has_arrived(self) -> Bool { @bytes_left <= 0 and @delay_left <= 0 }

type PlainBuffer {
  list_size: Int,
  // Its lines, with their transfers' numbers, from the least recently used to the most.
  held: List<(Int, Int)> = [],
  last_line: Int = -1,
}

pub type PlainMemory {
  hardware: Hardware,
  buffers: List<PlainBuffer> = [],
  transfers: List<Transfer> = [],
  // How many of the first transfers have arrived, and so need no more ticks.
  arrived: Int = 0,
  pub readonly now: Int = 0,
  pub readonly bytes: Int = 0,
  pub readonly stall_cycles: Int = 0,
  queue_cycles: Int = 0,
}

pub fn PlainMemory.new(hardware: Hardware) -> PlainMemory { PlainMemory { hardware } }

// Returns the number of a new, empty buffer.
pub fn PlainMemory.add_buffer(edit self, list_size: Int) -> Int {
  @buffers.push(PlainBuffer { list_size })
  @buffers.size - 1
}

pub fn PlainMemory.pass(edit self, cycles: Int) {
  for _ in 0..cycles { @tick() }
}

pub fn PlainMemory.load(edit self, buffer: Int, index: Int) {
  line = index / @hardware.line_entries
  if line == @buffers[buffer].last_line { return }
  wanted = @touch(buffer, line)
  if line == @buffers[buffer].last_line + 1 {
    final_line = (@buffers[buffer].list_size - 1) / @hardware.line_entries
    for ahead in line + 1..=min(line + @hardware.read_ahead_lines, final_line) {
      _ = @touch(buffer, ahead)
    }
  }

  @buffers[buffer].last_line = line
  while not @transfers[wanted].has_arrived() {
    @tick()
    @stall_cycles += 1
  }
}

// The cycles that lines will have waited for the port, once it has carried them all.
pub fn PlainMemory.final_queue_cycles(take self) -> Int {
  while @arrived < @transfers.size { @tick() }
  @queue_cycles
}

fn PlainMemory.tick(edit self) {
  var is_port_busy = false
  for edit transfer in @transfers[@arrived..] {
    if transfer.bytes_left <= 0 {
      transfer.delay_left -= 1
    } else if is_port_busy {
      @queue_cycles += 1
    } else {
      transfer.bytes_left -= @hardware.port_bytes_per_cycle
      is_port_busy = true
    }
  }

  while @arrived < @transfers.size and @transfers[@arrived].has_arrived() { @arrived += 1 }
  @now += 1
}

fn PlainMemory.touch(edit self, number: Int, line: Int) -> Int {
  edit buffer = @buffers[number]
  var transfer = @transfers.size
  if buffer.held.find_where(pair => pair.0 == line) is some(at) {
    transfer = buffer.held.remove(at).1
  } else {
    indexes = List.filled_by(buffer.list_size, n => n)
    bytes = 8 * indexes.count(n => n / @hardware.line_entries == line)
    @bytes += bytes
    @transfers.push(Transfer { bytes_left: bytes, delay_left: @hardware.latency_cycles })
  }

  buffer.held.push((line, transfer))
  if buffer.held.size > @hardware.buffer_lines { _ = buffer.held.remove(0) }
  transfer
}
