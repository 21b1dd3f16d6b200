import ./hardware { Hardware }

fn buffer_of(size: Size) -> Buffer {
  Buffer(Frozen.of(SortedList(List.filled_by(size, n => Entry { key: u32(n), value: 0 }))))
}

test "the first load waits for its line, and the lines that are read ahead follow it" {
  var bus = Bus(Hardware {}), buffer = buffer_of(100)
  expect buffer.load(0, edit bus).key == 0
  expect bus.now == 8 + 40 and bus.bytes_fetched == 4 * 64
  _ = buffer.load(7, edit bus)
  expect bus.now == 48
  _ = buffer.load(8, edit bus)
  expect bus.now == 56 and bus.bytes_fetched == 5 * 64
}

test "a scan fetches each byte of its list once, and none after it" {
  size = each(0, 1, 7, 8, 9, 33, 1000)
  var bus = Bus(Hardware {}), buffer = buffer_of(size)
  for index in 0..size { _ = buffer.load(index, edit bus) }
  expect bus.bytes_fetched == 8 * size
}

test "one buffer's reading ahead delays another buffer" {
  var bus = Bus(Hardware { latency_cycles: 0 }), first = buffer_of(100), second = buffer_of(8)
  _ = first.load(0, edit bus)
  _ = second.load(0, edit bus)
  expect bus.now == 5 * 8
}

// A plain model of the memory system, which moves bytes one cycle at a time.
type Transfer { bytes_left: Int, delay_left: Int }

type Model {
  hardware: Hardware,
  list_size: Int,
  transfers: List<Transfer> = [],
  // Each buffer's lines, with their transfers, from the least recently used to the most.
  held: List<List<(Int, Int)>> = [[], []],
  last_line: List<Int> = [-1, -1],
  now: Int = 0,
  bytes: Int = 0,
  queue_cycles: Int = 0,
}

fn Model.tick(edit self) {
  var is_port_busy = false
  for edit transfer in @transfers {
    if transfer.bytes_left <= 0 {
      transfer.delay_left -= 1
    } else if is_port_busy {
      @queue_cycles += 1
    } else {
      transfer.bytes_left -= @hardware.port_bytes_per_cycle
      is_port_busy = true
    }
  }

  @now += 1
}

fn Model.touch(edit self, buffer: Int, line: Int) -> Int {
  var transfer = @transfers.size
  if @held[buffer].find_where(pair => pair.0 == line) is some(at) {
    transfer = @held[buffer].remove(at).1
  } else {
    bytes = 8 * List.filled_by(@list_size, n => n).count(n => n / @hardware.line_entries == line)
    @bytes += bytes
    @transfers.push(Transfer { bytes_left: bytes, delay_left: @hardware.latency_cycles })
  }

  @held[buffer].push((line, transfer))
  if @held[buffer].size > @hardware.buffer_lines { _ = @held[buffer].remove(0) }
  transfer
}

fn Model.load(edit self, buffer: Int, index: Int) {
  line = index / @hardware.line_entries
  if line == @last_line[buffer] { return }
  wanted = @touch(buffer, line)
  if line == @last_line[buffer] + 1 {
    last = min(line + @hardware.read_ahead_lines, (@list_size - 1) / @hardware.line_entries)
    for ahead in line + 1..=last { _ = @touch(buffer, ahead) }
  }

  @last_line[buffer] = line
  while @transfers[wanted].bytes_left > 0 or @transfers[wanted].delay_left > 0 { @tick() }
}

type Few = u16 where it < 5
type Load { is_second: Bool, index: u8, pause: Few }

test "buffers keep the same time as a model that ticks" (knobs: [Few; 5], loads: List<Load>) {
  hardware = Hardware {
    line_entries: 1 + knobs[0],
    read_ahead_lines: knobs[1],
    buffer_lines: knobs[1] + 1 + knobs[2],
    port_bytes_per_cycle: 1 + 3 * knobs[3],
    latency_cycles: 5 * knobs[4],
  }

  var bus = Bus(hardware), buffers = [buffer_of(23), buffer_of(23)]
  var model = Model { hardware, list_size: 23 }
  for load in loads {
    index = Int(load.index) % 23
    expect buffers[Int(load.is_second)].load(index, edit bus).key == index
    model.load(Int(load.is_second), index)
    expect (bus.now, bus.bytes_fetched) == (model.now, model.bytes)
    bus.spend(load.pause)
    for _ in 0..load.pause { model.tick() }
  }

  expect bus.stall_cycles == model.now - loads.sum(load => Int(load.pause))
  while model.transfers.any(transfer => transfer.bytes_left > 0) { model.tick() }
  expect bus.queue_cycles == model.queue_cycles
}
