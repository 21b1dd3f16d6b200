import /tests/plain_memory { PlainMemory }

fn buffer_of(size: Size, bus: Bus) -> Buffer {
  list = SortedList(List.filled_by(size, n => Entry { key: u32(n), value: 0 }))
  Buffer(Frozen.of(list), bus.hardware)
}

test "the first load waits for its line, and the lines that are read ahead follow it" {
  var bus = Bus(Hardware {}), buffer = buffer_of(100, bus)
  expect buffer.load(0, edit bus).key == 0
  expect bus.now == 8 + 40 and bus.bytes_fetched == 4 * 64
  _ = buffer.load(7, edit bus)
  expect bus.now == 48
  _ = buffer.load(8, edit bus)
  expect bus.now == 56 and bus.bytes_fetched == 5 * 64
}

test "a scan fetches each byte of its list once, and none after it" {
  size = each(0, 1, 7, 8, 9, 33, 1000)
  var bus = Bus(Hardware {}), buffer = buffer_of(size, bus)
  for index in 0..size { _ = buffer.load(index, edit bus) }
  expect bus.bytes_fetched == 8 * size
}

// Searching the held lines for each request would take billions of steps, which no test is allowed.
test "the largest buffer is quick to fill, to search and to replace lines in" {
  (lines, size) = (65_535, 100_000)
  var bus = Bus(Hardware { line_entries: 1, buffer_lines: u16(lines) })
  var buffer = buffer_of(size, bus)
  for index in 0..size { _ = buffer.load(index, edit bus) }
  for index in reverse size - lines..size { _ = buffer.load(index, edit bus) }
  expect bus.bytes_fetched == 8 * size
  _ = buffer.load(size - lines - 1, edit bus)
  expect bus.bytes_fetched == 8 * (size + 1)
}

test "one buffer's reading ahead delays another buffer" {
  var bus = Bus(Hardware { latency_cycles: 0 })
  var first = buffer_of(100, bus)
  var second = buffer_of(8, bus)
  _ = first.load(0, edit bus)
  _ = second.load(0, edit bus)
  expect bus.now == 5 * 8
}

type Few = u16 where it < 5
type Load { is_second: Bool, index: u8, pause: Few }

test "buffers keep the same time as a model that ticks" (knobs: [Few; 5], loads: List<Load>) {
  hardware = Hardware {
    line_entries: 1 + knobs[0],
    read_ahead_lines: knobs[1],
    buffer_lines: knobs[1] + 1 + knobs[2],
    port_bytes_per_cycle: 1 + 3 * knobs[3],
    latency_cycles: 5 * knobs[4],
  }

  var bus = Bus(hardware), buffers = [buffer_of(23, bus), buffer_of(23, bus)]
  var model = PlainMemory(hardware)
  for _ in buffers { _ = model.add_buffer(23) }
  for load in loads {
    index = Int(load.index) % 23
    expect buffers[Int(load.is_second)].load(index, edit bus).key == index
    model.load(Int(load.is_second), index)
    expect (bus.now, bus.bytes_fetched) == (model.now, model.bytes)
    bus.spend(load.pause)
    model.pass(load.pause)
  }

  expect bus.stall_cycles == model.now - loads.sum(load => Int(load.pause))
  expect bus.queue_cycles == model.final_queue_cycles()
}
