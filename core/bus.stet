// The one memory port that all buffers share, and the processor's clock.

import ./hardware { Hardware }
import ./memory { SortedList, entry_bytes }

pub type Bus {
  pub readonly hardware: Hardware,
  pub readonly now: Int = 0,
  // When the port will have carried every line that has been asked for.
  free_at: Int = 0,
  pub readonly bytes_fetched: Int = 0,
  pub readonly stall_cycles: Int = 0,
  pub readonly queue_cycles: Int = 0,
}

pub fn Bus.new(hardware: Hardware) -> Bus { Bus { hardware } }

pub fn Bus.spend(edit self, cycles: u16) { @now += cycles }

pub fn Bus.spend_comparison(edit self) { @spend(@hardware.compare_cycles) }

// Queues a fetch of a list's entries first..end, and returns the cycle when they'll arrive.
pub fn Bus.fetch(edit self, list: SortedList, first: Int, end: Int) -> Int {
  // Every byte that's fetched comes through here, so nothing beyond a list is ever fetched.
  proved require 0 <= first < end <= list.entries.size

  claim @bytes_fetched == old @bytes_fetched + 8 * (end - first)

  // These bytes get a turn of their own, after all earlier ones, that's long enough to carry them.
  claim (@free_at - max(@now, old @free_at)) * @hardware.port_bytes_per_cycle >= 8 * (end - first)
  claim result == @free_at + @hardware.latency_cycles

  bytes = list.entries[first..end].size * entry_bytes
  start = max(@now, @free_at)
  @queue_cycles += start - @now
  @bytes_fetched += bytes
  @free_at = start + bytes.ceil_div(@hardware.port_bytes_per_cycle)
  @free_at + @hardware.latency_cycles
}

// Stalls the processor until a line has arrived.
pub fn Bus.wait_until(edit self, arrival: Int) {
  claim @now == max(old @now, arrival)

  stall = max(arrival - @now, 0)
  @stall_cycles += stall
  @now += stall
}
