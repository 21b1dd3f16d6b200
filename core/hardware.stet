// The costs and sizes that an experiment can vary. No cost or size changes a program's answers.

pub type Positive = u16 where it > 0

pub data Hardware {
  // Memory is fetched in lines of this many 8-byte entries. Each list starts on a new line.
  line_entries: Positive = 8,
  // How many lines each buffer holds.
  buffer_lines: Positive = 8,
  // How many further lines a buffer asks for when it moves from one line to the next.
  read_ahead_lines: u16 = 3,
  port_bytes_per_cycle: Positive = 8,
  // The delay between a line's turn on the port and its arrival. Other lines overlap with it.
  latency_cycles: u16 = 40,
  // What the stream unit takes to test a key from a list, or to compare two streams' heads.
  compare_cycles: u16 = 1,
  mispredict_cycles: u16 = 12,
  // A watchdog, which traps a program that tries to run more instructions than this.
  instruction_limit: Size? = none,
} where read_ahead_lines < buffer_lines, "a buffer must hold its current line and those read ahead"
