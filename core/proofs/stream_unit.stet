// A lemma about the rows of a stream register.

part of stream_unit

// A register has rows for just the keys that it has, and only one for each unless it repeats.
pub proof fn rows_match_keys(unit: StreamUnit, register: StreamRegister) {
  claim every key: Int {
    unit.has(register, key) == (unit.rows(register, key).size > 0)
  }

  claim every key: Int { unit.repeats(register) or unit.rows(register, key).size <= 1 }

  if unit.streams[register] is some(found) { stream.rows_match_keys(found) }
}
