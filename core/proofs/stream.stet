// Lemmas about which keys of a stream have rows.

part of stream

pub proof fn head_is_least(stream: Stream) {
  claim stream.head() == ended or stream.has(stream.head())
  claim every key: Int {
    if stream.has(key) { stream.head() <= key < ended }
  }

  match stream {
    :list(list) => cursor.head_is_least(list)
    :junction(junction) => {
      head_is_least(junction.left)
      head_is_least(junction.right)
    }
  }
}

// A stream has rows for just the keys that it has, and only one for each unless it repeats.
pub proof fn rows_match_keys(stream: Stream) {
  claim every key: Int { stream.has(key) == (stream.rows(key).size > 0) }
  claim every key: Int { stream.repeats() or stream.rows(key).size <= 1 }

  match stream {
    :list(list) => cursor.rows_match_keys(list)
    :junction(junction) => {
      rows_match_keys(junction.left)
      rows_match_keys(junction.right)
    }
  }
}

// The least key with a row is the head.
pub proof fn has_rows(stream: Stream) {
  claim every key: Int { stream.has(key) == (stream.rows(key).size > 0) }
  claim every key: Int { stream.repeats() or stream.rows(key).size <= 1 }
  claim (stream.head() != ended) == (stream.rows(stream.head()).size > 0)
  claim every key: Int {
    if stream.rows(key).size > 0 { stream.head() <= key < ended }
  }

  rows_match_keys(stream)
}

// Each input of a junction has rows for its key just if that's its own head, and so has a restart.
proof fn inputs_have_rows(stream: Stream) {
  claim if stream is :junction(junction) {
    knows_rows(junction.left) and knows_rows(junction.right)
  }

  claim if stream is :junction(junction) and junction.restart is some(restart) {
    junction.right.head() == ended
      or junction.right.rows_from(restart, junction.right.head()).size > 0
  }

  if stream is :junction(junction) {
    has_rows(junction.left)
    has_rows(junction.right)
    if junction.restart is some(restart) { place_has_rows(junction.right, restart) }
  }
}

spec fn knows_rows(stream: Stream) -> Bool {
  every key: Int { stream.has(key) == (stream.rows(key).size > 0) }
    and (stream.head() != ended) == (stream.rows(stream.head()).size > 0)
    and every key: Int { stream.rows(key).size == 0 or stream.head() <= key < ended }
}

proof fn place_has_rows(stream: Stream, place: Place) {
  require stream.fits(place)

  claim stream.head() == ended or stream.rows_from(place, stream.head()).size > 0

  if stream is :junction(junction) and place is :junction(places) {
    place_has_rows(junction.left, places.left)
    place_has_rows(junction.right, places.right)
  }
}
