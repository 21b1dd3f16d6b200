// Lemmas about which keys of a stream have rows.
//
// Use `head_is_least` in a proof that's only about keys, and `rows_match_keys` in one about rows.
// In code that goes down into a junction, `inputs_have_rows` gives the latter for both inputs.

part of stream

// A stream's head is its least key, or `ended` if it has none.
pub proof fn head_is_least(stream: Stream) {
  claim stream.head() == ended or stream.has(stream.head())
  claim every key: Int {
    if stream.has(key) { stream.head() <= key < ended }
  }

  match stream {
    :list(list) => cursor.head_is_least(list)
    :junction(junction) => {
      head_is_least(junction.left)
      head_is_least(junction.right)
    }
  }
}

// Every stream's rows agree with its keys.
pub proof fn rows_match_keys(stream: Stream) {
  claim stream.rows_agree_with_keys()

  // This gives the facts about the head, and the rest follow from the inputs'.
  head_is_least(stream)
  match stream {
    :list(list) => cursor.rows_match_keys(list)
    :junction(junction) => {
      rows_match_keys(junction.left)
      rows_match_keys(junction.right)
    }
  }
}

// The same goes for both inputs of a junction, and its right one has a row where it would restart.
proof fn inputs_have_rows(stream: Stream) {
  claim if stream is :junction(junction) {
    junction.left.rows_agree_with_keys() and junction.right.rows_agree_with_keys()
  }

  claim if stream is :junction(junction) and junction.restart is some(restart) {
    junction.right.head() == ended
      or junction.right.rows_from(restart, junction.right.head()).size > 0
  }

  if stream is :junction(junction) {
    rows_match_keys(junction.left)

    // The prover can find this step itself, but the claim rests on both inputs alike.
    rows_match_keys(junction.right)
    if junction.restart is some(restart) { place_has_rows(junction.right, restart) }
  }
}

proof fn place_has_rows(stream: Stream, place: Place) {
  require stream.fits(place)

  claim stream.head() == ended or stream.rows_from(place, stream.head()).size > 0

  if stream is :junction(junction) and place is :junction(places) {
    place_has_rows(junction.left, places.left)
    place_has_rows(junction.right, places.right)
  }
}
