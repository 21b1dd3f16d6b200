import ./hardware { Hardware }

// The keys are 1, 3, 5 and so on, and each value is its entry's index.
fn odd_keys(size: Size) -> Frozen<SortedList> {
  Frozen.of(SortedList(List.filled_by(size, n => Entry { key: u32(2 * n + 1), value: i32(n) })))
}

test "a skip lands on the first key at or above its target, from every place in a short list" {
  for size in 0..20 {
    for start in 0..=size {
      for target in -1..2 * size + 3 {
        var bus = Bus(Hardware {}), cursor = Cursor(odd_keys(size), edit bus)
        for index in 0..start { expect cursor.pull(edit bus) == index }
        cursor.skip(target, edit bus)
        index = max(start, target / 2)
        expect cursor.head == if index < size { 2 * index + 1 } else { ended }
      }
    }
  }
}

test "the largest key isn't mistaken for the end" {
  var bus = Bus(Hardware {})
  list = SortedList([Entry { key: 0, value: 1 }, Entry { key: 0xffff_ffff, value: -2 }])
  var cursor = Cursor(Frozen.of(list), edit bus)
  cursor.skip(Int.min_value(), edit bus)
  expect cursor.head == 0
  cursor.skip(0xffff_ffff, edit bus)
  expect cursor.head == 0xffff_ffff
  cursor.skip(each(1 << 32, Int.max_value()), edit bus)
  expect cursor.head == ended
}

test "a long skip fetches only a few lines" {
  var bus = Bus(Hardware {}), cursor = Cursor(odd_keys(100_000), edit bus)
  cursor.skip(150_000, edit bus)
  expect cursor.head == 150_001
  expect bus.bytes_fetched <= 2 * 17 * 64
}

test "a part yields just its own entries that the list has, after any skip" {
  numbers = [Int.min_value(), Int.max_value()] + List.filled_by(14, n => n - 3)
  span = Span { position: each(numbers), count: each(numbers) }
  for size in 0..9 {
    for target in 0..2 * size + 2 {
      var bus = Bus(Hardware {}), cursor = Cursor(odd_keys(size), edit bus, span: span)
      cursor.skip(target, edit bus)
      for index in target / 2..size {
        if span.position <= index < i128(span.position) + span.count {
          expect cursor.head == 2 * index + 1 and cursor.pull(edit bus) == index
        }
      }

      expect cursor.head == ended
    }
  }
}

test "a part's last row doesn't step to the next, even if it has the same key" {
  list = SortedList(List.filled_by(5, n => Entry { key: 7, value: i32(n) }), :repeating)
  var bus = Bus(Hardware {})
  var cursor = Cursor(Frozen.of(list), edit bus, :repeating, Span { position: 1, count: 2 })
  expect cursor.read(edit bus) == 1 and cursor.step(edit bus)
  expect cursor.read(edit bus) == 2 and not cursor.step(edit bus)
}
