fn entries_of(keys: [u32]) -> List<Entry> { keys.map(key => Entry { key, value: 0 }) }

test "lists are numbered in the order that they're added" {
  var memory = Memory.new()
  expect memory.add([]) == 0
  expect memory.add(entries_of([0, 0xffff_ffff])) == 1
  expect memory.list(1) is some(list) and list.entries == entries_of([0, 0xffff_ffff])
  expect memory.list(each(-1, 2)) is none
}

test "a list with a falling or repeated key is refused, and takes no number" {
  var memory = Memory.new()
  expect memory.add(entries_of([2, 1])) fails OutOfOrder { index: 1, kind: :unique }
  expect memory.add(entries_of([1, 2, 2])) fails OutOfOrder { index: 2, kind: :unique }
  expect memory.add(entries_of([1])) == 0
}

test "a repeating list keeps all of its entries in order, even identical ones" {
  var memory = Memory.new()
  entries = [2, 1, 1].map(value => Entry { key: 3, value: i32(value) })
  expect memory.add([]) == 0 and memory.add_repeating([]) == 1
  expect memory.add_repeating(entries) == 2
  expect memory.list(2) is some(list) and list.entries == entries
}

test "a repeating list is refused at its first key that falls, and takes no number" {
  var memory = Memory.new()
  expect memory.add_repeating(entries_of([1, 3, 3, 2])) fails OutOfOrder {
    index: 3,
    kind: :repeating,
  }

  expect memory.add_repeating(entries_of([2, 1, 0])) fails OutOfOrder { index: 1, kind: :repeating }
  expect memory.add(entries_of([1, 1, 3, 3, 3, 4])) fails OutOfOrder { index: 1, kind: :unique }
  expect memory.add_repeating(entries_of([1])) == 0
}

// The index and the words of a refusal.
fn refusal_of(keys: [u32], kind: ListKind) -> (Int, Text)? {
  var memory = Memory.new()
  entries = entries_of(keys)
  _ = (if kind is :unique {
    memory.add(entries)
  } else {
    memory.add_repeating(entries)
  }) catch refusal {
    return (refusal.index, refusal.text())
  }

  none
}

test "a refusal states the rule for its kind of list" {
  expect refusal_of([1, 3, 3, 2], :unique)
    == (2, "the key of entry 2 isn't greater than the one before it")
  expect refusal_of([1, 3, 3, 2], :repeating)
    == (3, "the key of entry 3 is less than the one before it")
}

// A user who mends every entry that the words are true of should mend just those that are wrong.
test "a refusal's words are true of the entry that it names, and of no earlier one" {
  keys = List.filled_by(Size(each(0..=5)), _ => u32(each(0..3)))
  (index, text) = refusal_of(keys, each(ListKind.all)) else return
  words = text.strip_prefix("the key of entry {index} ") else panic("it names another entry")
  for at in 1..=index {
    is_true = match words {
      "is less than the one before it" => keys[at] < keys[at - 1]
      "isn't greater than the one before it" => keys[at] <= keys[at - 1]
      else => panic("it states no rule")
    }

    expect is_true == (at == index)
  }
}
