fn entries_of(keys: [u32]) -> List<Entry> { keys.map(key => Entry { key, value: 0 }) }

test "lists are numbered in the order that they're added" {
  var memory = Memory.new()
  expect memory.add([]) == 0
  expect memory.add(entries_of([0, 0xffff_ffff])) == 1
  expect memory.list(1) is some(list) and list.entries == entries_of([0, 0xffff_ffff])
  expect memory.list(each(-1, 2)) is none
}

test "a list with a falling or repeated key is refused, and takes no number" {
  var memory = Memory.new()
  expect memory.add(entries_of([2, 1])) fails OutOfOrder { index: 1 }
  expect memory.add(entries_of([1, 2, 2])) fails OutOfOrder { index: 2 }
  expect memory.add(entries_of([1])) == 0
}
