// A clumsy translation would flatter the streams, so it's held against loops written by hand.

import random
import streamcpu { Builder, Entry, Memory, Program }

// The textbook loop over lists 0 and 1, which adds the values of equal keys. It keeps both keys in
// registers, and only reloads the one that moved.
fn textbook(is_merge: Bool) -> Program {
  var code = Builder()
  bases = [code.base(), code.base()]
  (indexes, sizes) = ([code.register(), code.register()], [code.register(), code.register()])
  (keys, values) = ([code.register(), code.register()], [code.register(), code.register()])
  (is_lower, has_ended) = ([code.label(), code.label()], [code.label(), code.label()])
  (one, done) = (code.register(1), code.label())
  for side in 0..2 { code.attach(bases[side], code.register(side), sizes[side]) }

  load_both = code.here()
  for side in 0..2 {
    code.branch(indexes[side], :equal, sizes[side], has_ended[side])
    code.load_key(keys[side], bases[side], indexes[side])
  }

  compare = code.here()
  for side in 0..2 {
    code.branch(keys[side], :less, keys[1 - side], is_lower[side])
  }

  for side in 0..2 {
    code.load_value(values[side], bases[side], indexes[side])
    code.compute(indexes[side], :add, indexes[side], one)
  }

  code.compute(values[0], :add, values[0], values[1])
  code.emit(keys[0], values[0])
  code.jump(load_both)

  for side in 0..2 {
    code.place(is_lower[side])
    if is_merge {
      code.load_value(values[side], bases[side], indexes[side])
      code.emit(keys[side], values[side])
    }

    code.compute(indexes[side], :add, indexes[side], one)
    code.branch(indexes[side], :equal, sizes[side], has_ended[side])
    code.load_key(keys[side], bases[side], indexes[side])
    code.jump(compare)
  }

  for side in 0..2 {
    code.place(has_ended[1 - side])
    if not is_merge { continue }
    code.branch(indexes[side], :equal, sizes[side], done)
    code.load_key(keys[side], bases[side], indexes[side])
    code.load_value(values[side], bases[side], indexes[side])
    code.emit(keys[side], values[side])
    code.compute(indexes[side], :add, indexes[side], one)
    code.jump(has_ended[1 - side])
  }

  code.place(done)
  code.finish()
}

// The translation's cycles, as a percentage of the textbook loop's.
fn cost_percent(is_merge: Bool, densities: [F64; 2]) -> Int {
  var rng = random.new(1), memory = Memory(), code = Builder()
  for density in densities {
    keys = List.filled_by(5000, n => u32(n)).filter(_ => rng.chance(density))
    _ = memory.add(keys.map(key => Entry { key, value: i32(rng.below(100)) }))
  }

  code.open(0, code.register(0))
  code.open(1, code.register(1))
  if is_merge { code.merge(2, 0, 1, :add) } else { code.intersect(2, 0, 1, :add) }
  code.emit_all(2)

  translated = streamcpu.compare(code.finish(), memory).scalar
  by_hand = streamcpu.run(textbook(is_merge), memory)
  expect translated.answers == by_hand.answers
  expect translated.bytes_fetched == by_hand.bytes_fetched
  100 * translated.cycles / by_hand.cycles
}

// The share of all keys that each list holds.
const shapes = [[0.1, 0.1], [0.5, 0.5], [0.9, 0.9], [1.0, 1.0], [0.01, 0.9], [0.9, 0.01]]

// README.md quotes these.
test "the translation's cost is known against the textbook loops" {
  expect shapes.map(shape => cost_percent(false, shape)) == [99, 104, 111, 115, 69, 82]
  expect shapes.map(shape => cost_percent(true, shape)) == [111, 111, 118, 123, 112, 128]

  // The textbook has a shorter loop for when one list has ended.
  expect cost_percent(true, each([0.9, 0.0], [0.0, 0.9])) == 150
}

// Each percentage is rounded down, so it has to be below its limit.
test "a merge stays within each shape's limit" {
  limits = [115, 115, 126, 130, 125, 130]
  shape = each(0..shapes.size)
  expect cost_percent(true, shapes[shape]) < limits[shape]
}

test "at any densities, a merge costs at most 130% of the textbook loop" {
  densities = [0.01, 0.03, 0.1, 0.3, 0.5, 0.7, 0.9, 1.0]
  expect cost_percent(true, [each(densities), each(densities)]) < 130
}
