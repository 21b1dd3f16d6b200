// The arithmetic on 64-bit values. Instructions use it, and so do streams whose inputs share a key.

pub type Operation =
  | add
  | subtract
  | multiply
  | min
  | max
  // The mean, rounded down.
  | midpoint
  | left
  | right
  // left * 2^32 + right, which lets a join keep both row numbers. The right has to fit in a u32.
  | pack

// Returns none if the result doesn't fit.
internal inline fn Operation.apply(self, left: Int, right: Int) -> Int? {
  match self {
    :add => left.checked_add(right)
    :subtract => left.checked_sub(right)
    :multiply => left.checked_mul(right)
    :min => min(left, right)
    :max => max(left, right)
    :midpoint => Int((i128(left) + right) >> 1)
    :left => left
    :right => right
    :pack => (try left.checked_mul(1 << 32)).checked_add(try u32.of(right))
  }
}

expect Operation.all.map(operation => operation.apply(-7, 2))
  == [-5, -9, -14, -7, 2, -3, -7, 2, -30_064_771_070]

expect each(Operation.add, :multiply, :pack).apply(Int.max_value(), 2) is none
expect Operation.subtract.apply(Int.min_value(), 1) is none
expect Operation.pack.apply(1, each(-1, 1 << 32)) is none
expect Operation.midpoint.apply(Int.max_value(), Int.max_value()) == Int.max_value()
