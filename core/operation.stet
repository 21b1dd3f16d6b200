// The arithmetic on 64-bit values. Instructions use it, and so do streams whose inputs share a key.

pub type Operation =
  | add
  | subtract
  | multiply
  | min
  | max
  // The mean, rounded down.
  | midpoint
  | left
  | right
  // left * 2^32 + right, which lets a join keep both row numbers. The right has to fit in a u32.
  | pack

// What an operation means, in arithmetic that has no limits.
pub spec fn Operation.exact(self, left: Int, right: Int) -> Int {
  match self {
    :add => left + right
    :subtract => left - right
    :multiply => left * right
    :min => if left < right { left } else { right }
    :max => if left > right { left } else { right }
    :midpoint => (left + right).floor_div(2)
    :left => left
    :right => right
    :pack => left * 4_294_967_296 + right
  }
}

// The exact result, or none if it overflows.
pub spec fn Operation.outcome(self, left: Int, right: Int) -> Int? {
  opaque

  if self is :pack and not 0 <= right < 4_294_967_296 { return none }
  exact = @exact(left, right)
  if Int.min_value() <= exact <= Int.max_value() { exact } else { none }
}

// Returns none if the result doesn't fit.
internal inline fn Operation.apply(self, left: Int, right: Int) -> Int? {
  claim result == @outcome(left, right)

  match self {
    :add => left.checked_add(right)
    :subtract => left.checked_sub(right)
    :multiply => left.checked_mul(right)
    :min => min(left, right)
    :max => max(left, right)
    :midpoint => Int((i128(left) + right) >> 1)
    :left => left
    :right => right
    :pack => (try left.checked_mul(1 << 32)).checked_add(try u32.of(right))
  }
}

expect Operation.all.map(operation => operation.apply(-7, 2))
  == [-5, -9, -14, -7, 2, -3, -7, 2, -30_064_771_070]

expect each(Operation.add, :multiply, :pack).apply(Int.max_value(), 2) is none
expect Operation.subtract.apply(Int.min_value(), 1) is none
expect Operation.pack.apply(1, each(-1, 1 << 32)) is none
expect Operation.midpoint.apply(Int.max_value(), Int.max_value()) == Int.max_value()
