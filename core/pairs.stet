// What a join means for one key's rows. A value is none if it overflowed.

import ./operation { Operation }

pub spec fn combined(operation: Operation, left: Int?, right: Int?) -> Int? {
  operation.outcome(try left, try right)
}

// One left row with each right row in turn.
pub spec fn with_each(operation: Operation, left: Int?, right: [Int?]) -> [Int?] {
  right.map(value => combined(operation, left, value))
}

// The first left row with each right row, then the second, and so on.
pub spec fn all_pairs(operation: Operation, left: [Int?], right: [Int?]) -> [Int?] {
  claim (result.size == 0) == (left.size == 0 or right.size == 0)

  if left.size == 0 { return [] }
  with_each(operation, left[0], right) + all_pairs(operation, left[1..], right)
}
