// The order in which `math.dot` is documented to add, for the claims on the tuned dot products.

pub spec fn ordered_dot(a: [F64], b: [F64]) -> F64 { dot_up_to(a, b, a.size) }

// The sum of the first `end` products, once the running sums have been joined into one.
pub spec fn dot_up_to(a: [F64], b: [F64], end: Int) -> F64 {
  if end <= 0 { return 0.0 }
  if a.size < 16 or end > a.size - a.size % 4 {
    return dot_up_to(a, b, end - 1) + product(a, b, end - 1)
  }

  (partial_sum(a, b, 4, 0) + partial_sum(a, b, 4, 2))
    + (partial_sum(a, b, 4, 1) + partial_sum(a, b, 4, 3))
}

// One running sum, at the stage where `count` are left. There are 32 at first, or 4 for a short
// vector. Each time that they're folded in half, they take one more product if enough are left.
pub spec fn partial_sum(a: [F64], b: [F64], count: Int, index: Int) -> F64 {
  require count > 0
  decreases max(32 - count, 0)

  if count >= 32 or a.size < 32 { return running_sum(a, b, count, index, a.size / count) }

  joined = partial_sum(a, b, 2 * count, index) + partial_sum(a, b, 2 * count, index + count)
  left = a.size % (2 * count)
  if left >= count { joined + product(a, b, a.size - left + index) } else { joined }
}

// One of `count` running sums, after it has taken `taken` products.
pub spec fn running_sum(a: [F64], b: [F64], count: Int, index: Int, taken: Int) -> F64 {
  claim identical(result + 0.0, result)

  if taken <= 0 { return 0.0 }
  running_sum(a, b, count, index, taken - 1) + product(a, b, count * (taken - 1) + index)
}

pub spec fn product(a: [F64], b: [F64], index: Int) -> F64 {
  (a.get(index) else 0.0) * (b.get(index) else 0.0)
}

// Starting a sum from 0 only turns a -0 into 0, so that can be left until the end.
pub spec fn is_sum(total: F64, x: F64, y: F64) -> Bool {
  identical(total, x + y)
    and identical(0.0 + total, (0.0 + x) + y)
    and identical(0.0 + total, (0.0 + x) + (0.0 + y))
}

pub proof fn zero_can_wait(x: F64, y: F64) { claim is_sum(x + y, x, y) }
