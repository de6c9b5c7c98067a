// The terms of the claims on the striped dot products, and why those add in `math.dot`'s order.

part of striped

// The equations have each slot's dot products with the residual and with the newest direction.
spec fn has_dots(
  equations: Equations,
  directions: [Direction],
  slots: [Size],
  residual: [F64],
) -> Bool {
  are_below(slots, directions.size) and every age, slot in slots {
    equations.overlap(slot) is some(overlap)
      and equations.cosine(slots[0], slot) is some(cosine)
      and is_dot_with(overlap, directions[slot], residual)
      and (age == 0 or is_dot_of(cosine, directions[slot], directions[slots[0]]))
  }
}

// It's the dot product of whatever vectors the two directions store. This leaves out those of under
// 32 entries, which have no stripes, so that the code calls `math.dot` itself.
spec fn is_dot_of(dot: F64, a: Direction, b: Direction) -> Bool {
  every pair: Factors {
    if pair.is_striped() and a.stores(pair.left) and b.stores(pair.right) {
      identical(dot, ordered_dot(pair.left, pair.right))
    }
  }
}

spec fn is_dot_with(dot: F64, direction: Direction, other: [F64]) -> Bool {
  every pair: Factors {
    if pair.is_striped() and direction.stores(pair.left) and identical(pair.right[..], other) {
      identical(dot, ordered_dot(pair.left, pair.right))
    }
  }
}

spec fn Direction.stores(self, vector: [F64]) -> Bool {
  is_tail(@tail, vector) and every number in 0..stripe_count {
    identical(@stripes[number][..], stripe_of(vector, number))
  }
}

spec fn is_tail(tail: [F64], vector: [F64]) -> Bool {
  identical(tail, vector[vector.size - vector.size % running_sums..])
}

spec fn stripe_of(vector: [F64], number: Int) -> [Tile] {
  range_list(0, (vector.size / running_sums).ceil_div(tile_rows))
    .map(index => tile_of(vector, number, index))
}

spec fn tile_of(vector: [F64], number: Int, index: Int) -> Tile {
  first = index * tile_rows
  [
    row_of(vector, number, first),
    row_of(vector, number, first + 1),
    row_of(vector, number, first + 2),
    row_of(vector, number, first + 3),
  ]
}

// A stripe's entries for one turn around the running sums, or zeros if there's no such turn.
spec fn row_of(vector: [F64], number: Int, turn: Int) -> Row {
  if not (0 <= turn < vector.size / running_sums and 0 <= number < stripe_count) {
    return [0.0; lanes]
  }

  x = vector[turn * running_sums + number * lanes..]
  [x[0], x[1], x[2], x[3], x[4], x[5], x[6], x[7]]
}

spec fn divided(tile: Tile, length: F64) -> Tile {
  [
    divided_row(tile[0], length),
    divided_row(tile[1], length),
    divided_row(tile[2], length),
    divided_row(tile[3], length),
  ]
}

spec fn divided_row(x: Row, d: F64) -> Row {
  [x[0] / d, x[1] / d, x[2] / d, x[3] / d, x[4] / d, x[5] / d, x[6] / d, x[7] / d]
}

// One stripe's sums for each age have taken all of its tiles.
spec fn are_stripe_sums(
  sums: [Sums],
  number: Int,
  newest: [Tile],
  directions: [Direction],
  slots: [Size],
  residual: [F64],
) -> Bool {
  rest = stripe_of(residual, number)
  0 < slots.size == sums.size
    and 0 <= number < stripe_count
    and are_lane_sums(sums[0].overlap, newest, rest, newest.size)
    and every age in 1..slots.size {
      directions.get(slots[age]) is some(older)
        and sums[age].are_of(older.stripes[number], newest, rest, newest.size)
    }
}

// An older stripe's sums have taken this many tiles.
spec fn Sums.are_of(self, older: [Tile], newest: [Tile], residual: [Tile], count: Int) -> Bool {
  are_lane_sums(@cosine, older, newest, count) and are_lane_sums(@overlap, older, residual, count)
}

spec fn are_lane_sums(sums: Row, a: [Tile], b: [Tile], count: Int) -> Bool {
  every lane in 0..lanes { identical(sums[lane], lane_sum(a, b, lane, count)) }
}

// One lane's sum of the products in the first `count` tiles.
spec fn lane_sum(a: [Tile], b: [Tile], lane: Int, count: Int) -> F64 {
  require 0 <= lane < lanes

  if not 0 < count <= min(a.size, b.size) { return 0.0 }
  plus_tile(lane_sum(a, b, lane, count - 1), a[count - 1], b[count - 1], lane)
}

spec fn plus_tile(sum: F64, a: Tile, b: Tile, i: Int) -> F64 {
  require 0 <= i < lanes

  sum + a[0][i] * b[0][i] + a[1][i] * b[1][i] + a[2][i] * b[2][i] + a[3][i] * b[3][i]
}

// The two whole vectors of a dot product.
spec data Factors { left: List<F64>, right: List<F64> }

spec fn Factors.is_striped(self) -> Bool {
  @left.size == @right.size and @left.size >= running_sums
}

spec fn Factors.has_tails(self, a: [F64], b: [F64]) -> Bool {
  @is_striped() and is_tail(a, @left) and is_tail(b, @right)
}

// Each stripe has added up all of its tiles.
spec fn Factors.has_rows(self, rows: [Row; stripe_count]) -> Bool {
  every number in 0..stripe_count {
    tiles = stripe_of(@left, number)
    are_lane_sums(rows[number], tiles, stripe_of(@right, number), tiles.size)
  }
}

spec fn Factors.is_ready(self, rows: [Row; stripe_count], a: [F64], b: [F64]) -> Bool {
  @has_rows(rows) and @has_tails(a, b)
}

spec fn Factors.has_partial_sums(self, sums: [F64; running_sums], count: Int) -> Bool {
  0 < count <= running_sums
    and every i in 0..count { identical(sums[i], partial_sum(@left, @right, count, i)) }
}

proof fn rows_are_partial_sums(
  pair: Factors,
  rows: [Row; stripe_count],
  sums: [F64; running_sums],
) {
  require pair.is_striped(), pair.has_rows(rows)
  require every i in 0..running_sums { identical(sums[i], rows[i / lanes][i % lanes]) }
  claim pair.has_partial_sums(sums, running_sums)

  prove every i in 0..running_sums {
    identical(sums[i], partial_sum(pair.left, pair.right, running_sums, i))
  } by {
    lane_is_a_running_sum(
      pair.left,
      pair.right,
      i / lanes,
      i % lanes,
      stripe_of(pair.left, i / lanes).size,
    )
  }
}

proof fn lane_is_a_running_sum(a: [F64], b: [F64], number: Int, lane: Int, count: Int) {
  require b.size == a.size, 0 <= number < stripe_count, 0 <= lane < lanes
  require 0 <= count <= stripe_of(a, number).size
  claim identical(
    lane_sum(stripe_of(a, number), stripe_of(b, number), lane, count),
    after_turns(a, b, number * lanes + lane, count * tile_rows),
  )

  if count > 0 {
    lane_is_a_running_sum(a, b, number, lane, count - 1)

    // The last tile's four rows each add one turn.
    row_is_a_turn(a, b, number, lane, count * tile_rows - 4)

    // The prover can do without this step, but a reader would think that a row had been missed.
    // This comment keeps `stet prove --prune` from removing it.
    row_is_a_turn(a, b, number, lane, count * tile_rows - 3)
    row_is_a_turn(a, b, number, lane, count * tile_rows - 2)
    row_is_a_turn(a, b, number, lane, count * tile_rows - 1)
  }
}

// A row of padding changes nothing, since a running sum is never -0.
proof fn row_is_a_turn(a: [F64], b: [F64], number: Int, lane: Int, turn: Int) {
  require b.size == a.size, 0 <= number < stripe_count, 0 <= lane < lanes, turn >= 0
  claim identical(
    after_turns(a, b, number * lanes + lane, turn + 1),
    after_turns(a, b, number * lanes + lane, turn)
      + row_of(a, number, turn)[lane] * row_of(b, number, turn)[lane],
  )
}

spec fn after_turns(a: [F64], b: [F64], index: Int, turns: Int) -> F64 {
  running_sum(a, b, running_sums, index, min(turns, a.size / running_sums))
}
