// The stored directions, laid out so that four cores can share their dot products.
//
// `math.dot` adds entry i to running sum i % 32, and the answers here have the same bits as its.
// So a core can't take a stretch of the entries. It takes a stripe instead, which is every entry
// that goes into 8 of those 32 sums.

part proofs/striped

import math
import parallel
import cpu/simd512
import ./dot_order { dot_up_to, ordered_dot, partial_sum, running_sum }
import ./equations { Equations }
import ./scales { is_worth_sharing }
import ./slots { are_below, are_distinct }

pub const lanes = 8
const stripe_count = 4
pub const running_sums = lanes * stripe_count

// A tile is what a stripe keeps in registers while it visits every direction.
pub const tile_rows = 4
pub const tile_span = tile_rows * running_sums
const tiles_fetched_ahead = 4

pub type Row = [F64; lanes]
pub type Tile = [Row; tile_rows]
data Sums { cosine: Row = [0.0; lanes], overlap: Row = [0.0; lanes] }

// A stripe's last tile is filled up with zeros. The tail has the last entries, which are too few to
// go around the running sums.
pub data Direction { stripes: [List<Tile>; stripe_count], tail: List<F64> }

pub fn tiles_for(entries: Size) -> Size { (entries / running_sums).ceil_div(tile_rows) }

pub spec fn Direction.holds(self, entries: Size) -> Bool {
  @tail.size == entries % running_sums
    and every stripe in @stripes { stripe.size == tiles_for(entries) }
}

pub fn Direction.new(entries: Size) -> Direction {
  claim result.holds(entries)

  var stripes: [List<Tile>; stripe_count] = [[], [], [], []]
  for edit stripe in stripes {
    stripe = List.filled(tiles_for(entries), [[0.0; lanes]; tile_rows])
  }

  Direction { stripes, tail: List.filled(entries % running_sums, 0.0) }
}

pub fn Direction.of(vector: [F64]) -> Direction {
  claim result.holds(vector.size)

  var stripes: [List<Tile>; stripe_count] = [[], [], [], []]
  for number in 0..stripe_count {
    stripes[number] =
      List.filled_by(tiles_for(vector.size), index => load_tile(vector, index, number))
  }

  Direction { stripes, tail: copy tail_of(vector) }
}

// Returns the entries in their usual order.
pub fn Direction.to_list(self, entries: Size) -> List<F64> {
  proved require @holds(entries)
  claim result.size == entries

  tail_start = entries - @tail.size
  List.filled_by(entries, i => if i < tail_start {
    @stripes[i % running_sums / lanes][i / tile_span][i % tile_span / running_sums][i % lanes]
  } else {
    @tail[i - tail_start]
  })
}

pub fn Direction.sum_of_squares(self, entries: Size) -> F64 {
  claim if @holds(entries) { is_dot_of(result, self, self) }

  squares = if is_worth_sharing(entries) {
    parallel.map(@stripes, stripe => sum_squares(stripe))
  } else {
    @stripes.map(stripe => sum_squares(stripe))
  }

  finish_dot(entries, number => squares[number], @tail, @tail)
}

// Divides what's in `slots[0]` by `length`, to make it a unit vector. Then it gives the equations
// each slot's dot products with that and with the residual.
pub fn multiply(
  edit directions: [Direction],
  slots: [Size],
  length: F64,
  residual: [F64],
  edit equations: Equations,
) {
  require slots.size > 0
  proved require are_below(slots, directions.size) and are_distinct(slots)
  proved require every direction in directions { direction.holds(residual.size) }
  claim every direction in directions { direction.holds(residual.size) }
  claim equations.width >= directions.size
  claim has_dots(equations, directions, slots, residual)

  for edit entry in directions[slots[0]].tail { entry /= length }

  // The newest stripes are moved out, so that each core can edit its own and read the older ones.
  var newest = replace(edit directions[slots[0]].stripes, [[], [], [], []])
  sums = multiply_stripes(edit newest, length, directions, slots, residual)
  directions[slots[0]].stripes = newest
  report(sums, directions, slots, residual, edit equations)
}

fn multiply_stripes(
  edit newest: [List<Tile>; stripe_count],
  length: F64,
  directions: [Direction],
  slots: [Size],
  residual: [F64],
) -> List<List<Sums>> {
  require slots.size > 0
  proved require holds_older(directions, slots, residual.size)
  proved require every stripe in newest { stripe.size == tiles_for(residual.size) }
  claim every stripe in newest { stripe.size == tiles_for(residual.size) }
  claim result.size == stripe_count and every part in result { part.size == slots.size }
  claim every number in 0..stripe_count {
    are_stripe_sums(result[number], number, newest[number], directions, slots, residual)
  }

  var sums = List.filled(stripe_count, List<Sums>())
  if is_worth_sharing(residual.size) {
    parallel.each_index(stripe_count, k => {
      sums[k] = multiply_stripe(k, edit newest[k], length, directions, slots, residual)
    })
  } else {
    for k in 0..stripe_count {
      sums[k] = multiply_stripe(k, edit newest[k], length, directions, slots, residual)
    }
  }

  sums
}

spec fn holds_older(directions: [Direction], slots: [Size], entries: Size) -> Bool {
  every age in 1..slots.size {
    slots[age] < directions.size and directions[slots[age]].holds(entries)
  }
}

simd fn report(
  sums: [List<Sums>],
  directions: [Direction],
  slots: [Size],
  residual: [F64],
  edit equations: Equations,
) {
  require slots.size > 0
  proved require are_below(slots, directions.size)
  proved require sums.size == stripe_count and every part in sums { part.size == slots.size }
  proved require every number, newest in directions[slots[0]].stripes {
    are_stripe_sums(sums[number], number, newest, directions, slots, residual)
  }

  proved require every direction in directions { direction.holds(residual.size) }
  claim equations.width >= directions.size
  claim has_dots(equations, directions, slots, residual)

  var cosines = List.filled(directions.size, 0.0), overlaps = List.filled(directions.size, 0.0)
  newest_tail = directions[slots[0]].tail
  for age, slot in slots {
    invariant every done in 1..age {
      is_dot_of(cosines[slots[done]], directions[slots[done]], directions[slots[0]])
    }

    invariant every done in 0..age {
      is_dot_with(overlaps[slots[done]], directions[slots[done]], residual)
    }

    tail = directions[slot].tail
    cosines[slot] = finish_dot(residual.size, k => sums[k][age].cosine, tail, newest_tail)
    overlaps[slot] = finish_dot(residual.size, k => sums[k][age].overlap, tail, tail_of(residual))
  }

  equations.update(slots[0], cosines, overlaps)
}

fn tail_of(vector: [F64]) -> [F64] { vector.last_items(vector.size % running_sums) }

// Folds the running sums and adds the tails' products, in `math.dot`'s order.
inline fn finish_dot(entries: Size, sums_of_stripe: fn(Int) -> Row, a: [F64], b: [F64]) -> F64 {
  require a.size == b.size

  if entries < running_sums { return math.dot(a, b) }
  fold_rows([sums_of_stripe(0), sums_of_stripe(1), sums_of_stripe(2), sums_of_stripe(3)], a, b)
}

inline fn fold_rows(rows: [Row; stripe_count], a: [F64], b: [F64]) -> F64 {
  require a.size == b.size
  claim every pair: Factors {
    if pair.is_ready(rows, a, b) { identical(result, ordered_dot(pair.left, pair.right)) }
  }

  var sums = [0.0; running_sums], at: Size = 0
  for number, row in rows {
    for lane in 0..lanes { sums[number * lanes + lane] = row[lane] }
  }

  prove every pair: Factors {
    if pair.is_ready(rows, a, b) { pair.has_partial_sums(sums, running_sums) }
  } by {
    rows_are_partial_sums(pair, rows, sums)
  }

  fold_to(16, edit sums, a, b, edit at)
  fold_to(8, edit sums, a, b, edit at)
  fold_to(4, edit sums, a, b, edit at)
  var total = (sums[0] + sums[2]) + (sums[1] + sums[3])
  for i in at..a.size {
    invariant every pair: Factors {
      if pair.is_ready(rows, a, b) {
        identical(total, dot_up_to(pair.left, pair.right, pair.left.size - a.size + i))
      }
    }

    total += a[i] * b[i]
  }

  total
}

inline fn fold_to(count: Size, edit sums: [F64; running_sums], a: [F64], b: [F64], edit at: Size) {
  proved require count is 4 | 8 | 16 and at <= a.size == b.size
  claim at == if old at + count <= a.size { old at + count } else { old at }
  claim every pair: Factors {
    if pair.has_tails(a, b)
        and old at == a.size - a.size % (2 * count)
        and pair.has_partial_sums(old sums, 2 * count) {
      pair.has_partial_sums(sums, count)
    }
  }

  for i in 0..count { sums[i] += sums[count + i] }
  if at + count <= a.size {
    for i in 0..count { sums[i] += a[at + i] * b[at + i] }
    at += count
  }
}

simd fn sum_squares(tiles: [Tile]) -> Row {
  claim are_lane_sums(result, tiles, tiles, tiles.size)

  simd512.enable()
  var squares = [0.0; lanes]
  for index, tile in tiles {
    tiles.prefetch(index + 4 * tiles_fetched_ahead)
    add_products(edit squares, tile, tile)
  }

  squares
}

// Does one stripe's share of `multiply`, and returns its sums from the newest change to the oldest.
simd fn multiply_stripe(
  number: Int,
  edit newest: [Tile],
  length: F64,
  directions: [Direction],
  slots: [Size],
  residual: [F64],
) -> List<Sums> {
  require 0 <= number < stripe_count, slots.size > 0
  proved require holds_older(directions, slots, residual.size)
  proved require newest.size == tiles_for(residual.size)
  spec units = (old newest).map(tile => divided(tile, length))
  spec rest = stripe_of(residual, number)
  claim result.size == slots.size and identical(newest, units)
  claim are_stripe_sums(result, number, newest, directions, slots, residual)

  simd512.enable()
  var sums = List.filled(slots.size, Sums {})
  for index in 0..newest.size {
    invariant every at in 0..newest.size {
      identical(newest[at], if at < index { units[at] } else { (old newest)[at] })
    }

    invariant are_lane_sums(sums[0].overlap, units, rest, index)
    invariant every age in 1..slots.size {
      sums[age].are_of(directions[slots[age]].stripes[number], units, rest, index)
    }

    var unit = newest[index]
    for row in 0..tile_rows {
      for lane in 0..lanes { unit[row][lane] /= length }
    }

    prove identical(unit, units[index])
    newest[index] = unit
    remaining = load_tile(residual, index, number)
    add_products(edit sums[0].overlap, unit, remaining)
    for age in 1..slots.size {
      older = directions[slots[age]].stripes[number]
      older.prefetch(index + tiles_fetched_ahead)
      add_products(edit sums[age].cosine, older[index], unit)
      add_products(edit sums[age].overlap, older[index], remaining)
    }
  }

  sums
}

inline fn add_products(edit sums: Row, a: Tile, b: Tile) {
  claim every lane in 0..lanes {
    identical(sums[lane], plus_tile((old sums)[lane], a, b, lane))
  }

  var total = sums
  for row in 0..tile_rows {
    for lane in 0..lanes { total[lane] += a[row][lane] * b[row][lane] }
  }

  sums = total
}

inline fn load_tile(vector: [F64], index: Size, stripe_number: Int) -> Tile {
  proved require 0 <= stripe_number < stripe_count and index < tiles_for(vector.size)
  claim identical(result, tile_of(vector, stripe_number, index))

  var tile = [[0.0; lanes]; tile_rows]
  for row in 0..tile_rows {
    start = index * tile_span + row * running_sums
    if start + running_sums <= vector.size {
      at = start + stripe_number * lanes
      vector.prefetch(at + tiles_fetched_ahead * tile_span)
      for lane in 0..lanes { tile[row][lane] = vector[at + lane] }
    }
  }

  tile
}
