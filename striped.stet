// The stored directions, laid out so that four cores can share their dot products.
//
// `math.dot` adds entry i to running sum i % 32, and the answers here have the same bits as its.
// So a core can't take a stretch of the entries. It takes a stripe instead, which is every entry
// that goes into 8 of those 32 sums.

import math
import cpu/simd512
import ./equations { Equations }
import ./vectors { length_from_squares }

const lanes = 8
const stripe_count = 4
const running_sums = lanes * stripe_count

// A tile is what a stripe keeps in registers while it visits every direction.
const tile_rows = 4
const tile_span = tile_rows * running_sums
const tiles_fetched_ahead = 4

type Row = [F64; lanes]
type Tile = [Row; tile_rows]
data Sums { cosine: Row = [0.0; lanes], overlap: Row = [0.0; lanes] }

// A stripe's part of one direction. The last tile is filled up with zeros.
data Part { tiles: List<Tile>, sums: Sums = Sums {} }
data Stripe { parts: List<Part> = [], squares: Row = [0.0; lanes] }

pub type Striped {
  is_parallel: Bool,
  stripes: List<Stripe> = List.filled(stripe_count, Stripe {}),

  // Each direction's last entries, which are too few to go around the running sums.
  tails: List<List<F64>> = [],
}

pub fn Striped.new(is_parallel: Bool) -> Striped { Striped { is_parallel } }

// Stores the direction of a change in `slots[0]`, and returns its length. It also works out what
// `report` needs, for each of the slots.
pub fn Striped.add(edit self, slots: [Size], change: [F64], residual: [F64]) -> F64 {
  require slots.size > 0, residual.size == change.size

  slot = slots[0]
  @each_stripe((number, edit stripe) => stripe.store(number, slot, change))

  tail = tail_of(change)
  length =
    length_from_squares(change, @finish_dot(change.size, stripe => stripe.squares, tail, tail))
  @tails.grow_to(slot + 1, [])
  @tails[slot] = tail.map(entry => entry / length)
  @each_stripe((number, edit stripe) => stripe.multiply(number, slots, length, residual))
  length
}

// Works out what `report` needs, for a residual that brought no new direction.
pub fn Striped.compare(edit self, slots: [Size], residual: [F64]) {
  require slots.size > 0

  @each_stripe((number, edit stripe) => stripe.multiply(number, slots, 1.0, residual))
}

pub simd fn Striped.report(self, slots: [Size], residual: [F64], edit equations: Equations) {
  var cosines = List.filled(@tails.size, 0.0), overlaps = List.filled(@tails.size, 0.0)
  for slot in slots {
    tail = @tails[slot]
    cosines[slot] =
      @finish_dot(residual.size, stripe => stripe.parts[slot].sums.cosine, tail, @tails[slots[0]])
    overlaps[slot] =
      @finish_dot(residual.size, stripe => stripe.parts[slot].sums.overlap, tail, tail_of(residual))
  }

  equations.update(slots[0], cosines, overlaps)
}

inline fn Striped.each_stripe(edit self, work: pure fn(Int, edit Stripe)) {
  if @is_parallel {
    @stripes.parallel_each(work)
  } else {
    for number in 0..@stripes.size { work(number, edit @stripes[number]) }
  }
}

fn tail_of(vector: [F64]) -> [F64] { vector.last_items(vector.size % running_sums) }

// Folds the running sums and adds the tails' products, in `math.dot`'s order.
inline fn Striped.finish_dot(
  self,
  entries: Size,
  sums_of: fn(Stripe) -> Row,
  a: [F64],
  b: [F64],
) -> F64 {
  require a.size == b.size

  if entries < running_sums { return math.dot(a, b) }

  var sums = [0.0; running_sums], at: Size = 0
  for number in 0..stripe_count {
    row = sums_of(@stripes[number])
    for lane in 0..lanes { sums[number * lanes + lane] = row[lane] }
  }

  fold_to(16, edit sums, a, b, edit at)
  fold_to(8, edit sums, a, b, edit at)
  fold_to(4, edit sums, a, b, edit at)
  var total = (sums[0] + sums[2]) + (sums[1] + sums[3])
  for i in at..a.size { total += a[i] * b[i] }
  total
}

inline fn fold_to(count: Size, edit sums: [F64; running_sums], a: [F64], b: [F64], edit at: Size) {
  for i in 0..count { sums[i] += sums[count + i] }
  if at + count <= a.size {
    for i in 0..count { sums[i] += a[at + i] * b[at + i] }
    at += count
  }
}

// Copies in this stripe's entries of a change, and adds up their squares.
simd fn Stripe.store(edit self, number: Int, slot: Size, change: [F64]) {
  require 0 <= number < stripe_count

  simd512.enable()
  if slot == @parts.size {
    count = (change.size / running_sums).ceil_div(tile_rows)
    @parts.push(Part { tiles: List.filled(count, [[0.0; lanes]; tile_rows]) })
  }

  var squares = [0.0; lanes]
  edit tiles = @parts[slot].tiles[..]
  for index in 0..tiles.size {
    tile = load_tile(change, index, number)
    for row in 0..tile_rows {
      for lane in 0..lanes { squares[lane] += tile[row][lane] * tile[row][lane] }
    }

    tiles[index] = tile
  }

  @squares = squares
}

// Divides the newest part by `length`, and adds up each part's products with it and the residual.
simd fn Stripe.multiply(edit self, number: Int, slots: [Size], length: F64, residual: [F64]) {
  require 0 <= number < stripe_count, slots.size > 0

  simd512.enable()
  for slot in slots { @parts[slot].sums = Sums {} }

  for index in 0..@parts[slots[0]].tiles.size {
    var newest = @parts[slots[0]].tiles[index]
    for row in 0..tile_rows {
      for lane in 0..lanes { newest[row][lane] /= length }
    }

    @parts[slots[0]].tiles[index] = newest
    remaining = load_tile(residual, index, number)
    for slot in slots {
      edit part = @parts[slot]
      part.tiles.prefetch(index + tiles_fetched_ahead)
      add_products(edit part.sums.cosine, part.tiles[index], newest)
      add_products(edit part.sums.overlap, part.tiles[index], remaining)
    }
  }
}

inline fn add_products(edit sums: Row, a: Tile, b: Tile) {
  var total = sums
  for row in 0..tile_rows {
    for lane in 0..lanes { total[lane] += a[row][lane] * b[row][lane] }
  }

  sums = total
}

inline fn load_tile(vector: [F64], index: Size, stripe_number: Int) -> Tile {
  var tile = [[0.0; lanes]; tile_rows]
  for row in 0..tile_rows {
    start = index * tile_span + row * running_sums
    if start + running_sums <= vector.size {
      at = start + stripe_number * lanes
      vector.prefetch(at + tiles_fetched_ahead * tile_span)
      for lane in 0..lanes { tile[row][lane] = vector[at + lane] }
    }
  }

  tile
}
