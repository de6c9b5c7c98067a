// The least squares that blend the stored changes so as to cancel the newest residual.
//
// They go by the normal equations, since keeping those up to date only reads the stored vectors,
// where a QR update would rewrite them all. They lose twice as many digits, which is harmless once
// the redundant changes are dropped.

import math
import ./lane_factor { LaneFactor, lanes }
import ./slots { Slots }
import ./vectors { Triangle }

// The dot products of a stored direction with the newest direction, and with the newest residual.
pub data Products { cosine: F64, overlap: F64 }

pub type Equations {
  redundancy: F64,

  // A square table with a row for each slot. The row has its direction's cosine with each slot's,
  // and in the last place its overlap.
  table: List<F64> = List.filled(lanes * lanes, 0.0),
  width: Size = lanes,
  lane_factor: Box<LaneFactor> = Box.of(LaneFactor.new()),

  // The blend that was last found, from the newest change to the oldest.
  pub readonly weights: List<F64> = [],
}

pub fn Equations.new(redundancy: F64) -> Equations { Equations { redundancy } }

// Takes in the products of each slot that's in use.
pub inline fn Equations.update(edit self, slots: Slots, products_of: fn(Size) -> Products) {
  require slots.size > 0

  if slots.limit() >= @width { @widen(2 * slots.limit()) }

  newest = slots.in_use()[0]
  for slot in slots.in_use() {
    Products { cosine, overlap } = products_of(slot)
    @table[newest * @width + slot] = cosine
    @table[slot * @width + newest] = cosine
    @table[slot * @width + @width - 1] = overlap
  }
}

fn Equations.widen(edit self, width: Size) {
  require width >= @width

  var table = List.filled(width * width, 0.0)
  for row in 0..@width {
    table.chunk(row, width)[..@width].copy_from(@table.chunk(row, @width))
  }

  @table = table
  @width = width
}

// Drops each change that's nearly a blend of newer ones, since a newer one says more about where
// the run is now, and finds the weights of those that are left.
pub fn Equations.solve(edit self, edit slots: Slots) {
  if @width == lanes and @lane_factor.build(@table, edit slots, @redundancy) {
    @lane_factor.find_weights(slots.in_use(), edit @weights)
  } else {
    @solve_by_rows(edit slots)
  }
}

// Builds the Cholesky factor of the cosines, a row at a time.
simd fn Equations.solve_by_rows(edit self, edit slots: Slots) {
  var factor = Triangle.new()
  while factor.size() < slots.size {
    decreases slots.size - factor.size()

    age = factor.size()
    cosines = @table.chunk(slots.in_use()[age], @width)
    row = factor.solve(slots.in_use()[..age].map(newer => cosines[newer]))

    // This is the squared length of the part that the newer changes leave unexplained. Its rounding
    // error grows with the weights of the blend that explains the rest, so the threshold does too.
    novelty = 1.0 - math.dot(row, row)
    blend = factor.solve_transposed(row)
    if novelty > @redundancy * @redundancy * (1.0 + math.dot(blend, blend)) {
      factor.add_row(row, novelty.sqrt())
    } else {
      slots.remove(age)
    }
  }

  overlaps = slots.in_use().map(slot => @table[slot * @width + @width - 1])
  @weights = factor.solve_transposed(factor.solve(overlaps))
}
