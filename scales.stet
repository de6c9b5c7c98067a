// The scale of each entry, and the pieces that a long vector is worked on in. Each piece can go to
// its own core. Most lie inside one block, so they store one scale and not a list of them.

import parallel
import ./options { Scale }
import ./vectors { largest_magnitude }

pub const piece_size = 4096

// For a shorter vector, waking the other cores costs more than it saves.
pub fn is_worth_sharing(size: Size) -> Bool { size >= 4 * piece_size }

// It's `List.filled_by`, on several cores if that's worth it.
pub inline fn vector_of(size: Size, entry: pure fn(Int) -> F64) -> List<F64> {
  if is_worth_sharing(size) { parallel.filled_by(size, entry) } else { List.filled_by(size, entry) }
}

type PieceScales = ones | same(Scale) | varied(List<F64>)

pub type Piece { pub readonly start: Size, pub readonly size: Size, scales: PieceScales }
  where scales is not :varied(each) or each.size == size

pub type Scales {
  pub readonly size: Size,
  pub readonly largest: F64,
  pub readonly pieces: List<Piece>,
}
  where pieces.size == size.ceil_div(piece_size) and every number, piece in pieces {
    piece.start == number * piece_size and piece.size == min(piece_size, size - piece.start)
  }

pub fn Scales.of(each: [F64]) -> Scales {
  claim result.size == each.size and identical(result.each(), each)

  pieces = List.filled_by(
    each.size.ceil_div(piece_size),
    number => Piece.new(number * piece_size, each.chunk_up_to(number, piece_size)),
  )
  Scales { size: each.size, largest: largest_magnitude(each.size, i => each[i]), pieces }
}

// Returns the scale of one entry.
pub fn Scales.at(self, index: Size) -> F64 {
  require index < @size

  @pieces[index / piece_size].scale_at(index % piece_size)
}

// Returns a vector, given entry by entry, in units of the scales.
pub inline fn Scales.divide(self, entry: fn(Size) -> F64) -> List<F64> {
  var scaled = List.filled(@size, 0.0)
  for piece in @pieces {
    piece.each_scale((i, scale) => { scaled[piece.start + i] = entry(piece.start + i) / scale })
  }

  scaled
}

// Joins what `measure` gives for each piece. The result doesn't depend on the number of cores.
pub inline fn Scales.fold<T: Plain>(
  self,
  initial: T,
  measure: pure fn(Piece) -> T,
  join: fn(T, T) -> T,
) -> T {
  var total = initial
  if is_worth_sharing(@size) {
    for part in parallel.map(@pieces, measure) { total = join(total, part) }
  } else {
    for piece in @pieces { total = join(total, measure(piece)) }
  }

  total
}

// Has `change` edit each piece of a vector, given its number. Returns the largest result, or a NaN.
pub inline fn Scales.edit_pieces(
  self,
  edit vector: [F64],
  change: pure fn(Int, edit [F64]) -> F64,
) -> F64 {
  require vector.size == @size

  var largest = 0.0
  if is_worth_sharing(@size) {
    var parts = List.filled(@pieces.size, 0.0)
    parallel.each_index(parts.size, number => {
      parts[number] = change(number, edit vector.chunk_up_to(number, piece_size))
    })

    for part in parts { largest = max(largest, part) }
  } else {
    for number in 0..@pieces.size {
      largest = max(largest, change(number, edit vector.chunk_up_to(number, piece_size)))
    }
  }

  largest
}

fn Piece.new(start: Size, each: [F64]) -> Piece {
  require each.size > 0
  claim result.start == start and result.size == each.size
  claim every i in 0..each.size { identical(result.scale_at(i), each[i]) }

  is_uniform = each.all(scale => scale == each[0])
  scales: PieceScales = match Scale.of(each[0]) {
    some(scale) if is_uniform => if scale == 1.0 { :ones } else { :same(scale) }
    else => :varied(copy each)
  }

  Piece { start, size: each.size, scales }
}

pub fn Piece.end(self) -> Int { @start + @size }

// Returns the scale, if every entry has the same one.
pub fn Piece.common_scale(self) -> F64? {
  match @scales {
    :ones => 1.0
    :same(scale) => scale
    :varied(_) => none
  }
}

pub fn Piece.scale_at(self, index: Size) -> F64 {
  require index < @size

  match @scales {
    :ones => 1.0
    :same(scale) => scale
    :varied(each) => each[index]
  }
}

// Calls `visit` with each index in the piece, and its scale. Each kind of piece gets a loop of its
// own, so that all three are vectorized, and the first has nothing to divide by.
pub inline fn Piece.each_scale(self, visit: fn(Size, F64)) {
  match @scales {
    :ones => for i in 0..@size { visit(i, 1.0) }
    :same(scale) => for i in 0..@size { visit(i, scale) }
    :varied(each) => for i in 0..@size { visit(i, each[i]) }
  }
}

// Divides the entries from `at` on by their scales.
pub inline fn Piece.divide_row<lanes>(self, at: Size, edit row: [F64; lanes]) {
  require at + lanes <= @size

  match @scales {
    :ones => {}
    :same(scale) => for lane in 0..lanes { row[lane] /= scale }
    :varied(each) => for lane in 0..lanes { row[lane] /= each[at + lane] }
  }
}

// Returns the largest magnitude of an entry divided by its scale, or a NaN if there is one.
pub inline fn Piece.largest_scaled(self, entry: pure fn(Int) -> F64) -> F64 {
  match @scales {
    :ones => largest_magnitude(@size, entry)
    :same(scale) => {
      largest = largest_magnitude(@size, entry)
      prove every i in 0..@size { keeps_order(entry(i), largest, scale) } by {
        division_keeps_order(entry(i), largest, scale)
      }

      largest / scale
    }
    :varied(each) => largest_magnitude(@size, i => entry(i) / each[i])
  }
}

// The scale of each entry, for the claims.
pub spec fn Scales.each(self) -> [F64] { range_list(0, @size).map(i => @at(i)) }

spec fn keeps_order(entry: F64, largest: F64, scale: F64) -> Bool {
  scaled = (entry / scale).abs()
  (not entry.abs() <= largest or scaled <= largest / scale)
    and (entry.abs() != largest or scaled == largest / scale)
    and scaled.is_nan() == entry.is_nan()
}

// Rounding keeps quotients in order, so only a piece's largest entry has to be divided by its
// scale.
proof fn division_keeps_order(entry: F64, largest: F64, scale: Scale) {
  claim keeps_order(entry, largest, scale)
}
