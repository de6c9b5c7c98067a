// What a caller can choose.

pub type Fraction = F64 where 0.0 < it <= 1.0
pub type Tolerance = F64 where it >= 0.0 and it.is_finite()
pub type Safeguard = F64 where it > 0.0
pub type RoundLimit = Int where it >= 1
pub type Scale = F64 where it > 0.0 and it.is_finite()

pub const default_redundancy = 1e-6

// A run of neighboring entries that share a unit. A change of `scale` in one of them counts as a
// mismatch of 1, so a typical value makes a good scale.
pub data Block { size: Size, scale: Scale }

pub data Options {
  // A point has settled when the model moves no entry by more than this many times its scale.
  tolerance: Tolerance = 1e-8,

  // The solver gives up after this many rounds, counting the rejected ones.
  max_rounds: RoundLimit = 10_000,

  // How much of the way from a point to its output a damped step goes. If that would change no
  // entry, the step goes the whole way, up to 30 times in a run.
  damping: Fraction = 0.5,

  // The most changes from one round to the next that are stored. With 0, every step is damped.
  depth: Size = 10,

  // A shortcut is abandoned if its mismatch is more than this many times the last accepted one.
  safeguard: Safeguard = 2.0,

  // How much of the mismatch that the history can't explain goes into a shortcut. Lower it, with
  // `damping`, for a model that overshoots.
  mixing: Fraction = 1.0,

  // A stored change is dropped when newer ones explain all but about this share of it.
  redundancy: Fraction = default_redundancy,

  // A prediction may head for a fixed point that plain feedback moves away from. With this, one
  // that goes against the model's own movement is turned around. It slows down a model that spirals
  // in. Without it, that's only done if the limit on length cut the prediction to under a tenth.
  forward_only: Bool = false,

  // An abandoned shortcut clears the history, unless this is set. A snapshot's changes still go if
  // round 2 is an abandoned shortcut and the run goes on, and `keep_totals` can still clear any.
  keep_history: Bool = false,

  // A shortcut that could move a total that the model may conserve is refused, and the history is
  // cleared. That can cost most of the speed, so turn it off if the model conserves nothing.
  keep_totals: Bool = true,

  // They cover the whole vector, in order. With none, every entry has a scale of 1.
  blocks: List<Block> = [],
}

// Returns the scale of each entry, or none if the blocks don't add up to `size`.
pub fn entry_scales(blocks: [Block], size: Size) -> List<F64>? {
  claim if result is some(scales) { scales.size == size }
  claim (result is not none) == (blocks.is_empty() or blocks.sum(block => block.size) == size)
  claim if result is some(scales) and blocks.is_empty() {
    every scale in scales { scale == 1.0 }
  }

  claim if result is some(scales) and not blocks.is_empty() {
    identical(scales[..], spread(blocks))
  }

  if blocks.is_empty() { return List.filled(size, 1.0) }

  var scales = List<F64>()
  for block in blocks {
    if block.size > size - scales.size { return none }
    scales.grow_by(block.size, block.scale)
  }

  if scales.size == size { scales } else { none }
}

// Each block's scale, once for each of its entries.
spec fn spread(blocks: [Block]) -> [F64] {
  last = blocks.last() else return []
  spread(blocks[..blocks.size - 1]) + range_list(0, last.size).map(_ => F64(last.scale))
}
