import math
import random
import ./vectors { add_multiple }

// Returns a round with this residual, at this point.
fn round_at(point: [F64], residual: [F64]) -> Frozen<Evaluation> {
  output = List.filled_by(point.size, i => point[i] + residual[i])
  Frozen.of(Evaluation { point: copy point, output, mismatch: length_of(residual) })
}

// Returns a history whose residuals changed by each of these in turn.
fn history_of(changes: [[F64; 3]], options: Options = Options {}) -> History {
  var history = History.new(Scales.of([1.0; 3]), options), residual = [0.0; 3]
  history.add(round_at([0.0; 3], residual), Scales.of([1.0; 3]))
  for change in changes {
    add_multiple(edit residual, 1.0, change)
    history.add(round_at([0.0; 3], residual), Scales.of([1.0; 3]))
  }

  history
}

fn History.lengths(self) -> List<F64> { @slots.in_use().map(slot => @equations.lengths[slot]) }

test "two rounds of a straight line predict its fixed point" {
  // The model is x / 2 + 4. The target of the second round is 5, and the fixed point is 8.
  var history = History.new(Scales.of([1.0]), Options {})
  history.add(round_at([0.0], [4.0]), Scales.of([1.0]))
  history.add(round_at([2.0], [3.0]), Scales.of([1.0]))
  expect history.correct(Scales.of([1.0])) == 3.0 and history.correction() == [3.0]
}

test "the oldest change makes room for a new one" {
  changes = [[1.0, 0.0, 0.0], [0.0, 2.0, 0.0], [0.0, 0.0, 3.0]]
  expect history_of(changes, Options { depth: 2 }).lengths() == [3.0, 2.0]
  expect history_of(changes, Options { depth: 0 }).size() == 0
}

test "a change that a newer one repeats is dropped, and an older one is kept" {
  history = history_of([[1.0, 0.0, 0.0], [0.0, 2.0, 0.0], [0.0, -3.0, 0.0]])
  expect history.lengths() == [3.0, 1.0]
}

test "a change that's a blend of newer ones is dropped" {
  history = history_of([[3.0, 4.0, 0.0], [0.0, 2.0, 0.0], [1.0, 0.0, 0.0]])
  expect history.lengths() == [1.0, 2.0]
}

test "redundancy says how near a change can be to the newer ones" {
  changes = [[1.0, 0.0, 0.0], [1.0, 1e-3, 0.0]]
  expect history_of(changes, Options { redundancy: 1e-4 }).size() == 2
  expect history_of(changes, Options { redundancy: 1e-2 }).size() == 1
}

test "a change that's just at the edge of redundancy is judged exactly" {
  // The newer change explains 0.6 of the older one's direction, and leaves 0.8.
  changes = [[3.0, 4.0, 0.0], [1.0, 0.0, 0.0]]
  edge = 0.8 / (1.0 + 0.6 * 0.6).sqrt()
  expect history_of(changes, Options { redundancy: edge - 1e-12 }).size() == 2
  expect history_of(changes, Options { redundancy: edge + 1e-12 }).size() == 1
}

test "a round that leaves the residual as it was adds nothing" {
  expect history_of([[2.0, 0.0, 0.0], [0.0, 0.0, 0.0]]).lengths() == [2.0]
}

// A vector, and how much of each change's direction it's made of.
data Mixture { vector: List<F64>, shares: List<F64> }

// Drops each change that newer ones nearly explain. It goes by Gram-Schmidt, which the package
// doesn't use.
fn without_redundant(changes: [List<F64>], redundancy: F64) -> List<List<F64>> {
  var kept = List<List<F64>>(), basis = List<Mixture>()
  for age, change in changes {
    var left = Mixture {
      vector: change.map(entry => entry / length_of(change)),
      shares: List.filled_by(changes.size, i => if i == age { 1.0 } else { 0.0 }),
    }

    for newer in basis {
      overlap = math.dot(left.vector, newer.vector) / math.dot(newer.vector, newer.vector)
      add_multiple(edit left.vector, -overlap, newer.vector)
      add_multiple(edit left.shares, -overlap, newer.shares)
    }

    if length_of(left.vector) > redundancy * length_of(left.shares) {
      kept.push(change)
      basis.push(left)
    }
  }

  kept
}

// At the point 0 a target equals its residual, so a correction also says what's left of the
// residual.
fn expect_best_corrections(seed: u64, size: Size, options: Options) {
  var rng = random.new(seed)
  scales = List.filled_by(size, _ => 10.0.powi(rng.between(-6, 6)))
  var history = History.new(Scales.of(scales), options)
  origin = List.filled(size, 0.0)
  var previous: List<F64>? = none, changes = List<List<F64>>()
  for _ in 0..15 {
    round = round_at(origin, scales.map(scale => scale * rng.normal()))
    history.add(round, Scales.of(scales))
    if replace(edit previous, round.output) is some(output) {
      changes.insert(0, List.filled_by(size, i => (round.output[i] - output[i]) / scales[i]))
    }

    changes = without_redundant(changes.first_items(options.depth), options.redundancy)
    expect history.size() == changes.size

    _ = history.correct(Scales.of(scales))
    correction = history.correction()
    left = List.filled_by(size, i => (round.output[i] + correction[i]) / scales[i])
    for change in changes {
      expect (math.dot(change, left) / length_of(change)).abs() < 1e-9
    }
  }
}

test "a correction leaves nothing that a stored change could cancel" (
  seed: u64,
  depth: u8,
  size: u8,
) {
  options = Options { depth: depth % 8, redundancy: each(1e-6, 0.1) }
  expect_best_corrections(seed, 1 + size % 12, options)
}

test "a random change that newer ones happen to explain is dropped" {
  expect_best_corrections(131073, 7, Options { depth: 7 })
}

test "changes that are lost in rounding add up until they can be measured" {
  var history = History.new(Scales.of([1.0]), Options {})
  for bits in 0..=20 {
    history.add(round_at([1.0], [F64(bits) * F64.epsilon()]), Scales.of([1.0]))
    expect history.size() == if bits <= 16 { 0 } else { 1 }
  }
}

test "a change that overflows isn't stored, and later ones are" {
  var history = History.new(Scales.of([1.0]), Options {})
  history.add(round_at([0.0], [-1e308]), Scales.of([1.0]))
  history.add(round_at([0.0], [1e308]), Scales.of([1.0]))
  expect history.size() == 0
  history.add(round_at([0.0], [0.0]), Scales.of([1.0]))
  expect history.lengths() == [1e308]
}

test "a change is stored unless it overflows or vanishes, before or after it's scaled" {
  scale = each(1e-300, 1e-150, 1.0, 1e150, 1e300)
  residual = each(1e-320, 1e-190, 1e-30, 1.0, 1e8, 1e158, 1e308)
  scales = Scales.of([scale])
  var history = History.new(scales, Options {})
  for output in [-residual, residual] {
    round = Evaluation { point: [0.0], output: [output], mismatch: residual / scale }
    history.add(Frozen.of(round), scales)
  }

  length = 2.0 * residual / scale
  expect history.size() == Int(length > 0.0 and length.is_finite())
}
