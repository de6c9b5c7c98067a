import math
import random
import ./vectors { add_multiple }

// Returns a round with this residual, at this point.
fn round_at(point: [F64], residual: [F64]) -> Frozen<Evaluation> {
  output = List.filled_by(point.size, i => point[i] + residual[i])
  Frozen.of(Evaluation { point: copy point, output, mismatch: length_of(residual) })
}

// Returns a history whose residuals changed by each of these in turn.
fn history_of(changes: [[F64; 3]], options: Options = Options {}) -> History {
  var history = History.new(Scales.of([1.0; 3]), options), residual = [0.0; 3]
  history.add(round_at([0.0; 3], residual), Scales.of([1.0; 3]))
  for change in changes {
    add_multiple(edit residual, 1.0, change)
    history.add(round_at([0.0; 3], residual), Scales.of([1.0; 3]))
  }

  history
}

fn History.lengths(self) -> List<F64> { @slots.in_use().map(slot => @equations.lengths[slot]) }

test "two rounds of a straight line predict its fixed point" {
  // The model is x / 2 + 4. The target of the second round is 5, and the fixed point is 8.
  var history = History.new(Scales.of([1.0]), Options {})
  history.add(round_at([0.0], [4.0]), Scales.of([1.0]))
  history.add(round_at([2.0], [3.0]), Scales.of([1.0]))
  expect history.correct(Scales.of([1.0])) == 3.0 and history.correction() == [3.0]
}

test "the oldest change makes room for a new one" {
  changes = [[1.0, 0.0, 0.0], [0.0, 2.0, 0.0], [0.0, 0.0, 3.0]]
  expect history_of(changes, Options { depth: 2 }).lengths() == [3.0, 2.0]
  expect history_of(changes, Options { depth: 0 }).size() == 0
}

test "a change that a newer one repeats is dropped, and an older one is kept" {
  history = history_of([[1.0, 0.0, 0.0], [0.0, 2.0, 0.0], [0.0, -3.0, 0.0]])
  expect history.lengths() == [3.0, 1.0]
}

test "a change that's a blend of newer ones is dropped" {
  history = history_of([[3.0, 4.0, 0.0], [0.0, 2.0, 0.0], [1.0, 0.0, 0.0]])
  expect history.lengths() == [1.0, 2.0]
}

test "redundancy says how near a change can be to the newer ones" {
  changes = [[1.0, 0.0, 0.0], [1.0, 1e-3, 0.0]]
  expect history_of(changes, Options { redundancy: 1e-4 }).size() == 2
  expect history_of(changes, Options { redundancy: 1e-2 }).size() == 1
}

test "a change that's just at the edge of redundancy is judged exactly" {
  // The newer change explains 0.6 of the older one's direction, and leaves 0.8.
  changes = [[3.0, 4.0, 0.0], [1.0, 0.0, 0.0]]
  edge = 0.8 / (1.0 + 0.6 * 0.6).sqrt()
  expect history_of(changes, Options { redundancy: edge - 1e-12 }).size() == 2
  expect history_of(changes, Options { redundancy: edge + 1e-12 }).size() == 1
}

test "a round that leaves the residual as it was adds nothing" {
  expect history_of([[2.0, 0.0, 0.0], [0.0, 0.0, 0.0]]).lengths() == [2.0]
}

// At the point 0 a target equals its residual, so a correction also says what's left of the
// residual.
test "a correction leaves nothing that a stored change could cancel" (
  seed: u64,
  depth: u8,
  size: u8,
) {
  var rng = random.new(seed)
  scales = List.filled_by(1 + size % 12, _ => 10.0.powi(rng.between(-6, 6)))
  var history = History.new(Scales.of(scales), Options { depth: depth % 8 })
  origin = List.filled(scales.size, 0.0)
  var outputs = List<List<F64>>()
  for count in 0..15 {
    round = round_at(origin, scales.map(scale => scale * rng.normal()))
    history.add(round, Scales.of(scales))
    expect history.size() == min(count, min(history.depth, scales.size))

    _ = history.correct(Scales.of(scales))
    correction = history.correction()
    left = List.filled_by(scales.size, i => (round.output[i] + correction[i]) / scales[i])
    outputs.insert(0, round.output)
    for age in 0..history.size() {
      change = List.filled_by(scales.size, i => (outputs[age][i] - outputs[age + 1][i]) / scales[i])
      expect (math.dot(change, left) / length_of(change)).abs() < 1e-9
    }
  }
}

test "changes that are lost in rounding add up until they can be measured" {
  var history = History.new(Scales.of([1.0]), Options {})
  for bits in 0..=20 {
    history.add(round_at([1.0], [F64(bits) * F64.epsilon()]), Scales.of([1.0]))
    expect history.size() == if bits <= 16 { 0 } else { 1 }
  }
}

test "a change that overflows isn't stored, and later ones are" {
  var history = History.new(Scales.of([1.0]), Options {})
  history.add(round_at([0.0], [-1e308]), Scales.of([1.0]))
  history.add(round_at([0.0], [1e308]), Scales.of([1.0]))
  expect history.size() == 0
  history.add(round_at([0.0], [0.0]), Scales.of([1.0]))
  expect history.lengths() == [1e308]
}

test "a change is stored unless it overflows or vanishes, before or after it's scaled" {
  scale = each(1e-300, 1e-150, 1.0, 1e150, 1e300)
  residual = each(1e-320, 1e-190, 1e-30, 1.0, 1e8, 1e158, 1e308)
  scales = Scales.of([scale])
  var history = History.new(scales, Options {})
  for output in [-residual, residual] {
    round = Evaluation { point: [0.0], output: [output], mismatch: residual / scale }
    history.add(Frozen.of(round), scales)
  }

  length = 2.0 * residual / scale
  expect history.size() == Int(length > 0.0 and length.is_finite())
}
