// Random closed systems of tanks, and how far the solver's answers move their totals.

import anderson { Block, Options, Snapshot, Solver, Unsettled }
import math
import random { Rng }
import ./callers { pick }

// It carries a share of one tank's level to another. The share sways from step to step.
data Pipe { from: Size, to: Size, rate: F64 }

// The tanks below `split` are one ring, and the others another. Each ring conserves its volume,
// which is the sum of its tanks' levels times their areas.
pub type ClosedSystem {
  areas: List<F64>,
  split: Size,
  pipes: List<Pipe>,
  sway: F64,
  is_saturating: Bool,
  rejects_negative: Bool,
  options: Options,
  levels: List<F64>,
  snapshot: Snapshot = Snapshot.empty(),
}

// The rates are spread over this many powers of ten.
pub fn ClosedSystem.new(seed: u64, size: Size, decades: F64) -> ClosedSystem {
  var rng = random.new(seed)
  split = if size >= 4 and rng.below(3) == 0 { 2 + rng.below(size - 3) } else { size }
  widest = pick(edit rng, [0.0, 1.0, 10.0])
  is_spread = rng.below(2) == 0
  ClosedSystem {
    areas: List.filled_by(size, _ => 1.0 + widest * rng.float()),
    split,
    pipes: any_ring_of_pipes(edit rng, 0, split, decades)
      + any_ring_of_pipes(edit rng, split, size, decades),
    sway: pick(edit rng, [0.01, 0.1, 0.5]),
    is_saturating: rng.below(4) == 0,
    rejects_negative: rng.below(2) == 0,
    options: any_usual_options(edit rng, size),
    levels: List.filled_by(size, i => if is_spread or i == 0 or i == split { 1.0 } else { 0.0 }),
  }
}

// Half of the rings also flow backward.
fn any_ring_of_pipes(edit rng: Rng, first: Size, end: Size, decades: F64) -> List<Pipe> {
  var pipes = List<Pipe>()
  is_two_way = rng.below(2) == 0
  for tank in first..end {
    next = if tank + 1 == end { first } else { tank + 1 }
    pipes.push(Pipe { from: tank, to: next, rate: any_rate(edit rng, decades) })
    if is_two_way {
      pipes.push(Pipe { from: next, to: tank, rate: any_rate(edit rng, decades) })
    }
  }

  pipes
}

fn any_rate(edit rng: Rng, decades: F64) -> F64 { 0.3 * 10.0.pow(-decades * rng.float()) }

// Unlike `any_options` in callers.stet, it leaves out extreme values, and keeps totals.
fn any_usual_options(edit rng: Rng, size: Size) -> Options {
  Options {
    tolerance: pick(edit rng, [1e-8, 1e-8, 1e-12]),
    max_rounds: 1000,
    damping: pick(edit rng, [0.5, 0.5, 1.0, 0.1]),
    depth: pick(edit rng, [10, 10, 10, 5, 30]),
    mixing: pick(edit rng, [1.0, 1.0, 0.7]),
    redundancy: pick(edit rng, [1e-6, 1e-6, 1e-6, 1e-3, 1e-12]),
    forward_only: rng.below(4) == 0,
    keep_history: rng.below(2) == 0,
    blocks: [Block { size, scale: pick(edit rng, [1.0, 1.0, 7.0, 0.01]) }],
  }
}

// Multiplies every level, and keeps the snapshot.
pub fn ClosedSystem.refill(edit self, factor: F64) {
  for edit level in @levels { level *= factor }
}

// Takes the snapshot that these time steps would end with, and leaves the levels as they are.
pub fn ClosedSystem.rehearse(edit self, steps: Size, keep_totals: Bool) {
  var rehearsal = copy self
  rehearsal.options.keep_totals = keep_totals
  _ = rehearsal.worst_drift(steps)
  @snapshot = rehearsal.snapshot
}

// Runs time steps, each from the last one's point and snapshot. Returns the largest share of a
// ring's volume that any of them had gained or lost. A run that fails goes on from its best point.
pub fn ClosedSystem.worst_drift(edit self, steps: Size) -> F64 {
  expected = @volumes()

  // A run that strays to huge values can lose its totals, so the model rejects those.
  bound = 10.0 * expected.sum()
  var worst = 0.0
  for step in 0..steps {
    var solver = Solver.new(@levels, @options, @snapshot)
    @levels = solver.run(x => @flow(x, step, bound)).point catch Unsettled(failure) {
      (failure.best else panic("the start was accepted")).point
    }

    @snapshot = solver.snapshot()
    for number, volume in @volumes() {
      if expected[number] > 0.0 { worst = max(worst, (volume / expected[number] - 1.0).abs()) }
    }
  }

  worst
}

fn ClosedSystem.volumes(self) -> [F64; 2] {
  [math.dot(@areas[..@split], @levels[..@split]), math.dot(@areas[@split..], @levels[@split..])]
}

fn ClosedSystem.flow(self, x: [F64], step: Size, bound: F64) -> List<F64>? {
  if x.any(level => level.abs() > bound or (@rejects_negative and level < 0.0)) { return none }

  var next = copy x
  for i, pipe in @pipes {
    head = if @is_saturating {
      x[pipe.from] / (1.0 + x[pipe.from].abs() / bound)
    } else {
      x[pipe.from]
    }

    volume = pipe.rate * (1.0 + @sway * (0.1 * F64(step) + F64(i)).sin()) * head
    next[pipe.from] -= volume / @areas[pipe.from]
    next[pipe.to] += volume / @areas[pipe.to]
  }

  next
}
