// Times whole runs, for a caller whose rounds are cheap. Name the loads to run, or none for all.
// The answers go to standard output and the times to the log, so that two builds can be compared.

import anderson { Block, Options, Solution, solve }
import random

type Load = plate | small | tiny | medium | deep | rejecting

data UnknownLoad {}

// What some runs came to. The digest changes if any bit of a solution does.
type Tally { runs: Int = 0, rounds: Int = 0, abandoned: Int = 0, digest: u64 = 0 }

fn Tally.add(edit self, solution: Solution) {
  @runs += 1
  @rounds += solution.record.rounds.size
  @abandoned += solution.record.abandoned_shortcuts()
  for entry in solution.point { @digest = @digest *% 1_000_003 +% entry.bits() }
}

const side = 400
const cells = side * side

// A sweep over a plate on which a substance reacts and gives off heat. The state is each cell's
// temperature and then each one's concentration. The edges are held as they are.
fn sweep(state: [F64]) -> List<F64>? {
  require state.size == 2 * cells

  if state.any(value => value < 0.0) { return none }

  var next = copy state
  for row in 1..side - 1 {
    for column in 1..side - 1 {
      cell = row * side + column
      kelvins = mean_around(state, cell)
      concentration = mean_around(state, cells + cell)
      reacted = 0.0001 * concentration * (1.0 + 0.01 * (kelvins - 300.0))
      next[cell] = kelvins + 3000.0 * reacted - 0.0001 * (kelvins - 300.0)
      next[cells + cell] = concentration - reacted + 0.0001 * 0.005
    }
  }

  next
}

fn mean_around(state: [F64], at: Int) -> F64 {
  (state[at - side] + state[at - 1] + state[at + 1] + state[at + side]) / 4.0
}

fn solve_plate() -> Solution {
  start = List.filled_by(2 * cells, i => if i < cells { 300.0 } else { 0.01 })
  blocks = [Block { size: cells, scale: 300.0 }, Block { size: cells, scale: 0.01 }]
  solve(start, sweep, Options { blocks })
}

// A chain of cells, each of which follows its neighbors and a source that saturates.
fn chain(x: [F64], sources: [F64], coupling: F64) -> List<F64> {
  List.filled_by(x.size, i => {
    neighbors = (x.get(i - 1) else 0.0) + (x.get(i + 1) else 0.0)
    coupling * neighbors / 2.0 + sources[i] / (1.0 + x[i] * x[i])
  })
}

fn solve_chain(edit rng: random.Rng, size: Size, coupling: F64, depth: Size = 10) -> Solution {
  sources = List.filled_by(size, _ => rng.float())
  solve(List.filled(size, 0.0), x => chain(x, sources, coupling), Options { depth })
}

// Tanks that settle nearly empty, so that many shortcuts are rejected. Each has its own block.
fn solve_tanks(edit rng: random.Rng, size: Size) -> Solution {
  inflows = List.filled_by(size, _ => 0.01 + 0.04 * rng.float())
  blocks = inflows.map(inflow => Block { size: 1, scale: 20.0 * inflow })
  solve(List.filled(size, 4.0), levels => drain(levels, inflows), Options { blocks })
}

fn drain(levels: [F64], inflows: [F64]) -> List<F64>? {
  if levels.any(level => level < 0.0) { return none }
  List.filled_by(levels.size, i => levels[i] + 0.002 * (inflows[i] - levels[i].sqrt()))
}

fn run(load: Load) -> Tally {
  var tally = Tally {}, rng = random.new(1)
  match load {
    :plate => for _ in 0..2 { tally.add(solve_plate()) }
    :small => for _ in 0..100_000 { tally.add(solve_chain(edit rng, 3 + rng.below(38), 0.99)) }
    :tiny => for _ in 0..1_000_000 { tally.add(solve_chain(edit rng, 1, 0.0)) }
    :medium => for i in 0..400 { tally.add(solve_chain(edit rng, 70 << (i % 8), 0.99)) }
    :deep => for i in 0..200 {
      tally.add(solve_chain(edit rng, 50 << (i % 4), 0.999, depth: 60))
    }
    :rejecting => for i in 0..2000 { tally.add(solve_tanks(edit rng, 5 << (i % 7))) }
  }

  tally
}

fn main() {
  var loads = List<Load>()
  for name in Env.args() {
    loads.push(Load.from_name("{name}") else fail UnknownLoad {})
  }

  if loads.is_empty() { loads.extend(Load.all) }

  for load in loads {
    started = Clock.monotonic()
    Tally { runs, rounds, abandoned, digest } = run(load)
    Console.print("{load}: {runs} runs, {rounds} rounds, {abandoned} abandoned, {digest.hex(16)}")
    Log.line("{load}: {Clock.monotonic() - started}")
  }
}
