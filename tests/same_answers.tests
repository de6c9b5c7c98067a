// The package and its plain version, run side by side. Every proposal has to have the same bits.

import anderson { Block, Options, Solution, Solver, Unsettled }
import random { Rng }
import ./plain/solver as plain

type Ending = settled(Solution) | unsettled(Unsettled)

fn expect_same_run(start: [F64], options: Options, model: fn([F64]) -> List<F64>?) {
  var fast = Solver.new(start, options), slow = plain.Solver.new(start, options)
  while slow.proposal() is some(point) {
    expect fast.proposal() is some(other) and other.map(x => x.bits()) == point.map(x => x.bits())
    if model(point) is some(output) {
      fast.submit(output)
      slow.submit(output)
    } else {
      fast.reject()
      slow.reject()
    }

    expect fast.record.rounds.last() == slow.record.rounds.last()
  }

  found = Ending.settled(fast.solution()) catch failure { :unsettled(failure) }
  expected = Ending.settled(slow.solution()) catch failure { :unsettled(failure) }
  expect found == expected
}

fn pick<T: Plain>(edit rng: Rng, choices: [T]) -> T { choices[rng.below(choices.size)] }

// Most scales are ordinary, and a few are so far out that squares overflow or vanish.
fn any_scale(edit rng: Rng) -> F64 {
  if rng.below(12) == 0 { return pick(edit rng, [1e-310, 1e-170, 1e170, 1e305]) }
  pick(edit rng, [1.0, 300.0, 0.01, 7.0])
}

fn any_blocks(edit rng: Rng, size: Size) -> List<Block> {
  var blocks = List<Block>(), left = if rng.below(3) == 0 { 0 } else { size }
  longest = pick(edit rng, [3, size, 4 * size])
  while left > 0 {
    taken = min(rng.below(longest + 1), left)
    blocks.push(Block { size: taken, scale: any_scale(edit rng) })
    left -= taken
  }

  blocks
}

fn any_options(edit rng: Rng, size: Size, max_rounds: Int) -> Options {
  Options {
    tolerance: pick(edit rng, [1e-8, 0.0]),
    max_rounds,
    damping: pick(edit rng, [0.5, 1.0, 0.3]),
    depth: pick(edit rng, [0, 1, 2, 5, 10, 10, 10, 11, 12, 20, 1 << 56]),
    safeguard: pick(edit rng, [2.0, 2.0, 0.95, F64.infinity()]),
    mixing: pick(edit rng, [1.0, 1.0, 0.7]),
    redundancy: pick(edit rng, [1e-6, 1e-6, 1e-3, 0.03, 0.3, 1.0, 1e-12, 1e-200]),
    forward_only: rng.below(3) == 0,
    blocks: any_blocks(edit rng, size),
  }
}

// Each entry follows its neighbors and a source of its own, and is then measured in its unit.
data Chain { sources: List<F64>, units: List<F64>, left: F64, right: F64 }

fn any_chain(edit rng: Rng, size: Size, blocks: [Block]) -> Chain {
  var units = blocks.flat_map(block => List.filled(block.size, F64(block.scale)))
  if blocks.is_empty() or rng.below(8) == 0 { units = List.filled(size, any_scale(edit rng)) }
  (left, right) =
    pick(edit rng, [(0.495, 0.495), (0.495, 0.495), (0.1, 0.0), (0.9, -0.9), (0.7, 0.6)])
  Chain { sources: List.filled_by(size, _ => rng.float()), units, left, right }
}

fn Chain.round(self, point: [F64]) -> List<F64> {
  x = List.filled_by(point.size, i => point[i] / @units[i])
  List.filled_by(x.size, i => {
    neighbors = @left * (x.get(i - 1) else 0.0) + @right * (x.get(i + 1) else 0.0)
    (neighbors + @sources[i] / (1.0 + x[i] * x[i])) * @units[i]
  })
}

// Returns an answer that a sound model wouldn't give.
fn spoil(edit rng: Rng, point: [F64], take output: List<F64>) -> List<F64>? {
  at = rng.below(point.size)
  match rng.below(4) {
    0 => return none
    1 => output[at] = pick(edit rng, [F64.nan(), F64.infinity(), 1.7e308, -1.7e308, 1e160, -0.0])
    2 => output[at] *= 1.5
    else => return point.map(x => x * (1.0 + F64.epsilon()))
  }

  output
}

fn expect_same_random_run(seed: u64, size: Size, max_rounds: Int) {
  var rng = random.new(seed)
  options = any_options(edit rng, size, max_rounds)
  chain = any_chain(edit rng, size, options.blocks)
  spoiled_share = pick(edit rng, [0.0, 0.0, 0.05, 0.5])
  expect_same_run(List.filled(size, 0.0), options, point => {
    output = chain.round(point)
    if rng.float() < spoiled_share { spoil(edit rng, point, output) } else { output }
  })
}

test "a small model gets the plain version's answers" (seed: u64, size: u8) {
  expect_same_random_run(seed, 1 + size % 70, 60)
}

test "a larger model gets the plain version's answers" (seed: u64, size: u16) {
  expect_same_random_run(seed, 60 + size % 400, 30)
}

fn expect_same_ordinary_run(size: Size, options: Options) {
  sources = List.filled_by(size, i => F64(1 + i * 7 % 11) / 11.0)
  chain = Chain { sources, units: List.filled(size, 1.0), left: 0.495, right: 0.495 }
  expect_same_run(List.filled(size, 0.0), options, point => chain.round(point))
}

// The order in which a dot product is added up depends on the size.
test "every size up to 130 gets the plain version's answers" {
  expect_same_ordinary_run(each(0..=130), Options {})
}

test "a size at the edge of a piece gets the plain version's answers" {
  size = each(4096, 4 * 4096) + each(-1, 0, 1, 31, 32)
  expect_same_ordinary_run(size, Options { depth: 2, max_rounds: 6 })
}

test "answers at the ends of the range of floats get the plain version's proposals" (seed: u64) {
  var rng = random.new(seed)
  size = each(1, 9, 70)
  options = any_options(edit rng, size, 12)
  unit = pick(edit rng, [1e-320, 1e-160, 1e160, 1.7e308])
  expect_same_run(
    List.filled(size, 0.0),
    options,
    point => point.map(_ => unit * (2.0 * rng.float() - 1.0)),
  )
}

test "every depth up to 20 gets the plain version's answers" {
  options = Options { depth: each(0..=20), redundancy: each(1e-6, 0.01, 0.2) }
  expect_same_ordinary_run(each(7, 40), options)
}

test "a model that's large enough for several cores gets the plain version's answers" {
  seed = each(0..6)
  expect_same_random_run(u64(seed), 33_000 + 1237 * seed, 15)
}

test "a drift, whose changes are mostly rounding, gets the plain version's answers" {
  start = List.filled_by(each(1, 20, 100), i => 3.0 + F64(i))
  pull = each(0.0, 1e-15, 1e-13)
  expect_same_run(start, Options { max_rounds: 100 }, point => point.map(x => x + 0.1 - pull * x))
}
