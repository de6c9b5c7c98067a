// Models of any size, and random callers who spoil some of their answers.

import anderson { Block, Options }
import random { Rng }

pub type Caller { pub readonly options: Options, chain: Chain, spoiled_share: F64, rng: Rng }

pub fn Caller.new(seed: u64, size: Size, max_rounds: Int) -> Caller {
  var rng = random.new(seed)
  options = any_options(edit rng, size, max_rounds)
  chain = any_chain(edit rng, size, options.blocks)
  spoiled_share = pick(edit rng, [0.0, 0.0, 0.05, 0.5])
  Caller { options, chain, spoiled_share, rng }
}

// Moves on to another run that a snapshot fits. The model changes a little, or now and then
// altogether, and every option that may differ is drawn again.
pub fn Caller.move_on(edit self) {
  size = @chain.sources.size
  drawn = any_options(edit @rng, size, 1 + @rng.below(30))
  @options = Options { ..drawn, mixing: @options.mixing, blocks: @options.blocks }
  if @rng.below(4) == 0 { @chain = any_chain(edit @rng, size, @options.blocks) }
  for edit source in @chain.sources { source *= 1.0 + 0.1 * @rng.float() }
}

pub fn Caller.answer(edit self, point: [F64]) -> List<F64>? {
  output = @chain.round(point)
  if @rng.float() < @spoiled_share { spoil(edit @rng, point, output) } else { output }
}

pub fn pick<T: Plain>(edit rng: Rng, choices: [T]) -> T { choices[rng.below(choices.size)] }

// Most scales are ordinary, and a few are so far out that squares overflow or vanish.
fn any_scale(edit rng: Rng) -> F64 {
  if rng.below(12) == 0 { return pick(edit rng, [1e-310, 1e-170, 1e170, 1e305]) }
  pick(edit rng, [1.0, 300.0, 0.01, 7.0])
}

fn any_blocks(edit rng: Rng, size: Size) -> List<Block> {
  var blocks = List<Block>(), left = if rng.below(3) == 0 { 0 } else { size }
  longest = pick(edit rng, [3, size, 4 * size])
  while left > 0 {
    taken = min(rng.below(longest + 1), left)
    blocks.push(Block { size: taken, scale: any_scale(edit rng) })
    left -= taken
  }

  blocks
}

pub fn any_options(edit rng: Rng, size: Size, max_rounds: Int) -> Options {
  Options {
    tolerance: pick(edit rng, [1e-8, 0.0]),
    max_rounds,
    damping: pick(edit rng, [0.5, 1.0, 0.3]),
    depth: pick(edit rng, [0, 1, 2, 5, 10, 10, 10, 11, 12, 20, 1 << 56]),
    safeguard: pick(edit rng, [2.0, 2.0, 0.95, F64.infinity()]),
    mixing: pick(edit rng, [1.0, 1.0, 0.7]),
    redundancy: pick(edit rng, [1e-6, 1e-6, 1e-3, 0.03, 0.3, 1.0, 1e-12, 1e-200]),
    forward_only: rng.below(3) == 0,
    blocks: any_blocks(edit rng, size),
    keep_history: rng.below(2) == 0,
    keep_totals: rng.below(2) == 0,
  }
}

// Each entry follows its neighbors and a source of its own, and is then measured in its unit.
pub data Chain { sources: List<F64>, units: List<F64>, left: F64, right: F64 }

// It takes more rounds to settle than a history of the usual depth can hold.
pub fn ordinary_chain(units: [F64]) -> Chain {
  sources = List.filled_by(units.size, i => F64(1 + i * 7 % 11) / 11.0)
  Chain { sources, units, left: 0.495, right: 0.495 }
}

fn any_chain(edit rng: Rng, size: Size, blocks: [Block]) -> Chain {
  var units = blocks.flat_map(block => List.filled(block.size, F64(block.scale)))
  if blocks.is_empty() or rng.below(8) == 0 { units = List.filled(size, any_scale(edit rng)) }
  (left, right) =
    pick(edit rng, [(0.495, 0.495), (0.495, 0.495), (0.1, 0.0), (0.9, -0.9), (0.7, 0.6)])
  Chain { sources: List.filled_by(size, _ => rng.float()), units, left, right }
}

pub fn Chain.round(self, point: [F64]) -> List<F64> {
  x = List.filled_by(point.size, i => point[i] / @units[i])
  List.filled_by(x.size, i => {
    neighbors = @left * (x.get(i - 1) else 0.0) + @right * (x.get(i + 1) else 0.0)
    (neighbors + @sources[i] / (1.0 + x[i] * x[i])) * @units[i]
  })
}

// Returns an answer that a sound model wouldn't give.
fn spoil(edit rng: Rng, point: [F64], take output: List<F64>) -> List<F64>? {
  at = rng.below(point.size)
  match rng.below(4) {
    0 => return none
    1 => output[at] = pick(edit rng, [F64.nan(), F64.infinity(), 1.7e308, -1.7e308, 1e160, -0.0])
    2 => output[at] *= 1.5
    else => return point.map(x => x * (1.0 + F64.epsilon()))
  }

  output
}
