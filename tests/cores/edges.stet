// Runs in which just one entry is awkward, and that entry is at the edge of a piece or a block.

import /anderson { Block, Options, Round }
import /scales { piece_size }
import /striped { running_sums }
import /tests/support/callers { ordinary_chain }
import /tests/support/referee { check_run, scales_of }
import /tests/support/side_by_side { compare_run }

pub type Trouble =
  | nan_at_start
  | infinity_at_damped_step
  | nan_at_shortcut
  | spike_at_shortcut
  | huge_at_damped_step
  | barely_unsettled
  | barely_settled
  | overflowing_shortcut

// The run kept the rules, but didn't go the way that its trouble should make it.
data Unexpected { rounds: List<Round> }

// Returns no blocks, blocks that end where pieces do, and blocks that end just beside them.
pub fn layouts(size: Size) -> List<List<Block>> {
  require size > 2 * piece_size + 1

  [
    [],
    blocks_ending_at([piece_size, 2 * piece_size, size]),
    blocks_ending_at([piece_size - 1, 2 * piece_size + 1, size - 1, size]),
  ]
}

// The scales are far apart, so that an entry which got its neighbor's would be judged wrongly.
fn blocks_ending_at(ends: [Size]) -> List<Block> {
  scales = [300.0, 0.01, 1.0, 7.0]
  List.filled_by(ends.size, i => Block {
    size: ends[i] - (ends.get(i - 1) else 0),
    scale: scales[i],
  })
}

// Returns the first and last entries of each piece, of each block, and of a direction's tail.
pub fn edges_of(size: Size, blocks: [Block]) -> List<Size> {
  var borders: List<Int> = [size - size % running_sums, size], block_end = 0
  for start in 0..size by piece_size { borders.push(start) }
  for block in blocks {
    block_end += block.size
    borders.push(block_end)
  }

  var edges = List<Size>()
  for border in borders {
    if border > 0 { edges.push_unique(border - 1) }
    if border < size { edges.push_unique(border) }
  }

  edges
}

pub data Case { size: Size, blocks: List<Block>, at: Size, trouble: Trouble }

pub fn Case.check(self) {
  scale = scales_of(@blocks, @size)[@at]
  rounds = match @trouble {
    :nan_at_start => @run_spoiled(0, F64.nan())
    :infinity_at_damped_step => @run_spoiled(1, -F64.infinity())
    :nan_at_shortcut => @run_spoiled(2, F64.nan())
    :spike_at_shortcut => @run_spoiled(2, 1000.0 * scale)
    :huge_at_damped_step => @run_spoiled(1, 1e250)
    :barely_unsettled => @run_alone(0.0, x => x / 2.0 + 1.5e-8 * scale)
    :barely_settled => @run_alone(0.0, x => x / 2.0 + 0.9e-8 * scale)
    :overflowing_shortcut => @run_alone(1.79e308, x => 0.9 * x + 0.181e308)
  }

  if not @trouble.leads_to(rounds) { fail Unexpected { rounds } }
}

fn Trouble.leads_to(self, rounds: [Round]) -> Bool {
  match self {
    :nan_at_start => rounds == [Round { step: :start, verdict: :not_finite }]
    :infinity_at_damped_step => rounds[1].verdict == :not_finite and rounds[2].step == :damped(0.25)
    :nan_at_shortcut => rounds[2] == Round { step: :shortcut(1), verdict: :not_finite }
    :spike_at_shortcut => rounds[2].verdict is :worsened(_)
    :huge_at_damped_step => rounds[1].verdict is :accepted(mismatch) and mismatch > 1e240
    :barely_unsettled => rounds.size == 3 and rounds[2].is_accepted_shortcut()
    :barely_settled => rounds is [only] and only.verdict is :accepted(_)
    :overflowing_shortcut => rounds[2].step == :damped(0.5)
  }
}

// Every entry moves, and in one round the awkward entry's output is replaced.
fn Case.run_spoiled(self, spoiled_round: Size, value: F64) -> List<Round> {
  chain = ordinary_chain(scales_of(@blocks, @size))
  @run(List.filled(@size, 0.0), (point, round) => {
    var output = chain.round(point)
    if round == spoiled_round { output[@at] = value }
    output
  })
}

// Only the awkward entry moves.
fn Case.run_alone(self, first: F64, next: fn(F64) -> F64) -> List<Round> {
  start = List.filled_by(@size, i => if i == @at { first } else { 0.0 })
  @run(start, (point, _) => {
    var output = copy point
    output[@at] = next(point[@at])
    output
  })
}

fn Case.run(self, start: [F64], model: fn([F64], Size) -> List<F64>?) -> List<Round> {
  options = Options { blocks: @blocks, tolerance: 1e-8, depth: 2, max_rounds: 6 }
  record = check_run(start, options, model)
  compare_run(start, options, model)
  record.rounds
}
