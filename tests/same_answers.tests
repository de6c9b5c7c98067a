// The package and its plain version, run side by side. Every proposal has to have the same bits.

import anderson { Options }
import random
import ./support/callers { Caller, any_options, ordinary_chain, pick }
import ./support/side_by_side { Snapshots, compare_run, compare_run_from }

fn expect_same_run(start: [F64], options: Options, model: fn([F64]) -> List<F64>?) {
  expect compare_run(start, options, (point, _) => model(point)) succeeds
}

fn expect_same_random_run(seed: u64, size: Size, max_rounds: Int) {
  var caller = Caller.new(seed, size, max_rounds)
  expect_same_run(List.filled(size, 0.0), copy caller.options, point => caller.answer(point))
}

test "a small model gets the plain version's answers" (seed: u64, size: u8) {
  expect_same_random_run(seed, 1 + size % 70, 60)
}

test "a larger model gets the plain version's answers" (seed: u64, size: u16) {
  expect_same_random_run(seed, 60 + size % 400, 30)
}

fn expect_same_ordinary_run(size: Size, options: Options) {
  chain = ordinary_chain(List.filled(size, 1.0))
  expect_same_run(List.filled(size, 0.0), options, point => chain.round(point))
}

// The order in which a dot product is added up depends on the size.
test "every size up to 130 gets the plain version's answers" {
  expect_same_ordinary_run(each(0..=130), Options {})
}

test "a size at the edge of a piece gets the plain version's answers" {
  size = each(4096, 4 * 4096) + each(-1, 0, 1, 31, 32)
  expect_same_ordinary_run(size, Options { depth: 2, max_rounds: 6 })
}

test "answers at the ends of the range of floats get the plain version's proposals" (seed: u64) {
  var rng = random.new(seed)
  size = each(1, 9, 70)
  options = any_options(edit rng, size, 12)
  unit = pick(edit rng, [1e-320, 1e-160, 1e160, 1.7e308])
  expect_same_run(
    List.filled(size, 0.0),
    options,
    point => point.map(_ => unit * (2.0 * rng.float() - 1.0)),
  )
}

test "every depth up to 20 gets the plain version's answers" {
  options = Options { depth: each(0..=20), redundancy: each(1e-6, 0.01, 0.2) }
  expect_same_ordinary_run(each(7, 40), options)
}

// An output that moves each entry as the last accepted one did brings no change, so the shortcut
// after it is from the kept changes alone.
test "kept changes get the plain version's answers, even if the next round adds none" {
  start = List.filled(each(5, 63, 64, 165), 0.0)
  chain = ordinary_chain(List.filled(start.size, 1.0))
  options = Options { depth: each(1, 3, 12, 13), keep_history: true, max_rounds: 20 }
  repeats = each(false, true)
  var moves = List<F64>()
  expect compare_run(start, options, (point, round) => {
    if round == 5 or round == 16 { return none }
    if repeats and round == 6 { return List.filled_by(point.size, i => point[i] + moves[i]) }

    output = chain.round(point)
    moves = List.filled_by(point.size, i => output[i] - point[i])
    output
  }) succeeds
}

test "a model that's large enough for several cores gets the plain version's answers" {
  seed = each(0..6)
  expect_same_random_run(u64(seed), 33_000 + 1237 * seed, 15)
}

test "a drift, whose changes are mostly rounding, gets the plain version's answers" {
  start = List.filled_by(each(1, 20, 100), i => 3.0 + F64(i))
  pull = each(0.0, 1e-15, 1e-13)
  expect_same_run(start, Options { max_rounds: 100 }, point => point.map(x => x + 0.1 - pull * x))
}

test "runs that each start from the last one's snapshot get the plain version's answers" (
  seed: u64,
  size: u16,
) {
  start = List.filled(each(1 + size % 63, 64 + size % 300), 0.0)
  var caller = Caller.new(seed, start.size, max_rounds: 20), snapshots = Snapshots {}
  for _ in 0..3 {
    snapshots =
      compare_run_from(snapshots, start, copy caller.options, (point, _) => caller.answer(point))
    caller.move_on()
  }
}

// Below 64 entries, a depth of 13 takes the other kind of store.
test "a snapshot gets the plain version's answers at any other depth" {
  start = List.filled(each(5, 21, 63, 165), 0.0)
  chain = ordinary_chain(List.filled(start.size, 1.0))
  first = Options { depth: each(12, 30), max_rounds: 30, tolerance: 0.0 }
  second = Options {
    depth: each(0, 1, 12, 13, 25, 40),
    redundancy: each(1e-6, 0.05),
    max_rounds: 8,
  }

  snapshots = compare_run_from(Snapshots {}, start, first, (point, _) => chain.round(point))
  expect compare_run_from(snapshots, start, second, (point, _) => chain.round(point)) succeeds
}
