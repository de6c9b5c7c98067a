// `stet test` runs on one core and without vector instructions, so test/cores.sh builds this. It
// checks awkward and random runs against both the rules and the plain version.

import /scales { is_worth_sharing, piece_size }
import /tests/support/callers { Caller }
import /tests/support/referee { check_run_from }
import /tests/support/side_by_side { Snapshots, compare_run_from }
import ./edges { Case, Trouble, edges_of, layouts }

// The last piece is whole, is one entry, and has a tile and a tail that are both partly filled.
const shared_sizes = [4 * piece_size, 4 * piece_size + 1, 5 * piece_size + 61]

// The sizes here have to follow the one at which the package starts to use several cores.
data TooSmallToShare { size: Size }

fn check_edges(size: Size) {
  if not is_worth_sharing(size) { fail TooSmallToShare { size } }

  for blocks in layouts(size) {
    for at in edges_of(size, blocks) {
      for trouble in Trouble.all {
        case = Case { size, blocks, at, trouble }
        case.check() catch failure {
          Console.print("failed: {case}")
          fail failure
        }
      }
    }
  }
}

// The second run starts from the first one's snapshot.
fn check_random_runs(seed: Size, size: Size, max_rounds: Int) {
  start = List.filled(size, 0.0)
  var caller = Caller.new(u64(seed), size, max_rounds), snapshots = Snapshots {}
  for run in 1..=2 {
    var first = copy caller, second = copy caller
    {
      _ = check_run_from(snapshots.fast, start, caller.options, (point, _) => first.answer(point))
      snapshots =
        compare_run_from(snapshots, start, caller.options, (point, _) => second.answer(point))
    } catch failure {
      Console.print("failed: run {run} of seed {seed}, with {size} entries")
      fail failure
    }

    caller.move_on()
  }
}

fn main() {
  for size in shared_sizes { check_edges(size) }
  for seed in 0..60 {
    check_random_runs(seed, shared_sizes[0] + 421 * seed, max_rounds: 25)
  }

  // These run on one core, but with vector instructions.
  for seed in 0..2000 { check_random_runs(seed, 1 + seed % 200, max_rounds: 40) }
  Console.print("passed")
}
