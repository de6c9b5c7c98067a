import anderson { Snapshot, Solver }
import system { FakeLog, FakeStdout }

test "the wire settles, in a tenth of the rounds or fewer" {
  var stdout = FakeStdout.new()
  code = with Console = edit stdout, Log = FakeLog.new() { main() }
  expect code == 0

  printed = stdout.out.utf8_lossy()
  lines = printed.lines()
  expect lines[0] == "The middle of the wire settles at 925.5 K, with 14.00 mA flowing."
  expect lines[1].words().get(2)?.to_int() is some(rounds) and rounds <= 293
  expect lines[2] == "Plain feedback: 2935 rounds"
}

test "the wire settles sooner if it keeps its history, and at the same temperatures" {
  cleared = solve(start, heat_and_current, Options { blocks })
  kept = solve(start, heat_and_current, Options { blocks, keep_history: true })
  expect cleared.record.rounds.size == 125 and kept.record.rounds.size == 66
  expect every i in 0..segments { (kept.point[i] - cleared.point[i]).abs() <= 0.01 }
}

test "the wire gets the same proposals with keep_totals on or off" {
  [on, off] = [true, false].map(keep_totals => {
    var proposals = List<List<u64>>()
    _ = solve(
      start,
      point => {
        proposals.push(point.map(x => x.bits()))
        heat_and_current(point)
      },
      Options { blocks, keep_totals },
    )

    proposals
  }) else never

  expect on.size == 125 and off == on
}

// Solves the wire at each voltage, from the solution before, and returns the rounds in all.
fn rounds_for(voltages: [F64], depth: Size, is_carrying: Bool) -> Int {
  var state = copy start, snapshot = Snapshot.empty(), rounds = 0
  for volts in voltages {
    var solver = Solver.new(state, Options { blocks, depth }, snapshot)
    state = solver.run(point => heat_and_current(point, volts)).point
    rounds += solver.record.rounds.size
    if is_carrying { snapshot = solver.snapshot() }
  }

  rounds
}

test "snapshots save rounds as the voltage creeps up, and save most with a deep history" {
  voltages = List.filled_by(20, k => 1.5 + 0.01 * F64(k))
  expect rounds_for(voltages, depth: 30, is_carrying: false) == 571
  expect rounds_for(voltages, depth: 30, is_carrying: true) == 201
  expect rounds_for(voltages, depth: 10, is_carrying: false) == 964
  expect rounds_for(voltages, depth: 10, is_carrying: true) == 727
}

test "snapshots can cost rounds when the voltage jumps" {
  voltages = List.filled_by(20, k => if k % 2 == 0 { 1.5 } else { 4.5 })
  expect rounds_for(voltages, depth: 5, is_carrying: false) == 3467
  expect rounds_for(voltages, depth: 5, is_carrying: true) == 4427
}
