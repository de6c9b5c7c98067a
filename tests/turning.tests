// A shortcut that's cut to under a tenth is turned around if it goes against the model's movement.

import anderson { Options, Solver, solve }
import random

// Returns round 3's proposal for a line, which is a shortcut from one change.
fn third_proposal(slope: F64, offset: F64, options: Options = Options {}) -> F64 {
  var solver = Solver.new([0.0], options)
  for _ in 0..2 { solver.submit([slope * proposed(solver) + offset]) }
  proposed(solver)
}

fn proposed(solver: Solver) -> F64 { (solver.proposal() else panic("it ended"))[0] }

test "a backward shortcut that's cut to a hundredth is turned around" {
  expect third_proposal(1.00001, 1.0).is_near(1001.505, 0.01)
}

test "a backward shortcut that's cut to a fifth isn't" {
  expect third_proposal(1.0002, 1.0).is_near(-998.6, 0.01)
  expect solve([0.0], x => [1.0002 * x[0] + 1.0]).point[0].is_near(-5000.0, 0.001)
}

// One change predicts a line's fixed point, which is behind the start if the slope is over 1.
fn expect_right_way(growth: F64, offset: F64, options: Options) {
  point = 0.5 * offset
  step = growth * point + offset
  target = point + options.mixing * step
  predicted = -offset / growth - target
  share = min(1.0, 1000.0 * (step / predicted).abs())
  is_turned = growth > 0.0 and (options.forward_only or share < 0.1)
  expected = target + if is_turned { -share * predicted } else { share * predicted }
  expect third_proposal(1.0 + growth, offset, options).is_near(expected, 1e-6 * expected.abs())
}

test "on any line, only a backward shortcut that's cut to under a tenth is turned unasked" (
  seed: u64,
  forward_only: Bool,
) {
  var rng = random.new(seed)
  growth = each(-1.0, 1.0) * each(10.0.pow(-1.0 - 6.0 * rng.float()), 0.999e-4, 1.001e-4)
  offset = each(-1.0, 1.0) * 10.0.pow(6.0 * rng.float() - 3.0)
  expect_right_way(growth, offset, Options { forward_only, mixing: each(1.0, 0.3) })
}

// Each entry's step levels off, far from the answer.
data Levels { r: F64, f: F64, g: F64, h: F64 }

fn Levels.round(self, x: [F64]) -> List<F64> {
  [x[0] + @r * (@f + @g * x[1] - x[0]).tanh(), x[1] + @r * (@h * x[0] - x[1]).tanh()]
}

test "a model whose step levels off isn't lost, with or without a snapshot" {
  (model, start, answer) = each(
    (Levels { r: 0.1, f: 5.0, g: -0.9, h: 1.0 }, [0.0, 10.0], [2.631579, 2.631579]),
    (Levels { r: 0.5, f: 1.0, g: -0.9, h: 0.5 }, [10.0, 0.0], [0.689655, 0.344828]),
    (Levels { r: 0.5, f: 5.0, g: -0.5, h: 1.0 }, [0.0, 10.0], [3.333333, 3.333333]),
  )

  var earlier = Solver.new(start)
  if each(false, true) {
    _ = earlier.run(x => Levels { ..model, f: model.f + 0.1 }.round(x))
  }

  solution = solve(start, x => model.round(x), snapshot: earlier.snapshot())
  expect solution.record.rounds.size < 250
  expect every i in 0..2 { solution.point[i].is_near(answer[i], 1e-5) }
}
