// A wire that's heated by its own current. The hotter it gets, the more it resists, so its
// temperatures and its current each depend on the other.

import anderson { Block, Options, solve }
import math

// The vector holds the temperature of each segment in kelvins, and then the current in amperes.
const segments = 40
const room_kelvins = 293.0

// The wire starts cold, with no current.
const start = List.filled(segments, room_kelvins) + [0.0]
const blocks = [Block { size: segments, scale: 300.0 }, Block { size: 1, scale: 0.02 }]

// The heat that passes between neighboring segments, in watts for each kelvin of difference.
const conductance = 2e-4

fn ohms(kelvins: F64) -> F64 { 1.0 + 0.004 * (kelvins - room_kelvins) }

// One round of the model. It rejects a state that can't exist.
fn heat_and_current(state: [F64], volts: F64 = 1.5) -> List<F64>? {
  kelvins = state[..segments]
  amperes = state[segments]
  if amperes < 0.0 or kelvins.any(temperature => ohms(temperature) <= 0.0) { return none }

  var next = List.filled_by(segments, i => {
    // The wire's ends are held at room temperature.
    neighbors = (kelvins.get(i - 1) else room_kelvins) + (kelvins.get(i + 1) else room_kelvins)
    (neighbors + amperes * amperes * ohms(kelvins[i]) / conductance) / 2.0
  })

  next.push(volts / math.sum_of(kelvins, ohms))
  next
}

fn main() {
  solution = solve(start, heat_and_current, Options { blocks })
  hottest = solution.point[segments / 2].to_fixed(1)
  milliamperes = (solution.point[segments] * 1000.0).to_fixed(2)
  Console.print("The middle of the wire settles at {hottest} K, with {milliamperes} mA flowing.")
  Console.print("With shortcuts: {solution.record}")

  // With no history and no damping, the solver just feeds the model its own output.
  plain = solve(start, heat_and_current, Options { blocks, depth: 0, damping: 1.0 })
  Console.print("Plain feedback: {plain.record.rounds.size} rounds")
}
