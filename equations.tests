test "the equations keep what they hold each time that they're widened" {
  // Each direction has a cosine of 1/4 with the one before, and is at right angles to the others.
  // The residual is the sum of them all, so each weight is -1 over its change's length.
  var equations = Equations.new(1e-6), slots = Slots.new()
  for count in 1..=4 * max_changes + 1 {
    slot = slots.add(count)
    cosines = List.filled_by(count, older => if older == slot - 1 { 0.25 } else { 0.0 })
    overlaps = List.filled_by(count, i => 1.0 + 0.25 * F64(Int(i > 0) + Int(i < slot)))
    equations.update(slot, cosines, overlaps)
    equations.set_length(slot, F64(count))
    equations.solve(edit slots)

    expect slots.size == count
    expect every age in 0..count {
      equations.weights[age].is_near(-1.0 / F64(count - age), 1e-12)
    }
  }
}
