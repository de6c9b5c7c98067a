// What a caller can choose.

pub type Fraction = F64 where 0.0 < it <= 1.0
pub type Tolerance = F64 where it >= 0.0 and it.is_finite()
pub type RoundLimit = Int where it >= 1

pub data Options {
  // A point has settled when the model moves no entry by more than this.
  tolerance: Tolerance = 1e-8,

  // The solver gives up after this many rounds, counting the rejected ones.
  max_rounds: RoundLimit = 10_000,

  // How much of the way from a point to its output a damped step goes.
  damping: Fraction = 0.5,
}
