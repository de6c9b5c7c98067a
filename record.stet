// The record of a run: how each proposal was made, and what became of it.

pub type Step =
  | start
  // It goes this fraction of the way from the last accepted point to that point's output.
  | damped(F64)

pub type Verdict =
  // It holds the mismatch.
  | accepted(F64)
  // The caller said that the proposal was invalid.
  | rejected
  // The output held a NaN or an infinity, or its mismatch was too large for an F64.
  | not_finite

pub data Round { step: Step, verdict: Verdict }

pub data Record { rounds: List<Round> = [] }
