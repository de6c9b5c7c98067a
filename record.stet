// The record of a run: how each proposal was made, and what became of it.

pub type Step =
  | start
  // It goes this fraction of the way from the last accepted point to that point's output.
  | damped(F64)
  // It was predicted from this many stored changes.
  | shortcut(Size)

pub type Verdict =
  // It holds the mismatch.
  | accepted(F64)
  // It holds a mismatch that was beyond the safeguard. Only a shortcut gets this verdict.
  | worsened(F64)
  // The caller said that the proposal was invalid.
  | rejected
  // The output held a NaN or an infinity, or its mismatch was too large for an F64.
  | not_finite

pub data Round {
  step: Step,
  verdict: Verdict,

  // How many of a shortcut's changes were carried from a snapshot. It's 0 for any other step.
  carried: Size = 0,
}

pub data Record { rounds: List<Round> = [] }

pub fn Round.is_accepted_shortcut(self) -> Bool {
  @step is :shortcut(_) and @verdict is :accepted(_)
}

pub fn Round.is_abandoned_shortcut(self) -> Bool {
  @step is :shortcut(_) and @verdict is not :accepted(_)
}

pub fn Record.accepted_shortcuts(self) -> Int {
  @rounds.count(round => round.is_accepted_shortcut())
}

pub fn Record.abandoned_shortcuts(self) -> Int {
  @rounds.count(round => round.is_abandoned_shortcut())
}

pub Record is Shown {
  fn text(self) -> Text {
    rounds = @rounds.size.with_noun("round", "rounds")
    accepted = @accepted_shortcuts().with_noun("shortcut", "shortcuts")
    "{rounds}, {accepted} accepted and {@abandoned_shortcuts()} abandoned"
  }
}

// The claims are written in terms of these definitions.

internal spec fn Record.has_accepted_start(self) -> Bool {
  @rounds.size > 0 and @rounds[0].verdict is :accepted(_)
}

internal spec fn Record.has_accepted(self, mismatch: F64) -> Bool {
  any round in @rounds {
    round.verdict is :accepted(found) and identical(found, mismatch)
  }
}

// Half the length of the last round's step, if that was damped and failed.
internal spec fn Record.halved_fraction(self) -> F64? {
  round = @rounds.last() else return none
  if round.step is :damped(failed) and round.verdict is not :accepted(_) {
    failed / 2.0
  } else {
    none
  }
}

// A step that's whole because `damping` is 1 wasn't lengthened.
internal spec fn Step.is_lengthened(self, damping: F64) -> Bool {
  self is :damped(fraction) and damping < fraction == 1.0
}
