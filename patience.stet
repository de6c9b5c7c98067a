// When to pause the shortcuts. Shortcuts that each pass the safeguard can still go around in a
// circle forever. So when the mismatch stops falling, some damped steps are taken in their place.
// The pauses double in length, up to a limit, until it falls again.

// Progress is a mismatch that's at most this share of the one at the last progress.
const progress_share = 0.9

// A pause starts after this many accepted shortcuts without progress.
const max_idle_shortcuts = 10

// Longer pauses would crowd out the shortcuts that a slow model needs.
const max_pause = 16

type Pause = Int where 0 <= it <= max_pause

pub type Patience {
  goal: F64,
  idle_shortcuts: Size = 0,

  // These count accepted rounds.
  pause_left: Pause = 0,
  next_pause: Pause = 1,
}

pub fn Patience.new() -> Patience { Patience { goal: F64.infinity() } }

pub fn Patience.is_paused(self) -> Bool { @pause_left > 0 }

pub fn Patience.note_accepted(edit self, mismatch: F64, is_shortcut: Bool) {
  if mismatch <= @goal {
    self = Patience { goal: mismatch * progress_share }
  } else if @pause_left > 0 {
    @pause_left -= 1
  } else if is_shortcut {
    if @idle_shortcuts + 1 < max_idle_shortcuts { @idle_shortcuts += 1 } else { @start_pause() }
  }
}

fn Patience.start_pause(edit self) {
  @idle_shortcuts = 0
  @pause_left = @next_pause
  @next_pause = min(@next_pause * 2, max_pause)
}
