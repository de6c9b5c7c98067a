# Notes

## Open questions
None.

## Rules that must always hold
1. The solver never stores more history than the depth that I chose.
2. If I reject a shortcut, or it worsens the mismatch beyond my safeguard, it's abandoned, and the next proposal is a damped step from the last accepted point. There's only none if the run is out of rounds, or stalls by rule 7.
3. A vector that's called settled is one that I evaluated, and my output for it was within my tolerance in every entry.
4. I'm never asked to evaluate a NaN or an infinity.
5. The record has every round that I answered, in order, and says truly what became of it.
6. It ends within my limit on rounds, and if it hasn't settled then it fails and says why.
7. A run only reports `stalled` if a halved step would change no entry, or a step of `damping` would change none and 30 have been lengthened already.
8. A damped step is only longer than my `damping` if a step of `damping` would change no entry, or it comes from halving such a lengthened step.

## Other rules
- The first proposal is the start, and the second is a damped step. If the start is rejected, the run fails with `bad_start`.
- The mismatch is the largest change that the model makes to any entry, in units of that entry's scale, so that a large block can't hide a small one.
- A run settles when the model's own output is within the tolerance, even where rounding could hide a step.
- A run goes on from its last accepted point, and never goes back to its best.
- The safeguard is measured from the last accepted point, and not from the best one.
- An output whose mismatch isn't finite is treated as a rejection, and recorded as `not_finite`.
- A damped step with a finite mismatch is always accepted, even if the mismatch rose.
- When a step of `damping` is due and would change no entry, it's lengthened to a whole step from the same point, and recorded with length 1. That holds after an abandoned shortcut too. Once a step is accepted, `damping` is due again.
- A run lengthens at most 30 steps, whatever becomes of them, and fails with `stalled` when it would need another. Steps that are whole because `damping` is 1 don't count.
- A damped step that fails, whole or not, is tried again at half its length. A halved step is never lengthened: if it would change no entry, the run fails with `stalled`.
- The caller limits the rounds. If the last round that's allowed doesn't settle, the reason is `out_of_rounds`, even if the run would have stalled. A start that fails is always `bad_start`.
- Of accepted points with the same mismatch, `best` is the earliest.
- Abandoning a shortcut clears the history.
- A change between rounds that rounding could explain isn't stored, until such changes add up to more.
- The share of a change that `redundancy` allows to be left unexplained grows with the size of the blend that explains the rest, since rounding does. At 1, no change is kept, so every step is damped.
- A shortcut's predicted part is limited in length. The limit starts at 1,000 times the mismatch, and grows by half with each accepted shortcut that it cut. It falls to a quarter of a shortcut that's abandoned, or that overshoots and gains under 10%. It always stays between 1 and 1e9 times the mismatch.
- After ten accepted shortcuts in which the mismatch hasn't fallen by 10%, damped steps take their place: one at first, and twice as many each time up to 16, until it has. Only accepted steps count toward a pause's length.
- A prediction that isn't finite, or is the last accepted point itself, is replaced by a damped step, and isn't recorded.
