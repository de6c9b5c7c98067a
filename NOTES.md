# Notes

## Open questions
- The spec doesn't say how the mismatch is measured. Here it's the largest change that the model makes to any entry, in units of that entry's scale, so that a large block can't hide a small one.
- "Worsens the mismatch beyond the safeguard" is read as: more than `safeguard` times the mismatch of the last accepted point, and not of the best one.
- The spec doesn't say what follows a rejected damped step, or a calculation that never settles. Here the step is halved, and the caller sets a limit on rounds.

## Rules that must always hold
1. The solver never stores more history than the depth that I chose.
2. If I reject a shortcut, or it worsens the mismatch beyond my safeguard, it's abandoned, and the next proposal is a damped step from the last accepted point.
3. A vector that's called settled is one that I evaluated, and my output for it was within my tolerance in every entry.
4. I'm never asked to evaluate a NaN or an infinity.
5. The record has every round that I answered, in order, and says truly what became of it.
6. It ends within my limit on rounds, and if it hasn't settled then it fails and says why.
