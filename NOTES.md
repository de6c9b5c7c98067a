# Notes

## Open questions
- With `forward_only` and `keep_totals` on, a rare run misses rule 13's 1 part in 100,000 a little, even if its model rejects huge values. Should such runs be guarded more tightly? That would change proposals and cost rounds, so for now README.md warns of it.

## Rules that must always hold
1. The solver never stores more history than the depth that I chose, counting carried and new changes together.
2. If I reject a shortcut, or it worsens the mismatch beyond my safeguard, it's abandoned, and the next proposal is a damped step from the last accepted point. There's only none if the run is out of rounds, or stalls by rule 7.
3. A vector that's called settled is one that I evaluated in that run, and my output for it was within my tolerance in every entry.
4. I'm never asked to evaluate a NaN or an infinity.
5. The record has every round that I answered, in order, and says truly what became of it.
6. It ends within my limit on rounds, and if it hasn't settled then it fails and says why.
7. A run only reports `stalled` if a halved step would change no entry, or a step of `damping` would change none and 30 have been lengthened already.
8. A damped step is only longer than my `damping` if a step of `damping` would change no entry, or it comes from halving such a lengthened step.
9. If round 2 is an abandoned shortcut, the snapshot has cost me exactly that round: given the same answers, every later proposal is, to the last bit, the one that I'd have had a round earlier with no snapshot.
10. A run that abandons no shortcut has the same proposals, to the last bit, with `keep_history` on or off.
11. An output that I gave for an abandoned shortcut never enters the history.
12. A program that imports the package can be released.
13. With `keep_totals` on, shortcuts don't blow rounding up into a change of a total that my model conserves, beyond the limit that README.md gives. That holds with the snapshot of a run that had it off too, if both models conserve the same totals.
14. Until a shortcut is refused for the sake of a total, a run makes the same proposals with `keep_totals` on or off, to the last bit.

## Other rules
- The first proposal is the start, and the second is a damped step, or a shortcut if carried changes give a usable prediction. If the start is rejected, the run fails with `bad_start`.
- The mismatch is the largest change that the model makes to any entry, in units of that entry's scale, so that a large block can't hide a small one.
- A run settles when the model's own output is within the tolerance, even where rounding could hide a step.
- A run goes on from its last accepted point, and never goes back to its best.
- The safeguard is measured from the last accepted point, and not from the best one.
- An output whose mismatch isn't finite is treated as a rejection, and recorded as `not_finite`.
- A damped step with a finite mismatch is always accepted, even if the mismatch rose.
- When a step of `damping` is due and would change no entry, it's lengthened to a whole step from the same point, and recorded with length 1. That holds after an abandoned shortcut too. Once a step is accepted, `damping` is due again.
- A run lengthens at most 30 steps, whatever becomes of them, and fails with `stalled` when it would need another. Steps that are whole because `damping` is 1 don't count.
- A damped step that fails, whole or not, is tried again at half its length. A halved step is never lengthened: if it would change no entry, the run fails with `stalled`.
- The caller limits the rounds. If the last round that's allowed doesn't settle, the reason is `out_of_rounds`, even if the run would have stalled. A start that fails is always `bad_start`.
- Of accepted points with the same mismatch, `best` is the earliest.
- Abandoning a shortcut clears the history, carried changes included, unless `keep_history` is on. Then the changes stay, in their order, until `depth`, `redundancy` or rule 13 drops them. That's so for any verdict, and in the last round allowed. The one exception is a round 2 that isn't the last allowed, by rule 9.
- An abandoned round adds no change. The next change is measured from the same accepted round as if that shortcut hadn't been tried.
- The record and snapshots count kept changes like any others, and one that was carried still counts as carried.
- `keep_history` has no bearing on the rules for a shortcut's length or for pauses, or on whether a snapshot fits.
- A round that settles, or is the last allowed, stores no change, so a snapshot doesn't have that one.
- Carried changes are older than the run's own, and keep their order. No change is measured between rounds of two runs.
- A new run keeps the newest `depth` of a snapshot's changes, and then drops those that its `redundancy` rules out. It does that before its first round, so even a snapshot that's taken then has only what's left.
- A snapshot that doesn't fit is refused even at depth 0. The first fault is reported, in this order: the start, the blocks, and the snapshot's size, scales and `mixing`.
- A change between rounds that rounding could explain isn't stored, until such changes add up to more.
- The share of a change that `redundancy` allows to be left unexplained grows with the size of the blend that explains the rest, since rounding does. At 1, no change is kept, so every step is damped.
- A shortcut's predicted part is limited in length. The limit starts at 1,000 times the mismatch, and grows by half with each accepted shortcut that it cut. It falls to a quarter of a shortcut that's abandoned after round 2, or that overshoots and gains under 10%. It always stays between 1 and 1e9 times the mismatch.
- After ten accepted shortcuts in which the mismatch hasn't fallen by 10%, damped steps take their place: one at first, and twice as many each time up to 16, until it has. Only accepted steps count toward a pause's length.
- A shortcut that's turned around has its predicted part reversed, after that's been cut. One that's cut to exactly a tenth isn't turned unless `forward_only` is on.
- With `keep_totals` on, a shortcut that's estimated to multiply rounding by over 1e8 isn't proposed or recorded. The history is cleared, carried changes included, and a damped step takes its place. That leaves the limit on length and the pauses as they were, and can happen in round 2.
- The estimate is made with `keep_totals` on or off, and goes with each change into a snapshot. It counts for more in a run whose start is smaller than the points that the change was measured at.
- No shortcut is refused for its rounding if the model has one entry, or once the run has stored a change of its own for each entry at the same time, since no total can then be conserved. Those changes have to be well clear of rounding, and `redundancy` at least its default.
- A prediction that isn't finite, or is the last accepted point itself, is replaced by a damped step, and isn't recorded.
