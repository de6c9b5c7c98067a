# Notes

## Rules that must always hold
1. The solver never stores more history than the depth that I chose, counting carried and new changes together.
2. If I reject a shortcut, or it worsens the mismatch beyond my safeguard, it's abandoned, and any output that I gave for it never enters the history. The next proposal is a damped step from the last accepted point. There's only none if the run is out of rounds, or stalls by rule 6.
3. A vector that's called settled is one that I evaluated in that run, and my output for it was within my tolerance in every entry.
4. I'm never asked to evaluate a NaN or an infinity.
5. The record has every round that I answered, in order, and says truly what became of it.
6. A run ends within my limit on rounds, and if it hasn't settled then it fails and says why. It only reports `stalled` if a halved step would change no entry, or a step of `damping` would change none and 30 have been lengthened already.
7. A damped step is only longer than my `damping` if a step of `damping` would change no entry, or it comes from halving such a lengthened step.
8. If round 2 is an abandoned shortcut, the snapshot has cost me exactly that round: given the same answers, every later proposal is, to the last bit, the one that I'd have had a round earlier with no snapshot.
9. `keep_history` changes no proposal, to the last bit, until a shortcut is abandoned. Nor does `keep_totals`, until one is refused for the sake of a total.
10. With `keep_totals` on, shortcuts don't blow rounding up into a change of a total that my model conserves, beyond the limit that README.md gives, which allows a rare miss with `forward_only`. That holds with the snapshot of a run that had it off too, if both models conserve the same totals.
11. A program that imports the package can be released.

## Other rules

### Steps
- The first proposal is the start, and the second is a damped step, unless carried changes give a usable prediction.
- A run goes on from its last accepted point, and never goes back to its best. Of accepted points with the same mismatch, `best` is the earliest.
- A damped step with a finite mismatch is always accepted, even if the mismatch rose.
- A lengthened step is recorded with length 1, and counts toward the 30 whatever becomes of it. Steps that are whole because `damping` is 1 don't count.

### Shortcuts
- A prediction that isn't finite, is the last accepted point itself, or is refused for a total is replaced by a damped step, and isn't recorded.
- A shortcut's predicted part is limited in length. The limit starts at 1,000 times the mismatch, and grows by half with each accepted shortcut that it cut. It falls to a quarter of a shortcut that's abandoned after round 2, or that overshoots and gains under 10%. It always stays between 1 and 1e9 times the mismatch.
- A shortcut that's turned around has its predicted part reversed, after that's been cut.
- After ten accepted shortcuts in which the mismatch hasn't fallen by 10%, damped steps take their place: one at first, and twice as many each time up to 16, until it has. Only accepted steps count toward a pause's length.

### The history
- A round stores no change if it's abandoned, settles, or is the last allowed. After an abandoned one, the next change is measured from the last accepted round.
- A change between rounds that rounding could explain isn't stored, until such changes add up to more.
- The share of a change that `redundancy` allows to be left unexplained grows with the size of the blend that explains the rest, since rounding does. At 1, no change is kept, so every step is damped.

### Snapshots
- Carried changes are older than the run's own, and keep their order. They count as carried until they're dropped, and clearing the history drops them too. No change is measured between rounds of two runs.
- Before its first round, a run cuts a snapshot's changes to its `depth`, and then drops those that its `redundancy` rules out. So even a snapshot that's taken then has only what's left.
- A snapshot that doesn't fit is refused even at depth 0. A bad start is reported first, then bad blocks, and then the snapshot.

### Totals
- A shortcut can be refused for a total in any round, even round 2. That isn't an abandoned shortcut, so it doesn't lower the limit on length.
- The estimate of rounding is made with `keep_totals` on or off, and goes with each change into a snapshot. It counts for more in a run whose start is smaller than the points that the change was measured at.
- No shortcut is refused for a total if the model has one entry, or once the run has stored a change of its own for each entry at the same time, since no total can then be conserved. Those changes have to be well clear of rounding, and `redundancy` at least its default.
