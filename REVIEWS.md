# Reviews

## 2027-01-08, at 777c1e8

**No bug was found.** Nothing broke a rule of SPEC.md or NOTES.md, panicked or ran too slowly. The gaps below follow from rules that NOTES.md gives, but could hurt a user. The first two go further than README.md warns.

### What was tried

All of it ran in a separate program, which added the package with `stet add`.

- Over 15,000 models against plain feedback, with and without `keep_history` and a snapshot: linear, clamped and saturating maps, value iteration, soft thresholding and alternating projections. Another 4,000 had no fixed point.
- An empty vector, an empty block, values from 5e-324 to 1.7e308, extreme options, 20,000 equal entries, and a model that rejects all but its start.
- Each way that a snapshot can fail to fit, one snapshot at several depths and in eight runs at once, and a `run` that's resumed after a refusal. README.md's two examples give the numbers that it shows.
- Times at 63, 64, 16,383, 16,384 and a million entries, with a million blocks, and with no limit on depth. No run took more than about a second.

### For the owner to decide

Options are the defaults unless given. The worst is first.

1. **A model with no fixed point can settle without `forward_only`.** README.md only warns of that with the option on.
   - `[x0 + 1e-7 (1 + |x1|), x1 + 0.01 tanh(1 - x1)]` from `[0, 20]` settles in 7,583 rounds at `[10477694910.51029, 1.0000000045]`. Its first entry always grows by at least ten tolerances, but shortcuts carried it to where rounding hides that. Plain feedback is `out_of_rounds`, with that entry at 0.004.
   - `[x0 + 1e-7 (1 + |x1|), x1 - tanh(x1)]` from `[0, 50]` is `out_of_rounds`, as it should be. Run again from the same start with that run's snapshot, it settles in 81 rounds, with x0 at 1.58e9.
   - It's rare: 8 of 750 models like these did it. Rejecting entries beyond 100 stopped both. Should it be prevented, or should the warning cover every run?
2. **Shortcuts can lose an easy model without `forward_only`, and a snapshot makes that likelier.** Here too, README.md only warns of running far away with the option on. Yet turning it on cured all three of these.

   The model is `[x0 + r tanh(f + g x1 - x0), x1 + r tanh(h x0 - x1)]`, which has one fixed point. The snapshot is from a run with the same start and an f that's larger by 0.1.

   | r, f, g, h | Start | Plain feedback | Default | With the snapshot |
   |-|-|-|-|-|
   | 0.1, 5, -0.9, 1 | `[0, 10]` | 243 rounds | `out_of_rounds` | 151 |
   | 0.5, 1, -0.9, 0.5 | `[10, 0]` | 54 | 5,240 | 23 |
   | 0.5, 5, -0.5, 1 | `[0, 10]` | 51 | 21 | 3,817 |

   - The first ends near `[-2172, -2177]`, with no shortcut abandoned, though its answer is `[2.63, 2.63]`. It needs 103,701 rounds. It also fails from 29 of the 1,681 whole-number starts within 20 of 0, where plain feedback never takes more than 411.
   - Of 4,991 such runs, with `tanh` or a clamp, 62 took over ten times the rounds of plain feedback. With a snapshot 481 did, though the model had barely changed. README.md only says that a snapshot costs rounds when it changes a lot.
   - README.md also says that a constant drift takes damped steps. That needn't hold once a change is stored. With the snapshot of `[x0 + 0.001 (10 - x0)]` from `[0]`, the model `[x0 + 0.1]` from `[0]` takes 3,870 shortcuts, and reaches 387,306 where plain feedback reaches 1,000.
3. **A growing population settles as extinct,** as README.md warns. `[x0 + 0.01 x0 (1 - x0)]` from `[0.01]` settles at 1e-10 in 5 rounds, where plain feedback reaches 1. Nothing in the solution shows it. Is that still the right default?
4. **Large values with no scale can fail where plain feedback settles,** as README.md warns. `[0.95 x1 + 1e9, 0.95 x0]` from `[0, 0]` is `stalled` after 134 rounds, and `trades` in tests/limits.tests uses all 10,000. Plain feedback takes 661 and 341.
5. **`keep_history` drops a snapshot's changes if round 2 is an abandoned shortcut.** On README.md's eight tanks, rejecting it took the history from 8 changes to 0. That's the open question in NOTES.md.
