# Reviews

## 2027-01-08, at 777c1e8

**No bug was found.** Nothing broke a rule of SPEC.md or NOTES.md, panicked or ran too slowly. The gaps below follow from rules that NOTES.md gives, but could hurt a user. The first two go further than README.md warns.

### What was tried

All of it ran in a separate program, which added the package with `stet add`.

- Over 15,000 models against plain feedback, with and without `keep_history` and a snapshot: linear, clamped and saturating maps, value iteration, soft thresholding and alternating projections. Another 4,000 had no fixed point.
- An empty vector, an empty block, values from 5e-324 to 1.7e308, extreme options, 20,000 equal entries, and a model that rejects all but its start.
- Each way that a snapshot can fail to fit, one snapshot at several depths and in eight runs at once, and a `run` that's resumed after a refusal. README.md's two examples give the numbers that it shows.
- Times at 63, 64, 16,383, 16,384 and a million entries, with a million blocks, and with no limit on depth. No run took more than about a second.

### For the owner to decide

Options are the defaults unless given. The worst is first.

1. **A model with no fixed point can settle without `forward_only`.** README.md only warns of that with the option on.
   - `[x0 + 1e-7 (1 + |x1|), x1 + 0.01 tanh(1 - x1)]` from `[0, 20]` settles in 7,583 rounds at `[10477694910.51029, 1.0000000045]`. Its first entry always grows by at least ten tolerances, but shortcuts carried it to where rounding hides that. Plain feedback is `out_of_rounds`, with that entry at 0.004.
   - `[x0 + 1e-7 (1 + |x1|), x1 - tanh(x1)]` from `[0, 50]` is `out_of_rounds`, as it should be. Run again from the same start with that run's snapshot, it settles in 81 rounds, with x0 at 1.58e9.
   - It's rare: 8 of 750 models like these did it. Rejecting entries beyond 100 stopped both. Should it be prevented, or should the warning cover every run?
2. **Shortcuts can lose an easy model without `forward_only`, and a snapshot makes that likelier.** Here too, README.md only warns of running far away with the option on. Yet turning it on cured all three of these.

   The model is `[x0 + r tanh(f + g x1 - x0), x1 + r tanh(h x0 - x1)]`, which has one fixed point. The snapshot is from a run with the same start and an f that's larger by 0.1.

   | r, f, g, h | Start | Plain feedback | Default | With the snapshot |
   |-|-|-|-|-|
   | 0.1, 5, -0.9, 1 | `[0, 10]` | 243 rounds | `out_of_rounds` | 151 |
   | 0.5, 1, -0.9, 0.5 | `[10, 0]` | 54 | 5,240 | 23 |
   | 0.5, 5, -0.5, 1 | `[0, 10]` | 51 | 21 | 3,817 |

   - The first ends near `[-2172, -2177]`, with no shortcut abandoned, though its answer is `[2.63, 2.63]`. It needs 103,701 rounds. It also fails from 29 of the 1,681 whole-number starts within 20 of 0, where plain feedback never takes more than 411.
   - Of 4,991 such runs, with `tanh` or a clamp, 62 took over ten times the rounds of plain feedback. With a snapshot 481 did, though the model had barely changed. README.md only says that a snapshot costs rounds when it changes a lot.
   - README.md also says that a constant drift takes damped steps. That needn't hold once a change is stored. With the snapshot of `[x0 + 0.001 (10 - x0)]` from `[0]`, the model `[x0 + 0.1]` from `[0]` takes 3,870 shortcuts, and reaches 387,306 where plain feedback reaches 1,000.
3. **A growing population settles as extinct,** as README.md warns. `[x0 + 0.01 x0 (1 - x0)]` from `[0.01]` settles at 1e-10 in 5 rounds, where plain feedback reaches 1. Nothing in the solution shows it. Is that still the right default?
4. **Large values with no scale can fail where plain feedback settles,** as README.md warns. `[0.95 x1 + 1e9, 0.95 x0]` from `[0, 0]` is `stalled` after 134 rounds, and `trades` in tests/limits.tests uses all 10,000. Plain feedback takes 661 and 341.
5. **`keep_history` drops a snapshot's changes if round 2 is an abandoned shortcut.** On README.md's eight tanks, rejecting it took the history from 8 changes to 0. That's the open question in NOTES.md.

## 2027-01-08, at 0a34bae

**Two bugs were found.** A model that conserves a total can settle at a very different total, with no warning. And a program that imports the package can't be released.

### Bugs

1. **A closed system gains or loses its contents, and the run reports success.** In this ring of tanks, each passes a share of what it holds to the next. It's also a Markov chain.

   ```stet
   fn ring(x: [F64], rates: [F64]) -> List<F64> {
     List.filled_by(x.size, i => {
       before = (i + x.size - 1) % x.size
       x[i] - rates[i] * x[i] + rates[before] * x[before]
     })
   }
   ```

   The right answer has the start's total, shared in proportion to `1 / rates[i]`, since no round of the model changes the total. Plain feedback gets that total to within 1e-13 in every case below.

   **In README.md's loop of time steps.** Start with 1 in each of n tanks. In each step, `rates[i]` is `0.1 + 0.01 * (0.1 * F64(step) + F64(i)).sin()`, and the run starts from the last one's point and snapshot. Every run settles.

   | Tanks | Steps | Options | Right total | The program's total | With no snapshots |
   |-|-|-|-|-|-|
   | 10 | 100 | `keep_history` | 10 | **-0.1637** | 10 |
   | 5 | 1,000 | The defaults | 5 | **1.7811** | 5 |

   **In one run, with no snapshot.** Start from `[1, 0, …, 0]`, so the right total is 1.

   | `rates` | Options | Settles in | The program's total |
   |-|-|-|-|
   | `[0.001, 0.0001, 0.0001, 0.1, 0.5, 0.2]` | The defaults | 26 rounds | **1.0601**, and the same at a tolerance of 1e-14 |
   | `[0.0001, 0.1, 0.0001, 0.001, 0.5, 0.0001]` | The defaults | 97 | **-16.787**, with every entry negative |
   | `[0.0001, 0.0001, 0.1, 0.002, 0.5, 0.005]` | The defaults, rejecting any negative entry | 2,355 | **5.6137** |
   | `[0.5, 0.005, 0.002, 0.2]` | `forward_only` | 12 | **-1,028.6** |

   - It's usual in a loop with `keep_history`. Of 180 such loops of 1,000 steps, with 4 to 12 tanks, 118 ended over 1% off, whether or not negative entries were rejected. With the defaults 2 did, and with no snapshots none did.
   - It's rare in one run. Of 142,858 rings of six tanks, 84 were over 1% off with the defaults, and 1,442 with `forward_only`.
   - Each of these points is within the tolerance, so no claim is broken. I count it as a bug because the contents don't add up. The model isn't to blame: its own rounding came to under 1e-12 over the whole of each single run.
   - README.md doesn't warn of it. Its warning on several fixed points is about one that plain feedback moves away from, and neither of its remedies cures this.

2. **A program that imports the package fails `stet release` and `stet prove`.**
   - Run `stet new app tool`, and in that folder `stet add DIR local/anderson`. Remove the starter's src/rules.stet, src/main.tests and test/, and put README.md's first example in src/main.stet. Run `stet check --fix`, and then `stet release`.
   - It should write out/main, since SPEC.md asks for a package that other programs import, and a release is how they ship. The same steps do that with the package as it was at 8eba2d7. They already fail at 483fc93.
   - It builds nothing, and ends with `release: FAILED: the claim at deps/local.anderson/anderson.stet:119 isn't proved.` It says that for `Solver.new`, it couldn't prove `@predictor.history.depth == @options.depth`.
   - README.md's loop of time steps fails in the same way. So do `stet prove --thorough`, `stet release --no-tests`, and `stet release --lib c` of a library that calls `solve`.
   - The importer's `stet run`, `stet build` and `stet prove deps` all pass. So do `stet prove --thorough` and `stet release` in the package's own folder, so the gate doesn't see it. This was with stet 20270105-b000e3838.

### What else was tried

All of it ran in separate programs, and showed no other bug.

- 2,000 runs of up to about 21,000 entries were the same to the last bit with each entry in its own unit (a power of 2), with signs flipped, and with the solver copied and the copy spoiled in every round.
- On those runs, the limit on a shortcut's length and the pauses were checked from NOTES.md's words, since the plain version shares that code. That covered 82,467 cut shortcuts and 8,177 pauses.
- Sixteen large runs at once, in tasks and in `parallel.map`, a `solve` inside a model, and a run of four million rounds, which took a second. JavaScript and WebAssembly builds gave the native answer at 5, 63, 64 and 20,000 entries.
- About 5,000 models against plain feedback: outputs rounded to F32, to cents and to whole numbers, Sinkhorn scaling, Richardson-Lucy, power iteration, epidemics, shortest paths, and models that reject negative entries. All of them settled, though those with many fixed points often settled at another one.

### For the owner to decide

Options are the defaults. Both give a true fixed point, but not the one that the start leads to, and README.md's warnings don't cover them.

1. **A snapshot can change the answer, and not only the rounds,** if the model now holds an entry still or conserves something else. README.md only says that it can cost rounds. Should it warn of this?
   - Take `[x0 - a, x1 + a - b, x2 + b]` from `[10, 0, 0]`, where a is `0.1 (x0 - x1)` and b is `v (x1 - x2)`. With the valve shut, v is 0, and it settles at `[5, 5, 0]`. With the snapshot of a run whose v was 0.1, it settles in 2 rounds at 3.33 in every tank, so water has passed the shut valve.
   - Take `[x0 - f, x1 + f / w]` from `[10, 0]`, where f is `0.1 (x0 - x1)`. With w = 1.1, both levels settle at 4.762. With the snapshot of a run whose w was 1, they settle at 4.952.
2. **A model that only ever lowers an entry keeps any overshoot,** as in a search for shortest paths. `[min(x0, 1), min(x1, x0 + 1)]` from `[10, 10]` settles at `[1, 0.918]`, with or without `forward_only`, where plain feedback gives `[1, 2]`. All 500 random graphs got wrong distances, and some were negative. Should README.md say that the package doesn't suit such models?
