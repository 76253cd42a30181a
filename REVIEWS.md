# Reviews

## 2027-01-08, at 4541364
I tried the package from a separate project, as README.md says to, and found two bugs. Both are about a swell in a change of weather.

These showed nothing wrong:
- 100,000 random weathers of open and looping seas, with winds up to 1,000 m/s, swells across their ranges, and stacks of the steepest swells that each ring can show. No triangle turned over and nothing panicked. Boats matched the rings, `above` undid `follow`, velocities matched the points' motion, and loops had no seam.
- README.md's three examples, the picture demo at the ends of its range, a swell out of range, and a change between two seas of 20,000 swells with one period (2 s).
- The pinned seas as JavaScript, as Wasm and optimized, and one weather with swells as JavaScript.

### Bugs, worst first
In both, `roller` is `Swell { height: 2.0, period: 10.0 }`, and the weather goes from sea `a` to sea `b`, from 100 s over 60 s.

**1. The seed moves a swell's crests while it rolls into or out of a looping sea.**
- Input: with `winds = [Wind { speed: 10.0 }]` and `repeat = Loop { size: 200.0, period: 30.0 }`, `a` is `Sea.looping(winds, seed, repeat)` and `b` is `Sea.looping(winds, seed, repeat, swells: [roller])`. Look at the roller's wave in `sea_at`, which is 200 m long and heads toward +x.
- Right answer: its phase is 0 throughout, so a crest passes the origin at 130 s for every seed, as it does with `Sea.new`. The ticket says that a swell's crests must come at the same places and times whatever the seed. NOTES.md's rule 11 says so of loops too, at every moment of a weather.
- What it did: that crest comes at 130 s with seed 6, and at 131.88 s with seed 4, or at 132.46 s with `a` and `b` swapped. With seed 4, the phase at 130 s is 0.213 and the amplitude is 0.72 m, though the wind's own wave there has only 0.15 m. Of seeds 1 to 12, nine move the crests. NOTES.md's rule for turning a shared wave's phase gives this answer, so it clashes with rule 11.

**2. A swell that's in both seas grows by 41% halfway, if they differ only in how it's rounded.**
- Input: no winds, and any of these.
  - The roller heads toward `tau / 4.0`. `a` is its open sea, and `b` is its loop of 60 s and twice `a.waves[0].wavelength`. That's the loop that README.md says keeps a swell as it is.
  - The roller heads toward `tau / 8.0`. `a` is its loop of 200 m and 60 s, and `b` is its loop of 600 m and 60 s. Both fit it to 141.421356 m and 10 s, with the same heading.
  - Both seas are open, and the roller's direction is `tau / 2.0` in one and `-tau / 2.0` in the other, or 0 and `tau`.
- Right answer: one wave, and a height over the origin of 1 at 100 s, 130 s and 160 s. The ticket and README.md say that a swell that's in both seas rolls on through the change. NOTES.md excepts one that a loop has fitted differently, but these agree to 15 digits.
- What it did: the height at 130 s is 1.414214, so the 2 m roller is 2.83 m high, all over the sea. `sea_at(130.0)` lists it twice. A swell toward 0 isn't safe either: of 170 changes from its open sea to a loop that it fits exactly (periods of 4 to 20 s, tiles of 1 to 10 lengths), 14 list it twice.

### For the owner to decide
README.md or NOTES.md allows each of these, but a user could be hurt by it.
- **Should a swell that's adjusted a little keep its height?** Turn the roller from 0 to 0.01 in a change, and halfway it's 41% higher at the origin and flat over (0, 7807). Change its period to 10.4 s, and it vanishes at the origin at 130 s, when a crest is due. README.md warns of the 41% only for seas of one seed, and its cure, another seed, does nothing for a swell.
- **Should a loop drop or retime a swell with no warning?** With a 10 m/s wind, in a loop of 200 m and 30 s, a 2 m swell of 15 s comes every 10 s. One of 17 s is dropped, and the call succeeds. This is NOTES.md's second open question.
- **Should a steep swell be lowered with no warning?** One of 10 m and 5 s is 5.58 m high. This is NOTES.md's first open question.
- **Should waves pile up without limit?** Say that a game starts a 15 s change to a new sea every 10 s. After an hour it has 17,280 waves, of which only 651 have an amplitude over a micron. It then takes about 400 MB, and a frame's rings take over a second, where they took about 6 ms. Adding those 360 changes latest first takes 16 s, and in order 0.2 s.
