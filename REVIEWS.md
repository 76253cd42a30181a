# Reviews

## 2027-01-08, at 4541364
I tried the package from a separate project, as README.md says to, and found two bugs. Both are about a swell in a change of weather.

These showed nothing wrong:
- 100,000 random weathers of open and looping seas, with winds up to 1,000 m/s, swells across their ranges, and stacks of the steepest swells that each ring can show. No triangle turned over and nothing panicked. Boats matched the rings, `above` undid `follow`, velocities matched the points' motion, and loops had no seam.
- README.md's three examples, the picture demo at the ends of its range, a swell out of range, and a change between two seas of 20,000 swells with one period (2 s).
- The pinned seas as JavaScript, as Wasm and optimized, and one weather with swells as JavaScript.

### Bugs, worst first
In both, `roller` is `Swell { height: 2.0, period: 10.0 }`, and the weather goes from sea `a` to sea `b`, from 100 s over 60 s.

**1. The seed moves a swell's crests while it rolls into or out of a looping sea.**
- Input: with `winds = [Wind { speed: 10.0 }]` and `repeat = Loop { size: 200.0, period: 30.0 }`, `a` is `Sea.looping(winds, seed, repeat)` and `b` is `Sea.looping(winds, seed, repeat, swells: [roller])`. Look at the roller's wave in `sea_at`, which is 200 m long and heads toward +x.
- Right answer: its phase is 0 throughout, so a crest passes the origin at 130 s for every seed, as it does with `Sea.new`. The ticket says that a swell's crests must come at the same places and times whatever the seed. NOTES.md's rule 11 says so of loops too, at every moment of a weather.
- What it did: that crest comes at 130 s with seed 6, and at 131.88 s with seed 4, or at 132.46 s with `a` and `b` swapped. With seed 4, the phase at 130 s is 0.213 and the amplitude is 0.72 m, though the wind's own wave there has only 0.15 m. Of seeds 1 to 12, nine move the crests. NOTES.md's rule for turning a shared wave's phase gives this answer, so it clashes with rule 11.

**2. A swell that's in both seas grows by 41% halfway, if they differ only in how it's rounded.**
- Input: no winds, and any of these.
  - The roller heads toward `tau / 4.0`. `a` is its open sea, and `b` is its loop of 60 s and twice `a.waves[0].wavelength`. That's the loop that README.md says keeps a swell as it is.
  - The roller heads toward `tau / 8.0`. `a` is its loop of 200 m and 60 s, and `b` is its loop of 600 m and 60 s. Both fit it to 141.421356 m and 10 s, with the same heading.
  - Both seas are open, and the roller's direction is `tau / 2.0` in one and `-tau / 2.0` in the other, or 0 and `tau`.
- Right answer: one wave, and a height over the origin of 1 at 100 s, 130 s and 160 s. The ticket and README.md say that a swell that's in both seas rolls on through the change. NOTES.md excepts one that a loop has fitted differently, but these agree to 15 digits.
- What it did: the height at 130 s is 1.414214, so the 2 m roller is 2.83 m high, all over the sea. `sea_at(130.0)` lists it twice. A swell toward 0 isn't safe either: of 170 changes from its open sea to a loop that it fits exactly (periods of 4 to 20 s, tiles of 1 to 10 lengths), 14 list it twice.

### For the owner to decide
README.md or NOTES.md allows each of these, but a user could be hurt by it.
- **Should a swell that's adjusted a little keep its height?** Turn the roller from 0 to 0.01 in a change, and halfway it's 41% higher at the origin and flat over (0, 7807). Change its period to 10.4 s, and it vanishes at the origin at 130 s, when a crest is due. README.md warns of the 41% only for seas of one seed, and its cure, another seed, does nothing for a swell.
- **Should a loop drop or retime a swell with no warning?** With a 10 m/s wind, in a loop of 200 m and 30 s, a 2 m swell of 15 s comes every 10 s. One of 17 s is dropped, and the call succeeds. This is NOTES.md's second open question.
- **Should a steep swell be lowered with no warning?** One of 10 m and 5 s is 5.58 m high. This is NOTES.md's first open question.
- **Should waves pile up without limit?** Say that a game starts a 15 s change to a new sea every 10 s. After an hour it has 17,280 waves, of which only 651 have an amplitude over a micron. It then takes about 400 MB, and a frame's rings take over a second, where they took about 6 ms. Adding those 360 changes latest first takes 16 s, and in order 0.2 s.

## 2027-01-08, second review, at 71b0eaa
I tried the package from a separate project, where the review above didn't look, and found one more bug. The code hasn't changed since that review, so its two bugs are still open.

These showed nothing wrong:
- 200,000 random weathers at the ends of the ranges: waves down to 1 mm, swells down to 1e-320 m, the least and greatest seeds, loops and changes of 1e-3 to 1e9, times up to 1e299 s, and up to 32 rings as far out as 9e11 m. Nothing panicked or gave a NaN, no triangle turned over, and boats matched the rings.
- The first 2,000 of those as JavaScript and as Wasm. Their waves, points, meshes, whitecaps and heights on the rings matched the native build's, bit for bit.
- A search for up to four crossing swells that turn a triangle over in a faded edge or a seam. The smallest triangle kept a tenth of its area.
- Foam under winds of 2 to 1,000 m/s, with and without a swell. Phases that repeat between 600 neighboring seeds and 20 winds (there were none). Changes between seas of a million waves (2 s).

### Bug
**3. Changes between similar seas that cut each other short make the water five times too high.**
- Input: a game turns its swell a little at a time. Sea `i` is `Sea.new([], 7, swells: [Swell { height: 2.0, period: 10.0, direction: 0.01 * F64(i) }])`. The weather begins with sea 0, and for `i` from 1 to 30 it changes to sea `i`, from `2 * (i - 1)` s over 10 s.
- Right answer: the height over the origin stays about 1 m from still water, and within 1.42 m. Every one of the seas has a 2 m swell, and README.md's limit for similar seas of one seed is "up to 41% higher". Its only warning about cutting changes short is that they cost time and memory.
- What it did: the height over the origin is -5.05 m at 55 s and 5.25 m at 60 s, so the 2 m swell is over 10 m high. The rings draw it so too. It's nearly as high over (0, 100), and 2.5 times too high over (0, 300). Yet `sea_at(60.0).significant_height()` is still 2.83 m, so a game gets no warning.
- With one thing changed:
  - Each sea has no swell, and `Wind { speed: 10.0, direction: 0.01 * F64(i) }`. The height over the origin reaches 5.01 m at 40.65 s and falls to -5.92 m, where the first sea alone peaks at 1.17 m in that minute. The significant height is given as 2.13 m. A wind that rises by 0.01 m/s each time does the same.
  - The swell is 5 m and 5 s. It's then 26 m from trough to crest, on a length of 39 m.
  - A change starts every 10 s and lasts 15 s. The 2 m swell falls to -1.90 m at 55 s.
- README.md's two cures aren't enough. A new seed for each sea mends the wind's case, but does nothing for a swell. Going round four fixed seas of one seed, with that wind toward 0, 0.01, 0.02 and 0.03, still doubles the waves at the origin.
- NOTES.md's rule for averaging squared amplitudes gives these answers, so it clashes with README.md's limit.

### For the owner to decide
README.md or NOTES.md allows each of these, but a user could be hurt by it.
- **Should asking again for the same change hold it up?** Say that a server sends its weather every second, and the game adds each as a 60 s change from then. From a 5 m/s wind (0.53 m) to one of 15 m/s (4.78 m), the sea is 0.59 m after a minute, and only 1.92 m after an hour.
- **Should a slight swell take over a large one's crests in a loop?** The roller fits a loop of 156.131 m and 60 s exactly, which README.md says keeps it as it is. List a swell of 0.1 m and 12 s with a phase of 0.5 before it, and the roller's crests come 5 s late: the height over the origin at 0 s is -1.00, where the open sea's is 0.95. Listed after it, that swell leaves them alone.
- **Should swells of one period and heading add up as unrelated waves do?** Two rollers with phases of 0 and 0.5 cancel, so their open sea is flat, but its significant height is given as 4 m. In the loop above they become one swell of 2.83 m.

NOTES.md says that steepness is reduced from about 4 m/s with the default options. For seeds 0 to 99 it's from 3.0 to 3.1 m/s.
