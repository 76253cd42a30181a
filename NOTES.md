# Notes

## Open questions about the spec
None.

## Rules that must always hold
These hold at every moment of a weather too. Here and below, a change's start and end are those that it really has, unless they're called given.

1. A boat floats on the water that the player sees. One that's floated on the rings is at the height that they draw, wherever they draw water: that of the flat triangle over its place, apart from rounding. On the whole sea, the height above a place is that of the surface point which the waves have carried there.
2. The surface never folds over itself, whatever the winds and swells, and no triangle of a mesh turns over within 1e14 spacings of the origin. That's every place for a spacing of 1 cm or more.
3. A looping sea has no seam and no jump: every wave completes a whole number of cycles across the tile and in the period. A weather between seas with tiles of one size has no seam either, but needn't repeat in time.
4. A mesh has no wave that's too short for it, which is under four spacings, and has every other wave.
5. No crack shows between two levels of detail.
6. The same winds, swells, seed and options give every player the same sea, and the same seas and changes give the same weather.
7. Slopes and velocities are those of the surface itself, also while it changes, and foam is only on crests. The one exception is a ring's faded edge, where normals ignore the slope that the fade adds.
8. No wave is higher, from trough to crest, than a seventh of its length, apart from rounding.
9. However a weather's changes follow or interrupt each other, its water never jumps, and never has the waves of more than three of the given seas. Velocities may step only where a change is cut short.
10. Up to a weather's first start, the water is the first sea's. From a change's end to the next start, it's that change's sea. Adding a change leaves the water before its given start alone. All three hold bit for bit.
11. A swell's crests come at the same places and times, whatever the seed, also in a loop and during a change.

## Other rules
- The water is deep, gravity is 9.81 m/s², and each wind has blown long enough to raise its full sea (the Pierson-Moskowitz spectrum). There's no shore, depth or fetch.
- Steepness is reduced once the waves together could push neighboring points more than 90% of the way to each other. That counts every crest as meeting head on, whatever its direction.
- Steepness gives way in the sideways motion alone, by one factor for every wave, so circles become upright ellipses of the same height. With the default options that begins at about 3 m/s.
- A wind whose waves would all be shorter than `shortest_wavelength` raises none. By default, that's a wind under about 0.55 m/s.
- A wave that a wind would raise steeper than rule 8 allows is lengthened, to just seven times its height. It takes the natural period of its new length, and keeps its height, heading and phase. The rule is about each wave, so several that meet can still be steeper together.
- A loop starts from those lengthened waves. One that's too steep after fitting and merging is lowered to a seventh of its length. Sways, foam and the waves' order go by the waves as they end up.
- Each wind's waves depend on its position in the list. Adding a wind at the end leaves the others' waves alone, apart from their steepness.
- Each swell adds one wave with its height, period, heading and phase, and a length of 9.81 × period² / 2π. One with a height of 0 adds none. `waves_per_wind` and `shortest_wavelength` don't apply to it, and otherwise it's a wave like the others.
- A swell that's steeper than rule 8 allows is lowered to a seventh of its length, which is about 0.223 × period². It keeps its period, heading and phase, and a loop starts from the lowered wave.
- Of waves with equal lengths in a sea from winds, the winds' are listed first, and then the swells in the order given.
- A wave fits a loop if it completes at least half a cycle along x or z, and then at its new length, at least half of one in the period. A loop drops the others with no warning, and is refused only if none fits.
- Fitting a wave to a loop changes its length, heading and period. That's slight for one with many cycles, but one that barely fits can be halved in length, turned by 45°, or left with little over a third of its period. It can take a wave past `shortest_wavelength` or its wind's spread. Waves that end up alike become one, with their total energy. If any of them is a swell, that wave has the phase of the highest such swell, and is listed as that swell. That goes by their heights just before they're fitted, so after any lowering, and a tie goes to the first.
- Foam depends only on the present moment, so it leaves no trail. A higher sea has more of it, and the steepness doesn't affect it. A coarse mesh has less, since it lacks the short waves.
- Foam starts where the water's downward acceleration, as a share of gravity, times the fourth root of the sea's significant height in meters, passes `foam_threshold`. Foam is at its thickest 0.12 above the threshold. Below a quarter of the significant height it thins in proportion, to none at still water.
- A looping sea's foam goes by its waves' natural speeds, and not their fitted ones, so a crest of the same shape foams alike whatever the period.
- A mesh beyond 1e14 spacings from the origin is still made. A float's steps there are as wide as a squeezed cell, so rounding can turn a triangle over, and `height_on_rings` may be inexact, but still returns.
- In each ring but the last, the waves that the next ring lacks fade out over the outer eighth of its width on each side. For the README's sea, normals there are off by up to about 2°, or 4° with 32 cells.
- A ring's `vertices` are its whole grid, including those in its hole, which no triangle uses.
- `height_on_rings` gives none where no triangle is over the place, once the waves have moved the outermost edge. Within rounding of that edge, which is under a billionth of a cell, it may give either answer.
- When a fraction u of a change has passed, the new sea's share is 6u⁵ − 15u⁴ + 10u³, and the old sea has the rest. The water has the waves of both, each with its own heading, length and period. A wave's squared amplitude and its sway are averaged by those shares, and count as 0 in a sea that lacks it.
- Two waves are alike if their headings agree to 1e-13 radians, and their lengths and periods to one part in 1e13. Alike waves of the two seas are one wave, with the longer one's heading, length and period, or the old one's on a tie. The step to or from those figures counts as rounding, though a mesh whose four spacings fall between the two lengths gains or loses the wave at once.
- A shared wave's phase turns by the new sea's share, the shorter way round, and upward on a tie. Waves so alike within one sea stay apart, and pair with the other's in listed order, apart from the next rule. Of other waves with equal lengths, the old sea's are listed first.
- In a change, a swell's wave and a wind's are never one wave, however alike. A loop's wave that has any swell merged into it is a swell's. That stays so in a thinned sea, and in the sea of a moment.
- A swell that's in both seas rolls on through a change, even beside others of its period and heading. So if both seas have swells, alike waves with the same phase and amplitude pair first, and then those with the same phase. A swell's amplitude there is the one that it would have with no wind, so that the seed has no say. A swell that a loop has fitted differently in one sea, by more than rounding, is another wave there.
- During a change, foam's threshold is averaged, and so is the square of the significant height that it goes by. For a thinned sea that's still the whole sea's height, so foam doesn't jump as a change starts or ends.
- Changes go in order of their given starts. One that starts while another is under way cuts that one short for good, and its old sea is the sea of that moment. At that instant, velocities are the later change's, and so are those of that sea.
- A change that cuts another short can't be cut short itself. One that would do so waits, and starts just as that one ends. It keeps its whole duration, and may then be cut short like any other.
- Of the changes that wait for one end, or were given just that start, only the one with the latest given start happens. Adding an earlier change can move the later ones, and so alter which of them happen.
- At its very start, a change has brought in no waves. Of changes with the same given start, only the one that was given or added last counts. The others cut nothing short, and aren't cut short.
- A change ends at `start + duration`, as floats add up, so one that starts at that sum doesn't cut it short.
- During a change, an amplitude or a sway under 1e-100 m becomes 0, which keeps frames fast. The wave stays in the list.
