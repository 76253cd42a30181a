# Notes

## Open questions about the spec
None.

## Rules that must always hold
These hold at every moment of a weather too. Here and below, a change's start and end are those that it really has, unless they're called given.

1. A boat floats on the water that the player sees. One that's floated on the rings is at the height that they draw, wherever they draw water: that of the flat triangle over its place, apart from rounding. On the whole sea, the height above a place is that of the surface point which the waves have carried there.
2. The surface never folds over itself, whatever the winds and swells, and no triangle of a mesh turns over within 1e14 spacings of the origin. That's every place for a spacing of 1 cm or more.
3. A looping sea has no seam and no jump: every wave completes a whole number of cycles across the tile and in the period. A weather between seas with tiles of one size has no seam either, but needn't repeat in time.
4. A mesh has no wave that's too short for it, which is under four spacings, and has every other wave.
5. No crack shows between two levels of detail.
6. The same winds, swells, seed and options give every player the same sea, and the same seas and changes give the same weather.
7. Slopes and velocities are those of the surface itself, also while it changes, and foam is only on crests. The one exception is a ring's faded edge, where normals ignore the slope that the fade adds.
8. No wave is higher, from trough to crest, than a seventh of its length, apart from rounding.
9. However a weather's changes follow or interrupt each other, its water never jumps, and never has the waves of more than three of the given seas. Velocities may step only where a change is cut short.
10. Up to a weather's first start, the water is the first sea's. From a change's end to the next start, it's that change's sea. Adding a change leaves the water before its given start alone. All three hold bit for bit.
11. A swell's crests come at the same places and times, whatever the seed, also in a loop and during a change.

## Other rules
### Making a sea
- The water is deep, gravity is 9.81 m/s², and each wind has blown long enough to raise its full sea (the Pierson-Moskowitz spectrum). There's no shore, depth or fetch.
- A wind whose waves would all be shorter than `shortest_wavelength` raises none. By default, that's a wind under about 0.55 m/s. A swell with a height of 0 adds no wave.
- Each wind's waves depend on its position in the list. Adding a wind at the end leaves the others' waves alone, apart from their steepness.
- Steepness is reduced once the waves together could push neighboring points more than 90% of the way to each other, counting every crest as meeting head on. With the default options that begins at about 3 m/s. Only the sways give way, by one factor for every wave, so circles become upright ellipses of the same height.
- A wave that would break rule 8 is changed just enough to keep it. A wind's is lengthened, and takes the natural period of its new length. A swell is lowered. A loop starts from those waves, and lowers any that's too steep once it's fitted and merged. Nothing else about a wave changes, and sways, foam and order go by the waves as they end up. Several waves that meet can still be steeper together.
- Of waves with equal lengths, the winds' are listed first, and then the swells in the order given. During a change, the old sea's come before the new one's.

### Loops
- A wave fits a loop if it completes at least half a cycle along x or z, and then at its new length, at least half of one in the period. Fitting changes its length, heading and period, even past `shortest_wavelength` or its wind's spread. That's slight for a wave with many cycles, but one that barely fits can be halved in length, turned by 45°, or left with little over a third of its period.
- Waves that end up alike become one, with their total energy. If any is a swell, that wave counts as the highest such swell, with its phase and its place in the list. That goes by their heights after any lowering and before fitting, and a tie goes to the first.

### Foam and meshes
- Foam starts where the water's downward acceleration, as a share of gravity, times the fourth root of the sea's significant height in meters, passes `foam_threshold`. It's at its thickest 0.12 above the threshold. Below a quarter of the significant height it thins in proportion, to none at still water.
- Foam leaves no trail, and the steepness doesn't affect it. In a loop it goes by the waves' natural speeds, and not their fitted ones. A coarse mesh or a thinned sea has less, since it lacks the short waves, but still goes by the whole sea's height.
- In each ring but the last, the waves that the next ring lacks fade out over the outer eighth of its width on each side. For the README's sea, normals there are off by up to about 2°, or 4° with 32 cells.
- A ring's `vertices` are its whole grid, including those in its hole, which no triangle uses.
- `height_on_rings` ends at the outermost edge as the waves have moved it. Within rounding of that edge, which is under a billionth of a cell, it may give a height or none.

### Changes of weather
- **Mixing.** When a fraction u of a change has passed, the new sea's share is 6u⁵ − 15u⁴ + 10u³, and the old sea has the rest. Each wave keeps its heading, length and period. Its squared amplitude and its sway are averaged by those shares, and count as 0 in a sea that lacks it. So are foam's threshold, and the square of the height that foam goes by. An amplitude or a sway under 1e-100 m becomes 0, and the wave stays in the list.
- **Pairing.** Two waves are alike if their headings agree to 1e-13 radians, and their lengths and periods to one part in 1e13. Alike waves of one sea stay apart, and each pairs with at most one of the other sea, but a swell's never pairs with a wind's, even in a thinned sea or the sea of a moment. They pair in listed order. But if a swell went into both seas, even one that's since been dropped, all waves with the same phase and amplitude pair first, and then those with the same phase. A swell's amplitude there is the one that it would have with no wind.
- **A shared wave.** A pair is one wave, with the longer one's heading, length and period, or the old one's on a tie. The step to or from those figures counts as rounding, though a mesh whose four spacings fall between the two lengths gains or loses the wave at once. Its phase turns by the new sea's share, the shorter way round, and upward on a tie.
- **Order and waiting.** Changes go in order of their given starts, and wait as README.md says. Of those with one given start, only the one that was given or added last counts. A change that never happens cuts nothing short, though adding an earlier change can give one that waited its turn.
- **Starts and ends.** At its very start, a change has brought in no waves, and velocities are those of its old sea. It ends at `start + duration`, as floats add up, so one that starts at that sum doesn't cut it short. One that's cut short never resumes.
