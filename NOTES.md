# Notes

## Open questions about the spec
- **What gives way when "steepness is reduced"?** Here it's the sideways motion of every wave, by one factor, so the circles become upright ellipses. Heights are left as the wind made them. With the default options that begins at about 4 m/s, and the README's two winds keep 38% of their sideways motion. Keeping the circles would mean lowering the sea as much.
- **How short is "too short" for a mesh?** Here it's under four spacings. Two would be enough in theory, but such waves flicker as they cross the vertices.
- **What should a loop do with a wave that's too long or too slow for it?** Here a wave fits if it completes at least half a cycle along x or z, and then at its new length, at least half of one in the period. The others are left out with no warning, so a 30 m/s wind's sea of 19 m is about 10 m high in a loop of 200 m and 30 s. The loop is only refused if no wave fits at all. It could instead be refused whenever it loses much of its height.
- **Should a mesh be refused when it's too fine for its distance from the origin?** The types allow a spacing of 1 mm at 1e12 m, where a float's steps are as wide as a squeezed cell. There rounding can turn a triangle over, against rule 2, if one wave has most of the sea's steepness. One 10 m/s wind with `waves_per_wind: 1` does it for about 1 seed in 130, such as 9. None has turned over within 1e14 spacings of the origin, which is every place for a spacing of 1 cm or more. Such a mesh is still made, since the spec says "any place" and ordinary seas were fine there. `Place` could instead end at 1e11 m, or a mesh's positions could be measured from its own corner.
- **Should a wind's energy be allowed to make an impossibly steep wave?** Here a wave gets all of its band's energy, whatever length it draws. With one or two waves for a 10 m/s wind, 2% of seeds give one that's steeper than real water stands (a height of a seventh of its length). With one wave, seed 83403 gives 1.5 m high by 0.53 m long. That doesn't fold. Three waves had no such seed in 100,000. A wave's length could instead be drawn from a narrower range, which would change what those seeds give.
- **Should foam follow the speeds that a loop gives its waves?** Here it goes by their natural speeds, so a crest of the same shape foams alike whatever the period. Going by the water's actual acceleration would move about a tenth of the foam in a loop of 200 m and 30 s, and most of it in one of 4 s.
- **How exact must a ring's faded edge be?** No call gives the height that's shown there, and its normals leave out the slope that the fade adds, so rules 1 and 7 hold only roughly. For the README's sea and rings, the finest level's edge is up to 3 cm from `height`. Normals are off by up to about 2°, or 4° with 32 cells. A new call could take the `Rings` and give that height. Exact normals would need a smoother fade, or the shading would step at the seam.

## Rules that must always hold
1. A boat floats on the water that the player sees: the height above a spot is that of the surface point which the waves have carried there.
2. The surface never folds over itself, whatever the winds, and no triangle of a mesh turns over.
3. A looping sea has no seam and no jump: every wave completes a whole number of cycles across the tile and in the period.
4. A mesh has no wave that's too short for its spacing, and has every other wave.
5. No crack shows between two levels of detail.
6. The same winds, seed and options give every player the same sea.
7. Slopes and velocities are those of the surface itself, and foam is only on crests.

## Other rules
- The water is deep, gravity is 9.81 m/s², and each wind has blown long enough to raise its full sea (the Pierson-Moskowitz spectrum). There's no shore, depth or fetch.
- Steepness is reduced once the waves together could push neighboring points more than 90% of the way to each other. That counts every crest as meeting head on, whatever its direction.
- A wind whose waves would all be shorter than `shortest_wavelength` raises none. By default, that's a wind under about 0.55 m/s.
- Each wind's waves depend on its position in the list. Adding a wind at the end leaves the others' waves alone, apart from their steepness.
- Fitting a wave to a loop changes its length, heading and period. That's slight for one with many cycles, but one that barely fits can be halved in length, turned by 45°, or left with little over a third of its period. It can take a wave past `shortest_wavelength` or its wind's spread. Waves that end up alike become one, with their total energy.
- Foam depends only on the present moment, so it leaves no trail. A higher sea has more of it, and the steepness doesn't affect it. A coarse mesh has less, since it lacks the short waves.
- Foam starts where the water's downward acceleration, as a share of gravity, times the fourth root of the sea's significant height in meters, passes `foam_threshold`. In a looping sea, that's the acceleration that its waves would have at their natural speeds. Foam is at its thickest 0.12 above the threshold. Below a quarter of the significant height it thins in proportion, to none at still water.
- In each ring but the last, the waves that the next ring lacks fade out over the outer eighth of its width on each side. Normals there ignore the slight slope that the fade adds.
- A ring's `vertices` are its whole grid, including those in its hole, which no triangle uses.
