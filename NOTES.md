# Notes

## Open questions about the spec
- **What gives way when "steepness is reduced"?** Here it's the sideways motion of every wave, by one factor, so the circles become upright ellipses. Heights are left as the wind made them.
- **How short is "too short" for a mesh?** Here it's under four spacings. Two would be enough in theory, but such waves flicker as they cross the vertices.
- **What should a loop do with a wave that's too long or too slow for it?** Here a wave that would complete less than half a cycle is left out, so a small loop has a lower sea than its wind would raise. If no wave fits at all, the loop is refused.

## Rules that must always hold
1. A boat floats on the water that the player sees: the height above a spot is that of the surface point which the waves have carried there.
2. The surface never folds over itself, whatever the winds, and no triangle of a mesh turns over.
3. A looping sea has no seam and no jump: every wave completes a whole number of cycles across the tile and in the period.
4. A mesh has no wave that's too short for its spacing, and has every other wave.
5. No crack shows between two levels of detail.
6. The same winds, seed and options give every player the same sea.
7. Slopes and velocities are those of the surface itself, and foam is only on crests.
