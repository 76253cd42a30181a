// A moving water surface for games, summed from wind-driven waves.
//
// Lengths are in meters, times in seconds and angles in radians. The y axis points up, and still
// water is at y = 0. A Vec2 lies flat on the water, so it holds x and z, as `position.xz()` does.

pub module

part src/waves, src/winds

import math { tau }
import random
import vectors { Vec2, vec2 }
