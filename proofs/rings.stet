// Why two levels of detail meet. On its edge, a level's short waves have faded to nothing, and what
// remains is the next level's waves, added in the same order at the same coordinates.
part of seas

spec fn Rings.coordinate(self, finest_line: Int) -> F64 {
  opaque
  F64(Int.of(finest_line) else 0) * @spacing
}

// Whether these are a level's vertices.
spec fn Surface.is_level(self, rings: Rings, level: Level, vertices: [Point]) -> Bool {
  vertices.size == (rings.cells + 1) * (rings.cells + 1) and every column in 0..=rings.cells {
    every row in 0..=rings.cells {
      vertices.get(row * (rings.cells + 1) + column) is some(vertex)
        and identical(vertex.position, @level_position(rings, level, column, row))
    }
  }
}

spec fn Surface.level_position(
  self,
  rings: Rings,
  level: Level,
  column: Size,
  row: Size,
) -> Vec3<F64> {
  opaque
  (x, z) = rings.first_lines(level)
  fade = @level_fade(rings, level)
  placed(
    at_least(@trains, 4.0 * rings.spacing_at(level)),
    rings.coordinate((x + column) * (1 << level)),
    rings.coordinate((z + row) * (1 << level)),
    fade.steady,
    fade.strength_at(column, row, rings.cells + 1, rings.cells + 1),
  )
}

spec fn Surface.level_fade(self, rings: Rings, level: Level) -> Fade {
  next = if level + 1 < rings.levels { level + 1 } else { level }
  Fade { steady: at_least(@trains, 4.0 * rings.spacing_at(next)).size, cells: rings.cells / 8 }
}

spec fn at_least(trains: [Train], wavelength: F64) -> [Train] {
  trains.filter(train => train.wavelength >= wavelength)
}

proof fn levels_meet(surface: Surface, rings: Rings, level: Level, fine: [Point], coarse: [Point]) {
  require level + 1 < rings.levels
  require surface.is_level(rings, level, fine), surface.is_level(rings, level + 1, coarse)
  claim rings.shares_edge(level, fine, coarse)

  if rings.hole(level + 1) is some((x, z)) {
    prove every column in 0..=rings.cells / 2 {
      every row in 0..=rings.cells / 2 {
        if is_on_rim(column, row, rings.cells / 2) {
          is_same_or_nan(
            surface.level_position(rings, level, 2 * column, 2 * row),
            surface.level_position(rings, level + 1, x + column, z + row),
          )
        }
      }
    } by {
      vertices_meet(surface, rings, level, x, z, column, row)
    }
  }
}

proof fn vertices_meet(
  surface: Surface,
  rings: Rings,
  level: Level,
  x: Size,
  z: Size,
  column: Size,
  row: Size,
) {
  require level + 1 < rings.levels, rings.hole(level + 1) == (x, z)
  require column <= rings.cells / 2, row <= rings.cells / 2, is_on_rim(column, row, rings.cells / 2)
  claim is_same_or_nan(
    surface.level_position(rings, level, 2 * column, 2 * row),
    surface.level_position(rings, level + 1, x + column, z + row),
  )

  (inner, outer) = (rings.first_lines(level), rings.first_lines(level + 1))
  lines_agree(inner.0 + 2 * column, outer.0 + x + column, level)
  lines_agree(inner.1 + 2 * row, outer.1 + z + row, level)
  rest_x = rings.coordinate((inner.0 + 2 * column) * (1 << level))
  rest_z = rings.coordinate((inner.1 + 2 * row) * (1 << level))

  (short, long) = (4.0 * rings.spacing_at(level), 4.0 * rings.spacing_at(level + 1))
  longer_come_first(surface.trains, short, long)
  (fine, coarse) = (at_least(surface.trains, short), at_least(surface.trains, long))

  lines = rings.cells + 1
  (fading, next) = (surface.level_fade(rings, level), surface.level_fade(rings, level + 1))

  // Here the finer level's short waves have faded away.
  rim_is_faded(fading, rings.cells, 2 * column, 2 * row)

  // The coarser level's haven't begun to.
  inside_is_whole(next, rings.cells, x + column, z + row)
  nothing_fades(
    coarse,
    rest_x,
    rest_z,
    next.steady,
    next.strength_at(x + column, z + row, lines, lines),
  )
  faded_waves_vanish(
    fine,
    rest_x,
    rest_z,
    coarse.size,
    fading.strength_at(2 * column, 2 * row, lines, lines),
  )
}

proof fn lines_agree(fine: Int, coarse: Int, level: Level) {
  require fine == 2 * coarse
  claim fine * (1 << level) == coarse * (1 << (level + 1))
}

proof fn middles_are_near(center: F64, fine: F64, coarse: F64) {
  require center.abs() <= 1e12, 9e-4 <= fine <= 1e19, (coarse - 2.0 * fine).abs() <= 2e-15 * fine
  claim -4 <= nearest_whole(center / (2.0 * fine)) - 2 * nearest_whole(center / (2.0 * coarse)) <= 4

  (inner, outer) = (center / (2.0 * fine), center / (2.0 * coarse))
  prove inner.abs() <= 6e14 and outer.abs() <= 3e14
  prove (inner - 2.0 * outer).abs() <= 1.5
  halves_are_near(inner, outer, nearest_whole(inner), nearest_whole(outer))
}

proof fn halves_are_near(inner: F64, outer: F64, a: Whole, b: Whole) {
  require inner.abs() <= 6e14, outer.abs() <= 3e14, (inner - 2.0 * outer).abs() <= 1.5
  require (F64(a) - inner).abs() <= 1.2, (F64(b) - outer).abs() <= 0.9
  claim -4 <= a - 2 * b <= 4
}

proof fn rim_is_faded(fade: Fade, cells: RingCells, column: Size, row: Size) {
  require fade.cells == cells / 8, column <= cells, row <= cells, is_on_rim(column, row, cells)
  claim fade.strength_at(column, row, cells + 1, cells + 1) == 0.0
}

proof fn inside_is_whole(fade: Fade, cells: RingCells, column: Size, row: Size) {
  require fade.cells == cells / 8
  require cells / 8 <= column <= cells - cells / 8, cells / 8 <= row <= cells - cells / 8
  claim identical(fade.strength_at(column, row, cells + 1, cells + 1), 1.0)
}

proof fn longer_come_first(trains: [Train], short: F64, long: F64) {
  require is_longest_first(trains), short <= long
  decreases trains.size
  claim at_least(trains, long).size <= at_least(trains, short).size
  claim identical(at_least(trains, short)[..at_least(trains, long).size], at_least(trains, long))

  if trains.size > 0 {
    n = trains.size - 1
    longer_come_first(trains[..n], short, long)
  }
}

proof fn faded_waves_vanish(trains: [Train], x: F64, z: F64, steady: Int, strength: F64) {
  require 0 <= steady <= trains.size, strength == 0.0
  decreases trains.size
  claim is_same_or_nan(carry(trains, x, z, steady, strength), carry(trains[..steady], x, z, 0, 1.0))
  claim is_same_or_nan(
    placed(trains, x, z, steady, strength),
    placed_by_all(trains[..steady], x, z),
  )

  kept = carry(trains[..steady], x, z, 0, 1.0)
  if trains.size == steady {
    nothing_fades(trains, x, z, steady, strength)
  } else {
    n = trains.size - 1
    faded_waves_vanish(trains[..n], x, z, steady, strength)
    angle = angle_sum(trains[n].along_x(x), trains[n].along_z(z))
    nothing_is_added(trains[n], carry(trains[..n], x, z, steady, strength), kept, angle, strength)
  }

  same_after_moving(x, z, carry(trains, x, z, steady, strength), kept)
}

proof fn nothing_is_added(
  train: Train,
  sum: Vec3<F64>,
  kept: Vec3<F64>,
  angle: Vec2<F64>,
  strength: F64,
) {
  require strength == 0.0, is_same_or_nan(sum, kept)
  claim is_same_or_nan(train.added_to(sum, angle * strength), kept)
}

proof fn same_after_moving(x: F64, z: F64, a: Vec3<F64>, b: Vec3<F64>) {
  require is_same_or_nan(a, b)
  claim is_same_or_nan(vec3(x + a.x, a.y, z + a.z), vec3(x + b.x, b.y, z + b.z))
}
