// The height that the README tells a game to float its boats at.
fn Surface.height_on_rings(self, _rings: Rings, place: Place) -> F64? { @height(place) }

fn readme_surface() -> Surface {
  Sea.new([Wind { speed: 10.0 }, Wind { speed: 5.0, direction: 1.2 }], 7).at(12.5)
}

const readme_rings = Rings { center: vec2(20.0, 5.0), spacing: 0.125 }

test "a boat floats on the README's rings" {
  (x, z, drawn) = each(
    (5.0, -80.0, 0.242598),
    (-70.0, 50.0, -0.434431),
    (20.0, 5.0, 0.631208),
    (23.8, 5.0, 0.871406),    // This is in the finest level's faded edge.
    (140.0, 5.0, -0.223590),  // This is near the outermost edge.
  )

  height = readme_surface().height_on_rings(readme_rings, vec2(x, z)) else panic("it has water")
  expect height.is_near(drawn, 5e-7)
}

test "there's no height beyond the README's rings" {
  expect readme_surface().height_on_rings(readme_rings, vec2(200.0, 5.0)) is none
}

test "the plain height still answers for the whole sea" {
  expect readme_surface().height(vec2(20.0, 5.0)).is_near(0.632347, 5e-7)
}
