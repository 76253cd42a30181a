test "water hides the sky below the horizon, and not above it" {
  var picture = Picture.of_sky(vec3(0.0, 5.0, 0.0))
  surface = Sea.new([], 1).at(0.0)
  corners = [vec2(-1.0, 20.0), vec2(0.0, 30.0), vec2(1.0, 20.0)].map(rest => surface.follow(rest))
  picture.draw(corners[0], corners[1], corners[2])
  expect picture.depths[400 * width + width / 2].is_near(25.0, 1e-9)
  expect not picture.depths[100 * width + width / 2].is_finite()
}
