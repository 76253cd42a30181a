import system { FakeStdout }

test "the demo prints a row for each second" {
  var stdout = FakeStdout.new()
  _ = with Console = edit stdout { main() }
  text = stdout.out.utf8_lossy()
  expect text.starts_with("96 waves make a sea of 2.2 m.\n") and text.lines().size == 15
}

test "a boat is level in a calm" {
  pose = float_boat(Sea.new([], 1).at(0.0), vec2(3.0, 4.0))
  expect pose == Pose { height: 0.0, pitch: 0.0, roll: 0.0 }
}
