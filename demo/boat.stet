// Floats a moored boat on a sea, and prints how it rides.
import seas { Sea, Surface, Wind }
import vectors { Vec2, vec2 }

const boat_length = 6.0
const boat_width = 2.0

data Pose { height: F64, pitch: F64, roll: F64 }

// The boat points along x. It rests on four places, so that waves shorter than its hull average
// out.
fn float_boat(surface: Surface, place: Vec2<F64>) -> Pose {
  bow = surface.height(place + vec2(boat_length / 2.0, 0.0))
  stern = surface.height(place - vec2(boat_length / 2.0, 0.0))
  starboard = surface.height(place + vec2(0.0, boat_width / 2.0))
  port = surface.height(place - vec2(0.0, boat_width / 2.0))
  Pose {
    height: (bow + stern + starboard + port) / 4.0,
    pitch: (bow - stern).atan2(boat_length),
    roll: (port - starboard).atan2(boat_width),
  }
}

fn main() {
  sea = Sea.new([Wind { speed: 10.0 }, Wind { speed: 5.0, direction: 1.2 }], 7)
  Console.print("{sea.waves.size} waves make a sea of {sea.significant_height().to_fixed(1)} m.")
  Console.print("    time  height   pitch    roll   water    foam")
  Console.print("       s       m     deg     deg     m/s")
  mooring = vec2(20.0, 5.0)
  for second in 0..12 {
    surface = sea.at(F64(second))
    pose = float_boat(surface, mooring)
    water = surface.above(mooring)
    row = [
      F64(second),
      pose.height,
      pose.pitch.to_degrees(),
      pose.roll.to_degrees(),
      water.velocity.length(),
      water.foam,
    ]

    Console.print(row.map(value => value.to_fixed(2).pad_start(8)).join(""))
  }
}
