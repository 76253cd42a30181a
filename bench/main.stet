// Times the calls that a game makes in each frame, on a sea of 48 waves, and on a weather that has
// as many in the middle of one of its 5,000 changes.
import seas { Change, Grid, Options, Rings, Sea, Weather, Wind }
import vectors { vec2 }
import extra/timing

fn restless_weather() -> Weather {
  seas = List.filled_by(5001, seed => Sea.new([Wind { speed: 12.0 }], seed, Options {
    waves_per_wind: 24,
  }))

  changes = List.filled_by(5000, i => Change {
    sea: seas[i + 1],
    start: 600.0 * F64(i - 2500),
    duration: 500.0,
  })

  Weather.new(seas[0], changes)
}

fn main() {
  sea = Sea.new([Wind { speed: 12.0 }], 7)
  surface = sea.at(100.0)
  weather = restless_weather()
  changing = weather.at(100.0)
  places = timing.inputs(List.filled_by(64, i => vec2(F64(i) * 3.7, F64(i) * -1.3)))
  report = timing.run((edit bench) => {
    bench.time("at", places, place => sea.at(place.x))
    bench.time("follow", places, place => surface.follow(place))
    bench.time("height", places, place => surface.height(place))
    bench.time("height on rings, finest", places, place => {
      surface.height_on_rings(Rings { center: place, spacing: 0.125 }, place)
    })

    bench.time("height on rings, any level", places, place => {
      surface.height_on_rings(Rings { center: vec2(0.0, 0.0), spacing: 0.25 }, place)
    })

    bench.time("mesh, 256 by 256", places, corner => {
      surface.mesh(Grid { corner, spacing: 0.125, columns: 256, rows: 256 }).vertices.last()
    })

    bench.time("rings, 6 of 64 by 64", places, center => {
      surface.rings(Rings { center, spacing: 0.25 }).map(mesh => mesh.vertices.last())
    })

    bench.time("changing: at", places, place => weather.at(100.0 + place.x))
    bench.time("changing: follow", places, place => changing.follow(place))
    bench.time("changing: height", places, place => changing.height(place))
    bench.time("changing: rings", places, center => {
      changing.rings(Rings { center, spacing: 0.25 }).map(mesh => mesh.vertices.last())
    })
  })

  Console.print(report.text())
}
