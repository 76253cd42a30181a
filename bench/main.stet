// Times the calls that a game makes in each frame, on a sea of 48 waves.
import seas { Grid, Rings, Sea, Wind }
import vectors { vec2 }
import extra/timing

fn main() {
  sea = Sea.new([Wind { speed: 12.0 }], 7)
  surface = sea.at(100.0)
  places = timing.inputs(List.filled_by(64, i => vec2(F64(i) * 3.7, F64(i) * -1.3)))
  report = timing.run((edit bench) => {
    bench.time("at", places, place => sea.at(place.x))
    bench.time("follow", places, place => surface.follow(place))
    bench.time("height", places, place => surface.height(place))
    bench.time("height on rings, finest", places, place => {
      surface.height_on_rings(Rings { center: place, spacing: 0.125 }, place)
    })

    bench.time("height on rings, any level", places, place => {
      surface.height_on_rings(Rings { center: vec2(0.0, 0.0), spacing: 0.25 }, place)
    })

    bench.time("mesh, 256 by 256", places, corner => {
      surface.mesh(Grid { corner, spacing: 0.125, columns: 256, rows: 256 }).vertices.last()
    })

    bench.time("rings, 6 of 64 by 64", places, center => {
      surface.rings(Rings { center, spacing: 0.25 }).map(mesh => mesh.vertices.last())
    })
  })

  Console.print(report.text())
}
