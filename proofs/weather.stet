// Why adding a change leaves the water before it alone. `add` claims `agrees_before` its start.
part of seas

pub proof fn the_past_stays(weather: Weather, other: Weather, start: Finite, time: Finite) {
  require weather.agrees_before(other, start), time < start
  claim if weather.sea_at(time) returns a and other.sea_at(time) returns b { identical(a, b) }
  claim if weather.at(time) returns a and other.at(time) returns b { identical(a, b) }

  count = weather.count_before(time)
  prove count == other.count_before(time)
}
