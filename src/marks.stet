// Keeps track of which waves are swells'. A change of weather needs that to pair them up.
part of seas

// A wave as it's fitted, sorted and paired. A swell's is marked with the amplitude that it would
// have with no wind. That differs from its own only once a loop has merged a wind's wave into it.
data MarkedWave { wave: Wave, swell_amplitude: F64? }

fn MarkedWave.of_wind(wave: Wave) -> MarkedWave { MarkedWave { wave, swell_amplitude: none } }

fn MarkedWave.of_swell(wave: Wave) -> MarkedWave {
  MarkedWave { wave, swell_amplitude: wave.amplitude }
}

fn MarkedWave.is_swell(self) -> Bool { @swell_amplitude is not none }

fn unmarked(waves: [MarkedWave]) -> List<Wave> { waves.map(marked => marked.wave) }

// A sea's waves are public, so it keeps their marks beside them, by index.
data SwellMark { index: Size, amplitude: F64 }

// Lists the marks of those that have one.
fn marks_of<T>(waves: [T], swell_amplitude: fn(T) -> F64?) -> List<SwellMark> {
  claim are_marks_for(result, waves.size)

  var marks = List<SwellMark>()
  for index, wave in waves {
    if swell_amplitude(wave) is some(amplitude) { marks.push(SwellMark { index, amplitude }) }
  }

  marks
}

fn Sea.marked_waves(self) -> List<MarkedWave> {
  claim result.size == @waves.size
  claim every i, marked in result { identical(marked.wave, @waves[i]) }

  var waves = @waves.map(MarkedWave.of_wind)
  for mark in @swell_marks { waves[mark.index].swell_amplitude = mark.amplitude }

  waves
}

// Whether these are for some of this many waves, in order, with no two for the same one.
spec fn are_marks_for(marks: [SwellMark], wave_count: Int) -> Bool {
  every i in 0..marks.size {
    marks[i].index < wave_count and every j in 0..i { marks[j].index < marks[i].index }
  }
}
