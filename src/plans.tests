// Generated weathers, and the times to try them at.
import random
import ../seas { Change, Loop, Options, Sea, Swell, Wave, Weather, sea_of }
import ./samples { Conditions, calm, numbered_sea }

// A generated sea. There are few of them, so that two often share some waves or all.
pub data Pick { conditions: Conditions, is_reseeded: Bool, form: Form }

pub type Form = open | looping | wide_looping | thinned | upright | doubled | calm

// The swells that count as such in its sea. A doubled sea is made again, from bare waves.
pub fn Pick.swells(self) -> List<Swell> {
  if @form is :doubled | :calm { [] } else { @conditions.swells() }
}

pub fn Pick.sea(self) -> Sea {
  (winds, swells, seed) = (@conditions.winds(), @conditions.swells(), Int(@is_reseeded))
  options = Options { waves_per_wind: 5 }
  sea = Sea.new(winds, seed, options, swells)
  match @form {
    :open => sea
    :looping => Sea.looping(winds, seed, Loop { size: 120.0, period: 17.0 }, options, swells)
    :wide_looping => Sea.looping(winds, seed, Loop { size: 360.0, period: 17.0 }, options, swells)
    :thinned => sea.for_spacing(2.0)
    :upright =>
      Sea.new(winds, seed, Options { ..options, steepness: 0.1, foam_threshold: 0.05 }, swells)
    :doubled => sea_of(sea.waves + sea.waves.map(wave => Wave { ..wave, phase: 0.3 }), options)
    :calm => calm()
  }
}

// Its times are whole seconds, so that changes often start together, or just as another ends.
pub data Step { pick: Pick, start: u8, duration: u8 }

pub data Plan { first: Pick, steps: List<Step> } where steps.size <= 6

pub fn Step.change(self) -> Change {
  Change { sea: @pick.sea(), start: F64(@start % 12), duration: F64(1 + @duration % 8) }
}

pub fn Plan.changes(self) -> List<Change> { @steps.map(step => step.change()) }
pub fn Plan.weather(self) -> Weather { Weather.new(@first.sea(), @changes()) }

// Every start and end that a plan can have, and times between them.
pub const plan_times: List<F64> = List.filled_by(57, step => F64(step) / 2.0 - 0.5)

// Up to 40 changes in 40 s, in no order, each to a sea of its own.
pub fn crowded_changes(seed: Int) -> List<Change> {
  var rng = random.new(seed)
  List.filled_by(1 + rng.below(40), i => {
    Change { sea: numbered_sea(i + 1), start: F64(rng.below(40)), duration: F64(1 + rng.below(12)) }
  })
}

pub const crowded_times: List<F64> = List.filled_by(130, step => F64(step) / 2.0)
