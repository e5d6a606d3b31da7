// Splits the sawtooth of pressure into dives and climbs, and labels every sample.

import ./quality { Flags }
import ./rates { rates }
import ./settings { Settings }

// What the glider was doing. A stall is any time below the surface that isn't known to be part of a
// dive or a climb, such as a turn, a hover or a short slip backward.
pub type Phase = dive | climb | surface | stall

// Which way a profile goes.
pub table Direction | sign: F64 | phase: Phase {
  down              | 1.0       | :dive
  up                | -1.0      | :climb
}

// One dive or climb, from the sample `first` to the sample `last`. It may have stalls inside it.
pub data Leg { direction: Direction, first: Size, last: Size }

// The phase of each sample, and the legs in order of time.
pub data Flight { phases: List<Phase>, legs: List<Leg> }

pub fn split(time: [F64], pressure: [F64], flags: [Flags], settings: Settings) -> Flight {
  claim result.phases.size == time.size

  located = quality.select(flags, f => f.is_located())
  speeds = rates(time, pressure, located, settings.speed_window, settings.max_gap)
  var flight = Flight { phases: List.filled(time.size, Phase.stall), legs: [] }

  // No leg runs through the surface or a pause, so each stretch between them is split by itself.
  var start = 0
  for k, i in located {
    is_at_surface = pressure[i] < settings.surface_pressure
    if is_at_surface or (k > start and time[i] - time[located[k - 1]] > settings.max_pause) {
      flight.add_stretch(pressure, located[start..k], speeds[start..k], settings)
      start = k
    }

    if is_at_surface {
      flight.phases[i] = :surface
      start = k + 1
    }
  }

  flight.add_stretch(pressure, located[start..], speeds[start..], settings)
  label_unlocated(edit flight.phases, time, located, settings.max_gap)
  flight
}

// Adds the legs of one stretch under water. `speeds` has an item for each of `samples`.
fn Flight.add_stretch(
  edit self,
  pressure: [F64],
  samples: [Size],
  speeds: [F64],
  settings: Settings,
) {
  for swing in swings(samples.map(i => pressure[i]), settings.min_span) {
    direction = swing.direction
    var moving = List<Size>()
    for k in swing.first..=swing.last {
      if speeds[k] * direction.sign >= settings.min_speed { moving.push(samples[k]) }
    }

    [first, .., last] = moving else continue
    if (pressure[last] - pressure[first]) * direction.sign < settings.min_span { continue }

    for i in moving { @phases[i] = direction.phase }
    @legs.push(Leg { direction, first, last })
  }
}

// Cuts a series of pressures at each extreme that's followed by a retreat of at least `min_span`.
// Smaller wiggles, from noise or waves, don't count as turns.
fn swings(pressures: [F64], min_span: F64) -> List<Leg> {
  var swing = first_swing(pressures, min_span) else return []
  var swings = List<Leg>()
  for k in swing.last + 1..pressures.size {
    advance = (pressures[k] - pressures[swing.last]) * swing.direction.sign
    if advance > 0.0 {
      swing.last = k
    } else if advance <= -min_span {
      swings.push(swing)
      direction: Direction = if swing.direction is :down { :up } else { :down }
      swing = Leg { direction, first: swing.last + 1, last: k }
    }
  }

  swings.push(swing)
  swings
}

// Returns the start of the first swing, up to where it has covered `min_span`.
fn first_swing(pressures: [F64], min_span: F64) -> Leg? {
  var top = 0, bottom = 0
  for k, pressure in pressures {
    if pressure - pressures[top] >= min_span {
      return Leg { direction: :down, first: top, last: k }
    }

    if pressures[bottom] - pressure >= min_span {
      return Leg { direction: :up, first: bottom, last: k }
    }

    if pressure < pressures[top] { top = k }
    if pressure > pressures[bottom] { bottom = k }
  }

  none
}

// Gives each sample that has no good time or pressure the phase of the last one that has. In a gap
// the glider could have done anything, so there it stays a stall, unless both ends are at the
// surface, where the sensor is usually switched off.
fn label_unlocated(edit phases: [Phase], time: [F64], located: [Size], max_gap: F64) {
  for k in 1..located.size {
    (before, after) = (located[k - 1], located[k])
    is_afloat = phases[before] is :surface and phases[after] is :surface
    if is_afloat or time[after] - time[before] <= max_gap {
      phase = phases[before]
      phases[before + 1..after].fill(phase)
    }
  }
}
