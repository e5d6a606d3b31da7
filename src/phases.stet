// Splits the sawtooth of pressure into dives and climbs, and labels every sample.

part proofs/phases

import ./gaps { Gaps }
import ./motion { Direction, Phase }
import ./quality { Flags, are_increasing }
import ./rates { rates }
import ./settings { Settings }
import ./stretches { Stretch, may_step }
import ./swings { Swing }

// One dive or climb, from the sample `first` to the sample `last`. It may have stalls inside it.
pub data Leg { direction: Direction, first: Size, last: Size }

// The phase of each sample, and the legs in order of time.
pub data Flight { phases: List<Phase>, legs: List<Leg> }

pub fn split(
  time: [F64],
  pressure: [F64],
  flags: [Flags],
  gaps: Gaps,
  settings: Settings,
) -> Flight {
  proved require pressure.size == time.size, flags.size == time.size
  claim result.phases.size == time.size
  claim legs_match_labels(result.legs, result.phases, pressure, flags, settings.min_span)
  claim surface_is_labeled(result.phases, pressure, flags, settings.surface_pressure)
  claim unlocated_follow(result.phases, flags)

  // Inside a leg there's no pause, and the stalls are exactly the samples that move too slowly.
  claim {
    samples = quality.located(flags)
    measured = rates(time, pressure, samples, settings.speed_window, gaps)
    result.stalls_are_slow(samples, measured, settings.min_speed)
      and result.has_no_pause(samples, time, settings.max_pause)
  }

  // A leg spans a gap only if the glider kept going its way.
  claim {
    samples = quality.located(flags)
    result.keeps_going(samples, time, pressure, gaps, settings.min_speed)
  }

  located = quality.located(flags)
  speeds = rates(time, pressure, located, settings.speed_window, gaps)
  var flight = Flight { phases: List.filled(time.size, Phase.stall), legs: [] }

  // No leg runs through the surface or a pause, so each stretch between them is split by itself.
  var start = 0
  for k, i in located {
    invariant start <= k and flight.phases.size == time.size
    invariant flight.is_consistent(pressure, settings.min_span)
    invariant flight.is_blank_from(located.get(start) else time.size)
    invariant flight.stalls_are_slow(located, speeds, settings.min_speed)
    invariant flight.has_no_pause(located, time, settings.max_pause)
    invariant flight.keeps_going(located, time, pressure, gaps, settings.min_speed)
    invariant every j in start + 1..k {
      not (time[located[j]] - time[located[j - 1]] > settings.max_pause)
    }

    invariant every j in start..k { not (pressure[located[j]] < settings.surface_pressure) }
    invariant every j in 0..k {
      (flight.phases[located[j]] is :surface) == (pressure[located[j]] < settings.surface_pressure)
    }

    invariant every j in 0..time.size { flags[j].is_located() or flight.phases[j] is :stall }

    is_at_surface = pressure[i] < settings.surface_pressure
    if is_at_surface or (k > start and time[i] - time[located[k - 1]] > settings.max_pause) {
      spec earlier = flight
      flight.add_stretch(time, pressure, located[start..k], speeds[start..k], gaps, settings)
      proof stretch_keeps_pace(earlier, flight, time, located, speeds, start, k, settings)
      proof stretch_keeps_going(earlier, flight, time, pressure, located, start, k, gaps, settings)
      start = k
    }

    if is_at_surface {
      flight.phases[i] = :surface
      start = k + 1
    }
  }

  spec earlier = flight
  flight.add_stretch(time, pressure, located[start..], speeds[start..], gaps, settings)
  proof stretch_keeps_pace(earlier, flight, time, located, speeds, start, located.size, settings)
  proof stretch_keeps_going(
    earlier, flight, time, pressure, located, start, located.size, gaps, settings,
  )
  spec unfilled = flight
  label_unlocated(edit flight.phases, time, located, gaps)
  proof filling_keeps_legs(unfilled, flight, pressure, flags, located, speeds, settings)
  flight
}

// Adds the legs of one stretch under water. `speeds` has an item for each of `samples`.
fn Flight.add_stretch(
  edit self,
  time: [F64],
  pressure: [F64],
  samples: [Size],
  speeds: [F64],
  gaps: Gaps,
  settings: Settings,
) {
  proved require speeds.size == samples.size
  proved require are_increasing(samples), every i in samples { i < @phases.size }
  proved require @is_consistent(pressure, settings.min_span)
  proved require samples.is_empty() or @is_blank_from(samples[0])
  claim @is_consistent(pressure, settings.min_span)
  claim @adds_to(old self, samples)
  claim @stalls_are_slow(samples, speeds, settings.min_speed)
  claim @keeps_going(samples, time, pressure, gaps, settings.min_speed)

  Settings { min_speed, min_span, .. } = settings
  stretch = Stretch { time, pressure, samples, speeds, gaps, min_speed, min_span }
  found = stretch.profiles()
  for n, profile in found {
    invariant @is_consistent(pressure, min_span)
    invariant @stalls_are_slow(samples, speeds, min_speed)
    invariant n == found.size or @is_blank_from(samples[found[n].first])

    Swing { direction, first, last } = profile
    spec before = @phases
    for k in first..last + 1 {
      invariant @phases.size == before.size
      invariant every j in first..k {
        @phases[samples[j]]
          == if speeds[j] * direction.sign >= min_speed { direction.phase } else { Phase.stall }
      }

      invariant every i in 0..before.size {
        @phases[i] == before[i]
          or (@phases[i] == direction.phase and any j in first..k { samples[j] == i })
      }

      if stretch.is_moving(k, direction) { @phases[samples[k]] = direction.phase }
    }

    @legs.push(Leg { direction, first: samples[first], last: samples[last] })
  }
}

// Gives each sample that has no good time or pressure the phase of the last one that has. In a gap
// the glider could have done anything, so there it stays a stall, unless both ends are at the
// surface, where the sensor is usually switched off.
fn label_unlocated(edit phases: [Phase], time: [F64], located: [Size], gaps: Gaps) {
  proved require are_increasing(located), every i in located { i < phases.size }
  claim phases.size == old phases.size
  claim every i in 1..phases.size { phases[i] == (old phases)[i] or phases[i] == phases[i - 1] }
  claim every i in located { phases[i] == (old phases)[i] }
  claim every i in 0..phases.size {
    phases[i] == (old phases)[i] or any k in 1..located.size {
      located[k - 1] < i < located[k] and phases[i] == (old phases)[located[k - 1]]
    }
  }

  for k in 1..located.size {
    invariant every i in 1..phases.size {
      phases[i] == (old phases)[i] or (i < located[k - 1] and phases[i] == phases[i - 1])
    }

    (before, after) = (located[k - 1], located[k])
    is_afloat = phases[before] is :surface and phases[after] is :surface
    if is_afloat or gaps.are_joined(time, before, after) {
      phase = phases[before]
      phases[before + 1..after].fill(phase)
    }
  }
}

// Whether the legs and the labels tell the same story.
pub spec fn legs_match_labels(
  legs: [Leg],
  phases: [Phase],
  pressure: [F64],
  flags: [Flags],
  min_span: F64,
) -> Bool {
  pressure.size == phases.size
    and flags.size == phases.size
    and are_in_order(legs)
    and (every leg in legs {
      leg.is_labeled_in(phases)
        and leg.covers(min_span, pressure)
        and flags[leg.first].is_located()
        and flags[leg.last].is_located()
    })
    and every i, phase in phases {
      if phase is :dive | :climb and flags[i].is_located() {
        any leg in legs { leg.first <= i <= leg.last }
      }
    }
}

spec fn are_in_order(legs: [Leg]) -> Bool {
  every k in 0..legs.size {
    every j in 0..k { legs[j].last < legs[k].first }
  }
}

// Whether the leg begins and ends with its direction's label, and has only that and stalls between.
spec fn Leg.is_labeled_in(self, phases: [Phase]) -> Bool {
  label = if @direction is :down { Phase.dive } else { Phase.climb }
  @first <= @last < phases.size
    and phases[@first] == label
    and phases[@last] == label
    and every i in @first..@last + 1 { phases[i] == label or phases[i] is :stall }
}

// Whether the glider really went the leg's way, by at least `span`.
spec fn Leg.covers(self, span: F64, pressure: [F64]) -> Bool {
  @first <= @last < pressure.size
    and not ((pressure[@last] - pressure[@first]) * @direction.sign < span)
}

// Whether the located samples that are labeled as at the surface are exactly the shallow ones.
pub spec fn surface_is_labeled(
  phases: [Phase],
  pressure: [F64],
  flags: [Flags],
  surface_pressure: F64,
) -> Bool {
  pressure.size == phases.size and flags.size == phases.size and every i, phase in phases {
    if flags[i].is_located() { (phase is :surface) == (pressure[i] < surface_pressure) }
  }
}

// Whether each sample that isn't located is a stall, or has the label of the sample before it.
pub spec fn unlocated_follow(phases: [Phase], flags: [Flags]) -> Bool {
  flags.size == phases.size and every i, phase in phases {
    flags[i].is_located() or phase is :stall or (i > 0 and phase == phases[i - 1])
  }
}

// `speeds` has an item for each of `samples`.
spec fn Flight.stalls_are_slow(self, samples: [Size], speeds: [F64], min_speed: F64) -> Bool {
  speeds.size == samples.size and every leg in @legs {
    every k, i in samples {
      if leg.first <= i <= leg.last {
        i < @phases.size
          and (@phases[i] is not :stall) == (speeds[k] * leg.direction.sign >= min_speed)
      }
    }
  }
}

spec fn Flight.has_no_pause(self, samples: [Size], time: [F64], max_pause: F64) -> Bool {
  every leg in @legs {
    every k in 1..samples.size {
      (before, after) = (samples[k - 1], samples[k])
      if leg.first <= before < after <= leg.last {
        after < time.size and not (time[after] - time[before] > max_pause)
      }
    }
  }
}

spec fn Flight.keeps_going(
  self,
  samples: [Size],
  time: [F64],
  pressure: [F64],
  gaps: Gaps,
  min_speed: F64,
) -> Bool {
  every leg in @legs {
    every k in 1..samples.size {
      (before, after) = (samples[k - 1], samples[k])
      if leg.first <= before < after <= leg.last {
        may_step(leg.direction, before, after, time, pressure, gaps, min_speed)
      }
    }
  }
}
