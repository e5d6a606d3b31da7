// What the proof of `split` knows of a flight that's partly built.

part of phases

spec fn Flight.is_blank_from(self, sample: Int) -> Bool {
  (every leg in @legs { leg.last < sample })
    and every i, phase in @phases { i < sample or phase is :stall }
}

// The flight so far, before the samples that aren't located are labeled.
spec fn Flight.is_consistent(self, pressure: [F64], min_span: F64) -> Bool {
  are_in_order(@legs)
    and (every leg in @legs {
      leg.is_labeled_in(@phases) and leg.covers(min_span, pressure)
    })
    and every i, phase in @phases {
      if phase is :dive | :climb {
        any leg in @legs { leg.first <= i <= leg.last }
      }
    }
}

// Whether all that's new since `earlier` is dives and climbs among `samples`.
spec fn Flight.adds_to(self, earlier: Flight, samples: [Size]) -> Bool {
  @phases.size == earlier.phases.size
    and (every leg in @legs {
      earlier.legs.has(leg) or (samples.has(leg.first) and samples.has(leg.last))
    })
    and every i, phase in @phases {
      phase == earlier.phases[i] or (phase is :dive | :climb and samples.has(i))
    }
}

// What's true of the legs so far, and of those in the stretch `start..end`, is true of them all.
proof fn stretch_keeps_pace(
  earlier: Flight,
  flight: Flight,
  time: [F64],
  located: [Size],
  speeds: [F64],
  start: Size,
  end: Size,
  settings: Settings,
) {
  require start <= end <= located.size, speeds.size == located.size
  require are_increasing(located), every i in located { i < time.size }
  require start == end or earlier.is_blank_from(located[start])
  require flight.adds_to(earlier, located[start..end])
  require earlier.stalls_are_slow(located, speeds, settings.min_speed)
  require flight.stalls_are_slow(located[start..end], speeds[start..end], settings.min_speed)
  require earlier.has_no_pause(located, time, settings.max_pause)
  require every k in start + 1..end {
    not (time[located[k]] - time[located[k - 1]] > settings.max_pause)
  }

  claim flight.stalls_are_slow(located, speeds, settings.min_speed)
  claim flight.has_no_pause(located, time, settings.max_pause)
}

// The same goes for the gaps that they span.
proof fn stretch_keeps_going(
  earlier: Flight,
  flight: Flight,
  time: [F64],
  pressure: [F64],
  located: [Size],
  start: Size,
  end: Size,
  gaps: Gaps,
  settings: Settings,
) {
  require start <= end <= located.size, are_increasing(located)
  require flight.adds_to(earlier, located[start..end])
  require earlier.keeps_going(located, time, pressure, gaps, settings.min_speed)
  require flight.keeps_going(located[start..end], time, pressure, gaps, settings.min_speed)
  claim flight.keeps_going(located, time, pressure, gaps, settings.min_speed)
}

// Labeling the samples that aren't located leaves the legs true.
proof fn filling_keeps_legs(
  unfilled: Flight,
  flight: Flight,
  pressure: [F64],
  flags: [Flags],
  located: [Size],
  speeds: [F64],
  settings: Settings,
) {
  require pressure.size == flags.size == unfilled.phases.size == flight.phases.size
  require flight.legs == unfilled.legs, are_increasing(located)
  require every i in located { i < flags.size and flight.phases[i] == unfilled.phases[i] }
  require every i, flag in flags { flag.is_located() == located.has(i) }
  require every i, flag in flags { flag.is_located() or unfilled.phases[i] is :stall }
  require every i, phase in flight.phases {
    phase == unfilled.phases[i] or any k in 1..located.size {
      located[k - 1] < i < located[k] and phase == unfilled.phases[located[k - 1]]
    }
  }

  require unfilled.is_consistent(pressure, settings.min_span)
  require unfilled.stalls_are_slow(located, speeds, settings.min_speed)
  claim legs_match_labels(flight.legs, flight.phases, pressure, flags, settings.min_span)
  claim flight.stalls_are_slow(located, speeds, settings.min_speed)
}
