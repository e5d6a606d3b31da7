// Cleans an ocean glider's record, for a processing job that's written in C.

part src/proofs/glider

import ./src/assessment { Assessment }
import ./src/bins { Bin, Grid, Part }
import ./src/correction { Correction }
import ./src/motion { Direction, Phase }
import ./src/pairs { Disagreement, disagreement }
import ./src/phases { Flight, Leg }
import ./src/proposals { Proposal, Source }
import ./src/quality { Flags }
import ./src/record { Record }
import ./src/seawater
import ./src/sensors
import ./src/settings { Setting, Settings }
import ./src/spread
import ./src/survey { Survey }
import ./src/thermometer
import ./src/trials

// One dive or climb.
pub data Profile {
  direction: Direction,
  // The indexes of its first and last samples. There may be stalls between them.
  first: Size,
  last: Size,
  // Bin k begins k × bin_size meters down. The last one has the profile's deepest sample.
  bins: List<Bin>,
}

// What `clean` found.
pub data Report {
  // The flags of each sample.
  flags: List<Flags>,
  // The phase of each sample.
  phases: List<Phase>,
  // The dives and climbs, in order of time.
  profiles: List<Profile>,
  // How many pairs of neighboring profiles were compared.
  pair_count: Size,
  // The pairs that were ignored as outliers. Each is the profile with this index and the next.
  outliers: List<Size>,
  // How much they disagreed as measured, and how much they do now.
  before: Disagreement,
  after: Disagreement,
  // The best fit, and as much of `proposed` as was applied. The rest of `applied` is zero.
  estimated: Correction,
  applied: Correction,
  // How many pairs counted toward min_pairs, outliers or not. With too few, no fit was applied.
  counted_pairs: Size,
  // How sure the lag is, as a standard error in seconds. It's infinite if there are fewer than two
  // pairs, or if leaving out a group of them leaves nothing that shows a lag.
  lag_error: F64,
  // The correction that was tried, and where it came from. An estimate may be applied in part, and
  // any other is applied whole or not at all.
  proposed: Correction,
  source: Source,
}

// Why `clean` refused a call.
pub type Problem = sizes_differ | bad_setting(Setting)

// Returns settings that suit a glider which samples every few seconds or faster.
export fn default_settings() -> Settings { Settings {} }

// Cleans a record. The arrays have one item for each sample: time in seconds from any origin,
// pressure in dbar below the surface, temperature in °C and conductivity in S/m. Pass NaN for a
// reading that's missing.
//
// Temperature and conductivity are corrected in place, if what's proposed reduces the disagreement
// between paired profiles. The bins are filled from the readings as they then are.
export fn clean(
  time: [F64],
  pressure: [F64],
  edit temperature: [F64],
  edit conductivity: [F64],
  settings: Settings,
) -> Report fails Problem {
  // The record as it came in, and what's decided from it.
  spec given = Record {
    time,
    pressure,
    temperature: old temperature,
    conductivity: old conductivity,
  }

  spec assessed = assessment.assess(given, settings)
  spec flown = phases.split(time, pressure, assessed.flags, assessed.pressure_gaps, settings)
  spec surveyed = Survey.new(given, settings)

  // --- The call ---

  // A call is refused only for its sizes or its settings, and then nothing changes.
  claim succeeds
    == (pressure.size == time.size
      and temperature.size == time.size
      and conductivity.size == time.size
      and settings.are_in_range())
  claim if fails {
    identical(temperature, old temperature) and identical(conductivity, old conductivity)
  }

  // --- Flags, labels and profiles ---

  // They're what `assess` and `split` give for these settings, so those functions' claims hold of
  // the report.
  claim if succeeds {
    quality.have_same_qualities(result.flags, assessed.flags)
      and result.phases == flown.phases
      and result.legs() == flown.legs
  }

  // A reading is flagged as missing or out of range exactly if it is.
  claim if succeeds { quality.are_true_of(result.flags, given) }

  // Every sample has exactly one label.
  claim if succeeds { result.phases.size == time.size }

  // The profiles are in order, and each goes its way and has only its own label and stalls in it.
  // Each located dive or climb is in one.
  claim if succeeds {
    phases.legs_match_labels(
      result.legs(),
      result.phases,
      pressure,
      result.flags,
      settings.min_span,
    )
  }

  // The located samples at the surface are exactly the shallow ones. A sample that isn't located is
  // a stall, or follows the one before it.
  claim if succeeds {
    phases.surface_is_labeled(result.phases, pressure, result.flags, settings.surface_pressure)
      and phases.unlocated_follow(result.phases, result.flags)
  }

  // --- Pairs ---

  // The report has the true disagreements of the arrays that came in and went out, at the same
  // places.
  claim if succeeds {
    cleaned = Record { time, pressure, temperature, conductivity }
    identical(result.before, disagreement(given, surveyed.pairs))
      and identical(result.after, disagreement(cleaned, surveyed.pairs))
  }

  // Those places are in neighboring profiles that go opposite ways, and none is in a gap.
  claim if succeeds {
    reported = Flight { phases: result.phases, legs: result.legs() }
    gaps = assessed.temperature_gaps
    result.pair_count == surveyed.pairs.size
      and identical(gaps.max_gap, settings.max_gap)
      and every pair in surveyed.pairs {
        pair.is_fair(given, result.flags, gaps, reported, settings)
      }
  }

  // No pair counts unless it's compared over min_span.
  claim if succeeds {
    found = pairs.find(given, assessed.flags, assessed.temperature_gaps, flown, settings)
    result.counted_pairs <= found.count(pair => pair.covers(settings.min_span, pressure))
  }

  // lag_error is that of the readings that came in, and of the pairs that are compared. With under
  // two of those, it's infinite.
  claim if succeeds {
    identical(result.lag_error, spread.lag_error(surveyed))
      and (result.pair_count >= 2 or result.lag_error == F64.infinity())
  }

  // --- Choosing a correction ---

  // The first rule that fits decides what's proposed.
  claim if succeeds { result.is_proposed_by_the_rules(settings) }

  // What's applied is none of the proposal, one half of it or all of it.
  claim if succeeds { result.applied.is_part_of(result.proposed) }

  // Only an estimate is split. Any other proposal is applied whole, if it removes min_improvement.
  claim if succeeds and result.source is not :estimated {
    result.applied == Correction {}
      or (identical(result.applied, result.proposed)
        and trials.removes(result.before.overall, result.after.overall, settings.min_improvement))
  }

  // No proposal is turned down if it would remove that much.
  claim if succeeds and result.applied.is_nothing() and not result.proposed.is_nothing() {
    readings = sensors.correct(surveyed, result.proposed)
    tried = disagreement(readings.of(given), surveyed.pairs)
    not trials.removes(result.before.overall, tried.overall, settings.min_improvement)
  }

  // With too few pairs that count, readings change by exactly the known correction or not at all.
  claim if succeeds and result.counted_pairs < settings.min_pairs {
    (result.counted_pairs > 0 and identical(result.applied, settings.known))
      or (result.applied.is_nothing()
        and identical(temperature, old temperature)
        and identical(conductivity, old conductivity))
  }

  // A lag that's applied is exactly the known one, or an estimate that's sure enough.
  claim if succeeds and result.applied.lag != 0.0 {
    identical(result.applied.lag, settings.known.lag)
      or (identical(result.applied.lag, result.estimated.lag)
        and result.lag_error <= settings.max_lag_error)
  }

  // What's applied can be passed as `known`, so long as the fit kept to its limits.
  claim if succeeds and settings.allow(result.proposed) {
    Settings { ..settings, known: result.applied }.are_in_range()
  }

  // --- What goes out ---

  // The readings change only if the pairs then disagree less, and the report says which happened.
  claim if succeeds {
    if result.applied.is_nothing() {
      identical(temperature, old temperature) and identical(conductivity, old conductivity)
    } else {
      result.after.overall < result.before.overall
    }
  }

  // The readings and flags that go out are exactly what `applied` makes of those that came in, with
  // the gaps that `assess` finds.
  claim if succeeds {
    if result.applied.is_nothing() {
      quality.are_uncorrected(result.flags)
    } else {
      expected = sensors.correct(surveyed, result.applied)
      identical(temperature, expected.temperature)
        and identical(conductivity, expected.conductivity)
        and result.flags == expected.flags
    }
  }

  // The survey that they're corrected by has those readings, flags and gaps, and their warming.
  claim if succeeds {
    Assessment { flags, temperature_gaps, .. } = assessed
    identical(surveyed.record, given)
      and surveyed.flags == flags
      and identical(surveyed.temperature_gaps, temperature_gaps)
      and identical(surveyed.warming, thermometer.warming(given, flags, temperature_gaps))
  }

  // A reading changes only if it's flagged as corrected. Then it was usable, and is still possible.
  claim if succeeds {
    result.flags.size == time.size and every i, flag in result.flags {
      flag.explains_temperature(given.temperature[i], temperature[i])
        and flag.explains_conductivity(given.conductivity[i], conductivity[i])
    }
  }

  // Each bin has the count of exactly the usable readings that went out, of its profile and at its
  // depth. One that none fell in is empty, and any other has the mean of those in its window.
  claim if succeeds {
    cleaned = Record { time, pressure, temperature, conductivity }
    every profile in result.profiles {
      profile.is_binned_from(cleaned, result.flags, result.phases, settings)
    }
  }

  if pressure.size != time.size or temperature.size != time.size or conductivity.size != time.size {
    fail :sizes_differ
  }

  if settings.first_invalid() is some(setting) { fail :bad_setting(setting) }

  survey = Survey.new(Record { time, pressure, temperature, conductivity }, settings)
  lag_error = spread.lag_error(survey)
  Proposal { source, proposed, estimated } = Proposal.new(survey, lag_error, settings)
  trial = trials.best(survey, proposed, source.manner(), settings.min_improvement)

  outgoing = if trial is some(kept) { kept.readings.of(survey.record) } else { survey.record }
  flags = if trial is some(kept) { kept.readings.flags[..] } else { survey.flags[..] }
  report = Report {
    flags,
    phases: survey.flight.phases,
    profiles: binned(outgoing, flags, survey.flight, settings),
    pair_count: survey.pairs.size,
    outliers: survey.outliers,
    before: survey.before,
    after: trial?.disagreement else survey.before,
    estimated,
    applied: trial?.correction else Correction {},
    counted_pairs: survey.counted_pairs,
    lag_error,
    proposed,
    source,
  }

  // The job's arrays are written last, so that running out of memory can't leave them half done.
  if trial is some(kept) {
    temperature.copy_from(kept.readings.temperature)
    conductivity.copy_from(kept.readings.conductivity)
  }

  report
}

fn binned(record: Record, flags: [Flags], flight: Flight, settings: Settings) -> List<Profile> {
  claim result.map(profile => profile.leg()) == flight.legs
  claim every profile in result {
    profile.is_binned_from(record, flags, flight.phases, settings)
  }

  grid = Grid { bin_size: settings.bin_size, gravity: seawater.surface_gravity(settings.latitude) }
  flight.legs.map(leg => Profile {
    direction: leg.direction,
    first: leg.first,
    last: leg.last,
    bins: bins.fill(record, flags, flight.phases, leg, grid, settings.smoothing),
  })
}

spec fn Report.is_proposed_by_the_rules(self, settings: Settings) -> Bool {
  known = settings.known
  has_enough = @counted_pairs >= settings.min_pairs
  if @counted_pairs == 0 {
    @source is :nothing and @proposed == Correction {}
  } else if has_enough and @lag_error <= settings.max_lag_error {
    @source is :estimated and identical(@proposed, @estimated)
  } else if has_enough and known.heat_time == 0.0 {
    @source is :refitted and identical(@proposed.lag, known.lag)
  } else if known != Correction {} {
    @source is :known and identical(@proposed, known)
  } else {
    @source is :nothing and @proposed == Correction {}
  }
}

spec fn Report.legs(self) -> [Leg] { @profiles.map(profile => profile.leg()) }

spec fn Profile.leg(self) -> Leg { Leg { direction: @direction, first: @first, last: @last } }

spec fn Profile.is_binned_from(
  self,
  record: Record,
  flags: [Flags],
  phases: [Phase],
  settings: Settings,
) -> Bool {
  grid = Grid { bin_size: settings.bin_size, gravity: seawater.surface_gravity(settings.latitude) }
  Part { record, flags, phases, leg: @leg(), grid, smoothing: settings.smoothing }.is_binned_as(
    @bins
  )
}

// Returns practical salinity (PSS-78), from conductivity in S/m, temperature in °C and pressure in
// dbar.
export fn salinity(conductivity: F64, temperature: F64, pressure: F64) -> F64 {
  seawater.salinity(conductivity, temperature, pressure)
}
