import ./src/missions {
  Mission, at, during, is_right, slow_sensors, true_salinity, true_temperature, usual_mission,
  usual_record, usual_sensors,
}
import ./src/samples { Column, Samples, any_pair, same_bits }
import ./src/voyages { Voyage }

test "an empty record has an empty report" {
  expect Samples {}.report(default_settings()).flags == []
}

test "arrays of different sizes are refused" {
  short = each(0..4)
  var arrays = List.filled_by(4, i => List.filled(if i == short { 1 } else { 2 }, 4.0))
  var temperature = copy arrays[2], conductivity = copy arrays[3]
  expect clean(
    arrays[0],
    arrays[1],
    edit temperature,
    edit conductivity,
    Settings {},
  ) fails :sizes_differ
}

test "slow sensors are corrected in place, and the bins hold the true water" {
  var samples = slow_sensors.fly()
  report = samples.clean(Settings { bin_size: 0.5 })
  expect report.profiles.size == 6 and report.pair_count == 5
  expect report.applied == report.estimated and report.applied.lag.is_near(1.5, 0.03)
  expect report.after.overall < report.before.overall / 20.0
  for i, pressure in samples.pressure {
    expect samples.temperature[i].is_near(true_temperature(pressure), 0.01)
  }

  // Here the bin's middle is 25.25 m down, which is 25.46 dbar. Uncorrected, it's 0.25 °C out.
  for profile in report.profiles {
    expect profile.bins[50].temperature.value.is_near(true_temperature(25.46), 0.1)
    expect profile.bins[50].salinity.value.is_near(true_salinity(25.46), 0.01)
  }
}

test "where only half of the estimate is worth applying, the report says which" {
  (lag, heat_fraction) = each((2.0, 0.02), (0.1, 0.3))
  measured = Mission { lag, heat_fraction }.fly()
  var samples = copy measured
  report = samples.clean(Settings { min_improvement: 0.03 })
  expect report.estimated.lag > 0.0 and report.estimated.heat_fraction > 0.0
  if lag == 2.0 {
    expect report.applied == Correction { lag: report.estimated.lag }
    expect samples.temperature != measured.temperature
      and samples.conductivity == measured.conductivity
  } else {
    expect report.applied == Correction { ..report.estimated, lag: 0.0 }
    expect samples.temperature == measured.temperature
      and samples.conductivity != measured.conductivity
  }
}

test "a second cleaning finds almost nothing more" {
  var samples = slow_sensors.fly()
  _ = samples.clean()
  once = copy samples.temperature
  _ = samples.clean()
  for i, temperature in once { expect samples.temperature[i].is_near(temperature, 0.002) }
}

test "a thermometer that runs ahead isn't made worse" {
  var measured = Mission {}.fly()
  for i in 2..measured.time.size { measured.temperature[i - 2] = measured.temperature[i] }
  measured.conductivity.fill(F64.nan())

  var samples = copy measured
  expect samples.clean().applied == Correction {}
  expect samples.temperature == measured.temperature
}

data Damage { column: Column, at: u8, length: u8, value: F64 }

test "the rules hold for a damaged record" (damages: List<Damage>) {
  var measured = Mission { ..slow_sensors, dives: 1, interval: 5.0 }.fly()
  for damage in damages {
    edit column = measured.column(damage.column)
    start = Int(damage.at) % column.size
    end = min(column.size, start + 1 + Int(damage.length) % 20)
    column[start..end].fill(damage.value)
  }

  var samples = copy measured
  settings = each(any_pair, Settings { min_pairs: 1 }, Settings { known: usual_sensors })
  report = samples.clean(settings)
  expect report.phases.size == samples.time.size
  expect report.after.overall < report.before.overall or samples.has_readings_of(measured)
  for i, flags in report.flags {
    if flags.temperature is not :good {
      expect samples.temperature[i].bits() == measured.temperature[i].bits()
    }

    if flags.conductivity is not :good {
      expect samples.conductivity[i].bits() == measured.conductivity[i].bits()
    }
  }

  for profile in report.profiles {
    for bin in profile.bins {
      for mean in [bin.temperature, bin.conductivity, bin.salinity] {
        expect if mean.count == 0 { mean.value.is_nan() } else { mean.value.is_finite() }
      }
    }
  }
}

test "a small lag is still corrected where waves cause nearly all the disagreement" {
  var samples =
    Mission { dives: 100, interval: 3.0, lag: 0.6, heat_fraction: 0.06, wave: 2.0 }.fly()
  report = samples.clean()
  expect report.after.overall > 0.99 * report.before.overall
  expect report.applied.lag.is_near(0.6, 0.15)
}

// This is one of UNESCO's check values, in the library's units.
test "salinity takes conductivity, temperature and then pressure" {
  expect salinity(5.14968, 19.9952, 2000.0).is_near(37.2456, 1e-4)
}

const among_waves = Mission { ..usual_mission, dives: 4, wave: 2.0 }
const perfect_among_waves = Mission { ..among_waves, lag: 0.0, heat_fraction: 0.0 }
const thirty_dives = Mission { ..usual_mission, dives: 30, wave: 1.0 }

test "the lag is sure in calm water, and waves make it less so" {
  expect usual_record().report().lag_error < 0.001
  expect perfect_among_waves.fly().report().lag_error.is_near(3.245, 0.01)
  expect among_waves.fly().report().lag_error.is_near(3.270, 0.01)
  expect thirty_dives.fly().report().lag_error.is_near(0.269, 0.005)
}

test "with under two pairs, nothing says how sure the lag is" {
  expect Samples {}.report().lag_error == F64.infinity()
  expect usual_record(dives: 1).report().lag_error == F64.infinity()
}

test "in water of one temperature, no lag is better than another" {
  var samples = usual_record()
  samples.temperature.fill(10.0)
  report = samples.clean()
  expect report.pair_count == 5 and report.lag_error == F64.infinity()
}

test "a lag that rests on one pair isn't sure, but the faintest sign of it in another counts" {
  // Only the first dive has a thermocline, and it's in just one pair.
  var samples = usual_record()
  samples.temperature[at(400)..].fill(9.0)
  samples.conductivity.fill(F64.nan())
  settings = Settings { outlier_floor: 100.0 }
  var faint = copy samples
  expect samples.clean(settings).lag_error == F64.infinity()

  faint.temperature[at(2200)] += 1e-12
  expect faint.clean(settings).lag_error.is_finite()
}

test "a wave that passes for a lag changes no reading, unless every estimate is trusted" {
  measured = perfect_among_waves.fly()
  var samples = copy measured
  report = samples.clean()
  expect report.estimated.lag.is_near(1.69, 0.01) and report.source == :refitted
  expect samples.has_readings_of(measured)

  trusting = samples.clean(Settings { max_lag_error: F64.infinity() })
  expect trusting.source == :estimated and trusting.estimated == report.estimated
  expect among_waves.errors(samples).temperature.worst.is_near(0.33, 0.005)
}

// This is the stored heat that best reconciles the dives among waves.
fn is_refitted_heat(correction: Correction) -> Bool {
  correction.heat_fraction.is_near(0.068, 0.05 * 0.068)
    and correction.heat_time.is_near(16.9, 0.05 * 16.9)
}

test "where the lag isn't sure, the stored heat is still corrected" {
  measured = Mission { ..among_waves, lag: 0.0 }.fly()
  var samples = copy measured
  report = samples.clean()
  expect report.source == :refitted and is_refitted_heat(report.applied)
  expect same_bits(samples.temperature, measured.temperature)
  expect among_waves.errors(measured).salinity.worst.is_near(0.18, 0.005)
  expect among_waves.errors(samples).salinity.worst < 0.02
}

test "thirty dives are sure enough of the lag by default, but not for a stricter job" {
  measured = thirty_dives.fly()
  var samples = copy measured
  strict = samples.clean(Settings { max_lag_error: 0.25 })
  expect strict.source == :refitted and same_bits(samples.temperature, measured.temperature)

  samples = measured
  report = samples.clean()
  expect report.pair_count == 59 and report.source == :estimated
  expect report.applied.lag.is_near(1.54, 0.01)
}

test "an estimate that's sure is applied, whatever is known" {
  var samples = usual_record(), informed = usual_record()
  report = samples.clean()
  expect report.source == :estimated and is_right(report.applied)

  settings = Settings { known: Correction { lag: 3.0, heat_fraction: 0.2, heat_time: 10.0 } }
  expect "{informed.clean(settings)}" == "{report}"
  expect informed.has_readings_of(samples)
}

test "among waves, a known correction brings back the true water" {
  var samples = among_waves.fly()
  report = samples.clean(Settings { known: usual_sensors })
  expect report.source == :known and report.applied == usual_sensors
  errors = among_waves.errors(samples)
  expect errors.temperature.worst < 0.001 and errors.salinity.worst < 0.001
}

test "among waves, the stored heat is refitted for a known lag" {
  var samples = among_waves.fly()
  report = samples.clean(Settings { known: Correction { lag: 1.5 } })
  expect report.source == :refitted and report.applied.lag == 1.5
  expect is_refitted_heat(report.applied) and among_waves.errors(samples).salinity.worst < 0.02
}

test "a long record's correction is carried to a single dive" {
  var long = thirty_dives.fly(), samples = usual_record(dives: 1)
  expect samples.clean().source == :nothing and samples.has_readings_of(usual_record(dives: 1))

  known = long.clean().applied
  report = samples.clean(Settings { known })
  expect report.counted_pairs == 1 and report.lag_error == F64.infinity()
  expect report.source == :known and report.applied == known
  expect usual_mission.errors(samples).temperature.worst < 0.01

  // The first 45 s are unsettled, and a little more, as three times this heat time is over 46 s.
  expect 46.0 < 3.0 * known.heat_time < 47.0
  expect quality.select(report.flags, f => f.is_unsettled) == during(1, 47)
}

test "a right correction is turned down if a wave makes it raise the disagreement" {
  measured = Mission { ..among_waves, dives: 1 }.fly()
  var samples = copy measured
  report = samples.clean(Settings { known: usual_sensors })
  expect report.source == :known and report.proposed == usual_sensors
  expect report.applied == Correction {} and samples.has_readings_of(measured)

  Survey { flags, warming, gaps, paired, .. } = survey(measured.record(), Settings {})
  readings = sensors.correct(measured.record(), flags, warming, usual_sensors, gaps)
  expect report.before.overall.is_near(0.040, 0.0005) and report.after == report.before
  expect disagreement(readings.of(measured.record()), paired).overall.is_near(0.059, 0.0005)
}

test "a known correction is turned down whole, though its lag alone would help" {
  lag_alone = Correction { lag: 1.5 }
  measured = Mission { dives: 1, lag: lag_alone.lag }.fly()
  var samples = copy measured
  known = Correction { lag: 1.5, heat_fraction: 0.3, heat_time: 15.0 }
  report = samples.clean(Settings { known })
  expect report.source == :known and report.proposed == known
  expect report.applied == Correction {} and samples.has_readings_of(measured)
  expect samples.clean(Settings { known: lag_alone }).applied == lag_alone
}

test "what's applied can be passed back as known, and the estimate stays as it was" (seed: u32) {
  Voyage { samples, settings } = Voyage.new(seed)
  var first = copy samples, second = copy samples
  report = first.clean(settings)
  again = Settings { ..settings, known: report.applied, max_lag_error: each(1e-9, F64.infinity()) }
  expect second.clean(again).estimated == report.estimated
}
