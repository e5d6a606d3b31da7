// How sure the lag is, and whether the estimate, a refit or the known correction is then used.

import /src/correction { Correction }
import /src/missions { Mission, at, during, is_right, usual_mission, usual_record, usual_sensors }
import /src/quality
import /src/samples { Samples, same_bits }
import /src/settings { Settings }
import /src/trials { Trial }
import /src/voyages { Voyage }

const among_waves = Mission { ..usual_mission, dives: 4, wave: 2.0 }
const perfect_among_waves = Mission { ..among_waves, lag: 0.0, heat_fraction: 0.0 }
const thirty_dives = Mission { ..usual_mission, dives: 30, wave: 1.0 }

test "the lag is sure in calm water, and waves make it less so" {
  expect usual_record().report().lag_error < 0.001
  expect perfect_among_waves.fly().report().lag_error.is_near(3.245, 0.01)
  expect among_waves.fly().report().lag_error.is_near(3.270, 0.01)
  expect thirty_dives.fly().report().lag_error.is_near(0.269, 0.005)
}

test "with under two pairs, nothing says how sure the lag is" {
  expect Samples {}.report().lag_error == F64.infinity()
  expect usual_record(dives: 1).report().lag_error == F64.infinity()
}

test "in water of one temperature, no lag is better than another" {
  var samples = usual_record()
  samples.temperature.fill(10.0)
  report = samples.clean()
  expect report.pair_count == 5 and report.lag_error == F64.infinity()
}

test "a lag that rests on one pair isn't sure, but the faintest sign of it in another counts" {
  // Only the first dive has a thermocline, and it's in just one pair.
  var samples = usual_record()
  samples.temperature[at(400)..].fill(9.0)
  samples.conductivity.fill(F64.nan())
  settings = Settings { outlier_floor: 100.0 }
  var faint = copy samples
  expect samples.clean(settings).lag_error == F64.infinity()

  faint.temperature[at(2200)] += 1e-12
  expect faint.clean(settings).lag_error.is_finite()
}

test "an estimate that's sure is applied, whatever is known" {
  var samples = usual_record(), informed = usual_record()
  report = samples.clean()
  expect report.source == :estimated and is_right(report.applied)

  settings = Settings { known: Correction { lag: 3.0, heat_fraction: 0.2, heat_time: 10.0 } }
  expect "{informed.clean(settings)}" == "{report}"
  expect informed.has_readings_of(samples)
}

test "thirty dives are sure enough of the lag by default, but not for a stricter job" {
  measured = thirty_dives.fly()
  var samples = copy measured
  strict = samples.clean(Settings { max_lag_error: 0.25 })
  expect strict.source == :refitted and same_bits(samples.temperature, measured.temperature)

  samples = measured
  report = samples.clean()
  expect report.pair_count == 59 and report.source == :estimated
  expect report.applied.lag.is_near(1.54, 0.01)
}

test "a small lag is still corrected where waves cause nearly all the disagreement" {
  var samples =
    Mission { dives: 100, interval: 3.0, lag: 0.6, heat_fraction: 0.06, wave: 2.0 }.fly()
  report = samples.clean()
  expect report.after.overall > 0.99 * report.before.overall
  expect report.applied.lag.is_near(0.6, 0.15)
}

test "a wave that passes for a lag changes no reading, unless every estimate is trusted" {
  measured = perfect_among_waves.fly()
  var samples = copy measured
  report = samples.clean()
  expect report.estimated.lag.is_near(1.69, 0.01) and report.source == :refitted
  expect samples.has_readings_of(measured)

  trusting = samples.clean(Settings { max_lag_error: F64.infinity() })
  expect trusting.source == :estimated and trusting.estimated == report.estimated
  expect among_waves.errors(samples).temperature.worst.is_near(0.33, 0.005)
}

// This is the stored heat that best reconciles the dives among waves.
fn is_refitted_heat(correction: Correction) -> Bool {
  correction.heat_fraction.is_near(0.068, 0.05 * 0.068)
    and correction.heat_time.is_near(16.9, 0.05 * 16.9)
}

test "where the lag isn't sure, the stored heat is still corrected" {
  measured = Mission { ..among_waves, lag: 0.0 }.fly()
  var samples = copy measured
  report = samples.clean()
  expect report.source == :refitted and is_refitted_heat(report.applied)
  expect same_bits(samples.temperature, measured.temperature)
  expect among_waves.errors(measured).salinity.worst.is_near(0.18, 0.005)
  expect among_waves.errors(samples).salinity.worst < 0.02
}

test "among waves, the stored heat is refitted for a known lag" {
  var samples = among_waves.fly()
  report = samples.clean(Settings { known: Correction { lag: 1.5 } })
  expect report.source == :refitted and report.applied.lag == 1.5
  expect is_refitted_heat(report.applied) and among_waves.errors(samples).salinity.worst < 0.02
}

test "among waves, a known correction brings back the true water" {
  var samples = among_waves.fly()
  report = samples.clean(Settings { known: usual_sensors })
  expect report.source == :known and report.applied == usual_sensors
  errors = among_waves.errors(samples)
  expect errors.temperature.worst < 0.001 and errors.salinity.worst < 0.001
}

test "a long record's correction is carried to a single dive" {
  var long = thirty_dives.fly(), samples = usual_record(dives: 1)
  expect samples.clean().source == :nothing and samples.has_readings_of(usual_record(dives: 1))

  known = long.clean().applied
  report = samples.clean(Settings { known })
  expect report.counted_pairs == 1 and report.lag_error == F64.infinity()
  expect report.source == :known and report.applied == known
  expect usual_mission.errors(samples).temperature.worst < 0.01

  // The first 45 s are unsettled, and a little more, as three times this heat time is over 46 s.
  expect 46.0 < 3.0 * known.heat_time < 47.0
  expect quality.select(report.flags, f => f.is_unsettled) == during(1, 47)
}

test "a right correction is turned down if a wave makes it raise the disagreement" {
  measured = Mission { ..among_waves, dives: 1 }.fly()
  var samples = copy measured
  report = samples.clean(Settings { known: usual_sensors })
  expect report.source == :known and report.proposed == usual_sensors
  expect report.applied == Correction {} and samples.has_readings_of(measured)

  expect report.before.overall.is_near(0.040, 0.0005) and report.after == report.before
  expect Trial.new(measured.survey(), usual_sensors).disagreement.overall.is_near(0.059, 0.0005)
}

test "a known correction is turned down whole, though its lag alone would help" {
  lag_alone = Correction { lag: 1.5 }
  measured = Mission { dives: 1, lag: lag_alone.lag }.fly()
  var samples = copy measured
  known = Correction { lag: 1.5, heat_fraction: 0.3, heat_time: 15.0 }
  report = samples.clean(Settings { known })
  expect report.source == :known and report.proposed == known
  expect report.applied == Correction {} and samples.has_readings_of(measured)
  expect samples.clean(Settings { known: lag_alone }).applied == lag_alone
}

test "what's applied can be passed back as known, and the estimate stays as it was" (seed: u32) {
  Voyage { samples, settings } = Voyage.new(seed)
  var first = copy samples, second = copy samples
  report = first.clean(settings)
  again = Settings { ..settings, known: report.applied, max_lag_error: each(1e-9, F64.infinity()) }
  expect second.clean(again).estimated == report.estimated
}
