// How many pairs a correction takes, and which pairs are left out as outliers.

import random

import /src/correction { Correction }
import /src/missions {
  Mission, during, is_right, slow_sensors, usual_mission, usual_record, usual_sensors,
}
import /src/quality
import /src/samples { Samples, any_pair }
import /src/settings { Settings }

test "a lone dive is binned, but never corrected" {
  var samples = slow_sensors.fly()
  samples.pressure[450..].fill(F64.nan())
  measured = copy samples.temperature
  report = samples.clean(any_pair)
  expect report.pair_count == 0
    and report.before.overall.is_nan()
    and samples.temperature == measured
  expect report.profiles.map(profile => profile.bins.size) == [59]
}

test "two dives have an estimate, which is applied only if three pairs are enough" {
  var samples = usual_record(dives: 2)
  report = samples.clean()
  expect report.counted_pairs == 3 and report.pair_count == 3 and is_right(report.estimated)
  expect report.applied == Correction {} and report.after == report.before
  expect samples.has_readings_of(usual_record(dives: 2))
  expect report.profiles.map(profile => profile.bins.size) == [60, 60, 60, 60]
  expect samples.clean(Settings { min_pairs: 3 }).applied == report.estimated
}

test "climbs that have ten readings each change no reading" {
  var measured = usual_record()
  measured.keep_of_climbs(top: 19.3, bottom: 20.5)
  var samples = copy measured
  report = samples.clean()
  expect report.counted_pairs == 0 and report.pair_count == 5 and samples.has_readings_of(measured)
}

test "with no pair that counts, even a known correction changes no reading" {
  // The climbs have no readings, or too few.
  (top, pair_count) = each((100.0, 0), (19.3, 5))
  var measured = usual_record()
  measured.keep_of_climbs(top, bottom: 20.5)
  var samples = copy measured
  report = samples.clean(Settings { known: usual_sensors })
  expect report.pair_count == pair_count
    and (report.lag_error == F64.infinity()) == (pair_count == 0)
  expect report.source == :nothing and report.proposed == Correction {}
  expect samples.has_readings_of(measured)
}

test "a cell that's fouled for one dive doesn't spoil the fit" {
  var samples = Mission { ..slow_sensors, dives: 6 }.fly()
  for edit conductivity in samples.conductivity[1930..2380] { conductivity -= 0.3 }
  report = samples.clean()
  expect report.applied.lag.is_near(1.5, 0.03) and report.applied.heat_fraction.is_near(0.15, 0.01)
  expect report.outliers == [3, 4] and report.pair_count == 9
}

test "the few pairs that cross a thermocline aren't taken for outliers" {
  var samples = Mission { dives: 6, lag: 1.5 }.fly()
  samples.temperature[1920..].fill(19.0)
  samples.conductivity[1920..].fill(4.6)
  report = samples.clean()
  expect report.outliers == [3] and report.applied.lag.is_near(1.5, 0.03)  // 3 is the front itself.
}

fn with_fouled_climb(dives: Size) -> Samples {
  var samples = usual_record(dives)
  for i in during(461, 959) { samples.conductivity[i] -= 0.4 }
  samples
}

test "outliers count toward min_pairs" {
  var samples = with_fouled_climb(dives: 3)
  report = samples.clean()
  expect report.counted_pairs == 5 and report.pair_count == 3 and report.outliers == [0, 1]
  expect is_right(report.applied)
}

test "a fouled climb among two dives changes no reading" {
  var samples = with_fouled_climb(dives: 2)
  _ = samples.clean()
  expect samples.has_readings_of(with_fouled_climb(dives: 2))
}

test "few pairs, or pairs that barely meet, never make sound readings worse" (seed: u32) {
  var rng = random.new(seed)
  is_fouled = rng.below(2) == 0
  dives = 1 + rng.below(if is_fouled { 2 } else { 6 })
  var samples = usual_record(dives), fouled = List<Size>()
  if is_fouled {
    start = 1 + 480 * rng.below(2 * dives)
    fouled = during(start, start + 479)
    error = 0.02 + 0.5 * rng.float()
    for i in fouled { samples.conductivity[i] -= error }
  } else {
    // Each climb keeps 4 to 40 readings, which are 0.12 dbar apart.
    bottom = 0.12 * (490.5 - F64(rng.below(440)))
    samples.keep_of_climbs(top: bottom - 0.12 * F64(4 + rng.below(37)), bottom: bottom)
  }

  measured = copy samples
  sound = quality.with_temperature(samples.clean().flags).filter(i => not fouled.has(i))
  expect usual_mission.errors(samples, sound).salinity.worst
    <= usual_mission.errors(measured, sound).salinity.worst
}
