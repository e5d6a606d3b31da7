// The call as a whole. tests/ has a file for each subject that takes several modules to show.

import ./src/missions {
  Mission, slow_sensors, true_salinity, true_temperature, usual_mission, usual_sensors,
}
import ./src/samples { Column, Samples, any_pair, same_bits }

test "an empty record has an empty report" {
  expect Samples {}.report(default_settings()).flags == []
}

test "arrays of different sizes are refused" {
  short = each(0..4)
  var arrays = List.filled_by(4, i => List.filled(if i == short { 1 } else { 2 }, 4.0))
  var temperature = copy arrays[2], conductivity = copy arrays[3]
  expect clean(
    arrays[0],
    arrays[1],
    edit temperature,
    edit conductivity,
    Settings {},
  ) fails :sizes_differ
}

test "sizes are checked before settings" {
  samples = Samples { time: [1.0] }
  expect samples.report(Settings { max_gap: -1.0 }) fails :sizes_differ
}

test "slow sensors are corrected in place, and the bins hold the true water" {
  var samples = slow_sensors.fly()
  report = samples.clean(Settings { bin_size: 0.5 })
  expect report.profiles.size == 6 and report.pair_count == 5
  expect report.applied == report.estimated and report.applied.lag.is_near(1.5, 0.03)
  expect report.after.overall < report.before.overall / 20.0
  for i, pressure in samples.pressure {
    expect samples.temperature[i].is_near(true_temperature(pressure), 0.01)
  }

  // Here the bin's middle is 25.25 m down, which is 25.46 dbar. Uncorrected, it's 0.25 °C out.
  for profile in report.profiles {
    expect profile.bins[50].temperature.value.is_near(true_temperature(25.46), 0.1)
    expect profile.bins[50].salinity.value.is_near(true_salinity(25.46), 0.01)
  }
}

test "where only half of the estimate is worth applying, the report says which" {
  (lag, heat_fraction) = each((2.0, 0.02), (0.1, 0.3))
  measured = Mission { lag, heat_fraction }.fly()
  var samples = copy measured
  report = samples.clean(Settings { min_improvement: 0.03 })
  expect report.estimated.lag > 0.0 and report.estimated.heat_fraction > 0.0
  if lag == 2.0 {
    expect report.applied == Correction { lag: report.estimated.lag }
    expect samples.temperature != measured.temperature
      and samples.conductivity == measured.conductivity
  } else {
    expect report.applied == Correction { ..report.estimated, lag: 0.0 }
    expect samples.temperature == measured.temperature
      and samples.conductivity != measured.conductivity
  }
}

test "a small stored heat is corrected" {
  applied = Mission { ..usual_mission, heat_fraction: 0.002 }.fly().report().applied
  expect applied.heat_fraction.is_near(0.002, 0.0002) and applied.lag.is_near(1.5, 0.01)
}

test "a stored heat that's too small to be more than chance is taken as none" {
  measured = Mission { ..usual_mission, heat_fraction: 0.0003 }.fly()
  var samples = copy measured
  report = samples.clean()
  expect report.estimated.heat_fraction == 0.0 and report.estimated.heat_time == 0.0
  expect same_bits(samples.conductivity, measured.conductivity)
  expect report.applied.lag.is_near(1.5, 0.01)
}

test "a second cleaning finds almost nothing more" {
  var samples = slow_sensors.fly()
  _ = samples.clean()
  once = copy samples.temperature
  _ = samples.clean()
  for i, temperature in once { expect samples.temperature[i].is_near(temperature, 0.002) }
}

test "a thermometer that runs ahead isn't made worse" {
  var measured = Mission {}.fly()
  for i in 2..measured.time.size { measured.temperature[i - 2] = measured.temperature[i] }
  measured.conductivity.fill(F64.nan())

  var samples = copy measured
  expect samples.clean().applied == Correction {}
  expect samples.temperature == measured.temperature
}

data Damage { column: Column, at: u8, length: u8, value: F64 }

test "the rules hold for a damaged record" (damages: List<Damage>) {
  var measured = Mission { ..slow_sensors, dives: 1, interval: 5.0 }.fly()
  for damage in damages {
    edit column = measured.column(damage.column)
    start = Int(damage.at) % column.size
    end = min(column.size, start + 1 + Int(damage.length) % 20)
    column[start..end].fill(damage.value)
  }

  var samples = copy measured
  settings = each(any_pair, Settings { min_pairs: 1 }, Settings { known: usual_sensors })
  report = samples.clean(settings)
  expect report.phases.size == samples.time.size
  expect report.after.overall < report.before.overall or samples.has_readings_of(measured)
  for i, flags in report.flags {
    if flags.temperature is not :good {
      expect samples.temperature[i].bits() == measured.temperature[i].bits()
    }

    if flags.conductivity is not :good {
      expect samples.conductivity[i].bits() == measured.conductivity[i].bits()
    }
  }

  for profile in report.profiles {
    for bin in profile.bins {
      for mean in [bin.temperature, bin.conductivity, bin.salinity] {
        expect if mean.count == 0 { mean.value.is_nan() } else { mean.value.is_finite() }
      }
    }
  }
}

// This is one of UNESCO's check values, in the library's units.
test "salinity takes conductivity, temperature and then pressure" {
  expect salinity(5.14968, 19.9952, 2000.0).is_near(37.2456, 1e-4)
}
