import ./missions { Mission, usual_record }
import ./samples { Samples }

// Three dives with slow sensors. Samples 33 to 228 are the first dive, and the water is even from
// about sample 180 on.
fn three_dives() -> Samples {
  Mission { interval: 2.0, lag: 2.0, heat_fraction: 0.2, heat_time: 30.0 }.fly()
}

// The match has to name every setting, so a new one can't go untested.
test "each setting decides what it says it does" {
  var samples = three_dives()
  match each(Setting.all) {
    :max_gap => {
      expect samples.report(Settings { max_gap: 2.1 }).profiles.size == 6
      expect samples.report(Settings { max_gap: 1.9 }).profiles.size == 0
    }
    :temperature_spike => {
      samples.temperature[200] += 0.5
      expect samples.report(Settings { temperature_spike: 0.49 }).flags[200].temperature == :spike
      expect samples.report(Settings { temperature_spike: 0.51 }).flags[200].temperature == :good
    }
    :conductivity_spike => {
      samples.conductivity[200] += 0.5
      expect samples.report(Settings { conductivity_spike: 0.49 }).flags[200].conductivity == :spike
      expect samples.report(Settings { conductivity_spike: 0.51 }).flags[200].conductivity == :good
    }
    :surface_pressure => {
      expect samples.pressure[63].is_near(10.2, 1e-6)
      expect samples.report(Settings { surface_pressure: 10.1 }).profiles[0].first == 63
      expect samples.report(Settings { surface_pressure: 10.3 }).phases[63] == :surface
    }
    :min_speed => {
      // The glider climbs at 0.12 dbar/s, and dives faster.
      expect samples.report(Settings { min_speed: 0.11 }).phases.has(:climb)
      expect samples.report(Settings { min_speed: 0.13 }).profiles.map(p => p.direction)
        == [:down, :down, :down]
    }
    :speed_window => {
      held = samples.pressure[100]
      samples.pressure[100..=110].fill(held)
      expect samples.report(Settings { speed_window: 19.0 }).phases[105] == :stall
      expect samples.report(Settings { speed_window: 21.0 }).phases[105] == :dive
    }
    :min_span => {
      expect samples.report(Settings { min_span: 57.0 }).profiles.size == 6
      expect samples.report(Settings { min_span: 60.0 }).profiles.size == 0
    }
    :max_pause => {
      // The glider is at the surface for 78 s between its dives.
      expect samples.report(Settings { max_pause: 80.0 }).pair_count == 5
      expect samples.report(Settings { max_pause: 70.0 }).pair_count == 3
    }
    :bin_size => {
      expect samples.report(Settings { bin_size: 10.0 }).profiles[0].bins.size == 6
      expect samples.report(Settings { bin_size: 0.5 }).profiles[0].bins.size == 119
    }
    :latitude => {
      // 1,059.7 dbar is 1,051.2 m down at the equator, and 1,045.7 m at a pole.
      for edit pressure in samples.pressure { pressure += 1000.0 }
      expect samples.report(Settings { latitude: 0.0 }).profiles[0].bins.size == 1052
      expect samples.report(Settings { latitude: -90.0 }).profiles[0].bins.size == 1046
    }
    :max_lag => {
      expect samples.report(Settings { max_lag: 1.5 }).applied.lag == 1.5
      expect samples.report(Settings { max_lag: 0.0 }).flags
        .all(f => not f.is_temperature_corrected)
    }
    :max_heat_fraction => {
      expect samples.report(Settings { max_heat_fraction: 0.1 }).applied.heat_fraction == 0.1
      expect samples.report(Settings { max_heat_fraction: 0.0 }).flags
        .all(f => not f.is_conductivity_corrected)
    }
    :max_heat_time => {
      expect samples.report(Settings { max_heat_time: 20.0 }).applied.heat_time.is_near(20.0, 1e-9)
      expect samples.report(Settings { max_heat_time: 0.25 }).estimated.heat_time <= 0.25
      expect samples.report(Settings { max_heat_time: 50.0 }).applied.heat_time.is_near(30.0, 1.0)
    }
    :min_improvement => {
      // Nearly all of the disagreement can be removed, and no more than all.
      all = samples.report().before.overall
      expect not samples.report(Settings { min_improvement: 0.99 * all }).applied.is_nothing()
      expect samples.report(Settings { min_improvement: 1.01 * all }).applied.is_nothing()
    }
    :outlier_floor => {
      // The last climb is 0.5 °C too warm and has no salinity, which is 0.1 kg/m³.
      samples = Mission { interval: 2.0 }.fly()
      for edit temperature in samples.temperature[1190..] { temperature += 0.5 }
      samples.conductivity[1190..].fill(F64.nan())
      expect samples.report(Settings { outlier_floor: 0.09 }).outliers == [4]
      expect samples.report(Settings { outlier_floor: 0.11 }).outliers == []
    }
    :max_warming => {
      // In 2 s, temperature may change by 1 + 2 × max_warming, and conductivity by a tenth of that.
      for edit temperature in samples.temperature[200..205] { temperature += 5.0 }
      for edit conductivity in samples.conductivity[210..215] { conductivity += 0.5 }
      strict = samples.report(Settings { max_warming: 1.9 }).flags
      expect strict[200].temperature == :spike and strict[210].conductivity == :spike
      expect samples.report(Settings { max_warming: 2.1 }).flags.all(f => f.has_salinity())
    }
    :min_pairs => {
      expect not samples.report(Settings { min_pairs: 5 }).applied.is_nothing()
      expect samples.report(Settings { min_pairs: 6 }).applied.is_nothing()
    }
    :max_lag_error => {
      error = samples.report().lag_error
      expect samples.report(Settings { max_lag_error: error }).applied.lag.is_near(2.0, 0.04)
      expect samples.report(Settings { max_lag_error: 0.999 * error }).applied.lag == 0.0
    }
    :known => {
      known = Correction { lag: 2.1, heat_fraction: 0.19, heat_time: 29.0 }
      expect samples.report(Settings { min_pairs: 6, known }).applied == known
      expect samples.report(Settings { min_pairs: 6 }).applied.is_nothing()
    }
    :smoothing => {
      // The top bin's window reaches the cold water, from about 25 m down, only if it's wide.
      narrow = samples.report(Settings { smoothing: 5 }).profiles[0].bins[1]
      wide = samples.report(Settings { smoothing: 50 }).profiles[0].bins[1]
      expect narrow.temperature.value.is_near(19.0, 0.01) and wide.temperature.value < 14.0
    }
  }
}

test "a bad setting is refused by name" {
  bad = each(-100.0, F64.nan(), F64.infinity())
  expect Samples {}.report(Settings { max_gap: bad }) fails :bad_setting(:max_gap)
  expect Samples {}.report(Settings { temperature_spike: bad }) fails :bad_setting(
    :temperature_spike
  )
  expect Samples {}.report(Settings { conductivity_spike: bad }) fails :bad_setting(
    :conductivity_spike
  )
  expect Samples {}.report(Settings { surface_pressure: bad }) fails :bad_setting(:surface_pressure)
  expect Samples {}.report(Settings { min_speed: bad }) fails :bad_setting(:min_speed)
  expect Samples {}.report(Settings { speed_window: bad }) fails :bad_setting(:speed_window)
  expect Samples {}.report(Settings { min_span: bad }) fails :bad_setting(:min_span)
  expect Samples {}.report(Settings { max_pause: bad }) fails :bad_setting(:max_pause)
  expect Samples {}.report(Settings { bin_size: bad }) fails :bad_setting(:bin_size)
  expect Samples {}.report(Settings { latitude: bad }) fails :bad_setting(:latitude)
  expect Samples {}.report(Settings { max_lag: bad }) fails :bad_setting(:max_lag)
  expect Samples {}.report(Settings { max_heat_fraction: bad }) fails :bad_setting(
    :max_heat_fraction
  )
  expect Samples {}.report(Settings { max_heat_time: bad }) fails :bad_setting(:max_heat_time)
  expect Samples {}.report(Settings { min_improvement: bad }) fails :bad_setting(:min_improvement)
  expect Samples {}.report(Settings { outlier_floor: bad }) fails :bad_setting(:outlier_floor)
  expect Samples {}.report(Settings { max_warming: bad }) fails :bad_setting(:max_warming)
}

test "of two bad settings, the earlier field is named" {
  expect Samples {}.report(Settings { max_gap: -1.0, smoothing: 51 }) fails :bad_setting(:max_gap)
  expect Samples {}.report(Settings { bin_size: 0.0, min_pairs: 0 }) fails :bad_setting(:bin_size)
}

test "settings are accepted at the ends of their ranges" {
  settings = Settings { surface_pressure: 0.0, bin_size: 0.01, latitude: each(-90.0, 90.0) }
  expect Samples {}.report(settings).profiles.is_empty()
  expect Samples {}.report(Settings { bin_size: 0.009 }) fails :bad_setting(:bin_size)
  expect Samples {}.report(Settings { min_span: 0.0 }) fails :bad_setting(:min_span)
  expect Samples {}.report(Settings { max_warming: 0.0 }) fails :bad_setting(:max_warming)
  expect Samples {}.report(Settings { min_pairs: 1 }).counted_pairs == 0
  expect Samples {}.report(Settings { min_pairs: each(0, -1) }) fails :bad_setting(:min_pairs)
}

test "max_lag_error has to be above zero, and may be infinite" {
  bad = each(0.0, -1.0, -F64.infinity(), F64.nan())
  expect Samples {}.report(Settings { max_lag_error: bad }) fails :bad_setting(:max_lag_error)
  expect Samples {}.report(Settings { max_lag_error: F64.infinity() }).source == :nothing
}

test "a smoothing that's out of range is refused, and changes nothing" {
  var samples = usual_record()
  smoothing = each(-1, 51, Int.min_value(), Int.max_value())
  settings = Settings { surface_pressure: 0.0, smoothing }
  expect samples.clean(settings) fails :bad_setting(:smoothing)
  expect samples == usual_record()
}

test "a known correction that's out of range is refused, and changes nothing" {
  ((lag, heat_fraction, heat_time), limits) = each(
    ((-1.0, 0.0, 0.0), Settings {}),
    ((10.5, 0.0, 0.0), Settings {}),
    ((F64.nan(), 0.0, 0.0), Settings {}),
    ((1.0, 0.1, 0.0), Settings {}),
    ((1.0, 0.0, 15.0), Settings {}),
    ((1.0, 0.1, 121.0), Settings {}),
    ((1.5, 0.0, 0.0), Settings { max_lag: 0.0 }),
    ((1.0, 0.2, 15.0), Settings { max_heat_fraction: 0.1 }),
    ((1.0, -0.1, -15.0), Settings {}),
    ((1.0, F64.nan(), F64.nan()), Settings {}),
  )

  var samples = usual_record()
  settings = Settings { ..limits, known: Correction { lag, heat_fraction, heat_time } }
  expect samples.clean(settings) fails :bad_setting(:known)
  expect samples.has_readings_of(usual_record())
}

test "a known correction is accepted at its limits" {
  expect Samples {}.report(Settings {
    known: Correction { lag: 10.0, heat_fraction: 1.0, heat_time: 120.0 },
  }).source == :nothing
}
