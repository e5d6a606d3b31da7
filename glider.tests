fn clean_nothing(settings: Settings) -> Report {
  var temperature = List<F64>(), conductivity = List<F64>()
  clean([], [], edit temperature, edit conductivity, settings)
}

test "an empty record has an empty report" { expect clean_nothing(default_settings()).flags == [] }

test "arrays of different sizes are refused" {
  short = each(0..4)
  var arrays = List.filled_by(4, i => List.filled(if i == short { 1 } else { 2 }, 4.0))
  var temperature = copy arrays[2], conductivity = copy arrays[3]
  expect clean(
    arrays[0],
    arrays[1],
    edit temperature,
    edit conductivity,
    Settings {},
  ) fails :sizes_differ
}

test "a bad setting is refused by name" {
  bad = each(-100.0, F64.nan(), F64.infinity())
  expect clean_nothing(Settings { max_gap: bad }) fails :bad_setting(:max_gap)
  expect clean_nothing(Settings { temperature_spike: bad }) fails :bad_setting(:temperature_spike)
  expect clean_nothing(Settings { conductivity_spike: bad }) fails :bad_setting(:conductivity_spike)
  expect clean_nothing(Settings { surface_pressure: bad }) fails :bad_setting(:surface_pressure)
  expect clean_nothing(Settings { min_speed: bad }) fails :bad_setting(:min_speed)
  expect clean_nothing(Settings { speed_window: bad }) fails :bad_setting(:speed_window)
  expect clean_nothing(Settings { min_span: bad }) fails :bad_setting(:min_span)
  expect clean_nothing(Settings { max_pause: bad }) fails :bad_setting(:max_pause)
  expect clean_nothing(Settings { bin_size: bad }) fails :bad_setting(:bin_size)
  expect clean_nothing(Settings { latitude: bad }) fails :bad_setting(:latitude)
  expect clean_nothing(Settings { max_lag: bad }) fails :bad_setting(:max_lag)
  expect clean_nothing(Settings { max_heat_fraction: bad }) fails :bad_setting(:max_heat_fraction)
  expect clean_nothing(Settings { max_heat_time: bad }) fails :bad_setting(:max_heat_time)
}

test "settings are accepted at the ends of their ranges" {
  settings = Settings { surface_pressure: 0.0, bin_size: 0.01, latitude: each(-90.0, 90.0) }
  expect clean_nothing(settings).profiles.is_empty()
  expect clean_nothing(Settings { bin_size: 0.009 }) fails :bad_setting(:bin_size)
  expect clean_nothing(Settings { min_span: 0.0 }) fails :bad_setting(:min_span)
}
