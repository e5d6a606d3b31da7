import ./correction { Correction }

// How a record is cleaned. Every number has to be finite, and above zero unless its comment says
// otherwise.
pub data Settings {
  // Samples that are more than this many seconds apart have a gap between them. Nothing is
  // measured or interpolated across one. It's also the longest that a burst of spikes can last.
  max_gap: F64 = 60.0,
  // A temperature that stands this many °C clear of its neighbors is a spike.
  temperature_spike: F64 = 1.0,
  // A conductivity that stands this many S/m clear of its neighbors is a spike.
  conductivity_spike: F64 = 0.1,
  // A sample at less than this many dbar is at the surface. It may be zero.
  surface_pressure: F64 = 1.0,
  // A glider that makes fewer dbar per second than this has stalled. A gap ends a profile unless
  // the glider went its way at least this fast.
  min_speed: F64 = 0.02,
  // Speed is averaged over this many seconds.
  speed_window: F64 = 10.0,
  // A dive or a climb covers at least this many dbar.
  min_span: F64 = 5.0,
  // A gap of more than this many seconds ends a profile, and profiles that are further apart
  // than this aren't paired.
  max_pause: F64 = 3600.0,
  // The height of a depth bin, in meters. It has to be at least 0.01, as no glider knows its depth
  // better than that.
  bin_size: F64 = 1.0,
  // Degrees north, from -90 to 90. It changes depth by up to 0.5%.
  latitude: F64 = 45.0,
  // The longest lag to consider, in seconds. Zero turns that correction off.
  max_lag: F64 = 10.0,
  // The largest heat_fraction to consider, from 0 to 1. Zero turns that correction off.
  max_heat_fraction: F64 = 1.0,
  // The longest heat_time to consider, in seconds.
  max_heat_time: F64 = 120.0,
  // How much disagreement a correction has to remove, as √(before² − after²), in kg/m³. A fit
  // nearly always gains a little, by chance. It may be zero.
  min_improvement: F64 = 0.0005,
  // A pair is an outlier, and is ignored, if its overall disagreement is above this and is also
  // five times the median pair's.
  outlier_floor: F64 = 0.2,
  // The fastest that temperature can really rise or fall, in °C per second. A change that's faster
  // by more than temperature_spike is a jump. Conductivity is allowed a tenth of it, in S/m.
  max_warming: F64 = 1.0,
  // No fit is applied unless at least this many pairs are compared over min_span or more.
  min_pairs: Int = 5,
  // The estimate is proposed only if lag_error is at most this many seconds. It may be infinite,
  // which trusts every estimate.
  max_lag_error: F64 = 0.5,
  // A correction from the maker or a longer record, to fall back on if the estimate isn't trusted.
  // Each number is from zero to its limit above, and heat_time is zero exactly if heat_fraction is.
  // A report's `applied` always fits the settings that it came from.
  known: Correction = Correction {},
  // Each bin's means also take in the readings of this many bins above it and below it, from 0 to
  // 50. Its counts are still of its own readings, and an empty bin stays empty.
  smoothing: Int = 0,
}

// Names a field of Settings.
pub type Setting =
  | max_gap
  | temperature_spike
  | conductivity_spike
  | surface_pressure
  | min_speed
  | speed_window
  | min_span
  | max_pause
  | bin_size
  | latitude
  | max_lag
  | max_heat_fraction
  | max_heat_time
  | min_improvement
  | outlier_floor
  | max_warming
  | min_pairs
  | max_lag_error
  | known
  | smoothing

// Returns the first setting that's out of its range.
pub fn Settings.first_invalid(self) -> Setting? {
  claim (result is none) == @are_in_range()

  Setting.all.first_where(setting => not @is_valid(setting))
}

fn Settings.is_valid(self, setting: Setting) -> Bool {
  match setting {
    :max_gap => is_positive(@max_gap)
    :temperature_spike => is_positive(@temperature_spike)
    :conductivity_spike => is_positive(@conductivity_spike)
    :surface_pressure => @surface_pressure == 0.0 or is_positive(@surface_pressure)
    :min_speed => is_positive(@min_speed)
    :speed_window => is_positive(@speed_window)
    :min_span => is_positive(@min_span)
    :max_pause => is_positive(@max_pause)
    :bin_size => @bin_size.is_finite() and @bin_size >= 0.01
    :latitude => -90.0 <= @latitude <= 90.0
    :max_lag => @max_lag == 0.0 or is_positive(@max_lag)
    :max_heat_fraction => 0.0 <= @max_heat_fraction <= 1.0
    :max_heat_time => is_positive(@max_heat_time)
    :min_improvement => @min_improvement == 0.0 or is_positive(@min_improvement)
    :outlier_floor => is_positive(@outlier_floor)
    :max_warming => is_positive(@max_warming)
    :min_pairs => @min_pairs >= 1
    :max_lag_error => @max_lag_error > 0.0
    :known => 0.0 <= @known.lag <= @max_lag
      and 0.0 <= @known.heat_fraction <= @max_heat_fraction
      and 0.0 <= @known.heat_time <= @max_heat_time
      and (@known.heat_time > 0.0) == (@known.heat_fraction > 0.0)
    :smoothing => 0 <= @smoothing <= 50
  }
}

fn is_positive(x: F64) -> Bool { x.is_finite() and x > 0.0 }

// The ranges as the comments on Settings give them.
pub spec fn Settings.are_in_range(self) -> Bool {
  above_zero = [
    @max_gap,
    @temperature_spike,
    @conductivity_spike,
    @min_speed,
    @speed_window,
    @min_span,
    @max_pause,
    @max_heat_time,
    @outlier_floor,
    @max_warming,
  ]

  (every x in above_zero { 0.0 < x < F64.infinity() })
    and (every x in [@surface_pressure, @max_lag, @min_improvement] { 0.0 <= x < F64.infinity() })
    and 0.01 <= @bin_size < F64.infinity()
    and -90.0 <= @latitude <= 90.0
    and 0.0 <= @max_heat_fraction <= 1.0
    and @min_pairs > 0
    and 0.0 < @max_lag_error <= F64.infinity()
    and @allow(@known)
    and 0 <= @smoothing <= 50
}

// Whether a correction may be passed as `known`, along with these limits.
pub spec fn Settings.allow(self, correction: Correction) -> Bool {
  Correction { lag, heat_fraction, heat_time } = correction
  0.0 <= lag <= @max_lag
    and ((heat_fraction == 0.0 and heat_time == 0.0)
      or (0.0 < heat_fraction <= @max_heat_fraction and 0.0 < heat_time <= @max_heat_time))
}
