// How a record is cleaned. Every number has to be finite, and above zero unless its comment says
// otherwise.
pub data Settings {
  // Samples that are more than this many seconds apart have a gap between them. Nothing is
  // measured or interpolated across one.
  max_gap: F64 = 60.0,
  // A temperature that stands this many °C clear of its neighbors is a spike.
  temperature_spike: F64 = 1.0,
  // A conductivity that stands this many S/m clear of its neighbors is a spike.
  conductivity_spike: F64 = 0.1,
}

// Names a field of Settings.
pub type Setting = max_gap | temperature_spike | conductivity_spike

// Returns the first setting that's out of its range.
pub fn Settings.first_invalid(self) -> Setting? {
  Setting.all.first_where(setting => not @is_valid(setting))
}

fn Settings.is_valid(self, setting: Setting) -> Bool {
  match setting {
    :max_gap => is_positive(@max_gap)
    :temperature_spike => is_positive(@temperature_spike)
    :conductivity_spike => is_positive(@conductivity_spike)
  }
}

fn is_positive(x: F64) -> Bool { x.is_finite() and x > 0.0 }
