// Decides where the correction that's tried comes from.

import ./settings { Settings }
import ./trials { Manner }

// Where a proposed correction came from. It's nothing at all, the estimate, the known lag with the
// stored heat refitted for it, or the known correction.
pub type Source = nothing | estimated | refitted | known

pub fn source(counted_pairs: Size, lag_error: F64, settings: Settings) -> Source {
  if counted_pairs == 0 { return :nothing }
  if counted_pairs >= settings.min_pairs {
    if lag_error <= settings.max_lag_error { return :estimated }
    if settings.known.heat_fraction == 0.0 { return :refitted }
  }

  if settings.known.is_nothing() { :nothing } else { :known }
}

// Only an estimate is split. Either half of another correction can double salinity's error.
pub fn Source.manner(self) -> Manner {
  if self is :estimated { :by_halves } else { :whole }
}
