// Decides where the correction that's tried comes from.

import ./settings { Settings }
import ./trials { Manner }

// Where a proposed correction came from: nowhere, the estimate, or a fit of the stored heat alone.
pub type Source = nothing | estimated | refitted

pub fn source(counted_pairs: Size, lag_error: F64, settings: Settings) -> Source {
  if counted_pairs < settings.min_pairs { return :nothing }
  if lag_error <= settings.max_lag_error { :estimated } else { :refitted }
}

// Only an estimate is split. Either half of another correction can double salinity's error.
pub fn Source.manner(self) -> Manner {
  if self is :estimated { :by_halves } else { :whole }
}
