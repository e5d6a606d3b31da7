// Decides which correction is tried.

import ./correction { Correction }
import ./fitting
import ./settings { Settings }
import ./survey { Survey }
import ./trials { Manner }

// Where a proposed correction came from. It's nothing at all, the estimate, the known lag with the
// stored heat refitted for it, or the known correction.
pub type Source = nothing | estimated | refitted | known

// The estimate is reported whatever the source is.
pub data Proposal { source: Source, proposed: Correction, estimated: Correction }

pub fn Proposal.new(survey: Survey, lag_error: F64, settings: Settings) -> Proposal {
  source = source_for(survey.counted_pairs, lag_error, settings)
  (proposed, estimated) = match source {
    :nothing => (Correction {}, fitting.estimate(survey, settings))
    :known => (settings.known, fitting.estimate(survey, settings))
    :estimated => {
      found = fitting.estimate(survey, settings)
      (found, found)
    }
    :refitted => {
      both = fitting.estimate_and_refit(survey, settings, settings.known.lag)
      (both.refitted, both.estimated)
    }
  }

  Proposal { source, proposed, estimated }
}

fn source_for(counted_pairs: Size, lag_error: F64, settings: Settings) -> Source {
  if counted_pairs == 0 { return :nothing }
  if counted_pairs >= settings.min_pairs {
    if lag_error <= settings.max_lag_error { return :estimated }
    if settings.known.heat_fraction == 0.0 { return :refitted }
  }

  if settings.known.is_nothing() { :nothing } else { :known }
}

// Only an estimate is split. Either half of another correction can double salinity's error.
pub fn Source.manner(self) -> Manner {
  if self is :estimated { :by_halves } else { :whole }
}
