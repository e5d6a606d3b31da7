// Decides how much of a proposed correction to apply, by trying it.

import ./correction { Correction }
import ./pairs { Disagreement, disagreement }
import ./quality
import ./sensors { Readings }
import ./survey { Survey }

// A correction, the readings that it gives, and how much the pairs then disagree.
pub data Trial { correction: Correction, readings: Readings, disagreement: Disagreement }

// How a proposal may be applied.
pub type Manner = by_halves | whole

// By halves, it tries the lag alone, the stored heat alone and then both. Each has to beat the best
// so far, which starts as no correction, so neither half is carried in by the other. Otherwise it
// tries just the whole proposal. Returns none if nothing helps.
pub fn best(survey: Survey, proposed: Correction, manner: Manner, min_improvement: F64) -> Trial? {
  claim if result is some(trial) {
    not trial.correction.is_nothing()
      and trial.disagreement.overall < survey.before.overall
      and identical(
        trial.disagreement,
        disagreement(trial.readings.of(survey.record), survey.pairs),
      )
  }

  claim if result is some(trial) { trial.readings.are_explained(survey.record) }
  claim if result is some(trial) {
    quality.have_same_qualities(trial.readings.flags, survey.flags)
  }

  // The readings are those of the correction that's reported.
  claim if result is some(trial) {
    trial.correction.is_part_of(proposed)
      and identical(trial.readings, sensors.correct(survey, trial.correction))
  }

  // A proposal that isn't split is applied just as it is, and only if it removes enough.
  claim if result is some(trial) and manner is :whole {
    identical(trial.correction, proposed)
      and removes(survey.before.overall, trial.disagreement.overall, min_improvement)
  }

  // A proposal is never refused if it removes enough of the disagreement.
  claim if result is none and (proposed.lag > 0.0 or proposed.heat_fraction > 0.0) {
    readings = sensors.correct(survey, proposed)
    after = disagreement(readings.of(survey.record), survey.pairs).overall
    not removes(survey.before.overall, after, min_improvement)
  }

  candidates: List<Correction> = match manner {
    :by_halves => [Correction { lag: proposed.lag }, Correction { ..proposed, lag: 0.0 }, proposed]
    :whole => [proposed]
  }

  var best: Trial? = none
  for correction in candidates {
    if correction.is_nothing() { continue }

    trial = Trial.new(survey, correction)
    to_beat = best?.disagreement else survey.before
    if is_improvement(trial.disagreement.overall, to_beat.overall, min_improvement) { best = trial }
  }

  best
}

pub fn Trial.new(survey: Survey, correction: Correction) -> Trial {
  readings = sensors.correct(survey, correction)
  found = disagreement(readings.of(survey.record), survey.pairs)
  Trial { correction, readings, disagreement: found }
}

// The sensors' error and the ocean's own changes add as squares. So a difference of squares
// measures what was removed however rough the sea is, where a ratio would hide it.
//
// This is false for NaN, so a record with nothing to compare is never corrected.
fn is_improvement(after: F64, before: F64, least: F64) -> Bool {
  after < before and before * before - after * after >= least * least
}

// Whether going from one disagreement to another removes at least `least`, as Settings puts it.
pub spec fn removes(before: F64, after: F64, least: F64) -> Bool {
  after < before and before * before - after * after >= least * least
}
