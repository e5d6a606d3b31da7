// Gathers all that's decided from the readings as they were measured. Every correction is then
// fitted, tried and judged against the same survey.

import ./assessment { Assessment }
import ./gaps { Gaps }
import ./pairs { Disagreement, Pair, disagreement }
import ./phases { Flight }
import ./quality { Flags }
import ./record { Record }
import ./settings { Settings }
import ./thermometer { Warming }

pub type Survey {
  pub readonly record: Record,
  pub readonly flags: List<Flags>,
  // The gaps for correcting and comparing.
  pub readonly temperature_gaps: Gaps,
  pub readonly warming: Warming,
  pub readonly flight: Flight,
  // The pairs that are compared, and the earlier leg of each that was left out as an outlier.
  pub readonly pairs: List<Pair>,
  pub readonly outliers: List<Size>,
  // How many pairs count toward min_pairs, outliers or not.
  pub readonly counted_pairs: Size,
  // How much the pairs disagree as measured.
  pub readonly before: Disagreement,
}
  claim @flags.size == @record.size(), quality.are_uncorrected(@flags)
  claim @warming.samples == quality.with_temperature(@flags)
  claim every run in @warming.runs {
    @temperature_gaps.is_run(run, @record.time, @warming.samples)
  }

pub fn Survey.new(record: Record, settings: Settings) -> Survey {
  Assessment { flags, pressure_gaps, temperature_gaps } = take assessment.assess(record, settings)
  flight = phases.split(record.time, record.pressure, flags, pressure_gaps, settings)
  var paired = pairs.find(record, flags, temperature_gaps, flight, settings)
  counted_pairs = paired.count(pair => pair.counts(record.pressure, settings.min_span))
  outliers = pairs.remove_outliers(edit paired, record, settings.outlier_floor)
  warming = thermometer.warming(record, flags, temperature_gaps)
  before = disagreement(record, paired)
  Survey {
    record,
    flags,
    temperature_gaps,
    warming,
    flight,
    pairs: paired,
    outliers,
    counted_pairs,
    before,
  }
}

// Lays out values that go with the warming's samples by the record's indexes, as pairs use them.
// A sample that has no usable temperature gets zero.
pub fn Survey.by_sample(self, values: [F64]) -> List<F64> {
  var found = List.filled(@record.size(), 0.0)
  for k, i in @warming.samples { found[i] = values[k] }
  found
}
