// Finds the changes that are too fast to be real. Two that soon undo each other have a burst of bad
// readings between them, and any other may count as a gap.

import ./gaps { Gaps }
import ./quality
import ./series { Series, Tolerance }

// Returns each k for which there's a jump from samples[k - 1] to samples[k], in order.
fn find(series: Series, tolerance: Tolerance) -> List<Size> {
  claim every k in result { 1 <= k < series.samples.size }
  claim every k in 1..series.samples.size {
    Series { record, values, samples, gaps } = series
    Tolerance { margin, per_second } = tolerance
    result.has(k)
      == is_jump(record.time, values, samples[k - 1], samples[k], margin, per_second, gaps)
  }

  Series { record, values, samples, .. } = series
  var found = List<Size>()
  for k in 1..samples.size {
    (before, after) = (samples[k - 1], samples[k])
    allowed = tolerance.over(record.time[after] - record.time[before])
    if (values[after] - values[before]).abs() > allowed and series.are_joined(before, after) {
      found.push(k)
    }
  }

  found
}

// Returns the samples that lie between a jump and the next, where that soon goes the other way.
pub fn bursts(series: Series, tolerance: Tolerance) -> List<Size> {
  claim every i in result { series.samples.has(i) }

  Series { values, samples, gaps, .. } = series

  // `waiting` is the jump before, unless that's used up.
  var found = List<Size>(), waiting: Size? = none, was_rise = false
  for k in find(series, tolerance) {
    is_rise = values[samples[k]] > values[samples[k - 1]]
    if waiting is some(start)
        and is_rise != was_rise
        and series.seconds_between(samples[start - 1], samples[k]) <= gaps.max_gap {
      found.extend(samples[start..k])
      waiting = none
    } else {
      (waiting, was_rise) = (k, is_rise)
    }
  }

  found
}

// Returns the series' gaps, and one more at each jump. Once the bursts are left out, those are the
// jumps that weren't used up, and any from the good reading before a burst to the one after it.
pub fn as_gaps(series: Series, tolerance: Tolerance) -> Gaps {
  proved require quality.are_increasing(series.samples)
  claim {
    Series { record, values, samples, .. } = series
    have_no_jump(record.time, values, samples, tolerance.margin, tolerance.per_second, result)
  }

  claim result.includes(series.gaps)

  series.gaps.and_before(find(series, tolerance).map(k => series.samples[k]))
}

pub spec fn have_no_jump(
  time: [F64],
  values: [F64],
  samples: [Size],
  margin: F64,
  per_second: F64,
  gaps: Gaps,
) -> Bool {
  every k in 1..samples.size {
    not is_jump(time, values, samples[k - 1], samples[k], margin, per_second, gaps)
  }
}

pub spec fn is_jump(
  time: [F64],
  values: [F64],
  before: Size,
  after: Size,
  margin: F64,
  per_second: F64,
  gaps: Gaps,
) -> Bool {
  max(before, after) < values.size
    and gaps.has_none_between(time, before, after)
    and (values[after] - values[before]).abs() > margin + per_second * (time[after] - time[before])
}
