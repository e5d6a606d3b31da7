import ./gaps { Gaps }

// Returns how fast `values` changes per second at each of `samples`, whose times must increase.
//
// A rate is measured between the nearest samples that are at least half a window before and after,
// so that faster sampling doesn't make it noisier. It never reaches across a gap, and it's zero for
// samples whose gaps on both sides leave less than half a window.
pub fn rates(time: [F64], values: [F64], samples: [Size], window: F64, gaps: Gaps) -> List<F64> {
  claim result.size == samples.size
  claim every k, rate in result { is_unbroken_slope(rate, k, time, values, samples, gaps) }

  var rates = List<F64>(), from = 0, to = 0
  for k, i in samples {
    invariant rates.size == k and from <= max(k - 1, 0) and to <= max(samples.size - 1, 0)
    invariant if k == 0 {
      to == 0
    } else {
      to >= k - 1 and has_no_gap(time, samples, from, to, gaps)
    }

    if k > 0 and not gaps.are_joined(time, samples[k - 1], i) { from = k }
    while from + 1 < k and time[i] - time[samples[from + 1]] >= window / 2.0 { from += 1 }

    to = max(to, k)
    while to + 1 < samples.size
        and time[samples[to]] - time[i] < window / 2.0
        and gaps.are_joined(time, samples[to], samples[to + 1]) {
      invariant k <= to < samples.size and has_no_gap(time, samples, from, to, gaps)

      to += 1
    }

    (first, last) = (samples[from], samples[to])
    span = time[last] - time[first]
    is_too_brief = from == to or span < window / 2.0
    rates.push(if is_too_brief { 0.0 } else { (values[last] - values[first]) / span })
  }

  rates
}

// Whether `rate` is zero, or is the slope between two samples that are on either side of
// `samples[k]`, or at it, with no gap anywhere between them.
pub spec fn is_unbroken_slope(
  rate: F64,
  k: Int,
  time: [F64],
  values: [F64],
  samples: [Size],
  gaps: Gaps,
) -> Bool {
  rate == 0.0 or any from in 0..k + 1 {
    any to in k..samples.size {
      has_no_gap(time, samples, from, to, gaps)
        and is_slope(rate, time, values, samples[from], samples[to])
    }
  }
}

spec fn has_no_gap(time: [F64], samples: [Size], from: Int, to: Int, gaps: Gaps) -> Bool {
  0 <= from <= to < samples.size
    and every k in from + 1..to + 1 { gaps.has_none_between(time, samples[k - 1], samples[k]) }
}

spec fn is_slope(rate: F64, time: [F64], values: [F64], first: Size, last: Size) -> Bool {
  max(first, last) < min(time.size, values.size)
    and identical(rate, (values[last] - values[first]) / (time[last] - time[first]))
}
