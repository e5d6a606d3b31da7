// Returns how fast `values` changes per second at each of `samples`, whose times must increase.
//
// A rate is measured between the nearest samples that are at least half a window before and after,
// so that faster sampling doesn't make it noisier. It never reaches across a gap, and it's zero for
// samples whose gaps on both sides leave less than half a window.
pub fn rates(time: [F64], values: [F64], samples: [Size], window: F64, max_gap: F64) -> List<F64> {
  var rates = List<F64>(), from = 0, to = 0
  for k, i in samples {
    if k > 0 and time[i] - time[samples[k - 1]] > max_gap { from = k }
    while from + 1 < k and time[i] - time[samples[from + 1]] >= window / 2.0 { from += 1 }

    to = max(to, k)
    while to + 1 < samples.size
        and time[samples[to]] - time[i] < window / 2.0
        and time[samples[to + 1]] - time[samples[to]] <= max_gap {
      to += 1
    }

    (first, last) = (samples[from], samples[to])
    span = time[last] - time[first]
    is_too_brief = from == to or span < window / 2.0
    rates.push(if is_too_brief { 0.0 } else { (values[last] - values[first]) / span })
  }

  rates
}
