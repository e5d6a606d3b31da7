// Finds the one or two readings that stand clear of those around them.

import ./series { Series, Tolerance }

// A reading is judged by this many neighbors on each side.
pub const reach = 2

// Returns the samples whose values are spikes.
pub fn find(series: Series, tolerance: Tolerance) -> List<Size> {
  claim every i in result { series.samples.has(i) }

  var found = List<Size>(), rest = List<Size>()
  for k, i in series.samples {
    if stands_out(series, k, tolerance) { found.push(i) } else { rest.push(i) }
  }

  for run in series.gaps.runs(series.record.time, rest) {
    found.append(wild_ends(series, run.of(rest), tolerance))
  }

  found
}

// Whether samples[k] is far above most of its neighbors, or far below. That catches up to two bad
// readings in a row, and passes a step of any size, such as the edge of the warm water.
fn stands_out(series: Series, k: Size, tolerance: Tolerance) -> Bool {
  Series { values, samples, .. } = series
  i = samples[k]
  var each_side = 0, above = 0, below = 0
  while each_side < min(reach, min(k, samples.size - 1 - k)) {
    sides = [samples[k - each_side - 1], samples[k + each_side + 1]]
    if not (series.are_joined(sides[0], i) and series.are_joined(i, sides[1])) { break }

    for j in sides {
      allowed = tolerance.over(series.seconds_between(i, j))
      above += Int(values[i] - values[j] > allowed)
      below += Int(values[j] - values[i] > allowed)
    }

    each_side += 1
  }

  max(above, below) > each_side
}

// The two readings at each end of a run with no gap have too few neighbors to stand out. So this
// judges each by the next two good ones further in, and allows for twice the slope between those.
fn wild_ends(series: Series, run: [Size], tolerance: Tolerance) -> List<Size> {
  claim every i in result { run.has(i) }

  var found = List<Size>()
  if run.size < 4 { return found }

  values = series.values
  for (end, inward) in [(0, 1), (run.size - 1, -1)] {
    var near = run[end + 2 * inward], far = run[end + 3 * inward]
    for i in [run[end + inward], run[end]] {
      slope = (values[far] - values[near]).abs() / series.seconds_between(near, far)
      seconds = series.seconds_between(i, near)
      if (values[i] - values[near]).abs() > tolerance.over(seconds) + 2.0 * slope * seconds {
        found.push(i)
      } else {
        (near, far) = (i, near)
      }
    }
  }

  found
}
