// Measures how fast the thermometer's reading changes, without taking its noise for a change.
//
// The lag multiplies that rate. Any noise in it is added to the readings, and counts against a lag
// in every meter of even water, however plainly a thermocline shows one. So a slow change is
// measured over a long window, and one that can't be told from noise counts as none.

import ./gaps { Gaps, Run, intervals }
import ./quality { Flags }
import ./rates { is_unbroken_slope, rates }
import ./record { Record }

// The usable temperatures, and how they change. Each list but `runs` has an item for each of
// `samples`.
pub data Warming {
  samples: List<Size>,
  runs: List<Run>,
  // The seconds since the sample before, which are infinite where a run begins.
  intervals: List<F64>,
  // In °C per second.
  rates: List<F64>,
  // The noise's standard deviation in °C, which is the same throughout a run. It's zero where it
  // can't be told.
  noise: List<F64>,
}

// Over a shorter time than this many seconds, a change in temperature is mostly noise.
const shortest_window = 0.5
const windows = [shortest_window, 1.0, 2.0, 4.0, 8.0, 16.0, 32.0, 64.0]

// Whether a change in temperature stands well clear of the noise. Salinity is so sensitive to the
// noise in a rate that half of this ratio would shrink the lag by up to 8%.
pub fn is_plain(change: F64, noise: F64) -> Bool { change.abs() >= 40.0 * noise }

// A rate is measured over the window just short of the first that shows a plain change. The first
// itself may only just reach a step, and would spread that to the even water beside it. With no
// noise, every rate is over the shortest window.
pub fn warming(record: Record, flags: [Flags], gaps: Gaps) -> Warming {
  claim result.samples == quality.with_temperature(flags)
  claim every run in result.runs { gaps.is_run(run, record.time, result.samples) }

  // No rate is measured across a gap.
  claim {
    usable = quality.with_temperature(flags)
    result.rates.size == usable.size and every k, rate in result.rates {
      is_unbroken_slope(rate, k, record.time, record.temperature, usable, gaps)
    }
  }

  samples = quality.with_temperature(flags)
  runs = gaps.runs(record.time, samples)
  var noise = List<F64>()
  for run in runs { noise.grow_to(run.end, noise_of(record, run.of(samples))) }

  var found = List.filled(samples.size, 0.0), is_found = List.filled(samples.size, false)
  var shorter = List<F64>()
  for window in windows {
    measured = rates(record.time, record.temperature, samples, window, gaps)
    for run in runs {
      for k in run.start..run.end {
        if is_found[k] or not is_plain_around(k, run, measured, window, noise[k]) { continue }
        found[k] = if shorter.is_empty() { measured[k] } else { shorter[k] }
        is_found[k] = true
      }
    }

    shorter = measured
  }

  Warming { intervals: intervals(record.time, samples, runs), samples, runs, rates: found, noise }
}

// Whether the window shows a plain change at `k`, or at a neighbor in its run. Around a sharp turn,
// a window's ends are alike, but a neighbor's window still shows the change.
fn is_plain_around(k: Size, run: Run, measured: [F64], window: F64, noise: F64) -> Bool {
  is_plain(measured[k] * window, noise)
    or (k > run.start and is_plain(measured[k - 1] * window, noise))
    or (k + 1 < run.end and is_plain(measured[k + 1] * window, noise))
}

// The noise's variance is measured in blocks of this many samples, and a run needs this many.
const block_size = 8
const min_blocks = 4

// A quarter of the blocks of pure noise show less than this share of its variance.
const quiet_share = 0.4

// Noise bends neighboring readings opposite ways, and the product of their bends averages minus its
// variance. Water bends them the same way, except at a step, so this goes by the quieter blocks.
fn noise_of(record: Record, run: [Size]) -> F64 {
  var products = List<F64>(), last: F64? = none
  for k in 1..run.size - 1 {
    now = bend(record, run[k - 1], run[k], run[k + 1])
    if last is some(a) and now is some(b) { products.push(a * b) }
    last = now
  }

  count = products.size / block_size
  if count < min_blocks { return 0.0 }

  var variances =
    List.filled_by(count, n => -products[n * block_size..][..block_size].sum() / F64(block_size))
  variances.sort_by(x => x)
  noise = (max(variances[count / 4], 0.0) / quiet_share).sqrt()
  if is_sparse(record.time, run) { min(noise, max_sparse_noise) } else { noise }
}

// Thin layers bend sparse readings opposite ways too, and may leave no block quiet. So sparse
// readings are believed only up to a sound thermometer's noise, and the rest is put down to the
// water. A lower limit would let layers that the samples can't follow into the fit.
const max_sparse_noise = 0.003

// Neighbors are this many seconds apart at most, where samples are 3 s apart and a little uneven.
const max_close_span = 6.5

// Whether too few samples have close neighbors to make up the quietest quarter of a run.
fn is_sparse(time: [F64], run: [Size]) -> Bool {
  var close = 0
  for k in 1..run.size - 1 {
    close += Int(time[run[k + 1]] - time[run[k - 1]] <= max_close_span)
  }

  4 * close < run.size - 2
}

// Between neighbors that are more than this many seconds apart, water bends as sharply as noise.
const max_bend_span = 32.0

// Returns how far a temperature is off the line between its neighbors.
fn bend(record: Record, before: Size, i: Size, after: Size) -> F64? {
  Record { time, temperature, .. } = record
  span = time[after] - time[before]
  if span > max_bend_span { return none }

  slope = (temperature[after] - temperature[before]) / span
  temperature[i] - temperature[before] - slope * (time[i] - time[before])
}
