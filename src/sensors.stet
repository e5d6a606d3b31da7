// Undoes the slowness of the two sensors, given how slow they are.

import ./correction { Correction }
import ./gaps { Gaps }
import ./quality { Flags, is_possible_conductivity, is_possible_temperature }
import ./record { Record }
import ./seawater
import ./survey { Survey }

// A copy of a record's readings, with flags that say which have been corrected.
pub data Readings { temperature: List<F64>, conductivity: List<F64>, flags: List<Flags> }

// Returns these readings along with the time and pressure of the record that they came from.
pub fn Readings.of(self, record: Record) -> Record {
  Record { ..record, temperature: @temperature, conductivity: @conductivity }
}

// Whether the flags account for every difference between these readings and the record's.
pub spec fn Readings.are_explained(self, record: Record) -> Bool {
  @flags.size == record.size()
    and @temperature.size == record.size()
    and @conductivity.size == record.size()
    and every i, flag in @flags {
      flag.explains_temperature(record.temperature[i], @temperature[i])
        and flag.explains_conductivity(record.conductivity[i], @conductivity[i])
    }
}

// Whether a sample's temperature has moved by `change`, or has stayed if that would be impossible.
spec fn Readings.is_moved(self, record: Record, sample: Size, change: F64) -> Bool {
  if sample >= min(record.size(), @temperature.size) { return false }
  measured = record.temperature[sample]
  identical(
    @temperature[sample],
    if -3.0 <= measured + change <= 45.0 { measured + change } else { measured },
  )
}

// Whether samples[k] comes less than that many seconds after the start of its run.
spec fn is_soon_after_gap(time: [F64], samples: [Size], k: Size, seconds: F64, gaps: Gaps) -> Bool {
  now = samples.get(k) else return false
  start = samples.get(gaps.run_start(time, samples, k)) else return false
  max(now, start) < time.size and time[now] - time[start] < seconds
}

// Returns the record's readings with a correction applied. The record is left as it is, so that the
// correction can be judged first.
pub fn correct(survey: Survey, correction: Correction) -> Readings {
  claim result.are_explained(survey.record), quality.have_same_qualities(result.flags, survey.flags)

  // Each half leaves the other's readings alone.
  claim correction.lag > 0.0 or identical(result.temperature[..], survey.record.temperature)
  claim correction.heat_fraction > 0.0
    or identical(result.conductivity[..], survey.record.conductivity)

  // A temperature moves by the lag times its rate of warming. It stays as it was only if that would
  // be impossible.
  claim if correction.lag > 0.0 {
    rates = survey.warming.rates
    every k, i in quality.with_temperature(survey.flags) {
      k < rates.size and result.is_moved(survey.record, i, correction.lag * rates[k])
    }
  }

  // The unsettled conductivities are exactly the corrected ones that come soon after a gap.
  claim {
    (usable, gaps) = (quality.with_temperature(survey.flags), survey.temperature_gaps)
    every k, i in usable {
      result.flags[i].is_unsettled
        == (result.flags[i].is_conductivity_corrected
          and is_soon_after_gap(survey.record.time, usable, k, 3.0 * correction.heat_time, gaps))
    }
  }

  Survey { record, flags, warming, .. } = survey
  samples = warming.samples
  var readings = Readings {
    temperature: record.temperature,
    conductivity: record.conductivity,
    flags,
  }

  // A thermometer trails the water by its time constant times its own rate of change.
  if correction.lag > 0.0 {
    for k, i in samples {
      invariant k <= warming.rates.size

      // The temperatures so far have moved, and the rest are as they were measured.
      invariant every j in 0..k {
        readings.is_moved(record, samples[j], correction.lag * warming.rates[j])
      }

      invariant every j in k..samples.size {
        identical(readings.temperature[samples[j]], record.temperature[samples[j]])
      }

      readings.set_temperature(i, record.temperature[i] + correction.lag * warming.rates[k])
    }
  }

  // The conductivity was measured in water that the cell's wall had warmed or cooled.
  if correction.heat_fraction > 0.0 {
    water = samples.map(i => readings.temperature[i])
    excess = excess_over_wall(warming.intervals, water, correction.heat_time)
    for run in warming.runs {
      for k in run.start..run.end {
        elapsed = record.time[samples[k]] - record.time[samples[run.start]]
        is_unsettled = elapsed < settling_times * correction.heat_time

        in_cell = water[k] - correction.heat_fraction * excess[k]
        scale = seawater.temperature_factor(water[k]) / seawater.temperature_factor(in_cell)
        readings.set_conductivity(samples[k], record.conductivity[samples[k]] * scale, is_unsettled)
      }
    }
  }

  readings
}

// Next to a burst of bad readings that weren't caught, a correction can overshoot into the
// impossible. Such a reading stays as it was measured, and its flag shows that.
fn Readings.set_temperature(edit self, sample: Size, temperature: F64) {
  if not (@flags[sample].has_temperature() and is_possible_temperature(temperature)) { return }
  @temperature[sample] = temperature
  @flags[sample].is_temperature_corrected = true
}

fn Readings.set_conductivity(edit self, sample: Size, conductivity: F64, is_unsettled: Bool) {
  if not (@flags[sample].has_salinity() and is_possible_conductivity(conductivity)) { return }
  @conductivity[sample] = conductivity
  @flags[sample].is_conductivity_corrected = true
  @flags[sample].is_unsettled = is_unsettled
}

// After this many times heat_time, only 5% is left of the heat that the cell held at a gap.
const settling_times = 3.0

// Returns how much warmer the water is than a wall that follows it with the time constant
// `heat_time`. Each list has an item for each sample. After a gap, the wall is taken to have caught
// up.
fn excess_over_wall(intervals: [F64], water: [F64], heat_time: F64) -> List<F64> {
  var excess = List.filled(water.size, 0.0)
  follow_wall(intervals, heat_time, (k, step) => {
    excess[k] = step.next_excess(excess[k - 1], water[k] - water[k - 1])
  })

  excess
}

// How the conductivity cell's wall follows the water from one sample to the next.
pub type WallStep { kept: F64, gained: F64 }

// Returns the water's excess over the wall, once it has warmed by `change`.
pub fn WallStep.next_excess(self, excess: F64, change: F64) -> F64 {
  @kept * excess + @gained * change
}

// Steps are worked out this many at a time, apart from their use, so that it's done in vectors.
const batch_size = 256

// Calls `visit` for each sample but the first, in order, with the step that leads to it.
// `intervals` is as `gaps.intervals` gives it.
pub fn follow_wall(intervals: [F64], heat_time: F64, visit: fn(Size, WallStep)) {
  var kept = [0.0; batch_size], gained = [0.0; batch_size]
  for start in 1..intervals.size by batch_size {
    batch = intervals[start..].first_items(batch_size)

    // On a steady clock, the last batch's steps serve again.
    is_repeat = start > batch_size and batch == intervals[start - batch_size..start]
    if not is_repeat { solve_wall(batch, heat_time, edit kept, edit gained) }
    for n in 0..batch.size {
      visit(start + n, WallStep { kept: kept[n], gained: gained[n] })
    }
  }
}

// This is the model of Lueck and Picklo (1990), solved exactly for water that changes at a steady
// rate between samples. Their recursive filter would ring when samples are far apart. An infinite
// interval leaves no excess.
simd fn solve_wall(intervals: [F64], heat_time: F64, edit kept: [F64], edit gained: [F64]) {
  require intervals.size <= min(kept.size, gained.size)

  for n, interval in intervals {
    lost = -(-interval / heat_time).expm1()
    (kept[n], gained[n]) = (1.0 - lost, lost * heat_time / interval)
  }
}
