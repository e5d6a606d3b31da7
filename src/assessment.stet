// Decides which readings can be trusted. It checks their ranges, then the clock, then pressure, and
// then the two sensors whose readings are of no use without those.

import ./chronology
import ./gaps { Gaps }
import ./jumps { have_no_jump, is_jump }
import ./quality {
  Flags, Quality, is_possible_conductivity, is_possible_pressure, is_possible_temperature, located,
  select, with_temperature,
}
import ./record { Record }
import ./series { Series, Tolerance }
import ./settings { Settings }
import ./spikes
import ./turns

// Which readings can be trusted, and which can be used together.
pub data Assessment {
  // The flags of each sample. The times of the located samples strictly increase.
  flags: List<Flags>,
  // The gaps in time, and the jumps that are left in pressure.
  pressure_gaps: Gaps,
  // Those and the jumps that are left in temperature. They're for correcting and comparing.
  temperature_gaps: Gaps,
}

pub fn assess(record: Record, settings: Settings) -> Assessment {
  claim quality.are_true_of(result.flags, record), quality.are_uncorrected(result.flags)
  claim identical(result.pressure_gaps.max_gap, settings.max_gap)
  claim identical(result.temperature_gaps.max_gap, settings.max_gap)

  // Wherever neighboring readings that are used are too far apart, there's a gap between them.
  claim has_no_pressure_jump(record, result.flags, result.pressure_gaps)
  claim {
    (samples, gaps) = (with_temperature(result.flags), result.temperature_gaps)
    Settings { temperature_spike, max_warming, .. } = settings
    have_no_jump(record.time, record.temperature, samples, temperature_spike, max_warming, gaps)
  }

  // A gap for the labels is one for correcting and comparing too.
  claim result.temperature_gaps.includes(result.pressure_gaps)

  var flags = List.filled_by(record.size(), i => Flags {
    time: if record.time[i].is_finite() { :good } else { :missing },
    pressure: range_quality(record.pressure[i], is_possible_pressure),
    temperature: range_quality(record.temperature[i], is_possible_temperature),
    conductivity: range_quality(record.conductivity[i], is_possible_conductivity),
  })

  for i in chronology.out_of_order(record.time, located(flags)) { flags[i].time = :out_of_order }

  time_gaps = Gaps.new(record.size(), settings.max_gap)
  var pressures = Series {
    record,
    values: record.pressure,
    samples: located(flags),
    gaps: time_gaps,
  }

  for i in judge(pressures, pressure_limits) { flags[i].pressure = :spike }

  pressures.samples = located(flags)
  gaps = jumps.as_gaps(pressures, pressure_limits.jump)
  prove has_no_pressure_jump(record, flags, gaps)

  Settings { temperature_spike, conductivity_spike, max_warming, min_span, .. } = settings
  var temperatures = Series {
    record,
    values: record.temperature,
    samples: with_temperature(flags),
    gaps,
  }

  temperature_limits = Limits.new(temperature_spike, max_warming, min_span)
  for i in judge(temperatures, temperature_limits) { flags[i].temperature = :spike }

  // Nothing is worked out from a change in conductivity, so a jump that's left there is no gap.
  in_range = select(flags, f => f.is_located() and f.conductivity is :good)
  conductivities = Series { record, values: record.conductivity, samples: in_range, gaps }
  conductivity_limits = Limits.new(conductivity_spike, max_warming / 10.0, min_span)
  for i in judge(conductivities, conductivity_limits) { flags[i].conductivity = :spike }

  temperatures.samples = with_temperature(flags)
  temperature_gaps = jumps.as_gaps(temperatures, temperature_limits.jump)
  Assessment { flags, pressure_gaps: gaps, temperature_gaps }
}

fn range_quality(reading: F64, is_possible: fn(F64) -> Bool) -> Quality {
  if is_possible(reading) { :good } else if reading.is_finite() { :out_of_range } else { :missing }
}

// How far one sensor's reading may stand clear of its neighbors, and may be from the one before.
// If there's a `turn_span`, a turn of that many dbar may explain what looks like a spike.
data Limits { spike: Tolerance, jump: Tolerance, turn_span: F64? = none }

// Waves account for the margins, and no glider sinks or rises at this rate.
const pressure_limits = Limits {
  spike: Tolerance { margin: 1.0, per_second: 0.5 },
  jump: Tolerance { margin: 5.0, per_second: 0.5 },
}

// The limits for a sensor that measures the water, and so is fooled by a turn in the thermocline.
fn Limits.new(margin: F64, max_rate: F64, min_span: F64) -> Limits {
  jump = Tolerance { margin, per_second: max_rate }
  Limits { spike: Tolerance { margin }, jump, turn_span: min_span }
}

// Returns the samples whose values are spikes, or are in bursts among the rest.
fn judge(series: Series, limits: Limits) -> List<Size> {
  claim every i in result { series.samples.has(i) }

  var found = spikes.find(series, limits.spike)
  if limits.turn_span is some(span) {
    found = turns.unexplained(series, found, limits.spike.margin, span)
  }

  found + jumps.bursts(series.without(found), limits.jump)
}

spec fn has_no_pressure_jump(record: Record, flags: [Flags], gaps: Gaps) -> Bool {
  every after in 0..flags.size {
    every before in 0..after {
      are_neighbors = flags[before].is_located()
        and flags[after].is_located()
        and every i in before + 1..after { not flags[i].is_located() }
      not (are_neighbors and is_jump(record.time, record.pressure, before, after, 5.0, 0.5, gaps))
    }
  }
}
