// Decides which readings can be trusted.

import ./gaps { Gaps }
import ./jumps { have_no_jump, is_jump }
import ./record { Record }
import ./series { Series, Tolerance }
import ./settings { Settings }
import ./spikes
import ./turns

// What's wrong with a reading, if anything. `missing` is NaN or infinite, and only a time can be
// `out_of_order`.
pub type Quality = good | missing | out_of_range | spike | out_of_order

// The quality of one sample's readings.
pub data Flags {
  time: Quality,
  pressure: Quality,
  temperature: Quality,
  conductivity: Quality,
  // Where one of these is false, that reading is exactly as it was measured.
  is_temperature_corrected: Bool = false,
  is_conductivity_corrected: Bool = false,
  // The conductivity was corrected less than three times heat_time after the record's start or a
  // gap, where the cell's stored heat is unknown. It's still good, but its salinity is less sure.
  is_unsettled: Bool = false,
}

// A sample is located if we know when and how deep it was taken. Its other readings are of no use
// without that.
pub fn Flags.is_located(self) -> Bool { @time is :good and @pressure is :good }

pub fn Flags.has_temperature(self) -> Bool { @is_located() and @temperature is :good }

// Conductivity depends mostly on temperature, so it's only used along with one.
pub fn Flags.has_salinity(self) -> Bool { @has_temperature() and @conductivity is :good }

// Whether the flags account for a temperature that was `measured` and is `now` something else.
pub spec fn Flags.explains_temperature(self, measured: F64, now: F64) -> Bool {
  if @is_temperature_corrected {
    @time is :good and @pressure is :good and @temperature is :good and -3.0 <= now <= 45.0
  } else {
    identical(now, measured)
  }
}

pub spec fn Flags.explains_conductivity(self, measured: F64, now: F64) -> Bool {
  if @is_conductivity_corrected {
    @time is :good
      and @pressure is :good
      and @temperature is :good
      and @conductivity is :good
      and 0.002 <= now <= 10.0
  } else {
    identical(now, measured) and not @is_unsettled
  }
}

// Whether the flags say rightly which of these readings are missing or out of range.
pub spec fn Flags.is_true_of(
  self,
  time: F64,
  pressure: F64,
  temperature: F64,
  conductivity: F64,
) -> Bool {
  (if time.is_finite() { @time is :good | :out_of_order } else { @time is :missing })
    and @pressure.suits(pressure, -5.0 <= pressure <= 12_000.0)
    and @temperature.suits(temperature, -3.0 <= temperature <= 45.0)
    and @conductivity.suits(conductivity, 0.002 <= conductivity <= 10.0)
}

spec fn Quality.suits(self, reading: F64, is_in_range: Bool) -> Bool {
  match self {
    :good | :spike => is_in_range
    :out_of_range => reading.is_finite() and not is_in_range
    :missing => not reading.is_finite()
    :out_of_order => false
  }
}

spec fn are_true_of(flags: [Flags], record: Record) -> Bool {
  flags.size == record.size() and every i, flag in flags {
    flag.is_true_of(
      record.time[i],
      record.pressure[i],
      record.temperature[i],
      record.conductivity[i],
    )
  }
}

pub spec fn are_uncorrected(flags: [Flags]) -> Bool {
  every flag in flags {
    not flag.is_temperature_corrected
      and not flag.is_conductivity_corrected
      and not flag.is_unsettled
  }
}

// Whether two lists of flags differ only in what they say of corrections.
pub spec fn have_same_qualities(a: [Flags], b: [Flags]) -> Bool {
  a.size == b.size and every i in 0..a.size {
    a[i].time == b[i].time
      and a[i].pressure == b[i].pressure
      and a[i].temperature == b[i].temperature
      and a[i].conductivity == b[i].conductivity
  }
}

// These ranges take in any ocean, and leave out fill values such as -999.
pub fn is_possible_pressure(dbar: F64) -> Bool { -5.0 <= dbar <= 12_000.0 }
pub fn is_possible_temperature(celsius: F64) -> Bool { -3.0 <= celsius <= 45.0 }

// A cell in the air reads about 0.0005 S/m, and one in a lake reads more than this.
pub fn is_possible_conductivity(siemens: F64) -> Bool { 0.002 <= siemens <= 10.0 }

// Waves account for the margins, and no glider sinks or rises at this rate.
const pressure_limits = Limits {
  spike: Tolerance { margin: 1.0, per_second: 0.5 },
  jump: Tolerance { margin: 5.0, per_second: 0.5 },
}

// Which readings can be trusted, and which can be used together.
pub data Assessment {
  // The flags of each sample. The times of the located samples strictly increase.
  flags: List<Flags>,
  // The gaps in time, and the jumps that are left in pressure.
  pressure_gaps: Gaps,
  // Those and the jumps that are left in temperature. They're for correcting and comparing.
  temperature_gaps: Gaps,
}

pub fn assess(record: Record, settings: Settings) -> Assessment {
  claim are_true_of(result.flags, record), are_uncorrected(result.flags)
  claim identical(result.pressure_gaps.max_gap, settings.max_gap)
  claim identical(result.temperature_gaps.max_gap, settings.max_gap)

  // Wherever neighboring readings that are used are too far apart, there's a gap between them.
  claim has_no_pressure_jump(record, result.flags, result.pressure_gaps)
  claim {
    (samples, gaps) = (with_temperature(result.flags), result.temperature_gaps)
    Settings { temperature_spike, max_warming, .. } = settings
    have_no_jump(record.time, record.temperature, samples, temperature_spike, max_warming, gaps)
  }

  // A gap for the labels is one for correcting and comparing too.
  claim result.temperature_gaps.includes(result.pressure_gaps)

  var flags = List.filled_by(record.size(), i => Flags {
    time: if record.time[i].is_finite() { :good } else { :missing },
    pressure: range_quality(record.pressure[i], is_possible_pressure),
    temperature: range_quality(record.temperature[i], is_possible_temperature),
    conductivity: range_quality(record.conductivity[i], is_possible_conductivity),
  })

  for i in out_of_order(record.time, located(flags)) { flags[i].time = :out_of_order }

  time_gaps = Gaps.new(record.size(), settings.max_gap)
  var pressures = Series {
    record,
    values: record.pressure,
    samples: located(flags),
    gaps: time_gaps,
  }

  for i in judge(pressures, pressure_limits) { flags[i].pressure = :spike }

  pressures.samples = located(flags)
  gaps = jumps.as_gaps(pressures, pressure_limits.jump)
  prove has_no_pressure_jump(record, flags, gaps)

  Settings { temperature_spike, conductivity_spike, max_warming, min_span, .. } = settings
  var temperatures = Series {
    record,
    values: record.temperature,
    samples: with_temperature(flags),
    gaps,
  }

  temperature_limits = Limits.new(temperature_spike, max_warming, min_span)
  for i in judge(temperatures, temperature_limits) { flags[i].temperature = :spike }

  // Nothing is worked out from a change in conductivity, so a jump that's left there is no gap.
  in_range = select(flags, f => f.is_located() and f.conductivity is :good)
  conductivities = Series { record, values: record.conductivity, samples: in_range, gaps }
  conductivity_limits = Limits.new(conductivity_spike, max_warming / 10.0, min_span)
  for i in judge(conductivities, conductivity_limits) { flags[i].conductivity = :spike }

  temperatures.samples = with_temperature(flags)
  temperature_gaps = jumps.as_gaps(temperatures, temperature_limits.jump)
  Assessment { flags, pressure_gaps: gaps, temperature_gaps }
}

// Returns the indexes of the samples that are located.
pub fn located(flags: [Flags]) -> List<Size> {
  claim are_increasing(result), every i in result { i < flags.size }
  claim every i, flag in flags {
    result.has(i) == (flag.time is :good and flag.pressure is :good)
  }

  select(flags, f => f.is_located())
}

// Returns the indexes of the samples that have a usable temperature.
pub fn with_temperature(flags: [Flags]) -> List<Size> {
  claim are_increasing(result), every i in result { i < flags.size }
  claim every i, flag in flags {
    result.has(i) == (flag.time is :good and flag.pressure is :good and flag.temperature is :good)
  }

  select(flags, f => f.has_temperature())
}

// Returns the indexes of the samples whose flags pass a test.
pub fn select(flags: [Flags], is_wanted: fn(Flags) -> Bool) -> List<Size> {
  claim are_increasing(result)
  claim every i in result { i < flags.size and is_wanted(flags[i]) }
  claim every i in 0..flags.size {
    if is_wanted(flags[i]) {
      any k in 0..result.size { result[k] == i }
    }
  }

  var samples = List<Size>()
  for i, each in flags {
    if is_wanted(each) { samples.push(i) }
  }

  samples
}

pub spec fn are_increasing(samples: [Size]) -> Bool {
  every k in 0..samples.size {
    every j in 0..k { samples[j] < samples[k] }
  }
}

fn range_quality(reading: F64, is_possible: fn(F64) -> Bool) -> Quality {
  if is_possible(reading) { :good } else if reading.is_finite() { :out_of_range } else { :missing }
}

// Returns the fewest of `samples` that have to go for the others' times to strictly increase.
// Dropping each time that isn't the latest so far would lose all that follows one stray date in
// the future, so this keeps a longest increasing subsequence.
fn out_of_order(time: [F64], samples: [Size]) -> List<Size> {
  claim every i in result { samples.has(i) }

  // ends[n] is the earliest time that ends a subsequence with n samples before it, and ranks has
  // that n for each sample, or none if an earlier sample with the same time serves as well.
  var ends = List<F64>(), ranks = List<Size?>()
  for i in samples {
    if ends.is_empty() or ends[ends.size - 1] < time[i] {
      ranks.push(ends.size)
      ends.push(time[i])
    } else {
      rank = ends.partition_point(end => end < time[i])
      ranks.push(if ends[rank] == time[i] { none } else { some(rank) })
      ends[rank] = time[i]
    }
  }

  var dropped = List<Size>(), wanted = ends.size - 1
  for k, i in reverse samples {
    if ranks[k] is some(rank) and rank == wanted { wanted -= 1 } else { dropped.push(i) }
  }

  dropped
}

// How far one sensor's reading may stand clear of its neighbors, and may be from the one before.
// If there's a `turn_span`, a turn of that many dbar may explain what looks like a spike.
data Limits { spike: Tolerance, jump: Tolerance, turn_span: F64? = none }

// The limits for a sensor that measures the water, and so is fooled by a turn in the thermocline.
fn Limits.new(margin: F64, max_rate: F64, min_span: F64) -> Limits {
  jump = Tolerance { margin, per_second: max_rate }
  Limits { spike: Tolerance { margin }, jump, turn_span: min_span }
}

// Returns the samples whose values are spikes, or are in bursts among the rest.
fn judge(series: Series, limits: Limits) -> List<Size> {
  claim every i in result { series.samples.has(i) }

  var found = spikes.find(series, limits.spike)
  if limits.turn_span is some(span) {
    found = turns.unexplained(series, found, limits.spike.margin, span)
  }

  found + jumps.bursts(series.without(found), limits.jump)
}

spec fn has_no_pressure_jump(record: Record, flags: [Flags], gaps: Gaps) -> Bool {
  every after in 0..flags.size {
    every before in 0..after {
      are_neighbors = flags[before].is_located()
        and flags[after].is_located()
        and every i in before + 1..after { not flags[i].is_located() }
      not (are_neighbors and is_jump(record.time, record.pressure, before, after, 5.0, 0.5, gaps))
    }
  }
}
