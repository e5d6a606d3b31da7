// The flags that say which readings can be trusted, and the ways to pick samples by them.

import ./record { Record }

// What's wrong with a reading, if anything. `missing` is NaN or infinite, and only a time can be
// `out_of_order`.
pub type Quality = good | missing | out_of_range | spike | out_of_order

// The quality of one sample's readings.
pub data Flags {
  time: Quality,
  pressure: Quality,
  temperature: Quality,
  conductivity: Quality,
  // Where one of these is false, that reading is exactly as it was measured.
  is_temperature_corrected: Bool = false,
  is_conductivity_corrected: Bool = false,
  // The conductivity was corrected less than three times heat_time after the record's start or a
  // gap, where the cell's stored heat is unknown. It's still good, but its salinity is less sure.
  is_unsettled: Bool = false,
}

// A sample is located if we know when and how deep it was taken. Its other readings are of no use
// without that.
pub fn Flags.is_located(self) -> Bool { @time is :good and @pressure is :good }

pub fn Flags.has_temperature(self) -> Bool { @is_located() and @temperature is :good }

// Conductivity depends mostly on temperature, so it's only used along with one.
pub fn Flags.has_salinity(self) -> Bool { @has_temperature() and @conductivity is :good }

// Whether the flags account for a temperature that was `measured` and is `now` something else.
pub spec fn Flags.explains_temperature(self, measured: F64, now: F64) -> Bool {
  if @is_temperature_corrected {
    @time is :good and @pressure is :good and @temperature is :good and -3.0 <= now <= 45.0
  } else {
    identical(now, measured)
  }
}

pub spec fn Flags.explains_conductivity(self, measured: F64, now: F64) -> Bool {
  if @is_conductivity_corrected {
    @time is :good
      and @pressure is :good
      and @temperature is :good
      and @conductivity is :good
      and 0.002 <= now <= 10.0
  } else {
    identical(now, measured) and not @is_unsettled
  }
}

// Whether the flags say rightly which of these readings are missing or out of range.
pub spec fn Flags.is_true_of(
  self,
  time: F64,
  pressure: F64,
  temperature: F64,
  conductivity: F64,
) -> Bool {
  (if time.is_finite() { @time is :good | :out_of_order } else { @time is :missing })
    and @pressure.suits(pressure, -5.0 <= pressure <= 12_000.0)
    and @temperature.suits(temperature, -3.0 <= temperature <= 45.0)
    and @conductivity.suits(conductivity, 0.002 <= conductivity <= 10.0)
}

spec fn Quality.suits(self, reading: F64, is_in_range: Bool) -> Bool {
  match self {
    :good | :spike => is_in_range
    :out_of_range => reading.is_finite() and not is_in_range
    :missing => not reading.is_finite()
    :out_of_order => false
  }
}

pub spec fn are_true_of(flags: [Flags], record: Record) -> Bool {
  flags.size == record.size() and every i, flag in flags {
    flag.is_true_of(
      record.time[i],
      record.pressure[i],
      record.temperature[i],
      record.conductivity[i],
    )
  }
}

pub spec fn are_uncorrected(flags: [Flags]) -> Bool {
  every flag in flags {
    not flag.is_temperature_corrected
      and not flag.is_conductivity_corrected
      and not flag.is_unsettled
  }
}

// Whether two lists of flags differ only in what they say of corrections.
pub spec fn have_same_qualities(a: [Flags], b: [Flags]) -> Bool {
  a.size == b.size and every i in 0..a.size {
    a[i].time == b[i].time
      and a[i].pressure == b[i].pressure
      and a[i].temperature == b[i].temperature
      and a[i].conductivity == b[i].conductivity
  }
}

// These ranges take in any ocean, and leave out fill values such as -999.
pub fn is_possible_pressure(dbar: F64) -> Bool { -5.0 <= dbar <= 12_000.0 }
pub fn is_possible_temperature(celsius: F64) -> Bool { -3.0 <= celsius <= 45.0 }

// A cell in the air reads about 0.0005 S/m, and one in a lake reads more than this.
pub fn is_possible_conductivity(siemens: F64) -> Bool { 0.002 <= siemens <= 10.0 }

// Returns the indexes of the samples that are located.
pub fn located(flags: [Flags]) -> List<Size> {
  claim are_increasing(result), every i in result { i < flags.size }
  claim every i, flag in flags {
    result.has(i) == (flag.time is :good and flag.pressure is :good)
  }

  select(flags, f => f.is_located())
}

// Returns the indexes of the samples that have a usable temperature.
pub fn with_temperature(flags: [Flags]) -> List<Size> {
  claim are_increasing(result), every i in result { i < flags.size }
  claim every i, flag in flags {
    result.has(i) == (flag.time is :good and flag.pressure is :good and flag.temperature is :good)
  }

  select(flags, f => f.has_temperature())
}

// Returns the indexes of the samples whose flags pass a test.
pub fn select(flags: [Flags], is_wanted: fn(Flags) -> Bool) -> List<Size> {
  claim are_increasing(result)
  claim every i in result { i < flags.size and is_wanted(flags[i]) }
  claim every i in 0..flags.size {
    if is_wanted(flags[i]) {
      any k in 0..result.size { result[k] == i }
    }
  }

  var samples = List<Size>()
  for i, each in flags {
    if is_wanted(each) { samples.push(i) }
  }

  samples
}

pub spec fn are_increasing(samples: [Size]) -> Bool {
  every k in 0..samples.size {
    every j in 0..k { samples[j] < samples[k] }
  }
}
