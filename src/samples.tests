// A record that a test owns, and the ways to edit it and clean it.

import /glider { Report }

import ./bins { Bin }
import ./quality
import ./record { Record }
import ./settings { Settings }
import ./survey { Survey }

pub data Samples {
  time: List<F64> = [],
  pressure: List<F64> = [],
  temperature: List<F64> = [],
  conductivity: List<F64> = [],
}

pub fn Samples.record(self) -> Record {
  Record {
    time: @time,
    pressure: @pressure,
    temperature: @temperature,
    conductivity: @conductivity,
  }
}

// What `clean` would decide before any correction, for a test of one of its steps.
pub fn Samples.survey(self, settings: Settings = Settings {}) -> Survey {
  Survey.new(@record(), settings)
}

// Corrects the readings in place, as a job would.
pub fn Samples.clean(edit self, settings: Settings = Settings {}) -> Report {
  glider.clean(@time, @pressure, edit @temperature, edit @conductivity, settings)
}

// Cleans a copy, for a test that needs only the report.
pub fn Samples.report(self, settings: Settings = Settings {}) -> Report {
  var cleaned = copy self
  cleaned.clean(settings)
}

pub fn spikes_in(report: Report) -> List<Size> {
  quality.select(report.flags, f => [f.pressure, f.temperature, f.conductivity].has(:spike))
}

// Returns the samples of dives and climbs whose readings are all usable.
pub fn profiled(report: Report) -> List<Size> {
  usable = quality.select(report.flags, f => f.has_salinity())
  usable.filter(i => report.phases[i] is :dive | :climb)
}

// With these, a record of one or two dives is corrected by its own estimate.
pub const any_pair = Settings { min_pairs: 1, max_lag_error: F64.infinity() }

pub fn Samples.has_readings_of(self, other: Samples) -> Bool {
  same_bits(@temperature, other.temperature) and same_bits(@conductivity, other.conductivity)
}

pub fn same_bits(a: [F64], b: [F64]) -> Bool { a.map(x => x.bits()) == b.map(x => x.bits()) }

pub type Column = time | pressure | temperature | conductivity

pub fn Samples.column(edit self, column: Column) -> edit List<F64> {
  match column {
    :time => @time
    :pressure => @pressure
    :temperature => @temperature
    :conductivity => @conductivity
  }
}

pub fn Samples.all(self) -> List<Size> { List.filled_by(@time.size, i => i) }

// Returns the samples that have these indexes, in that order.
pub fn Samples.only(self, kept: [Size]) -> Samples {
  Samples {
    time: kept.map(i => @time[i]),
    pressure: kept.map(i => @pressure[i]),
    temperature: kept.map(i => @temperature[i]),
    conductivity: kept.map(i => @conductivity[i]),
  }
}

// Leaves out the samples from one time to another, including both.
pub fn Samples.without(self, from: Size, to: Size) -> Samples {
  @only(@all().filter(i => not (F64(from) <= @time[i] <= F64(to))))
}

// Leaves the climbs only their readings from `top` to `bottom` dbar. To save power, pilots often
// switch the sensors off soon after the turn, and on for the next dive.
pub fn Samples.keep_of_climbs(edit self, top: F64, bottom: F64 = F64.infinity()) {
  for i in 1..@time.size {
    if @pressure[i] < @pressure[i - 1] and not (top <= @pressure[i] <= bottom) {
      (@temperature[i], @conductivity[i]) = (F64.nan(), F64.nan())
    }
  }
}

pub fn counts_of(bins: [Bin]) -> List<[Int; 3]> {
  bins.map(bin => [bin.temperature.count, bin.conductivity.count, bin.salinity.count])
}
