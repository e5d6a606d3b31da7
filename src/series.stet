// One sensor's readings, as the tests for spikes, turns and jumps see them.

import ./gaps { Gaps }
import ./record { Record }

// `values` is one of the record's arrays, and only `samples` are looked at. Their times increase.
pub data Series { record: Record, values: [F64], samples: List<Size>, gaps: read Gaps }

pub fn Series.without(self, unwanted: [Size]) -> Series {
  set = Set.of(unwanted)
  Series { ..self, samples: @samples.filter(i => not set.has(i)) }
}

// Splits the samples at each gap.
pub fn Series.runs(self) -> List<[Size]> {
  @gaps.runs(@record.time, @samples).map(run => run.of(@samples))
}

pub fn Series.are_joined(self, a: Size, b: Size) -> Bool { @gaps.are_joined(@record.time, a, b) }

pub fn Series.seconds_between(self, a: Size, b: Size) -> F64 {
  (@record.time[b] - @record.time[a]).abs()
}

// How far a reading may be from a neighbor.
pub data Tolerance { margin: F64, per_second: F64 = 0.0 }

pub fn Tolerance.over(self, seconds: F64) -> F64 { @margin + @per_second * seconds }
