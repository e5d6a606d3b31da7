// Measures how fast the thermometer's reading changes.

import ./gaps { Gaps }
import ./quality { Flags }
import ./rates { is_unbroken_slope, rates }
import ./record { Record }

// Each list has an item for each sample that has a usable temperature.
pub data Warming {
  // In °C per second.
  rates: List<F64>,
}

// Over a shorter time than this many seconds, a change in temperature is mostly noise.
const shortest_window = 0.5

pub fn warming(record: Record, flags: [Flags], gaps: Gaps) -> Warming {
  // No rate is measured across a gap.
  claim {
    usable = quality.with_temperature(flags)
    result.rates.size == usable.size and every k, rate in result.rates {
      is_unbroken_slope(rate, k, record.time, record.temperature, usable, gaps)
    }
  }

  samples = quality.with_temperature(flags)
  Warming { rates: rates(record.time, record.temperature, samples, shortest_window, gaps) }
}
