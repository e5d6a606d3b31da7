// Averages a dive or a climb by depth.

import ./phases { Leg, Phase }
import ./quality { Flags }
import ./record { Record }
import ./seawater

// The mean of the readings in a bin. If `count` is zero the bin is empty, and `value` is NaN.
pub data Mean { count: Size, value: F64 }

// One layer of water. Conductivity and salinity come from the same samples.
pub data Bin { temperature: Mean, conductivity: Mean, salinity: Mean }

// Layers of water that are each `bin_size` meters thick, from the surface down.
pub data Grid { bin_size: F64, gravity: F64 }

// Returns a leg's bins, from the surface down to its deepest sample. Stalls are left out, since a
// hover would outweigh the rest of its bin, and the sensor then sits in the glider's wake.
pub fn fill(record: Record, flags: [Flags], phases: [Phase], leg: Leg, grid: Grid) -> List<Bin> {
  require leg.first <= leg.last < record.size(),
    flags.size == record.size(),
    phases.size == record.size()

  spec part = Part { record, flags, phases, leg, grid }

  // A bin counts exactly the leg's usable readings that fell in it.
  claim every b, bin in result {
    bin.temperature.count == part.temperatures_in(b, leg.last + 1)
  }

  claim every b, bin in result { bin.salinity.count == part.salinities_in(b, leg.last + 1) }
  claim every bin in result { bin.conductivity.count == bin.salinity.count }

  // None lies below the last bin.
  claim every b: Size {
    b < result.size or part.temperatures_in(b, leg.last + 1) == 0
  }

  // An empty bin never holds a number.
  claim every bin in result {
    bin.temperature.is_nan_if_empty()
      and bin.conductivity.is_nan_if_empty()
      and bin.salinity.is_nan_if_empty()
  }

  var totals = List<Totals>()
  for i in leg.first..leg.last + 1 {
    invariant every b: Size {
      (totals.get(b)?.temperature_count else 0) == part.temperatures_in(b, i)
    }

    invariant every b: Size {
      (totals.get(b)?.salinity_count else 0) == part.salinities_in(b, i)
    }

    if phases[i] != leg.direction.phase or not flags[i].is_located() { continue }

    at = grid.bin_at(record.pressure[i])
    totals.grow_to(at + 1, Totals {})
    edit total = totals[at]
    if flags[i].has_temperature() {
      total.temperature_count += 1
      total.temperature += record.temperature[i]
    }

    if flags[i].has_salinity() {
      total.salinity_count += 1
      total.conductivity += record.conductivity[i]
      total.salinity += record.salinity(i)
    }
  }

  totals.map(total => Bin {
    temperature: mean(total.temperature, total.temperature_count),
    conductivity: mean(total.conductivity, total.salinity_count),
    salinity: mean(total.salinity, total.salinity_count),
  })
}

fn Grid.bin_at(self, pressure: F64) -> Size {
  (seawater.depth(pressure, @gravity) / @bin_size).floor().to_int(0, 1 << 32)
    else panic("a profile's pressures are in range, and below the surface")
}

data Totals {
  temperature_count: Size = 0,
  salinity_count: Size = 0,
  temperature: F64 = 0.0,
  conductivity: F64 = 0.0,
  salinity: F64 = 0.0,
}

fn mean(total: F64, count: Size) -> Mean {
  Mean { count, value: if count == 0 { F64.nan() } else { total / F64(count) } }
}

spec fn Mean.is_nan_if_empty(self) -> Bool { @count > 0 or @value.is_nan() }

// The arguments of `fill`, for its claims.
spec data Part { record: Record, flags: [Flags], phases: [Phase], leg: Leg, grid: Grid }

// Counts the leg's usable temperatures in a bin, among the samples before `end`.
spec fn Part.temperatures_in(self, bin: Int, end: Int) -> Int {
  range_list(@leg.first, end).count(i => @falls_in(bin, i) and @flags[i].has_temperature())
}

spec fn Part.salinities_in(self, bin: Int, end: Int) -> Int {
  range_list(@leg.first, end).count(i => @falls_in(bin, i) and @flags[i].has_salinity())
}

spec fn Part.falls_in(self, bin: Int, sample: Int) -> Bool {
  0 <= sample < min(@record.size(), min(@flags.size, @phases.size))
    and @flags[sample].is_located()
    and @phases[sample] == @leg.direction.phase
    and @grid.bin_at(@record.pressure[sample]) == bin
}
