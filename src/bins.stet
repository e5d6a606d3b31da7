// Averages a dive or a climb by depth.

part proofs/bins

import ./motion { Phase }
import ./phases { Leg }
import ./quality { Flags }
import ./record { Record }
import ./seawater

// The mean of the readings in a bin, and in those within `smoothing` bins of it. `count` is of the
// bin's own readings. If that's zero the bin is empty, and `value` is NaN.
pub data Mean { count: Size, value: F64 }

// One layer of water. Conductivity and salinity come from the same samples.
pub data Bin { temperature: Mean, conductivity: Mean, salinity: Mean }

// Layers of water that are each `bin_size` meters thick, from the surface down.
pub data Grid { bin_size: F64, gravity: F64 }

// Returns a leg's bins, from the surface down to its deepest sample. Stalls are left out, since a
// hover would outweigh the rest of its bin, and the sensor then sits in the glider's wake.
pub fn fill(
  record: Record,
  flags: [Flags],
  phases: [Phase],
  leg: Leg,
  grid: Grid,
  smoothing: Int,
) -> List<Bin> {
  require leg.first <= leg.last < record.size(),
    flags.size == record.size(),
    phases.size == record.size(),
    smoothing >= 0

  spec part = Part { record, flags, phases, leg, grid, smoothing }

  claim part.is_binned_as(result)

  var totals = List<Totals>()
  for i in leg.first..leg.last + 1 {
    invariant every b: Size { part.adds_up_to(totals.get(b) else Totals {}, b, i) }
    invariant totals.is_empty() or any j in leg.first..i { part.falls_in(totals.size - 1, j) }
    invariant every j in leg.first..i {
      every b: Size {
        if part.falls_in(b, j) { b < totals.size }
      }
    }

    if phases[i] != leg.direction.phase or not flags[i].is_located() { continue }

    at = grid.bin_at(record.pressure[i])
    totals.grow_to(at + 1, Totals {})
    edit total = totals[at]
    if flags[i].has_temperature() {
      total.temperature_count += 1
      total.temperature += record.temperature[i]
    }

    if flags[i].has_salinity() {
      total.salinity_count += 1
      total.conductivity += record.conductivity[i]
      total.salinity += record.salinity(i)
    }
  }

  List.filled_by(totals.size, at => smoothed(totals, at, smoothing))
}

// Returns a bin with its own counts, and the means of its window.
fn smoothed(totals: [Totals], at: Size, smoothing: Int) -> Bin {
  require smoothing >= 0

  claim every part: Part {
    if part.smoothing == smoothing and part.has_totals(totals) {
      part.has_means(result, at, totals.size)
    }
  }

  own = totals[at]

  // In a fine grid most bins are empty, and their windows aren't worth adding up.
  window = if own.temperature_count == 0 and own.salinity_count == 0 {
    own
  } else {
    pooled(totals, max(at - smoothing, 0), min(at + smoothing, totals.size - 1))
  }

  Bin {
    temperature: mean(own.temperature_count, window.temperature, window.temperature_count),
    conductivity: mean(own.salinity_count, window.conductivity, window.salinity_count),
    salinity: mean(own.salinity_count, window.salinity, window.salinity_count),
  }
}

// Adds up the bins from `first` to `last`, including both.
fn pooled(totals: [Totals], first: Int, last: Int) -> Totals {
  require first <= last

  claim every part: Part {
    if part.has_totals(totals) { part.pools_to(result, first, last) }
  }

  var window = totals[first]
  for at in first + 1..last + 1 {
    total = totals[at]
    window.temperature_count += total.temperature_count
    window.salinity_count += total.salinity_count
    window.temperature += total.temperature
    window.conductivity += total.conductivity
    window.salinity += total.salinity
  }

  window
}

fn Grid.bin_at(self, pressure: F64) -> Size {
  (seawater.depth(pressure, @gravity) / @bin_size).floor().to_int(0, 1 << 32)
    else panic("a profile's pressures are in range, and below the surface")
}

data Totals {
  temperature_count: Size = 0,
  salinity_count: Size = 0,
  temperature: F64 = 0.0,
  conductivity: F64 = 0.0,
  salinity: F64 = 0.0,
}

fn mean(count: Size, window_total: F64, window_count: Size) -> Mean {
  Mean { count, value: if count == 0 { F64.nan() } else { window_total / F64(window_count) } }
}

// The part of a record that one profile's bins are filled from.
pub spec data Part {
  record: Record,
  flags: [Flags],
  phases: [Phase],
  leg: Leg,
  grid: Grid,
  smoothing: Int,
}

// Whether each bin has the count of exactly the usable readings that fell in it, and if there are
// any, the mean of those in its window. The last bin is that of the deepest sample.
pub spec fn Part.is_binned_as(self, bins: [Bin]) -> Bool {
  (every b, bin in bins { @has_means(bin, b, bins.size) })
    and (every i in @leg.first..@leg.last + 1 {
      every b: Size {
        if @falls_in(b, i) { b < bins.size }
      }
    })
    and (bins.is_empty() or any i in @leg.first..@leg.last + 1 { @falls_in(bins.size - 1, i) })
}

type Quantity = temperature | conductivity | salinity

spec fn Part.has_means(self, means: Bin, bin: Int, bin_count: Int) -> Bool {
  @has_mean(means.temperature, :temperature, bin, bin_count)
    and @has_mean(means.conductivity, :conductivity, bin, bin_count)
    and @has_mean(means.salinity, :salinity, bin, bin_count)
}

spec fn Part.has_mean(self, mean: Mean, quantity: Quantity, bin: Int, bin_count: Int) -> Bool {
  (first, last) = (max(bin - @smoothing, 0), min(bin + @smoothing, bin_count - 1))
  mean.count == @count(quantity, bin, @leg.last + 1)
    and if mean.count == 0 {
      mean.value.is_nan()
    } else {
      Size.of(@window_count(quantity, first, last)) is some(count)
        and identical(mean.value, @window_sum(quantity, first, last) / F64(count))
    }
}

// Counts the usable readings in the bins from `first` to `last`, including both.
spec fn Part.window_count(self, quantity: Quantity, first: Int, last: Int) -> Int {
  decreases last - first

  count = @count(quantity, last, @leg.last + 1)
  if last <= first { count } else { @window_count(quantity, first, last - 1) + count }
}

// Adds up those readings, a bin at a time.
spec fn Part.window_sum(self, quantity: Quantity, first: Int, last: Int) -> F64 {
  decreases last - first

  sum = @sum(quantity, last, @leg.last + 1)
  if last <= first { sum } else { @window_sum(quantity, first, last - 1) + sum }
}

spec fn Part.adds_up_to(self, totals: Totals, bin: Int, end: Int) -> Bool {
  totals.temperature_count == @count(:temperature, bin, end)
    and totals.salinity_count == @count(:conductivity, bin, end)
    and totals.salinity_count == @count(:salinity, bin, end)
    and identical(totals.temperature, @sum(:temperature, bin, end))
    and identical(totals.conductivity, @sum(:conductivity, bin, end))
    and identical(totals.salinity, @sum(:salinity, bin, end))
}

// Counts the usable readings in a bin, among the samples before `end`.
spec fn Part.count(self, quantity: Quantity, bin: Int, end: Int) -> Int {
  range_list(@leg.first, end).count(i => @falls_in(bin, i) and @is_usable(quantity, i))
}

// Adds up those readings, in order.
spec fn Part.sum(self, quantity: Quantity, bin: Int, end: Int) -> F64 {
  decreases end

  if end <= @leg.first { return 0.0 }
  (i, earlier) = (end - 1, @sum(quantity, bin, end - 1))
  if not (@falls_in(bin, i) and @is_usable(quantity, i)) { return earlier }
  earlier + match quantity {
    :temperature => @record.temperature[i]
    :conductivity => @record.conductivity[i]
    :salinity =>
      seawater.salinity(@record.conductivity[i], @record.temperature[i], @record.pressure[i])
  }
}

spec fn Part.is_usable(self, quantity: Quantity, sample: Int) -> Bool {
  @flags.get(sample) is some(flag)
    and flag.temperature is :good
    and (quantity is :temperature or flag.conductivity is :good)
}

spec fn Part.falls_in(self, bin: Int, sample: Int) -> Bool {
  0 <= sample < min(@record.size(), min(@flags.size, @phases.size))
    and @flags[sample].time is :good
    and @flags[sample].pressure is :good
    and @phases[sample] == if @leg.direction is :down { Phase.dive } else { Phase.climb }
    and (seawater.depth(@record.pressure[sample], @grid.gravity) / @grid.bin_size).floor().to_int()
      is some(at)
    and at == bin
}
