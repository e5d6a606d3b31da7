// Pairs each dive with its neighboring climbs, and measures how much they disagree.

import ./gaps { Gaps }
import ./motion { Phase }
import ./phases { Flight, Leg }
import ./quality { Flags }
import ./record { Record }
import ./settings { Settings }

// How much paired profiles differ at the same pressures. Each number is a root mean square, and is
// NaN if there was nothing to compare.
pub data Disagreement {
  // In °C.
  temperature: F64,
  salinity: F64,
  // Both together, by their effect on density, in kg/m³. This is what a correction has to reduce.
  overall: F64,
}

// Roughly how many kg/m³ one °C and one unit of salinity are worth.
pub const density_per_degree = 0.2
pub const density_per_salinity = 0.8

// A sample of one profile, and the two samples of the other whose pressures are on either side of
// it. `weight` is how far it lies from `above` to `below`.
pub data Match { sample: Size, above: Size, below: Size, weight: F64 }

// Returns the sample's value less the other profile's, at the sample's pressure.
pub fn Match.difference(self, value: fn(Size) -> F64) -> F64 {
  @difference_of(value(@sample), value(@above), value(@below))
}

// The same, given the values at its three samples.
pub fn Match.difference_of(self, own: F64, above: F64, below: F64) -> F64 {
  own - (above + @weight * (below - above))
}

// The leg `earlier` and the one after it. Where they're compared depends only on time, pressure,
// flags and gaps, so every correction is judged at the same places. Each list is from the top down.
pub data Pair { earlier: Size, temperatures: List<Match>, salinities: List<Match> }

// Whether the pair is compared over enough water to count toward min_pairs.
pub fn Pair.counts(self, pressure: [F64], min_span: F64) -> Bool {
  claim if result { @covers(min_span, pressure) }

  [top, .., bottom] = @temperatures else return false
  pressure[bottom.sample] - pressure[top.sample] >= min_span
}

// Returns the neighboring legs that go opposite ways, and have some water in common.
pub fn find(
  record: Record,
  flags: [Flags],
  gaps: Gaps,
  flight: Flight,
  settings: Settings,
) -> List<Pair> {
  proved require flags.size == record.size(), flight.phases.size == record.size()
  claim every pair in result { pair.is_fair(record, flags, gaps, flight, settings) }

  var pairs = List<Pair>()
  for earlier in 0..flight.legs.size - 1 {
    (a, b) = (flight.legs[earlier], flight.legs[earlier + 1])
    pause = record.time[b.first] - record.time[a.last]
    if a.direction == b.direction or pause > settings.max_pause { continue }

    pair = Pair {
      earlier,
      temperatures: match_up(
        record,
        downward(record, flight, a, i => flags[i].has_temperature()),
        downward(record, flight, b, i => flags[i].has_temperature()),
        gaps,
      ),
      salinities: match_up(
        record,
        downward(record, flight, a, i => flags[i].has_salinity()),
        downward(record, flight, b, i => flags[i].has_salinity()),
        gaps,
      ),
    }

    if not pair.temperatures.is_empty() { pairs.push(pair) }
  }

  pairs
}

// Returns the leg's usable samples from the top down, with one for each pressure.
//
// The choice mustn't favor samples whose pressure errs ahead of the glider, as taking the first to
// reach each depth would, since that looks just like a lag. So where several have one pressure, the
// middle one stands for them.
fn downward(record: Record, flight: Flight, leg: Leg, is_usable: fn(Size) -> Bool) -> List<Size> {
  claim every i in result { is_part_of(i, leg, flight) and is_usable(i) }

  var samples = List<Size>()
  for i in leg.first..=leg.last {
    if flight.phases[i] == leg.direction.phase and is_usable(i) { samples.push(i) }
  }

  if leg.direction is :up { samples.reverse() }
  samples.sort_by(i => record.pressure[i])
  samples.chunks_by(i => record.pressure[i]).map(level => level[level.size / 2])
}

// Matches two profiles, each listed from the top down. The one with more samples is interpolated,
// as that errs least.
fn match_up(record: Record, a: [Size], b: [Size], gaps: Gaps) -> List<Match> {
  claim every each in result {
    each.has_no_gap(record.time, gaps)
      and ((a.has(each.sample) and b.has(each.above) and b.has(each.below))
        or (b.has(each.sample) and a.has(each.above) and a.has(each.below)))
  }

  (sparse, dense) = if a.size <= b.size { (a, b) } else { (b, a) }
  var matches = List<Match>(), k = 1
  for sample in sparse {
    pressure = record.pressure[sample]
    while k < dense.size and record.pressure[dense[k]] < pressure { k += 1 }
    if k >= dense.size { break }

    (above, below) = (dense[k - 1], dense[k])
    weight = (pressure - record.pressure[above]) / (record.pressure[below] - record.pressure[above])
    if weight >= 0.0 and gaps.are_joined(record.time, above, below) {
      matches.push(Match { sample, above, below, weight })
    }
  }

  matches
}

pub fn disagreement(record: Record, pairs: [Pair]) -> Disagreement {
  var temperature = 0.0, salinity = 0.0
  for pair in pairs {
    temperature += sum_of_squares(pair.temperatures, i => record.temperature[i])
    salinity += sum_of_squares(pair.salinities, i => record.salinity(i))
  }

  temperature_count = F64(pairs.sum(pair => pair.temperatures.size))
  salinity_count = F64(pairs.sum(pair => pair.salinities.size))

  // Both sums share one divisor, so a few salinities can't outweigh many temperatures.
  density = density_per_degree.powi(2) * temperature + density_per_salinity.powi(2) * salinity
  Disagreement {
    temperature: (temperature / temperature_count).sqrt(),
    salinity: (salinity / salinity_count).sqrt(),
    overall: (density / temperature_count).sqrt(),
  }
}

// An outlier disagrees this many times as much as the median pair.
const outlier_ratio = 5.0

// Removes the pairs that disagree far more than the rest, as when something is caught in the cell.
// One of those would outweigh hundreds of others in a sum of squares. Returns their `earlier` legs.
//
// Where most pairs are in mixed water, those that show the lag stand out too. `floor` keeps them.
pub fn remove_outliers(edit pairs: List<Pair>, record: Record, floor: F64) -> List<Size> {
  claim pairs.size + result.size == old pairs.size
  claim every pair in pairs {
    any given in old pairs { identical(pair, given) }
  }

  if pairs.is_empty() { return [] }

  overalls = List.filled_by(pairs.size, k => disagreement(record, pairs[k..k + 1]).overall)
  limit = max(floor, outlier_ratio * overalls.sorted_by(x => x)[overalls.size / 2])
  var outliers = List<Size>()
  for k, pair in take replace(edit pairs, []) {
    if overalls[k] > limit { outliers.push(pair.earlier) } else { pairs.push(pair) }
  }

  outliers
}

fn sum_of_squares(matches: [Match], value: fn(Size) -> F64) -> F64 {
  var sum = 0.0
  for each in matches { sum += each.difference(value).powi(2) }
  sum
}

// Whether a pair compares a dive with the climb next to it, by usable readings of theirs alone, and
// never interpolates across a gap.
pub spec fn Pair.is_fair(
  self,
  record: Record,
  flags: [Flags],
  gaps: Gaps,
  flight: Flight,
  settings: Settings,
) -> Bool {
  a = flight.legs.get(@earlier) else return false
  b = flight.legs.get(@earlier + 1) else return false
  a.direction != b.direction
    and max(a.last, b.first) < record.size()
    and not (record.time[b.first] - record.time[a.last] > settings.max_pause)
    and not @temperatures.is_empty()
    and (every each in @temperatures { each.joins(a, b, flight) and each.has_temperatures(flags) })
    and (every each in @salinities { each.joins(a, b, flight) and each.has_salinities(flags) })
    and (every each in @temperatures { each.has_no_gap(record.time, gaps) })
    and every each in @salinities { each.has_no_gap(record.time, gaps) }
}

// Whether two of the pressures at which a pair's temperatures are compared are `span` apart.
pub spec fn Pair.covers(self, span: F64, pressure: [F64]) -> Bool {
  any a in @temperatures {
    any b in @temperatures {
      max(a.sample, b.sample) < pressure.size and pressure[b.sample] - pressure[a.sample] >= span
    }
  }
}

spec fn Match.has_temperatures(self, flags: [Flags]) -> Bool {
  max(@sample, max(@above, @below)) < flags.size
    and flags[@sample].has_temperature()
    and flags[@above].has_temperature()
    and flags[@below].has_temperature()
}

spec fn Match.has_salinities(self, flags: [Flags]) -> Bool {
  max(@sample, max(@above, @below)) < flags.size
    and flags[@sample].has_salinity()
    and flags[@above].has_salinity()
    and flags[@below].has_salinity()
}

// Whether the sample is from one of two legs, and those that it's compared with are from the other.
spec fn Match.joins(self, a: Leg, b: Leg, flight: Flight) -> Bool {
  (is_part_of(@sample, a, flight)
      and is_part_of(@above, b, flight)
      and is_part_of(@below, b, flight))
    or (is_part_of(@sample, b, flight)
      and is_part_of(@above, a, flight)
      and is_part_of(@below, a, flight))
}

spec fn Match.has_no_gap(self, time: [F64], gaps: Gaps) -> Bool {
  gaps.has_none_between(time, @above, @below)
}

spec fn is_part_of(sample: Int, leg: Leg, flight: Flight) -> Bool {
  leg.first <= sample <= leg.last
    and flight.phases.get(sample) == if leg.direction is :down { Phase.dive } else { Phase.climb }
}
