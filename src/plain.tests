// A slow, plain version of the rules in NOTES.md, and tests that `clean` agrees with it. It calls
// none of the library's steps, so that one slip can't change both.

import /glider { Report }

import ./missions { Samples }
import ./phases { Direction, Leg, Phase }
import ./quality { Quality }
import ./settings { Settings }
import ./voyages { Voyage }

// A voyage, and what `clean` made of it.
data Outcome { given: Samples, settings: Settings, report: Report, cleaned: Samples }

fn Outcome.new(seed: Int) -> Outcome {
  Voyage { samples, settings } = Voyage.new(seed)
  var cleaned = copy samples
  report = glider.clean(
    cleaned.time,
    cleaned.pressure,
    edit cleaned.temperature,
    edit cleaned.conductivity,
    settings,
  )
  Outcome { given: samples, settings, report, cleaned }
}

fn Outcome.all(self) -> List<Size> { List.filled_by(@given.time.size, i => i) }

fn Outcome.seconds_between(self, a: Size, b: Size) -> F64 {
  (@given.time[b] - @given.time[a]).abs()
}

// Returns those of `samples` that stand clear of most of their neighbors. Neighbors count in twos,
// one on each side, and only within max_gap.
fn Outcome.spikes(
  self,
  samples: [Size],
  values: [F64],
  margin: F64,
  per_second: F64,
) -> List<Size> {
  var found = List<Size>()
  for k, i in samples {
    var neighbors = List<Size>()
    for distance in [1, 2] {
      if samples.get(k - distance) is some(a)
          and samples.get(k + distance) is some(b)
          and [a, b].all(j => @seconds_between(i, j) <= @settings.max_gap) {
        neighbors += [a, b]
      }
    }

    is_spike = [1.0, -1.0].any(sign => {
      clear = neighbors.count(
        j => sign * (values[i] - values[j]) > margin + per_second * @seconds_between(i, j)
      )
      2 * clear > neighbors.size
    })

    if is_spike { found.push(i) }
  }

  found
}

test "the spikes are those that a plain search finds" (seed: u32) {
  outcome = Outcome.new(seed)
  (given, settings, flags) = (outcome.given, outcome.settings, outcome.report.flags)
  placed = outcome.all().filter(i => given.time[i].is_finite() and -5.0 <= given.pressure[i])
  pressure_spikes = outcome.spikes(placed, given.pressure, 1.0, 0.5)
  expect outcome.all().filter(i => flags[i].pressure is :spike) == pressure_spikes

  located = placed.filter(i => not pressure_spikes.has(i))
  temperatures = located.filter(i => -3.0 <= given.temperature[i])
  expect outcome.all().filter(i => flags[i].temperature is :spike)
    == outcome.spikes(temperatures, given.temperature, settings.temperature_spike, 0.0)

  conductivities = located.filter(i => 0.0 < given.conductivity[i])
  expect outcome.all().filter(i => flags[i].conductivity is :spike)
    == outcome.spikes(conductivities, given.conductivity, settings.conductivity_spike, 0.0)
}

// The later tests take the report's flags as they are.
fn Outcome.located(self) -> List<Size> {
  @all().filter(i => @report.flags[i].time is :good and @report.flags[i].pressure is :good)
}

// Returns the slope of `values` at samples[k], from half a window before to half a window after.
fn Outcome.rate(self, samples: [Size], values: [F64], k: Size, window: F64) -> F64 {
  first = samples[@walk(samples, k, -1, window / 2.0)]
  last = samples[@walk(samples, k, 1, window / 2.0)]
  seconds = @seconds_between(first, last)
  if seconds < window / 2.0 { 0.0 } else { (values[last] - values[first]) / seconds }
}

// Steps away from samples[k] until that many seconds have passed, or there's a gap.
fn Outcome.walk(self, samples: [Size], k: Size, step: Int, seconds: F64) -> Int {
  var at: Int = k
  while @seconds_between(samples[k], samples[at]) < seconds {
    next = samples.get(at + step) else break
    if @seconds_between(samples[at], next) > @settings.max_gap { break }
    at += step
  }

  at
}

// Returns the runs of located samples that have neither the surface nor a pause in them.
fn Outcome.stretches(self) -> List<List<Size>> {
  var stretches: List<List<Size>> = [[]]
  for i in @located() {
    is_afloat = @given.pressure[i] < @settings.surface_pressure
    previous = stretches[stretches.size - 1].last() else i
    if is_afloat or @seconds_between(previous, i) > @settings.max_pause { stretches.push([]) }
    if not is_afloat { stretches[stretches.size - 1].push(i) }
  }

  stretches
}

// Cuts a stretch at its turns, and returns each piece with its sign, which is 1 on the way down.
fn Outcome.swings(self, stretch: [Size]) -> List<(F64, List<Size>)> {
  pressures = stretch.map(i => @given.pressure[i])
  var swings = List<(F64, List<Size>)>()

  // The first swing goes whichever way first covers min_span, and begins at the extreme before
  // that.
  (down, up) = (@retreat(pressures, -1.0), @retreat(pressures, 1.0))
  var sign = if down < up { 1.0 } else { -1.0 }
  if min(down, up) == pressures.size { return [] }

  var start = extreme(pressures[..min(down, up)], -sign), end = min(down, up)
  while start < pressures.size {
    turn = end + @retreat(pressures[end..], sign)
    last = end + extreme(pressures[end..turn], sign)
    swings.push((sign, stretch[start..=last]))
    if turn == pressures.size { break }
    (start, end, sign) = (last + 1, turn, -sign)
  }

  swings
}

// Returns the first place that's min_span back from the extreme so far, or else the size.
fn Outcome.retreat(self, pressures: [F64], sign: F64) -> Size {
  for k, pressure in pressures {
    if pressures[..k].any(earlier => sign * (earlier - pressure) >= @settings.min_span) { return k }
  }

  pressures.size
}

// Returns where the pressure is first at its deepest, or for a sign of -1 its shallowest.
fn extreme(pressures: [F64], sign: F64) -> Size {
  pressures.find_min_by(pressure => -sign * pressure) else panic("there's a pressure")
}

fn Outcome.plain_flight(self) -> (List<Phase>, List<Leg>) {
  (located, pressure) = (@located(), @given.pressure)
  var labels = List.filled(pressure.size, Phase.stall), speeds = List.filled(pressure.size, 0.0)
  for k, i in located {
    speeds[i] = @rate(located, pressure, k, @settings.speed_window)
    if pressure[i] < @settings.surface_pressure { labels[i] = :surface }
  }

  var legs = List<Leg>()
  for (sign, swing) in @stretches().flat_map(stretch => @swings(stretch)) {
    moving = swing.filter(i => sign * speeds[i] >= @settings.min_speed)
    if moving is [first, .., last]
        and sign * (pressure[last] - pressure[first]) >= @settings.min_span {
      legs.push(Leg { direction: if sign > 0.0 { :down } else { :up }, first, last })
      for i in moving {
        labels[i] = if sign > 0.0 { :dive } else { :climb }
      }
    }
  }

  for i in @all().filter(i => not located.has(i)) {
    before = located.last_where(j => j < i) else continue
    after = located.first_where(j => j > i) else continue
    if @seconds_between(before, after) <= @settings.max_gap
        or (labels[before] is :surface and labels[after] is :surface) {
      labels[i] = labels[before]
    }
  }

  (labels, legs)
}

test "the labels and the profiles are those that a plain search finds" (seed: u32) {
  outcome = Outcome.new(seed)
  (labels, legs) = outcome.plain_flight()
  expect outcome.report.phases == labels
  expect outcome.report.profiles.map(p => Leg {
    direction: p.direction,
    first: p.first,
    last: p.last,
  }) == legs
}

// If the voyages lost their variety, the tests above would pass on nothing.
test "the voyages have every kind of sample" {
  reports = List.filled_by(100, seed => Outcome.new(seed).report)
  for phase in Phase.all {
    expect reports.count(report => report.phases.has(phase)) >= 30
  }

  expect reports.count(report => report.profiles.size >= 3) >= 30
  expect reports.count(report => report.flags.any(flag => flag.pressure is :spike)) >= 10
  expect reports.count(report => report.flags.any(flag => flag.temperature is :spike)) >= 10
  expect reports.count(report => report.flags.any(flag => flag.conductivity is :spike)) >= 10
}
