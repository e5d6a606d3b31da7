import ./missions { Mission, true_temperature }
import ./samples { Samples }
import ./settings { Settings }

test "the true correction brings back the true water" {
  mission = Mission { lag: 1.5, heat_fraction: 0.1, heat_time: 15.0, jitter: each(0.0, 0.3) }
  samples = mission.fly()
  before = mission.errors(samples)
  expect before.temperature.worst > 0.25 and before.salinity.worst > 0.05

  Readings { temperature, conductivity, .. } =
    correct(samples.survey(), Correction { lag: 1.5, heat_fraction: 0.1, heat_time: 15.0 })
  after = mission.errors(Samples { ..samples, temperature, conductivity })
  expect after.temperature.worst < 0.003 and after.salinity.worst < 0.003
}

test "each correction touches only its own readings" {
  samples = Mission { dives: 1 }.fly()
  lagged = correct(samples.survey(), Correction { lag: 1.0 })
  expect lagged.conductivity == samples.conductivity and lagged.temperature != samples.temperature
  expect lagged.flags.all(f => f.is_temperature_corrected and not f.is_conductivity_corrected)

  heated = correct(samples.survey(), Correction { heat_fraction: 0.1, heat_time: 10.0 })
  expect heated.temperature == samples.temperature and heated.conductivity != samples.conductivity
  expect heated.flags.all(f => f.is_conductivity_corrected and not f.is_temperature_corrected)
}

test "a bad reading is left alone, and doesn't spread to its neighbors" {
  var samples = Mission { dives: 1, lag: 1.0 }.fly()
  samples.temperature[220] = each(F64.nan(), -999.0, 30.0)
  samples.conductivity[230] = -999.0
  readings = correct(samples.survey(), Correction { lag: 1.0, heat_fraction: 0.1, heat_time: 10.0 })
  expect readings.temperature[220].bits() == samples.temperature[220].bits()
  expect readings.conductivity[220] == samples.conductivity[220]
    and readings.conductivity[230] == -999.0
  for i in [219, 221, 230] {
    expect readings.temperature[i].is_near(true_temperature(samples.pressure[i]), 0.005)
  }
}

test "a reading isn't corrected into the impossible" {
  samples = Samples {
    time: [0.0, 1.0, 2.0],
    pressure: [5.0, 5.1, 5.2],
    temperature: [3.0, 0.0, -2.0],
    conductivity: [3.0, 3.0, 3.0],
  }

  readings = correct(samples.survey(Settings { max_warming: 5.0 }), Correction { lag: 1.0 })
  expect readings.temperature == [0.0, -2.5, -2.0]
  expect readings.flags.map(f => f.is_temperature_corrected) == [true, true, false]
}

fn intervals_of(time: [F64]) -> List<F64> {
  samples = List.filled_by(time.size, k => Size(k))
  gaps.intervals(time, samples, Gaps.new(time.size, 60.0).runs(time, samples))
}

test "the wall catches up smoothly however sparse the samples, and forgets at a gap" {
  (time, water) = ([0.0, 50.0, 100.0, 161.0], [0.0, 10.0, 10.0, 20.0])
  excess = excess_over_wall(intervals_of(time), water, 10.0)
  expect excess[0] == 0.0 and excess[3] == 0.0
  expect excess[1].is_near(2.0 * (1.0 - (-5.0).exp()), 1e-12)
  expect excess[2].is_near(excess[1] * (-5.0).exp(), 1e-12)
}

test "the wall follows a steady warming exactly, wherever a steady clock skips a beat" {
  skipped = each(1, 255, 256, 257, 512, 513, 900, 1099)
  time = List.filled_by(1100, k => F64(k + Int(k >= skipped)))
  for k, excess in excess_over_wall(intervals_of(time), time, 500.0) {
    expect excess.is_near(500.0 * (1.0 - (-time[k] / 500.0).exp()), 1e-9)
  }
}

// Returns the flags and the corrected readings of the samples `first..end`, taken by themselves.
fn corrected_alone(samples: Samples, first: Size, end: Size, max_gap: F64) -> Readings {
  alone = samples.only(samples.all()[first..end])
  correction = Correction { lag: 1.0, heat_fraction: 0.2, heat_time: 100.0 }
  correct(alone.survey(Settings { max_gap }), correction)
}

test "each side of a gap is flagged and corrected as if the other weren't there" (at: u8, gap: u8) {
  var samples = Mission { dives: 1, interval: 3.0, noise: 0.01 }.fly()
  (cut, size, max_gap) = (Int(at), samples.time.size, 4.0 + F64(gap))
  for edit time in samples.time[cut..] { time += max_gap - 2.5 }

  // With a neighbor on both sides, these would be spikes.
  samples.temperature[cut] += 3.0
  samples.conductivity[max(cut - 1, 0)] += 0.5

  whole = corrected_alone(samples, 0, size, max_gap)
  earlier = corrected_alone(samples, 0, cut, max_gap)
  later = corrected_alone(samples, cut, size, max_gap)
  expect whole.flags == earlier.flags + later.flags
  expect whole.temperature == earlier.temperature + later.temperature
  expect whole.conductivity == earlier.conductivity + later.conductivity
}

test "each side of a lone jump is flagged and corrected as if the other weren't there" (
  at: u8,
  is_in_pressure: Bool,
  is_rise: Bool,
) {
  // With samples further apart, a step against the thermocline would have a spike at its edge.
  var samples = Mission { dives: 1, interval: 2.0, noise: 0.01 }.fly()
  (cut, size) = (Int(at) + 3, samples.time.size)
  (start, end) = if is_rise { (cut, size) } else { (0, cut) }
  for i in start..end {
    if is_in_pressure { samples.pressure[i] += 8.0 } else { samples.temperature[i] += 5.0 }
  }

  whole = corrected_alone(samples, 0, size, 60.0)
  (earlier, later) =
    (corrected_alone(samples, 0, cut, 60.0), corrected_alone(samples, cut, size, 60.0))
  expect whole.flags == earlier.flags + later.flags
  expect whole.temperature == earlier.temperature + later.temperature
  expect whole.conductivity == earlier.conductivity + later.conductivity
}

test "a conductivity is unsettled if it's corrected less than three heat times after a gap" {
  var samples = Mission { dives: 1 }.fly()
  for edit time in samples.time { time = time.round() }
  samples.temperature[0] = F64.nan()
  samples.conductivity[2] = F64.nan()
  for edit temperature in samples.temperature[400..] { temperature += 5.0 }
  for edit conductivity in samples.conductivity[500..] { conductivity += 0.5 }

  flags = correct(samples.survey(), Correction { heat_fraction: 0.1, heat_time: 1.0 }).flags
  expect quality.select(flags, f => f.is_unsettled) == [1, 3, 400, 401, 402]
}
