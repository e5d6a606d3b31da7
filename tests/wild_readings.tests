// Spikes, bursts and readings in air are flagged, and do no more harm than missing readings.

import random

import /src/missions {
  Mission, at, during, is_right, short_dive, slow_sensors, true_temperature, usual_mission,
  usual_record,
}
import /src/quality { Quality }
import /src/samples { Column, Samples, any_pair, counts_of, spikes_in }
import /src/settings { Settings }
import /src/voyages { Voyage, one_of }

test "a row of zeros from sensors that are starting up doesn't spoil the record" {
  var samples = slow_sensors.fly()
  samples.pressure[..100].fill(F64.nan())
  (samples.pressure[99], samples.temperature[99], samples.conductivity[99]) = (0.0, 0.0, 0.0)
  expect samples.clean().applied.lag.is_near(1.5, 0.03)
  expect samples.temperature[100].is_near(true_temperature(samples.pressure[100]), 0.01)
}

test "one or two wild readings do no more harm than missing ones, wherever they are" (seed: u32) {
  var rng = random.new(seed), wild = Mission { ..slow_sensors, dives: 2, interval: 2.0 }.fly()
  (size, gap) = (wild.time.size, 10 + rng.below(800))
  wild.time[gap..gap + 40].fill(F64.nan())

  // They're at an end of the record or of the gap, or near one, or anywhere.
  near = [0, gap, gap + 40, size, rng.below(size)][rng.below(5)]
  start = (near - 4 + rng.below(8)).clamp(0, size - 1)
  end = min(start + 1 + rng.below(2), size)
  (column, error) =
    [(Column.pressure, 20.0), (:temperature, 5.0), (:conductivity, 0.5)][rng.below(3)]
  sign = one_of(edit rng, [1.0, -1.0])

  var missing = copy wild
  missing.column(column)[start..end].fill(F64.nan())
  for edit reading in wild.column(column)[start..end] { reading += sign * error }

  (found, expected) = (wild.clean(any_pair), missing.clean(any_pair))
  expect found.applied == expected.applied and "{found.profiles}" == "{expected.profiles}"
}

test "no true reading is taken for a spike, wherever the record is cut" {
  var samples = Mission { ..slow_sensors, dives: 2, interval: each(1.0, 5.0, 10.0) }.fly()
  cut = 100.0 + 7.0 * F64(each(0..40))
  for edit time in samples.time {
    if cut < time < cut + 100.0 { time = F64.nan() }
  }

  expect samples.clean().flags.all(f => f.time is :missing or f.has_salinity())
}

test "three temperatures of zero are spikes, and don't spoil their neighbors" {
  var samples = usual_record()
  for i in during(120, 122) { samples.temperature[i] = 0.0 }
  report = samples.clean()
  expect samples.temperature[at(119)].is_near(19.0, 0.01)
  expect samples.temperature[at(123)].is_near(19.0, 0.01)
  expect spikes_in(report) == during(120, 122)
  expect during(120, 122).all(i => report.flags[i].temperature is :spike)
  expect report.outliers == [] and is_right(report.applied)
}

test "ten low conductivities are spikes" {
  var samples = usual_record()
  for i in during(300, 309) { samples.conductivity[i] = 2.0 }
  report = samples.clean()
  expect spikes_in(report) == during(300, 309)
  expect during(300, 309).all(i => report.flags[i].conductivity is :spike)
  expect report.outliers == [] and is_right(report.applied)
}

test "twenty rows of zeros add no profile, and don't spoil the fit" {
  var samples = usual_record()
  for i in during(300, 319) {
    (samples.pressure[i], samples.temperature[i], samples.conductivity[i]) = (0.0, 0.0, 0.0)
  }

  report = samples.clean()
  expect report.profiles.size == 6 and is_right(report.applied)
  expect quality.select(report.flags, f => f.pressure is :spike) == during(300, 319)
}

test "three wild pressures fill no bin" {
  var samples = usual_record()
  for i in during(300, 302) { samples.pressure[i] = 500.0 }
  report = samples.clean()
  expect report.profiles.size == 6 and report.profiles.all(profile => profile.bins.size <= 60)
  expect quality.select(report.flags, f => f.pressure is :spike) == during(300, 302)
  expect is_right(report.applied)
}

test "bursts of wild readings do no more harm than missing ones" (seed: u32) {
  var rng = random.new(seed), wild = Mission { ..slow_sensors, interval: 2.0 }.fly()
  var missing = copy wild, end = rng.below(1200)
  (column, error) =
    [(Column.pressure, 20.0), (:temperature, 8.0), (:conductivity, 1.0)][rng.below(3)]

  // They may follow each other closely, and each has good readings within a minute of each other.
  for _ in 0..1 + rng.below(3) {
    start = end + 3 + rng.below(30)
    end = start + 3 + rng.below(26)
    edit burst = wild.column(column)[start..end]
    sign = if burst.all(reading => reading > error) { one_of(edit rng, [1.0, -1.0]) } else { 1.0 }
    for edit reading in burst { reading += sign * error * (1.0 + 0.05 * rng.float()) }
    missing.column(column)[start..end].fill(F64.nan())
  }

  (found, expected) = (wild.clean(), missing.clean())
  expect found.applied == expected.applied and "{found.profiles}" == "{expected.profiles}"
  expect "{found.flags}" == "{expected.flags}".replace("missing", "spike")
}

test "a burst that ends in two steps doesn't spoil the reading before it" {
  var samples = usual_record()
  for i in during(120, 122) { samples.temperature[i] = 0.0 }
  samples.temperature[at(123)] = 10.0
  _ = samples.clean()
  expect samples.temperature[at(119)].is_near(19.0, 0.01)
  expect samples.temperature[at(124)].is_near(19.0, 0.01)
}

test "a burst does no more harm than missing readings, where the sensor comes back wrong" (
  seed: u32,
) {
  var rng = random.new(seed), wild = usual_record(dives: 4)
  (column, start) = ([Column.pressure, :temperature][rng.below(2)], 3 + rng.below(3000))
  end = start + 3 + rng.below(10)
  error = 10.0 * rng.float()
  for edit reading in wild.column(column)[start..end] { reading += 24.0 }
  for edit reading in wild.column(column)[end..] { reading += error }

  var missing = copy wild
  missing.column(column)[start..end].fill(F64.nan())
  expect "{wild.clean()}" == "{missing.clean()}".replace("missing", "spike")
}

test "what a bad reading holds changes nothing else" (seed: u32) {
  Voyage { samples, settings } = Voyage.new(seed)
  var usual = copy samples, swapped = copy samples
  report = usual.clean(settings)
  for i, flags in report.flags {
    if flags.pressure is :out_of_range { swapped.pressure[i] = 1e6 }
    if flags.temperature is :out_of_range { swapped.temperature[i] = 99.0 }
    if flags.conductivity is :out_of_range { swapped.conductivity[i] = 99.0 }
  }

  expect "{swapped.clean(settings)}" == "{report}"
}

// Has the cell read what it would wherever it's out of the water, and returns those samples.
fn put_in_air(edit samples: Samples) -> List<Size> {
  var in_air = List<Size>()
  for i, pressure in samples.pressure {
    if pressure < 0.2 {
      samples.conductivity[i] = 0.0005
      in_air.push(i)
    }
  }

  in_air
}

test "after a long time in the air, a bubble is flagged and the readings before it aren't" {
  var samples = Mission { ..usual_mission, wait: 300.0 }.fly()
  in_air = put_in_air(edit samples)
  for i in during(1530, 1534) { samples.conductivity[i] -= 1.0 }
  report = samples.clean()
  expect quality.select(report.flags, f => f.conductivity is :out_of_range) == in_air
  expect spikes_in(report) == during(1530, 1534)
  expect report.profiles[2].bins[1..=6].all(bin => bin.salinity.value.is_near(34.2, 0.01))
}

test "air isn't binned where pressure reads high" {
  var samples = usual_mission.fly()
  _ = put_in_air(edit samples)
  for edit pressure in samples.pressure { pressure += 1.2 }
  profiles = samples.clean().profiles
  expect profiles.size == 6
  expect profiles.all(profile => profile.bins[1].salinity.value.is_near(34.2, 0.01))
}

test "a conductivity of 0.002 is a lake's, and less is out of range" {
  (reading, expected, count) = each((0.002, Quality.good, 1), (0.0019, Quality.out_of_range, 0))
  var samples = short_dive()
  samples.conductivity.fill(reading)
  report = samples.clean(Settings { surface_pressure: 0.0 })
  expect report.flags.all(f => f.conductivity == expected)
  expect counts_of(report.profiles[0].bins) == List.filled(7, [1, count, count])
}

test "readings in air do no more harm than missing ones, wherever they are" (seed: u32) {
  var rng = random.new(seed)
  Voyage { samples, settings } = Voyage.new(seed)
  var dry = copy samples, missing = copy samples, is_in_air = false
  for i in 0..samples.time.size {
    if rng.below(20) == 0 { is_in_air = not is_in_air }
    if is_in_air {
      (dry.conductivity[i], missing.conductivity[i]) = (0.002 * rng.float(), F64.nan())
    }
  }

  measured = copy dry.conductivity
  var found = dry.clean(settings)
  for i, edit flags in found.flags {
    if missing.conductivity[i].is_nan() and not measured[i].is_nan() {
      expect flags.conductivity == :out_of_range and dry.conductivity[i] == measured[i]
      (flags.conductivity, dry.conductivity[i]) = (:missing, F64.nan())
    }
  }

  expect "{found}" == "{missing.clean(settings)}" and dry.has_readings_of(missing)
}
