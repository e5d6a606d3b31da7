// Noise neither passes for slow sensors nor shrinks their correction.

import random

import /src/correction { Correction }
import /src/missions { Mission, deep_dives, true_salinity }
import /src/samples { any_pair, profiled, same_bits }
import /src/voyages { one_of }

test "perfect sensors are left alone" {
  measured = Mission { noise: 0.002, seed: each(1..6) }.fly()
  var samples = copy measured
  report = samples.clean()
  expect report.applied == Correction {} and report.after == report.before and samples == measured
}

test "in well-mixed water, no reading moves by more than its noise's range" {
  var measured = Mission {}.fly(), rng = random.new(each(1..4))
  for edit temperature in measured.temperature { temperature = 10.0 + 0.002 * rng.normal() }
  for edit conductivity in measured.conductivity { conductivity = 3.8 + 0.0002 * rng.normal() }

  var samples = copy measured
  _ = samples.clean()
  for i in 0..samples.time.size {
    expect samples.temperature[i].is_near(measured.temperature[i], 0.002)
    expect samples.conductivity[i].is_near(measured.conductivity[i], 0.001)
  }
}

test "pairs that meet only in even water don't spoil the rest of the dives" {
  var measured = Mission { dives: 6, noise: 0.002 }.fly()
  measured.keep_of_climbs(top: 50.0)
  var samples = copy measured
  report = samples.clean()
  expect report.profiles[0].bins[27].salinity.value.is_near(true_salinity(27.7), 0.01)
  expect report.pair_count == 11 and same_bits(samples.conductivity, measured.conductivity)
}

// The pairs meet in all of the water, in the faint tail of the warm water, or in even water alone.
test "no more stored heat is applied than the cell has" (seed: u32) {
  var rng = random.new(seed)
  mission = Mission {
    dives: 6,
    interval: one_of(edit rng, [1.0, 2.0]),
    lag: one_of(edit rng, [0.0, 0.6, 1.5]),
    heat_fraction: one_of(edit rng, [0.0, 0.06, 0.15]),
    noise: one_of(edit rng, [0.0005, 0.002, 0.01]),
    seed,
  }

  var samples = mission.fly()
  samples.keep_of_climbs(top: one_of(edit rng, [0.0, 35.0, 40.0, 45.0, 50.0]))
  report = samples.clean()
  expect report.applied.heat_fraction <= mission.heat_fraction + 0.02

  // Enough is still applied to leave little but the noise, which is worth about 1.5 times its size.
  expect report.after.overall <= 2.0 * mission.noise + 0.0005
}

// The few readings that show a change there are all that stands between the fit and the noise.
test "noise isn't taken for slow sensors where pairs barely reach the thermocline" (seed: u32) {
  var rng = random.new(seed)
  var samples = Mission { noise: one_of(edit rng, [0.002, 0.01, 0.05]), seed }.fly()
  samples.keep_of_climbs(top: 32.0 + 12.0 * rng.float())
  estimated = samples.clean().estimated
  expect estimated.lag < 0.5 and estimated.heat_fraction < 0.02
}

test "noise on deep dives isn't taken for a lag or stored heat" {
  measured = Mission { ..deep_dives, lag: 0.0, heat_fraction: 0.0, interval: each(1.0, 0.25) }.fly()
  var samples = copy measured
  _ = samples.clean()
  expect samples.has_readings_of(measured)
}

test "noise doesn't shrink the lag on deep dives, at one sample a second or at four" {
  measured = Mission { ..deep_dives, interval: each(1.0, 0.25) }.fly()
  var samples = copy measured
  report = samples.clean()
  expect report.source == :estimated and report.applied.lag.is_near(1.5, 0.1)

  among = profiled(report)
  (before, after) = (deep_dives.errors(measured, among), deep_dives.errors(samples, among))
  expect after.temperature.worst < 0.06
  expect before.salinity.rms.is_near(0.0064, 0.00005) and after.salinity.rms < before.salinity.rms
}

test "deep, noisy dives keep their lag, whether samples are close or sparse" {
  var samples = Mission { ..deep_dives, interval: each(0.25, 1.0, 5.0, 10.0) }.fly()
  report = samples.clean()
  expect report.applied.lag.is_near(1.5, 0.1)
  expect deep_dives.errors(samples, profiled(report)).salinity.rms < 0.004
}

// Cleans one dive and its climb, and expects the true sensors and truer salinity.
fn expect_noise_does_no_harm(mission: Mission) {
  measured = Mission { ..mission, dives: 1 }.fly()
  var samples = copy measured
  report = samples.clean(any_pair)
  expect report.applied.lag.is_near(mission.lag, 0.1)
  expect report.estimated.heat_fraction.is_near(mission.heat_fraction, 0.015)

  among = profiled(report)
  expect mission.errors(samples, among).salinity.rms < mission.errors(measured, among).salinity.rms
}

test "the correction doesn't depend on how much even water there is" (seed: u32) {
  set_time_limit(120s)
  var rng = random.new(seed)
  interval = one_of(edit rng, [0.125, 0.25, 1.0, 2.0, 4.0])
  expect_noise_does_no_harm(Mission {
    ..deep_dives,
    bottom: 150.0 + 1000.0 * interval * rng.float(),
    interval,
    jitter: one_of(edit rng, [0.0, 0.2]),
    lag: one_of(edit rng, [0.6, 1.5, 2.5]),
    heat_fraction: one_of(edit rng, [0.0, 0.08]),
    noise: one_of(edit rng, [0.0005, 0.002, 0.003]),
    seed,
  })
}

test "noise doesn't shrink the correction even in the deepest trench" {
  expect_noise_does_no_harm(Mission {
    ..deep_dives,
    bottom: 11_000.0,
    interval: each(0.25, 1.0, 10.0),
  })
}

test "pressure that's logged in whole dbar doesn't pass for a lag" {
  var measured = Mission {}.fly()
  for edit pressure in measured.pressure { pressure = pressure.round() }
  var samples = copy measured
  _ = samples.clean()
  for i, temperature in measured.temperature {
    expect samples.temperature[i].is_near(temperature, 0.03)
  }
}

test "the lag that's found doesn't depend on how noisy or coarse the pressure is" (seed: u32) {
  var rng = random.new(seed)
  mission = Mission {
    dives: 4,
    interval: one_of(edit rng, [0.25, 0.5]),
    jitter: 0.2,
    lag: one_of(edit rng, [0.0, 0.6, 1.5]),
    seed,
  }

  var samples = mission.fly()
  (noise, step) = (one_of(edit rng, [0.0, 0.03, 0.1]), one_of(edit rng, [0.001, 0.1, 0.5]))
  for edit pressure in samples.pressure {
    pressure = ((pressure + noise * rng.normal()) / step).round() * step
  }

  expect samples.clean().applied.lag.is_near(mission.lag, 0.25)
}
