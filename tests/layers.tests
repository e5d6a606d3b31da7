// Thin layers in the water aren't taken for the thermometer's noise, or for slow sensors.

import random

import /src/missions { Layers, Mission, layered, usual_mission }
import /src/samples { profiled }
import /src/voyages { one_of }

test "thin layers don't shrink the lag, with a sample every 5 s" {
  mission = Mission { ..layered(0.05, 1.7, 5.0), noise: each(0.0, 0.002), dives: each(3, 10) }
  measured = mission.fly()
  var samples = copy measured
  report = samples.clean()
  expect report.source == :estimated and report.applied.lag.is_near(1.5, 0.15)

  among = profiled(report)
  (before, after) = (mission.errors(measured, among), mission.errors(samples, among))
  expect before.temperature.worst.is_near(0.31, 0.01) and after.temperature.worst < 0.06
  expect before.salinity.rms.is_near(0.032, 0.001) and after.salinity.rms < 0.02
}

test "thin layers don't shrink the lag, with a sample every 4 or 8 s" {
  mission = each(layered(0.05, 1.5, 4.0), layered(0.1, 3.0, 8.0))
  var samples = mission.fly()
  report = samples.clean()
  expect 1.2 <= report.applied.lag <= 1.9
  expect mission.errors(samples, profiled(report)).temperature.worst < 0.08
}

test "thin layers don't shrink the lag where there's no mixed layer or thermocline" {
  mission = Mission { ..each(layered(0.02, 1.7, 5.0), layered(0.02, 3.0, 8.0)), gradient: 0.1 }
  measured = mission.fly()
  var samples = copy measured
  report = samples.clean()
  expect report.applied.lag.is_near(1.5, 0.3)
  expect mission.errors(measured, profiled(report)).temperature.rms > 0.02
  expect mission.errors(samples, profiled(report)).temperature.rms < 0.01
}

// The layers are irregular, and lie in a sharp thermocline or a steady gradient.
test "faint layers leave a sparse record its lag, whatever their spacing" (seed: u32) {
  var rng = random.new(seed)
  is_sharp = rng.below(2) == 0
  mission = Mission {
    ..usual_mission,
    gradient: if is_sharp { none } else { 0.15 + 0.1 * rng.float() },
    layers: List.filled_by(3, _ => Layers {
      amplitude: (if is_sharp { 0.025 } else { 0.01 }) * rng.float(),
      spacing: 1.0 + 4.0 * rng.float(),
      phase: 6.0 * rng.float(),
    }),
    interval: 4.0 + 6.0 * rng.float(),
    jitter: one_of(edit rng, [0.0, 0.1, 0.3]),
    noise: one_of(edit rng, [0.0, 0.002]),
    seed,
  }

  measured = mission.fly()
  var samples = copy measured
  report = samples.clean()
  expect report.applied.lag.is_near(1.5, 0.4)

  among = profiled(report)
  expect mission.errors(samples, among).temperature.rms
    < mission.errors(measured, among).temperature.rms / 2.0
}

test "with a sample every 5 s, neither layers nor noise are taken for slow sensors" {
  mission = each(layered(0.05, 1.7, 5.0), Mission { interval: 5.0, noise: 0.002 })
  measured = Mission { ..mission, lag: 0.0, heat_fraction: 0.0 }.fly()
  var samples = copy measured
  _ = samples.clean()
  expect samples.has_readings_of(measured)
}

test "a sample each second follows thin layers closely" {
  mission = layered(0.05, 1.7, 1.0)
  var samples = mission.fly()
  report = samples.clean()
  expect report.applied.lag.is_near(1.5, 0.05)
  expect mission.errors(samples, profiled(report)).temperature.worst < 0.01
}
