// Makes up awkward records and settings from a seed, for comparing the library with plain.tests.

import random

import ./correction { Correction }
import ./missions { Mission, true_temperature }
import ./samples { Samples }
import ./seawater
import ./settings { Settings }

pub data Voyage { samples: Samples, settings: Settings }

pub fn Voyage.new(seed: Int) -> Voyage {
  var rng = random.new(seed)
  settings = some_settings(edit rng)
  var samples = wander(edit rng, settings)
  for _ in 0..rng.below(30) { damage(edit samples, edit rng) }
  max_lag_error = one_of(edit rng, [0.25, 2.0, F64.infinity(), F64.infinity()])
  known = some_known(edit rng, settings)
  smoothing = [0, 0, 1, 2, 7, 50][rng.below(6)]
  Voyage { samples, settings: Settings { ..settings, max_lag_error, known, smoothing } }
}

// Few voyages turn in the thermocline with samples far apart. This kind always does.
pub fn Voyage.zigzag(seed: Int) -> Voyage {
  var rng = random.new(seed)
  settings = Settings { ..some_settings(edit rng), max_gap: one_of(edit rng, [30.0, 90.0]) }
  var samples = Mission {
    dives: 8,
    wait: one_of(edit rng, [0.0, 20.0]),
    top: one_of(edit rng, [10.0, 22.0]),
    bottom: 28.0,
    interval: one_of(edit rng, [10.0, 20.0]),
    jitter: 0.4,
    lag: 1.5,
    seed,
  }.fly()

  for _ in 0..rng.below(15) { damage(edit samples, edit rng) }
  Voyage { samples, settings }
}

fn some_known(edit rng: random.Rng, settings: Settings) -> Correction {
  lag = min(one_of(edit rng, [0.0, 1.0, 2.0]), settings.max_lag)
  heat_fraction = min(one_of(edit rng, [0.0, 0.0, 0.05, 0.1]), settings.max_heat_fraction)
  heat_time = if heat_fraction > 0.0 { min(15.0, settings.max_heat_time) } else { 0.0 }
  Correction { lag, heat_fraction, heat_time }
}

pub fn one_of(edit rng: random.Rng, choices: [F64]) -> F64 { choices[rng.below(choices.size)] }

// No setting has its default, so one that's ignored at any of its uses shows.
fn some_settings(edit rng: random.Rng) -> Settings {
  Settings {
    max_gap: one_of(edit rng, [6.0, 12.0, 90.0]),
    temperature_spike: one_of(edit rng, [0.5, 2.0]),
    conductivity_spike: one_of(edit rng, [0.05, 0.2]),
    surface_pressure: one_of(edit rng, [0.0, 2.0, 8.0]),
    min_speed: one_of(edit rng, [0.0078125, 0.125]),
    speed_window: one_of(edit rng, [2.0, 16.0]),
    min_span: one_of(edit rng, [2.0, 8.0]),
    max_pause: one_of(edit rng, [30.0, 200.0, 5000.0]),
    bin_size: one_of(edit rng, [0.25, 4.0]),
    latitude: one_of(edit rng, [-90.0, 0.0]),
    max_lag: one_of(edit rng, [0.0, 1.0, 20.0, 20.0, 20.0]),
    max_heat_fraction: one_of(edit rng, [0.0, 0.05, 0.5, 0.5, 0.5]),
    max_heat_time: one_of(edit rng, [5.0, 200.0]),
    min_improvement: one_of(edit rng, [0.0, 0.02, 0.05, 0.1]),
    outlier_floor: one_of(edit rng, [0.01, 0.5]),
    max_warming: one_of(edit rng, [0.125, 0.5, 2.0]),
    min_pairs: [1, 1, 2, 3][rng.below(4)],
  }
}

// The glider dives, climbs, drifts and falls silent, with slow sensors. Times and speeds are round
// in binary, so that they often land exactly on a limit.
fn wander(edit rng: random.Rng, settings: Settings) -> Samples {
  var samples = Samples {}, time = 0.0, pressure = one_of(edit rng, [0.0, 30.0]), sign = 1.0
  var thermistor = true_temperature(pressure), wall = thermistor
  (lag, heat_fraction) =
    (one_of(edit rng, [0.0, 1.0, 2.0, 4.0]), one_of(edit rng, [0.0, 0.05, 0.1, 0.2]))
  for _ in 0..rng.below(30) {
    speed = sign * one_of(edit rng, [0.0, 0.015625, 0.125, 0.25, 0.375, 0.375, 0.5, 0.5])
    interval = one_of(edit rng, [0.125, 1.0, 2.0, 2.0, 3.0, 4.0])
    fouling = if rng.below(8) == 0 { 0.5 } else { 0.0 }
    for _ in 0..rng.below(50) {
      silences = [settings.max_gap, settings.max_gap + 1.0, settings.max_pause, 40.0, 4000.0]
      step = if rng.below(60) == 0 { one_of(edit rng, silences) } else { interval }
      time += step
      pressure = (pressure + speed * min(step, 10.0)).clamp(0.0, 50.0)
      water = true_temperature(pressure)
      thermistor = water + (thermistor - water) * (-step / lag).exp()
      wall = water + (wall - water) * (-step / 15.0).exp()
      cell = water + heat_fraction * (wall - water)
      samples.time.push(time)
      samples.pressure.push(pressure)
      samples.temperature.push(thermistor + 0.002 * rng.normal())
      samples.conductivity.push(4.25 * seawater.temperature_factor(cell) - fouling)
    }

    if rng.below(5) > 0 { sign = -sign }
  }

  samples
}

// Spoils a run of one column. Times that are out of order are left to quality.tests, since NOTES.md
// allows more than one answer for them.
fn damage(edit samples: Samples, edit rng: random.Rng) {
  if samples.time.is_empty() { return }
  start = rng.below(samples.time.size)
  end = min(samples.time.size, start + [1, 1, 2, 3, 12][rng.below(5)])
  error = one_of(edit rng, [F64.nan(), -999.0, 0.75, -1.5, 2.0, -6.0, 9.0])
  match rng.below(4) {
    0 => samples.time[start..end].fill(F64.nan())
    1 => for edit x in samples.pressure[start..end] { x += error }
    2 => for edit x in samples.temperature[start..end] { x += error }
    else => for edit x in samples.conductivity[start..end] { x += error / 10.0 }
  }
}
