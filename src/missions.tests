// Simulates a glider with slow sensors, in water whose true state is known.

import math { tau }
import random

import ./correction { Correction }
import ./samples { Samples }
import ./seawater

pub data Mission {
  // How many times the glider waits at the top, dives to the bottom and comes back.
  dives: Size = 3,
  // The wait is in seconds, the top and the bottom in dbar, and the speeds in dbar per second.
  wait: F64 = 60.0,
  top: F64 = 0.0,
  bottom: F64 = 60.0,
  sinking: F64 = 0.15,
  rising: F64 = 0.12,
  // The pressure at which the warm water ends, and about half of the dbar that it fades over.
  thermocline: F64 = 25.0,
  thermocline_width: F64 = 4.0,
  halocline: Halocline = Halocline {},
  // In place of the thermocline, the water may cool from 20 °C by this much for each dbar.
  gradient: F64? = none,
  layers: List<Layers> = [],
  // The seconds between samples, which each vary by up to the fraction `jitter`.
  interval: F64 = 1.0,
  jitter: F64 = 0.0,
  lag: F64 = 0.0,
  heat_fraction: F64 = 0.0,
  heat_time: F64 = 10.0,
  // The standard deviation of temperature. Conductivity's is a tenth of it.
  noise: F64 = 0.0,
  // How many dbar an internal wave lifts and drops the water.
  wave: F64 = 0.0,
  seed: Int = 1,
}

// Most tests fly this mission, or one that differs from it in a few fields.
pub const usual_sensors = Correction { lag: 1.5, heat_fraction: 0.08, heat_time: 15.0 }

pub const usual_mission = Mission {
  lag: usual_sensors.lag,
  heat_fraction: usual_sensors.heat_fraction,
  heat_time: usual_sensors.heat_time,
}

// Whether each number is within 2% of the usual sensors'.
pub fn is_right(found: Correction) -> Bool {
  Correction { lag, heat_fraction, heat_time } = usual_sensors
  found.lag.is_near(lag, 0.02 * lag)
    and found.heat_fraction.is_near(heat_fraction, 0.02 * heat_fraction)
    and found.heat_time.is_near(heat_time, 0.02 * heat_time)
}

// Flies the usual mission, with a sample at exactly each whole second from 1 s.
pub fn usual_record(dives: Size = 3) -> Samples {
  var samples = Mission { ..usual_mission, dives }.fly()
  for edit time in samples.time { time = time.round() }
  samples
}

// Returns the index of the usual record's sample at that time.
pub fn at(second: Size) -> Size { second - 1 }

// Returns the indexes of its samples from one time to another, including both.
pub fn during(from: Size, to: Size) -> List<Size> {
  List.filled_by(to - from + 1, k => at(from + k))
}

// This has a little noise, and a cell that stores more heat than the usual one.
pub const slow_sensors = Mission { lag: 1.5, heat_fraction: 0.15, heat_time: 20.0, noise: 0.001 }

// A sine of pressure that's added to the water's temperature, in °C, dbar and radians.
pub data Layers { amplitude: F64, spacing: F64, phase: F64 = 0.0 }

// The warm, fresher water usually ends at about 25 dbar.
pub fn true_temperature(pressure: F64, thermocline: F64 = 25.0, width: F64 = 4.0) -> F64 {
  14.0 - 5.0 * ((pressure - thermocline) / width).tanh()
}

// Salinity is `middle` at 27 dbar, and `change` less well above that or more well below.
pub data Halocline { middle: F64 = 34.5, change: F64 = 0.3, width: F64 = 8.0 }

pub fn true_salinity(pressure: F64, halocline: Halocline = Halocline {}) -> F64 {
  halocline.middle + halocline.change * ((pressure - 27.0) / halocline.width).tanh()
}

pub fn Mission.temperature_at(self, pressure: F64) -> F64 {
  smooth = @gradient.map(slope => 20.0 - slope * pressure)
    else true_temperature(pressure, @thermocline, @thermocline_width)
  smooth + @layers.sum(each => each.amplitude * (tau * pressure / each.spacing + each.phase).sin())
}

// It's usually 960, with the bottom turn at 460.
fn Mission.seconds_per_dive(self) -> F64 {
  @wait + (@bottom - @top) / @sinking + (@bottom - @top) / @rising
}

fn Mission.pressure_at(self, time: F64) -> F64 {
  t = time.floor_mod(@seconds_per_dive())
  @top + max(0.0, min((t - @wait) * @sinking, (@seconds_per_dive() - t) * @rising))
}

// Steps the sensors' differential equations in small steps, so it shares no formula with the
// corrections.
pub fn Mission.fly(self) -> Samples {
  var samples = Samples {}, rng = random.new(@seed), time = 0.0
  var thermistor = @temperature_at(@top), wall = thermistor
  while time < F64(@dives) * @seconds_per_dive() {
    step = @interval * (1.0 + @jitter * (2.0 * rng.float() - 1.0)) / 20.0
    for _ in 0..20 {
      water = @temperature_at(@water_at(time + step / 2.0))
      thermistor = water + (thermistor - water) * (-step / @lag).exp()
      wall = water + (wall - water) * (-step / @heat_time).exp()
      time += step
    }

    water = @temperature_at(@water_at(time))
    cell = water + @heat_fraction * (wall - water)
    conductivity =
      conductivity_of(true_salinity(@water_at(time), @halocline), cell, @pressure_at(time))
    samples.time.push(time)
    samples.pressure.push(@pressure_at(time))
    samples.temperature.push((if @lag == 0.0 { water } else { thermistor }) + @noise * rng.normal())
    samples.conductivity.push(conductivity + @noise / 10.0 * rng.normal())
  }

  samples
}

// Returns the pressure at which the water that's around the glider would rest.
fn Mission.water_at(self, time: F64) -> F64 { @pressure_at(time) + @wave_at(time) }

fn Mission.wave_at(self, time: F64) -> F64 { @wave * (time / 271.0).sin() }

fn conductivity_of(salinity: F64, temperature: F64, pressure: F64) -> F64 {
  var conductivity = 4.0
  for _ in 0..12 {
    conductivity *= salinity / seawater.salinity(conductivity, temperature, pressure)
  }

  conductivity
}

// The largest of some errors, and their root mean square. Both are NaN if any error is.
pub data ErrorSize { worst: F64, rms: F64 }

fn ErrorSize.of(errors: [F64]) -> ErrorSize {
  rms = (errors.sum(error => error * error) / F64(errors.size)).sqrt()
  worst = errors.max_by(error => error.abs()) else panic("there are samples")
  ErrorSize { worst: if rms.is_nan() { rms } else { worst.abs() }, rms }
}

pub data Errors { temperature: ErrorSize, salinity: ErrorSize }

// Returns how far the readings are from the true water, at the samples `among` or else at all.
pub fn Mission.errors(self, samples: Samples, among: [Size]? = none) -> Errors {
  var temperature = List<F64>(), salinity = List<F64>()
  all = samples.all()
  for i in among else all[..] {
    water = samples.pressure[i] + @wave_at(samples.time[i])
    temperature.push(samples.temperature[i] - @temperature_at(water))
    salinity.push(samples.record().salinity(i) - true_salinity(water, @halocline))
  }

  Errors { temperature: ErrorSize.of(temperature), salinity: ErrorSize.of(salinity) }
}

// This dive has one sample in each of bins 0 to 6, and nothing in it is corrected.
pub fn short_dive() -> Samples {
  Samples {
    time: [0.0, 10.0, 20.0, 30.0, 40.0, 50.0, 60.0],
    pressure: [0.5, 1.5, 2.5, 3.5, 4.5, 5.5, 6.5],
    temperature: [20.0, 20.0, 19.4, 18.8, 18.8, 18.2, 18.2],
    conductivity: [4.8, 4.8, 4.74, 4.68, 4.68, 4.62, 4.62],
  }
}

// The glider turns in the thermocline, with samples far apart.
pub const sparse_turns = Mission { ..usual_mission, lag: 1.2, thermocline: 58.0, interval: 20.0 }

// Nearly all of this water is even, so nearly all that the thermometer shows is noise.
pub const deep_dives = Mission {
  ..usual_mission,
  bottom: 1000.0,
  sinking: 0.125,
  rising: 0.125,
  thermocline: 75.0,
  noise: 0.002,
}

pub fn layered(amplitude: F64, spacing: F64, interval: F64) -> Mission {
  Mission { ..usual_mission, layers: [Layers { amplitude, spacing }], interval }
}
