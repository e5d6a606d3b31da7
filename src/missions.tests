// Simulates a glider with slow sensors, in water whose true state is known.

import random

import ./record { Record }
import ./seawater

pub data Mission {
  // How many times the glider dives to 60 dbar and comes back to the surface.
  dives: Size = 3,
  // The seconds between samples, which each vary by up to the fraction `jitter`.
  interval: F64 = 1.0,
  jitter: F64 = 0.0,
  lag: F64 = 0.0,
  heat_fraction: F64 = 0.0,
  heat_time: F64 = 10.0,
  // The standard deviation of temperature. Conductivity's is a tenth of it.
  noise: F64 = 0.0,
  // How many dbar an internal wave lifts and drops the water.
  wave: F64 = 0.0,
  seed: Int = 1,
}

pub data Samples {
  time: List<F64> = [],
  pressure: List<F64> = [],
  temperature: List<F64> = [],
  conductivity: List<F64> = [],
}

pub fn Samples.record(self) -> Record {
  Record {
    time: @time,
    pressure: @pressure,
    temperature: @temperature,
    conductivity: @conductivity,
  }
}

// The warm, fresher water ends at about 25 dbar.
pub fn true_temperature(pressure: F64) -> F64 { 14.0 - 5.0 * ((pressure - 25.0) / 4.0).tanh() }
pub fn true_salinity(pressure: F64) -> F64 { 34.5 + 0.3 * ((pressure - 27.0) / 8.0).tanh() }

const seconds_per_dive = 960.0

// The glider floats for a minute, sinks at 0.15 dbar/s and rises at 0.12.
fn pressure_at(time: F64) -> F64 {
  t = time.floor_mod(seconds_per_dive)
  max(0.0, min((t - 60.0) * 0.15, (seconds_per_dive - t) * 0.12))
}

// Steps the sensors' differential equations in small steps, so it shares no formula with the
// corrections.
pub fn Mission.fly(self) -> Samples {
  var samples = Samples {}, rng = random.new(@seed), time = 0.0
  var thermistor = true_temperature(0.0), wall = true_temperature(0.0)
  while time < F64(@dives) * seconds_per_dive {
    step = @interval * (1.0 + @jitter * (2.0 * rng.float() - 1.0)) / 20.0
    for _ in 0..20 {
      water = true_temperature(@water_at(time + step / 2.0))
      thermistor = water + (thermistor - water) * (-step / @lag).exp()
      wall = water + (wall - water) * (-step / @heat_time).exp()
      time += step
    }

    water = true_temperature(@water_at(time))
    cell = water + @heat_fraction * (wall - water)
    conductivity = conductivity_of(true_salinity(@water_at(time)), cell, pressure_at(time))
    samples.time.push(time)
    samples.pressure.push(pressure_at(time))
    samples.temperature.push((if @lag == 0.0 { water } else { thermistor }) + @noise * rng.normal())
    samples.conductivity.push(conductivity + @noise / 10.0 * rng.normal())
  }

  samples
}

// Returns the pressure at which the water that's around the glider would rest.
fn Mission.water_at(self, time: F64) -> F64 { pressure_at(time) + @wave * (time / 271.0).sin() }

fn conductivity_of(salinity: F64, temperature: F64, pressure: F64) -> F64 {
  var conductivity = 4.0
  for _ in 0..12 {
    conductivity *= salinity / seawater.salinity(conductivity, temperature, pressure)
  }

  conductivity
}
