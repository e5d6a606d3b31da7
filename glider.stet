// Cleans an ocean glider's record, for a processing job that's written in C.

import ./src/bins { Bin, Grid }
import ./src/pairs { Disagreement }
import ./src/phases { Direction, Phase }
import ./src/quality { Flags }
import ./src/record { Record }
import ./src/seawater
import ./src/settings { Setting, Settings }

// One dive or climb.
pub data Profile {
  direction: Direction,
  // The indexes of its first and last samples. There may be stalls between them.
  first: Size,
  last: Size,
  // Bin k begins k × bin_size meters down. The last one has the profile's deepest sample.
  bins: List<Bin>,
}

// What `clean` found.
pub data Report {
  // The flags of each sample.
  flags: List<Flags>,
  // The phase of each sample.
  phases: List<Phase>,
  // The dives and climbs, in order of time.
  profiles: List<Profile>,
  // How many pairs of neighboring profiles were compared.
  pair_count: Size,
  // How much they disagreed as measured.
  before: Disagreement,
}

// Why `clean` refused a call.
pub type Problem = sizes_differ | bad_setting(Setting)

// Returns settings that suit a glider which samples every few seconds or faster.
export fn default_settings() -> Settings { Settings {} }

// Cleans a record. The arrays have one item for each sample: time in seconds from any origin,
// pressure in dbar below the surface, temperature in °C and conductivity in S/m. Pass NaN for a
// reading that's missing.
export fn clean(
  time: [F64],
  pressure: [F64],
  edit temperature: [F64],
  edit conductivity: [F64],
  settings: Settings,
) -> Report fails Problem {
  // Every sample has exactly one label.
  claim if succeeds { result.phases.size == time.size }

  if pressure.size != time.size or temperature.size != time.size or conductivity.size != time.size {
    fail :sizes_differ
  }

  if settings.first_invalid() is some(setting) { fail :bad_setting(setting) }

  record = Record { time, pressure, temperature, conductivity }
  flags = quality.assess(record, settings)
  flight = phases.split(time, pressure, flags, settings)
  paired = pairs.find(record, flags, flight, settings)
  before = pairs.disagreement(record, paired)

  grid = Grid { bin_size: settings.bin_size, gravity: seawater.surface_gravity(settings.latitude) }
  profiles = flight.legs.map(leg => Profile {
    direction: leg.direction,
    first: leg.first,
    last: leg.last,
    bins: bins.fill(record, flags, flight.phases, leg, grid),
  })

  Report { flags, phases: flight.phases, profiles, pair_count: paired.size, before }
}

// Returns practical salinity (PSS-78), from conductivity in S/m, temperature in °C and pressure in
// dbar.
export fn salinity(conductivity: F64, temperature: F64, pressure: F64) -> F64 {
  seawater.salinity(conductivity, temperature, pressure)
}
