// Cleans an ocean glider's record, for a processing job that's written in C.

import ./src/seawater

// Returns practical salinity (PSS-78), from conductivity in S/m, temperature in °C and pressure in
// dbar.
export fn salinity(conductivity: F64, temperature: F64, pressure: F64) -> F64 {
  seawater.salinity(conductivity, temperature, pressure)
}
