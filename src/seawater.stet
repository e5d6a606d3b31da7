// The standard formulas for seawater, from UNESCO Technical Papers in Marine Science 44 (1983).
// Pressure is in dbar below the surface, temperature in °C (ITS-90) and conductivity in S/m.

// The conductivity of water whose salinity is 35, at 15 °C (IPTS-68) and the surface.
const standard_conductivity = 4.2914

// The formulas were fitted on the temperature scale of 1968.
const ipts68_per_its90 = 1.00024

// Returns practical salinity (PSS-78).
pub fn salinity(conductivity: F64, temperature: F64, pressure: F64) -> F64 {
  t = temperature * ipts68_per_its90
  ratio = conductivity / standard_conductivity
  compression = pressure * (2.070e-5 + pressure * (-6.370e-10 + pressure * 3.989e-15))
  pressure_factor =
    1.0 + compression / (1.0 + t * (3.426e-2 + t * 4.464e-4) + ratio * (4.215e-1 - t * 3.107e-3))
  r = (ratio / (pressure_factor * temperature_factor(temperature))).sqrt()

  at_15 = 0.0080 + r * (-0.1692 + r * (25.3851 + r * (14.0941 + r * (-7.0261 + r * 2.7081))))
  offset = 0.0005 + r * (-0.0056 + r * (-0.0066 + r * (-0.0375 + r * (0.0636 - r * 0.0144))))
  at_15 + offset * (t - 15.0) / (1.0 + 0.0162 * (t - 15.0))
}

// Returns seawater's conductivity at this temperature, as a multiple of what it is at 15 °C.
pub fn temperature_factor(temperature: F64) -> F64 {
  t = temperature * ipts68_per_its90
  0.6766097 + t * (2.00564e-2 + t * (1.104259e-4 + t * (-6.9698e-7 + t * 1.0031e-9)))
}

// Returns gravity at the sea's surface, in m/s², for a latitude in degrees.
pub fn surface_gravity(latitude: F64) -> F64 {
  x = latitude.to_radians().sin().powi(2)
  9.780318 * (1.0 + x * (5.2788e-3 + x * 2.36e-5))
}

// Returns the depth in meters. `gravity` is the result of `surface_gravity`.
pub fn depth(pressure: F64, gravity: F64) -> F64 {
  p = pressure
  p * (9.72659 + p * (-2.2512e-5 + p * (2.279e-10 - p * 1.82e-15))) / (gravity + 1.092e-6 * p)
}
