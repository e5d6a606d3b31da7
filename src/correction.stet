// How slow the sensors are.
pub data Correction {
  // The thermometer's time constant, in seconds. Zero leaves temperature alone.
  lag: F64 = 0.0,
  // How much of a sudden change in temperature the conductivity cell's wall hides at first, from 0
  // to 1. It's usually called alpha. Zero leaves conductivity alone.
  heat_fraction: F64 = 0.0,
  // The wall's time constant, in seconds. It's usually called tau.
  heat_time: F64 = 0.0,
}

pub fn Correction.is_nothing(self) -> Bool { not (@lag > 0.0 or @heat_fraction > 0.0) }

// Whether the lag and the stored heat are each either zero or just as they are in `whole`.
pub spec fn Correction.is_part_of(self, whole: Correction) -> Bool {
  (@lag == 0.0 or identical(@lag, whole.lag))
    and ((@heat_fraction == 0.0 and @heat_time == 0.0)
      or (identical(@heat_fraction, whole.heat_fraction)
        and identical(@heat_time, whole.heat_time)))
}
