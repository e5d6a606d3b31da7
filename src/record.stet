import ./seawater

// A glider's samples. The arrays are borrowed from the job.
pub data Record { time: [F64], pressure: [F64], temperature: [F64], conductivity: [F64] }
  where pressure.size == time.size, temperature.size == time.size, conductivity.size == time.size

pub fn Record.size(self) -> Size { @time.size }

pub fn Record.salinity(self, sample: Size) -> F64 {
  seawater.salinity(@conductivity[sample], @temperature[sample], @pressure[sample])
}
