import ./assessment
import ./settings { Settings }

const nan = F64.nan()

// Bins a dive whose samples are a minute apart.
fn dive_bins(
  pressure: [F64],
  temperature: [F64],
  conductivity: [F64],
  stalls: [Size] = [],
  smoothing: Int = 0,
) -> List<Bin> {
  time = List.filled_by(pressure.size, i => F64(i) * 60.0)
  record = Record { time, pressure, temperature, conductivity }
  labels = List.filled_by(time.size, i => if stalls.has(i) { Phase.stall } else { Phase.dive })
  leg = Leg { direction: :down, first: 0, last: time.size - 1 }
  grid = Grid { bin_size: 2.0, gravity: seawater.surface_gravity(45.0) }
  fill(record, assessment.assess(record, Settings {}).flags, labels, leg, grid, smoothing)
}

test "a bin holds the mean of its readings, and those between stay empty" {
  bins = dive_bins([2.5, 3.5, 9.0], [12.0, 11.0, 10.0], [4.25, 4.0, 3.75])
  expect bins.map(bin => bin.temperature.count) == [0, 2, 0, 0, 1]
  expect bins[1].temperature.value == 11.5 and bins[1].conductivity.value == 4.125
  expect bins[4].salinity.value == seawater.salinity(3.75, 10.0, 9.0)
  expect bins[2].temperature.value.is_nan() and bins[2].salinity.value.is_nan()
}

test "bins go by meters and not by dbar" {
  // 1,000 dbar is 989.5 m down at this latitude.
  expect dive_bins([1000.0], [4.0], [3.3]).size == 495
}

test "stalls and flagged readings are left out" {
  bins = dive_bins(
    [2.5, 2.6, nan, 2.8, 2.9, 5.0],
    [12.0, 12.5, 12.5, 11.0, -999.0, nan],
    [4.0, 4.0, 4.0, nan, 4.0, 4.0],
    stalls: [1],
  )
  expect bins.map(bin => (bin.temperature.count, bin.salinity.count)) == [(0, 0), (2, 1), (0, 0)]
  expect bins[1].temperature.value == 11.5 and bins[1].conductivity.value == 4.0
}

test "smoothing leaves empty bins empty, though they count toward a window's width" {
  (smoothing, expected) = each((2, (11.5, 10.0)), (3, (11.0, 11.0)))
  bins = dive_bins([2.5, 3.5, 9.0], [12.0, 11.0, 10.0], [4.25, 4.0, 3.75], smoothing: smoothing)
  expect bins.map(bin => bin.temperature.count) == [0, 2, 0, 0, 1]
  expect (bins[1].temperature.value, bins[4].temperature.value) == expected
  for k in [0, 2, 3] {
    for mean in [bins[k].temperature, bins[k].conductivity, bins[k].salinity] {
      expect mean.count == 0 and mean.value.is_nan()
    }
  }
}

test "smoothing gives no salinity to a bin that has only a temperature" {
  bins = dive_bins([1.0, 3.0, 5.0], [12.0, 11.5, 11.0], [4.25, nan, 4.0], smoothing: 1)
  expect bins.map(bin => bin.temperature.value) == [11.75, 11.5, 11.25]
  expect bins[1].conductivity.value.is_nan() and bins[1].salinity.value.is_nan()
  expect bins[0].conductivity.value == 4.25 and bins[2].conductivity.value == 4.0
}

test "smoothing takes nothing from a stall" {
  bins = dive_bins([1.0, 3.0, 5.0], [12.0, 11.9, 11.0], [4.25, 4.2, 4.0], stalls: [1], smoothing: 2)
  expect bins[0].temperature.value == 11.5 and bins[2].conductivity.value == 4.125
}
