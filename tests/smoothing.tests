// What `smoothing` does to the bins, and that it does nothing else.

import /glider { Report }
import /src/bins { Bin }
import /src/missions { short_dive, usual_record }
import /src/samples { Samples, counts_of }
import /src/settings { Settings }
import /src/voyages { Voyage }

// Adds a second sample to the short dive's bin 2.
fn short_dive_with(temperature: F64, conductivity: F64) -> Samples {
  var samples = short_dive()
  samples.time.insert(3, 23.0)
  samples.pressure.insert(3, 2.8)
  samples.temperature.insert(3, temperature)
  samples.conductivity.insert(3, conductivity)
  samples
}

fn smoothed_bins(samples: Samples, smoothing: Int, profile: Size = 0) -> List<Bin> {
  samples.report(Settings { surface_pressure: 0.0, smoothing }).profiles[profile].bins
}

fn have_temperatures(bins: [Bin], expected: [F64]) -> Bool {
  bins.size == expected.size
    and every k, bin in bins { bin.temperature.value.is_near(expected[k], 1e-5) }
}

test "a smoothed bin has the means of itself and its neighbors" {
  bins = smoothed_bins(short_dive(), 1)
  expect have_temperatures(bins, [20.0, 19.8, 19.4, 19.0, 18.6, 18.4, 18.2])
  for k, conductivity in [4.8, 4.78, 4.74, 4.7, 4.66, 4.64, 4.62] {
    expect bins[k].conductivity.value.is_near(conductivity, 1e-5)
  }

  expect bins[3].salinity.value.is_near(35.07795, 1e-5)
  expect smoothed_bins(short_dive(), 0)[3].salinity.value.is_near(35.08002, 1e-5)
  expect counts_of(bins) == List.filled(7, [1, 1, 1])
}

test "a window is cut short at a profile's ends" {
  expect have_temperatures(smoothed_bins(short_dive(), 2), [
    19.8, 19.55, 19.4, 19.04, 18.68, 18.5, 18.4,
  ])

  bins = smoothed_bins(short_dive(), each(6, 50))
  expect have_temperatures(bins, [19.05714; 7])
  expect bins.all(bin => bin.salinity.value.is_near(35.07636, 1e-5))
}

test "each reading in a window weighs the same" {
  bins = smoothed_bins(short_dive_with(19.0, 4.7), 1)
  expect have_temperatures(bins, [20.0, 19.6, 19.3, 19.0, 18.6, 18.4, 18.2])
  expect bins[1].conductivity.value.is_near(4.76, 1e-5)
  expect bins[2].conductivity.value.is_near(4.73, 1e-5)
  expect counts_of(bins) == List.filled_by(7, k => if k == 2 { [2, 2, 2] } else { [1, 1, 1] })
}

test "a window leaves out a missing conductivity, and a spike" {
  usual = smoothed_bins(short_dive(), 1)
  bins = smoothed_bins(short_dive_with(19.0, F64.nan()), 1)
  expect have_temperatures(bins, [20.0, 19.6, 19.3, 19.0, 18.6, 18.4, 18.2])
  expect bins.map(bin => (bin.conductivity, bin.salinity))
    == usual.map(bin => (bin.conductivity, bin.salinity))
  expect smoothed_bins(short_dive_with(30.0, each(4.7, F64.nan())), 1) == usual
}

test "a window takes nothing from another profile" {
  var samples = short_dive()
  for k in 0..7 {
    samples.time.push(5000.0 + 10.0 * F64(k))
    samples.pressure.push(6.5 - F64(k))
    samples.temperature.push(18.0)
    samples.conductivity.push(4.6)
  }

  expect smoothed_bins(samples, 1) == smoothed_bins(short_dive(), 1)
  expect have_temperatures(smoothed_bins(samples, 1, profile: 1), [18.0; 7])
}

// Returns the text of all that a report has but the values in its bins.
fn all_but_bin_values(take report: Report) -> Text {
  for edit profile in report.profiles {
    for edit bin in profile.bins {
      (bin.temperature.value, bin.conductivity.value, bin.salinity.value) = (0.0, 0.0, 0.0)
    }
  }

  "{report}"
}

test "smoothing blunts a thermocline, and changes nothing but the values in bins" {
  var usual = usual_record(), samples = usual_record()
  sharp = usual.clean(Settings { surface_pressure: 0.0 })
  blunt = samples.clean(Settings { surface_pressure: 0.0, smoothing: 2 })
  for (k, was, now) in [(22, 16.63, 16.34), (26, 12.0, 12.19)] {
    expect sharp.profiles[0].bins[k].temperature.value.is_near(was, 0.01)
    expect blunt.profiles[0].bins[k].temperature.value.is_near(now, 0.01)
  }

  expect all_but_bin_values(blunt) == all_but_bin_values(sharp) and samples == usual
}

test "any smoothing leaves the arrays and the rest of the report as they were" (seed: u32) {
  Voyage { samples, settings } = Voyage.new(seed)
  var usual = copy samples, smoothed = copy samples
  sharp = usual.clean(Settings { ..settings, smoothing: 0 })
  blunt = smoothed.clean(Settings { ..settings, smoothing: 1 + Int(seed) % 50 })
  expect all_but_bin_values(blunt) == all_but_bin_values(sharp) and smoothed.has_readings_of(usual)
}
