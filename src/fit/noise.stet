// Keeps the thermometer's noise from passing for slow sensors. The fit takes three precautions.
//
// 1. Salinity is worked out from temperature, so it has that noise in it. Correcting for stored
//    heat cancels up to 2 × heat_fraction of the noise's square, whether or not the cell holds any
//    heat. That credit is taken back, or in even water the fit would take the most heat that's
//    allowed.
// 2. The credit can only be estimated, and over a deep dive the margin for it would outweigh real
//    stored heat. So the fit's wall follows steadied temperatures, which have next to no noise.
// 3. Where only a few samples show a change, their noise could pass for any correction. So each
//    half has a doubt, which is a cost that's fixed by the thermometer's variance, and doesn't grow
//    with the record.

import /src/correction { Correction }
import /src/pairs { Match, Pair }
import /src/survey { Survey }
import /src/thermometer { Warming, is_plain }

import ./terms {
  Products, Terms, add_product, as_measured, differences, factors_of, per_lag, product,
}

// The noise is only an estimate, and too low a one would let some of it pass for stored heat.
const noise_margin = 2.0

// These keep a chance lag under about 0.3 s and a chance heat_fraction under 0.01. With ordinary
// noise, they're a thousandth of what a thermocline shows.
const lag_doubt = 2700.0
const heat_doubt = 1000.0

// Returns the usable temperatures, with each step that isn't plain replaced by what the rates give
// for it. They're free of noise in even water, but may drift, so only their changes are of use.
pub fn steadied(survey: Survey) -> List<F64> {
  Warming { samples, runs, intervals, rates, noise } = survey.warming
  temperature = survey.record.temperature
  var found = List<F64>(), removed = 0.0
  for run in runs {
    found.push(temperature[samples[run.start]] - removed)
    for k in run.start + 1..run.end {
      step = temperature[samples[k]] - temperature[samples[k - 1]]
      if not is_plain(step, noise[k]) {
        removed += step - intervals[k] * (rates[k - 1] + rates[k]) / 2.0
      }

      found.push(temperature[samples[k]] - removed)
    }
  }

  found
}

// Returns the noise that salinity's terms share with those of the steadied temperatures, in units
// of salinity. The stored heat can only cancel the noise that's left in what drives it.
pub fn shared(
  pairs: [Pair],
  salinity: fn(Size) -> Terms,
  steadied_temperature: fn(Size) -> Terms,
  salinity_per_degree: fn(Size) -> F64,
) -> Products {
  var products = [[0.0; 4]; 4]
  for pair in pairs {
    for k, each in pair.salinities {
      slope = salinity_per_degree(each.sample)
      var from_thermometer = noise_near(pair.salinities, k, steadied_temperature)
      for edit term in from_thermometer { term *= slope }
      add_product(edit products, noise_near(pair.salinities, k, salinity), from_thermometer)
    }
  }

  products
}

// Returns a sample of the noise in a pair's differences, near `matches[k]`. The ocean and the
// sensors' slowness change them smoothly from one match to the next, and noise doesn't.
fn noise_near(matches: [Match], k: Size, terms: fn(Size) -> Terms) -> Terms {
  // With too few matches to tell, it could all be noise.
  if matches.size < 3 { return differences(matches[k], terms) }

  // A second difference has six times the variance of the noise in it.
  middle = k.clamp(1, matches.size - 2)
  (above, below) =
    (differences(matches[middle - 1], terms), differences(matches[middle + 1], terms))
  var found = differences(matches[middle], terms)
  for n in 0..4 {
    found[n] = (above[n] - 2.0 * found[n] + below[n]) / 6.0.sqrt()
  }

  found
}

// Returns the most that the `shared` noise may add to the squared differences in salinity.
pub fn most_at(shared_noise: Products, lag: F64) -> F64 {
  factors = factors_of(Correction { lag })
  noise_margin * max(product(factors, shared_noise, factors), 0.0)
}

// Adds each half's doubt to the one product that's charged for that half alone.
pub fn add_doubts(edit temperature: Products, edit shared_noise: Products, warming: Warming) {
  variance = warming.noise.sum(noise => noise * noise) / F64(max(warming.samples.size, 1))

  // The cost has this product times the square of the lag.
  temperature[per_lag][per_lag] += lag_doubt * variance

  // It has the shared noise times heat_fraction, and this is the part that no lag changes.
  shared_noise[as_measured][as_measured] += heat_doubt * variance
}
