// Says how much the pairs would disagree after a correction, without applying it.
//
// For one heat_time, the squared disagreement is a polynomial in lag and heat_fraction, whose
// coefficients take one pass over the record. So only the search for heat_time has to go back to
// the samples.

import /src/correction { Correction }
import /src/pairs { density_per_degree, density_per_salinity }
import /src/record { Record }
import /src/seawater
import /src/sensors { follow_wall }
import /src/survey { Survey }
import /src/thermometer { Warming }

import ./noise
import ./terms { Products, Terms, add_squares, factors_of, product }

pub type Model {
  survey: read Survey,
  // These two have an item for each usable temperature, as the survey's warming does.
  steadied: List<F64>,
  salinity_per_degree: List<F64>,
  // Salinity's terms at every sample of the record. Only those that have a salinity are read.
  salinity_terms: List<Terms>,
  // These two don't depend on heat_time.
  temperature_products: Products,
  shared_noise: Products,
  // The costs that have been worked out, since salinity's first terms last changed.
  costs: List<Cost> = [],
}

pub fn Model.new(survey: Survey) -> Model {
  Survey { record, warming, pairs, .. } = survey
  steadied = noise.steadied(survey)
  salinity_per_degree = warming.samples.map(i => salinity_slope(record, i))
  salinity_terms = unheated_salinity_terms(survey, salinity_per_degree)

  (rate_at, steadied_at) = (survey.by_sample(warming.rates), survey.by_sample(steadied))
  var temperature_products = temperature_squares(survey, rate_at)
  var shared_noise = noise.shared(
    pairs,
    i => salinity_terms[i],
    i => [steadied_at[i], rate_at[i], 0.0, 0.0],
    i => salinity_slope(record, i),
  )

  noise.add_doubts(edit temperature_products, edit shared_noise, warming)
  Model {
    survey,
    steadied,
    salinity_per_degree,
    salinity_terms,
    temperature_products,
    shared_noise,
  }
}

// Returns how much the salinity that's worked out for a sample changes with its temperature.
fn salinity_slope(record: Record, i: Size) -> F64 {
  step = 0.001
  warmer =
    seawater.salinity(record.conductivity[i], record.temperature[i] + step, record.pressure[i])
  (warmer - record.salinity(i)) / step
}

// Returns salinity's terms at each sample. Those of the stored heat wait for `set_heat_time`.
fn unheated_salinity_terms(survey: Survey, per_degree: [F64]) -> List<Terms> {
  var terms = List.filled(survey.record.size(), [0.0; 4])
  for k, i in survey.warming.samples {
    terms[i] = [survey.record.salinity(i), per_degree[k] * survey.warming.rates[k], 0.0, 0.0]
  }

  terms
}

fn temperature_squares(survey: Survey, rate_at: [F64]) -> Products {
  temperature = survey.record.temperature
  var products = [[0.0; 4]; 4]
  for pair in survey.pairs {
    add_squares(edit products, pair.temperatures, i => [temperature[i], rate_at[i], 0.0, 0.0])
  }

  products
}

// Adds to each sample's first term whatever the formula misses for this correction.
pub fn Model.make_exact_at(edit self, correction: Correction) {
  @costs.clear()
  @set_heat_time(correction.heat_time)
  readings = sensors.correct(@survey, correction)
  (corrected, factors) = (readings.of(@survey.record), factors_of(correction))
  for i in @survey.warming.samples {
    exact = corrected.salinity(i)
    edit terms = @salinity_terms[i]
    terms[0] = exact - factors[1] * terms[1] - factors[2] * terms[2] - factors[3] * terms[3]
  }
}

fn Model.set_heat_time(edit self, heat_time: F64) {
  // The wall's response is linear, so its response to the corrected temperature is the sum of those
  // to the measured one and to what the lag adds. They share one pass, which is most of a fit's
  // time.
  Warming { samples, intervals, rates, .. } = @survey.warming
  var measured = 0.0, per_lag = 0.0
  follow_wall(intervals, heat_time, (k, step) => {
    measured = step.next_excess(measured, @steadied[k] - @steadied[k - 1])
    per_lag = step.next_excess(per_lag, rates[k] - rates[k - 1])
    edit terms = @salinity_terms[samples[k]]
    terms[2] = -@salinity_per_degree[k] * measured
    terms[3] = -@salinity_per_degree[k] * per_lag
  })
}

pub fn Model.cost(edit self, heat_time: F64) -> Cost {
  if @costs.first_where(cost => cost.heat_time == heat_time) is some(cost) { return cost }

  @set_heat_time(heat_time)
  var salinity = [[0.0; 4]; 4]
  for pair in @survey.pairs {
    add_squares(edit salinity, pair.salinities, i => @salinity_terms[i])
  }

  cost = Cost {
    heat_time,
    temperature: @temperature_products,
    salinity,
    shared_noise: @shared_noise,
  }

  @costs.push(cost)
  cost
}

// The disagreement as a function of lag and heat_fraction, for one heat_time.
pub type Cost { heat_time: F64, temperature: Products, salinity: Products, shared_noise: Products }

// Returns the sum of the squared differences in density that a correction would leave, if it
// cancelled no noise.
pub fn Cost.of(self, correction: Correction) -> F64 {
  factors = factors_of(correction)
  cancelled = 2.0 * correction.heat_fraction * noise.most_at(@shared_noise, correction.lag)
  density_per_degree.powi(2) * product(factors, @temperature, factors)
    + density_per_salinity.powi(2) * (product(factors, @salinity, factors) + cancelled)
}

// For a fixed lag, the cost is a parabola in heat_fraction.
pub fn Cost.best_with_lag(self, lag: F64, max_heat_fraction: F64) -> Correction {
  (unheated, heat) = ([1.0, lag, 0.0, 0.0], [0.0, 0.0, 1.0, lag])
  slope = product(unheated, @salinity, heat) + noise.most_at(@shared_noise, lag)
  fraction = -slope / product(heat, @salinity, heat)

  // The fraction is NaN if there are no salinities, or the temperature never changed.
  if not (fraction > 0.0 and max_heat_fraction > 0.0) { return Correction { lag } }
  Correction { lag, heat_fraction: min(fraction, max_heat_fraction), heat_time: @heat_time }
}
