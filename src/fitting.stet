// Estimates the correction that best reconciles the pairs. It only proposes one: what's applied is
// decided from the corrected readings themselves.
//
// A correction is small, so at each sample, to first order,
//
//   temperature = measured + lag × warming
//   salinity    = a + lag × b + heat_fraction × (c + lag × d)
//
// where only c and d depend on heat_time. For one heat_time, the squared disagreement is then a
// polynomial in the other two, whose coefficients take one pass over the record. So only the search
// for heat_time has to go back to the samples.
//
// Salinity is worked out from temperature, so it has the thermometer's noise in it. Correcting for
// stored heat cancels up to 2 × heat_fraction of that noise's square, whether or not the cell holds
// any heat. The fit gives no credit for that, or in even water it would always take the most heat
// that's allowed. That noise can only be estimated, and over a deep dive the margin for it would
// outweigh real stored heat. So the fit's wall follows steadied temperatures, which have next to
// none.

import ./correction { Correction }
import ./gaps { Run }
import ./pairs { Match, density_per_degree, density_per_salinity }
import ./record { Record }
import ./search { extra_narrowings, minimize }
import ./seawater
import ./sensors { follow_wall }
import ./settings { Settings }
import ./survey { Survey }
import ./thermometer { Warming }

// The search for heat_time begins at this many seconds. A faster wall would pass for a lag.
const min_heat_time = 0.5

// In a long record, a cell that stores no heat shows less than this by chance. Refining and trying
// that would double the time that a call takes.
const min_heat_fraction = 0.0005

// Each step of a search for heat_time takes a pass over the record. The rough search finds it to
// within about 15%, and the fine one 0.5%. An error of a few percent would show up in the lag.
data Effort { scans: Size, narrowings: Size }

const usual_rough_effort = Effort { scans: 8, narrowings: 4 }
const fine_effort = Effort { scans: 2, narrowings: 9 }

// The searches' efforts suit limits of up to these many seconds. A wider range gets more, so that a
// job which passes a huge number for "no limit" gets as good a fit.
const usual_max_lag = 10.0
const usual_max_heat_time = 120.0

// Returns the best correction within the settings' limits.
pub fn estimate(survey: Survey, settings: Settings) -> Correction {
  var model = Model.new(survey)
  bounds = Bounds.new(survey, settings)
  rough = search(edit model, bounds, bounds.rough_effort())
  refine(edit model, bounds, rough)
}

pub data Fit { estimated: Correction, refitted: Correction }

// Returns the same estimate, and also the best correction that has exactly this lag.
pub fn estimate_and_refit(survey: Survey, settings: Settings, lag: F64) -> Fit {
  claim identical(result.refitted.lag, lag)

  var model = Model.new(survey)
  free = Bounds.new(survey, settings)
  held = Bounds { ..free, lag: :held(lag) }

  // Refining changes the model, so both rough searches come first, and share most of their passes.
  rough = search(edit model, free, free.rough_effort())
  rough_refit = search(edit model, held, held.rough_effort())
  estimated = refine(edit model, free, rough)
  Fit { estimated, refitted: refine(edit model, held, rough_refit) }
}

// The corrections that a search chooses among. Their heat_time is from `shortest` to `longest`.
data Bounds { lag: Lag, max_heat_fraction: F64, shortest: F64, longest: F64 }

type Lag = up_to(F64) | held(F64)

fn Bounds.new(survey: Survey, settings: Settings) -> Bounds {
  // Walls that are slower than the longest run of samples all look much alike, so aren't searched.
  duration = longest_run(survey.record.time, survey.warming.samples, survey.warming.runs)
  Bounds {
    lag: :up_to(settings.max_lag),
    max_heat_fraction: settings.max_heat_fraction,
    shortest: min(min_heat_time, settings.max_heat_time),
    longest: min(settings.max_heat_time, max(duration, usual_max_heat_time)),
  }
}

// Returns the most seconds that `samples` go on for without a gap.
fn longest_run(time: [F64], samples: [Size], runs: [Run]) -> F64 {
  durations = runs.map(run => time[samples[run.end - 1]] - time[samples[run.start]])
  durations.max_by(seconds => seconds) else 0.0
}

// Returns the effort that scans the range of heat_time at least as closely as the usual one.
fn Bounds.rough_effort(self) -> Effort {
  width = (@longest.ln() - @shortest.ln()) / (usual_max_heat_time.ln() - min_heat_time.ln())
  scans = (F64(usual_rough_effort.scans) * max(width, 1.0)).ceil().to_int(1, 1100)
    else panic("both ends are finite and above zero")
  Effort { ..usual_rough_effort, scans }
}

// Returns the correction within the bounds that costs least.
fn search(edit model: Model, bounds: Bounds, effort: Effort) -> Correction {
  claim if bounds.lag is :held(lag) { identical(result.lag, lag) }

  Bounds { shortest, longest, .. } = bounds
  var best = Correction {}, least = F64.infinity()
  if bounds.lag is :held(lag) { best.lag = lag }

  _ = minimize(shortest.ln(), longest.ln(), effort.scans, effort.narrowings, log_heat_time => {
    cost = model.cost(log_heat_time.exp().clamp(shortest, longest))  // It may round to outside.
    correction = cost.best_with_lag(best_lag(cost, bounds), bounds.max_heat_fraction)
    found = cost.of(correction)
    if found < least { (best, least) = (correction, found) }
    found
  })

  best
}

fn best_lag(cost: Cost, bounds: Bounds) -> F64 {
  match bounds.lag {
    :held(lag) => lag
    :up_to(max_lag) => {
      narrowings = 16 + extra_narrowings(max_lag / usual_max_lag)
      minimize(0.0, max_lag, 100, narrowings, lag => {
        cost.of(cost.best_with_lag(lag, bounds.max_heat_fraction))
      })
    }
  }
}

// Much stored heat makes the first order too coarse, and would bias the lag by several percent. So
// this makes the model exact at the rough answer, and searches again around it.
fn refine(edit model: Model, bounds: Bounds, rough: Correction) -> Correction {
  if rough.heat_fraction <= min_heat_fraction { return Correction { lag: rough.lag } }

  model.make_exact_at(rough)
  shortest = max(bounds.shortest, rough.heat_time / 1.25)
  longest = min(bounds.longest, rough.heat_time * 1.25)
  search(edit model, Bounds { ..bounds, shortest, longest }, fine_effort)
}

// The four terms of a formula above, at one sample.
type Terms = [F64; 4]

// For each two terms, the sum over all matches of the product of their differences.
type Products = [[F64; 4]; 4]

type Model {
  survey: read Survey,
  // These have an item for each of the warming's samples.
  steadied: List<F64>,
  salinity_per_degree: List<F64>,
  // Salinity's terms at every sample of the record. Only those that have a salinity are read.
  salinity_terms: List<Terms>,
  temperature_products: Products,
  // The noise that salinity's terms share with temperature's, in units of salinity.
  noise_products: Products,
  // The costs that have been worked out, since salinity's first terms last changed.
  costs: List<Cost> = [],
}

// Where only a few samples show a change, their noise could pass for any correction. So each half
// has a cost that's fixed by the thermometer's variance, and doesn't grow with the record. These
// keep a chance lag under about 0.3 s and a chance heat_fraction under 0.01. With ordinary noise,
// they're a thousandth of what a thermocline shows.
const lag_doubt = 2700.0
const heat_doubt = 1000.0

fn Model.new(survey: Survey) -> Model {
  Survey { record, warming, pairs, .. } = survey
  samples = warming.samples
  salinity_per_degree = samples.map(i => salinity_slope(record, i))

  var temperature_terms = List.filled(record.size(), [0.0; 4])
  var salinity_terms = List.filled(record.size(), [0.0; 4])
  for k, i in samples {
    temperature_terms[i] = [record.temperature[i], warming.rates[k], 0.0, 0.0]
    salinity_terms[i] = [record.salinity(i), salinity_per_degree[k] * warming.rates[k], 0.0, 0.0]
  }

  var temperature_products = [[0.0; 4]; 4], noise_products = [[0.0; 4]; 4]
  for pair in pairs {
    add_products(edit temperature_products, pair.temperatures, temperature_terms)
  }

  // The stored heat can only cancel the noise that's left in the temperatures which drive it.
  steadied = warming.steadied(record.temperature)
  for k, i in samples { temperature_terms[i][0] = steadied[k] }
  for pair in pairs {
    for k, each in pair.salinities {
      slope = salinity_slope(record, each.sample)
      var from_thermometer = noise(pair.salinities, k, temperature_terms)
      for edit term in from_thermometer { term *= slope }
      add_product(edit noise_products, noise(pair.salinities, k, salinity_terms), from_thermometer)
    }
  }

  variance = warming.noise.sum(noise => noise * noise) / F64(max(samples.size, 1))
  temperature_products[1][1] += lag_doubt * variance
  noise_products[0][0] += heat_doubt * variance

  Model {
    survey,
    steadied,
    salinity_per_degree,
    salinity_terms,
    temperature_products,
    noise_products,
  }
}

// Returns how much the salinity that's worked out for a sample changes with its temperature.
fn salinity_slope(record: Record, i: Size) -> F64 {
  step = 0.001
  warmer =
    seawater.salinity(record.conductivity[i], record.temperature[i] + step, record.pressure[i])
  (warmer - record.salinity(i)) / step
}

// Adds to each sample's first term whatever the formula misses for this correction.
fn Model.make_exact_at(edit self, correction: Correction) {
  @costs.clear()
  @set_heat_time(correction.heat_time)
  readings = sensors.correct(@survey, correction)
  (corrected, factors) = (readings.of(@survey.record), factors_of(correction))
  for i in @survey.warming.samples {
    exact = corrected.salinity(i)
    edit terms = @salinity_terms[i]
    terms[0] = exact - factors[1] * terms[1] - factors[2] * terms[2] - factors[3] * terms[3]
  }
}

fn Model.set_heat_time(edit self, heat_time: F64) {
  // The wall's response is linear, so its response to the corrected temperature is the sum of those
  // to the measured one and to what the lag adds. They share one pass, which is most of a fit's
  // time.
  Warming { samples, intervals, rates, .. } = @survey.warming
  var measured = 0.0, per_lag = 0.0
  follow_wall(intervals, heat_time, (k, step) => {
    measured = step.next_excess(measured, @steadied[k] - @steadied[k - 1])
    per_lag = step.next_excess(per_lag, rates[k] - rates[k - 1])
    edit terms = @salinity_terms[samples[k]]
    terms[2] = -@salinity_per_degree[k] * measured
    terms[3] = -@salinity_per_degree[k] * per_lag
  })
}

fn Model.cost(edit self, heat_time: F64) -> Cost {
  if @costs.first_where(cost => cost.heat_time == heat_time) is some(cost) { return cost }

  @set_heat_time(heat_time)
  var salinity = [[0.0; 4]; 4]
  for pair in @survey.pairs {
    add_products(edit salinity, pair.salinities, @salinity_terms)
  }

  cost = Cost { heat_time, temperature: @temperature_products, salinity, noise: @noise_products }
  @costs.push(cost)
  cost
}

fn add_products(edit products: Products, matches: [Match], terms: [Terms]) {
  for each in matches {
    found = differences(each, terms)
    add_product(edit products, found, found)
  }
}

fn add_product(edit products: Products, left: Terms, right: Terms) {
  for row in 0..4 {
    for column in 0..4 { products[row][column] += left[row] * right[column] }
  }
}

fn differences(at: Match, terms: [Terms]) -> Terms {
  var found = [0.0; 4]
  for n in 0..4 { found[n] = at.difference(i => terms[i][n]) }
  found
}

// Returns a sample of the noise in a pair's differences, near `matches[k]`. The ocean and the
// sensors' slowness change them smoothly from one match to the next, and noise doesn't.
fn noise(matches: [Match], k: Size, terms: [Terms]) -> Terms {
  // With too few matches to tell, it could all be noise.
  if matches.size < 3 { return differences(matches[k], terms) }

  // A second difference has six times the variance of the noise in it.
  middle = k.clamp(1, matches.size - 2)
  (above, below) =
    (differences(matches[middle - 1], terms), differences(matches[middle + 1], terms))
  var found = differences(matches[middle], terms)
  for n in 0..4 {
    found[n] = (above[n] - 2.0 * found[n] + below[n]) / 6.0.sqrt()
  }

  found
}

// The disagreement as a function of lag and heat_fraction, for one heat_time.
data Cost { heat_time: F64, temperature: Products, salinity: Products, noise: Products }

// Returns the sum of the squared differences in density that a correction would leave, if it
// cancelled no noise.
fn Cost.of(self, correction: Correction) -> F64 {
  factors = factors_of(correction)
  cancelled = 2.0 * correction.heat_fraction * @noise_at(correction.lag)
  density_per_degree.powi(2) * product(factors, @temperature, factors)
    + density_per_salinity.powi(2) * (product(factors, @salinity, factors) + cancelled)
}

// The noise is only an estimate, and too low a one would let some of it pass for stored heat.
const noise_margin = 2.0

// Returns the most that the thermometer's noise may add to the squared differences in salinity.
fn Cost.noise_at(self, lag: F64) -> F64 {
  factors = factors_of(Correction { lag })
  noise_margin * max(product(factors, @noise, factors), 0.0)
}

// For a fixed lag, the cost is a parabola in heat_fraction.
fn Cost.best_with_lag(self, lag: F64, max_heat_fraction: F64) -> Correction {
  (unheated, heat) = ([1.0, lag, 0.0, 0.0], [0.0, 0.0, 1.0, lag])
  fraction = -(product(unheated, @salinity, heat) + @noise_at(lag)) / product(heat, @salinity, heat)

  // The fraction is NaN if there are no salinities, or the temperature never changed.
  if not (fraction > 0.0 and max_heat_fraction > 0.0) { return Correction { lag } }
  Correction { lag, heat_fraction: min(fraction, max_heat_fraction), heat_time: @heat_time }
}

// Returns what each of the four terms is multiplied by.
fn factors_of(correction: Correction) -> Terms {
  [1.0, correction.lag, correction.heat_fraction, correction.heat_fraction * correction.lag]
}

fn product(left: Terms, products: Products, right: Terms) -> F64 {
  var sum = 0.0
  for row in 0..4 {
    for column in 0..4 { sum += left[row] * products[row][column] * right[column] }
  }

  sum
}
