// Estimates the correction that best reconciles the pairs. It only proposes one: what's applied is
// decided from the corrected readings themselves.
//
// The search is here. fit/model.stet says what a correction would cost, and fit/noise.stet keeps
// the thermometer's noise out of that.

import ./correction { Correction }
import ./fit/model { Cost, Model }
import ./gaps { Run }
import ./search { extra_narrowings, minimize }
import ./settings { Settings }
import ./survey { Survey }

// The search for heat_time begins at this many seconds. A faster wall would pass for a lag.
const min_heat_time = 0.5

// In a long record, a cell that stores no heat shows less than this by chance. Refining and trying
// that would double the time that a call takes.
const min_heat_fraction = 0.0005

// Each step of a search for heat_time takes a pass over the record. The rough search finds it to
// within about 15%, and the fine one 0.5%. An error of a few percent would show up in the lag.
data Effort { scans: Size, narrowings: Size }

const usual_rough_effort = Effort { scans: 8, narrowings: 4 }
const fine_effort = Effort { scans: 2, narrowings: 9 }

// The searches' efforts suit limits of up to these many seconds. A wider range gets more, so that a
// job which passes a huge number for "no limit" gets as good a fit.
const usual_max_lag = 10.0
const usual_max_heat_time = 120.0

// Returns the best correction within the settings' limits.
pub fn estimate(survey: Survey, settings: Settings) -> Correction {
  var model = Model.new(survey)
  bounds = Bounds.new(survey, settings)
  rough = search(edit model, bounds, bounds.rough_effort())
  refine(edit model, bounds, rough)
}

pub data Fit { estimated: Correction, refitted: Correction }

// Returns the same estimate, and also the best correction that has exactly this lag.
pub fn estimate_and_refit(survey: Survey, settings: Settings, lag: F64) -> Fit {
  claim identical(result.refitted.lag, lag)

  var model = Model.new(survey)
  free = Bounds.new(survey, settings)
  held = Bounds { ..free, lag: :held(lag) }

  // Refining changes the model, so both rough searches come first, and share most of their passes.
  rough = search(edit model, free, free.rough_effort())
  rough_refit = search(edit model, held, held.rough_effort())
  estimated = refine(edit model, free, rough)
  Fit { estimated, refitted: refine(edit model, held, rough_refit) }
}

// The corrections that a search chooses among. Their heat_time is from `shortest` to `longest`.
data Bounds { lag: Lag, max_heat_fraction: F64, shortest: F64, longest: F64 }

type Lag = up_to(F64) | held(F64)

fn Bounds.new(survey: Survey, settings: Settings) -> Bounds {
  // Walls that are slower than the longest run of samples all look much alike, so aren't searched.
  duration = longest_run(survey.record.time, survey.warming.samples, survey.warming.runs)
  Bounds {
    lag: :up_to(settings.max_lag),
    max_heat_fraction: settings.max_heat_fraction,
    shortest: min(min_heat_time, settings.max_heat_time),
    longest: min(settings.max_heat_time, max(duration, usual_max_heat_time)),
  }
}

// Returns the most seconds that `samples` go on for without a gap.
fn longest_run(time: [F64], samples: [Size], runs: [Run]) -> F64 {
  durations = runs.map(run => time[samples[run.end - 1]] - time[samples[run.start]])
  durations.max_by(seconds => seconds) else 0.0
}

// Returns the effort that scans the range of heat_time at least as closely as the usual one.
fn Bounds.rough_effort(self) -> Effort {
  width = (@longest.ln() - @shortest.ln()) / (usual_max_heat_time.ln() - min_heat_time.ln())
  scans = (F64(usual_rough_effort.scans) * max(width, 1.0)).ceil().to_int(1, 1100)
    else panic("both ends are finite and above zero")
  Effort { ..usual_rough_effort, scans }
}

// Returns the correction within the bounds that costs least.
fn search(edit model: Model, bounds: Bounds, effort: Effort) -> Correction {
  claim if bounds.lag is :held(lag) { identical(result.lag, lag) }

  Bounds { shortest, longest, .. } = bounds
  var best = Correction {}, least = F64.infinity()
  if bounds.lag is :held(lag) { best.lag = lag }

  _ = minimize(shortest.ln(), longest.ln(), effort.scans, effort.narrowings, log_heat_time => {
    cost = model.cost(log_heat_time.exp().clamp(shortest, longest))  // It may round to outside.
    correction = cost.best_with_lag(best_lag(cost, bounds), bounds.max_heat_fraction)
    found = cost.of(correction)
    if found < least { (best, least) = (correction, found) }
    found
  })

  best
}

fn best_lag(cost: Cost, bounds: Bounds) -> F64 {
  match bounds.lag {
    :held(lag) => lag
    :up_to(max_lag) => {
      narrowings = 16 + extra_narrowings(max_lag / usual_max_lag)
      minimize(0.0, max_lag, 100, narrowings, lag => {
        cost.of(cost.best_with_lag(lag, bounds.max_heat_fraction))
      })
    }
  }
}

// Much stored heat makes the first order too coarse, and would bias the lag by several percent. So
// this makes the model exact at the rough answer, and searches again around it.
fn refine(edit model: Model, bounds: Bounds, rough: Correction) -> Correction {
  if rough.heat_fraction <= min_heat_fraction { return Correction { lag: rough.lag } }

  model.make_exact_at(rough)
  shortest = max(bounds.shortest, rough.heat_time / 1.25)
  longest = min(bounds.longest, rough.heat_time * 1.25)
  search(edit model, Bounds { ..bounds, shortest, longest }, fine_effort)
}
