// Says how sure the lag is, by how far it moves when some of the pairs are left out. This is the
// grouped jackknife. A sensor's lag is the same in every pair, and an internal wave's isn't.

import ./survey { Survey }

// Neighboring pairs share a profile and often a wave, so they're left out together.
const max_groups = 10

// Returns the lag's standard error in seconds, which is infinite if the pairs can't show it.
pub fn lag_error(survey: Survey) -> F64 {
  claim survey.pairs.size >= 2 or result == F64.infinity()

  if survey.pairs.size < 2 { return F64.infinity() }

  groups = grouped_sums(survey)
  lags = List.filled_by(groups.size, k => best_lag(groups[..k] + groups[k + 1..]))
  if not lags.all(lag => lag.is_finite()) { return F64.infinity() }

  count = F64(lags.size)
  mean = lags.sum() / count
  ((count - 1.0) / count * lags.sum(lag => (lag - mean).powi(2))).sqrt()
}

// A lag makes each difference in temperature t + lag × w, where w is the difference in warming.
// These are the sums of t × w and of w², over a group's matches.
data Sums { products: F64 = 0.0, squares: F64 = 0.0 }

fn grouped_sums(survey: Survey) -> List<Sums> {
  Survey { record, pairs, .. } = survey
  rates = survey.by_sample(survey.warming.rates)
  count = min(pairs.size, max_groups)
  var groups = List.filled(count, Sums {})
  for k, pair in pairs {
    edit sums = groups[k * count / pairs.size]
    for each in pair.temperatures {
      per_lag = each.difference(i => rates[i])
      sums.products += each.difference(i => record.temperature[i]) * per_lag
      sums.squares += per_lag * per_lag
    }
  }

  groups
}

// Returns the lag that leaves these groups the least sum of squares. It isn't finite if every lag
// does as well.
//
// The groups are added up afresh. Taking one from the total would leave only rounding error, where
// that one has nearly all of the warming.
fn best_lag(groups: [Sums]) -> F64 {
  -groups.sum(sums => sums.products) / groups.sum(sums => sums.squares)
}
