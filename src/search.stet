// Returns the number from `low` to `high` that costs least, of those it tries.
//
// It scans the range in `scans` even steps, since the cost may have several dips, and then narrows
// in on the best by golden sections, `narrowings` times. A tie goes to the first that was tried, so
// a flat cost gives `low`.
pub fn minimize(low: F64, high: F64, scans: Size, narrowings: Size, cost: fn(F64) -> F64) -> F64 {
  require low <= high, scans > 0

  step = (high - low) / F64(scans)
  var best = low, least = cost(low)
  for n in 1..=scans {
    x = min(low + step * F64(n), high)
    found = cost(x)
    if found < least { (best, least) = (x, found) }
  }

  var left = max(low, best - step), right = min(high, best + step)
  for _ in 0..narrowings {
    x = best + golden_section * if right - best > best - left { right - best } else { left - best }
    found = cost(x)
    if found < least {
      if x > best { left = best } else { right = best }
      (best, least) = (x, found)
    } else if x > best {
      right = x
    } else {
      left = x
    }
  }

  best
}

// Returns how many more narrowings keep a search as precise, if its range is `ratio` times as wide.
pub fn extra_narrowings(ratio: F64) -> Size {
  if ratio <= 1.0 { return 0 }
  (ratio.ln() / -(1.0 - golden_section).ln()).ceil().to_int(0, 1500)
    else panic("the ratio is finite")
}

const golden_section = 0.381966011250105
