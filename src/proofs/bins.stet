// What follows from the claim on `fill`, and what its proof knows of totals.

part of bins

// With no smoothing, a mean is of exactly the bin's own readings.
pub proof fn unsmoothed_bins_have_their_own_means(part: Part, bins: [Bin], at: Size) {
  require part.smoothing == 0, at < bins.size, part.is_binned_as(bins)

  claim part.has_own_mean(bins[at].temperature, :temperature, at)
  claim part.has_own_mean(bins[at].conductivity, :conductivity, at)
  claim part.has_own_mean(bins[at].salinity, :salinity, at)
}

spec fn Part.has_own_mean(self, mean: Mean, quantity: Quantity, bin: Int) -> Bool {
  end = @leg.last + 1
  mean.count == @count(quantity, bin, end)
    and if mean.count == 0 {
      mean.value.is_nan()
    } else {
      identical(mean.value, @sum(quantity, bin, end) / F64(mean.count))
    }
}

// Smoothing changes neither how many bins there are, nor their counts.
pub proof fn smoothing_keeps_counts(part: Part, smoothing: Int, bins: [Bin], others: [Bin]) {
  require part.is_binned_as(bins), Part { ..part, smoothing }.is_binned_as(others)

  claim have_same_counts(bins, others)
}

pub spec fn have_same_counts(bins: [Bin], others: [Bin]) -> Bool {
  bins.size == others.size and every b, bin in bins {
    bin.temperature.count == others[b].temperature.count
      and bin.conductivity.count == others[b].conductivity.count
      and bin.salinity.count == others[b].salinity.count
  }
}

spec fn Part.has_totals(self, totals: [Totals]) -> Bool {
  every b, total in totals { @adds_up_to(total, b, @leg.last + 1) }
}

spec fn Part.pools_to(self, window: Totals, first: Int, last: Int) -> Bool {
  window.temperature_count == @window_count(:temperature, first, last)
    and window.salinity_count == @window_count(:conductivity, first, last)
    and window.salinity_count == @window_count(:salinity, first, last)
    and identical(window.temperature, @window_sum(:temperature, first, last))
    and identical(window.conductivity, @window_sum(:conductivity, first, last))
    and identical(window.salinity, @window_sum(:salinity, first, last))
}
