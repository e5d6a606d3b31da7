# Notes

## Open questions
None.

## Rules that must always hold
1. Time and pressure are never altered.
2. Every sample is labeled as exactly one of dive, climb, surface or stall.
3. A correction, from any source, is applied only if it reduces the disagreement between paired profiles.
4. A bin takes only its own profile's usable readings, and none from a stall. If none fell in it, it stays empty, and that goes for each quantity by itself. Its means are exactly those of the readings within `smoothing` bins of it, and `smoothing` changes nothing else that goes out.
5. A reading that's flagged as bad is never changed, and has no part in the correction or the bins. That includes a flagged burst, and any conductivity under 0.002 S/m, which is never good. A good reading is never made impossible.
6. A call that's refused changes nothing.
7. The report is true of what went out: the profiles agree with the labels, the bins with the readings, and `applied` with how the readings changed.
8. No rate, spike test, stored heat or interpolation reaches across a gap, including a jump that counts as one. A sensor's spike test comes before its own jumps are known.
9. With fewer than `min_pairs` pairs that count, readings change by exactly the known correction or not at all.
10. A lag that's applied is exactly the known one, or an estimate whose `lag_error` is at most `max_lag_error`.
11. A report's `applied` can always be passed as `known`, with the other settings unchanged.
12. A profile doesn't lose its first sample to a gap before it.

## Other rules
### The call
- Arrays of different sizes are refused before the settings are looked at. Of several bad settings, the earliest field is named.
- Each number of `known` is from zero to its limit: `max_lag`, `max_heat_fraction` or `max_heat_time`. Its heat time is above zero exactly if its heat fraction is. `max_lag_error` is above zero, and may be infinite, which trusts even an infinite `lag_error`.

### Flags
- A reading is out of range unless pressure is -5 to 12,000 dbar, temperature is -3 to 45 °C, and conductivity is 0.002 to 10 S/m.
- Times needn't be in order. The fewest samples that spoil the order are flagged, and of two with the same time the first is kept. Samples are never sorted.
- Pressure's spikes, bursts and jumps are found before the other sensors' readings are looked at. No spike test is repeated.
- A *spike* is one or two readings that stand clear of most of their four nearest neighbors. Neighbors count in twos, one on each side, and only within `max_gap` of it, with no gap between. The allowance is `temperature_spike`, `conductivity_spike`, or for pressure 1 dbar plus 0.5 dbar for each second between the readings.
- Each of the two readings at an end of the record or of a gap is also a spike if it stands clear of the next good one further in, by the usual allowance plus twice what the slope beyond that one explains. That takes four readings with no gap. A true step just there is flagged too.
- A *turn* is a top or a bottom, by `min_span`, among a sensor's readings with no gap, and isn't the first or last of them. Each turn is approached from before and then from after. A temperature or conductivity that would be a spike is good if it follows the trend behind it, and is from two readings short of the turn to one past it. The last two before an end or a gap may be up to four past. One that's cleared counts as good for the next.
- That trend is against pressure, and runs from the reading just behind to the first of the next two whose pressure differs from it by more than a third of the distance to be carried. There's none if a spike comes first. A reading follows it if it has changed from the one just behind by anything from nothing to twice what the trend gives, or is within the usual allowance of that.
- After a sensor's spike test, a *jump* is a change between neighboring good readings, with no gap between them, of more than: 5 dbar plus 0.5 dbar a second, `temperature_spike` plus `max_warming` a second, or `conductivity_spike` plus a tenth of `max_warming` a second.
- A sensor's jumps are taken in order. If the next goes the other way, and the good readings just outside the two are at most `max_gap` apart, the good ones between are a *burst*. They're flagged as spikes, and both jumps are used up. If there's then a jump between the two good readings, it's one that's left, and isn't paired with another. A burst of temperature or conductivity may have a jump in pressure inside it. A jump that's left in conductivity is no gap.

### Profiles and bins
- A profile never runs through the surface, so it begins or ends at `surface_pressure`.
- A gap that a profile spans counts toward its `min_span`. Profiles on either side of any other gap are still paired, up to `max_pause`.
- The sample at a turn ends a profile, or is a stall. But if pressure has stayed within `min_span` of it since a gap, the glider may have turned in the gap. Then it begins the next profile, if it's moving that way, and counts toward `min_span`. If a wiggle just after a gap would still leave a profile short, the profile begins at the wiggle's extreme, as at a record's start.
- A sample with no good time or pressure takes the label of the last one that has them, even just after a profile's last sample. At either end of the record, or in a gap, it's a stall, unless the gap begins and ends at the surface.
- A bin's salinity is the mean of its samples' salinities. A window for `smoothing` goes by depth alone, as a bin does. Empty bins count toward its width, and it takes readings from both sides of them, or of a gap that the profile spans.

### Pairs
- A profile is paired with the next if that goes the other way. Each sample of the one with fewer samples is compared with the other, interpolated to the same pressure. Where a profile has several samples at one pressure, only the middle one counts.
- A pair counts toward `min_pairs`, outlier or not, if the shallowest and deepest pressures at which its temperatures are compared are at least `min_span` apart. With too few, the report still has `estimated`, `lag_error`, the flags and the bins.
- The disagreement is the root mean square of √((0.2 ΔT)² + (0.8 ΔS)²), which is about each one's effect on density in kg/m³. It's one number, so a correction may make temperature much worse for a larger gain in salinity, or the reverse.
- Outliers are judged as measured, before any correction. They don't count toward the fit, the disagreement or `pair_count`, but their profiles are still corrected and binned.
- For `lag_error`, the n pairs of `pair_count` are numbered from 0 in order of time. With g the lesser of n and 10, pair k is in group k × g / n, rounded down. Each group is left out in turn, to find the lag that would make the other pairs' temperatures alone disagree least, whatever its size or sign, and ignoring temperature's range. `lag_error` is the square root of (g − 1) / g times the sum of those lags' squared differences from their mean. It's infinite if n is under 2, or if any of those lags isn't unique.

### Corrections
- Noise isn't taken for a change in the water:
  - It's measured for each run of usable temperatures without a gap, from the quietest quarter of its blocks of eight samples. That takes 35 samples, at most 16 s apart, and otherwise it's zero. If over three quarters of a run's samples, but for its ends, have their two neighbors more than 6.5 s apart, it's 0.003 °C at most for the whole run.
  - Of windows of 0.5, 1, 2 and so on up to 64 s, one is *plain* if its rate times its length is at least 40 times the noise, at the sample or a neighbor in its run. The rate of warming is that of the window before the first plain one, or of 0.5 s if that's plain. If none is, it's zero, so noise in even water leaves `lag_error` infinite.
  - Neither an estimate nor a refit gives stored heat credit for cancelling noise, and noise in even water doesn't count against either half. Where the pairs show little but noise, the fit finds too small a correction, or none. A best heat fraction of 0.0005 or less is taken as none.
- In an estimate or a refit, the stored heat keeps to the settings' limits. Its time constant is sought from 0.5 s up to `max_heat_time`, but not beyond the longest run of samples without a gap, or 120 s, whichever is more. After a gap, the cell is taken to hold none.
- Of an estimate, the lag alone, the stored heat alone and then both are tried, and each is taken only if it beats the best so far by `min_improvement`. If a refitted or known correction is turned down, nothing else is tried. `proposed` and its `source` are reported even if nothing is applied.
- Readings at the surface and in stalls are corrected too. One that would be corrected out of its range stays as it was measured, and isn't flagged as corrected.
