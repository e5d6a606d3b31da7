# Notes

## Open questions
- **What is "the disagreement"?** SPEC.md doesn't define it. Here it's one number that takes in both temperature and salinity, each weighted by its effect on density. So a correction may give up a little of one for a larger gain in the other.
- **Does one correction serve a whole record?** Here it does, as for a pumped sensor. An unpumped cell's stored heat varies with the glider's speed, which the job doesn't pass.
- **Should a short record be corrected?** One pair is enough here, as SPEC.md asks only that the disagreement falls. With few pairs, though, a real change in the ocean can pass for a lag. The report gives the number of pairs.
- **May a profile span a gap?** Here it may, unless the gap is longer than `max_pause`, and the pressure that it covers in the gap counts toward `min_span`. If the glider climbed unseen and dove again to about the same depth, the two dives become one.

## Rules that must always hold
1. Time and pressure are never altered.
2. Every sample is labeled as exactly one of dive, climb, surface or stall.
3. A correction is applied only if it reduces the disagreement between paired profiles.
4. A depth bin that no usable reading fell in stays empty.
5. A reading that's flagged as bad is left as it was, and a good one is never made impossible.
6. A call that's refused changes nothing.
7. The report is true of what went out: the profiles agree with the labels, the bins with the readings, and `applied` with how the readings changed.
8. No rate, spike test, stored heat or interpolation reaches across a gap.

## Other rules
- A reading is out of range unless pressure is -5 to 12,000 dbar, temperature is -3 to 45 °C, and conductivity is above 0 and at most 10 S/m.
- Times needn't be in order. The fewest samples that spoil the order are flagged, and of two with the same time the first is kept. Samples are never sorted.
- A spike is one or two readings that stand clear of most of their four nearest neighbors. Neighbors count in twos, one on each side, and only within `max_gap` of it. So three bad readings in a row pass.
- Each of the two readings at an end of the record or of a gap is also a spike if it stands clear of the next good one further in, by the usual allowance plus twice what the slope beyond that one explains. That takes four readings with no gap. A true step just there is flagged too.
- Pressure's allowance for a spike is 1 dbar, plus 0.5 dbar for each second between the readings.
- A sample's temperature is used only if its time and pressure are good, and its conductivity only if its temperature is good too.
- A profile never runs through the surface, so it begins or ends at `surface_pressure`.
- A sample with no good time or pressure takes the label of the last one that has them, even just after a profile's last sample. At either end of the record, or in a gap, it's a stall, unless the gap begins and ends at the surface.
- Bins leave out stalls and flagged readings. A bin's salinity is the mean of its samples' salinities.
- A profile is paired with the next if that goes the other way. Each sample of the one with fewer samples is compared with the other, interpolated to the same pressure. Where a profile has several samples at one pressure, only the middle one counts.
- Readings at the surface and in stalls are corrected too. One that would be corrected out of its range stays as it was measured, and isn't flagged as corrected.
- The lag alone, the stored heat alone and then both are tried, and each is taken only if it beats the best so far by `min_improvement`.
- The fit gives stored heat no credit for cancelling the thermometer's noise. Where the pairs show little but noise, it finds too small a correction, or none.
- Outlying pairs don't count toward the fit or the disagreement, but their profiles are still corrected and binned, and their readings aren't flagged.
- The stored heat's time constant is sought from 0.5 s up to `max_heat_time`, but not beyond the longest run of samples without a gap, or 120 s, whichever is more. After a gap, the cell is taken to hold none.
