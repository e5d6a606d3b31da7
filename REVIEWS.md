# Reviews

## 2027-01-09, second review, at 7ae8634
**Two bugs were found,** each an answer that README.md rules out. This review looked where [the first](#2027-01-09-at-314e9ae) didn't.

Unless it says otherwise, the record is the tests' mission of three dives, with a lag of 1.5 s, a heat fraction of 0.08 and a heat time of 15 s, and the settings are the defaults.

### Bugs
**1. At 20 s apart, a glider that turns in the thermocline has its salinity made five times worse.**
- **Input:** a sample every 20 s, a lag of 1.2 s, no noise, and a temperature of 14 − 5 tanh((p − 58) / 4).
- **Right answer:** salinity no worse than it came in. README.md says that at 20 s apart "the readings still improve".
- **What it did:** it flagged the sound temperatures at 460 and 480 s into each dive as spikes, and applied a lag of 2.4 s and a heat fraction of 0.44, with a `lag_error` of about zero. Among readings that are flagged as good, salinity's worst error grew from 0.06 to 0.33, and its root mean square error from 0.013 to 0.051. The report has salinity's disagreement falling.
- **Also seen:** with ten dives and 10% of jitter in the interval, the root mean square error grew in 20 records of 20. With `temperature_spike` at 5 and `conductivity_spike` at 0.5, the first input's worst error goes out as 0.03. I saw no rule of NOTES.md broken, so the owner may prefer to change README.md's promise.

**2. A profile that begins just after a gap can lose its first sample, and a short one is lost whole.**
- **Input:** the short dive of TICKET.md, and the same dive again from 1,000 s, with `surface_pressure` at 0.
- **Right answer:** two dives, each with one reading in each of bins 0 to 6. Every reading is good, and the glider sinks at 0.1 dbar/s throughout. That's the answer if the second dive begins at 5,000 s. README.md says that longer gaps change nothing until that ends a profile or a pair, and here the shorter gap already ends the first dive, and there's no pair.
- **What it did:** it labeled the sample at 1,000 s as a stall, and left the second dive's bin 0 empty. With only the first six samples of each dive, the second is all stalls and has no profile, though it has one at 5,000 s.
- **Also seen:** in records of climbs alone or dives alone, below 2 dbar, it happened to every profile but the first. With samples 30 s apart, those climbs had 54 bins for 58. The test "no climb is invented where the sensor only runs on dives" expects this stall.

### What was tried
All of it called the released C library, on records from a separate simulator. No real glider's data was at hand.
- **Known answers:** 750 random oceans and flights, with up to three layers, inversions and noise. Also dives to 1,000 dbar, thin layers, turns in the thermocline, and records of one direction alone.
- **One argument at a time:** tight and huge limits on the fit, and time's origin from −10⁵ to 6 × 10¹⁰ s. The correction stayed the same. A month with a stuck thermometer took 3 s.
- **Faults:** ragged and repeated bursts, frozen sensors, small spikes, an offset in pressure, sensors whose clocks differ, merged rows and wrong units.
- **From C:** eight threads on small stacks, upward rounding, floating-point traps, `-ffast-math` and dirty memory all gave identical answers. Thousands of calls leaked nothing, and README.md's example compiles without warnings.

### For the owner to decide
Each of these follows the rules as written, and README.md's limits don't give it, or give only a milder case. In 1 to 6, wrong values go out flagged as good.
1. **One burst at the start can turn the whole record's flags inside out.** Make temperature 0 from 1 to 3 s, and again every 40 s. All 216 zeros are flagged as good, and 2,627 sound readings as spikes. In five of the six profiles, every bin with a temperature has 0 °C. Without the first three zeros, just the zeros are flagged.
2. **A ragged burst is only partly flagged.** Make temperature 10 from 120 to 124 s, and 0 from 125 to 129 s. Only the zeros are flagged, and bin 9 has 10 °C for 19. Ten random temperatures from 0 to 30 there left one over 5 °C wrong in 21 tries of 100. A bubble that drops conductivity by 1 S/m and fades with a time constant of 8 s gives a bin a salinity of 29.4 for 34.2.
3. **A frozen sensor isn't flagged.** Hold temperature from 220 to 229 s, and bin 24 has 15.5 °C for 14.3, and the whole record gets a lag of 1.07 s, with a `lag_error` of 0.02. Hold conductivity from 210 to 239 s, and a bin's salinity is 37.6 for 34.5. Hold pressure then, and a bin is 2 °C out.
4. **An offset in pressure puts air in the bins.** Give a conductivity of 0.0005 above 0.2 dbar, and add 1.2 dbar to every pressure. Each dive's bin 1 has a salinity of 15.2 for 34.2. Raising `surface_pressure` to 2.2 avoids it.
5. **Ordinary noise shrinks the lag on deep dives, and that estimate overrides a right `known`.** Dive to 1,000 dbar at 0.125 dbar/s, with the thermocline at 75 dbar, noise of 0.002 °C, and the true correction as `known`. The lag applied is 1.3 s at one sample a second, and 0.6 s at four, each with a `lag_error` under 0.001. At four, temperatures stay up to 0.15 °C out. NOTES.md warns of this only where the pairs show "little but noise".
6. **Long surfacings let a steady trend pass for a lag.** Take ten dives with perfect sensors, water that rises 1 dbar in each 2,000 s of flight, and a gap of 4,000 s at each surfacing, so that no climb is paired with the next dive. A lag of 1.04 s and a heat fraction of 1 are applied, with a `lag_error` of 0.01, and right temperatures go out 0.2 °C wrong. Without the gaps it's 0.04.
7. **Sound readings can be left out of the bins.** At 10 s apart, the core of a real cold layer, 4 exp(−((p − 40) / 2)²) °C colder, is flagged as a spike in every profile. Dives to 500 dbar that are sampled every 90 s below 200 have no bins there. If each time has two rows, and the first has only a pressure, every bin is empty.

## 2027-01-09, at 314e9ae
**No bug was found.** Every wrong answer below follows a rule in README.md or NOTES.md, so it's for the owner to decide.

### What was tried
All of it called the released C library, on records from a separate simulator. No real glider's data was at hand.
- **Known answers:** lags of 0 to 9.5 s, heat fractions of 0 to 0.9, samples 1/16 s to 60 s apart, dives to 1,000 dbar, and fresh and polar water. Also dives and climbs sampled at different rates, held readings, and sensors in air at the surface.
- **Profiles:** 3,000 random flights with hovers, turns under water, and noisy or coarse pressure. Each had the right number of dives and climbs, in the right order.
- **Damage:** 46,000 records with fill values, infinities, broken clocks and extreme settings. None panicked. The bins' counts, temperatures and salinities matched a separate calculation at a `smoothing` of 0, 1, 3 and 50, and `applied` was always accepted as `known`.
- **Size:** a month took under 5 s, even reversed, shuffled, repeated, full of ties or with huge limits.
- **From C:** null and empty arrays, zeroed settings, and overlapping arrays, which abort as README.md says.

### For the owner to decide
In each of these, wrong values go out flagged as good. Unless it says otherwise, the record is the tests' mission of three dives, with a lag of 1.5 s, a heat fraction of 0.08 and a heat time of 15 s, and the settings are the defaults.

**Not in README.md's limits,** worst first:
1. **After a surfacing in air, the wrong readings are flagged.** Float for 300 s between dives, with a conductivity of 0.0005 above 0.2 dbar. Make it 1 S/m low from 1,530 to 1,534 s, as a bubble would, 30 s into the second dive. The 28 good readings before the bubble are flagged as spikes, and the bubble isn't. Bins 1 to 3 have no salinity, and bin 4 has 26.0 for 34.2. If the cell stays wet, just the bubble is flagged. So the jump from air to water spoils the test for bursts in the first minute of every such dive.
2. **Waves pass for stored heat, and nothing says how sure that is.** Take five dives, a salinity of 31 + 2 tanh((p − 27) / 4), and a wave of 1.5 sin(2πt / 1082 + 2.1) dbar. The lag is rightly distrusted, but a refitted heat fraction of 0.14 is applied, and salinity's worst error grows from 0.10 to 0.43. With random periods and phases, 12 of 60 records went out over 20% worse in salinity. None did with the tests' weaker halocline.
3. **Temperature can give up more than "a little" for salinity.** Take ten dives, a salinity of 20 + 10 tanh((p − 27) / 4), as in a fjord, and sensors that are perfect but both read 1 s late. A lag of 3.6 s is applied, with a `lag_error` of about zero, since that comes from temperature alone. Temperature's worst error grows from 0.19 to 0.50 °C, and its disagreement from 0.10 to 0.27. Salinity's worst error falls from 0.38 to 0.10.
4. **A real thermocline that's faster than `max_warming` spoils the fit, and no jump is reported.** Take five dives, a lag of 0.5 s and a temperature of 14 − 5 tanh((p − 25) / 0.25). A heat fraction of 0.34 is applied, and salinities that aren't unsettled go out up to 0.87 wrong, where they came in 0.63 wrong. With `max_warming` at 10, it's 0.085, and they're within 0.08.
5. **A dropout that's just short of `max_gap` passes for a lag.** With perfect sensors, remove the samples from 745 to 800 s. A lag of 0.69 s is applied, with a `lag_error` of 0.44, and right temperatures all through the record go out up to 0.13 °C wrong. Over ten dives, such a dropout gives 0.2 s at most.
6. **Cleaning the same arrays again can apply `known` twice.** Take one dive, a wave of sin(t / 271 + 4) dbar, and the true correction as `known`. The first call brings back the true water, and the second puts it 0.28 °C out.

**Already in README.md or NOTES.md,** and seen again:

| Limit | Input | What goes out |
|-|-|-|
| A change too small for a jump | No samples from 100 to 119 s, then three temperatures of 0, as from a sensor that restarts | Nothing is flagged. A bin has −1.3 °C for 19, and the good 19.0 at 99 s becomes 17.7 |
| | The clock is set back 8 s at 225 s | A lag of 0.9 s, and a temperature that's 0.57 °C out |
| A long burst, or one at an end | Temperature is 0 from 300 to 399 s, or for the last 31 s | Bins of 0 °C for 9 or 19 |
| A fault in half of the pairs | Conductivity is 0.4 low from 461 to 959 s, and in the next climb | A lag of 10 s, with a `lag_error` of about zero. Sound temperatures go 1.6 °C out |
| Mild fouling | Six dives, and one climb 0.02 low | A lag of 0.86 s |
| A wave in step with the dives | Five dives, perfect sensors and a wave of 0.5 dbar | A lag of 3.6 s, and temperatures 0.68 °C out |
| Outliers are judged as measured | A lag of 5 s, with eight dives in mixed water and two not | No correction, so temperatures stay 0.9 °C out |
| No pairs, an unsure lag, or a right `known` turned down | Dives alone, ten dives with a wave of 1.5 dbar, or one with a wave of 2 | No correction, so temperatures stay about 0.29 °C out |
| Two dives are joined | A gap from 15 dbar in one dive to 55 in the next | One profile. At a `smoothing` of 50, the second dive's 9 °C is binned as 14.5 to 15.9 |
| A window takes from both sides of a gap | No samples from 181 to 279 s, and a `smoothing` of 20 | Bin 17 has 16.6 °C for 18.8, and bin 32 has 11.3 for 9.2 |
| Unsettled salinity is binned | No samples from 141 to 239 s | Salinity is 0.16 out. The sample is marked, but its bin isn't |
