# Reviews

## 2027-01-09, at 314e9ae
**No bug was found.** Every wrong answer below follows a rule in README.md or NOTES.md, so it's for the owner to decide.

### What was tried
All of it called the released C library, on records from a separate simulator. No real glider's data was at hand.
- **Known answers:** lags of 0 to 9.5 s, heat fractions of 0 to 0.9, samples 1/16 s to 60 s apart, dives to 1,000 dbar, and fresh and polar water. Also dives and climbs sampled at different rates, held readings, and sensors in air at the surface.
- **Profiles:** 3,000 random flights with hovers, turns under water, and noisy or coarse pressure. Each had the right number of dives and climbs, in the right order.
- **Damage:** 46,000 records with fill values, infinities, broken clocks and extreme settings. None panicked. The bins' counts, temperatures and salinities matched a separate calculation at a `smoothing` of 0, 1, 3 and 50, and `applied` was always accepted as `known`.
- **Size:** a month took under 5 s, even reversed, shuffled, repeated, full of ties or with huge limits.
- **From C:** null and empty arrays, zeroed settings, and overlapping arrays, which abort as README.md says.

### For the owner to decide
In each of these, wrong values go out flagged as good. Unless it says otherwise, the record is the tests' mission of three dives, with a lag of 1.5 s, a heat fraction of 0.08 and a heat time of 15 s, and the settings are the defaults.

**Not in README.md's limits,** worst first:
1. **After a surfacing in air, the wrong readings are flagged.** Float for 300 s between dives, with a conductivity of 0.0005 above 0.2 dbar. Make it 1 S/m low from 1,530 to 1,534 s, as a bubble would, 30 s into the second dive. The 28 good readings before the bubble are flagged as spikes, and the bubble isn't. Bins 1 to 3 have no salinity, and bin 4 has 26.0 for 34.2. If the cell stays wet, just the bubble is flagged. So the jump from air to water spoils the test for bursts in the first minute of every such dive.
2. **Waves pass for stored heat, and nothing says how sure that is.** Take five dives, a salinity of 31 + 2 tanh((p − 27) / 4), and a wave of 1.5 sin(2πt / 1082 + 2.1) dbar. The lag is rightly distrusted, but a refitted heat fraction of 0.14 is applied, and salinity's worst error grows from 0.10 to 0.43. With random periods and phases, 12 of 60 records went out over 20% worse in salinity. None did with the tests' weaker halocline.
3. **Temperature can give up more than "a little" for salinity.** Take ten dives, a salinity of 20 + 10 tanh((p − 27) / 4), as in a fjord, and sensors that are perfect but both read 1 s late. A lag of 3.6 s is applied, with a `lag_error` of about zero, since that comes from temperature alone. Temperature's worst error grows from 0.19 to 0.50 °C, and its disagreement from 0.10 to 0.27. Salinity's worst error falls from 0.38 to 0.10.
4. **A real thermocline that's faster than `max_warming` spoils the fit, and no jump is reported.** Take five dives, a lag of 0.5 s and a temperature of 14 − 5 tanh((p − 25) / 0.25). A heat fraction of 0.34 is applied, and salinities that aren't unsettled go out up to 0.87 wrong, where they came in 0.63 wrong. With `max_warming` at 10, it's 0.085, and they're within 0.08.
5. **A dropout that's just short of `max_gap` passes for a lag.** With perfect sensors, remove the samples from 745 to 800 s. A lag of 0.69 s is applied, with a `lag_error` of 0.44, and right temperatures all through the record go out up to 0.13 °C wrong. Over ten dives, such a dropout gives 0.2 s at most.
6. **Cleaning the same arrays again can apply `known` twice.** Take one dive, a wave of sin(t / 271 + 4) dbar, and the true correction as `known`. The first call brings back the true water, and the second puts it 0.28 °C out.

**Already in README.md or NOTES.md,** and seen again:

| Limit | Input | What goes out |
|-|-|-|
| A change too small for a jump | No samples from 100 to 119 s, then three temperatures of 0, as from a sensor that restarts | Nothing is flagged. A bin has −1.3 °C for 19, and the good 19.0 at 99 s becomes 17.7 |
| | The clock is set back 8 s at 225 s | A lag of 0.9 s, and a temperature that's 0.57 °C out |
| A long burst, or one at an end | Temperature is 0 from 300 to 399 s, or for the last 31 s | Bins of 0 °C for 9 or 19 |
| A fault in half of the pairs | Conductivity is 0.4 low from 461 to 959 s, and in the next climb | A lag of 10 s, with a `lag_error` of about zero. Sound temperatures go 1.6 °C out |
| Mild fouling | Six dives, and one climb 0.02 low | A lag of 0.86 s |
| A wave in step with the dives | Five dives, perfect sensors and a wave of 0.5 dbar | A lag of 3.6 s, and temperatures 0.68 °C out |
| Outliers are judged as measured | A lag of 5 s, with eight dives in mixed water and two not | No correction, so temperatures stay 0.9 °C out |
| No pairs, an unsure lag, or a right `known` turned down | Dives alone, ten dives with a wave of 1.5 dbar, or one with a wave of 2 | No correction, so temperatures stay about 0.29 °C out |
| Two dives are joined | A gap from 15 dbar in one dive to 55 in the next | One profile. At a `smoothing` of 50, the second dive's 9 °C is binned as 14.5 to 15.9 |
| A window takes from both sides of a gap | No samples from 181 to 279 s, and a `smoothing` of 20 | Bin 17 has 16.6 °C for 18.8, and bin 32 has 11.3 for 9.2 |
| Unsettled salinity is binned | No samples from 141 to 239 s | Salinity is 0.16 out. The sample is marked, but its bin isn't |
