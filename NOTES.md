# Notes

## Open questions
- **What is "the disagreement"?** SPEC.md doesn't define it. Here it's one number that takes in both temperature and salinity, each weighted by its effect on density. So a correction may give up a little of one for a larger gain in the other.
- **Does one correction serve a whole record?** Here it does, as for a pumped sensor. An unpumped cell's stored heat varies with the glider's speed, which the job doesn't pass.

## Rules that must always hold
1. Time and pressure are never altered.
2. Every sample is labeled as exactly one of dive, climb, surface or stall.
3. A correction is applied only if it reduces the disagreement between paired profiles.
4. A depth bin that no usable reading fell in stays empty.
5. A reading that's flagged as bad is left as it was, and a good one is never made impossible.
6. A call that's refused changes nothing.
