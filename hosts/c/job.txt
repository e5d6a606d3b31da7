20 profiles. Samples: 6018 dive, 7111 climb, 1344 surface, 527 stall
Source: estimated, with a lag error of 0.001 s
Applied: lag 1.20 s, heat fraction 0.080, heat time 15 s
Disagreement before: 0.101 C, 0.019 in salinity
Disagreement after: 0.003 C, 0.002 in salinity

  depth   first profile  second profile
 21.5 m   17.40   34.32   17.39   34.33
 22.5 m   16.63   34.35   16.60   34.35
 23.5 m   15.56   34.38   15.58   34.38
 24.5 m   14.41   34.41   14.39   34.42
 25.5 m   13.20   34.45   13.15   34.45
 26.5 m   12.00   34.49   12.01   34.49
 27.5 m   11.03   34.53   11.08   34.53
 28.5 m   10.35   34.56   10.37   34.56

A single dive, with that correction as the known one:
Source: known, with a lag error of inf s
Applied: lag 1.20 s, heat fraction 0.080, heat time 15 s
Disagreement before: 0.101 C, 0.019 in salinity
Disagreement after: 0.003 C, 0.002 in salinity
