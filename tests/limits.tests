// The figures behind the limits in README.md. These tests show what the library gets wrong, so one
// that fails may mean that a limit has been mended.

import /src/correction { Correction }
import /src/missions {
  Halocline, Mission, at, deep_dives, during, is_right, layered, sparse_turns, true_temperature,
  usual_mission, usual_record, usual_sensors,
}
import /src/quality
import /src/samples { Samples, counts_of, profiled, spikes_in }
import /src/settings { Settings }

test "a wave that's in step with the dives fools lag_error" {
  var measured = Mission { dives: 10 }.fly()
  measured.conductivity.fill(F64.nan())
  for i, time in measured.time {
    lift = 0.5 * (360.0 * time / 960.0).to_radians().sin()
    measured.temperature[i] = true_temperature(measured.pressure[i] - lift)
  }

  // Dives and climbs meet the thermocline 1 dbar apart, which they close at 0.27 dbar/s.
  report = measured.clean()
  expect report.lag_error < 0.001 and report.source == :estimated
  expect report.applied.lag.is_near(1.0 / 0.27, 0.1)
}

test "at a turn in the thermocline, a reading may be 3 °C wrong and pass" {
  (error, count) = each((3.0, 0), (4.0, 1))
  var samples = sparse_turns.fly()
  samples.temperature[22] -= error
  expect spikes_in(samples.clean()).size == count
}

test "sparser turns in the thermocline have their salinity made worse, and then get spikes" {
  measured = Mission { ..sparse_turns, interval: 25.0 }.fly()
  var samples = copy measured, sparser = Mission { ..sparse_turns, interval: 30.0 }.fly()
  among = profiled(samples.clean())
  expect sparse_turns.errors(measured, among).salinity.worst.is_near(0.14, 0.005)
  expect sparse_turns.errors(samples, among).salinity.worst.is_near(0.23, 0.005)
  expect spikes_in(sparser.clean()).size == 6
}

test "layers can still pass for noise, and those that the samples can't follow sway the lag" {
  (mission, lag) = each(
    (layered(0.05, 1.0, 3.0), 0.7),
    (Mission { ..layered(0.02, 1.7, 5.0), gradient: 0.05 }, 1.4),
    (Mission { ..layered(0.02, 1.7, 5.0), gradient: 0.03 }, 0.2),
    (layered(0.1, 1.7, 5.0), 1.1),
    (Mission { ..layered(0.1, 1.7, 5.0), gradient: 0.1 }, 4.1),
  )

  var samples = mission.fly()
  report = samples.clean()
  expect report.applied.lag.is_near(lag, 0.05) and report.lag_error < 0.001
}

test "noise of 0.01 °C or more shrinks the lag" {
  (noise, lag) = each((0.01, 1.44), (0.02, 1.36), (0.05, 0.92))
  var samples = Mission { ..deep_dives, noise }.fly()
  expect samples.clean().applied.lag.is_near(lag, 0.04)
}

test "noise that's hidden by coarse readings shrinks the lag" {
  var samples = Mission { ..deep_dives, interval: 0.25 }.fly()
  for edit temperature in samples.temperature {
    temperature = (100.0 * temperature).round() / 100.0
  }

  expect samples.clean().applied.lag.is_near(0.9, 0.05)
}

test "where samples are sparse, a noisy thermometer can pass for a slow one" {
  (noise, worst) = each((0.02, 0.3), (0.05, 0.8))
  lags = List.filled_by(20, seed => {
    var samples = Mission { gradient: 0.1, interval: 5.0, noise, seed }.fly()
    samples.clean().applied.lag
  })

  expect (lags.max_by(lag => lag) else panic("there are 20")).is_near(worst, 0.05)
}

// Returns the usual record with three temperatures of zero from that second, and again every 40 s.
// It also returns where they are.
fn with_bursts(from: Size) -> (Samples, List<Size>) {
  var samples = usual_record()
  zeros = during(from, 2880).filter(i => (i - at(from)) % 40 < 3)
  for i in zeros { samples.temperature[i] = 0.0 }
  (samples, zeros)
}

test "repeated bursts are flagged, unless one at the start turns the flags inside out" {
  (later, later_zeros) = with_bursts(from: 41)
  usual = later.report()
  expect later_zeros.size == 213 and spikes_in(usual) == later_zeros and is_right(usual.applied)

  (measured, zeros) = with_bursts(from: 1)
  var samples = copy measured
  flags = samples.clean().flags
  expect zeros.size == 216 and zeros.all(i => flags[i].temperature is :good)
  expect flags.count(f => f.temperature is :spike) == 2627 and samples.has_readings_of(measured)
}

test "a ragged burst is only partly flagged" {
  var samples = usual_record()
  for i in during(120, 124) { samples.temperature[i] = 10.0 }
  for i in during(125, 129) { samples.temperature[i] = 0.0 }
  expect spikes_in(samples.report()) == during(125, 129)
}

test "a frozen thermometer isn't flagged, and shrinks the lag" {
  var samples = usual_record()
  held = samples.temperature[at(220)]
  for i in during(220, 229) { samples.temperature[i] = held }
  report = samples.report()
  expect spikes_in(report) == [] and report.source == :estimated
  expect report.applied.lag.is_near(1.07, 0.01)
}

test "of two rows with the same time, the second is lost even if it has the readings" {
  var measured = usual_record().only(during(1, 2880).flat_map(i => [i, i]))
  for i in 0..measured.time.size by 2 {
    (measured.temperature[i], measured.conductivity[i]) = (F64.nan(), F64.nan())
  }

  var samples = copy measured
  report = samples.clean()
  expect quality.select(report.flags, f => f.time is :out_of_order)
    == measured.all().filter(i => i % 2 == 1)
  expect report.profiles.size == 6
  expect report.profiles.all(profile => counts_of(profile.bins).all(counts => counts == [0, 0, 0]))
  expect report.source == :nothing and samples.has_readings_of(measured)
}

test "cleaning the same arrays again can apply a known correction twice" {
  mission = Mission { ..usual_mission, dives: 1, wave: -2.0 }
  var samples = mission.fly()
  settings = Settings { known: usual_sensors }
  expect samples.clean(settings).applied == usual_sensors
  expect mission.errors(samples).temperature.worst < 0.001
  expect samples.clean(settings).applied == usual_sensors
  expect mission.errors(samples).temperature.worst.is_near(0.27, 0.01)
}

test "a real thin layer is flagged in every profile, where samples are sparse" {
  var samples = Mission { interval: 10.0 }.fly()
  for i, pressure in samples.pressure {
    samples.temperature[i] -= 4.0 * (-((pressure - 40.0) / 2.0).powi(2)).exp()
  }

  expect spikes_in(samples.report()).size == 12
}

test "a thermocline that's faster than max_warming spoils the fit" {
  (max_warming, heat_fraction) = each((1.0, 0.34), (10.0, 0.085))
  samples = Mission { ..usual_mission, dives: 5, lag: 0.5, thermocline_width: 0.25 }.fly()
  applied = samples.report(Settings { max_warming }).applied
  expect applied.heat_fraction.is_near(heat_fraction, 0.005)
}

test "in a strong halocline, a refit among waves can make salinity worse" {
  halocline = Halocline { middle: 31.0, change: 2.0, width: 4.0 }
  mission = Mission { ..usual_mission, dives: 4, wave: -2.0, halocline }
  var samples = mission.fly()
  expect mission.errors(samples).salinity.worst.is_near(0.09, 0.005)
  expect samples.clean().source == :refitted
  expect mission.errors(samples).salinity.worst.is_near(0.16, 0.005)
}

test "in a fjord, temperature can give up much for salinity" {
  mission = Mission { dives: 10, halocline: Halocline { middle: 20.0, change: 10.0, width: 4.0 } }

  // The sensors are perfect, but both read 1 s late.
  var samples = mission.fly()
  for i in reverse 1..samples.time.size {
    samples.temperature[i] = samples.temperature[i - 1]
    samples.conductivity[i] = samples.conductivity[i - 1]
  }

  before = mission.errors(samples)
  expect samples.clean().lag_error < 0.001
  after = mission.errors(samples)
  expect before.temperature.worst.is_near(0.19, 0.01) and after.temperature.worst.is_near(0.5, 0.01)
  expect before.salinity.worst.is_near(0.38, 0.01) and after.salinity.worst.is_near(0.1, 0.01)
}

test "a known lag without stored heat can make a single dive's salinity worse" {
  mission = Mission { ..usual_mission, dives: 1, heat_fraction: 0.105, heat_time: 8.0 }
  var samples = mission.fly()
  before = mission.errors(samples)
  expect samples.clean(Settings { known: Correction { lag: 1.5 } }).applied.lag == 1.5
  expect mission.errors(samples).salinity.worst > before.salinity.worst
}

test "a steady trend passes for a lag, where surfacings are too long to pair across" {
  var samples = Mission { dives: 10 }.fly()
  samples.conductivity.fill(F64.nan())
  for i, edit time in samples.time {
    samples.temperature[i] = true_temperature(samples.pressure[i] + time / 2000.0)
    time += 4000.0 * (time / 960.0).floor()
  }

  report = samples.report()
  expect report.applied.lag.is_near(1.0, 0.1) and report.lag_error < 0.02
}

test "a dropout that's just short of max_gap passes for a lag" {
  expect Mission {}.fly().without(745, 800).report().applied.lag.is_near(0.66, 0.01)
}

test "a lag that's neither sure nor known is left in" {
  report = Mission { ..usual_mission, dives: 10, wave: 1.5 }.fly().report()
  expect report.lag_error.is_near(1.5, 0.05) and report.applied.lag == 0.0
}

test "a clock that's set back too little for a jump shrinks the lag" {
  var samples = usual_record()
  for edit time in samples.time[at(225)..] { time -= 8.0 }
  expect samples.report().applied.lag.is_near(0.9, 0.05)
}

test "mild fouling is kept, and so is fouling in most of the pairs" {
  (dives, climbs, error, lag) = each((6, 1, 0.02, 0.86), (3, 2, 0.4, 10.0))
  var samples = usual_record(dives)
  for n in 0..climbs {
    for i in during(960 * n + 461, 960 * n + 959) { samples.conductivity[i] -= error }
  }

  report = samples.report()
  expect report.outliers == [] and report.applied.lag.is_near(lag, 0.01)
}

test "two dives are joined, where a gap between them looks like slow sinking" {
  samples = usual_record().without(161, 1380)
  expect samples.report().profiles.size == 4

  stricter = each(Settings { min_speed: 0.05 }, Settings { max_pause: 600.0 })
  expect samples.report(stricter).profiles.size == 5
}
