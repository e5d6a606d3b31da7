// The figures behind the limits in README.md. These tests show what the library gets wrong, so one
// that fails may mean that a limit has been mended.

import /src/missions { Mission, deep_dives, layered, sparse_turns, true_temperature }
import /src/samples { profiled, spikes_in }

test "a wave that's in step with the dives fools lag_error" {
  var measured = Mission { dives: 10 }.fly()
  measured.conductivity.fill(F64.nan())
  for i, time in measured.time {
    lift = 0.5 * (360.0 * time / 960.0).to_radians().sin()
    measured.temperature[i] = true_temperature(measured.pressure[i] - lift)
  }

  // Dives and climbs meet the thermocline 1 dbar apart, which they close at 0.27 dbar/s.
  report = measured.clean()
  expect report.lag_error < 0.001 and report.source == :estimated
  expect report.applied.lag.is_near(1.0 / 0.27, 0.1)
}

test "at a turn in the thermocline, a reading may be 3 °C wrong and pass" {
  (error, count) = each((3.0, 0), (4.0, 1))
  var samples = sparse_turns.fly()
  samples.temperature[22] -= error
  expect spikes_in(samples.clean()).size == count
}

test "sparser turns in the thermocline have their salinity made worse, and then get spikes" {
  measured = Mission { ..sparse_turns, interval: 25.0 }.fly()
  var samples = copy measured, sparser = Mission { ..sparse_turns, interval: 30.0 }.fly()
  among = profiled(samples.clean())
  expect sparse_turns.errors(measured, among).salinity.worst.is_near(0.14, 0.005)
  expect sparse_turns.errors(samples, among).salinity.worst.is_near(0.23, 0.005)
  expect spikes_in(sparser.clean()).size == 6
}

test "layers can still pass for noise, and those that the samples can't follow sway the lag" {
  (mission, lag) = each(
    (layered(0.05, 1.0, 3.0), 0.7),
    (Mission { ..layered(0.02, 1.7, 5.0), gradient: 0.05 }, 1.4),
    (Mission { ..layered(0.02, 1.7, 5.0), gradient: 0.03 }, 0.2),
    (layered(0.1, 1.7, 5.0), 1.1),
    (Mission { ..layered(0.1, 1.7, 5.0), gradient: 0.1 }, 4.1),
  )

  var samples = mission.fly()
  report = samples.clean()
  expect report.applied.lag.is_near(lag, 0.05) and report.lag_error < 0.001
}

test "noise of 0.01 °C or more shrinks the lag" {
  (noise, lag) = each((0.01, 1.44), (0.02, 1.36), (0.05, 0.92))
  var samples = Mission { ..deep_dives, noise }.fly()
  expect samples.clean().applied.lag.is_near(lag, 0.04)
}

test "noise that's hidden by coarse readings shrinks the lag" {
  var samples = Mission { ..deep_dives, interval: 0.25 }.fly()
  for edit temperature in samples.temperature {
    temperature = (100.0 * temperature).round() / 100.0
  }

  expect samples.clean().applied.lag.is_near(0.9, 0.05)
}

test "where samples are sparse, a noisy thermometer can pass for a slow one" {
  (noise, worst) = each((0.02, 0.3), (0.05, 0.8))
  lags = List.filled_by(20, seed => {
    var samples = Mission { gradient: 0.1, interval: 5.0, noise, seed }.fly()
    samples.clean().applied.lag
  })

  expect (lags.max_by(lag => lag) else panic("there are 20")).is_near(worst, 0.05)
}
