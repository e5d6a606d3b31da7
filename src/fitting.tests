import random

import ./gaps { Gaps }
import ./missions { Mission }
import ./samples { Samples }
import ./trials { Trial }
import ./voyages { one_of }

fn fitted(samples: Samples, settings: Settings = Settings {}, held_lag: F64? = none) -> Correction {
  lag = held_lag else return estimate(samples.survey(), settings)
  estimate_and_refit(samples.survey(), settings, lag).refitted
}

// The plain way to cost a correction, which is to apply it.
fn disagreement_after(samples: Samples, correction: Correction) -> F64 {
  Trial.new(samples.survey(), correction).disagreement.overall
}

test "it recovers what the sensors were given" {
  mission = Mission {
    lag: each(0.3, 1.0, 4.0),
    heat_fraction: each(0.04, 0.2),
    heat_time: each(8.0, 30.0),
    jitter: 0.2,
    noise: 0.001,
  }

  found = fitted(mission.fly())
  expect found.lag.is_near(mission.lag, 0.03 * mission.lag)
  expect found.heat_fraction.is_near(mission.heat_fraction, 0.1 * mission.heat_fraction)
  expect found.heat_time.is_near(mission.heat_time, 0.1 * mission.heat_time)
}

test "it finds the lag at any usual rate of sampling" {
  mission = Mission { lag: 0.8, heat_fraction: 0.06, interval: each(0.125, 2.0, 5.0), noise: 0.001 }
  expect fitted(mission.fly()).lag.is_near(0.8, 0.05)
}

test "an internal wave averages out over many dives" {
  mission = Mission { dives: 40, interval: 2.0, lag: 1.0, heat_fraction: 0.1, wave: 1.0 }
  expect fitted(mission.fly()).lag.is_near(1.0, 0.15)
}

test "it finds the lag with no conductivity at all" {
  var samples = Mission { lag: 1.0 }.fly()
  samples.conductivity.fill(F64.nan())
  found = fitted(samples)
  expect found.lag.is_near(1.0, 0.02) and found.heat_fraction == 0.0
}

test "it keeps within the settings" {
  samples = Mission { dives: 1, lag: 2.0, heat_fraction: 0.2, heat_time: 30.0 }.fly()
  expect fitted(samples, Settings { max_lag: 0.5 }).lag == 0.5
  expect fitted(samples, Settings { max_heat_fraction: 0.1 }).heat_fraction == 0.1
  expect fitted(samples, Settings { max_heat_time: 10.0 }).heat_time <= 10.0
  expect fitted(samples, Settings { max_lag: 0.0, max_heat_fraction: 0.0 }) == Correction {}
}

test "no correction that's tried by brute force does noticeably better" {
  samples = Mission {
    dives: 2,
    interval: 2.0,
    lag: 1.0,
    heat_fraction: 0.1,
    noise: 0.002,
    wave: each(0.0, 0.3),
  }.fly()

  least = disagreement_after(samples, fitted(samples))
  for lag in [0.0, 0.5, 0.9, 1.0, 1.1, 1.5, 3.0] {
    for heat_fraction in [0.0, 0.05, 0.1, 0.15, 0.5] {
      for heat_time in [2.0, 7.0, 10.0, 14.0, 60.0] {
        expect least
          <= 1.01 * disagreement_after(samples, Correction { lag, heat_fraction, heat_time })
      }
    }
  }
}

test "a huge limit is as good as none" {
  limit = each(1e3, 1e9, 1e30, F64.max_value())
  settings = each(Settings { max_lag: limit }, Settings { max_heat_time: limit })
  mission = Mission {
    dives: 2,
    interval: 2.0,
    lag: each(0.5, 4.0),
    heat_fraction: each(0.04, 0.2),
    heat_time: each(8.0, 60.0),
    noise: 0.001,
  }

  samples = mission.fly()
  (found, usual) = (fitted(samples, settings), fitted(samples))
  expect found.lag.is_near(usual.lag, 0.01 * usual.lag)
  expect found.heat_fraction.is_near(usual.heat_fraction, 0.02 * usual.heat_fraction)
  expect found.heat_time.is_near(usual.heat_time, 0.02 * usual.heat_time)
}

test "the longest run ends at a gap" {
  (time, all) = ([0.0, 5.0, 11.0, 16.0, 21.0, 27.0], [0, 1, 2, 3, 4, 5].map(i => Size(i)))
  gaps = Gaps.new(6, 5.0)
  expect longest_run(time, all, gaps.runs(time, all)) == 10.0
  expect longest_run(time, [], gaps.runs(time, [])) == 0.0
  expect longest_run(time, all, gaps.and_before([3]).runs(time, all)) == 5.0
}

test "it looks as far as the settings allow" {
  samples = Mission { dives: 1, lag: 12.0 }.fly()
  expect fitted(samples, Settings { max_lag: 20.0 }).lag.is_near(12.0, 0.1)

  slow_wall = Mission { heat_fraction: 0.1, heat_time: 200.0 }.fly()
  expect fitted(slow_wall, Settings { max_heat_time: 400.0 }).heat_time.is_near(200.0, 10.0)
}

test "the stored heat's time constant is sought from half a second up" {
  heat_time = each(0.2, 0.6)
  samples = Mission { dives: 1, interval: 0.25, heat_fraction: 0.5, heat_time }.fly()
  found = fitted(samples, Settings { max_lag: 0.0, max_heat_fraction: 0.5 })
  expect found.heat_time.is_near(max(heat_time, 0.5), 0.01)
}

test "where the stored heat is held down, the lag is the best for what's allowed" {
  samples = Mission { dives: 2, interval: 2.0, lag: 3.0, heat_fraction: 0.1 }.fly()
  found = fitted(samples, Settings { max_heat_fraction: each(0.0, 0.05) })
  for change in [-0.05, 0.05] {
    nearby = Correction { ..found, lag: max(0.0, found.lag + change) }
    expect disagreement_after(samples, found) <= disagreement_after(samples, nearby)
  }
}

test "with the lag held at the true one, it recovers the stored heat" {
  mission = Mission {
    dives: 2,
    lag: each(0.0, 1.0, 4.0),
    heat_fraction: each(0.04, 0.3),
    heat_time: each(8.0, 30.0),
  }

  found = fitted(mission.fly(), held_lag: mission.lag)
  expect found.lag == mission.lag
  expect found.heat_fraction.is_near(mission.heat_fraction, 0.03 * mission.heat_fraction)
  expect found.heat_time.is_near(mission.heat_time, 0.03 * mission.heat_time)
}

test "with the lag held at a wrong one, the stored heat is the best for that" {
  samples = Mission { dives: 2, interval: 2.0, lag: 1.0, heat_fraction: 0.2 }.fly()
  lag = each(0.0, 0.5, 2.0)
  found = fitted(samples, held_lag: lag)
  expect found.lag == lag

  least = disagreement_after(samples, found)
  for heat_fraction in [0.0, 0.05, 0.1, 0.15, 0.2, 0.3, 0.5] {
    for heat_time in [2.0, 5.0, 7.0, 10.0, 14.0, 20.0, 60.0] {
      expect least
        <= 1.01 * disagreement_after(samples, Correction { lag, heat_fraction, heat_time })
    }
  }
}

test "with the lag held, it keeps within the settings" {
  samples = Mission { dives: 1, lag: 2.0, heat_fraction: 0.2, heat_time: 30.0 }.fly()
  expect fitted(samples, Settings { max_heat_fraction: 0.1 }, 2.0).heat_fraction == 0.1
  expect fitted(samples, Settings { max_heat_time: 10.0 }, 2.0).heat_time <= 10.0
  expect fitted(samples, Settings { max_heat_fraction: 0.0 }, 2.0) == Correction { lag: 2.0 }
}

test "with the lag held, a noisy thermometer isn't taken for stored heat" {
  lag = each(0.0, 1.5)
  samples = Mission { dives: 4, lag, noise: 0.02, seed: each(1..4) }.fly()
  expect fitted(samples, held_lag: lag).heat_fraction < 0.02
}

test "a lag is held even if its cost overflows" {
  lag = F64.max_value()
  expect fitted(Mission { dives: 1 }.fly(), Settings { max_lag: lag }, lag) == Correction { lag }
}

test "a refit doesn't change the estimate, and nor does the estimate change the refit" {
  samples = Mission { dives: 2, interval: 2.0, lag: 1.0, heat_fraction: 0.2, wave: 0.5 }.fly()
  both = estimate_and_refit(samples.survey(), Settings {}, 0.0)
  expect both.estimated == fitted(samples) and both.estimated.lag > 0.0

  // With no lag allowed, the estimate is the same fit as that refit, but has the model to itself.
  expect both.refitted == fitted(samples, Settings { max_lag: 0.0 })
}

// These limits are reached, and rounding could take an answer just past one.
test "a fit can be passed as known, whatever the limits" (seed: u32) {
  var rng = random.new(seed)
  samples =
    Mission { dives: 1, interval: 10.0, lag: 4.0, heat_fraction: 0.3, heat_time: 60.0 }.fly()
  scale = one_of(edit rng, [1e-320, 0.01, 1.0, 1.0, 1e300])
  settings = Settings {
    max_lag: scale * 5.0 * rng.float(),
    max_heat_fraction: min(scale, 1.0) * 0.4 * rng.float(),
    max_heat_time: scale * (1.0 + 70.0 * rng.float()),
  }

  for held_lag in [none, some(settings.max_lag)] {
    known = fitted(samples, settings, held_lag)
    expect Settings { ..settings, known }.first_invalid() is none
  }
}

test "in a long record, a cell that stores no heat is found to store none at all" {
  samples = Mission { dives: 60, lag: each(0.0, 1.5), noise: 0.002, seed: each(1..4) }.fly()
  expect fitted(samples).heat_fraction == 0.0
}
