// A turn in the thermocline isn't taken for a spike, and a spike at a turn is still found.

import random

import /src/missions { Mission, at, sparse_turns, usual_mission, usual_record }
import /src/samples { Column, Samples, profiled, spikes_in }
import /src/voyages { one_of }

test "a turn in the thermocline has no spike, and its salinity improves" {
  interval = each(10.0, 15.0, 20.0)
  measured = Mission { ..sparse_turns, interval }.fly()
  var samples = copy measured
  report = samples.clean()
  expect spikes_in(report) == []

  before = sparse_turns.errors(measured, profiled(report)).salinity.worst
  after = sparse_turns.errors(samples, profiled(report)).salinity.worst
  expect after < before
  if interval == 20.0 {
    expect before.is_near(0.10, 0.005) and after < 0.05 and report.applied.lag.is_near(1.9, 0.05)
  }
}

test "a wild reading at a turn in the thermocline is the only spike" {
  var samples = sparse_turns.fly()
  (column, wild) = each((Column.temperature, 0.0), (:temperature, 30.0), (:conductivity, 1.0))
  expect samples.time[22] == 460.0
  samples.column(column)[22] = wild
  report = samples.clean()
  expect spikes_in(report) == [22]
  expect (report.flags[22].temperature is :spike) == (column is :temperature)
  expect (report.flags[22].conductivity is :spike) == (column is :conductivity)
}

test "a small spike at a turn in even water is still a spike" {
  var samples = usual_record()
  samples.temperature[at(460)] += 1.5
  expect spikes_in(samples.clean()) == [at(460)]
}

test "a peak that would be cleared at a turn is a spike where the glider doesn't turn" {
  var samples = sparse_turns.fly()
  samples.pressure = samples.time.map(time => 0.15 * time)
  expect spikes_in(samples.clean()) == [22, 23, 70, 71, 118, 119]
}

// A glider that never waits, and turns in or near the thermocline at its top or its bottom.
fn some_turns(edit rng: random.Rng) -> Mission {
  Mission {
    ..sparse_turns,
    wait: 0.0,
    top: 10.0,
    bottom: 60.0 + 3.0 * rng.float(),
    thermocline: one_of(edit rng, [10.0, 60.0]) - 6.0 + 12.0 * rng.float(),
    interval: 5.0 + 13.0 * rng.float(),
    jitter: 0.1,
    noise: 0.002,
    seed: rng.below(1_000_000),
  }
}

// Returns the first sample after the second dive's top or bottom, whichever has the thermocline.
fn after_turn(mission: Mission, samples: Samples) -> Size {
  span = mission.bottom - mission.top
  (down, up) = (span / mission.sinking, span / mission.rising)
  turn = down + up + if mission.thermocline > 30.0 { down } else { 0.0 }
  samples.time.partition_point(time => time < turn)
}

test "no sound reading is a spike at a turn, even with a gap just before or after it" (seed: u32) {
  var rng = random.new(seed)
  mission = some_turns(edit rng)
  var samples = mission.fly()
  (turn, kept) = (after_turn(mission, samples), 1 + rng.below(4))
  match rng.below(3) {
    0 => samples.time[turn + kept..turn + kept + 14].fill(F64.nan())
    1 => samples.time[turn - kept - 14..turn - kept].fill(F64.nan())
    else => {}
  }

  expect spikes_in(samples.clean()) == []
}

fn expect_wild_readings_found(seed: Int) {
  var rng = random.new(seed)
  mission = some_turns(edit rng)
  var samples = mission.fly()
  first = after_turn(mission, samples) - 1 - rng.below(2)
  wild = List.filled_by(1 + rng.below(2), k => Size(first + 1 + k))
  (column, value) = [
    (Column.temperature, 0.0),
    (:temperature, 30.0),
    (:conductivity, 1.0),
    (:conductivity, 6.0),
  ][rng.below(4)]
  for i in wild { samples.column(column)[i] = value }

  // As on any steep slope, a wild neighbor can tip the spike test against a sound reading.
  found = spikes_in(samples.clean())
  expect wild.all(i => found.has(i)) and found.all(i => wild.any(j => (i - j).abs() <= 2))
}

test "one or two wild readings at a turn are spikes" (seed: u32) {
  expect_wild_readings_found(seed)
}

test "the second of two wild readings isn't taken for the trend that the first interrupts" {
  expect_wild_readings_found(180588481)
}

test "the lag is corrected right up to a sharp turn in the thermocline" (seed: u32) {
  mission = Mission { ..usual_mission, thermocline: 58.0, interval: 0.5, noise: 0.002, seed }
  var samples = mission.fly()
  among = profiled(samples.clean())

  // A window that spans the turn costs about 0.02 °C, and noise up to as much again.
  expect mission.errors(samples, among).temperature.worst < 0.04
}
