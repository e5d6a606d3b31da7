// Nothing reaches across a gap or a jump, and no profile loses by one.

import random

import /src/missions {
  at, during, is_right, short_dive, true_temperature, usual_mission, usual_record,
}
import /src/motion { Direction, Phase }
import /src/quality
import /src/samples { Samples, counts_of, same_bits, spikes_in }
import /src/settings { Settings }
import /src/voyages { Voyage, one_of }

fn with_longer_gaps(voyage: Voyage, extra: F64) -> Samples {
  var samples = copy voyage.samples, previous = F64.nan(), added = 0.0
  for edit time in samples.time {
    if time.is_nan() { continue }
    if time - previous > voyage.settings.max_gap { added += extra }
    previous = time
    time += added
  }

  samples
}

// If anything were measured across a gap, in the fit or anywhere else, its length would matter.
test "making the gaps longer changes nothing, unless that ends a profile" (seed: u32) {
  voyage = Voyage.new(seed)

  // Either any movement is enough to span a gap, or the gaps are already too long to span.
  (min_speed, extra) = each((1e-12, 0.0), (voyage.settings.min_speed, 16384.0))
  settings = Settings { ..voyage.settings, max_pause: 1e9, min_speed }
  var usual = with_longer_gaps(voyage, extra), stretched = with_longer_gaps(voyage, extra + 1024.0)

  // The text of a report has every number in full, and unlike == it can compare NaNs.
  expect "{stretched.clean(settings)}" == "{usual.clean(settings)}"
  expect same_bits(stretched.temperature, usual.temperature)
  expect same_bits(stretched.conductivity, usual.conductivity)
}

test "a clock that's set back doesn't join two depths" {
  var samples = usual_record()
  for edit time in samples.time[at(1101)..] { time -= 150.0 }
  report = samples.clean()
  expect quality.select(report.flags, f => f.time is :out_of_order) == during(1101, 1250)
  expect samples.temperature[at(1100)].is_near(18.985, 0.01)
  expect samples.temperature[at(1251)].is_near(9.080, 0.01)
  expect report.profiles.size == 6 and is_right(report.applied)
}

test "zeros that last too long for a burst don't spoil their neighbors" {
  var samples = usual_record()
  for i in during(300, 399) { samples.temperature[i] = 0.0 }
  expect spikes_in(samples.clean()) == []
  expect samples.temperature[at(299)].is_near(9.04, 0.01)
  expect samples.temperature[at(400)].is_near(9.00, 0.01)
}

test "right temperatures go out right, wherever the clock or a sensor jumps" (seed: u32) {
  var rng = random.new(seed), samples = usual_record(dives: 6)
  (start, length) = (10 + rng.below(4000), 65 + rng.below(200))
  var end = start
  if rng.below(2) == 0 {
    // The thermometer is stuck for too long to be a burst.
    end += length
    samples.temperature[start..end].fill(one_of(edit rng, [0.0, 30.0]))
  } else {
    // The clock is set back, and the glider is at another depth by the time that it has caught up.
    lost = samples.pressure[start + length..].find_where(
      pressure => (pressure - samples.pressure[start - 1]).abs() > 6.0
    ) else panic("it goes on flying")
    for edit time in samples.time[start..] { time -= F64(length + lost) }
  }

  report = samples.clean()
  for i in quality.with_temperature(report.flags).filter(i => not (start <= i < end)) {
    expect samples.temperature[i].is_near(true_temperature(samples.pressure[i]), 0.05)
  }
}

test "a gap from one dive to the next doesn't join them" {
  var samples = usual_record().without(327, 1293)
  report = samples.clean()
  expect report.profiles.map(profile => profile.direction) == [:down, :down, :up, :down, :up]
  expect samples.time[report.profiles[0].last] == 326.0
  expect samples.time[report.profiles[1].first] == 1294.0
  expect report.pair_count == 3 and report.outliers == []
}

// The gap is within one dive or climb, or ends within 12 dbar of where it began in the next that
// goes the same way. That may be further on, or further back.
test "each profile is all that was seen of one true dive or climb" (seed: u32) {
  var rng = random.new(seed)
  (from, is_within) = ([200, 600][rng.below(2)] + rng.below(100), rng.below(3) == 0)
  to = from + if is_within { 61 + rng.below(40) } else { 880 + rng.below(160) }
  var samples = usual_record().without(from, to)

  // The glider turns at 460 s and at 960 s of each dive.
  true_legs =
    samples.time.map(time => 2.0 * (time / 960.0).floor() + F64(Int(time.floor_mod(960.0) > 460.0)))
  profiles = samples.clean().profiles
  expect profiles.all(profile => true_legs[profile.first] == true_legs[profile.last])
  expect profiles.size == if is_within { 6 } else { 5 }
}

test "a dive just after a gap keeps its first sample, which counts toward min_span" {
  size = each(7, 6)
  var samples = short_dive().only(List.filled_by(2 * size, k => k % size))
  for edit time in samples.time[size..] { time += 1000.0 }
  report = samples.clean(Settings { surface_pressure: 0.0 })
  expect report.phases == List.filled(2 * size, Phase.dive) and report.profiles.size == 2
  expect report.profiles.all(profile => counts_of(profile.bins) == List.filled(size, [1, 1, 1]))
}

test "where the sensor runs only on dives or only on climbs, each is whole" {
  (direction, first, last) = each((Direction.down, 74.0, 460.0), (Direction.up, 461.0, 943.0))
  whole = usual_record()
  var samples = whole.only(during(1, 2880).filter(i => {
    whole.pressure[i] > 2.0 and (whole.time[i].floor_mod(960.0) <= 460.0) == (direction is :down)
  }))

  report = samples.clean()
  expect report.phases.all(phase => phase == direction.phase)
  expect report.profiles.map(p => (p.direction, samples.time[p.first], samples.time[p.last]))
    == [0.0, 960.0, 1920.0].map(start => (direction, start + first, start + last))
}

test "salinity just after the start or a gap is unsettled, but is still good and binned" {
  var measured = usual_record().without(141, 239)
  var samples = copy measured
  report = samples.clean()
  expect report.profiles.size == 6 and report.applied.heat_time.is_near(14.6, 0.05)

  // Three times that is just under 44 s.
  unsettled = quality.select(report.flags, f => f.is_unsettled)
  expect unsettled.map(i => samples.time[i])
    == (during(1, 44) + during(240, 283)).map(i => F64(i + 1))
  expect usual_mission.errors(samples, unsettled).salinity.worst > 0.1
    and report.flags.all(f => f.has_salinity())
  expect report.profiles[0].bins[27].salinity.count > 0

  unheated = measured.clean(Settings { max_heat_fraction: 0.0 })
  expect unheated.applied.lag > 0.0 and unheated.flags.all(f => not f.is_unsettled)
}

// The last sample is long after any gap, so its flags are those of a sound one.
test "salinity that's flagged as sound is right, wherever the record is broken" (seed: u32) {
  var rng = random.new(seed), samples = usual_record(dives: 6)

  // The break ends in the thermocline of a dive or a climb.
  end = 960 * rng.below(5) + [190, 710][rng.below(2)] + rng.below(80)
  start = end - 65 - rng.below(100)
  match rng.below(4) {
    0 => samples = samples.without(1, end % 960)
    1 => samples = samples.without(start, end)
    2 => samples.temperature[start..end].fill(F64.nan())
    else => for edit time in samples.time[start..] { time -= F64(end - start) }
  }

  flags = samples.clean().flags
  sound = quality.select(flags, f => f == flags[flags.size - 1])
  expect usual_mission.errors(samples, sound).salinity.worst < 0.03
    and sound.size > flags.size - 300
}
