import ./missions { Mission }
import ./samples { Samples }

// Returns all of the pairs, since none is an outlier with this floor.
fn pairs_of(samples: Samples, settings: Settings = Settings {}) -> List<Pair> {
  samples.survey(Settings { ..settings, outlier_floor: F64.infinity() }).pairs
}

fn disagreement_of(samples: Samples) -> Disagreement {
  disagreement(samples.record(), pairs_of(samples))
}

test "each profile is paired with the one before and the one after" {
  expect pairs_of(Mission {}.fly()).map(pair => pair.earlier) == [0, 1, 2, 3, 4]
}

test "a pause separates a climb from the next dive" {
  expect pairs_of(Mission {}.fly(), Settings { max_pause: 30.0 }).map(pair => pair.earlier)
    == [0, 2, 4]
}

test "two dives are never a pair" {
  var samples = Mission {}.fly()
  for i, time in samples.time {
    if time.floor_mod(960.0) > 455.0 { samples.pressure[i] = F64.nan() }
  }

  expect pairs_of(samples).is_empty()
  expect disagreement_of(samples).overall.is_nan()
}

test "perfect sensors agree, though they sample different pressures" {
  expect disagreement_of(Mission { jitter: 0.5 }.fly()).overall < 2e-4
}

test "a known offset is measured exactly" {
  var samples = Mission { dives: 1 }.fly()
  for i, pressure in samples.pressure {
    samples.temperature[i] = 20.0
      - pressure / 10.0
      + if samples.time[i] > 460.0 { 0.5 } else { 0.0 }
    samples.conductivity[i] = F64.nan()
  }

  found = disagreement_of(samples)
  expect found.temperature.is_near(0.5, 1e-9) and found.overall.is_near(0.1, 1e-9)
  expect found.salinity.is_nan()
}

test "stored heat shows in salinity alone" {
  found = disagreement_of(Mission { heat_fraction: 0.1 }.fly())
  expect found.temperature < 1e-3 and found.salinity > 0.05
  expect found.overall.is_near(0.8 * found.salinity, 1e-4)
}

test "nothing is interpolated across a gap" {
  var samples = Mission { dives: 1 }.fly()

  // The climb has more samples, and loses all those at the edge of the warm water.
  for i in 710..790 { samples.temperature[i] = F64.nan() }
  expect disagreement_of(samples).overall < 2e-4
}

// Returns the root mean square of the climb less the dive, by searching the climb for each sample.
fn plain_disagreement(samples: Samples, labels: [Phase], values: [F64]) -> F64 {
  var squares = List<F64>()
  for i, pressure in samples.pressure {
    for j in 1..labels.size {
      (deeper, shallower) = (samples.pressure[j - 1], samples.pressure[j])
      is_climbing = labels[j - 1] is :climb and labels[j] is :climb
      if labels[i] is :dive and is_climbing and shallower < pressure <= deeper {
        climb = (values[j] * (deeper - pressure) + values[j - 1] * (pressure - shallower))
          / (deeper - shallower)
        squares.push((climb - values[i]).powi(2))
      }
    }
  }

  (squares.sum() / F64(squares.size)).sqrt()
}

test "the disagreement is what a plain search finds" (seed: u8) {
  samples =
    Mission { dives: 1, interval: 5.0, jitter: 0.3, lag: 2.0, noise: 0.01, wave: 1.0, seed }.fly()
  record = samples.record()
  labels = samples.survey().flight.phases
  temperature = plain_disagreement(samples, labels, samples.temperature)
  salinity =
    plain_disagreement(samples, labels, List.filled_by(labels.size, i => record.salinity(i)))

  found = disagreement_of(samples)
  expect found.temperature.is_near(temperature, 1e-9) and found.salinity.is_near(salinity, 1e-9)
  expect found.overall.is_near((0.2 * temperature).hypot(0.8 * salinity), 1e-9)
}

test "a pair that's exactly at the floor is no outlier" {
  var samples = Mission {}.fly()
  for edit temperature in samples.temperature[2380..] { temperature += 2.0 }
  var pairs = pairs_of(samples)
  worst = disagreement(samples.record(), pairs[4..]).overall
  expect remove_outliers(edit pairs, samples.record(), worst) == []
  expect remove_outliers(edit pairs, samples.record(), 0.999 * worst) == [4]
}

test "nothing is interpolated across a jump" {
  var samples = Mission { dives: 1 }.fly()
  column = each("pressure", "temperature")
  for i in 700..samples.time.size {
    if column == "pressure" { samples.pressure[i] -= 6.0 } else { samples.temperature[i] += 5.0 }
  }

  // The climb is the one that's interpolated. This leaves room for a sample of the dive in the
  // jump.
  samples.temperature[700] = F64.nan()
  [pair] = pairs_of(samples) else panic("there's one dive")
  for matches in [pair.temperatures, pair.salinities] {
    expect matches.any(each => 697 <= each.above < 700)
      and matches.any(each => 700 < each.below <= 703)
    expect matches.all(each => (each.above < 700) == (each.below < 700))
  }
}

test "a pair counts if it's compared over exactly min_span" {
  matches = [0, 1, 2].map(sample => Match { sample, above: 3, below: 4, weight: 0.5 })
  pair = Pair { earlier: 0, temperatures: matches, salinities: [] }
  expect pair.counts([10.0, 12.0, 15.0, 0.0, 20.0], 5.0)
  expect not pair.counts([10.0, 12.0, 14.9, 0.0, 20.0], 5.0)
}
