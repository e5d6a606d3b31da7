import random

import ./missions { Mission }
import ./samples { Samples }

fn warming_of(samples: Samples) -> Warming { samples.survey().warming }

// Returns 1,000 s at four samples a second, with noise of 0.002 °C added to `water`.
fn noisy(water: fn(F64) -> F64) -> Samples {
  var samples = Samples {}, rng = random.new(1)
  for i in 0..4000 {
    samples.time.push(F64(i) / 4.0)
    samples.pressure.push(50.0)
    samples.temperature.push(water(F64(i) / 4.0) + 0.002 * rng.normal())
    samples.conductivity.push(4.0)
  }

  samples
}

test "the noise is found, and neither a thermocline nor uneven times pass for it" {
  noise = each(0.0, 0.002, 0.02)
  mission = Mission { dives: 10, bottom: 200.0, interval: each(0.25, 1.0, 5.0), jitter: 0.3, noise }

  found = warming_of(mission.fly()).noise[0]
  if mission.interval == 5.0 and noise == 0.02 {
    expect found == 0.003
  } else {
    // Smooth bends count against noise, so it errs low.
    expect 0.75 * noise <= found <= 1.1 * noise + 1e-9
  }
}

test "much noise is believed at 3 s apart but not at 4, however uneven the times" {
  mission = Mission { bottom: 200.0, jitter: each(0.0, 0.1, 0.4), noise: 0.02 }
  expect warming_of(Mission { ..mission, interval: 3.0 }.fly()).noise[0].is_near(0.02, 0.005)
  expect warming_of(Mission { ..mission, interval: 4.0 }.fly()).noise[0] == 0.003
}

test "where the rate changes, much noise is believed if a quarter of the samples are close" {
  // Of the 1,000 samples that have two neighbors, this many have them at most 6 s apart.
  close = each(249, 250)
  var samples = Mission { thermocline: 1000.0, noise: 0.02 }.fly()
  samples.time[1002..].fill(F64.nan())
  for i in 1..1002 {
    samples.time[i] = samples.time[i - 1] + if i <= close { 1.0 } else { 5.0 }
  }

  found = warming_of(samples).noise[0]
  expect if close == 250 { found.is_near(0.02, 0.005) } else { found == 0.003 }
}

test "a sharp thermocline isn't taken for noise where samples are far apart" {
  var samples = Mission { dives: 10, top: 15.0, bottom: 35.0, interval: 20.0 }.fly()
  samples.temperature = samples.pressure.map(pressure => if pressure < 25.0 { 19.0 } else { 9.0 })
  expect warming_of(samples).noise.all(noise => noise == 0.0)
}

test "even water isn't warming, however noisy the thermometer" {
  expect warming_of(noisy(_ => 10.0)).rates.all(rate => rate == 0.0)
}

test "a steady warming is measured well, whether it's fast or slow" {
  rate = each(0.002, 0.005, 0.01, 0.03)
  rates = warming_of(noisy(time => rate * time)).rates[200..3800]
  expect rates.all(found => found.is_near(rate, 0.3 * rate))

  // A rate of 0.005 is only just plain over 16 s, so noise sways which window it gets.
  expect (rates.sum() / F64(rates.size)).is_near(rate, 0.02 * rate)
}

test "a step isn't spread to the even water beside it" {
  rates = warming_of(noisy(time => if time < 500.0 { 10.0 } else { 10.9 })).rates
  expect rates[1999].is_near(1.8, 0.02) and rates[2000].is_near(1.8, 0.02)
  expect (rates[..1999] + rates[2001..]).all(rate => rate.abs() < 0.02)
}
