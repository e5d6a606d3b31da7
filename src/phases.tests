import random

import ./samples { Samples }

const nan = F64.nan()

fn split_record(time: [F64], pressure: [F64]) -> Flight {
  readings = List.filled(time.size, 4.0)
  Samples { time, pressure, temperature: readings, conductivity: readings }.survey().flight
}

// Splits pressures that are 20 seconds apart.
fn split_sparse(pressure: [F64]) -> Flight {
  split_record(List.filled_by(pressure.size, i => F64(i) * 20.0), pressure)
}

// Draws each phase as a character: v for a dive, ^ a climb, ~ the surface and . a stall.
fn Flight.drawing(self) -> Text {
  var text = ""
  for phase in @phases {
    text.add(match phase {
      :dive => "v"
      :climb => "^"
      :surface => "~"
      :stall => "."
    })
  }

  text
}

test "a sawtooth is split at its turns" {
  flight = split_sparse([0.0, 3.0, 6.0, 9.0, 12.0, 15.0, 12.0, 9.0, 6.0, 3.0, 6.0, 9.0, 12.0])
  expect flight.drawing() == "~vvvv.^^^.vvv"
  expect flight.legs == [
    Leg { direction: :down, first: 1, last: 4 },
    Leg { direction: :up, first: 6, last: 8 },
    Leg { direction: :down, first: 10, last: 12 },
  ]
}

test "a record may begin in a climb" {
  expect split_sparse([12.0, 9.0, 6.0, 3.0, 0.5, -0.2]).drawing() == "^^^^~~"
}

test "a hover or a short slip is a stall inside one dive" {
  flight = split_sparse([3.0, 6.0, 9.0, 9.1, 9.0, 9.1, 12.0, 15.0, 13.0, 11.0, 14.0, 17.0])
  expect flight.drawing() == "vvv..vvv.vvv"
  expect flight.legs.size == 1
}

test "a dip that's too short is no profile" {
  flight = split_sparse([0.0, 2.0, 4.0, 5.5, 4.0, 2.0, 0.0])
  expect flight.drawing() == "~.....~" and flight.legs == []
}

test "a slow drift is no profile, however far it goes" {
  expect split_sparse(List.filled_by(100, i => 50.0 + F64(i) * 0.2)).legs == []
}

test "a gap in which the glider kept going doesn't end a dive, but a pause does" {
  pressure = [3.0, 6.0, 9.0, 30.0, 33.0, 36.0]
  expect split_record([0.0, 20.0, 40.0, 200.0, 220.0, 240.0], pressure).legs.size == 1
  expect split_record([0.0, 20.0, 40.0, 9000.0, 9020.0, 9040.0], pressure).legs.size == 2

  deep = [3.0, 6.0, 9.0, 1030.0, 1033.0, 1036.0]
  expect split_record([0.0, 20.0, 40.0, 3640.0, 3660.0, 3680.0], deep).legs.size == 1
  expect split_record([0.0, 20.0, 40.0, 3641.0, 3661.0, 3681.0], deep).legs.size == 2
}

test "a profile spans a gap only if pressure moved its way at min_speed" {
  time = [0.0, 20.0, 40.0, 140.0, 160.0, 180.0]
  (moved, count) = each((2.0, 1), (1.9, 2), (0.0, 2), (-4.0, 2))
  sign = each(1.0, -1.0)
  pressure = [0.0, 3.0, 6.0, 6.0 + moved, 9.0 + moved, 12.0 + moved].map(x => 50.0 + sign * x)
  flight = split_record(time, pressure)
  expect flight.legs.size == count and not flight.phases.has(:stall)
}

test "each side of a gap that ends a profile has to cover min_span by itself" {
  time = [0.0, 20.0, 40.0, 140.0, 160.0, 180.0]
  expect split_record(time, [3.0, 6.0, 9.0, 10.0, 12.0, 14.0]).drawing() == "vvv..."
}

test "no climb is invented where the sensor only runs on dives" {
  flight = split_sparse([3.0, 6.0, 9.0, 12.0, nan, nan, nan, nan, 3.0, 6.0, 9.0, 12.0])
  expect flight.drawing() == "vvvv....vvvv"
}

test "a sample with no usable pressure follows the one before it" {
  flight = split_sparse([nan, 0.0, nan, nan, nan, nan, 0.0, 3.0, nan, 9.0, 900.0, 15.0, 18.0, nan])
  expect flight.drawing() == ".~~~~~~vvvvvv."
}

test "noise and waves don't add profiles" (seed: u8) {
  var rng = random.new(seed)
  time = List.filled_by(2400, i => F64(i))
  pressure = time.map(t => {
    depth = max(0.0, 50.0 - (t.floor_mod(800.0) - 400.0).abs() * 0.15)
    depth + 0.05 * rng.normal() + 0.8 * (t * 0.7).sin() * (-depth / 8.0).exp()
  })

  expect split_record(time, pressure).legs.map(leg => leg.direction)
    == [:down, :up, :down, :up, :down, :up]
}

test "labels and legs agree on any path" (steps: List<i8>) {
  var pressure = List<F64>(), at = 10.0
  for step in steps {
    at = max(0.0, at + F64(step % 9))
    pressure.push(at)
  }

  flight = split_sparse(pressure)
  for i, phase in flight.phases {
    around = flight.legs.filter(leg => leg.first <= i <= leg.last)
    expect (phase is :surface) == (pressure[i] < 1.0)
    match phase {
      :dive => expect around.map(leg => leg.direction) == [:down]
      :climb => expect around.map(leg => leg.direction) == [:up]
      :surface => expect around.is_empty()
      :stall => expect around.size <= 1
    }
  }

  for leg in flight.legs {
    change = pressure[leg.last] - pressure[leg.first]
    expect if leg.direction is :down { change >= 5.0 } else { change <= -5.0 }
  }
}

test "a profile may cover exactly min_span" {
  expect split_sparse([3.0, 5.5, 8.0]).drawing() == "vvv"
  expect split_sparse([8.0, 5.5, 3.0]).drawing() == "^^^"
}

test "a jump in pressure is a gap, so it gives no speed and what's lost in it is a stall" {
  expect split_sparse([3.0, 6.0, 9.0, nan, 40.0, 43.0, 46.0]).drawing() == "vvv.vvv"
  expect split_sparse([3.0, 3.0, 3.0, 3.0, 40.0, 40.0, 40.0, 40.0]).legs == []
}

// Returns pressures that set off from anywhere, perhaps after a wiggle, and then go one way.
fn some_leg(edit rng: random.Rng) -> List<F64> {
  sign = if rng.below(2) == 0 { 1.0 } else { -1.0 }
  var pressure: List<F64> = [40.0 + 0.5 * F64(rng.below(80))]
  for _ in 0..rng.below(3) { pressure.push(pressure[0] + 0.25 * F64(rng.below(5) - 2)) }
  for _ in 0..rng.below(10) { pressure.push(pressure[pressure.size - 1] + sign * 1.25) }
  pressure
}

test "no sample of a profile is lost to what came before a gap or a jump" (seed: u32) {
  var rng = random.new(seed), earlier = List<F64>()
  for _ in 0..1 + rng.below(2) { earlier += some_leg(edit rng) }
  later = some_leg(edit rng)
  is_jump = rng.below(2) == 0 and (later[0] - earlier[earlier.size - 1]).abs() > 10.0
  wait = if is_jump { 0.0 } else { [100.0, 1000.0, 3000.0][rng.below(3)] }
  time = List.filled_by(
    earlier.size + later.size,
    i => 2.0 * F64(i) + if i < earlier.size { 0.0 } else { wait },
  )
  gaps = Gaps.new(time.size, 60.0).and_before(if is_jump { [earlier.size] } else { [] })
  flags = List.filled(time.size, Flags {
    time: :good,
    pressure: :good,
    temperature: :good,
    conductivity: :good,
  })

  whole = split(time, earlier + later, flags, gaps, Settings {})
  for i, phase in split_record(time[earlier.size..], later).phases {
    expect phase is :stall or whole.phases[earlier.size + i] == phase
  }
}

test "a wiggle just after a gap doesn't cost a short profile" {
  time = [0.0, 2.0, 4.0, 100.0, 102.0, 104.0, 106.0, 108.0, 110.0]
  flight = split_record(time, [58.0, 59.0, 60.0, 56.5, 56.0, 57.25, 58.5, 59.75, 61.0])
  expect flight.drawing() == "....vvvvv"
}

test "a profile after a gap keeps its first sample, even if the gap carried on the one before" {
  flight = split_sparse([3.0, 6.0, 9.0, nan, nan, nan, nan, 30.0, 27.5, 25.0])
  expect flight.drawing() == "vvv....^^^"
}
