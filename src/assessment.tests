const nan = F64.nan()

fn steady(count: Size, value: F64) -> List<F64> { List.filled(count, value) }
fn seconds(count: Size) -> List<F64> { List.filled_by(count, i => F64(i)) }

fn flags_of(time: [F64], pressure: [F64], temperature: [F64], conductivity: [F64]) -> List<Flags> {
  assess(Record { time, pressure, temperature, conductivity }, Settings {}).flags
}

fn bad_times(time: [F64]) -> List<Size> {
  n = time.size
  select(flags_of(time, steady(n, 5.0), steady(n, 10.0), steady(n, 4.0)), f => f.time is not :good)
}

fn temperature_spikes(time: [F64], temperature: [F64]) -> List<Size> {
  flags = flags_of(time, steady(time.size, 5.0), temperature, steady(time.size, 4.0))
  select(flags, f => f.temperature is :spike)
}

test "each reading is flagged for itself" {
  flags = flags_of(
    [nan, 1.0, 2.0, 3.0],
    [5.0, -999.0, 5.0, 5.0],
    [10.0, 10.0, F64.infinity(), 46.0],
    [4.0, 4.0, 0.0, 40.0],
  )
  expect flags.map(f => f.time) == [:missing, :good, :good, :good]
  expect flags.map(f => f.pressure) == [:good, :out_of_range, :good, :good]
  expect flags.map(f => f.temperature) == [:good, :good, :missing, :out_of_range]
  expect flags.map(f => f.conductivity) == [:good, :good, :out_of_range, :out_of_range]
}

test "a stray time costs only its own sample" {
  expect bad_times([1.0, 2.0, 9e9, 4.0, 5.0]) == [2]
  expect bad_times([1.0, 2.0, 3.0, 0.0, 0.0, 6.0]) == [3, 4]
  expect bad_times([1.0, 2.0, 2.0, 2.0, 3.0]) == [2, 3]
  expect bad_times([]) == []
}

test "a row with no pressure doesn't displace another at the same time" {
  flags = flags_of([1.0, 1.0], [nan, 5.0], [nan, 10.0], [nan, 4.0])
  expect flags[1].has_salinity()
}

test "the times that are kept increase, and no more could be kept" (ticks: List<u8>) {
  time = ticks.map(tick => F64(tick % 16))
  bad = bad_times(time)
  var kept = List<F64>(), longest = List.filled(time.size, 1)
  for i, t in time {
    if not bad.has(i) { kept.push(t) }
    for j in 0..i {
      if time[j] < t { longest[i] = max(longest[i], longest[j] + 1) }
    }
  }

  for k in 1..kept.size { expect kept[k - 1] < kept[k] }
  expect kept.size == (longest.max() else 0)
}

test "one or two wild readings are spikes, and a step isn't" {
  expect temperature_spikes(seconds(5), [10.0, 10.0, 11.1, 10.0, 10.0]) == [2]
  expect temperature_spikes(seconds(5), [10.0, 10.0, 10.9, 10.0, 10.0]) == []
  expect temperature_spikes(seconds(3), [10.0, 2.0, 10.0]) == [1]
  expect temperature_spikes(seconds(8), [9.0, 9.0, 9.0, 2.0, 3.0, 9.0, 9.0, 9.0]) == [3, 4]
  expect temperature_spikes(seconds(7), [25.0, 25.0, 25.0, 15.0, 8.0, 8.0, 8.0]) == []
}

test "the readings at an end are judged by those further in" {
  expect temperature_spikes(seconds(6), [0.0, 9.0, 9.0, 9.0, 9.0, 10.1]) == [0, 5]
  expect temperature_spikes(seconds(6), [0.0, 0.0, 9.0, 9.0, 9.0, 10.0]) == [0, 1]
  expect temperature_spikes(seconds(6), [9.0, 0.0, 0.0, 9.0, 9.0, 9.0]) == [1, 2]
  expect temperature_spikes(seconds(5), [20.0, 13.0, 10.0, 9.0, 9.0]) == []
  expect temperature_spikes(seconds(5), [20.1, 13.0, 10.0, 9.0, 9.0]) == [0]
  expect temperature_spikes(seconds(3), [0.0, 9.0, 9.0]) == []
}

test "a reading isn't judged by those across a gap" {
  expect temperature_spikes([0.0, 61.0, 62.0], [10.0, 20.0, 10.0]) == []
  expect temperature_spikes([0.0, 1.0, 62.0], [10.0, 20.0, 10.0]) == []
  expect temperature_spikes([0.0, 60.0, 120.0], [10.0, 20.0, 10.0]) == [1]
}

test "pressure is a spike only if no glider could have got there and back" {
  (pressure, temperature) = ([50.0, 56.0, 50.0], steady(3, 10.0))
  expect flags_of(seconds(3), pressure, temperature, steady(3, 4.0))[1].pressure == :spike
  expect flags_of([0.0, 30.0, 60.0], pressure, temperature, steady(3, 4.0))[1].pressure == :good
}

test "a conductivity spike leaves the temperature usable" {
  flags = flags_of(seconds(3), steady(3, 5.0), steady(3, 10.0), [4.0, 3.8, 4.0])[1]
  expect flags.conductivity == :spike and flags.has_temperature() and not flags.has_salinity()
}

// Returns three readings of each value, which is too many for the spike test.
fn in_threes(values: [F64]) -> List<F64> { values.flat_map(value => steady(3, value)) }

test "a burst lies between a jump and the next, if that goes the other way" {
  expect temperature_spikes(seconds(9), in_threes([9.0, 11.1, 9.0])) == [3, 4, 5]
  expect temperature_spikes(seconds(9), in_threes([9.0, 11.0, 9.0])) == []
  expect temperature_spikes(seconds(9), in_threes([9.0, 14.0, 19.0])) == []
  expect temperature_spikes(seconds(12), in_threes([9.0, 14.0, 19.0, 9.0])) == [6, 7, 8]
}

test "a jump that ends one burst doesn't begin another" {
  expect temperature_spikes(seconds(15), in_threes([9.0, 0.0, 9.0, 0.0, 9.0]))
    == [3, 4, 5, 9, 10, 11]
}

test "the good readings around a burst are at most max_gap apart" {
  expect temperature_spikes(seconds(65), steady(3, 9.0) + steady(59, 0.0) + steady(3, 9.0)).size
    == 59
  expect temperature_spikes(seconds(66), steady(3, 9.0) + steady(60, 0.0) + steady(3, 9.0)) == []
}

test "a missing reading inside a burst is still missing" {
  expect temperature_spikes(seconds(10), [9.0, 9.0, 9.0, 0.0, nan, 0.0, 0.0, 9.0, 9.0, 9.0])
    == [3, 5, 6]
}

test "pressure may change by 5 dbar, and 0.5 dbar for each second" {
  (wild, expected) = each((55.5, Quality.good), (55.6, Quality.spike))
  flags = flags_of(seconds(9), in_threes([50.0, wild, 50.0]), steady(9, 10.0), steady(9, 4.0))
  expect flags[4].pressure == expected
}
