// A slow, plain version of the rules in NOTES.md, and tests that `clean` agrees with it. It calls
// none of the library's steps, so that one slip can't change both.

import /glider { Profile, Report }

import ./bins { Mean }
import ./correction { Correction }
import ./missions { Layers, Mission }
import ./motion { Phase }
import ./phases { Leg }
import ./proposals { Source }
import ./samples { Samples }
import ./seawater
import ./settings { Settings }
import ./voyages { Voyage }

// Two neighboring good readings that are too far apart.
data Jump { before: Size, after: Size }

// One sensor's spikes, the jumps that are left, and the readings that a turn cleared.
data Verdict { spikes: List<Size> = [], jumps: List<Jump> = [], cleared: List<Size> = [] }

// A voyage, what `clean` made of it, and the plain version's verdict on each sensor.
data Outcome {
  given: Samples,
  settings: Settings,
  report: Report,
  cleaned: Samples,
  pressure: Verdict = Verdict {},
  temperature: Verdict = Verdict {},
  conductivity: Verdict = Verdict {},
}

fn Outcome.new(seed: Int) -> Outcome { Outcome.of(Voyage.new(seed)) }

fn Outcome.of(voyage: Voyage) -> Outcome {
  Voyage { samples, settings } = voyage
  var cleaned = copy samples
  report = cleaned.clean(settings)
  var outcome = Outcome { given: samples, settings, report, cleaned }
  outcome.judge_sensors()
  outcome
}

fn Outcome.all(self) -> List<Size> { List.filled_by(@given.time.size, i => i) }

fn Outcome.seconds_between(self, a: Size, b: Size) -> F64 {
  (@given.time[b] - @given.time[a]).abs()
}

// A gap is for everything, or else just for correcting and comparing.
type Purpose = everything | correcting

fn Outcome.has_gap(self, a: Size, b: Size, purpose: Purpose = :everything) -> Bool {
  jumps = @pressure.jumps + if purpose is :correcting { @temperature.jumps } else { [] }
  @seconds_between(a, b) > @settings.max_gap
    or jumps.any(jump => min(a, b) <= jump.before and jump.after <= max(a, b))
}

fn Outcome.runs(self, samples: [Size], purpose: Purpose) -> List<List<Size>> {
  var runs = List<List<Size>>()
  for k, i in samples {
    if k == 0 or @has_gap(samples[k - 1], i, purpose) { runs.push([]) }
    runs[runs.size - 1].push(i)
  }

  runs
}

// Returns those of `samples` that stand clear of most of their neighbors. Neighbors count in twos,
// one on each side, and not across a gap. Then it adds those that are wild at the end of a run.
fn Outcome.spikes(
  self,
  samples: [Size],
  values: [F64],
  margin: F64,
  per_second: F64,
) -> List<Size> {
  var found = List<Size>()
  for k, i in samples {
    var neighbors = List<Size>()
    for distance in [1, 2] {
      if samples.get(k - distance) is some(a)
          and samples.get(k + distance) is some(b)
          and [a, b].all(j => not @has_gap(i, j)) {
        neighbors += [a, b]
      }
    }

    is_spike = [1.0, -1.0].any(sign => {
      clear = neighbors.count(
        j => sign * (values[i] - values[j]) > margin + per_second * @seconds_between(i, j)
      )
      2 * clear > neighbors.size
    })

    if is_spike { found.push(i) }
  }

  rest = samples.filter(i => not found.has(i))
  for order in [rest, rest.reversed()] {
    for k in 0..order.size - 3 {
      is_joined =
        List.filled_by(4, n => { k + n > 0 and not @has_gap(order[k + n - 1], order[k + n]) })

      if is_joined != [false, true, true, true] { continue }

      [a, b, c, d] = order[k..k + 4] else panic("there are four")
      is_b_wild = @is_wild([b, c, d], values, margin, per_second)
      if is_b_wild { found.push_unique(b) }
      if @is_wild(if is_b_wild { [a, c, d] } else { [a, b, c] }, values, margin, per_second) {
        found.push_unique(a)
      }
    }
  }

  found.sorted()
}

// Whether the first of three samples is too far from the second, for the slope of the other two.
fn Outcome.is_wild(self, three: [Size; 3], values: [F64], margin: F64, per_second: F64) -> Bool {
  [a, b, c] = three
  seconds = @seconds_between(a, b)
  slope = (values[c] - values[b]).abs() / @seconds_between(b, c)
  (values[a] - values[b]).abs() > margin + per_second * seconds + 2.0 * slope * seconds
}

// Returns the suspects that are at a turn and follow a trend.
fn Outcome.cleared(
  self,
  samples: [Size],
  suspects: [Size],
  values: [F64],
  margin: F64,
) -> List<Size> {
  var cleared = List<Size>()
  for run in @runs(samples, :everything) {
    swings = @swings(run).map(((_, swing)) => swing)
    turns = run[1..max(run.size - 1, 1)].filter(
      i => swings.first()?.first() == i or swings.any(swing => swing.last() == i)
    )

    for turn in turns {
      for order in [run, run.reversed()] {
        for k, i in order {
          past = k - (order.find(turn) else panic("it's in the run"))
          furthest = if order.last_items(2).has(i) { 4 } else { 1 }
          if not (suspects.has(i) and -2 <= past <= furthest) { continue }

          var good = List<Size>()
          for j in order[..k].last_items(3) {
            if suspects.has(j) and not cleared.has(j) { good.clear() } else { good.push(j) }
          }

          if @follows(i, good, values, margin) { cleared.push_unique(i) }
        }
      }
    }
  }

  cleared
}

// Whether a sample carries on from those of `good`, which lead up to it.
fn Outcome.follows(self, i: Size, good: [Size], values: [F64], margin: F64) -> Bool {
  pressure = @given.pressure
  near = good.last() else return false
  far = good.last_where(
    j => 3.0 * (pressure[j] - pressure[near]).abs() > (pressure[i] - pressure[near]).abs()
  ) else return false

  gradient = (values[far] - values[near]) / (pressure[far] - pressure[near])
  furthest = values[near] + 2.0 * gradient * (pressure[i] - pressure[near])
  min(values[near], furthest) - margin <= values[i] <= max(values[near], furthest) + margin
}

// `spike` and `jump` are each a margin, and what's added to it for each second.
fn Outcome.judge(
  self,
  samples: [Size],
  values: [F64],
  spike: (F64, F64),
  jump: (F64, F64),
  minds_turns: Bool = true,
) -> Verdict {
  suspects = @spikes(samples, values, spike.0, spike.1)
  cleared = if minds_turns { @cleared(samples, suspects, values, spike.0) } else { [] }
  var spikes = suspects.filter(i => not cleared.has(i))
  good = samples.filter(i => not spikes.has(i))
  var jumps =
    List.filled_by(max(good.size - 1, 0), k => Jump { before: good[k], after: good[k + 1] })
  jumps.retain(each => @is_jump(each, values, jump))

  var n = 0, hidden = List<Jump>()
  while n + 1 < jumps.size {
    (a, b) = (jumps[n], jumps[n + 1])
    if (values[a.after] - values[a.before]) * (values[b.after] - values[b.before]) < 0.0
        and @seconds_between(a.before, b.after) <= @settings.max_gap {
      spikes += good.filter(i => a.before < i < b.after)
      jumps.remove_range(n, n + 2)
      across = Jump { before: a.before, after: b.after }
      if @is_jump(across, values, jump) { hidden.push(across) }
    } else {
      n += 1
    }
  }

  Verdict { spikes: spikes.sorted(), jumps: jumps + hidden, cleared }
}

fn Outcome.is_jump(self, step: Jump, values: [F64], allowed: (F64, F64)) -> Bool {
  seconds = @seconds_between(step.before, step.after)
  not @has_gap(step.before, step.after)
    and (values[step.after] - values[step.before]).abs() > allowed.0 + allowed.1 * seconds
}

fn Outcome.judge_sensors(edit self) {
  Settings { temperature_spike, conductivity_spike, max_warming, .. } = @settings
  placed = @all().filter(i => @given.time[i].is_finite() and -5.0 <= @given.pressure[i])
  @pressure = @judge(placed, @given.pressure, (1.0, 0.5), (5.0, 0.5), minds_turns: false)

  located = placed.filter(i => not @pressure.spikes.has(i))
  @temperature = @judge(
    located.filter(i => -3.0 <= @given.temperature[i] <= 45.0),
    @given.temperature,
    (temperature_spike, 0.0),
    (temperature_spike, max_warming),
  )

  @conductivity = @judge(
    located.filter(i => 0.002 <= @given.conductivity[i]),
    @given.conductivity,
    (conductivity_spike, 0.0),
    (conductivity_spike, max_warming / 10.0),
  )
}

test "the spikes are those that a plain search finds" (seed: u32) {
  outcome = each(Outcome.new(seed), Outcome.of(Voyage.zigzag(seed)))
  (all, flags) = (outcome.all(), outcome.report.flags)
  expect all.filter(i => flags[i].pressure is :spike) == outcome.pressure.spikes
  expect all.filter(i => flags[i].temperature is :spike) == outcome.temperature.spikes
  expect all.filter(i => flags[i].conductivity is :spike) == outcome.conductivity.spikes
}

test "many zigzags have readings that a turn clears, and others that are spikes" {
  verdicts = List.filled_by(100, seed => Outcome.of(Voyage.zigzag(seed)).temperature)
  expect verdicts.count(each => not each.cleared.is_empty() and not each.spikes.is_empty()) >= 30
}

// The later tests take the report's flags as they are.
fn Outcome.located(self) -> List<Size> {
  @all().filter(i => @report.flags[i].time is :good and @report.flags[i].pressure is :good)
}

// Returns the slope of `values` at samples[k], from half a window before to half a window after.
fn Outcome.rate(
  self,
  samples: [Size],
  values: [F64],
  k: Size,
  window: F64,
  purpose: Purpose,
) -> F64 {
  first = samples[@walk(samples, k, -1, window / 2.0, purpose)]
  last = samples[@walk(samples, k, 1, window / 2.0, purpose)]
  seconds = @seconds_between(first, last)
  if seconds < window / 2.0 { 0.0 } else { (values[last] - values[first]) / seconds }
}

// Steps away from samples[k] until that many seconds have passed, or there's a gap.
fn Outcome.walk(self, samples: [Size], k: Size, step: Int, seconds: F64, purpose: Purpose) -> Int {
  var at: Int = k
  while @seconds_between(samples[k], samples[at]) < seconds {
    next = samples.get(at + step) else break
    if @has_gap(samples[at], next, purpose) { break }
    at += step
  }

  at
}

// Returns the thermometer's noise in a run that has no gap.
fn Outcome.noise(self, run: [Size]) -> F64 {
  (time, temperature) = (@given.time, @given.temperature)
  bends = List.filled_by(max(run.size - 2, 0), k => {
    (a, b, c) = (run[k], run[k + 1], run[k + 2])
    between = temperature[a] * (time[c] - time[b]) + temperature[c] * (time[b] - time[a])
    if time[c] - time[a] > 32.0 {
      F64.nan()
    } else {
      temperature[b] - between / (time[c] - time[a])
    }
  })

  products = List.filled_by(max(bends.size - 1, 0), k => bends[k] * bends[k + 1])
  blocks = products.filter(x => not x.is_nan()).chunks(8).filter(block => block.size == 8)
  if blocks.size < 4 { return 0.0 }

  quartile = blocks.map(block => -block.sum() / 8.0).sorted_by(x => x)[blocks.size / 4]
  noise = if quartile > 0.0 { (2.5 * quartile).sqrt() } else { 0.0 }
  spans = List.filled_by(bends.size, k => @seconds_between(run[k], run[k + 2]))
  is_sparse = F64(spans.count(span => span > 6.5)) > 0.75 * F64(spans.size)
  if is_sparse and noise > 0.003 { 0.003 } else { noise }
}

// Returns the rate of warming at each usable temperature.
fn Outcome.warming(self) -> List<F64> {
  var found = List<F64>()
  for run in @runs(@with_temperature(), :correcting) {
    least = 40.0 * @noise(run)
    for k in 0..run.size {
      first_plain = [0.5, 1.0, 2.0, 4.0, 8.0, 16.0, 32.0, 64.0].first_where(
        window => [k - 1, k, k + 1].any(j => {
          0 <= j < run.size
            and window * @rate(run, @given.temperature, j, window, :correcting).abs() >= least
        })
      )
      found.push(
        first_plain.map(
          window => @rate(run, @given.temperature, k, max(window / 2.0, 0.5), :correcting)
        ) else 0.0
      )
    }
  }

  found
}

// Returns the runs of located samples that have neither the surface nor a pause in them.
fn Outcome.stretches(self) -> List<List<Size>> {
  var stretches: List<List<Size>> = [[]]
  for i in @located() {
    is_afloat = @given.pressure[i] < @settings.surface_pressure
    previous = stretches[stretches.size - 1].last() else i
    if is_afloat or @seconds_between(previous, i) > @settings.max_pause { stretches.push([]) }
    if not is_afloat { stretches[stretches.size - 1].push(i) }
  }

  stretches
}

// Cuts a stretch at its turns, and returns each piece with its sign, which is 1 on the way down.
fn Outcome.swings(self, stretch: [Size]) -> List<(F64, List<Size>)> {
  pressures = stretch.map(i => @given.pressure[i])
  var swings = List<(F64, List<Size>)>()

  // The first swing goes whichever way first covers min_span, and begins at the extreme before
  // that.
  (down, up) = (@retreat(pressures, -1.0), @retreat(pressures, 1.0))
  var sign = if down < up { 1.0 } else { -1.0 }
  if min(down, up) == pressures.size { return [] }

  var start = extreme(pressures[..min(down, up)], -sign), end = min(down, up)
  while start < pressures.size {
    turn = end + @retreat(pressures[end..], sign)
    last = end + extreme(pressures[end..turn], sign)
    swings.push((sign, stretch[start..=last]))
    if turn == pressures.size { break }
    (start, end, sign) = (last + 1, turn, -sign)
  }

  swings
}

// Returns the first place that's min_span back from the extreme so far, or else the size.
fn Outcome.retreat(self, pressures: [F64], sign: F64) -> Size {
  for k, pressure in pressures {
    if pressures[..k].any(earlier => sign * (earlier - pressure) >= @settings.min_span) { return k }
  }

  pressures.size
}

// Returns where the pressure is first at its deepest, or for a sign of -1 its shallowest.
fn extreme(pressures: [F64], sign: F64) -> Size {
  pressures.find_min_by(pressure => -sign * pressure) else panic("there's a pressure")
}

// Whether a sample's stretch has a gap before it, and has stayed within min_span of it since.
fn Outcome.is_just_after_gap(self, sample: Size) -> Bool {
  stretch = @stretches().first_where(each => each.has(sample)) else panic("it's under water")
  [_, .., run] = @runs(stretch.filter(i => i <= sample), :everything) else return false
  run.all(i => (@given.pressure[i] - @given.pressure[sample]).abs() < @settings.min_span)
}

// The sample at a turn that's just after a gap goes to the next swing, if it's moving that way.
fn Outcome.swings_after_gaps(self, stretch: [Size], speeds: [F64]) -> List<(F64, List<Size>)> {
  var swings = @swings(stretch)
  for n in 1..swings.size {
    turn = swings[n - 1].1.last() else panic("a swing has a sample")
    if @is_just_after_gap(turn) and swings[n].0 * speeds[turn] >= @settings.min_speed {
      _ = swings[n - 1].1.pop()
      swings[n].1.insert(0, turn)
    }
  }

  swings
}

// Returns the parts of a swing that lie between the gaps which no profile may span.
fn Outcome.parts(self, sign: F64, swing: [Size]) -> List<(F64, List<Size>)> {
  starts = swing.filter(i => {
    before = swing.last_where(j => j < i) else return true
    moved = sign * (@given.pressure[i] - @given.pressure[before])
    @has_gap(before, i) and moved < @settings.min_speed * @seconds_between(before, i)
  })

  starts.map(start => (sign, swing.filter(i => starts.last_where(j => j <= i) == start)))
}

fn Outcome.plain_flight(self) -> (List<Phase>, List<Leg>) {
  (located, pressure) = (@located(), @given.pressure)
  var labels = List.filled(pressure.size, Phase.stall), speeds = List.filled(pressure.size, 0.0)
  for k, i in located {
    speeds[i] = @rate(located, pressure, k, @settings.speed_window, :everything)
    if pressure[i] < @settings.surface_pressure { labels[i] = :surface }
  }

  var legs = List<Leg>()
  swings = @stretches().flat_map(stretch => @swings_after_gaps(stretch, speeds))
  for (sign, swing) in swings.flat_map(((sign, whole)) => @parts(sign, whole)) {
    var moving = swing.filter(i => sign * speeds[i] >= @settings.min_speed)

    // Just after a gap, one that's too short has a second chance, from its extreme.
    if moving is [first, .., last]
        and sign * (pressure[last] - pressure[first]) < @settings.min_span
        and @is_just_after_gap(first) {
      moving.remove_range(0, extreme(moving.map(i => pressure[i]), -sign))
    }

    if moving is [first, .., last]
        and sign * (pressure[last] - pressure[first]) >= @settings.min_span {
      legs.push(Leg { direction: if sign > 0.0 { :down } else { :up }, first, last })
      for i in moving {
        labels[i] = if sign > 0.0 { :dive } else { :climb }
      }
    }
  }

  for i in @all().filter(i => not located.has(i)) {
    before = located.last_where(j => j < i) else continue
    after = located.first_where(j => j > i) else continue
    if not @has_gap(before, after) or (labels[before] is :surface and labels[after] is :surface) {
      labels[i] = labels[before]
    }
  }

  (labels, legs)
}

test "the labels and the profiles are those that a plain search finds" (seed: u32) {
  outcome = Outcome.new(seed)
  (labels, legs) = outcome.plain_flight()
  expect outcome.report.phases == labels
  expect outcome.report.profiles.map(p => Leg {
    direction: p.direction,
    first: p.first,
    last: p.last,
  }) == legs
}

fn Outcome.with_temperature(self) -> List<Size> {
  @located().filter(i => @report.flags[i].temperature is :good)
}

fn Outcome.with_salinity(self) -> List<Size> {
  @with_temperature().filter(i => @report.flags[i].conductivity is :good)
}

// Returns the profile's part of `usable`, with only the middle one of those at each pressure.
fn Outcome.levels(self, profile: Profile, usable: [Size]) -> List<Size> {
  (sign, label) = if profile.direction is :down { (1.0, Phase.dive) } else { (-1.0, Phase.climb) }
  own = usable.filter(i => profile.first <= i <= profile.last and @report.phases[i] == label)
  own.filter(i => {
    level = own.filter(j => @given.pressure[j] == @given.pressure[i])
    level.count(j => sign * F64(i - j) > 0.0) == level.size / 2
  })
}

// Returns each sample at which the profile `earlier` is compared with the next, and those of the
// other profile that are just above and below it.
fn Outcome.places(self, earlier: Size, usable: [Size]) -> List<(Size, Size, Size)> {
  (a, b) =
    (@levels(@report.profiles[earlier], usable), @levels(@report.profiles[earlier + 1], usable))
  (sparse, dense) = if a.size <= b.size { (a, b) } else { (b, a) }
  pressure = @given.pressure
  downward = dense.sorted_by(i => pressure[i])
  sparse.filter_map(i => {
    k = try downward[min(1, downward.size)..].find_where(j => pressure[j] >= pressure[i])
    (above, below) = (downward[k], downward[k + 1])
    if pressure[above] > pressure[i] or @has_gap(above, below, :correcting) { return none }
    some((i, above, below))
  })
}

// Returns the differences between the profile `earlier` and the next, at equal pressures.
fn Outcome.differences(self, earlier: Size, usable: [Size], values: [F64]) -> List<F64> {
  pressure = @given.pressure
  @places(earlier, usable).map(((i, above, below)) => {
    between = values[above] * (pressure[below] - pressure[i])
      + values[below] * (pressure[i] - pressure[above])
    values[i] - between / (pressure[below] - pressure[above])
  })
}

// Returns the disagreement in temperature, in salinity and overall. A pair is its earlier profile.
fn Outcome.disagreement(self, pairs: [Size], samples: Samples) -> [F64; 3] {
  salinity = @all().map(
    i => seawater.salinity(samples.conductivity[i], samples.temperature[i], samples.pressure[i])
  )
  t = pairs.flat_map(pair => @differences(pair, @with_temperature(), samples.temperature))
  s = pairs.flat_map(pair => @differences(pair, @with_salinity(), salinity))
  density = t.sum(x => (0.2 * x).powi(2)) + s.sum(x => (0.8 * x).powi(2))
  [
    (t.sum(x => x * x) / F64(t.size)).sqrt(),
    (s.sum(x => x * x) / F64(s.size)).sqrt(),
    (density / F64(t.size)).sqrt(),
  ]
}

// Returns the pairs that are used, and the outliers.
fn Outcome.plain_pairs(self) -> (List<Size>, List<Size>) {
  profiles = @report.profiles
  pairs = List.filled_by(max(profiles.size - 1, 0), k => Size(k)).filter(k => {
    profiles[k].direction != profiles[k + 1].direction
      and @seconds_between(profiles[k].last, profiles[k + 1].first) <= @settings.max_pause
      and not @differences(k, @with_temperature(), @given.temperature).is_empty()
  })

  overalls = Map.of(pairs, pair => (pair, @disagreement([pair], @given)[2]))
  median = overalls.values().sorted_by(x => x).get(pairs.size / 2) else 0.0
  outliers = pairs.filter(k => overalls[k] > @settings.outlier_floor and overalls[k] > 5.0 * median)
  (pairs.filter(pair => not outliers.has(pair)), outliers)
}

fn Outcome.counted_pairs(self) -> Int {
  (used, outliers) = @plain_pairs()
  (used + outliers).count(pair => {
    pressures = @places(pair, @with_temperature()).map(place => @given.pressure[place.0])
    pressures.any(a => pressures.any(b => b - a >= @settings.min_span))
  })
}

fn are_near(a: [F64], b: [F64]) -> Bool {
  a.size == b.size and every i in 0..a.size {
    a[i].is_near(b[i], 1e-9) or (a[i].is_nan() and b[i].is_nan())
  }
}

test "the pairs and their disagreement are those that a plain search finds" (seed: u32) {
  outcome = Outcome.new(seed)
  (pairs, outliers) = outcome.plain_pairs()
  Report { before, after, .. } = outcome.report
  expect outcome.report.pair_count == pairs.size and outcome.report.outliers == outliers
  expect outcome.report.counted_pairs == outcome.counted_pairs()
  expect are_near(
    [before.temperature, before.salinity, before.overall],
    outcome.disagreement(pairs, outcome.given),
  )
  expect are_near(
    [after.temperature, after.salinity, after.overall],
    outcome.disagreement(pairs, outcome.cleaned),
  )
}

// The squared disagreement is a parabola in the lag, so three lags show where it's lowest.
fn Outcome.plain_lag_error(self) -> F64 {
  (pairs, usable) = (@plain_pairs().0, @with_temperature())
  (n, g) = (pairs.size, min(pairs.size, 10))
  if n < 2 { return F64.infinity() }

  warming = @warming()
  costs = [-1.0, 0.0, 1.0].map(lag => {
    var lagged = copy @given.temperature
    for k, i in usable { lagged[i] += lag * warming[k] }

    pairs.map(pair => @differences(pair, usable, lagged).sum(x => x * x))
  })

  var lags = List<F64>()
  for group in 0..g {
    others = List.filled_by(n, k => k).filter(k => k * g / n != group)
    [behind, level, ahead] =
      costs.map(cost => others.sum(k => cost[k])) else panic("there are three")
    if behind == level and level == ahead { return F64.infinity() }
    lags.push((behind - ahead) / (2.0 * (behind - 2.0 * level + ahead)))
  }

  mean = lags.sum() / F64(g)
  (F64(g - 1) / F64(g) * lags.sum(lag => (lag - mean).powi(2))).sqrt()
}

fn Outcome.has_plain_lag_error(self) -> Bool {
  (found, expected) = (@report.lag_error, @plain_lag_error())
  if expected.is_finite() {
    found.is_near(expected, 1e-4 * (1.0 + expected))
  } else {
    found == expected
  }
}

test "lag_error is what leaving out each group plainly gives" (seed: u32) {
  expect Outcome.new(seed).has_plain_lag_error()
}

// A voyage seldom has more than ten pairs.
test "the groups are the plain ones where they differ in size, and leave out the outliers" {
  var samples = Mission { dives: each(6, 7, 9, 13), interval: 10.0, lag: 1.5, wave: 1.0 }.fly()
  is_fouled = each(false, true)
  if is_fouled {
    for edit conductivity in samples.conductivity[193..238] { conductivity -= 0.5 }
  }

  outcome = Outcome.of(Voyage { samples, settings: Settings { temperature_spike: 3.0 } })
  expect outcome.report.outliers.is_empty() != is_fouled and outcome.has_plain_lag_error()
}

// Applies a correction by README.md's formulas. The wall's lag is the sum of what's left of each
// change in the water since the last gap.
fn Outcome.corrected(self, correction: Correction) -> Samples {
  Correction { lag, heat_fraction, heat_time } = correction
  var samples = copy @given
  (usable, rates) = (@with_temperature(), @warming())
  for k, i in usable {
    water = @given.temperature[i] + lag * rates[k]
    if -3.0 <= water <= 45.0 { samples.temperature[i] = water }
  }

  for k, i in usable {
    if heat_fraction == 0.0 or @report.flags[i].conductivity is not :good { continue }

    var excess = 0.0
    for n in @walk(usable, k, -1, F64.infinity(), :correcting)..k {
      (a, b) = (usable[n], usable[n + 1])
      warming = (samples.temperature[b] - samples.temperature[a]) / @seconds_between(a, b)
      excess += warming * heat_time * (
        (-@seconds_between(b, i) / heat_time).exp() - (-@seconds_between(a, i) / heat_time).exp()
      )
    }

    water = samples.temperature[i]
    conductivity = @given.conductivity[i] * seawater.temperature_factor(water)
      / seawater.temperature_factor(water - heat_fraction * excess)
    if 0.002 <= conductivity <= 10.0 { samples.conductivity[i] = conductivity }
  }

  samples
}

test "the readings that go out are what the reported correction plainly gives" (seed: u32) {
  outcome = Outcome.new(seed)
  expected = outcome.corrected(outcome.report.applied)
  expect are_near(outcome.cleaned.temperature, expected.temperature)
  expect are_near(outcome.cleaned.conductivity, expected.conductivity)
}

// A voyage is seldom sparse for long, and has little noise. These are on both sides of each limit.
test "layered or noisy water is corrected as it plainly is, whether samples are close or sparse" {
  samples = Mission {
    layers: [Layers { amplitude: each(0.0, 0.05), spacing: 1.3 }],
    interval: each(3.0, 3.4, 3.6, 5.0),
    jitter: 0.3,
    lag: 1.5,
    noise: each(0.002, 0.01),
  }.fly()

  outcome = Outcome.of(Voyage { samples, settings: Settings {} })
  expect outcome.report.applied.lag > 0.0 and outcome.has_plain_lag_error()
  expect are_near(
    outcome.cleaned.temperature,
    outcome.corrected(outcome.report.applied).temperature,
  )
}

test "the unsettled readings are those that a plain search finds" (seed: u32) {
  outcome = Outcome.new(seed)
  usable = outcome.with_temperature()
  for i, flags in outcome.report.flags {
    expect flags.is_unsettled
      == (flags.is_conductivity_corrected and {
        k = usable.find(i) else panic("only a usable reading is corrected")
        start = usable[outcome.walk(usable, k, -1, F64.infinity(), :correcting)]
        outcome.seconds_between(start, i) < 3.0 * outcome.report.applied.heat_time
      })
  }
}

test "the first rule that fits decides what's proposed" (seed: u32) {
  outcome = Outcome.new(seed)
  Report { source, proposed, estimated, lag_error, .. } = outcome.report
  Settings { min_pairs, max_lag_error, known, .. } = outcome.settings
  counted = outcome.counted_pairs()
  if counted == 0 {
    expect source == :nothing and proposed == Correction {}
  } else if counted >= min_pairs and lag_error <= max_lag_error {
    expect source == :estimated and proposed == estimated
  } else if counted >= min_pairs and known.heat_time == 0.0 {
    expect source == :refitted and proposed.lag == known.lag
  } else if known != Correction {} {
    expect source == :known and proposed == known
  } else {
    expect source == :nothing and proposed == Correction {}
  }
}

test "as much of the proposal is applied as earns its place" (seed: u32) {
  outcome = Outcome.new(seed)
  (proposed, least) = (outcome.report.proposed, outcome.settings.min_improvement)
  pairs = outcome.plain_pairs().0
  var best = Correction {}, to_beat = outcome.disagreement(pairs, outcome.given)[2]
  for correction in [
    Correction { lag: proposed.lag },
    Correction { ..proposed, lag: 0.0 },
    proposed,
  ] {
    if correction != proposed and outcome.report.source is not :estimated { continue }

    found = outcome.disagreement(pairs, outcome.corrected(correction))[2]
    if found < to_beat and (to_beat.powi(2) - found.powi(2)).sqrt() >= least {
      (best, to_beat) = (correction, found)
    }
  }

  expect outcome.report.applied == best
}

// Returns the bin and the index of each of the profile's samples that's among `usable`.
fn Outcome.binned(self, profile: Profile, usable: [Size]) -> List<(Int, Size)> {
  label = if profile.direction is :down { Phase.dive } else { Phase.climb }
  usable.filter(i => profile.first <= i <= profile.last and @report.phases[i] == label).map(i => {
    depth = seawater.depth(@given.pressure[i], seawater.surface_gravity(@settings.latitude))
    ((depth / @settings.bin_size).floor().to_int() else panic("it's in range"), i)
  })
}

// Whether each mean is of the values within `smoothing` bins, and counts those in its own.
fn Outcome.are_plain(self, means: [Mean], binned: [(Int, Size)], values: [F64]) -> Bool {
  every k, mean in means {
    count = binned.count(((bin, _)) => bin == k)
    window = binned.filter(((bin, _)) => (bin - k).abs() <= @settings.smoothing)
    expected = if count == 0 {
      F64.nan()
    } else {
      window.sum(((_, i)) => values[i]) / F64(window.size)
    }

    mean.count == count and are_near([mean.value], [expected])
  }
}

test "the bins have the plain means of the readings that went out" (seed: u32) {
  outcome = Outcome.new(seed)
  Samples { pressure, temperature, conductivity, .. } = outcome.cleaned
  salinity = outcome.all().map(i => seawater.salinity(conductivity[i], temperature[i], pressure[i]))
  for profile in outcome.report.profiles {
    bins = profile.bins
    expect outcome.binned(profile, outcome.located()).map(((bin, _)) => bin).max() == bins.size - 1

    with_temperature = outcome.binned(profile, outcome.with_temperature())
    expect outcome.are_plain(bins.map(bin => bin.temperature), with_temperature, temperature)

    with_salinity = outcome.binned(profile, outcome.with_salinity())
    expect outcome.are_plain(bins.map(bin => bin.conductivity), with_salinity, conductivity)
    expect outcome.are_plain(bins.map(bin => bin.salinity), with_salinity, salinity)
  }
}

// Few voyages come to a refitted or known correction, so this takes more of them.
test "the voyages have proposals from every source, both applied and turned down" {
  reports = List.filled_by(1000, seed => Outcome.new(seed).report)
  for source in [Source.estimated, :refitted, :known] {
    tried = reports.filter(report => report.source == source and not report.proposed.is_nothing())
    expect tried.count(report => report.applied.is_nothing()) >= 5
    expect tried.count(report => not report.applied.is_nothing()) >= 5
  }
}

// If the voyages lost their variety, the tests above would pass on nothing.
test "the voyages have every kind of sample and of outcome" {
  outcomes = List.filled_by(100, seed => Outcome.new(seed))
  expect outcomes.count(outcome => not outcome.pressure.jumps.is_empty()) >= 10
  expect outcomes.count(outcome => not outcome.temperature.jumps.is_empty()) >= 10

  // Some have runs whose noise can be told, and others whose noise can't.
  expect outcomes.count(outcome => {
    noises = outcome.runs(outcome.with_temperature(), :correcting).map(run => outcome.noise(run))
    noises.has(0.0) and noises.any(noise => noise > 0.0)
  }) >= 30

  // Some bins that are smoothed have a temperature and no salinity.
  expect outcomes.count(outcome => {
    bins = outcome.report.profiles.flat_map(profile => profile.bins)
    outcome.settings.smoothing > 0
      and bins.any(bin => bin.temperature.count > 0 and bin.salinity.count == 0)
  }) >= 10

  reports = outcomes.map(outcome => outcome.report)
  for phase in Phase.all {
    expect reports.count(report => report.phases.has(phase)) >= 30
  }

  expect reports.count(report => report.profiles.size >= 3) >= 30
  expect reports.count(report => report.flags.any(flag => flag.pressure is :spike)) >= 10
  expect reports.count(report => report.flags.any(flag => flag.temperature is :spike)) >= 10
  expect reports.count(report => report.flags.any(flag => flag.conductivity is :spike)) >= 10
  expect reports.count(report => not report.outliers.is_empty()) >= 5
  expect reports.count(report => report.counted_pairs < report.pair_count) >= 5
  for (has_lag, has_heat) in [(false, false), (true, false), (false, true), (true, true)] {
    expect reports.count(
      report => (report.applied.lag > 0.0, report.applied.heat_fraction > 0.0)
        == (has_lag, has_heat)
    ) >= 5
  }
}
