// Clears the readings that fail the spike test only because the glider turned.
//
// That test expects a reading to lie between those before it and those after. At a turn, they're
// all from shallower water or all from deeper, so in a thermocline a sound reading doesn't.

import ./series { Series }
import ./spikes
import ./swings

// Returns the suspects, but for those at a turn that follow a trend to within `margin`. Each turn
// is approached from before and then from after. A reading that's cleared is good, so the next can
// follow it.
pub fn unexplained(series: Series, suspects: [Size], margin: F64, min_span: F64) -> List<Size> {
  claim every i in result { suspects.has(i) }

  var wild = Set.of(suspects)
  for run in series.runs() {
    for turn in turns(run.map(i => series.record.pressure[i]), min_span) {
      for step in [forward, backward] {
        for k in around(turn, step, run.size) {
          if wild.has(run[k]) and follows(series, run[k], good_behind(run, k, step, wild), margin) {
            _ = wild.swap_remove(run[k])
          }
        }
      }
    }
  }

  suspects.filter(i => wild.has(i))
}

// The steps that go through a run in each order.
const forward = 1
const backward = -1

// A reading may be cleared from this many short of a turn, which the spike test sees across.
const short_of_turn = spikes.reach

// It may be this many past the turn. Those further on are reached from the other side.
const past_turn = 1

// But the last few of a run have no other side, and are judged by as many again further in.
const past_turn_at_end = 2 * spikes.reach

// Returns the places in a run that a turn may explain, in the order that `step` comes to them.
fn around(turn: Size, step: Int, run_size: Size) -> List<Size> {
  var found = List<Size>()
  for past in -short_of_turn..=past_turn_at_end {
    k = turn + step * past
    is_at_end = not (0 <= k + step * spikes.reach < run_size)
    if 0 <= k < run_size and (past <= past_turn or is_at_end) { found.push(k) }
  }

  found
}

// A trend is measured among this many readings at most.
const trend_size = 3

// Returns the samples that lead up to run[k], nearest first, as far back as one that's wild.
fn good_behind(run: [Size], k: Size, step: Int, wild: Set<Size>) -> List<Size> {
  var found = List<Size>()
  for n in 1..=trend_size {
    i = run.get(k - step * n) else break
    if wild.has(i) { break }
    found.push(i)
  }

  found
}

// Returns where the pressure is at a top or a bottom, and is seen on both sides of it.
fn turns(pressures: [F64], min_span: F64) -> List<Size> {
  found = swings.find(pressures, min_span)
  ends = found.first_items(1).map(swing => swing.first) + found.map(swing => swing.last)
  ends.filter(k => 0 < k < pressures.size - 1)
}

// A trend is carried less than this many times as far as it was measured over. Between pressures
// that are nearly the same, it's mostly noise.
const max_reach = 3.0

// Whether a sample follows the trend against pressure of those behind it, which are nearest first.
// A thermocline curves, so it may have changed by anything from nothing to twice what that gives.
fn follows(series: Series, i: Size, behind: [Size], margin: F64) -> Bool {
  (pressure, values) = (series.record.pressure, series.values)
  near = behind.first() else return false
  distance = pressure[i] - pressure[near]
  far = behind.first_where(j => distance.abs() < max_reach * (pressure[near] - pressure[j]).abs())
    else return false

  trend = distance * (values[near] - values[far]) / (pressure[near] - pressure[far])
  (values[i] - values[near] - trend).abs() <= trend.abs() + margin
}
