// Clears the readings that fail the spike test only because the glider turned.
//
// That test expects a reading to lie between those before it and those after. At a turn, they're
// all from shallower water or all from deeper, so in a thermocline a sound reading doesn't.

import ./gaps { Gaps }
import ./record { Record }
import ./swings

// One sensor's readings, and by how much one may miss a trend.
pub data Series { record: Record, values: [F64], samples: [Size], margin: F64 }

// Returns the suspects, but for those at a turn that follow a trend. Each turn is approached from
// before and then from after. A reading that's cleared is good, so the next can follow it.
pub fn Series.unexplained(self, suspects: [Size], min_span: F64, gaps: Gaps) -> List<Size> {
  claim every i in result { suspects.has(i) }

  var wild = Set.of(suspects)
  for unbroken in gaps.runs(@record.time, @samples) {
    run = unbroken.of(@samples)
    for turn in turns(run.map(i => @record.pressure[i]), min_span) {
      for step in [1, -1] {
        for past in -2..=4 {
          k = turn + step * past
          i = run.get(k) else continue

          // Further past the turn, only the two at a run's end are judged by readings across it.
          is_at_turn = past <= 1 or run.get(k + 2 * step) is none
          if not (is_at_turn and wild.has(i)) { continue }

          behind = [1, 2, 3].filter_map(n => run.get(k - step * n))
          good = behind.first_items(behind.find_where(j => wild.has(j)) else behind.size)
          if @follows(i, good) { _ = wild.swap_remove(i) }
        }
      }
    }
  }

  suspects.filter(i => wild.has(i))
}

// Returns where the pressure is at a top or a bottom, and is seen on both sides of it.
fn turns(pressures: [F64], min_span: F64) -> List<Size> {
  found = swings.find(pressures, min_span)
  ends = found.first_items(1).map(swing => swing.first) + found.map(swing => swing.last)
  ends.filter(k => 0 < k < pressures.size - 1)
}

// A trend is carried less than this many times as far as it was measured over. Between pressures
// that are nearly the same, it's mostly noise.
const max_reach = 3.0

// Whether a sample follows the trend against pressure of those behind it, which are nearest first.
// A thermocline curves, so it may have changed by anything from nothing to twice what that gives.
fn Series.follows(self, i: Size, behind: [Size]) -> Bool {
  pressure = @record.pressure
  near = behind.first() else return false
  distance = pressure[i] - pressure[near]
  far = behind.first_where(j => distance.abs() < max_reach * (pressure[near] - pressure[j]).abs())
    else return false

  trend = distance * (@values[near] - @values[far]) / (pressure[near] - pressure[far])
  (@values[i] - @values[near] - trend).abs() <= trend.abs() + @margin
}
