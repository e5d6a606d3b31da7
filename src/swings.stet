// Finds the turns in a series of pressures. Both the profiles and the spike test go by them.

import ./motion { Direction }

// The items from `first` to `last` of a series, which go one way. These are places in that series,
// where a Leg has indexes into the whole record.
pub data Swing { direction: Direction, first: Size, last: Size }

// Cuts a series of pressures at each extreme that's followed by a retreat of at least `min_span`.
// Smaller wiggles, from noise or waves, don't count as turns.
pub fn find(pressures: [F64], min_span: F64) -> List<Swing> {
  claim are_in_order(result, pressures.size)

  var swing = first_swing(pressures, min_span) else return []
  var swings = List<Swing>()
  for k in swing.last + 1..pressures.size {
    invariant swing.first <= swing.last < k and are_in_order(swings, swing.first)

    advance = (pressures[k] - pressures[swing.last]) * swing.direction.sign
    if advance > 0.0 {
      swing.last = k
    } else if advance <= -min_span {
      swings.push(swing)
      direction: Direction = if swing.direction is :down { :up } else { :down }
      swing = Swing { direction, first: swing.last + 1, last: k }
    }
  }

  swings.push(swing)
  swings
}

// Returns the start of the first swing, up to where it has covered `min_span`.
fn first_swing(pressures: [F64], min_span: F64) -> Swing? {
  claim if result is some(swing) { swing.first <= swing.last < pressures.size }

  var top = 0, bottom = 0
  for k, pressure in pressures {
    if pressure - pressures[top] >= min_span {
      return Swing { direction: :down, first: top, last: k }
    }

    if pressures[bottom] - pressure >= min_span {
      return Swing { direction: :up, first: bottom, last: k }
    }

    if pressure < pressures[top] { top = k }
    if pressure > pressures[bottom] { bottom = k }
  }

  none
}

// Whether each swing ends before the next begins, and all end before `end`.
pub spec fn are_in_order(swings: [Swing], end: Int) -> Bool {
  every k, swing in swings {
    swing.first <= swing.last < end and every j in 0..k { swings[j].last < swing.first }
  }
}
