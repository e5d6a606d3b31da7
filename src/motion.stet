// The words for how a glider moves.

// What the glider was doing. A stall is any time below the surface that isn't known to be part of a
// dive or a climb, such as a turn, a hover or a short slip backward.
pub type Phase = dive | climb | surface | stall

// Which way a profile goes.
pub table Direction | sign: F64 | phase: Phase {
  down              | 1.0       | :dive
  up                | -1.0      | :climb
}

// Pressure rises on the way down. The claims about a leg's span and speed rest on this.
claim Direction.down.sign == 1.0 and Direction.up.sign == -1.0
