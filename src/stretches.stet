// Finds the dives and climbs in one stretch under water.

import ./gaps { Gaps }
import ./motion { Direction }
import ./quality
import ./swings { Swing }

// The located samples from one surfacing or pause to the next. Each `k` here, and each end of a
// swing, is a place in `samples` and `speeds`.
pub data Stretch {
  time: [F64],
  pressure: [F64],
  samples: [Size],
  speeds: [F64],
  gaps: read Gaps,
  min_speed: F64,
  min_span: F64,
}

// Returns the part of each swing that's a profile, if any is.
pub fn Stretch.profiles(self) -> List<Swing> {
  claim swings.are_in_order(result, @samples.size)
  claim every profile in result { @is_profile(profile) }

  pieces = @cut_at_gaps(swings.find(@samples.map(i => @pressure[i]), @min_span))
  var found = List<Swing>()
  for n, piece in pieces {
    invariant swings.are_in_order(found, if n == 0 { 0 } else { pieces[n - 1].last + 1 })

    has_spare = n > 0 and (found.last()?.last) != piece.first - 1
    if @profile_in(piece, has_spare) is some(profile) { found.push(profile) }
  }

  found
}

// Cuts each swing wherever there's a gap in which the glider didn't keep going its way, since it
// may have turned twice unseen.
fn Stretch.cut_at_gaps(self, whole: [Swing]) -> List<Swing> {
  proved require swings.are_in_order(whole, @samples.size)
  claim swings.are_in_order(result, @samples.size)
  claim every piece in result { @is_unbroken(piece) }

  var pieces = List<Swing>()
  for swing in whole {
    var first = swing.first
    for k in swing.first + 1..swing.last + 1 {
      invariant first < k and swings.are_in_order(pieces, first)

      if @carries_on(k, swing.direction) { continue }
      pieces.push(Swing { ..swing, first, last: k - 1 })
      first = k
    }

    pieces.push(Swing { ..swing, first })
  }

  pieces
}

// Returns a swing from its first moving sample to its last, if that covers min_span. `has_spare`
// says that the sample before it is in an earlier swing, but not in a profile.
//
// What follows a gap is treated as a record's start is, so a profile there may begin in two more
// places. If the glider turned in the gap, the sample that looks like the turn is the first that
// was seen of this swing. And if a wiggle leaves the profile too short, it begins at the extreme.
fn Stretch.profile_in(self, swing: Swing, has_spare: Bool) -> Swing? {
  proved require @is_unbroken(swing)
  claim if result is some(profile) {
    @is_profile(profile)
      and profile.first >= swing.first - Int(has_spare)
      and profile.last <= swing.last
  }

  direction = swing.direction
  has_turned_in_gap =
    has_spare and @carries_on(swing.first, direction) and @is_just_after_gap(swing.first - 1)

  var moving = List<Size>()
  for k in swing.first - Int(has_turned_in_gap)..swing.last + 1 {
    invariant quality.are_increasing(moving)
    invariant every j in moving {
      swing.first - Int(has_turned_in_gap) <= j < min(k, @speeds.size) and @is_moving(j, direction)
    }

    if @is_moving(k, direction) { moving.push(k) }
  }

  [first, .., last] = moving else return none
  var profile = Swing { direction, first, last }
  if @is_too_short(profile) and @is_just_after_gap(first) {
    profile.first =
      moving.min_by(k => @pressure[@samples[k]] * direction.sign) else panic("two are moving")
  }

  if @is_too_short(profile) { none } else { profile }
}

pub fn Stretch.is_moving(self, k: Size, direction: Direction) -> Bool {
  @speeds[k] * direction.sign >= @min_speed
}

fn Stretch.is_too_short(self, swing: Swing) -> Bool {
  @advance(swing.first, swing.last, swing.direction) < @min_span
}

// Whether a profile that goes this way may step from the sample before `k` to that one.
fn Stretch.carries_on(self, k: Size, direction: Direction) -> Bool {
  (before, after) = (@samples[k - 1], @samples[k])
  @advance(k - 1, k, direction) >= @min_speed * (@time[after] - @time[before])
    or @gaps.are_joined(@time, before, after)
}

// Whether the glider has made no more than a wiggle between a gap and `last`.
fn Stretch.is_just_after_gap(self, last: Size) -> Bool {
  for k in reverse 1..last + 1 {
    if @advance(k, last, :down).abs() >= @min_span { break }
    if not @gaps.are_joined(@time, @samples[k - 1], @samples[k]) { return true }
  }

  false
}

// Returns how many dbar the glider went that way, from one sample to another.
fn Stretch.advance(self, from: Size, to: Size, direction: Direction) -> F64 {
  (@pressure[@samples[to]] - @pressure[@samples[from]]) * direction.sign
}

// Whether the swing begins and ends with the glider moving its way, covers min_span, and spans only
// the gaps that it may.
pub spec fn Stretch.is_profile(self, swing: Swing) -> Bool {
  Swing { direction, first, last } = swing
  first <= last < min(@samples.size, @speeds.size)
    and @speeds[first] * direction.sign >= @min_speed
    and @speeds[last] * direction.sign >= @min_speed
    and max(@samples[first], @samples[last]) < @pressure.size
    and not ((@pressure[@samples[last]] - @pressure[@samples[first]]) * direction.sign < @min_span)
    and @is_unbroken(swing)
}

spec fn Stretch.is_unbroken(self, swing: Swing) -> Bool {
  swing.last < @samples.size and every k in swing.first + 1..swing.last + 1 {
    may_step(swing.direction, @samples[k - 1], @samples[k], @time, @pressure, @gaps, @min_speed)
  }
}

// Whether a leg that goes this way may have these two samples next to each other.
pub spec fn may_step(
  direction: Direction,
  before: Size,
  after: Size,
  time: [F64],
  pressure: [F64],
  gaps: Gaps,
  min_speed: F64,
) -> Bool {
  max(before, after) < min(time.size, pressure.size)
    and (gaps.has_none_between(time, before, after)
      or (pressure[after] - pressure[before]) * direction.sign
        >= min_speed * (time[after] - time[before]))
}
