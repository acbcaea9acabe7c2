// When two crews' observations may be of the same defect.

import ./observation { Mark, Observation }
import ./stretch { Distance, Measure }

// How far apart two readings of one defect may be: along the pipe, in the logs' own unit, and
// around it, in clock hours. A difference of exactly this much is allowed.
pub data Tolerance { distance: Measure, hours: Int }

// **Merging.** The codes agree, and the positions fall within the tolerance at both ends.
pub spec fn Tolerance.allows(self, a: Observation, b: Observation) -> Bool {
  a.code == b.code
    and a.is_running() == b.is_running()
    and @allows_marks(a.start, b.start)
    and @allows_marks(a.last(), b.last())
}

pub spec fn Tolerance.allows_marks(self, a: Mark, b: Mark) -> Bool {
  clocks_agree = match (a.clock, b.clock) {
    (some(x), some(y)) => @hours >= 0 and x.reaches(y, @hours) and y.reaches(x, @hours)
    (none, none) => true
    else => false
  }

  clocks_agree and -@distance.units <= a.distance.units - b.distance.units <= @distance.units
}

// How far apart two observations are, at whichever end differs more. Distance is compared first.
pub data Difference { distance: Distance, hours: Int }

pub Difference is Ordered

// Returns none if the two can't be of the same defect.
pub fn Tolerance.compare(self, a: Observation, b: Observation) -> Difference? {
  claim (result is not none) == (@hours >= 0 and @allows(a, b))

  if a.code != b.code or a.is_running() != b.is_running() { return none }
  near = try difference(a.start, b.start)
  far = try difference(a.last(), b.last())
  distance = max(near.distance, far.distance)
  hours = max(near.hours, far.hours)
  if distance <= @distance and hours <= @hours { Difference { distance, hours } } else { none }
}

// A mark with no clock position isn't known to be near one that has one.
fn difference(a: Mark, b: Mark) -> Difference? {
  hours = if a.clock is none and b.clock is none {
    0
  } else {
    (try a.clock).hours_from(try b.clock)
  }

  Difference { distance: (a.distance - b.distance).abs(), hours }
}
