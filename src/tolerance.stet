// When two crews' observations may be of the same defect.

import ./observation { Mark, Observation }
import ./stretch { Distance, Measure }

// How far apart two readings of one defect may be: along the pipe, in the logs' own unit, and
// around it, in clock hours. A difference of exactly this much is allowed.
pub data Tolerance { distance: Measure, hours: Int }

// **Merging.** The codes agree, and the positions fall within the tolerance at both ends.
pub spec fn Tolerance.allows(self, a: Observation, b: Observation) -> Bool {
  a.code == b.code
    and a.is_running() == b.is_running()
    and @allows_marks(a.start, b.start)
    and @allows_marks(a.last(), b.last())
}

pub spec fn Tolerance.allows_marks(self, a: Mark, b: Mark) -> Bool {
  clocks_agree = match (a.clock, b.clock) {
    (some(x), some(y)) => @hours >= 0 and x.reaches(y, @hours) and y.reaches(x, @hours)
    (none, none) => true
    else => false
  }

  clocks_agree and -@distance.units <= a.distance.units - b.distance.units <= @distance.units
}

// Puts a distance and some hours in one number, which sorts by the distance first. Clocks are at
// most 6 hours apart, so with each thousandth worth 7, they only settle a tie in distance.
spec fn rank(thousandths: Int, hours: Int) -> Int { 7 * thousandths + hours }

// Ranks pairs of observations, with the closest lowest.
pub spec fn separation(a: Observation, b: Observation) -> Int {
  opaque

  claim result >= 0

  along = max(units_apart(a.start, b.start), units_apart(a.last(), b.last()))
  around = max(hours_apart(a.start, b.start), hours_apart(a.last(), b.last()))
  rank(along, around)
}

spec fn units_apart(a: Mark, b: Mark) -> Int { (a.distance.units - b.distance.units).abs() }

spec fn hours_apart(a: Mark, b: Mark) -> Int {
  if a.clock is some(x) and b.clock is some(y) { x.hours_from(y) } else { 0 }
}

// **Merging.** It doesn't matter which crew's observation is compared with the other's.
pub proof fn comparing_is_symmetric(limit: Tolerance, a: Observation, b: Observation) {
  claim limit.allows(a, b) == limit.allows(b, a) and separation(a, b) == separation(b, a)
}

// How far apart two observations are, at whichever end differs more. Distance is compared first.
pub data Difference { distance: Distance, hours: Int }

pub Difference is Ordered

// Whether this is how far apart two observations are. Such differences sort as separations do.
pub spec fn Difference.is_between(self, a: Observation, b: Observation) -> Bool {
  0 <= @hours <= 6 and rank(@distance.units, @hours) == separation(a, b)
}

// Returns none if the two can't be of the same defect.
pub fn Tolerance.compare(self, a: Observation, b: Observation) -> Difference? {
  claim (result is not none) == (@hours >= 0 and @allows(a, b))
  claim if result is some(found) { found.is_between(a, b) }

  if a.code != b.code or a.is_running() != b.is_running() { return none }
  near = try difference(a.start, b.start)
  far = try difference(a.last(), b.last())
  distance = max(near.distance, far.distance)
  hours = max(near.hours, far.hours)
  if distance <= @distance and hours <= @hours { Difference { distance, hours } } else { none }
}

// A mark with no clock position isn't known to be near one that has one.
fn difference(a: Mark, b: Mark) -> Difference? {
  hours = if a.clock is none and b.clock is none {
    0
  } else {
    (try a.clock).hours_from(try b.clock)
  }

  Difference { distance: (a.distance - b.distance).abs(), hours }
}
