// What a crew records about one defect or feature.

import ./arc { Arc }
import ./codes { CodeList, allows, opposite_of }
import ./stretch { Distance, Stretch }

// A place on the pipe's wall, and what the crew said there. Many codes have no clock position.
pub data Mark { distance: Distance, clock: Arc? = none, remark: Text = "" }

// A defect at one point, or a running defect, which also has an end. Its clock position may differ
// at its two ends, as a spiral crack's does.
pub data Observation { code: Text, start: Mark, end: Mark? = none }
  where end is none or (end is some(last) and start.distance <= last.distance)

pub fn Observation.is_running(self) -> Bool { @end is not none }

// Returns the end of a running defect, or else the only mark.
pub fn Observation.last(self) -> read Mark {
  claim result == (@end else @start)

  if @end is some(end) { end } else { @start }
}

pub fn Observation.extent(self) -> Stretch {
  claim result.start == @start.distance and result.end == (@end?.distance else @start.distance)

  Stretch { start: @start.distance, end: @last().distance }
}

// Returns the observation as a camera from the other end would record it. That camera meets a
// running defect's end first.
pub fn Observation.reversed(self, length: Distance, codes: CodeList?) -> Observation {
  proved require @extent().end <= length, allows(codes, @code)

  Observation {
    code: opposite_of(codes, @code),
    start: @last().reversed(length),
    end: if @is_running() { @start.reversed(length) } else { none },
  }
}

fn Mark.reversed(self, length: Distance) -> Mark {
  proved require @distance <= length

  Mark { distance: length - @distance, clock: @clock.map(arc => arc.mirrored()), remark: @remark }
}

// Whether two marks, made from opposite ends of a pipe, say the same of the same spot.
pub spec fn Mark.faces(self, other: Mark, length: Distance) -> Bool {
  @distance.units + other.distance.units == length.units
    and @remark == other.remark
    and @clock == other.clock.map(arc => arc.mirrored())
}

// Whether two observations, made from opposite ends of a pipe, are of exactly the same defect.
pub spec fn Observation.faces(
  self,
  other: Observation,
  length: Distance,
  codes: CodeList?,
) -> Bool {
  due = if codes is some(list) { list.get(other.code)?.opposite } else { other.code }
  due == @code
    and @is_running() == other.is_running()
    and @start.faces(other.last(), length)
    and @last().faces(other.start, length)
}
