// Distances along a pipe, and the stretches of it that cameras did and didn't reach.

// A number of metres or feet. It's exact, so that reversing a log never rounds.
pub type Measure = Decimal(3)
pub type Distance = Measure where it >= 0

// The pipe between two distances, which may be the same.
pub data Stretch { start: Distance, end: Distance } where start <= end

// Claims speak of the pipe in slivers. Sliver n lies between n and n + 1 thousandths from the
// manhole, so that even the shortest gap has one in it.
pub spec fn Stretch.covers(self, sliver: Int) -> Bool { @start.units <= sliver < @end.units }

pub spec fn is_covered(stretches: [Stretch], sliver: Int) -> Bool {
  any stretch in stretches { stretch.covers(sliver) }
}

// Whether a stretch has the spot that's `at` thousandths from the manhole, if only at its end.
pub spec fn Stretch.touches(self, at: Int) -> Bool { @start.units <= at <= @end.units }

pub spec fn is_touched(stretches: [Stretch], at: Int) -> Bool {
  any stretch in stretches { stretch.touches(at) }
}

// Whether the stretches cover both sides of a spot, and no hole is there.
pub spec fn is_unbroken(stretches: [Stretch], holes: [Stretch], at: Int) -> Bool {
  is_covered(stretches, at - 1) and is_covered(stretches, at) and not is_touched(holes, at)
}

pub spec fn is_inside_one(stretches: [Stretch], part: Stretch) -> Bool {
  any stretch in stretches { stretch.contains(part) }
}

// Whether the stretches are in order, with some pipe between each and the next.
pub spec fn are_separate(stretches: [Stretch]) -> Bool {
  every j in 0..stretches.size {
    every i in 0..j { stretches[i].end < stretches[j].start }
  }
}

// Whether the two at most touch. Unlike a sliver, this notices a single point inside the other.
pub spec fn Stretch.is_clear_of(self, other: Stretch) -> Bool {
  @end <= other.start or other.end <= @start
}

pub spec fn Stretch.is_clear_of_all(self, others: [Stretch]) -> Bool {
  every other in others { @is_clear_of(other) }
}

// Whether each stretch ends by the time that the next one starts.
pub spec fn are_in_order(stretches: [Stretch]) -> Bool {
  every j in 0..stretches.size {
    every i in 0..j { stretches[i].end <= stretches[j].start }
  }
}

// Whether a stretch ends by the time that another starts, and they aren't the same single point.
pub spec fn Stretch.is_before(self, other: Stretch) -> Bool {
  @end <= other.start and @start < other.end
}

pub spec fn Stretch.is_apart_from(self, other: Stretch) -> Bool {
  @is_before(other) or other.is_before(self)
}

pub fn Stretch.contains(self, part: Stretch) -> Bool {
  claim result == (@start <= part.start <= @end and @start <= part.end <= @end)

  @start <= part.start and part.end <= @end
}

// Returns the stretch that contains `part`. They have to be separate, for a binary search.
pub fn enclosing(stretches: [Stretch], part: Stretch) -> Stretch? {
  claim if result is some(found) { stretches.has(found) and found.contains(part) }
  claim if are_separate(stretches) and is_inside_one(stretches, part) { result is not none }

  nearest = try stretches.get(stretches.partition_point(stretch => stretch.end < part.end))
  if nearest.contains(part) { nearest } else { none }
}

// Returns the same stretch, measured from the other end of a pipe.
pub fn Stretch.reversed(self, length: Distance) -> Stretch {
  proved require @end <= length

  Stretch { start: length - @end, end: length - @start }
}

// Whether two stretches, measured from opposite ends of a pipe, are the same.
pub spec fn Stretch.faces(self, other: Stretch, length: Distance) -> Bool {
  @start.units + other.end.units == length.units and @end.units + other.start.units == length.units
}

// Sorts the stretches, and joins those that overlap or touch. No gap is too small to keep.
pub fn union(stretches: [Stretch]) -> List<Stretch> {
  claim are_separate(result)
  claim if are_separate(stretches) { result == stretches }
  claim every sliver: Int {
    if is_covered(result, sliver) { is_covered(stretches, sliver) }
  }

  claim every stretch in stretches { is_inside_one(result, stretch) }
  claim every joined in result {
    any stretch in stretches { stretch.end == joined.end }
  }

  claim every joined in result {
    any stretch in stretches { stretch.start == joined.start }
  }

  in_order = stretches.sorted_by(stretch => stretch.start)
  prove if are_separate(stretches) { in_order == stretches }

  var joined = List<Stretch>()
  for at, stretch in in_order {
    invariant every each in joined {
      every i in at..in_order.size { each.start <= in_order[i].start }
    }

    if joined.last() is some(last) and stretch.start <= last.end {
      joined[joined.size - 1] = Stretch { start: last.start, end: max(last.end, stretch.end) }
    } else {
      joined.push(stretch)
    }
  }

  joined
}

// Separate stretches can't share the work of covering a part.
pub proof fn covered_part_is_inside_one(stretches: [Stretch], part: Stretch) {
  require are_separate(stretches), part.start < part.end
  require every sliver in part.start.units..part.end.units { is_covered(stretches, sliver) }
  claim is_inside_one(stretches, part)

  if stretches.first_where(each => each.covers(part.start.units)) is some(first) {
    prove not is_covered(stretches, first.end.units)
  }
}

// Returns the parts of a pipe, from `start` to `end`, that the stretches leave out, in order.
pub fn gaps(stretches: [Stretch], start: Distance, end: Distance) -> List<Stretch> {
  proved require are_separate(stretches)
  proved require every stretch in stretches { start <= stretch.start and stretch.end <= end }
  claim every gap in result { start <= gap.start < gap.end <= end }
  claim are_in_order(result)
  claim every gap in result { gap.is_clear_of_all(stretches) }
  claim every gap in result {
    (gap.start == start or is_touched(stretches, gap.start.units))
      and (gap.end == end or is_touched(stretches, gap.end.units))
  }

  claim every sliver in start.units..end.units {
    is_covered(result, sliver) == not is_covered(stretches, sliver)
  }

  var found = List<Stretch>(), reached = start
  for at, stretch in stretches {
    invariant reached == if at == 0 { start } else { stretches[at - 1].end }
    invariant every gap in found { start <= gap.start < gap.end <= reached }
    invariant every sliver in start.units..reached.units {
      is_covered(found, sliver) == not is_covered(stretches, sliver)
    }

    if reached < stretch.start { found.push(Stretch { start: reached, end: stretch.start }) }
    reached = stretch.end
  }

  if reached < end { found.push(Stretch { start: reached, end }) }
  found
}

// Returns what's left of the stretches once the holes are cut out of them, in order. A hole of no
// length splits its stretch, and a stretch of no length is kept unless it's a hole too.
pub fn cut_out(stretches: [Stretch], holes: [Stretch]) -> List<Stretch> {
  proved require are_separate(stretches), are_separate(holes)
  proved require every hole in holes { is_inside_one(stretches, hole) }
  claim every j in 0..result.size {
    every i in 0..j { result[i].is_before(result[j]) }
  }

  claim every part in result {
    not is_unbroken(stretches, holes, part.start.units)
      and not is_unbroken(stretches, holes, part.end.units)
  }

  claim every part in result {
    is_inside_one(stretches, part) and part.is_clear_of_all(holes)
  }

  claim every sliver: Int {
    if is_covered(stretches, sliver) { is_covered(result, sliver) or is_covered(holes, sliver) }
  }

  claim every part in result {
    part.start < part.end or (stretches.has(part) and not is_inside_one(holes, part))
  }

  claim every stretch in stretches {
    if stretch.start == stretch.end { result.has(stretch) or holes.has(stretch) }
  }

  var left = List<Stretch>()
  for stretch in stretches {
    later = holes[holes.partition_point(hole => hole.start < stretch.start)..]
    inside = later[..later.partition_point(hole => hole.start <= stretch.end)]

    if inside.is_empty() {
      left.push(stretch)
    } else {
      left.append(gaps(inside, stretch.start, stretch.end))
    }
  }

  left
}
