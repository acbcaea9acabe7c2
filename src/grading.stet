// Works out the highest grade at each place where defects overlap.

import ./codes { Grade }
import ./stretch { Stretch, are_separate, is_covered, is_inside_one }

// A stretch of pipe with a grade: an observation's, or the highest of several.
pub data Graded { extent: Stretch, grade: Grade }

const worst_first: [Grade] = [5, 4, 3, 2, 1]

// Returns the defects' pipe in parts that don't overlap, each with the highest grade that's there.
// What's graded 0 isn't a defect.
pub fn worst_parts(found: [Graded]) -> List<Graded> {
  claim are_apart(result)
  claim every part in result { part.grade > 0 and part.is_worst_of(found) }
  claim every part in result { part.is_whole(found) }
  claim every each in found {
    if each.grade > 0 { each.is_shown_by(result) }
  }

  // Each grade gets what's at least that bad, less what's worse.
  var parts = List<Graded>(), worse = List<Stretch>()
  for at, grade in worst_first {
    // `worse` is the pipe of all the grades that are done.
    invariant joins(worse, found, 6 - at)
    invariant every part in parts { part.grade > 5 - at and is_inside_one(worse, part.extent) }
    invariant every each in found {
      if each.grade > 5 - at { each.is_shown_by(parts) }
    }

    as_bad = joined_with(worse, found, grade)
    layer = parts_between(as_bad, worse, found, grade)
    parts.append(layer)
    worse = as_bad

    prove every each in found {
      if each.grade == grade { each.is_shown_by(parts) }
    } by {
      shown(parts, worse, each)
    }
  }

  parts
}

// Joins the defects of one grade with the stretches of all that are worse.
fn joined_with(worse: [Stretch], found: [Graded], grade: Grade) -> List<Stretch> {
  proved require joins(worse, found, grade + 1)
  claim joins(result, found, grade)
  claim every each in worse { is_inside_one(result, each) }

  var extents = found.filter(each => each.grade == grade).map(each => each.extent)
  extents.extend(worse)
  stretch.union(extents)
}

// Returns the parts whose highest grade is exactly this one.
fn parts_between(
  as_bad: [Stretch],
  worse: [Stretch],
  found: [Graded],
  grade: Grade,
) -> List<Graded> {
  proved require joins(worse, found, grade + 1), joins(as_bad, found, grade)
  proved require every each in worse { is_inside_one(as_bad, each) }
  claim are_apart(result)
  claim every part in result {
    part.grade == grade
      and is_inside_one(as_bad, part.extent)
      and part.extent.is_clear_of_all(worse)
  }

  claim every part in result { part.is_worst_of(found) }
  claim every part in result { part.is_whole(found) }
  claim every sliver: Int {
    if is_covered(as_bad, sliver) {
      is_covered(worse, sliver) or any part in result { part.extent.covers(sliver) }
    }
  }

  claim every each in as_bad {
    if each.start == each.end {
      worse.has(each) or any part in result { part.extent == each }
    }
  }

  stretch.cut_out(as_bad, worse).map(extent => Graded { extent, grade })
}

// Whether the stretches are the union of all that's graded `lowest` or above.
spec fn joins(stretches: [Stretch], found: [Graded], lowest: Int) -> Bool {
  are_separate(stretches)
    and every each in found {
      if each.grade >= lowest { is_inside_one(stretches, each.extent) }
    }
    and every sliver: Int {
      if is_covered(stretches, sliver) {
        any each in found { each.grade >= lowest and each.extent.covers(sliver) }
      }
    }
    and every joined in stretches {
      any each in found { each.grade >= lowest and each.extent.end == joined.end }
    }
}

pub spec fn are_apart(parts: [Graded]) -> Bool {
  every j in 0..parts.size {
    every i in 0..j { parts[i].extent.is_apart_from(parts[j].extent) }
  }
}

// Whether defects of a part's own grade cover all of it, and nothing worse is inside it. One of no
// length is a defect itself, and is above all else at its spot.
pub spec fn Graded.is_worst_of(self, found: [Graded]) -> Bool {
  every each in found { each.grade <= @grade or each.extent.is_clear_of(@extent) }
    and every sliver: Int {
      if @extent.covers(sliver) {
        any each in found { each.grade == @grade and each.extent.covers(sliver) }
      }
    }
    and if @extent.start == @extent.end {
      found.has(self) and every each in found {
        if each.extent.contains(@extent) { each.grade < @grade or each == self }
      }
    }
}

// Whether defects of this grade cover both sides of a spot, and no worse one is there.
pub spec fn is_worst_around(found: [Graded], grade: Grade, at: Int) -> Bool {
  any each in found { each.grade == grade and each.extent.covers(at - 1) }
    and any each in found { each.grade == grade and each.extent.covers(at) }
    and every each in found { each.grade <= grade or not each.extent.touches(at) }
}

// Whether a part goes as far as its grade does, both ways.
pub spec fn Graded.is_whole(self, found: [Graded]) -> Bool {
  not is_worst_around(found, @grade, @extent.start.units)
    and not is_worst_around(found, @grade, @extent.end.units)
}

// Whether the parts cover a defect. If it has no length, one that's as bad reaches it.
pub spec fn Graded.is_shown_by(self, parts: [Graded]) -> Bool {
  every sliver: Int {
    if @extent.covers(sliver) {
      any part in parts { part.extent.covers(sliver) }
    }
  }
    and if @extent.start == @extent.end {
      any part in parts { part.grade >= @grade and part.extent.contains(@extent) }
    }
}

// A defect of no length in a longer stretch is reached by the part that has the sliver beside it.
proof fn shown(parts: [Graded], stretches: [Stretch], defect: Graded) {
  require is_inside_one(stretches, defect.extent)
  require every part in parts { part.grade >= defect.grade }
  require every sliver: Int {
    if is_covered(stretches, sliver) {
      any part in parts { part.extent.covers(sliver) }
    }
  }

  require every each in stretches {
    if each.start == each.end {
      any part in parts { part.extent == each }
    }
  }

  claim defect.is_shown_by(parts)

  if stretches.first_where(each => each.contains(defect.extent)) is some(around)
      and around.start < around.end {
    spec beside = min(defect.extent.start.units, around.end.units - 1)
    prove around.covers(beside) and is_covered(stretches, beside)
  }
}
