// The sections that a map colors, and the terms in which claims describe them.

part proofs/section

import ./codes { Grade }
import ./findings { Defect, Findings, is_above }
import ./stretch { Distance, Stretch, is_touched }

pub type Condition = sound | defective | unseen

// Only a defective section has a grade, and only if its survey has a list of codes.
pub data Section { stretch: Stretch, condition: Condition, grade: Grade? = none }

pub fn labeled(parts: [Stretch], condition: Condition) -> List<Section> {
  parts.map(part => Section { stretch: part, condition })
}

// Whether no two sections overlap or are the same, in whatever order they come.
pub spec fn are_apart(all: [Section]) -> Bool {
  every j in 0..all.size {
    every i in 0..j { all[i].stretch.is_apart_from(all[j].stretch) }
  }
}

// Whether the sections are in order, with no overlap and none repeated.
pub spec fn are_in_sequence(all: [Section]) -> Bool {
  every j in 0..all.size {
    every i in 0..j { all[i].stretch.is_before(all[j].stretch) }
  }
}

// Whether the first section starts at the manhole, and each other one where the last ended.
pub spec fn are_chained(all: [Section]) -> Bool {
  (all.size == 0 or all[0].stretch.start == 0)
    and every i in 1..all.size { all[i - 1].stretch.end == all[i].stretch.start }
}

pub spec fn end_of(all: [Section]) -> Distance {
  if all.size == 0 { 0 } else { all[all.size - 1].stretch.end }
}

pub spec fn is_shown(all: [Section], sliver: Int, condition: Condition) -> Bool {
  any section in all {
    section.condition == condition and section.stretch.covers(sliver)
  }
}

// Whether a section is defective, with this grade or a higher one.
pub spec fn Section.is_as_bad_as(self, grade: Grade?) -> Bool {
  @condition == :defective and not is_above(grade, @grade)
}

// Whether defects of the section's own grade cover all of it, and nothing worse is inside it.
pub spec fn Section.shows_the_worst(self, found: Findings) -> Bool {
  found.is_possible(@grade)
    and every each in found.defects {
      if is_above(each.grade, @grade) { each.extent.is_clear_of(@stretch) }
    }
    and every sliver: Int {
      if @stretch.covers(sliver) {
        any each in found.defects { each.grade == @grade and each.extent.covers(sliver) }
      }
    }
    and if @stretch.start == @stretch.end { @stands_out(found) }
}

// Whether a section of no length has a defect of its own, and is above all else that's at its spot.
pub spec fn Section.stands_out(self, found: Findings) -> Bool {
  any each in found.defects { each.grade == @grade and each.extent == @stretch }
    and every each in found.defects {
      if each.extent.contains(@stretch) {
        is_above(@grade, each.grade) or (each.grade == @grade and each.extent == @stretch)
      }
    }
}

// Whether a section goes as far as it can, both ways.
pub spec fn Section.is_whole(self, found: Findings) -> Bool {
  not @runs_past(found, @stretch.start.units) and not @runs_past(found, @stretch.end.units)
}

// Whether the pipe is like this section on both sides of a spot, with nothing there to part it.
pub spec fn Section.runs_past(self, found: Findings, at: Int) -> Bool {
  match @condition {
    :sound => is_sound_around(found, at)
    :defective => is_graded_around(found, @grade, at)
    :unseen => 0 < at < found.length.units and not is_touched(found.seen, at)
  }
}

pub spec fn is_sound_around(found: Findings, at: Int) -> Bool {
  found.has_seen(at - 1)
    and found.has_seen(at)
    and every each in found.defects { not each.extent.touches(at) }
}

spec fn is_graded_around(found: Findings, grade: Grade?, at: Int) -> Bool {
  found.has_grade(grade, at - 1) and found.has_grade(grade, at) and every each in found.defects {
    not (is_above(each.grade, grade) and each.extent.touches(at))
  }
}

// Whether all of a defect is in defective sections. If it has no length, one that's as bad reaches
// it.
pub spec fn is_on_the_map(all: [Section], extent: Stretch, grade: Grade?) -> Bool {
  every sliver: Int {
    if extent.covers(sliver) { is_shown(all, sliver, :defective) }
  }
    and if extent.start == extent.end {
      any section in all {
        section.is_as_bad_as(grade) and section.stretch.contains(extent)
      }
    }
}

// Whether all that's defective on the other map is defective on this one, with as high a grade.
pub spec fn is_no_milder(all: [Section], other: [Section]) -> Bool {
  every section in other {
    if section.condition == :defective { is_shown_as_bad(all, section.stretch, section.grade) }
  }
}

pub spec fn is_shown_as_bad(all: [Section], part: Stretch, grade: Grade?) -> Bool {
  every sliver: Int {
    if part.covers(sliver) {
      any section in all {
        section.is_as_bad_as(grade) and section.stretch.covers(sliver)
      }
    }
  }
    and if part.start == part.end {
      any section in all {
        section.is_as_bad_as(grade) and section.stretch.contains(part)
      }
    }
}

// Whether two lists have the same sections, measured from opposite ends of a pipe.
pub spec fn are_mirrored(ours: [Section], theirs: [Section], length: Distance) -> Bool {
  ours.size == theirs.size
    and every i, section in ours { section.faces(theirs[ours.size - 1 - i], length) }
}

pub spec fn Section.faces(self, other: Section, length: Distance) -> Bool {
  @is_like(other) and @stretch.faces(other.stretch, length)
}

pub spec fn Section.is_like(self, other: Section) -> Bool {
  @condition == other.condition and @grade == other.grade
}
