// Shows that a survey's sections don't depend on which end it's measured from.

part of condition

// Whether two surveys have the same runs and defects, from opposite ends.
spec fn are_opposite(ours: Survey, theirs: Survey) -> Bool {
  length = ours.pipe.length
  theirs.pipe.length == length
    and (ours.codes is none) == (theirs.codes is none)
    and ours.observations.size == theirs.observations.size
    and every i, each in ours.observations {
      each.extent().faces(theirs.observations[i].extent(), length)
        and ours.grade_of(each) == theirs.grade_of(theirs.observations[i])
    }
    and every sliver: Int {
      ours.has_seen(sliver) == theirs.has_seen(length.units - 1 - sliver)
    }
    and every at: Int {
      is_touched(ours.seen, at) == is_touched(theirs.seen, length.units - at)
    }
}

proof fn reversing_gives_the_opposite(survey: Survey) {
  claim are_opposite(survey, survey.reversed()) and are_opposite(survey.reversed(), survey)
}

// What `sections` claims of a section, in terms that read the same from either end.
spec fn Section.belongs_to(self, survey: Survey) -> Bool {
  @stretch.end <= survey.pipe.length
    and @is_whole(survey)
    and every at in @stretch.start.units + 1..@stretch.end.units { @runs_past(survey, at) }
    and every sliver in @stretch.start.units..@stretch.end.units { @is_true_of(survey, sliver) }
    and if @stretch.start == @stretch.end {
      @condition == :defective and @grade != 0 and @stands_out(survey)
    }
}

spec fn Section.is_true_of(self, survey: Survey, sliver: Int) -> Bool {
  match @condition {
    :sound => @grade is none and survey.has_seen(sliver) and not has_defect(survey, sliver)
    :unseen => @grade is none and not survey.has_seen(sliver)
    :defective => @grade != 0
      and has_grade(survey, @grade, sliver)
      and every each in survey.observations {
        not (is_above(survey.grade_of(each), @grade) and each.extent().covers(sliver))
      }
  }
}

spec fn is_map_of(all: [Section], survey: Survey) -> Bool {
  every section in all { section.belongs_to(survey) }
    and every sliver in 0..survey.pipe.length.units {
      any section in all { section.stretch.covers(sliver) }
    }
    and every each in survey.observations {
      if is_defect(survey, each) { is_on_the_map(all, each.extent(), survey.grade_of(each)) }
    }
}

proof fn sections_are_a_map(survey: Survey) {
  claim is_map_of(sections(survey), survey)

  all = sections(survey)
  prove every section in all {
    every sliver in section.stretch.start.units..section.stretch.end.units {
      section.is_true_of(survey, sliver)
    }
  }

  prove every section in all {
    every at in section.stretch.start.units + 1..section.stretch.end.units {
      section.runs_past(survey, at)
    }
  } by {
    prove section.is_true_of(survey, at - 1) and section.is_true_of(survey, at)
  }

  prove every sliver in 0..survey.pipe.length.units {
    any section in all { section.stretch.covers(sliver) }
  } by {
    prove is_shown(all, sliver, :sound)
      or is_shown(all, sliver, :defective)
      or is_shown(all, sliver, :unseen)
  }
}

// A sliver has one condition and grade, from either end.
proof fn slivers_agree(ours: Survey, theirs: Survey, a: Section, b: Section, sliver: Int) {
  require are_opposite(ours, theirs), 0 <= sliver < ours.pipe.length.units
  require a.is_true_of(ours, sliver), b.is_true_of(theirs, ours.pipe.length.units - 1 - sliver)
  claim a.is_like(b)
}

// What parts two sections from one end does so from the other.
proof fn spots_agree(ours: Survey, theirs: Survey, a: Section, b: Section, at: Int) {
  require are_opposite(ours, theirs), a.is_like(b), 0 <= at <= ours.pipe.length.units
  claim a.runs_past(ours, at) == b.runs_past(theirs, ours.pipe.length.units - at)
}

// Two sections that share a sliver are the same, since neither can end inside the other.
proof fn lengths_agree(ours: Survey, theirs: Survey, a: Section, b: Section) {
  spec length = ours.pipe.length.units

  require are_opposite(ours, theirs), a.belongs_to(ours), b.belongs_to(theirs)
  require a.stretch.start < a.stretch.end, b.stretch.covers(length - 1 - a.stretch.start.units)

  claim a.faces(b, ours.pipe.length)

  slivers_agree(ours, theirs, a, b, a.stretch.start.units)

  // Each of their four ends is an end from the other side too.
  spots_agree(ours, theirs, a, b, length - b.stretch.end.units)
  spots_agree(ours, theirs, a, b, a.stretch.start.units)
  spots_agree(ours, theirs, a, b, a.stretch.end.units)
  spots_agree(ours, theirs, a, b, length - b.stretch.start.units)
}

// A defect that stands out from one end can't be in a longer section from the other.
proof fn points_agree(ours: Survey, theirs: Survey, a: Section, b: Section) {
  spec at = ours.pipe.length.units - a.stretch.start.units

  require are_opposite(ours, theirs), a.belongs_to(ours), b.belongs_to(theirs)
  require a.stretch.start == a.stretch.end, b.stretch.touches(at)
  require b.condition == :defective, not is_above(a.grade, b.grade)

  claim a.faces(b, ours.pipe.length)

  if b.stretch.start < b.stretch.end {
    prove b.is_true_of(theirs, min(at, b.stretch.end.units - 1))
  }
}

proof fn has_counterpart(ours: Survey, theirs: Survey, a: Section, others: [Section]) {
  spec length = ours.pipe.length

  require are_opposite(ours, theirs), a.belongs_to(ours), is_map_of(others, theirs)

  claim any b in others { a.faces(b, length) }

  spec at = length.units - a.stretch.start.units
  if a.stretch.start < a.stretch.end {
    prove every b in others {
      if b.stretch.covers(at - 1) { a.faces(b, length) }
    } by {
      lengths_agree(ours, theirs, a, b)
    }
  } else {
    prove every b in others {
      if b.condition == :defective and b.stretch.touches(at) and not is_above(a.grade, b.grade) {
        a.faces(b, length)
      }
    } by {
      points_agree(ours, theirs, a, b)
    }
  }
}

// Two lists that are in order, and have each other's sections, have them in opposite orders.
pub proof fn counterparts_line_up(ours: [Section], theirs: [Section], length: Distance) {
  require are_in_sequence(ours), are_in_sequence(theirs)
  require every a in ours {
    any b in theirs { a.faces(b, length) }
  }

  require every b in theirs {
    any a in ours { a.faces(b, length) }
  }

  claim are_mirrored(ours, theirs, length)
  decreases ours.size

  if ours.size > 0 {
    counterparts_line_up(ours[1..], theirs[..theirs.size - 1], length)
  }
}
