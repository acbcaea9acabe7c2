// Lemmas for the rule that a pipe's sections don't depend on which end it's measured from.

import ../condition { sections_are_a_map, sections_of }
import ../findings { Findings }
import ../rows { are_in_a_row, has_rows, is_spanned }
import ../section { Section, are_in_sequence, are_mirrored, is_map_of, spot_is_shown }
import ../stretch { Distance, Measure, is_touched }
import ../survey { Survey }

// Whether two surveys found the same runs, and each grade in the same places, from opposite ends.
pub spec fn are_opposite(ours: Findings, theirs: Findings) -> Bool {
  length = ours.length.units
  theirs.length == ours.length
    and every sliver: Int {
      ours.has_seen(sliver) == theirs.has_seen(length - 1 - sliver)
    }
    and every at: Int {
      is_touched(ours.seen, at) == is_touched(theirs.seen, length - at)
    }
    and is_found_in(ours, theirs)
    and is_found_in(theirs, ours)
}

// Whether all of each of our defects has its grade in their findings, which are from the other end.
pub spec fn is_found_in(ours: Findings, theirs: Findings) -> Bool {
  length = ours.length.units
  every each in ours.defects {
    every sliver: Int {
      if each.extent.covers(sliver) { theirs.has_grade(each.grade, length - 1 - sliver) }
    }
      and every at: Int {
        if each.extent.touches(at) { theirs.has_grade_at(each.grade, length - at) }
      }
  }
}

// Whether each of our defects is one of theirs, measured from the other end.
pub spec fn has_counterparts(ours: Findings, theirs: Findings) -> Bool {
  every a in ours.defects {
    any b in theirs.defects { a.faces(b, ours.length) }
  }
}

pub proof fn reversing_gives_the_opposite(survey: Survey) {
  spec ours = Findings.of(survey)
  spec theirs = Findings.of(survey.reversed())

  claim has_counterparts(ours, theirs) and has_counterparts(theirs, ours)
  claim are_opposite(ours, theirs)

  turned = survey.reversed()

  // An observation's counterpart is the one with its index.
  prove every i, each in survey.observations {
    each.extent().faces(turned.observations[i].extent(), survey.pipe.length)
      and survey.grade_of(each) == turned.grade_of(turned.observations[i])
  }
}

pub proof fn opposites_have_mirrored_sections(ours: Findings, theirs: Findings) {
  require are_opposite(ours, theirs)
  claim are_mirrored(sections_of(ours), sections_of(theirs), ours.length)

  (our_map, their_map) = (sections_of(ours), sections_of(theirs))
  sections_are_a_map(ours)

  // The argument runs both ways, so it needs the same of their findings.
  sections_are_a_map(theirs)

  prove every a in our_map {
    any b in their_map { a.faces(b, ours.length) }
  } by {
    has_counterpart(ours, theirs, a, their_map)
  }

  prove every b in their_map {
    any a in our_map { b.faces(a, ours.length) }
  } by {
    has_counterpart(theirs, ours, b, our_map)
  }

  counterparts_line_up(our_map, their_map, ours.length)
}

// What parts two sections from one end does so from the other.
proof fn spots_agree(ours: Findings, theirs: Findings, a: Section, b: Section, at: Int) {
  require are_opposite(ours, theirs), a.is_like(b), 0 <= at <= ours.length.units
  claim a.runs_past(ours, at) == b.runs_past(theirs, ours.length.units - at)
}

// Two sections that share a sliver are the same, since neither can end inside the other.
proof fn lengths_agree(ours: Findings, theirs: Findings, a: Section, b: Section) {
  spec length = ours.length.units

  require are_opposite(ours, theirs), a.belongs_to(ours), b.belongs_to(theirs)
  require a.stretch.start < a.stretch.end, b.stretch.covers(length - 1 - a.stretch.start.units)

  claim a.faces(b, ours.length)

  // Each of their four ends is an end from the other side too.
  spots_agree(ours, theirs, a, b, length - b.stretch.end.units)
  spots_agree(ours, theirs, a, b, a.stretch.start.units)
  spots_agree(ours, theirs, a, b, a.stretch.end.units)
  spots_agree(ours, theirs, a, b, length - b.stretch.start.units)
}

// A defect that stands out from one end can't be in a longer section from the other.
proof fn points_agree(ours: Findings, theirs: Findings, a: Section, b: Section) {
  spec at = ours.length.units - a.stretch.start.units

  require are_opposite(ours, theirs), a.belongs_to(ours), b.belongs_to(theirs)
  require a.stretch.start == a.stretch.end, b.stretch.touches(at)
  require b.is_as_bad_as(a.grade)

  claim a.faces(b, ours.length)

  if b.stretch.start < b.stretch.end {
    prove b.is_true_of(theirs, min(at, b.stretch.end.units - 1))
  }
}

proof fn has_counterpart(ours: Findings, theirs: Findings, a: Section, others: [Section]) {
  spec length = ours.length

  require are_opposite(ours, theirs), a.belongs_to(ours), is_map_of(others, theirs)

  claim any b in others { a.faces(b, length) }

  spec at = length.units - a.stretch.start.units
  if a.stretch.start < a.stretch.end {
    prove every b in others {
      if b.stretch.covers(at - 1) { a.faces(b, length) }
    } by {
      lengths_agree(ours, theirs, a, b)
    }
  } else {
    prove theirs.has_grade_at(a.grade, at)
    prove every each in theirs.defects {
      if each.grade == a.grade and each.extent.touches(at) {
        any b in others { b.is_as_bad_as(a.grade) and b.stretch.touches(at) }
      }
    } by {
      spot_is_shown(theirs, others, each, at)
    }

    prove every b in others {
      if b.is_as_bad_as(a.grade) and b.stretch.touches(at) { a.faces(b, length) }
    } by {
      points_agree(ours, theirs, a, b)
    }
  }
}

// Two lists that are in order, and have each other's sections, have them in opposite orders.
proof fn counterparts_line_up(ours: [Section], theirs: [Section], length: Distance) {
  require are_in_sequence(ours), are_in_sequence(theirs)
  require every a in ours {
    any b in theirs { a.faces(b, length) }
  }

  require every b in theirs {
    any a in ours { a.faces(b, length) }
  }

  claim are_mirrored(ours, theirs, length)
  decreases ours.size

  if ours.size > 0 {
    counterparts_line_up(ours[1..], theirs[..theirs.size - 1], length)
  }
}

// Two defects that are in a row from one end are in one from the other, in the opposite order.
pub proof fn rows_have_counterparts(
  ours: Findings,
  theirs: Findings,
  our_rows: Findings,
  their_rows: Findings,
  reach: Measure,
) {
  spec length = ours.length.units

  require has_rows(our_rows, ours, reach), has_rows(their_rows, theirs, reach)
  require has_counterparts(ours, theirs)
  require every sliver: Int {
    ours.has_seen(sliver) == theirs.has_seen(length - 1 - sliver)
  }

  claim is_found_in(our_rows, their_rows)

  prove every a in ours.defects {
    every b in ours.defects {
      every sliver in a.extent.end.units..b.extent.start.units {
        if are_in_a_row(ours, a, b, reach) { their_rows.has_grade(a.grade, length - 1 - sliver) }
      }
    }
  } by {
    if theirs.defects.first_where(each => a.faces(each, ours.length)) is some(far)
        and theirs.defects.first_where(each => b.faces(each, ours.length)) is some(near) {
      prove every other in near.extent.end.units..far.extent.start.units { theirs.has_seen(other) }

      prove is_spanned(near, far, their_rows.defects)
    }
  }
}
