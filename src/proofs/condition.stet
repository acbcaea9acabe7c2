// Lemmas about the sections that any findings give.

part of condition

// All that `sections_of` claims of a map's sections, in one term.
pub proof fn sections_are_a_map(found: Findings) {
  claim is_map_of(sections_of(found), found)

  all = sections_of(found)
  prove every section in all {
    every sliver in section.stretch.start.units..section.stretch.end.units {
      section.is_true_of(found, sliver)
    }
  }

  prove every sliver in 0..found.length.units {
    any section in all { section.stretch.covers(sliver) }
  } by {
    prove is_shown(all, sliver, :sound)
      or is_shown(all, sliver, :defective)
      or is_shown(all, sliver, :unseen)
  }
}

// Whether all of each of our defects has its grade in the other findings too.
pub spec fn is_within(ours: Findings, others: Findings) -> Bool {
  every each in ours.defects {
    (each.extent.start < each.extent.end or others.defects.has(each)) and every sliver: Int {
      if each.extent.covers(sliver) { others.has_grade(each.grade, sliver) }
    }
  }
}

// Wherever one map has a grade, a defect of that grade is, and the other map shows it or worse.
pub proof fn worse_findings_are_no_milder(fewer: Findings, more: Findings) {
  require is_within(fewer, more)
  claim is_no_milder(sections_of(more), sections_of(fewer))

  (before, after) = (sections_of(fewer), sections_of(more))
  prove every section in before {
    every sliver: Int {
      if section.condition == :defective and section.stretch.covers(sliver) {
        any other in after {
          other.is_as_bad_as(section.grade) and other.stretch.covers(sliver)
        }
      }
    }
  } by {
    prove more.has_grade(section.grade, sliver)
    prove is_shown(after, sliver, :defective)
  }
}
