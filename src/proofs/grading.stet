// The terms and the lemma by which grading is proved, a grade at a time.

part of grading

// Whether the stretches are the union of the defects that are chosen.
spec fn joins(stretches: [Stretch], found: Findings, is_chosen: fn(Defect) -> Bool) -> Bool {
  are_separate(stretches)
    and every each in found.defects {
      if is_chosen(each) { is_inside_one(stretches, each.extent) }
    }
    and every sliver: Int {
      if is_covered(stretches, sliver) {
        any each in found.defects { is_chosen(each) and each.extent.covers(sliver) }
      }
    }
    and every joined in stretches {
      any each in found.defects { is_chosen(each) and each.extent.end == joined.end }
    }
}

spec fn joins_all_above(stretches: [Stretch], found: Findings, grade: Grade?) -> Bool {
  joins(stretches, found, each => is_above(each.grade, grade))
}

spec fn joins_all_as_bad(stretches: [Stretch], found: Findings, grade: Grade?) -> Bool {
  joins(stretches, found, each => each.grade == grade or is_above(each.grade, grade))
}

// A defect of no length in a longer stretch is reached by the section that has the sliver beside
// it.
proof fn covered_defect_is_on_the_map(all: [Section], stretches: [Stretch], defect: Defect) {
  require is_inside_one(stretches, defect.extent)
  require every section in all { section.is_as_bad_as(defect.grade) }
  require every sliver: Int {
    if is_covered(stretches, sliver) { is_shown(all, sliver, :defective) }
  }

  require every each in stretches {
    if each.start == each.end {
      any section in all { section.stretch == each }
    }
  }

  claim is_on_the_map(all, defect.extent, defect.grade)

  if stretches.first_where(each => each.contains(defect.extent)) is some(around)
      and around.start < around.end {
    spec beside = min(defect.extent.start.units, around.end.units - 1)
    prove around.covers(beside) and is_covered(stretches, beside)
  }
}
