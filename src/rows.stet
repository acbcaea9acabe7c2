// Shows a row of like defects as one stretch.

part proofs/rows

import ./codes { Grade }
import ./condition { Section, are_in_sequence, are_mirrored, is_shown, sections }
import ./refusal { Refusal }
import ./stretch { Distance, Measure, Stretch }
import ./survey { Survey }

// Returns the sections, with each defective one joined to the next if they have the same grade and
// at most `reach` of pipe between them. So a defective section can be longer than its defects.
// Nothing is joined across unseen pipe.
export fn sections_with_reach(survey: Survey, reach: Measure) -> List<Section> fails Refusal {
  spec plain = sections(survey)

  claim fails == (reach < 0)
  claim if succeeds {
    are_rows_of(result, plain, reach) and are_in_sequence(result)
  }

  claim if succeeds and reach == 0 { result == plain }

  // **Whole pipe.**
  claim if succeeds { are_chained(result) and end_of(result) == survey.pipe.length }

  // **Unseen.** A reach hides no unseen pipe, and makes none sound.
  claim if succeeds {
    every sliver in 0..survey.pipe.length.units {
      is_shown(result, sliver, :unseen) == not survey.has_seen(sliver)
    }
  }

  claim if succeeds {
    every row in result { row.condition == :defective or plain.has(row) }
  }

  // **Grades.** Each defective section is still there, with its own grade.
  claim if succeeds {
    every section in plain {
      if section.condition == :defective {
        any row in result { takes_in(row, section) }
      }
    }
  }

  if reach < 0 { fail :negative_reach }
  all = sections(survey)
  proof leaves_no_gap(all, survey.pipe.length)
  joined(all, reach)
}

pub proof fn reversing_mirrors_the_rows(survey: Survey, reach: Measure) {
  require reach >= 0

  // **Either end.**
  claim are_mirrored(
    sections_with_reach(survey, reach),
    sections_with_reach(survey.reversed(), reach),
    survey.pipe.length,
  )

  turned = survey.reversed()
  (ours, theirs, length) = (sections(survey), sections(turned), survey.pipe.length)
  condition.reversing_mirrors_the_sections(survey)
  prove every i, section in theirs { section.faces(ours[ours.size - 1 - i], length) }

  if sections_with_reach(survey, reach) returns our_rows
      and sections_with_reach(turned, reach) returns their_rows {
    rows_have_counterparts(ours, theirs, our_rows, their_rows, length, reach)
    rows_have_counterparts(theirs, ours, their_rows, our_rows, length, reach)
    condition.counterparts_line_up(our_rows, their_rows, length)
  }
}

pub proof fn more_defects_lower_nothing(before: Survey, after: Survey, reach: Measure) {
  require reach >= 0, after.codes == before.codes
  require every each in before.observations { after.observations.has(each) }
  require every sliver: Int {
    if before.has_seen(sliver) { after.has_seen(sliver) }
  }

  // **One more defect.**
  claim is_no_milder(sections_with_reach(after, reach), sections_with_reach(before, reach))
}

// Whether all that's defective on the other map is defective on this one, with as high a grade.
spec fn is_no_milder(all: [Section], other: [Section]) -> Bool {
  every section in other {
    if section.condition == :defective { is_shown_as_bad(all, section.stretch, section.grade) }
  }
}

spec fn is_shown_as_bad(all: [Section], part: Stretch, grade: Grade?) -> Bool {
  every sliver: Int {
    if part.covers(sliver) {
      any section in all {
        section.is_as_bad_as(grade) and section.stretch.covers(sliver)
      }
    }
  }
    and if part.start == part.end {
      any section in all {
        section.is_as_bad_as(grade) and section.stretch.contains(part)
      }
    }
}

// Joins each bridge to the sections on both sides of it.
fn joined(all: [Section], reach: Measure) -> List<Section> {
  proved require are_chained(all), are_in_sequence(all)
  claim are_rows_of(result, all, reach) and are_in_sequence(result)
  claim are_chained(result) and end_of(result) == end_of(all)
  claim every row in result { row.condition == :defective or all.has(row) }
  claim every section in all {
    section.condition == :sound or any row in result { takes_in(row, section) }
  }

  claim if every at in 0..all.size { not bridges(all, at, reach) } { result == all }

  var rows = List<Section>()
  spec var first = 0
  for at, section in all {
    // The rows so far cover just the sections that are done.
    invariant are_chained(rows) and end_of(rows) == end_of(all[..at])
    invariant every row in rows {
      every k in at..all.size { row.stretch.is_before(all[k].stretch) }
    }

    // The last row began at section `first`, and may still grow. The others are finished.
    invariant if at > 0 {
      0 <= first < at
        and not continues(all, first, reach)
        and spans(rows[rows.size - 1], all[first], all[at - 1])
        and every k in first + 1..at { continues(all, k, reach) }
    }

    invariant if at > 0 and (continues(all, at, reach) or first < at - 1) {
      rows[rows.size - 1].condition == :defective
    }

    invariant if at > 0 and all[at - 1].condition == :defective {
      rows[rows.size - 1].grade == all[at - 1].grade
    }

    invariant if at > 0 and bridges(all, at - 1, reach) {
      rows[rows.size - 1].grade == all[at].grade
    }

    invariant every r in 0..rows.size - 1 { is_a_row_of(rows[r], all, reach) }
    invariant every j in 0..at - 1 {
      every i in 0..=j {
        if is_row(all, i, j, reach) {
          any r in 0..rows.size - 1 { spans(rows[r], all[i], all[j]) }
        }
      }
    }

    invariant every k in 0..at {
      all[k].condition == :sound or any row in rows { takes_in(row, all[k]) }
    }

    invariant if every k in 0..all.size { not bridges(all, k, reach) } { rows == all[..at] }

    if is_bridge(all, at - 1, reach) or is_bridge(all, at, reach) {
      edit row = rows[rows.size - 1]
      row.stretch = Stretch { start: row.stretch.start, end: section.stretch.end }
    } else {
      prove if at > 0 { is_row(all, first, at - 1, reach) }
      rows.push(section)
      spec first = at
    }
  }

  prove if all.size > 0 { is_row(all, first, all.size - 1, reach) }
  rows
}

// Whether a section is sound pipe that joins the two beside it. Only one sound section can lie
// between two that join, since sound sections never meet, and unseen pipe has to stay unseen.
fn is_bridge(all: [Section], at: Int, reach: Measure) -> Bool {
  if at <= 0 or at >= all.size - 1 { return false }
  (before, between, after) = (all[at - 1], all[at], all[at + 1])
  between.condition == :sound
    and between.stretch.end - between.stretch.start <= reach
    and before.condition == :defective
    and after.condition == :defective
    and before.grade == after.grade
}

// Whether the first section starts at the manhole, and each other one where the last ended.
spec fn are_chained(all: [Section]) -> Bool {
  (all.size == 0 or all[0].stretch.start == 0)
    and every i in 1..all.size { all[i - 1].stretch.end == all[i].stretch.start }
}

spec fn end_of(all: [Section]) -> Distance {
  if all.size == 0 { 0 } else { all[all.size - 1].stretch.end }
}

// Whether this section is all that's between two like defective ones, which are within reach.
spec fn bridges(all: [Section], at: Int, reach: Measure) -> Bool {
  0 < at < all.size - 1
    and all[at].condition == :sound
    and all[at - 1].condition == :defective
    and all[at + 1].condition == :defective
    and all[at - 1].grade == all[at + 1].grade
    and all[at + 1].stretch.start.units <= all[at - 1].stretch.end.units + reach.units
}

// Whether a section is joined to the one before it.
spec fn continues(all: [Section], at: Int, reach: Measure) -> Bool {
  bridges(all, at - 1, reach) or bridges(all, at, reach)
}

// Whether the sections from `first` to `last` are joined to each other, and to no more. One that's
// joined to nothing is a row by itself.
spec fn is_row(all: [Section], first: Int, last: Int, reach: Measure) -> Bool {
  not continues(all, first, reach)
    and not continues(all, last + 1, reach)
    and every at in first + 1..last + 1 { continues(all, at, reach) }
}

spec fn takes_in(row: Section, other: Section) -> Bool {
  row.is_like(other) and row.stretch.contains(other.stretch)
}

spec fn spans(row: Section, first: Section, last: Section) -> Bool {
  row.is_like(first)
    and row.stretch.start == first.stretch.start
    and row.stretch.end == last.stretch.end
}

spec fn is_a_row_of(row: Section, all: [Section], reach: Measure) -> Bool {
  any last in 0..all.size {
    any first in 0..=last {
      is_row(all, first, last, reach) and spans(row, all[first], all[last])
    }
  }
}

// Whether there's a section for each row, and no other.
spec fn are_rows_of(rows: [Section], all: [Section], reach: Measure) -> Bool {
  every row in rows { is_a_row_of(row, all, reach) } and every last in 0..all.size {
    every first in 0..=last {
      if is_row(all, first, last, reach) {
        any row in rows { spans(row, all[first], all[last]) }
      }
    }
  }
}
