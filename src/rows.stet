// Shows a row of like defects as one stretch.

import ./condition { Section, sections }
import ./refusal { Refusal }
import ./stretch { Measure, Stretch }
import ./survey { Survey }

// Returns the sections, with each defective one joined to the next if they have the same grade and
// at most `reach` of pipe between them. So a defective section can be longer than its defects.
// Nothing is joined across unseen pipe.
export fn sections_with_reach(survey: Survey, reach: Measure) -> List<Section> fails Refusal {
  if reach < 0 { fail :negative_reach }
  joined(sections(survey), reach)
}

fn joined(all: [Section], reach: Measure) -> List<Section> {
  var rows = List<Section>()
  for at, section in all {
    if is_bridge(all, at - 1, reach) or is_bridge(all, at, reach) {
      edit row = rows[rows.size - 1]
      row.stretch = Stretch { start: row.stretch.start, end: section.stretch.end }
    } else {
      rows.push(section)
    }
  }

  rows
}

// Whether a section is sound pipe that joins the two beside it. Sound sections never meet, so any
// other two defective sections have a third between them, or unseen pipe.
fn is_bridge(all: [Section], at: Int, reach: Measure) -> Bool {
  if at <= 0 or at >= all.size - 1 { return false }
  (before, between, after) = (all[at - 1], all[at], all[at + 1])
  between.condition == :sound
    and between.stretch.end - between.stretch.start <= reach
    and before.condition == :defective
    and after.condition == :defective
    and before.grade == after.grade
}
