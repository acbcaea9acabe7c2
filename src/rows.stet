// Shows a row of like defects as one stretch.

part proofs/rows

import ./codes { Grade }
import ./condition {
  is_within, sections, sections_are_a_map, sections_of, worse_findings_are_no_milder,
}
import ./findings { Defect, Findings }
import ./refusal { Refusal }
import ./section {
  Section, are_chained, are_in_sequence, end_of, is_no_milder, is_shown, leaves_no_gap,
  what_belongs_is_a_section,
}
import ./stretch { Measure, Stretch, are_separate, is_covered, is_inside_one, is_touched }
import ./survey { Survey }

// Returns the sections as if a running defect joined each two of one grade that have at most
// `reach` of pipe between them, all of it seen. So a defective section can be longer than its
// defects, and a milder defect within a row takes the row's grade.
export fn sections_with_reach(survey: Survey, reach: Measure) -> List<Section> fails Refusal {
  claim fails == (reach < 0)

  // **Grades,** and all else that `with_rows` and `sections_of` claim.
  claim if succeeds { result == sections_of(with_rows(Findings.of(survey), reach)) }
  claim if succeeds and reach == 0 { result == sections(survey) }

  // **Whole pipe.**
  claim if succeeds {
    are_in_sequence(result) and are_chained(result) and end_of(result) == survey.pipe.length
  }

  // **Unseen.** A reach hides no unseen pipe, and makes none sound.
  claim if succeeds {
    every sliver in 0..survey.pipe.length.units {
      is_shown(result, sliver, :unseen) == not survey.has_seen(sliver)
    }
  }

  // Each sound or unseen section is one that there is with no reach.
  claim if succeeds {
    every section in result {
      section.condition == :defective or sections(survey).has(section)
    }
  }

  // **Grades.** A reach lowers none.
  claim if succeeds { is_no_milder(result, sections(survey)) }

  if reach < 0 { fail :negative_reach }
  linked = with_rows(Findings.of(survey), reach)
  all = sections_of(linked)
  proof leaves_no_gap(all, survey.pipe.length)
  proof links_add_only_defective_sections(Findings.of(survey), linked, reach)
  proof worse_findings_are_no_milder(Findings.of(survey), linked)
  all
}

// Adds the running defects that link each row together.
pub fn with_rows(take found: Findings, reach: Measure) -> Findings {
  claim has_rows(result, old found, reach)
  claim if reach == 0 { result == old found }

  grades = found.possible_grades()
  var links = List<Defect>()
  for at, grade in grades {
    invariant every link in links { is_link(found, link, reach) }

    // The rows of the grades that are done have no gap left.
    invariant every a in found.defects {
      every b in found.defects {
        if grades[..at].has(a.grade) and are_in_a_row(found, a, b, reach) {
          is_spanned(a, b, found.defects + links)
        }
      }
    }

    links.append(links_in(found, grade, reach))
  }

  prove if links.size > 0 { is_link(found, links[0], reach) }
  found.add(links)
  found
}

// Returns a link for each gap within a row of one grade.
fn links_in(found: Findings, grade: Grade?, reach: Measure) -> List<Defect> {
  claim every link in result { is_link(found, link, reach) }
  claim every a in found.defects {
    every b in found.defects {
      if a.grade == grade and are_in_a_row(found, a, b, reach) {
        is_spanned(a, b, found.defects + result)
      }
    }
  }

  parts = stretch.union(found.extents_of(grade))
  prove are_joined_from(parts, found, grade)

  last = parts.last() else return []
  gaps = stretch.gaps(parts, parts[0].start, last.end)
  links = gaps
    .filter(gap => gap.end - gap.start <= reach and stretch.enclosing(found.seen, gap) is not none)
    .map(extent => Defect { extent, grade })

  prove every link in links { is_link(found, link, reach) } by {
    prove gaps.has(link.extent) and link.grade == grade
    short_gap_is_a_link(found, parts, link, reach)
  }

  prove every gap in gaps {
    if gap.end - gap.start <= reach and is_inside_one(found.seen, gap) {
      links.has(Defect { extent: gap, grade })
    }
  }

  prove every a in found.defects {
    every b in found.defects {
      if a.grade == grade and are_in_a_row(found, a, b, reach) {
        is_spanned(a, b, found.defects + links)
      }
    }
  } by {
    row_is_spanned(found, parts, gaps, links, a, b, reach)
  }

  links
}

// Whether two defects have one grade, the second starts no more than the reach after the first
// ends, and no unseen pipe lies between them.
pub spec fn are_in_a_row(found: Findings, a: Defect, b: Defect, reach: Measure) -> Bool {
  a.grade == b.grade
    and b.extent.start.units <= a.extent.end.units + reach.units
    and every sliver in a.extent.end.units..b.extent.start.units { found.has_seen(sliver) }
}

// Whether a link is just the pipe between two defects in a row, with their grade.
spec fn is_link(found: Findings, link: Defect, reach: Measure) -> Bool {
  any a in found.defects {
    any b in found.defects {
      are_in_a_row(found, a, b, reach)
        and link.grade == a.grade
        and a.extent.end == link.extent.start < link.extent.end == b.extent.start
    }
  }
}

// Whether the pipe between two defects is covered by some of the first one's grade.
pub spec fn is_spanned(a: Defect, b: Defect, all: [Defect]) -> Bool {
  every sliver in a.extent.end.units..b.extent.start.units {
    any each in all { each.grade == a.grade and each.extent.covers(sliver) }
  }
}

// Whether `linked` is what was found, with links that leave no gap in any row, and nothing else.
pub spec fn has_rows(linked: Findings, found: Findings, reach: Measure) -> Bool {
  linked.length == found.length
    and linked.seen == found.seen
    and linked.is_graded == found.is_graded
    and every each in found.defects { linked.defects.has(each) }
    and every each in linked.defects { found.defects.has(each) or is_link(found, each, reach) }
    and every a in found.defects {
      every b in found.defects {
        if are_in_a_row(found, a, b, reach) { is_spanned(a, b, linked.defects) }
      }
    }
}
