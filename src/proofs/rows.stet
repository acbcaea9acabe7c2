// Lemmas about the links that join a row: where they are, and what they leave as it was.

part of rows

// Whether the parts are the union of the defects of one grade.
spec fn are_joined_from(parts: [Stretch], found: Findings, grade: Grade?) -> Bool {
  are_separate(parts)
    and every each in found.defects { each.grade != grade or is_inside_one(parts, each.extent) }
    and every sliver: Int {
      if is_covered(parts, sliver) { found.has_grade(grade, sliver) }
    }
    and every part in parts {
      any each in found.defects { each.grade == grade and each.extent.start == part.start }
        and any each in found.defects { each.grade == grade and each.extent.end == part.end }
    }
}

// A gap between parts starts where one defect ends, and ends where another starts.
proof fn short_gap_is_a_link(found: Findings, parts: [Stretch], link: Defect, reach: Measure) {
  spec gap = link.extent

  require are_joined_from(parts, found, link.grade), gap.is_clear_of_all(parts)
  require is_touched(parts, gap.start.units), is_touched(parts, gap.end.units)
  require gap.start < gap.end, gap.end - gap.start <= reach, is_inside_one(found.seen, gap)

  claim is_link(found, link, reach)
}

// Any gap between two defects in a row is no longer than the reach, and was seen, so it's linked.
proof fn row_is_spanned(
  found: Findings,
  parts: [Stretch],
  gaps: [Stretch],
  links: [Defect],
  a: Defect,
  b: Defect,
  reach: Measure,
) {
  require are_joined_from(parts, found, a.grade), parts.size > 0
  require found.defects.has(a), found.defects.has(b), are_in_a_row(found, a, b, reach)
  require every gap in gaps { gap.is_clear_of_all(parts) }
  require every sliver in parts[0].start.units..parts[parts.size - 1].end.units {
    is_covered(gaps, sliver) or is_covered(parts, sliver)
  }

  require every gap in gaps {
    if gap.end - gap.start <= reach and is_inside_one(found.seen, gap) {
      links.has(Defect { extent: gap, grade: a.grade })
    }
  }

  claim is_spanned(a, b, found.defects + links)

  if a.extent.end < b.extent.start {
    spec between = Stretch { start: a.extent.end, end: b.extent.start }
    stretch.covered_part_is_inside_one(found.seen, between)
    prove every gap in gaps { gap.is_clear_of(between) or between.contains(gap) }
  }
}

// Two defects that are in a row stay in one, whatever else is found.
pub proof fn rows_only_grow(
  fewer: Findings,
  more: Findings,
  fewer_rows: Findings,
  more_rows: Findings,
  reach: Measure,
) {
  require has_rows(fewer_rows, fewer, reach), has_rows(more_rows, more, reach)
  require every each in fewer.defects { more.defects.has(each) }
  require every sliver: Int {
    if fewer.has_seen(sliver) { more.has_seen(sliver) }
  }

  claim is_within(fewer_rows, more_rows)

  prove every a in fewer.defects {
    every b in fewer.defects {
      if are_in_a_row(fewer, a, b, reach) { is_spanned(a, b, more_rows.defects) }
    }
  }
}

// A link starts and ends at defects, so it takes all of a sound section or none of it.
proof fn links_add_only_defective_sections(found: Findings, linked: Findings, reach: Measure) {
  require has_rows(linked, found, reach)
  claim every section in sections_of(linked) {
    section.condition == :defective or sections_of(found).has(section)
  }

  sections_are_a_map(found)
  prove every section in sections_of(linked) {
    if section.condition != :defective { sections_of(found).has(section) }
  } by {
    belongs_without_links(found, linked, section, reach)
    what_belongs_is_a_section(found, sections_of(found), section)
  }
}

// A sound or unseen section that ends at a link ends at one of the link's two defects too.
proof fn belongs_without_links(
  found: Findings,
  linked: Findings,
  section: Section,
  reach: Measure,
) {
  require has_rows(linked, found, reach),
    section.belongs_to(linked),
    section.condition != :defective
  require every each in linked.defects { section.stretch.is_clear_of(each.extent) }
  claim section.belongs_to(found)
}
