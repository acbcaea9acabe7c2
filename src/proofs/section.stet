// Lemmas that hold of any sections, however they were worked out.

part of section

// Sections that are in order, and cover each sliver, each start where the last ended.
pub proof fn leaves_no_gap(all: [Section], length: Distance) {
  require every section in all { section.stretch.end <= length }
  require are_in_sequence(all)
  require every sliver in 0..length.units {
    is_shown(all, sliver, :sound)
      or is_shown(all, sliver, :defective)
      or is_shown(all, sliver, :unseen)
  }

  claim are_chained(all) and end_of(all) == length

  prove every at in 0..=all.size {
    spec reached = end_of(all[..at])
    reached == if at == all.size { length } else { all[at].stretch.start }
  } by {
    spec beyond = end_of(all[..at]).units
    prove if beyond < length.units {
      is_shown(all, beyond, :sound)
        or is_shown(all, beyond, :defective)
        or is_shown(all, beyond, :unseen)
    }
  }
}

// A gap that no section reaches into has none of a defect that's on the map.
pub proof fn clear_of_what_is_shown(all: [Section], extent: Stretch, grade: Grade?, gap: Stretch) {
  require gap.start < gap.end, is_on_the_map(all, extent, grade)
  require every section in all { section.stretch.is_clear_of(gap) }
  claim gap.is_clear_of(extent)

  spec shared = max(gap.start.units, extent.start.units)
  prove not (gap.covers(shared) and extent.covers(shared))
}

// A defective section reaches into no gap that's clear of all the defects.
pub proof fn lies_on_defects(section: Section, found: Findings, gap: Stretch) {
  require gap.start < gap.end, section.shows_the_worst(found)
  require every each in found.defects { gap.is_clear_of(each.extent) }
  claim section.stretch.is_clear_of(gap)

  spec shared = max(gap.start.units, section.stretch.start.units)
  prove not (gap.covers(shared) and section.stretch.covers(shared))
}

// What `sections_of` claims of a section, in terms that read the same from either end.
pub spec fn Section.belongs_to(self, found: Findings) -> Bool {
  @stretch.end <= found.length
    and @is_whole(found)
    and every at in @stretch.start.units + 1..@stretch.end.units { @runs_past(found, at) }
    and every sliver in @stretch.start.units..@stretch.end.units { @is_true_of(found, sliver) }
    and if @stretch.start == @stretch.end {
      @condition == :defective and @grade != 0 and @stands_out(found)
    }
}

pub spec fn Section.is_true_of(self, found: Findings, sliver: Int) -> Bool {
  match @condition {
    :sound => @grade is none and found.has_seen(sliver) and not found.has_defect(sliver)
    :unseen => @grade is none and not found.has_seen(sliver)
    :defective => @grade != 0 and found.has_grade(@grade, sliver) and every each in found.defects {
      not (is_above(each.grade, @grade) and each.extent.covers(sliver))
    }
  }
}

pub spec fn is_map_of(all: [Section], found: Findings) -> Bool {
  every section in all { section.belongs_to(found) }
    and every sliver in 0..found.length.units {
      any section in all { section.stretch.covers(sliver) }
    }
    and every each in found.defects { is_on_the_map(all, each.extent, each.grade) }
}

// A map has every sound or unseen section that's true to its findings.
pub proof fn what_belongs_is_a_section(found: Findings, all: [Section], section: Section) {
  require is_map_of(all, found), section.belongs_to(found), section.condition != :defective
  claim all.has(section)

  spec first = section.stretch.start.units

  // It's the same as the section that has its first sliver, since neither can end inside the other.
  prove every other in all {
    if other.stretch.covers(first) { other == section }
  }
}

// Each spot of a defect is in a section that's at least as bad, if only at its end.
pub proof fn spot_is_shown(found: Findings, all: [Section], defect: Defect, at: Int) {
  require is_map_of(all, found), found.defects.has(defect), defect.extent.touches(at)
  claim any section in all {
    section.is_as_bad_as(defect.grade) and section.stretch.touches(at)
  }

  if defect.extent.start < defect.extent.end {
    spec beside = min(at, defect.extent.end.units - 1)
    prove defect.extent.covers(beside) and is_shown(all, beside, :defective)
  }
}
