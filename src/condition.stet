// Divides a pipe into sound, defective and unseen sections, for a map to color.

part proofs/condition

import ./findings { Findings, has_defect }
import ./grading { defective_sections }
import ./section {
  Condition, Section, are_apart, are_in_sequence, clear_of_what_is_shown, is_map_of, is_no_milder,
  is_on_the_map, is_shown, is_sound_around, labeled, lies_on_defects,
}
import ./stretch { Stretch, are_in_order, is_covered, is_inside_one, is_touched }
import ./survey { Survey }

// Returns sections that run from one manhole to the other, each starting where the last ended.
// Each length of pipe has the highest grade of its defects, and those of one grade that meet share
// a section. A defect at a point has one of no length, unless a longer one there is at least as
// bad. Features are left out.
export fn sections(survey: Survey) -> List<Section> {
  // **Unseen.** Pipe is sound only where a camera went, and no defect runs.
  claim every sliver in 0..survey.pipe.length.units {
    is_shown(result, sliver, :sound) == (survey.has_seen(sliver) and not has_defect(survey, sliver))
  }

  // **Grades,** and all else that `sections_of` claims.
  claim result == sections_of(Findings.of(survey))

  sections_of(Findings.of(survey))
}

pub fn sections_of(found: Findings) -> List<Section> {
  // **Unseen.** Pipe is sound only where a camera went, and no defect runs.
  claim every sliver in 0..found.length.units {
    is_shown(result, sliver, :sound) == (found.has_seen(sliver) and not found.has_defect(sliver))
  }

  claim every sliver in 0..found.length.units {
    is_shown(result, sliver, :unseen) == not found.has_seen(sliver)
  }

  claim every sliver in 0..found.length.units {
    is_shown(result, sliver, :defective) == found.has_defect(sliver)
  }

  // **Grades.** A defective section has the highest grade of the defects there, and no other has
  // one.
  claim every section in result {
    if section.condition == :defective {
      section.shows_the_worst(found)
    } else {
      section.grade is none
    }
  }

  // Each defect is on the map and is inside no sound section, even if it's at a single point. With
  // no list, nothing splits it.
  claim every each in found.defects { is_on_the_map(result, each.extent, each.grade) }

  claim if not found.is_graded {
    every each in found.defects {
      any section in result {
        section.condition == :defective and section.stretch.contains(each.extent)
      }
    }
  }

  claim every each in found.defects {
    every section in result {
      section.condition == :defective or section.stretch.is_clear_of(each.extent)
    }
  }

  // A section has no length only where there's a defect.
  claim every section in result {
    section.stretch.start < section.stretch.end
      or (section.condition == :defective
        and any each in found.defects { each.extent.end == section.stretch.end })
  }

  // One section ends, and the next starts, just where something about the pipe changes.
  claim every section in result { section.is_whole(found) }
  claim every section in result {
    section.condition != :unseen or section.stretch.is_clear_of_all(found.seen)
  }

  // With the claims on slivers, these leave no gap or overlap between one manhole and the other.
  claim every section in result { section.stretch.end <= found.length }
  claim are_in_sequence(result)

  unseen = stretch.gaps(found.seen, 0, found.length)
  defective = defective_sections(found)
  not_sound = stretch.union(unseen + defective.map(section => section.stretch))
  sound = stretch.gaps(not_sound, 0, found.length)

  prove every section in defective {
    every gap in unseen { section.stretch.is_clear_of(gap) }
  } by {
    lies_on_defects(section, found, gap)
  }

  prove every section in defective { is_inside_one(not_sound, section.stretch) }
  prove every sliver: Int {
    is_shown(defective, sliver, :defective) == found.has_defect(sliver)
  }

  prove every each in found.defects {
    every gap in sound { gap.is_clear_of(each.extent) }
  } by {
    clear_of_what_is_shown(defective, each.extent, each.grade, gap)
  }

  prove every at: Int {
    if is_touched(not_sound, at) { not is_sound_around(found, at) }
  }

  laid_out(unseen, defective, sound)
}

// Labels the other two kinds of stretch, and puts all three in order along the pipe.
fn laid_out(unseen: [Stretch], defective: [Section], sound: [Stretch]) -> List<Section> {
  proved require are_in_order(unseen), are_in_order(sound)
  proved require every gap in unseen { gap.start < gap.end }
  proved require every gap in sound { gap.start < gap.end }
  proved require are_apart(defective)
  proved require every section in defective {
    section.condition == :defective
      and section.stretch.is_clear_of_all(unseen)
      and section.stretch.is_clear_of_all(sound)
  }

  proved require every gap in sound { gap.is_clear_of_all(unseen) }
  claim lists(result, :unseen, unseen)
  claim lists(result, :sound, sound)
  claim every section in defective { result.has(section) }
  claim every section in result {
    if section.condition == :defective { defective.has(section) } else { section.grade is none }
  }

  claim are_in_sequence(result)

  var all = labeled(unseen, :unseen) + defective + labeled(sound, :sound)
  prove are_apart(all)
  all.sort_by(section => (section.stretch.start, section.stretch.end))
  all
}

// Whether the sections that have some condition are just these parts.
spec fn lists(all: [Section], condition: Condition, parts: [Stretch]) -> Bool {
  every part in parts {
    any section in all { section.condition == condition and section.stretch == part }
  } and every section in all { section.condition != condition or parts.has(section.stretch) }
}
