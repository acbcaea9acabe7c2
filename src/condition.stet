// Divides a pipe into sound, defective and unseen sections, for a map to color.

import ./codes { Grade }
import ./grading { Graded, worst_parts }
import ./observation { Observation }
import ./stretch { Stretch, are_in_order, is_covered, is_inside_one }
import ./survey { Survey }

pub type Condition = sound | defective | unseen

// Only a defective section has a grade, and only if its survey has a list of codes.
pub data Section { stretch: Stretch, condition: Condition, grade: Grade? = none }

// Returns sections that run from one manhole to the other, each starting where the last ended.
// Each length of pipe has the highest grade of its defects, and those of one grade that meet share
// a section. A defect at a point has one of no length, unless a longer one there is at least as
// bad. Features are left out.
export fn sections(survey: Survey) -> List<Section> {
  // **Unseen.** Pipe is sound only where a camera went, and no defect runs.
  claim every sliver in 0..survey.pipe.length.units {
    is_shown(result, sliver, :sound) == (survey.has_seen(sliver) and not has_defect(survey, sliver))
  }

  claim every sliver in 0..survey.pipe.length.units {
    is_shown(result, sliver, :unseen) == not survey.has_seen(sliver)
  }

  claim every sliver in 0..survey.pipe.length.units {
    is_shown(result, sliver, :defective) == has_defect(survey, sliver)
  }

  // Each defect is on the map and is inside no sound section, even if it's at a single point.
  claim if survey.codes is none {
    every each in survey.observations {
      any section in result {
        section.condition == :defective and section.stretch.contains(each.extent())
      }
    }
  }

  claim every each in survey.observations {
    if is_defect(survey, each) {
      every section in result {
        section.condition == :defective or section.stretch.is_clear_of(each.extent())
      }
    }
  }

  // A section has no length only where there's a defect.
  claim every section in result {
    section.stretch.start < section.stretch.end
      or (section.condition == :defective
        and any each in survey.observations { each.extent().end == section.stretch.end })
  }

  // With the claims on slivers, these leave no gap or overlap between one manhole and the other.
  claim every section in result { section.stretch.end <= survey.pipe.length }
  claim every j in 0..result.size {
    every i in 0..j { result[i].stretch.end <= result[j].stretch.start }
  }

  unseen = survey.unseen()
  defective = defective_sections(survey)
  not_sound = stretch.union(unseen + defective.map(section => section.stretch))
  sound = stretch.gaps(not_sound, survey.pipe.length)
  laid_out(unseen, defective, sound)
}

fn defective_sections(survey: Survey) -> List<Section> {
  // With no list all defects are alike, so one pass joins them.
  list = survey.codes
    else return labeled(stretch.union(survey.observations.map(each => each.extent())), :defective)

  found = survey.observations.map(each => Graded {
    extent: each.extent(),
    grade: list.listings[each.code].grade,
  })

  worst_parts(found)
    .map(part => Section { stretch: part.extent, condition: :defective, grade: part.grade })
}

// Puts the three kinds of stretch in order along the pipe.
fn laid_out(unseen: [Stretch], defective: [Section], sound: [Stretch]) -> List<Section> {
  claim lists(result, :unseen, unseen)
  claim lists(result, :defective, defective.map(section => section.stretch))
  claim lists(result, :sound, sound)
  claim every j in 0..result.size {
    every i in 0..j { result[i].stretch.end <= result[j].stretch.start }
  }

  var all = labeled(unseen, :unseen) + defective + labeled(sound, :sound)
  all.sort_by(section => (section.stretch.start, section.stretch.end))
  all
}

fn labeled(parts: [Stretch], condition: Condition) -> List<Section> {
  parts.map(part => Section { stretch: part, condition })
}

spec fn is_shown(all: [Section], sliver: Int, condition: Condition) -> Bool {
  any section in all {
    section.condition == condition and section.stretch.covers(sliver)
  }
}

// With no list, every observation is a defect.
pub spec fn is_defect(survey: Survey, each: Observation) -> Bool { survey.grade_of(each) != 0 }

pub spec fn has_defect(survey: Survey, sliver: Int) -> Bool {
  any each in survey.observations { is_defect(survey, each) and each.extent().covers(sliver) }
}

// Whether the sections that have some condition are just these parts.
spec fn lists(all: [Section], condition: Condition, parts: [Stretch]) -> Bool {
  every part in parts {
    any section in all { section.condition == condition and section.stretch == part }
  } and every section in all { section.condition != condition or parts.has(section.stretch) }
}
