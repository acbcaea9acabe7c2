// Divides a pipe into sound, defective and unseen sections, for a map to color.

import ./stretch { Stretch, are_in_order, is_covered, is_inside_one }
import ./survey { Survey }

pub type Condition = sound | defective | unseen

pub data Section { stretch: Stretch, condition: Condition }

// Returns sections that run from one manhole to the other, each starting where the last ended.
// Defects that overlap share a section, and a lone defect at a point has one of no length.
export fn sections(survey: Survey) -> List<Section> {
  // **Unseen.** Pipe is sound only where a camera went, and no defect runs.
  claim every sliver in 0..survey.pipe.length.units {
    is_shown(result, sliver, :sound) == (survey.has_seen(sliver) and not has_defect(survey, sliver))
  }

  claim every sliver in 0..survey.pipe.length.units {
    is_shown(result, sliver, :unseen) == not survey.has_seen(sliver)
  }

  claim every sliver in 0..survey.pipe.length.units {
    is_shown(result, sliver, :defective) == has_defect(survey, sliver)
  }

  // Each defect is on the map and is inside no sound section, even if it's at a single point.
  claim every each in survey.observations {
    any section in result {
      section.condition == :defective and section.stretch.contains(each.extent())
    }
  }

  claim every each in survey.observations {
    every section in result {
      section.condition == :defective or section.stretch.is_clear_of(each.extent())
    }
  }

  // A section has no length only where there's a defect.
  claim every section in result {
    section.stretch.start < section.stretch.end
      or (section.condition == :defective
        and any each in survey.observations { each.extent().end == section.stretch.end })
  }

  // With the claims on slivers, these leave no gap or overlap between one manhole and the other.
  claim every section in result { section.stretch.end <= survey.pipe.length }
  claim every j in 0..result.size {
    every i in 0..j { result[i].stretch.end <= result[j].stretch.start }
  }

  unseen = survey.unseen()
  extents = survey.observations.map(each => each.extent())
  defective = stretch.union(extents)
  not_sound = stretch.union(unseen + defective)
  sound = stretch.gaps(not_sound, survey.pipe.length)

  prove every each in survey.observations { is_inside_one(defective, each.extent()) }
  prove every gap in unseen { gap.is_clear_of_all(extents) }
  prove every gap in unseen {
    every part in defective { gap.is_clear_of(part) }
  } by {
    stretch.joining_keeps_clear(extents, part, gap)
  }

  prove every sliver in 0..survey.pipe.length.units {
    is_covered(defective, sliver) == has_defect(survey, sliver)
  }

  laid_out(unseen, defective, sound)
}

// Labels the three kinds of stretch, and puts them in order along the pipe.
fn laid_out(unseen: [Stretch], defective: [Stretch], sound: [Stretch]) -> List<Section> {
  proved require are_in_order(unseen), are_in_order(defective), are_in_order(sound)
  proved require every gap in unseen { gap.is_clear_of_all(defective) }
  proved require every gap in sound {
    gap.is_clear_of_all(unseen) and gap.is_clear_of_all(defective)
  }

  claim lists(result, :unseen, unseen)
  claim lists(result, :defective, defective)
  claim lists(result, :sound, sound)
  claim every j in 0..result.size {
    every i in 0..j { result[i].stretch.end <= result[j].stretch.start }
  }

  var all = labeled(unseen, :unseen) + labeled(defective, :defective) + labeled(sound, :sound)
  prove every j in 0..all.size {
    every i in 0..j { all[i].stretch.is_clear_of(all[j].stretch) }
  }

  all.sort_by(section => (section.stretch.start, section.stretch.end))
  all
}

fn labeled(parts: [Stretch], condition: Condition) -> List<Section> {
  parts.map(part => Section { stretch: part, condition })
}

spec fn is_shown(all: [Section], sliver: Int, condition: Condition) -> Bool {
  any section in all {
    section.condition == condition and section.stretch.covers(sliver)
  }
}

pub spec fn has_defect(survey: Survey, sliver: Int) -> Bool {
  any each in survey.observations { each.extent().covers(sliver) }
}

// Whether the sections that have some condition are just these parts.
spec fn lists(all: [Section], condition: Condition, parts: [Stretch]) -> Bool {
  every part in parts {
    any section in all { section.condition == condition and section.stretch == part }
  } and every section in all { section.condition != condition or parts.has(section.stretch) }
}
