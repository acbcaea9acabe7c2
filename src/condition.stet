// Divides a pipe into sound, defective and unseen sections, for a map to color.

import ./stretch { Stretch }
import ./survey { Survey }

pub type Condition = sound | defective | unseen

pub data Section { stretch: Stretch, condition: Condition }

// Returns sections that run from one manhole to the other, each starting where the last ended.
// Defects that overlap share a section, and a lone defect at a point has one of no length.
export fn sections(survey: Survey) -> List<Section> {
  // **Unseen.** Pipe is sound only where a camera went, and no defect runs.
  claim every sliver in 0..survey.pipe.length.units {
    is_shown(result, sliver, :sound) == (survey.has_seen(sliver) and not has_defect(survey, sliver))
  }

  claim every sliver in 0..survey.pipe.length.units {
    is_shown(result, sliver, :unseen) == not survey.has_seen(sliver)
  }

  claim every sliver in 0..survey.pipe.length.units {
    is_shown(result, sliver, :defective) == has_defect(survey, sliver)
  }

  unseen = survey.unseen()
  defective = stretch.union(survey.observations.map(each => each.extent()))
  sound = stretch.gaps(stretch.union(unseen + defective), survey.pipe.length)

  var all = labeled(unseen, :unseen) + labeled(defective, :defective) + labeled(sound, :sound)
  all.sort_by(section => (section.stretch.start, section.stretch.end))
  all
}

fn labeled(parts: [Stretch], condition: Condition) -> List<Section> {
  parts.map(part => Section { stretch: part, condition })
}

spec fn is_shown(all: [Section], sliver: Int, condition: Condition) -> Bool {
  any section in all {
    section.condition == condition and section.stretch.covers(sliver)
  }
}

spec fn has_defect(survey: Survey, sliver: Int) -> Bool {
  any each in survey.observations { each.extent().covers(sliver) }
}
