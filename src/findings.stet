// What a map is drawn from: where the cameras went, and where the defects are.

import ./codes { Grade }
import ./observation { Observation }
import ./stretch { Distance, Stretch, are_separate, is_covered, is_inside_one }
import ./survey { Survey }

// With no list of codes, a defect has no grade.
pub data Defect { extent: Stretch, grade: Grade? }

pub type Findings {
  pub readonly length: Distance,
  pub readonly seen: List<Stretch>,
  pub readonly defects: List<Defect>,
  pub readonly is_graded: Bool,
}
  claim are_separate(@seen)
  claim every stretch in @seen { stretch.end <= @length }
  claim every each in @defects { is_inside_one(@seen, each.extent) }
  claim every each in @defects { @is_possible(each.grade) }

// Leaves out the survey's features, which its list grades 0.
pub fn Findings.of(survey: Survey) -> Findings {
  claim result.length == survey.pipe.length and result.seen == survey.seen
  claim result.is_graded == (survey.codes is not none)
  claim every each in survey.observations {
    if is_defect(survey, each) { result.defects.has(Defect.of(survey, each)) }
  }

  claim every defect in result.defects {
    any each in survey.observations { defect == Defect.of(survey, each) }
  }

  var defects = survey.observations.map(each => Defect.of(survey, each))
  defects.retain(each => each.grade != 0)
  Findings {
    length: survey.pipe.length,
    seen: survey.seen,
    defects,
    is_graded: survey.codes is not none,
  }
}

pub fn Findings.add(edit self, more: [Defect]) {
  proved require every each in more { is_inside_one(@seen, each.extent) }
  proved require every each in more { @is_possible(each.grade) }
  claim self == Findings { ..old self, defects: @defects } and @defects == old @defects + more

  @defects.extend(more)
}

const listed_grades: [Grade?] = [5, 4, 3, 2, 1]
const no_grade: [Grade?] = [none]

// Returns each grade that a defect here could have, worst first.
pub fn Findings.possible_grades(self) -> [Grade?] {
  claim every grade: Grade? { result.has(grade) == @is_possible(grade) }
  claim every j in 0..result.size {
    every i in 0..j { is_above(result[i], result[j]) }
  }

  if @is_graded { listed_grades } else { no_grade }
}

// Returns where the defects of one grade are.
pub fn Findings.extents_of(self, grade: Grade?) -> List<Stretch> {
  claim every each in @defects { each.grade != grade or result.has(each.extent) }
  claim every extent in result {
    any each in @defects { each.grade == grade and each.extent == extent }
  }

  @defects.filter_map(each => if each.grade == grade { each.extent } else { none })
}

pub fn Defect.of(survey: Survey, observation: Observation) -> Defect {
  claim result.extent == observation.extent() and result.grade == survey.grade_of(observation)

  Defect { extent: observation.extent(), grade: survey.grade_of(observation) }
}

// With no list there are no grades, and no defect is above another.
pub spec fn is_above(grade: Grade?, other: Grade?) -> Bool {
  grade is some(ours) and other is some(theirs) and ours > theirs
}

// Whether two defects, measured from opposite ends of a pipe, are the same.
pub spec fn Defect.faces(self, other: Defect, length: Distance) -> Bool {
  @grade == other.grade and @extent.faces(other.extent, length)
}

// With no list, every observation is a defect.
pub spec fn is_defect(survey: Survey, each: Observation) -> Bool { survey.grade_of(each) != 0 }

pub spec fn has_defect(survey: Survey, sliver: Int) -> Bool {
  any each in survey.observations { is_defect(survey, each) and each.extent().covers(sliver) }
}

// Whether a defect here could have this grade. It's from 1 to 5 with a list, and none without.
pub spec fn Findings.is_possible(self, grade: Grade?) -> Bool {
  grade != 0 and (grade is not none) == @is_graded
}

pub spec fn Findings.has_seen(self, sliver: Int) -> Bool { is_covered(@seen, sliver) }

pub spec fn Findings.has_defect(self, sliver: Int) -> Bool {
  any each in @defects { each.extent.covers(sliver) }
}

pub spec fn Findings.has_grade(self, grade: Grade?, sliver: Int) -> Bool {
  any each in @defects { each.grade == grade and each.extent.covers(sliver) }
}

// Whether a defect of this grade has a spot, if only at its end.
pub spec fn Findings.has_grade_at(self, grade: Grade?, at: Int) -> Bool {
  any each in @defects { each.grade == grade and each.extent.touches(at) }
}
