// Rules that span several of the library's calls.

import ./src/combining { combine, combine_with_length }
import ./src/condition { sections }
import ./src/findings { has_defect, is_defect }
import ./src/observation { Observation }
import ./src/stretch { Measure }
import ./src/survey { Survey }
import ./src/tolerance { Tolerance }

fn combined(first: Survey, second: Survey, limit: Tolerance, given: Measure?) -> Survey {
  spec total = (given else first.pipe.length).units
  claim if succeeds {
    every sliver: Int {
      if has_defect(first, sliver) or has_defect(second, total - 1 - sliver) {
        has_defect(result, sliver)
      }
    }
  }

  length = given else return combine(first, second, limit).survey
  whole = combine_with_length(first, second, limit, length)
  proof keeps_running_defects(first.with_length(length), second.with_length(length), limit)
  whole.survey
}

proof fn keeps_running_defects(first: Survey, second: Survey, limit: Tolerance) {
  claim if combine(first, second, limit) returns whole {
    every sliver: Int {
      if has_defect(first, sliver) or has_defect(second, first.pipe.length.units - 1 - sliver) {
        has_defect(whole.survey, sliver)
      }
    }
  }

  if combine(first, second, limit) returns whole {
    theirs = second.reversed().observations
    prove every k, source in whole.sources {
      made = whole.survey.observations[k]
      (if source.first is some(i) { keeps(made, first.observations[i]) })
        and (if source.second is some(j) { keeps(made, theirs[j]) })
    }

    prove every i, each in first.observations {
      any made in whole.survey.observations {
        keeps(made, each) and whole.survey.grade_of(made) == first.grade_of(each)
      }
    }

    prove every j, each in theirs {
      any made in whole.survey.observations {
        keeps(made, each) and whole.survey.grade_of(made) == second.grade_of(second.observations[j])
      }
    }
  }
}

spec fn keeps(made: Observation, seen: Observation) -> Bool {
  not seen.is_running() or made.extent().contains(seen.extent())
}

// **Unseen.** The rule from end to end: what the map shows as sound, one of the two cameras passed.
pub fn sound_pipe_was_seen(
  first: Survey,
  second: Survey,
  limit: Tolerance,
  given: Measure?,
) -> ProofOnly<Bool> {
  claim if succeeds { result }

  shown = sections(combined(first, second, limit, given))
  length = (given else first.pipe.length).units
  proof_only(
    every section in shown {
      every sliver in 0..length {
        if section.condition == :sound and section.stretch.covers(sliver) {
          first.has_seen(sliver) or second.has_seen(length - 1 - sliver)
        }
      }
    }
  )
}

// **Open defects.** Combining makes no pipe sound where either crew's running defect lies, however
// that was closed.
pub fn sound_pipe_has_no_running_defect(
  first: Survey,
  second: Survey,
  limit: Tolerance,
  given: Measure?,
  sliver: Int,
) -> ProofOnly<Bool> {
  claim if succeeds { result }

  shown = sections(combined(first, second, limit, given))
  length = (given else first.pipe.length).units
  proof_only(
    every section in shown {
      if section.condition == :sound and section.stretch.covers(sliver) {
        every each in first.observations {
          not (is_defect(first, each) and each.extent().covers(sliver))
        }
          and every each in second.observations {
            not (is_defect(second, each) and each.extent().covers(length - 1 - sliver))
          }
      }
    }
  )
}
