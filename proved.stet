// Rules that span several of the library's calls. A rule about one call is a claim at the top of
// that function, and the lemmas about sections are in src/proofs/.

import ./src/combining { combine, combine_with_length }
import ./src/condition { sections, worse_findings_are_no_milder }
import ./src/findings { Findings, has_defect, is_defect }
import ./src/observation { Observation }
import ./src/proofs/reversal {
  opposites_have_mirrored_sections, reversing_gives_the_opposite, rows_have_counterparts,
}
import ./src/rows { rows_only_grow, sections_with_reach, with_rows }
import ./src/section { are_mirrored, is_no_milder }
import ./src/stretch { Measure }
import ./src/survey { Survey }
import ./src/tolerance { Tolerance }

// **Unseen.** The rule from end to end: what the map shows as sound, one of the two cameras passed.
pub fn sound_pipe_was_seen(
  first: Survey,
  second: Survey,
  limit: Tolerance,
  given: Measure?,
) -> ProofOnly<Bool> {
  claim if succeeds { result }

  shown = sections(combined(first, second, limit, given))
  length = (given else first.pipe.length).units
  proof_only(
    every section in shown {
      every sliver in 0..length {
        if section.condition == :sound and section.stretch.covers(sliver) {
          first.has_seen(sliver) or second.has_seen(length - 1 - sliver)
        }
      }
    }
  )
}

// **Open defects.** Combining makes no pipe sound where either crew's running defect lies, however
// that was closed.
pub fn sound_pipe_has_no_running_defect(
  first: Survey,
  second: Survey,
  limit: Tolerance,
  given: Measure?,
  sliver: Int,
) -> ProofOnly<Bool> {
  claim if succeeds { result }

  shown = sections(combined(first, second, limit, given))
  length = (given else first.pipe.length).units
  proof_only(
    every section in shown {
      if section.condition == :sound and section.stretch.covers(sliver) {
        every each in first.observations {
          not (is_defect(first, each) and each.extent().covers(sliver))
        }
          and every each in second.observations {
            not (is_defect(second, each) and each.extent().covers(length - 1 - sliver))
          }
      }
    }
  )
}

// **Reversal.** Reversing a survey twice restores all of it.
pub proof fn reversing_twice_restores(survey: Survey) {
  claim survey.reversed().reversed() == survey
}

// **Reversal.** A reversed survey has the same sections, measured from the other end.
pub proof fn reversing_mirrors_the_sections(survey: Survey) {
  claim are_mirrored(sections(survey), sections(survey.reversed()), survey.pipe.length)

  reversing_gives_the_opposite(survey)
  opposites_have_mirrored_sections(Findings.of(survey), Findings.of(survey.reversed()))
}

// **Reversal.** The sections are the same from the other end with any reach, too.
pub proof fn reversing_mirrors_the_rows(survey: Survey, reach: Measure) {
  claim if sections_with_reach(survey, reach) returns our_map
      and sections_with_reach(survey.reversed(), reach) returns their_map {
    are_mirrored(our_map, their_map, survey.pipe.length)
  }

  (ours, theirs) = (Findings.of(survey), Findings.of(survey.reversed()))
  (our_rows, their_rows) = (with_rows(ours, reach), with_rows(theirs, reach))

  // Each defect from one end is a defect from the other.
  reversing_gives_the_opposite(survey)

  // Each row from one end is a row from the other, and so the sections are the same.
  rows_have_counterparts(ours, theirs, our_rows, their_rows, reach)
  rows_have_counterparts(theirs, ours, their_rows, our_rows, reach)
  opposites_have_mirrored_sections(our_rows, their_rows)
}

// **One more defect.** With any reach, adding to a survey lowers the grade at no spot.
pub proof fn more_defects_lower_nothing(before: Survey, after: Survey, reach: Measure) {
  require after.codes == before.codes
  require every each in before.observations { after.observations.has(each) }
  require every sliver: Int {
    if before.has_seen(sliver) { after.has_seen(sliver) }
  }

  claim if sections_with_reach(before, reach) returns old_map
      and sections_with_reach(after, reach) returns new_map {
    is_no_milder(new_map, old_map)
  }

  (fewer, more) = (Findings.of(before), Findings.of(after))
  rows_only_grow(fewer, more, with_rows(fewer, reach), with_rows(more, reach), reach)
  worse_findings_are_no_milder(with_rows(fewer, reach), with_rows(more, reach))
}

// Stands for either way of combining, with a length that's given or with none, so that each rule
// above is stated once for both.
fn combined(first: Survey, second: Survey, limit: Tolerance, given: Measure?) -> Survey {
  spec total = (given else first.pipe.length).units
  claim if succeeds {
    every sliver: Int {
      if has_defect(first, sliver) or has_defect(second, total - 1 - sliver) {
        has_defect(result, sliver)
      }
    }
  }

  length = given else return combine(first, second, limit).survey
  whole = combine_with_length(first, second, limit, length)
  proof keeps_running_defects(first.with_length(length), second.with_length(length), limit)
  whole.survey
}

// Pipe that a running defect covers in either survey has one in the combined survey too.
proof fn keeps_running_defects(first: Survey, second: Survey, limit: Tolerance) {
  claim if combine(first, second, limit) returns whole {
    every sliver: Int {
      if has_defect(first, sliver) or has_defect(second, first.pipe.length.units - 1 - sliver) {
        has_defect(whole.survey, sliver)
      }
    }
  }

  if combine(first, second, limit) returns whole {
    theirs = second.reversed().observations
    prove every k, source in whole.sources {
      made = whole.survey.observations[k]
      (if source.first is some(i) { keeps(made, first.observations[i]) })
        and (if source.second is some(j) { keeps(made, theirs[j]) })
    }

    prove every i, each in first.observations {
      any made in whole.survey.observations {
        keeps(made, each) and whole.survey.grade_of(made) == first.grade_of(each)
      }
    }

    prove every j, each in theirs {
      any made in whole.survey.observations {
        keeps(made, each) and whole.survey.grade_of(made) == second.grade_of(second.observations[j])
      }
    }
  }
}

// Whether a combined observation covers all of what a crew saw, if that was a running defect.
spec fn keeps(made: Observation, seen: Observation) -> Bool {
  not seen.is_running() or made.extent().contains(seen.extent())
}
