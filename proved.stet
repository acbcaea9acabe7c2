// Rules that span several of the library's calls.

import ./src/combining { combine }
import ./src/condition { sections }
import ./src/survey { Survey }
import ./src/tolerance { Tolerance }

// **Unseen.** The rule from end to end: what the map shows as sound, one of the two cameras passed.
pub fn sound_pipe_was_seen(first: Survey, second: Survey, limit: Tolerance) -> ProofOnly<Bool> {
  claim if succeeds { result }

  shown = sections(combine(first, second, limit).survey)
  length = first.pipe.length.units
  proof_only(
    every section in shown {
      every sliver in 0..length {
        if section.condition == :sound and section.stretch.covers(sliver) {
          first.has_seen(sliver) or second.has_seen(length - 1 - sliver)
        }
      }
    }
  )
}
