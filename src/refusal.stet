// The ways that a call on surveys can be refused.

// Why two surveys weren't combined, or a reach wasn't taken. C++ knows the cases by their numbers,
// so a new one goes last.
pub table Refusal     | reason: Str {
  different_pipes     | "the logs name different pipes"
  not_opposite_ends   | "each log has to start at the manhole that the other heads for"
  different_units     | "one log is in metres and the other in feet"
  different_lengths   | "the logs give different lengths for the pipe"
  negative_tolerance  | "a tolerance can't be negative"
  length_not_positive | "the pipe's length has to be above 0"
  stop_beyond_length  | "a camera went farther than the length that was given"
  different_lists     | "the logs weren't read with the same list of codes"
  negative_reach      | "a reach can't be negative"
}

export fn Refusal.message(self) -> Str { @reason }
