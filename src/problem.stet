// The ways that a log, or a list of codes, can be wrong.

// No log is refused as never_closed. It's kept so that C++ which names it still compiles, and the
// cases after it keep their numbers.
pub table Problem      | message: Str {
  not_utf8             | "the text isn't UTF-8"
  bad_header           | "expected pipe, from, to or length, and then its value"
  repeated_header      | "this header was given already"
  missing_header       | "a log has to begin with pipe, from, to and length"
  same_manhole         | "from and to name the same manhole"
  bad_length           | "expected a length above 0 with up to three decimal places, and then m or ft"
  bad_distance         | "expected a distance of 0 or more, with up to three decimal places"
  bad_code             | "expected a code, which is a letter and then letters or digits, but no marker"
  bad_clock            | "expected a clock position from 1 to 12, such as 03 or 10-02"
  extra_words          | "there's more on this line than an entry holds"
  remark_without_code  | "a remark belongs on a line with a code"
  ends_before_start    | "this ends at a shorter distance than it starts"
  outside_run          | "this isn't between a START and its STOP"
  never_stopped        | "this START has no STOP"
  marker_in_use        | "a running defect with this number is still open"
  marker_not_open      | "no running defect with this number and code is open"
  never_closed         | "this running defect isn't closed before the STOP"
  unseen_but_not_a_gap | "this stretch is marked UNSEEN, but isn't part of a gap between runs"
  beyond_pipe          | "this is past the end of the pipe"
  bad_line_ending      | "a line has to end in LF or CR LF, and not in CR alone or any other line break"
  bad_listing          | "expected a code, its grade, and then its opposite or nothing"
  not_a_code           | "a code is a letter and then letters or digits, but no marker, START, STOP or UNSEEN"
  bad_grade            | "expected a grade, which is one digit from 0 to 5"
  repeated_code        | "this code is listed already"
  unlisted_opposite    | "this code's opposite isn't listed"
  one_way_opposite     | "this code's opposite doesn't name it back"
  unequal_grades       | "this code's opposite has another grade"
  unlisted_code        | "this code isn't in the list of codes"
}

// Why a log, or a list of codes, was refused. Lines are counted from 1.
pub data BadLog { line: Int, problem: Problem }

pub BadLog is Shown {
  fn text(self) -> Text { "line {@line}: {@problem.message}" }
}

// Returns a sentence for whoever has to mend the file.
export fn BadLog.message(self) -> Text { "{self}" }
