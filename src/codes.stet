// The county's list of codes, with each one's grade and opposite.

import ./entry { is_code }
import ./line { Line, content_lines }
import ./problem { BadLog, Problem }

// 1 to 5 is a defect, and 5 is worst. 0 is a feature, such as a tap. It's 16 bits so that it fits
// in a section's padding, and C++ doesn't print it as a character.
pub type Grade = i16 where 0 <= it <= 5

// The opposite is what a camera from the other end would call the same thing.
pub data Listing { code: Text, grade: Grade, opposite: Text }

// Two lists are equal if they have the same listings, in any order.
pub type CodeList { pub readonly listings: Map<Text, Listing> }
  claim every code, each in @listings {
    each.code == code and @listings.get(each.opposite) == each.reversed()
  }

pub spec fn Listing.reversed(self) -> Listing {
  Listing { code: @opposite, grade: @grade, opposite: @code }
}

// Whether a log may have this code. With no list, it may have any.
pub fn allows(list: CodeList?, code: Str) -> Bool {
  if list is some(given) { given.listings.has(code) } else { true }
}

// Returns what a camera from the other end would call a code. With no list, that's the same code.
pub fn opposite_of(list: CodeList?, code: Str) -> Text {
  proved require allows(list, code)

  if list is some(given) { given.listings[code].opposite } else { code }
}

// Reads a list of codes, or says which line is wrong. Any bytes are safe to pass.
export fn parse_codes(list: [u8]) -> CodeList fails BadLog {
  // The list has what each line says, and nothing else.
  claim if succeeds {
    content_lines(list) returns all and result.listings.size == all.size and every line in all {
      Listing.read(line.text) returns due and result.listings.get(due.code) == due
    }
  }

  lines = content_lines(list)
  var listings = Map<Text, Listing>()
  for at, line in lines {
    invariant listings.size == at
    invariant every i in 0..at {
      Listing.read(lines[i].text) returns due
        and listings.value_at(i) == due
        and listings.key_at(i) == due.code
    }

    listing = Listing.read(line.text) catch problem { fail BadLog { line: line.number, problem } }
    if listings.has(listing.code) { fail BadLog { line: line.number, problem: :repeated_code } }
    listings[listing.code] = listing
  }

  // Each line added one listing, and the map has kept their order.
  for at, line in lines {
    invariant every i in 0..at {
      listings.get(listings.value_at(i).opposite) == listings.value_at(i).reversed()
    }

    if listings.value_at(at).problem_with_opposite(listings) is some(problem) {
      fail BadLog { line: line.number, problem }
    }
  }

  CodeList { listings }
}

// Reads a line such as "LL 0 LR". A code with no opposite is its own.
fn Listing.read(line: Str) -> Listing fails Problem {
  capitals = line.upper_ascii()
  (code, digit, opposite) = match capitals.words().list()[..] {
    [ours, number] => (ours, number, ours)
    [ours, number, theirs] => (ours, number, theirs)
    else => fail :bad_listing
  }

  if not is_code(code) or not is_code(opposite) { fail :not_a_code }
  Listing { code, grade: read_grade(digit) else fail :bad_grade, opposite }
}

fn read_grade(word: Str) -> Grade? {
  if word.size == 1 { Grade.of(try word.to_u64()) } else { none }
}

fn Listing.problem_with_opposite(self, listings: Map<Text, Listing>) -> Problem? {
  claim if result is none {
    listings.get(@opposite) is some(other) and other.opposite == @code and other.grade == @grade
  }

  other = listings.get(@opposite) else return :unlisted_opposite
  if other.opposite != @code { return :one_way_opposite }
  if other.grade != @grade { :unequal_grades } else { none }
}
