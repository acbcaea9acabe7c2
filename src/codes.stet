// The county's list of codes, with each one's grade and opposite.

import fnv
import ./entry { is_code }
import ./line { Line, content_lines }
import ./problem { BadLog, Problem }

// 1 to 5 is a defect, and 5 is worst. 0 is a feature, such as a tap. It's 16 bits so that it fits
// in a section's padding, and C++ doesn't print it as a character.
pub type Grade = i16 where 0 <= it <= 5

// The opposite is what a camera from the other end would call the same thing.
pub data Listing { code: Text, grade: Grade, opposite: Text }

// This isn't a Map, which only the module of a C++ program that filled it could search. The
// listings are sorted by a fixed hash and then by code, whatever the order of their lines.
pub type CodeList {
  pub readonly listings: List<Listing>,
  starts: List<Size>,  // Where each bucket starts in `listings`, and then where the last ends.
}
  claim every each in @listings { @listings.has(each.reversed()) }
  claim are_in_order(@listings) and @starts.size == @listings.size + 2
  claim every bucket, start in @starts { is_start_of(bucket, start, @listings) }

// There's one more bucket than there are listings, so that an empty list has one too.
fn bucket_of(code: Str, list_size: Size) -> Int {
  claim 0 <= result <= list_size

  Int(fnv.hash_32(code.bytes)) % (list_size + 1)
}

spec fn comes_before(a: Listing, b: Listing, list_size: Size) -> Bool {
  (ours, theirs) = (bucket_of(a.code, list_size), bucket_of(b.code, list_size))
  ours < theirs or (ours == theirs and a.code < b.code)
}

spec fn are_in_order(all: [Listing]) -> Bool {
  every j in 0..all.size {
    every i in 0..j { comes_before(all[i], all[j], all.size) }
  }
}

spec fn is_start_of(bucket: Int, start: Int, all: [Listing]) -> Bool {
  start <= all.size
    and every i, each in all { (i < start) == (bucket_of(each.code, all.size) < bucket) }
}

fn CodeList.new(take listings: List<Listing>) -> CodeList {
  proved require every each in listings { listings.has(each.reversed()) }
  proved require every j in 0..listings.size {
    every i in 0..j { listings[i].code != listings[j].code }
  }

  claim is_permutation(result.listings, old listings)

  size = listings.size
  listings.sort_by(each => (bucket_of(each.code, size), each.code[..]))

  var starts = List<Size>()
  for at, each in listings {
    invariant starts.size == if at == 0 { 0 } else { bucket_of(listings[at - 1].code, size) + 1 }
    invariant every bucket, start in starts { is_start_of(bucket, start, listings) }

    starts.grow_to(bucket_of(each.code, size) + 1, at)
  }

  starts.grow_to(size + 2, size)
  CodeList { listings, starts }
}

// Returns a code's listing. The search is binary, so it's quick even if many codes share a bucket.
pub fn CodeList.get(self, code: Str) -> read Listing? {
  claim if result is some(found) { found.code == code and @listings.has(found) }
  claim every each in @listings {
    if each.code == code { result == each }
  }

  bucket = bucket_of(code, @listings.size)
  near = @listings[@starts[bucket]..@starts[bucket + 1]]
  nearest = try near.get(near.partition_point(each => each.code < code))
  if nearest.code == code { nearest } else { none }
}

// Two surveys combine only if their lists are equal, so that mustn't depend on the order of lines.
pub proof fn lists_of_the_same_listings_are_equal(a: CodeList, b: CodeList) {
  require is_permutation(a.listings, b.listings)
  claim a == b

  same_members_sorted(a.listings, b.listings, (x, y) => comes_before(x, y, a.listings.size))
  prove every bucket, start in a.starts { start == b.starts[bucket] } by {
    spec between = min(start, b.starts[bucket])
    prove if between < a.listings.size {
      (between < start) == (bucket_of(a.listings[between].code, a.listings.size) < bucket)
    }
  }
}

pub spec fn Listing.reversed(self) -> Listing {
  Listing { code: @opposite, grade: @grade, opposite: @code }
}

// Whether a log may have this code. With no list, it may have any.
pub fn allows(list: CodeList?, code: Str) -> Bool {
  if list is some(given) { given.get(code) is not none } else { true }
}

// Returns what a camera from the other end would call a code. With no list, that's the same code.
pub fn opposite_of(list: CodeList?, code: Str) -> Text {
  proved require allows(list, code)

  if list is some(given) { (given.get(code) else never).opposite } else { code }
}

// Reads a list of codes, or says which line is wrong. Any bytes are safe to pass.
export fn parse_codes(list: [u8]) -> CodeList fails BadLog {
  // The list has what each line says, and nothing else.
  claim if succeeds {
    content_lines(list) returns all and result.listings.size == all.size and every line in all {
      Listing.read(line.text) returns due and result.get(due.code) == due
    }
  }

  lines = content_lines(list)
  var listings = Map<Text, Listing>()
  for at, line in lines {
    invariant listings.size == at
    invariant every i in 0..at {
      Listing.read(lines[i].text) returns due
        and listings.value_at(i) == due
        and listings.key_at(i) == due.code
    }

    listing = Listing.read(line.text) catch problem { fail BadLog { line: line.number, problem } }
    if listings.has(listing.code) { fail BadLog { line: line.number, problem: :repeated_code } }
    listings[listing.code] = listing
  }

  // Each line added one listing, and the map has kept their order.
  for at, line in lines {
    invariant every i in 0..at {
      listings.get(listings.value_at(i).opposite) == listings.value_at(i).reversed()
    }

    if listings.value_at(at).problem_with_opposite(listings) is some(problem) {
      fail BadLog { line: line.number, problem }
    }
  }

  CodeList.new(listings.values())
}

// Reads a line such as "LL 0 LR". A code with no opposite is its own.
fn Listing.read(line: Str) -> Listing fails Problem {
  capitals = line.upper_ascii()
  (code, digit, opposite) = match capitals.words().list()[..] {
    [ours, number] => (ours, number, ours)
    [ours, number, theirs] => (ours, number, theirs)
    else => fail :bad_listing
  }

  if not is_code(code) or not is_code(opposite) { fail :not_a_code }
  Listing { code, grade: read_grade(digit) else fail :bad_grade, opposite }
}

fn read_grade(word: Str) -> Grade? {
  if word.size == 1 { Grade.of(try word.to_u64()) } else { none }
}

fn Listing.problem_with_opposite(self, listings: Map<Text, Listing>) -> Problem? {
  claim if result is none {
    listings.get(@opposite) is some(other) and other.opposite == @code and other.grade == @grade
  }

  other = listings.get(@opposite) else return :unlisted_opposite
  if other.opposite != @code { return :one_way_opposite }
  if other.grade != @grade { :unequal_grades } else { none }
}
