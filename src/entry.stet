// One line of a log's body.

import ./arc { Arc }
import ./observation { Mark }
import ./problem { Problem }
import ./stretch { Distance, Measure, Stretch }

// S1 opens running defect number 1, and F1 closes it.
pub type Marker = opens(u64) | closes(u64)

pub data Coded { code: Text, marker: Marker?, mark: Mark }

pub type Entry = start(Distance) | stop(Distance) | unseen(Stretch) | coded(Coded)

// Reads a line such as "12.4 CL S1 10-02 ; hairline". Only the remark keeps its lower case.
pub fn Entry.read(line: Str) -> Entry fails Problem {
  (fields, remark) = line.cut(';')
  capitals = fields.upper_ascii()
  words = capitals.words().list()
  distance = read_distance(words.first() else fail :bad_distance) else fail :bad_distance

  entry: Entry = match words[1..] {
    [] => fail :bad_code
    ["START"] => :start(distance)
    ["STOP"] => :stop(distance)
    ["UNSEEN"] => fail :bad_distance
    ["UNSEEN", end] => :unseen(read_stretch(distance, end))
    ["START" | "STOP" | "UNSEEN", ..] => fail :extra_words
    [code, ..] => return :coded(read_coded(distance, code, words[2..], remark else ""))
  }

  // A survey has nowhere to keep this remark, and it shouldn't vanish unnoticed.
  if remark is not none { fail :remark_without_code }
  entry
}

// Takes only digits and a point. "+1" may mean one more than the line above, and "1E1" may be a
// distance that ran into its code, so reading either as a number could misplace a defect.
pub fn read_distance(word: Str) -> Distance? {
  if not word.bytes.all(byte => byte.is_digit() or byte == '.') { return none }
  Distance.of(try Measure.read(word))
}

fn read_stretch(start: Distance, word: Str) -> Stretch fails Problem {
  end = read_distance(word) else fail :bad_distance
  if end < start { fail :ends_before_start }
  Stretch { start, end }
}

fn read_coded(distance: Distance, code: Str, rest: [Str], remark: Str) -> Coded fails Problem {
  if not is_code(code) { fail :bad_code }
  marker = if rest is [word, ..] { Marker.read(word) } else { none }
  clock: Arc? = match rest[if marker is none { 0 } else { 1 }..] {
    [] => none
    [word] => Arc.read(word) else fail :bad_clock
    else => fail :extra_words
  }

  Coded { code, marker, mark: Mark { distance, clock, remark: remark.trim() } }
}

// If "S1" or "CL,S1" could be a code, a mistyped running defect would be read as two points, with
// sound pipe between them.
pub fn is_code(word: Str) -> Bool {
  word.get(0) is some(first)
    and first.is_letter()
    and word.bytes.all(byte => byte.is_letter() or byte.is_digit())
    and Marker.read(word) is none
    and word is not "START" | "STOP" | "UNSEEN"
}

fn Marker.read(word: Str) -> Marker? {
  if word.strip_prefix("S") is some(number) { return :opens(try number.to_u64()) }
  :closes(try (try word.strip_prefix("F")).to_u64())
}

// Writes a distance with one decimal place, or as many more as it needs.
pub fn distance_text(distance: Distance) -> Text {
  shortest = distance.text().without_trailing_zeros()
  if shortest.has('.') { shortest } else { "{shortest}.0" }
}

pub fn Entry.distance(self) -> Distance {
  match self {
    :start(distance) | :stop(distance) => distance
    :unseen(gap) => gap.start
    :coded(coded) => coded.mark.distance
  }
}

pub Entry is Shown {
  fn text(self) -> Text {
    what: Text = match self {
      :start(_) => "START"
      :stop(_) => "STOP"
      :unseen(gap) => "UNSEEN {distance_text(gap.end)}"
      :coded(coded) => coded.words()
    }

    "{distance_text(@distance()).pad_end(7)} {what}"
  }
}

fn Coded.words(self) -> Text {
  var words = copy @code
  match @marker {
    some(:opens(number)) => words.add(" S{number}")
    some(:closes(number)) => words.add(" F{number}")
    none => {}
  }

  if @mark.clock is some(arc) { words.add(" {arc}") }
  if not @mark.remark.is_empty() { words.add(" ; {@mark.remark}") }
  words
}
