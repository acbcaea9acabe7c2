// Logs for the other tests.

import ./arc { Arc }
import ./codes { CodeList, Grade, parse_codes }
import ./observation { Mark, Observation }
import ./problem { BadLog }
import ./reading { parse, parse_with_codes }
import ./section { Section }
import ./stretch { Distance, Measure }
import ./survey { Survey }
import ./tolerance { Tolerance }
import ./writing { write }

// Puts a header of four lines before some entries, which have " | " between them.
pub fn log_between(start: Str, end: Str, entries: Str) -> Text {
  "pipe P-1\nfrom {start}\nto {end}\nlength 20 m\n{entries.replace(" | ", "\n")}\n"
}

pub fn from_a(entries: Str) -> Survey { parse(log_between("A", "B", entries)) }
pub fn from_b(entries: Str) -> Survey { parse(log_between("B", "A", entries)) }

pub const county_list: Str =
  "DS 1 | CL 2 | FC 3 | OB 5 | JU 4 JD | JD 4 JU | TF 0 | WL 0 | LL 0 LR | LR 0 LL"

// The codes of examples/codes.txt.
pub const example_list: Str = "{county_list} | RF 1"

// Reads a list whose lines have " | " between them.
pub fn codes_of(list: Str) -> CodeList { parse_codes(list.replace(" | ", "\n")) }

pub fn graded_from_a(entries: Str, list: Str = county_list) -> Survey {
  parse_with_codes(log_between("A", "B", entries), codes_of(list))
}

pub fn graded_from_b(entries: Str, list: Str = county_list) -> Survey {
  parse_with_codes(log_between("B", "A", entries), codes_of(list))
}

pub const usual = Tolerance { distance: 0.3, hours: 1 }

// Returns the line and the problem that a log or a list is refused with, or else "accepted".
pub fn refusal_of<T>(read: fn() -> T fails BadLog) -> Text {
  _ = read() catch bad { return "{bad.line} {bad.problem.name}" }
  "accepted"
}

// Generated surveys have few codes and places, so that their observations often meet.
pub type Place = Int where 0 <= it <= 8
pub type Code = crack | roots
pub type Remark = blank | usual | other
pub data Reading { place: Place, clock: Arc?, remark: Remark }

// A running defect's F comes right after its S, or after the rest of its run, or is left out.
pub type Closing = at_once | late | left_open
pub data Sighting { code: Code, start: Reading, end: Reading?, closing: Closing }
pub data Trip { start: Place, end: Place, sightings: List<Sighting> }

pub fn distance_at(place: Place) -> Distance { Measure.units(2500 * place) }

table remark_text(remark: Remark) -> Str {
  :blank => ""
  :usual => "At a joint; #é"
  :other => "wet"
}

// Returns a sighting's readings, with the one that's nearer to the manhole first.
fn Sighting.in_order(self) -> (Reading, Reading?) {
  if @end is some(end) and end.place < @start.place { (end, @start) } else { (@start, @end) }
}

// Returns the first and last places of a run, which goes at least as far as what it saw.
pub fn Trip.span(self) -> (Place, Place) {
  var low = min(@start, @end), high = max(@start, @end)
  for seen in @sightings {
    (near, far) = seen.in_order()
    (low, high) = (min(low, near.place), max(high, (far else near).place))
  }

  (low, high)
}

// Returns the entries of a log.
pub fn entries_of(trips: [Trip]) -> Text {
  var lines = List<Text>()
  for trip in trips {
    (low, high) = trip.span()
    lines.push("{distance_at(low)} START")
    var late = List<Text>(), number = 0
    for seen in trip.sightings {
      (near, far) = seen.in_order()
      lines.push(line_for(seen.code, if far is none { "" } else { "S{number}" }, near))
      closing = line_for(seen.code, "F{number}", far else continue)
      match seen.closing {
        :at_once => lines.push(closing)
        :late => late.push(closing)
        :left_open => {}
      }

      if seen.closing != :at_once { number += 1 }
    }

    lines.append(late)
    lines.push("{distance_at(high)} STOP")
  }

  lines.join(" | ")
}

fn line_for(code: Code, marker: Str, reading: Reading) -> Text {
  clock: Text = if reading.clock is some(arc) { "{arc}" } else { "" }
  "{distance_at(reading.place)} {code.name} {marker} {clock} ; {remark_text(reading.remark)}"
}

// Returns what the log of some trips says, worked out without the library's reader.
pub fn observed_on(trips: [Trip]) -> List<Observation> {
  trips.flat_map(trip => trip.sightings.map(seen => {
    (near, closing) = seen.in_order()
    stop = Reading { place: trip.span().1, clock: none, remark: :blank }
    far = closing.map(end => if seen.closing == :left_open { stop } else { end })
    Observation {
      code: seen.code.name.upper_ascii(),
      start: mark_for(near, near.clock else far?.clock),
      end: far.map(end => mark_for(end, end.clock else near.clock)),
    }
  }))
}

fn mark_for(reading: Reading, clock: Arc?) -> Mark {
  Mark { distance: distance_at(reading.place), clock, remark: remark_text(reading.remark) }
}

// Whether a camera went from one place to the next, judged without the library.
pub fn was_passed(trips: [Trip], place: Int) -> Bool {
  trips.any(trip => trip.span().0 <= place < trip.span().1)
}

// An observation in a run of its own. Its code is G and then its grade, which is at most `worst`.
pub data Drawn<worst> { from: Place, to: Place?, grade: Grade } where grade <= worst

pub const drawn_list: Str = "G0 0 | G1 1 | G2 2 | G3 3 | G4 4 | G5 5"

pub fn Drawn.start(self) -> Place { min(@from, @to else @from) }
pub fn Drawn.end(self) -> Place { max(@from, @to else @from) }

// Returns the entries of its run. A running defect is left open, and so ends at the STOP.
pub fn Drawn.entries(self) -> Text {
  (start, end) = (distance_at(@start()), distance_at(@end()))
  "{start} START | {start} G{@grade} {if @to is none { "" } else { "S1" }} | {end} STOP"
}

// Returns the entries that are written for a survey, in the form that `from_a` takes.
pub fn written_entries(survey: Survey) -> Text {
  write(survey).lines()[5..].map(line => line.words().list().join(" ")).join(" | ")
}

// Gives each section's grade, or else its condition, and where it ends.
pub fn outline_of(all: [Section]) -> Text {
  all
    .map(each => {
      name: Text = if each.grade is some(grade) { "{grade}" } else { each.condition.name }
      "{name} to {each.stretch.end.text().without_trailing_zeros()}"
    })
    .join(", ")
}
