// Logs for the other tests.

import ./arc { Arc }
import ./reading { parse }
import ./stretch { Distance, Measure }
import ./survey { Survey }
import ./writing { write }

// Puts a header of four lines before some entries, which have " | " between them.
pub fn log_between(start: Str, end: Str, entries: Str) -> Text {
  "pipe P-1\nfrom {start}\nto {end}\nlength 20 m\n{entries.replace(" | ", "\n")}\n"
}

pub fn from_a(entries: Str) -> Survey { parse(log_between("A", "B", entries)) }
pub fn from_b(entries: Str) -> Survey { parse(log_between("B", "A", entries)) }

// Generated surveys have few codes and places, so that their observations often meet.
pub type Place = Int where 0 <= it <= 8
pub type Code = crack | roots
pub data Sighting { code: Code, place: Place, clock: Arc?, end: (Place, Arc?)?, has_remark: Bool }
pub data Trip { start: Place, end: Place, sightings: List<Sighting> }

pub fn distance_at(place: Place) -> Distance { Measure.units(2500 * place) }

// Returns the entries of a log. Each run goes at least as far as what it saw.
pub fn entries_of(trips: [Trip]) -> Text {
  var lines = List<Text>()
  for trip in trips {
    var low = min(trip.start, trip.end), high = max(trip.start, trip.end), body = List<Text>()
    for i, seen in trip.sightings {
      other = seen.end?.0 else seen.place
      (near, far) = (min(seen.place, other), max(seen.place, other))
      (low, high) = (min(low, near), max(high, far))
      marker = if seen.end is none { "" } else { "S7" }
      remark: Text = if seen.has_remark { "note {i}; #é" } else { "" }
      body.push("{distance_at(near)} {seen.code.name} {marker} {clock_word(seen.clock)} ; {remark}")
      if seen.end is some((_, clock)) {
        body.push("{distance_at(far)} {seen.code.name} F7 {clock_word(clock)}")
      }
    }

    lines.push("{distance_at(low)} START")
    lines.append(body)
    lines.push("{distance_at(high)} STOP")
  }

  lines.join(" | ")
}

fn clock_word(clock: Arc?) -> Text {
  if clock is some(arc) { "{arc}" } else { "" }
}

// Returns the entries that are written for a survey, in the form that `from_a` takes.
pub fn written_entries(survey: Survey) -> Text {
  write(survey).lines()[5..].map(line => line.words().list().join(" ")).join(" | ")
}
