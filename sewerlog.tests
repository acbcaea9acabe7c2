// Tests the whole library, from two crews' text to the text that the county keeps.

import ./src/arc { Arc }
import ./src/observation { Mark }
import ./src/samples {
  Trip, codes_of, entries_of, example_list, from_a, from_b, graded_from_a, graded_from_b,
  log_between, observed_on, outline_of, usual, written_entries,
}
import ./src/tolerance { Tolerance }
import ./src/stretch

// Turns a mark of the 20 m pipe around, without the library.
fn turned(mark: Mark) -> Mark {
  clock = mark.clock.map(arc => Arc { ..arc, start: (35 - arc.start - arc.sweep) % 12 + 1 })
  Mark { ..mark, distance: 20 - mark.distance, clock }
}

test "all that two crews observed is in the log that's kept" (a: List<Trip>, b: List<Trip>) {
  // The second crew has codes of its own, so that nothing merges.
  second = from_b(entries_of(b).replace("crack", "crack2").replace("roots", "roots2"))
  whole = combining.combine(from_a(entries_of(a)), second, Tolerance { distance: 20, hours: 6 })
  kept = reading.parse(writing.write(whole.survey))

  due = observed_on(a) + observed_on(b).map(each => Observation {
    code: "{each.code}2",
    start: turned(each.end else each.start),
    end: each.end.map(_ => turned(each.start)),
  })

  found = observations_of(kept)
  expect found.size == due.size
  for one in due {
    expect found.count(each => each == one) == due.count(each => each == one)
  }
}

test "the header that's kept names the same pipe, in the same unit" {
  (symbol, unit) = each(("m", survey.Unit.metres), ("ft", survey.Unit.feet))
  first = reading.parse("pipe Elm St; #2\nfrom mh 1\nto MH é\nlength 61.507 {symbol}")
  expect pipe_of(reading.parse(writing.write(first)))
    == Pipe { name: "Elm St; #2", start_manhole: "mh 1", end_manhole: "MH é", length: 61.507, unit }
}

fn first_crew(entries: Str) -> Survey { graded_from_a(entries, example_list) }
fn second_crew(entries: Str) -> Survey { graded_from_b(entries, example_list) }
fn read_with_list(log: Str) -> Survey { reading.parse_with_codes(log, codes_of(example_list)) }

test "opposite codes share a row, and a worse row takes over from it" {
  surveyed = first_crew("0 START | 2 JU | 3 JD | 3.5 OB | 4 JU | 5 OB | 20 STOP")
  expect outline_of(rows.sections_with_reach(surveyed, 1.5))
    == "sound to 2, 4 to 3.5, 5 to 5, sound to 20"
  expect outline_of(rows.sections_with_reach(surveyed.reversed(), 1.5))
    == "sound to 15, 5 to 16.5, 4 to 18, sound to 20"
  expect outline_of(rows.sections_with_reach(surveyed, 1.499))
    == "sound to 2, 4 to 3.5, 5 to 3.5, 4 to 4, sound to 5, 5 to 5, sound to 20"
}

test "a tolerance and a reach are in the logs' own unit" {
  first = log_between("A", "B", "0 START | 4 RF 03 | 12 STOP").replace("20 m", "20 ft")
  second = log_between("B", "A", "0 START | 15.5 RF 09 | 16 STOP").replace("20 m", "20 ft")
  (ours, theirs) = (read_with_list(first), read_with_list(second))

  merged = combining.combine(ours, theirs, Tolerance { distance: 0.5, hours: 0 }).survey
  expect writing.write(merged).contains("length 20.0 ft")
  expect written_entries(merged) == "0.0 START | 4.0 RF 03 | 20.0 STOP"

  apart = combining.combine(ours, theirs, Tolerance { distance: 0.499, hours: 0 }).survey
  expect written_entries(apart) == "0.0 START | 4.0 RF 03 | 4.5 RF 03 | 20.0 STOP"
  expect outline_of(rows.sections_with_reach(apart, 0.5)) == "sound to 4, 1 to 4.5, sound to 20"
}

test "a full circle is within an hour of 01-12, and is the wider of the two" {
  first = first_crew("0 START | 5 CL 01-12 | 9 FC 12-12 | 20 STOP")
  second = second_crew("0 START | 11 FC 03-03 | 15 CL 03-03 | 20 STOP")
  expect written_entries(combining.combine(first, second, usual).survey)
    == "0.0 START | 5.0 CL 09-09 | 9.0 FC 12-12 | 20.0 STOP"
  expect written_entries(combining.combine(first, second, Tolerance { ..usual, hours: 0 }).survey)
    == "0.0 START | 5.0 CL 01-12 | 5.0 CL 09-09 | 9.0 FC 12-12 | 20.0 STOP"
}

test "a crew that goes back fills in what a combined survey left unseen" {
  first = first_crew("0 START | 8 OB | 8 STOP")
  second = second_crew("0 START | 9 OB ; grease | 9 STOP")
  blocked = combining.combine(first, second, usual).survey
  expect blocked.unseen() == [stretch.Stretch { start: 8, end: 11 }]

  third = second_crew("0 START | 9.1 OB ; passed | 10 FC | 12 STOP")
  expect written_entries(combining.combine(blocked, third, usual).survey)
    == "0.0 START | 8.0 OB | 10.0 FC | 11.0 OB ; grease / passed | 20.0 STOP"
}

test "a merged point is shown where the first crew saw it" {
  second = second_crew("0 START | 14.7 OB | 20 STOP")
  alone = combining.combine(first_crew("0 START | 20 STOP"), second, usual).survey
  expect outline_of(condition.sections(alone)) == "sound to 5.3, 5 to 5.3, sound to 20"

  merged = combining.combine(first_crew("0 START | 5 OB | 20 STOP"), second, usual).survey
  expect outline_of(condition.sections(merged)) == "sound to 5, 5 to 5, sound to 20"
}

fn reason_to_refuse(second_header: Str) -> Text {
  first = read_with_list("pipe P\nfrom A\nto B\nlength 20 m")
  second = read_with_list(second_header.replace(" | ", "\n"))
  negative = Tolerance { ..usual, distance: -0.001 }
  _ = combining.combine(first, second, negative) catch refusal { return refusal.name }
  "accepted"
}

// Each row mends the fault that the one above was refused for.
test reason_to_refuse {
  "pipe Q | from B | to C | length 30 ft" => "different_pipes"
  "pipe P | from B | to C | length 30 ft" => "not_opposite_ends"
  "pipe P | from B | to A | length 30 ft" => "different_units"
  "pipe P | from B | to A | length 30 m"  => "different_lengths"
  "pipe P | from B | to A | length 20 m"  => "negative_tolerance"
}

// Each module of a C++ program may have its own copy of the library, and each copy hashes with its
// own random seed. So a Map or a Set that one made is unreadable to the others. This only compiles
// for a type that holds neither, at any depth, since they can't be keys.
fn reads_the_same_in_any_module<T: Key>(_value: T) -> Bool { true }

test "nothing that C++ can hand to another module holds a hash table" {
  whole = combining.combine(from_a(""), from_b(""), Tolerance { distance: 0, hours: 0 })
  expect reads_the_same_in_any_module(codes.parse_codes(""))
  expect reads_the_same_in_any_module(whole.survey)
  expect reads_the_same_in_any_module(whole)
}
