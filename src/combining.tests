import ./condition { sections }
import ./reading { parse }
import ./samples {
  Place, Trip, county_list, distance_at, entries_of, example_list, from_a, from_b, graded_from_a,
  graded_from_b, log_between, usual, written_entries,
}
import ./writing { write }

// The pipe is 20 m long.
fn both(a: Str, b: Str) -> Text { written_entries(combine(from_a(a), from_b(b), usual).survey) }

test "the stretch between two blocked cameras is marked unseen" {
  expect both("0 START | 8 OB | 8 STOP", "0 START | 2 RF 03 | 9 OB | 9 STOP")
    == "0.0 START | 8.0 OB | 8.0 STOP | 8.0 UNSEEN 11.0 | "
      + "11.0 START | 11.0 OB | 18.0 RF 09 | 20.0 STOP"
}

test "cameras that meet leave nothing unseen" {
  expect both("0 START | 8 STOP", "0 START | 12 STOP") == "0.0 START | 20.0 STOP"
}

test "a defect that both saw is listed once, with both remarks" {
  expect both("0 START | 9 RF 03 ; fine | 12 STOP", "0 START | 10.8 RF 08 ; at a joint | 12 STOP")
    == "0.0 START | 9.0 RF 03 ; fine / at a joint | 20.0 STOP"
}

// Returns the remarks of a point and of a running defect's two ends, which both crews saw.
fn merged_remarks(a: Str, b: Str) -> List<Text> {
  first = from_a("0 START | 9 RF ; {a} | 9 CL S1 ; {a} | 11 CL F1 ; {a} | 20 STOP")
  second = from_b("0 START | 11 RF ; {b} | 9 CL S1 ; {b} | 11 CL F1 ; {b} | 20 STOP")
  [roots, crack] = combine(first, second, usual).survey.observations else return []
  [roots.start.remark, crack.start.remark, crack.last().remark]
}

test merged_remarks {
  "", ""           => ["", "", ""]
  "wet", ""        => ["wet", "wet", "wet"]
  "", "wet"        => ["wet", "wet", "wet"]
  "wet", "wet"     => ["wet", "wet", "wet"]
  "not wet", "wet" => ["not wet / wet", "not wet / wet", "not wet / wet"]
}

test "each remark on a running defect stays at the end that it was made at" {
  expect both(
    "0 START | 9 CL S1 ; thin | 11 CL F1 ; open | 20 STOP",
    "0 START | 9 CL S1 ; wide | 11 CL F1 ; faint | 20 STOP",
  ) == "0.0 START | 9.0 CL S1 ; thin / faint | 11.0 CL F1 ; open / wide | 20.0 STOP"
}

test "defects that each camera had on its right are on opposite walls" {
  expect both("0 START | 9 RF 03 | 12 STOP", "0 START | 11 RF 03 | 12 STOP")
    == "0.0 START | 9.0 RF 03 | 9.0 RF 09 | 20.0 STOP"
}

test "a merged running defect covers all that either crew saw of it" {
  expect both(
    "0 START | 9 CL S1 | 11 CL F1 | 12 STOP",
    "0 START | 8.8 CL S1 | 10.9 CL F1 | 12 STOP",
  ) == "0.0 START | 9.0 CL S1 | 11.2 CL F1 | 20.0 STOP"
}

test "a merged observation has the wider clock position, whichever crew gave it" {
  (spot, range) = ("0 START | 5 CL 12 | 20 STOP", "0 START | 15 CL 10-02 | 20 STOP")
  (first, second) = (from_a(spot), from_b(range))
  two_hours = Tolerance { ..usual, hours: 2 }
  expect written_entries(combine(first, second, two_hours).survey)
    == "0.0 START | 5.0 CL 10-02 | 20.0 STOP"
  expect written_entries(combine(second, first, two_hours).survey)
    == "0.0 START | 15.0 CL 10-02 | 20.0 STOP"
  expect both(spot, range) == "0.0 START | 5.0 CL 12 | 5.0 CL 10-02 | 20.0 STOP"
}

test "the wider clock position is turned around, and a tie goes to the first crew" {
  first = graded_from_a("0 START | 5 FC 03 | 9 OB 04-08 | 12 RF 03 | 20 STOP", example_list)
  second = graded_from_b("0 START | 8 RF 08 | 11 OB 03-07 | 14.9 FC 08-10 | 20 STOP", example_list)
  expect written_entries(either_way(first, second).survey)
    == "0.0 START | 5.0 FC 02-04 | 9.0 OB 04-08 | 12.0 RF 03 | 20.0 STOP"
}

test "a running defect takes the wider clock position at each end" {
  expect both(
    "0 START | 2 CL S1 12 | 6 CL F1 11-02 | 20 STOP",
    "0 START | 14 CL S1 11-12 | 18.1 CL F1 11-01 | 20 STOP",
  ) == "0.0 START | 1.9 CL S1 11-01 | 6.0 CL F1 11-02 | 20.0 STOP"
}

test "nothing merges across an unseen stretch, however short" {
  expect both("0 START | 8 OB | 8 STOP", "0 START | 11.999 OB | 11.999 STOP")
    == "0.0 START | 8.0 OB | 8.0 STOP | 8.0 UNSEEN 8.001 | 8.001 START | 8.001 OB | 20.0 STOP"
}

test "two defects may merge though neither camera reached the other's" {
  blocked = "0 START | 9.9 OB | 10 STOP"
  expect both(blocked, blocked) == "0.0 START | 9.9 OB | 20.0 STOP"
}

test "one crew's observations never merge with each other" {
  expect both("0 START | 9 RF | 9 RF | 20 STOP", "") == "0.0 START | 9.0 RF | 9.0 RF | 20.0 STOP"
}

test "logs that aren't of one pipe from its two ends are refused" {
  (first, other) = (from_a(""), log_between("B", "A", ""))
  expect combine(first, first, usual) fails :not_opposite_ends
  expect combine(first, parse(log_between("B", "C", "")), usual) fails :not_opposite_ends
  expect combine(first, parse(other.replace("P-1", "P-2")), usual) fails :different_pipes
  expect combine(first, parse(other.replace("20 m", "20 ft")), usual) fails :different_units
  expect combine(first, parse(other.replace("20 m", "20.001 m")), usual) fails :different_lengths
}

test "a tolerance may be as large as its type allows, but not negative" {
  (first, second) = (from_a("0 START | 0 RF 3 | 20 STOP"), from_b("0 START | 0 RF 3 | 20 STOP"))
  largest = Tolerance { distance: stretch.Measure.units(Int.max_value()), hours: Int.max_value() }
  expect combine(first, second, largest).sources == [Source { first: 0, second: 0 }]
  expect combine(first, second, Tolerance { ..usual, distance: -0.001 }) fails :negative_tolerance
  expect combine(first, second, Tolerance { ..usual, hours: -1 }) fails :negative_tolerance
}

test "a survey that's combined with its own reversal is unchanged" (trips: List<Trip>) {
  original = from_a(entries_of(trips))
  limit = each(Tolerance { distance: 0, hours: 0 }, Tolerance { distance: 20, hours: 6 })
  expect write(combine(original, original.reversed(), limit).survey) == write(original)
}

test "a combined log can be read again" (a: List<Trip>, b: List<Trip>) {
  wide = Tolerance { distance: 5, hours: 4 }
  log = write(combine(from_a(entries_of(a)), from_b(entries_of(b)), wide).survey)
  expect write(parse(log)) == log
}

// The second crew's log, which says that the pipe is 20.1 m long.
fn longer_from_b(entries: Str, unit: Str = "m") -> Survey {
  parse(log_between("B", "A", entries).replace("20 m", "20.1 {unit}"))
}

fn blocked_crews() -> (Survey, Survey) {
  first = from_a("0 START | 9 OB | 9 STOP | 9 UNSEEN 20")
  (first, longer_from_b("0 START | 2 FC 03 | 8 OB | 8 STOP"))
}

fn blocked_in(length: Measure) -> Text {
  (first, second) = blocked_crews()
  whole = combine_with_length(first, second, usual, length).survey
  expect whole.pipe == Pipe { ..first.pipe, length }
  written_entries(whole)
}

test "a length that's given replaces both logs' own" {
  (first, second) = blocked_crews()
  expect combine(first, second, usual) fails :different_lengths
  expect blocked_in(20.4)
    == "0.0 START | 9.0 OB | 9.0 STOP | 9.0 UNSEEN 12.4 | "
      + "12.4 START | 12.4 OB | 18.4 FC 09 | 20.4 STOP"
  expect blocked_in(17) == "0.0 START | 9.0 OB | 15.0 FC 09 | 17.0 STOP"
  expect blocked_in(9) == "0.0 START | 1.0 OB | 7.0 FC 09 | 9.0 OB | 9.0 STOP"
}

test "a length that's given replaces one that both logs agree on" {
  whole = combine_with_length(from_a("0 START | 20 STOP"), from_b(""), usual, 20.5).survey
  expect sections(whole).map(each => (each.stretch.start, each.stretch.end, each.condition))
    == [(0, 20, :sound), (20, 20.5, :unseen)]
}

test "a defect that was open at the STOP merges like any other" {
  first = from_a("0 START | 6 DS S1 | 9 STOP")
  second = longer_from_b("0 START | 10.9 DS S1 | 14.1 DS F1 | 15 STOP")
  whole = combine_with_length(first, second, usual, 20)
  expect written_entries(whole.survey) == "0.0 START | 5.9 DS S1 | 9.1 DS F1 | 20.0 STOP"
  expect whole.sources == [Source { first: 0, second: 0 }]
}

test "a length is refused if it isn't above 0, or a camera went beyond it" {
  (first, second) = blocked_crews()
  expect combine_with_length(first, second, usual, 8.999) fails :stop_beyond_length
  expect combine_with_length(second, first, usual, 8.999) fails :stop_beyond_length
  expect combine_with_length(first, second, usual, 0) fails :length_not_positive
  expect combine_with_length(first, second, usual, -0.001) fails :length_not_positive
  expect combine_with_length(from_a(""), from_b(""), usual, 0) fails :length_not_positive

  // The farthest run has no length, and isn't the last in its log.
  retried = from_a("15 START | 15 STOP | 0 START | 5 STOP")
  expect combine_with_length(retried, second, usual, 14.999) fails :stop_beyond_length
}

test "a length that's given excuses no other mismatch" {
  (first, second) = blocked_crews()
  other_pipe = parse(log_between("B", "A", "").replace("P-1", "P-2"))
  length: Measure = each(20.4, 8.999, 0.0)
  expect combine_with_length(first, other_pipe, usual, length) fails :different_pipes
  expect combine_with_length(first, first, usual, length) fails :not_opposite_ends
  expect combine_with_length(first, longer_from_b("", "ft"), usual, length) fails :different_units
  expect combine_with_length(
    first,
    second,
    Tolerance { ..usual, hours: -1 },
    20.4,
  ) fails :negative_tolerance
}

test "a length may be as large as its type allows" {
  (first, second) = blocked_crews()
  largest = Measure.units(Int.max_value())
  whole = combine_with_length(first, second, usual, largest).survey
  expect parse(write(whole)).unseen() == [stretch.Stretch { start: 9, end: largest - 8 }]
}

// Reads a log with another length in its header. Returns none if the log is then refused.
fn edited(entries: Str, start: Str, end: Str, length: Measure) -> Survey? {
  parse(log_between(start, end, entries).replace("20 m", "{length} m")) catch _ { none }
}

test "giving a length is like editing both logs" (a: List<Trip>, b: List<Trip>, place: Place) {
  (first, second) = (from_a(entries_of(a)), longer_from_b(entries_of(b)))
  length = distance_at(place) + Measure.units(each(-1, 0, 200, 20_000))
  wide = Tolerance { distance: 5, hours: 4 }
  by_hand = (edited(entries_of(a), "A", "B", length), edited(entries_of(b), "B", "A", length))
  if by_hand is (some(ours), some(theirs)) {
    expect combine_with_length(first, second, wide, length) == combine(ours, theirs, wide)
  } else if length > 0 {
    expect combine_with_length(first, second, wide, length) fails :stop_beyond_length
  } else {
    expect combine_with_length(first, second, wide, length) fails :length_not_positive
  }
}

const first_bends: Str = "0 START | 8 LL | 10 LL | 12 STOP"
const second_bends: Str = "0 START | 10.1 LR | 12 LL | 14 STOP"

// Combines two surveys of the 20 m pipe. A test that calls this runs with and without that length.
fn either_way(first: Survey, second: Survey) -> Combined {
  if each(false, true) {
    combine_with_length(first, second, usual, 20)
  } else {
    combine(first, second, usual)
  }
}

test "codes are compared once the second log is turned around" {
  list: Str = each(
    county_list,
    "lr 0 ll | ll 0 lr | # features | wl 0 | tf 0 tf | jd 4 ju | ju 4 jd | ob 5 | fc 3 | cl 2 | ds 1",
  )

  whole = either_way(graded_from_a(first_bends), graded_from_b(second_bends, list))
  expect written_entries(whole.survey) == "0.0 START | 8.0 LL | 8.0 LR | 10.0 LL | 20.0 STOP"
  expect whole.survey.observations.map(each => each.code) == ["LL", "LL", "LR"]
  expect whole.sources == [
    Source { first: 0, second: none },
    Source { first: 1, second: 0 },
    Source { first: none, second: 1 },
  ]

  expect whole.survey.grades() == [0, 0, 0]
  expect whole.survey.reversed().observations.map(each => each.code) == ["LR", "LR", "LL"]
}

test "with no list, no code is turned around" {
  expect both(first_bends, second_bends) == "0.0 START | 8.0 LL | 9.9 LR | 10.0 LL | 20.0 STOP"
}

test "surveys with different lists are refused, in either order" {
  first = graded_from_a(first_bends)
  second = each(
    from_b(second_bends),
    graded_from_b(second_bends, county_list.replace("CL 2", "CL 3")),
    graded_from_b(second_bends, county_list.replace("JU 4 JD | JD 4 JU", "JU 4 | JD 4")),
    graded_from_b(second_bends, "{county_list} | RF 2"),
  )

  expect either_way(first, second) fails :different_lists
  expect either_way(second, first) fails :different_lists
}

test "an empty list isn't the same as none" {
  expect either_way(graded_from_a("", ""), from_b("")) fails :different_lists
}

test "every other reason comes before different lists" {
  (first, negative) = (graded_from_a(first_bends), Tolerance { ..usual, hours: -1 })
  expect combine(first, from_a(""), usual) fails :not_opposite_ends
  expect combine(first, longer_from_b(""), usual) fails :different_lengths
  expect combine(first, from_b(""), negative) fails :negative_tolerance
  expect combine_with_length(first, from_b(""), usual, 0) fails :length_not_positive
  expect combine_with_length(first, from_b(""), usual, 11) fails :stop_beyond_length
  expect combine_with_length(first, from_b(""), negative, 20) fails :negative_tolerance
}

test "features are kept and merged just as defects are" (a: List<Trip>, b: List<Trip>) {
  (list, wide) = ("crack 3 | roots 0", Tolerance { distance: 5, hours: 4 })
  graded = combine(graded_from_a(entries_of(a), list), graded_from_b(entries_of(b), list), wide)
  plain = combine(from_a(entries_of(a)), from_b(entries_of(b)), wide)
  expect graded.sources == plain.sources and graded.survey.observations == plain.survey.observations
}
