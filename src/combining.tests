import ./reading { parse }
import ./samples { Trip, entries_of, from_a, from_b, log_between, written_entries }
import ./writing { write }

const usual = Tolerance { distance: 0.3, hours: 1 }

// The pipe is 20 m long.
fn both(a: Str, b: Str) -> Text { written_entries(combine(from_a(a), from_b(b), usual).survey) }

test "the stretch between two blocked cameras is marked unseen" {
  expect both("0 START | 8 OB | 8 STOP", "0 START | 2 RF 03 | 9 OB | 9 STOP")
    == "0.0 START | 8.0 OB | 8.0 STOP | 8.0 UNSEEN 11.0 | "
      + "11.0 START | 11.0 OB | 18.0 RF 09 | 20.0 STOP"
}

test "cameras that meet leave nothing unseen" {
  expect both("0 START | 8 STOP", "0 START | 12 STOP") == "0.0 START | 20.0 STOP"
}

test "a defect that both saw is listed once, with both remarks" {
  expect both("0 START | 9 RF 03 ; fine | 12 STOP", "0 START | 10.8 RF 08 ; at a joint | 12 STOP")
    == "0.0 START | 9.0 RF 03 ; fine / at a joint | 20.0 STOP"
}

// Returns the remarks of a point and of a running defect's two ends, which both crews saw.
fn merged_remarks(a: Str, b: Str) -> List<Text> {
  first = from_a("0 START | 9 RF ; {a} | 9 CL S1 ; {a} | 11 CL F1 ; {a} | 20 STOP")
  second = from_b("0 START | 11 RF ; {b} | 9 CL S1 ; {b} | 11 CL F1 ; {b} | 20 STOP")
  [roots, crack] = combine(first, second, usual).survey.observations else return []
  [roots.start.remark, crack.start.remark, crack.last().remark]
}

test merged_remarks {
  "", ""           => ["", "", ""]
  "wet", ""        => ["wet", "wet", "wet"]
  "", "wet"        => ["wet", "wet", "wet"]
  "wet", "wet"     => ["wet", "wet", "wet"]
  "not wet", "wet" => ["not wet / wet", "not wet / wet", "not wet / wet"]
}

test "each remark on a running defect stays at the end that it was made at" {
  expect both(
    "0 START | 9 CL S1 ; thin | 11 CL F1 ; open | 20 STOP",
    "0 START | 9 CL S1 ; wide | 11 CL F1 ; faint | 20 STOP",
  ) == "0.0 START | 9.0 CL S1 ; thin / faint | 11.0 CL F1 ; open / wide | 20.0 STOP"
}

test "defects that each camera had on its right are on opposite walls" {
  expect both("0 START | 9 RF 03 | 12 STOP", "0 START | 11 RF 03 | 12 STOP")
    == "0.0 START | 9.0 RF 03 | 9.0 RF 09 | 20.0 STOP"
}

test "a merged running defect covers all that either crew saw of it" {
  expect both(
    "0 START | 9 CL S1 | 11 CL F1 | 12 STOP",
    "0 START | 8.8 CL S1 | 10.9 CL F1 | 12 STOP",
  ) == "0.0 START | 9.0 CL S1 | 11.2 CL F1 | 20.0 STOP"
}

test "nothing merges across an unseen stretch, however short" {
  expect both("0 START | 8 OB | 8 STOP", "0 START | 11.999 OB | 11.999 STOP")
    == "0.0 START | 8.0 OB | 8.0 STOP | 8.0 UNSEEN 8.001 | 8.001 START | 8.001 OB | 20.0 STOP"
}

test "one crew's observations never merge with each other" {
  expect both("0 START | 9 RF | 9 RF | 20 STOP", "") == "0.0 START | 9.0 RF | 9.0 RF | 20.0 STOP"
}

test "logs that aren't of one pipe from its two ends are refused" {
  (first, other) = (from_a(""), log_between("B", "A", ""))
  expect combine(first, first, usual) fails :not_opposite_ends
  expect combine(first, parse(log_between("B", "C", "")), usual) fails :not_opposite_ends
  expect combine(first, parse(other.replace("P-1", "P-2")), usual) fails :different_pipes
  expect combine(first, parse(other.replace("20 m", "20 ft")), usual) fails :different_units
  expect combine(first, parse(other.replace("20 m", "20.001 m")), usual) fails :different_lengths
}

test "a tolerance may be as large as its type allows, but not negative" {
  (first, second) = (from_a("0 START | 0 RF 3 | 20 STOP"), from_b("0 START | 0 RF 3 | 20 STOP"))
  largest = Tolerance { distance: stretch.Measure.units(Int.max_value()), hours: Int.max_value() }
  expect combine(first, second, largest).sources == [Source { first: 0, second: 0 }]
  expect combine(first, second, Tolerance { ..usual, distance: -0.001 }) fails :negative_tolerance
  expect combine(first, second, Tolerance { ..usual, hours: -1 }) fails :negative_tolerance
}

test "a survey that's combined with its own reversal is unchanged" (trips: List<Trip>) {
  original = from_a(entries_of(trips))
  limit = each(Tolerance { distance: 0, hours: 0 }, Tolerance { distance: 20, hours: 6 })
  expect write(combine(original, original.reversed(), limit).survey) == write(original)
}

test "a combined log can be read again" (a: List<Trip>, b: List<Trip>) {
  wide = Tolerance { distance: 5, hours: 4 }
  log = write(combine(from_a(entries_of(a)), from_b(entries_of(b)), wide).survey)
  expect write(parse(log)) == log
}
