// Tests the whole library, from two crews' text to the text that the county keeps.

import ./src/arc { Arc }
import ./src/observation { Mark }
import ./src/samples { Trip, entries_of, from_a, from_b, observed_on }
import ./src/tolerance { Tolerance }

// Turns a mark of the 20 m pipe around, without the library.
fn turned(mark: Mark) -> Mark {
  clock = mark.clock.map(arc => Arc { ..arc, start: (35 - arc.start - arc.sweep) % 12 + 1 })
  Mark { ..mark, distance: 20 - mark.distance, clock }
}

test "all that two crews observed is in the log that's kept" (a: List<Trip>, b: List<Trip>) {
  // The second crew has codes of its own, so that nothing merges.
  second = from_b(entries_of(b).replace("crack", "crack2").replace("roots", "roots2"))
  whole = combining.combine(from_a(entries_of(a)), second, Tolerance { distance: 20, hours: 6 })
  kept = reading.parse(writing.write(whole.survey))

  due = observed_on(a) + observed_on(b).map(each => Observation {
    code: "{each.code}2",
    start: turned(each.end else each.start),
    end: each.end.map(_ => turned(each.start)),
  })

  found = observations_of(kept)
  expect found.size == due.size
  for one in due {
    expect found.count(each => each == one) == due.count(each => each == one)
  }
}

test "the header that's kept names the same pipe, in the same unit" {
  (symbol, unit) = each(("m", survey.Unit.metres), ("ft", survey.Unit.feet))
  first = reading.parse("pipe Elm St; #2\nfrom mh 1\nto MH é\nlength 61.507 {symbol}")
  expect pipe_of(reading.parse(writing.write(first)))
    == Pipe { name: "Elm St; #2", start_manhole: "mh 1", end_manhole: "MH é", length: 61.507, unit }
}

// Each module of a C++ program may have its own copy of the library, and each copy hashes with its
// own random seed. So a Map or a Set that one made is unreadable to the others. This only compiles
// for a type that holds neither, at any depth, since they can't be keys.
fn reads_the_same_in_any_module<T: Key>(_value: T) -> Bool { true }

test "nothing that C++ can hand to another module holds a hash table" {
  whole = combining.combine(from_a(""), from_b(""), Tolerance { distance: 0, hours: 0 })
  expect reads_the_same_in_any_module(codes.parse_codes(""))
  expect reads_the_same_in_any_module(whole.survey)
  expect reads_the_same_in_any_module(whole)
}
