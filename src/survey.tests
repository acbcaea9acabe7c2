import ./arc { Arc }
import ./observation { Mark }
import ./samples { Trip, entries_of, from_a, graded_from_a, written_entries }

fn mark(distance: Distance, clock: Str, remark: Str = "") -> Mark {
  Mark { distance, clock: Arc.read(clock), remark }
}

fn blocked_survey() -> Survey {
  pipe = Pipe { name: "P-1", start_manhole: "A", end_manhole: "B", length: 60.1, unit: :metres }
  Survey.new(
    pipe,
    [Stretch { start: 1, end: 20 }],
    [
      Observation { code: "RF", start: mark(3.3, "03") },
      Observation {
        code: "CS",
        start: mark(10, "01-02", "hairline"),
        end: mark(15, "04-05", "open"),
      },
    ],
    codes: none,
  )
}

test "a reversed survey is measured from the other manhole, with left and right exchanged" {
  reversed = blocked_survey().reversed()
  expect reversed.pipe.start_manhole == "B" and reversed.pipe.end_manhole == "A"
  expect reversed.observations[0] == Observation { code: "RF", start: mark(56.8, "09") }
}

test "a reversed running defect opens where it closed" {
  crack = blocked_survey().reversed().observations[1]
  expect crack.start == mark(45.1, "07-08", "open")
  expect crack.end == mark(50.1, "10-11", "hairline")
}

test "what was unseen is still unseen from the other end" {
  expect blocked_survey().reversed().unseen()
    == [Stretch { start: 0, end: 40.1 }, Stretch { start: 59.1, end: 60.1 }]
}

test "a reversed survey has each code's opposite, and the same grades and remarks" {
  entries = "0 START | 3 ll ; sharp left | 5 JU S1 02 | 7 JU F1 | 9 TF 02 | 20 STOP"
  original = graded_from_a(entries)
  reversed = original.reversed()
  expect written_entries(reversed)
    == "0.0 START | 11.0 TF 10 | 13.0 JD S1 10 | 15.0 JD F1 10 | 17.0 LR ; sharp left | 20.0 STOP"
  expect reversed.grades() == [0, 4, 0]
  expect written_entries(reversed.reversed()) == written_entries(original)
  expect from_a(entries).reversed().observations.map(each => each.code) == ["LL", "JU", "TF"]
}

test "a list changes nothing else about reversing" (trips: List<Trip>) {
  entries = entries_of(trips)
  original = graded_from_a(entries, "crack 3 roots | roots 3 crack")
  swapped = entries.replace("crack", "?").replace("roots", "crack").replace("?", "roots")
  expect original.reversed().observations == from_a(swapped).reversed().observations
  expect original.reversed().reversed() == original
}
