import ./reading { parse }
import ./samples { Trip, entries_of, from_a, written_entries }

test "a reversed log opens and closes its markers the other way round" {
  blocked = from_a("0 START | 2 CL S4 01-03 | 3 DS S9 | 5.25 CL F4 | 8 DS F9 ; deep | 8 STOP")
  expect write(blocked.reversed()) == """
    pipe P-1
    from B
    to A
    length 20.0 m

    0.0     UNSEEN 12.0
    12.0    START
    12.0    DS S1 ; deep
    14.75   CL S2 09-11
    17.0    DS F1
    18.0    CL F2 09-11
    20.0    STOP

    """
}

test "a defect that was open at the STOP is written and reversed with an F" {
  silted = from_a("0 START | 6 DS S1 05-07 ; silt | 9 OB | 9 STOP")
  expect written_entries(silted)
    == "0.0 START | 6.0 DS S1 05-07 ; silt | 9.0 DS F1 05-07 | 9.0 OB | 9.0 STOP | 9.0 UNSEEN 20.0"
  expect written_entries(silted.reversed())
    == "0.0 UNSEEN 11.0 | 11.0 START | 11.0 OB | 11.0 DS S1 05-07 | 14.0 DS F1 05-07 ; silt | "
      + "20.0 STOP"
}

test "a pipe that no camera got into is unseen from end to end" {
  expect written_entries(from_a("")) == "0.0 UNSEEN 20.0"
  expect written_entries(from_a("0 START | 0 OB | 0 STOP"))
    == "0.0 START | 0.0 OB | 0.0 STOP | 0.0 UNSEEN 20.0"
}

test "a log reads back as the survey that it was written from" (trips: List<Trip>) {
  original = from_a(entries_of(trips))
  reread = parse(write(original))
  expect reread.pipe == original.pipe and reread.seen == original.seen
  expect reread.observations
    == original.observations.sorted_by(each => (each.extent().start, each.extent().end))
}

test "reversing twice restores a log that's saved in between" (trips: List<Trip>) {
  original = from_a(entries_of(trips))
  expect write(parse(write(original.reversed())).reversed()) == write(original)
}
