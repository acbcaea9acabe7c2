import ./combining { combine, combine_with_length }
import ./reading { parse, parse_with_codes }
import ./samples {
  Drawn, Place, Trip, codes_of, county_list, distance_at, drawn_list, entries_of, from_a, from_b,
  graded_from_a, graded_from_b, outline_of, usual, was_passed,
}
import ./tolerance { Tolerance }
import ./writing { write }

fn ungraded_map(entries: Str) -> Text { outline_of(sections(from_a(entries))) }
fn graded_map(entries: Str) -> Text { outline_of(sections(graded_from_a(entries))) }

test ungraded_map {
  ""                          => "unseen to 20"
  "0 START | 20 STOP"         => "sound to 20"
  "1 START | 8 STOP"          => "unseen to 1, sound to 8, unseen to 20"
  "0 START | 5 RF | 20 STOP"  => "sound to 5, defective to 5, sound to 20"
  "5 START | 5 OB | 5 STOP"   => "unseen to 5, defective to 5, unseen to 20"
  "0 START | 20 RF | 20 STOP" => "sound to 20, defective to 20"
  "0 START | 0 OB | 0 STOP"   => "defective to 0, unseen to 20"
}

test "defects that overlap share a section" {
  expect ungraded_map("0 START | 2 CL S1 | 3 RF | 4 DS S2 | 5 CL F1 | 8 DS F2 | 8 STOP")
    == "sound to 2, defective to 8, unseen to 20"
}

test "pipe isn't sound from an open defect's S to the STOP" {
  expect ungraded_map("0 START | 6 DS S1 05-07 ; silt | 9 OB | 9 STOP")
    == "sound to 6, defective to 9, unseen to 20"
  expect ungraded_map("0 START | 6 DS S1 | 9 STOP | 0 START | 20 STOP")
    == "sound to 6, defective to 9, sound to 20"
}

test "the sections join up, and no defect is inside a sound one" (trips: List<Trip>) {
  surveyed = from_a(entries_of(trips))
  all = sections(surveyed)
  expect all[0].stretch.start == 0 and all[all.size - 1].stretch.end == 20
  for i in 1..all.size { expect all[i - 1].stretch.end == all[i].stretch.start }
  for defect in surveyed.observations {
    expect all.any(each => each.condition == :defective and each.stretch.contains(defect.extent()))
    for each in all.filter(each => each.condition == :sound) {
      expect each.stretch.end <= defect.start.distance
        or defect.last().distance <= each.stretch.start
    }
  }
}

test "what neither camera passed is unseen in the combined log" (a: List<Trip>, b: List<Trip>) {
  wide = Tolerance { distance: 20, hours: 6 }
  log = write(combine(from_a(entries_of(a)), from_b(entries_of(b)), wide).survey)
  all = sections(parse(log))
  for place in 0..8 {
    step = Stretch { start: distance_at(place), end: distance_at(place + 1) }
    is_unseen = not was_passed(a, place) and not was_passed(b, 7 - place)
    shown = all.filter(each => each.stretch.contains(step))
    expect shown.map(each => each.condition == :unseen) == [is_unseen]
  }
}

fn sound_parts(surveyed: Survey) -> List<Stretch> {
  sections(surveyed).filter(each => each.condition == :sound).map(each => each.stretch)
}

// A crew's own log has no such promise, since a run that's lost may overlap one that's kept.
test "a written log that's cut short shows nothing more as sound" (trips: List<Trip>) {
  whole = from_a(entries_of(trips))
  sound = sound_parts(whole)
  lines = write(whole).lines()
  for kept in 0..lines.size {
    cut = parse(lines[..kept].join("\n")) catch _ { continue }
    expect sound_parts(cut).all(part => sound.has(part))
  }
}

test "features aren't on the map, and with no list nothing has a grade" {
  entries = "0 START | 4 TF 02 | 5 WL S1 | 8 CL 12 | 15 STOP"
  expect graded_map(entries) == "sound to 8, 2 to 8, sound to 15, unseen to 20"
  expect ungraded_map(entries)
    == "sound to 4, defective to 4, sound to 5, defective to 15, unseen to 20"
}

test "a section ends where the highest grade changes" {
  entries = "0 START | 2 DS S1 | 4 FC S2 | 5 CL | 6 FC F2 | 6 FC | 8 OB | 8 CL | 10 DS F1 | "
    + "10 DS S1 | 12 DS F1 | 12 CL | 20 STOP"
  expect graded_map(entries)
    == "sound to 2, 1 to 4, 3 to 6, 1 to 8, 5 to 8, 1 to 12, 2 to 12, sound to 20"
}

test graded_map {
  "0 START | 0 DS S1 | 0 OB | 20 CL | 20 STOP"             => "5 to 0, 1 to 20, 2 to 20"
  "0 START | 0 DS S1 | 5 OB S2 | 5 OB F2 | 20 STOP"        => "1 to 5, 5 to 5, 1 to 20"
  "0 START | 0 FC S1 | 5 FC F1 | 5 CL | 5 DS S1 | 20 STOP" => "3 to 5, 1 to 20"
  "0 START | 0 JU S1 | 5 JU F1 | 5 JD S1 | 20 STOP"        => "4 to 20"
  "5 START | 5 DS | 5 OB | 5 CL | 5 STOP"                  => "unseen to 5, 5 to 5, unseen to 20"
  "0 START | 0 WL S1 | 9 TF | 9 STOP"                      => "sound to 9, unseen to 20"
}

test "bends that both crews saw leave the pipe sound" {
  first = graded_from_a("0 START | 8 LL | 10 LL | 12 STOP")
  second = graded_from_b("0 START | 10.1 LR | 12 LL | 14 STOP")
  whole = combine(first, second, usual).survey
  expect outline_of(sections(whole)) == "sound to 20"
}

test "a combined survey is graded, and so is its log if that's read with the list" {
  first = graded_from_a("0 START | 6 DS S1 | 9 OB | 9 STOP")
  second = graded_from_b("0 START | 0 TF | 3 JU | 5 WL S1 | 8 STOP")
  whole = combine_with_length(first, second, usual, 20.4).survey
  expect whole.observations.any(each => each.code == "JD" and each.start.distance == 17.4)
  expect outline_of(sections(whole))
    == "sound to 6, 1 to 9, 5 to 9, unseen to 12.4, sound to 17.4, 4 to 17.4, sound to 20.4"
  expect sections(parse_with_codes(write(whole), codes_of(county_list))) == sections(whole)
}

// Works out the sections a step at a time, from the rules' own words.
fn slow_sections(drawn: [Drawn<5>], runs: [(Place, Place)]) -> List<Section> {
  var due = List<Section>()
  for place in 0..=8 {
    here = drawn.filter(each => each.grade > 0 and each.start() <= place <= each.end())
    longer = here.filter(each => each.start() < each.end())
    spot = Stretch { start: distance_at(place), end: distance_at(place) }
    if here.map(each => each.grade).max() is some(top) and longer.all(each => each.grade < top) {
      due.push(Section { stretch: spot, condition: :defective, grade: top })
    }

    if place == 8 { break }
    grade = here.filter(each => place < each.end()).map(each => each.grade).max()
    is_seen = runs.any(run => run.0 <= place < run.1)
    condition: Condition = if grade is not none {
      :defective
    } else if is_seen {
      :sound
    } else {
      :unseen
    }

    // A run of no length parts two unseen sections, with or without a list.
    is_parted = not is_seen and runs.has((place, place))
    if not is_parted
        and due.last() is some(last)
        and last.condition == condition
        and last.grade == grade {
      due[due.size - 1].stretch = Stretch { start: last.stretch.start, end: distance_at(place + 1) }
    } else {
      due.push(Section {
        stretch: Stretch { ..spot, end: distance_at(place + 1) },
        condition,
        grade,
      })
    }
  }

  due
}

test "the sections match a slow model's" (drawn: List<Drawn<5>>, is_all_seen: Bool) {
  var entries = drawn.map(each => each.entries())
  var runs = drawn.map(each => (each.start(), each.end()))
  if is_all_seen {
    entries.push("0 START | 20 STOP")
    runs.push((0, 8))
  }

  log = entries.join(" | ")
  expect sections(graded_from_a(log, drawn_list)) == slow_sections(drawn, runs)

  // With no list, all are defects alike.
  alike = slow_sections(drawn.map(each => Drawn { ..each, grade: 1 }), runs)
  expect sections(from_a(log)) == alike.map(each => Section { ..each, grade: none })
}
