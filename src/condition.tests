import ./combining { combine }
import ./entry { distance_text }
import ./reading { parse }
import ./samples { Trip, distance_at, entries_of, from_a, from_b, was_passed }
import ./tolerance { Tolerance }
import ./writing { write }

fn outline(entries: Str) -> Text {
  sections(from_a(entries))
    .map(each => "{each.condition.name} to {distance_text(each.stretch.end)}")
    .join(", ")
}

test outline {
  ""                          => "unseen to 20.0"
  "0 START | 20 STOP"         => "sound to 20.0"
  "1 START | 8 STOP"          => "unseen to 1.0, sound to 8.0, unseen to 20.0"
  "0 START | 5 RF | 20 STOP"  => "sound to 5.0, defective to 5.0, sound to 20.0"
  "5 START | 5 OB | 5 STOP"   => "unseen to 5.0, defective to 5.0, unseen to 20.0"
  "0 START | 20 RF | 20 STOP" => "sound to 20.0, defective to 20.0"
  "0 START | 0 OB | 0 STOP"   => "defective to 0.0, unseen to 20.0"
}

test "defects that overlap share a section" {
  expect outline("0 START | 2 CL S1 | 3 RF | 4 DS S2 | 5 CL F1 | 8 DS F2 | 8 STOP")
    == "sound to 2.0, defective to 8.0, unseen to 20.0"
}

test "pipe isn't sound from an open defect's S to the STOP" {
  expect outline("0 START | 6 DS S1 05-07 ; silt | 9 OB | 9 STOP")
    == "sound to 6.0, defective to 9.0, unseen to 20.0"
  expect outline("0 START | 6 DS S1 | 9 STOP | 0 START | 20 STOP")
    == "sound to 6.0, defective to 9.0, sound to 20.0"
}

test "the sections join up, and no defect is inside a sound one" (trips: List<Trip>) {
  surveyed = from_a(entries_of(trips))
  all = sections(surveyed)
  expect all[0].stretch.start == 0 and all[all.size - 1].stretch.end == 20
  for i in 1..all.size { expect all[i - 1].stretch.end == all[i].stretch.start }
  for defect in surveyed.observations {
    expect all.any(each => each.condition == :defective and each.stretch.contains(defect.extent()))
    for each in all.filter(each => each.condition == :sound) {
      expect each.stretch.end <= defect.start.distance
        or defect.last().distance <= each.stretch.start
    }
  }
}

test "what neither camera passed is unseen in the combined log" (a: List<Trip>, b: List<Trip>) {
  wide = Tolerance { distance: 20, hours: 6 }
  log = write(combine(from_a(entries_of(a)), from_b(entries_of(b)), wide).survey)
  all = sections(parse(log))
  for place in 0..8 {
    step = Stretch { start: distance_at(place), end: distance_at(place + 1) }
    is_unseen = not was_passed(a, place) and not was_passed(b, 7 - place)
    shown = all.filter(each => each.stretch.contains(step))
    expect shown.map(each => each.condition == :unseen) == [is_unseen]
  }
}

fn sound_parts(surveyed: Survey) -> List<Stretch> {
  sections(surveyed).filter(each => each.condition == :sound).map(each => each.stretch)
}

// A crew's own log has no such promise, since a run that's lost may overlap one that's kept.
test "a written log that's cut short shows nothing more as sound" (trips: List<Trip>) {
  whole = from_a(entries_of(trips))
  sound = sound_parts(whole)
  lines = write(whole).lines()
  for kept in 0..lines.size {
    cut = parse(lines[..kept].join("\n")) catch _ { continue }
    expect sound_parts(cut).all(part => sound.has(part))
  }
}
