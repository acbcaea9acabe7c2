fn arc(text: Str) -> Arc { Arc.read(text) else panic("the test's arc is valid") }

fn mirror(text: Str) -> Text { "{arc(text).mirrored()}" }

test mirror {
  "12"    => "12"
  "6"     => "06"
  "03"    => "09"
  "10-02" => "10-02"
  "01-04" => "08-11"
  "12-03" => "09-12"
  "12-12" => "12-12"
  "03-03" => "09-09"
}

fn hours_apart(a: Str, b: Str) -> Int { arc(a).hours_from(arc(b)) }

test hours_apart {
  "12", "01"       => 1
  "11", "01"       => 2
  "03", "09"       => 6
  "12", "11-01"    => 1
  "12-12", "03-03" => 0
  "12-12", "01-12" => 1
  "12-12", "12"    => 6
  "12-01", "01-12" => 6
}

test "what isn't an hour or a range of hours is refused" {
  expect Arc.read(each("", "0", "13", "+3", "-3", "3-", "3-13", "1-2-3", "3.5", "top")) is none
}

test "every arc reads back as it was written" {
  original = Arc { start: each(1..=12), sweep: each(0..=12) }
  expect Arc.read("{original}") == original
}

// Walks both arcs by half hours, to find how far a spot of `a` can be from all of `b`.
fn farthest_half_hours(a: Arc, b: Arc) -> Int {
  var farthest = 0
  for i in 0..=2 * a.sweep {
    var nearest = 12
    for j in 0..=2 * b.sweep {
      apart = (2 * a.start + i - 2 * b.start - j).floor_mod(24)
      nearest = min(nearest, min(apart, 24 - apart))
    }

    farthest = max(farthest, nearest)
  }

  farthest
}

test "the hours between any two arcs are what a walk around the wall finds" {
  a = Arc { start: each(1..=12), sweep: each(0..=12) }
  for start in 1..=12 {
    for sweep in 0..=12 {
      b = Arc { start, sweep }
      half_hours = max(farthest_half_hours(a, b), farthest_half_hours(b, a))
      expect a.hours_from(b) == half_hours.ceil_div(2)
    }
  }
}
