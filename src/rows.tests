import ./combining { combine }
import ./samples {
  Drawn, Place, distance_at, drawn_list, example_list, from_a, graded_from_a, graded_from_b,
  outline_of, usual, written_entries,
}
import ./stretch { Distance }

const rooted: Str = "0 START | 3 RF | 4 RF | 5 RF | 6.5 RF | 20 STOP"

fn rows_of(surveyed: Survey, reach: Measure) -> Text {
  outline_of(sections_with_reach(surveyed, reach))
}

fn graded_rows(entries: Str, reach: Measure) -> Text {
  rows_of(graded_from_a(entries, example_list), reach)
}

test "like defects join if they're within the reach, so a row can be longer than it" {
  expect graded_rows(rooted, 1) == "sound to 3, 1 to 5, sound to 6.5, 1 to 6.5, sound to 20"
  expect graded_rows(rooted, 1.5) == "sound to 3, 1 to 6.5, sound to 20"

  surveyed = graded_from_a(rooted, example_list)
  expect sections(surveyed).size == 9
  expect sections_with_reach(surveyed, each(0.999, 0)) == sections(surveyed)
}

test "neither a feature nor another grade splits a row" {
  entries = "0 START | 2 DS S1 | 6 DS F1 | 6.4 TF | 7 RF | 8 CL | 9 RF | 20 STOP"
  expect graded_rows(entries, 2) == "sound to 2, 1 to 8, 2 to 8, 1 to 9, sound to 20"
  expect rows_of(from_a(entries), 2) == "sound to 2, defective to 9, sound to 20"
}

test "a row runs over a milder running defect" {
  expect graded_rows("0 START | 2 DS S1 | 4 CL | 5 CL | 6 DS F1 | 6 CL | 7 CL | 20 STOP", 1)
    == "sound to 2, 1 to 4, 2 to 7, sound to 20"
}

test "a milder defect between two takes their row's grade" {
  surveyed = graded_from_a("0 START | 3 FC | 4 RF | 5 FC | 20 STOP", example_list)
  expect rows_of(surveyed, 2) == "sound to 3, 3 to 5, sound to 20"
  expect rows_of(surveyed.reversed(), 2) == "sound to 15, 3 to 17, sound to 20"
  expect sections(surveyed).size == 7 and sections_with_reach(surveyed, 1.999) == sections(surveyed)
}

test "a worse defect shows within a row, and so does a worse row" {
  expect graded_rows("0 START | 3 RF | 4 RF | 4 CL | 5 RF | 20 STOP", 1)
    == "sound to 3, 1 to 4, 2 to 4, 1 to 5, sound to 20"
  expect graded_rows("0 START | 2 RF | 3 CL | 4 RF | 5 CL | 6 RF | 20 STOP", 2)
    == "sound to 2, 1 to 3, 2 to 5, 1 to 6, sound to 20"
}

test "a row doesn't grow toward a manhole" {
  entries = "0 START | 0.5 RF | 19.5 RF | 20 STOP"
  expect graded_rows(entries, 1) == "sound to 0.5, 1 to 0.5, sound to 19.5, 1 to 19.5, sound to 20"
  expect graded_rows(entries, each(1000, Measure.units(Int.max_value())))
    == "sound to 0.5, 1 to 19.5, sound to 20"
}

test "a row may be of both crews' defects, which stay in the log" {
  first = graded_from_a("0 START | 8 RF | 9 RF | 10 STOP", example_list)
  second = graded_from_b("0 START | 9 RF | 10 RF | 10.5 STOP", example_list)
  whole = combine(first, second, usual).survey
  expect rows_of(whole, 1) == "sound to 8, 1 to 11, sound to 20"
  expect written_entries(whole) == "0.0 START | 8.0 RF | 9.0 RF | 10.0 RF | 11.0 RF | 20.0 STOP"
}

test "a reversed survey has the same row" {
  surveyed = graded_from_a("0 START | 3 RF | 4 RF | 12 STOP", example_list)
  expect rows_of(surveyed, 1) == "sound to 3, 1 to 4, sound to 12, unseen to 20"
  expect rows_of(surveyed.reversed(), 1) == "unseen to 8, sound to 16, 1 to 17, sound to 20"
}

test "a negative reach is refused" {
  reach = Measure.units(each(-1, Int.min_value()))
  expect sections_with_reach(graded_from_a(rooted, example_list), reach) fails :negative_reach
}

test "nothing joins across unseen pipe" {
  expect graded_rows("0 START | 8 RF | 9 RF | 9 STOP | 9.001 START | 9.001 RF | 10 RF | 20 STOP", 1)
    == "sound to 8, 1 to 9, unseen to 9.001, 1 to 10, sound to 20"
  expect graded_rows("0 START | 8 RF | 9 STOP | 10 START | 11 RF | 20 STOP", 1000)
    == "sound to 8, 1 to 8, sound to 9, unseen to 10, sound to 11, 1 to 11, sound to 20"
  expect graded_rows(
    "0 START | 7 FC | 8 RF | 9 RF | 9.8 STOP | 10 START | 10 RF | 11 FC | 20 STOP",
    5,
  )
    == "sound to 7, 3 to 7, sound to 8, 1 to 9, sound to 9.8, unseen to 10, "
      + "1 to 10, sound to 11, 3 to 11, sound to 20"
}

test "a row crosses from one run to another that meets it" {
  expect graded_rows("0 START | 8 RF | 9 STOP | 9 START | 10 RF | 20 STOP", 2)
    == "sound to 8, 1 to 10, sound to 20"
}

// There are few grades, so that neighbors often share one.
data Drawing { found: List<Drawn<2>>, blind_step: Place?, has_list: Bool }

// A reach of some steps between places, give or take a thousandth.
data Reach { steps: Place, nudge: Int } where -1 <= nudge <= 1

fn Reach.distance(self) -> Distance { (distance_at(@steps) + Measure.units(@nudge)).abs() }

// Besides the observations' own runs, a camera passes all of the pipe but its blind step.
fn Drawing.survey(self) -> Survey {
  var entries = @found.map(each => each.entries())
  blind = @blind_step else 8
  entries.push("0 START | {distance_at(blind)} STOP")
  if blind < 8 { entries.push("{distance_at(blind + 1)} START | 20 STOP") }

  log = entries.join(" | ")
  if @has_list { graded_from_a(log, drawn_list) } else { from_a(log) }
}

// Logs a running defect between each two that are in a row, from the rules' own words.
fn slow_rows(drawing: Drawing, reach: Distance) -> List<Section> {
  blind = drawing.blind_step else 8
  is_passed = drawing.found.any(each => each.start() <= blind < each.end())
  var all = copy drawing.found
  for a in drawing.found {
    for b in drawing.found {
      if (a.grade == b.grade or not drawing.has_list)
          and a.end() < b.start()
          and distance_at(b.start()) <= distance_at(a.end()) + reach
          and (is_passed or not (a.end() <= blind < b.start())) {
        all.push(Drawn { from: a.end(), to: b.start(), grade: a.grade })
      }
    }
  }

  sections(Drawing { ..drawing, found: all }.survey())
}

test "the rows match a slow model's" (drawing: Drawing, reach: Reach) {
  expect sections_with_reach(drawing.survey(), reach.distance())
    == slow_rows(drawing, reach.distance())
}

// Joins sections a pair at a time, which is all that a reach does if there's no list.
fn joined_sections(surveyed: Survey, reach: Distance) -> List<Section> {
  var due = List<Section>()
  for next in sections(surveyed) {
    if next.condition == :defective
        and due.find_last_where(each => each.condition == :defective) is some(at)
        and next.stretch.start <= due[at].stretch.end + reach
        and due[at..].all(each => each.condition != :unseen) {
      both = Stretch { start: due[at].stretch.start, end: next.stretch.end }
      due.truncate(at)
      due.push(Section { ..next, stretch: both })
    } else {
      due.push(next)
    }
  }

  due
}

test "with no list, each section joins the next within reach" (drawing: Drawing, reach: Reach) {
  surveyed = Drawing { ..drawing, has_list: false }.survey()
  expect sections_with_reach(surveyed, reach.distance())
    == joined_sections(surveyed, reach.distance())
}

test "the rows join up, and are the same from the other end" (drawing: Drawing, reach: Reach) {
  surveyed = drawing.survey()
  all = sections_with_reach(surveyed, reach.distance())
  expect all[0].stretch.start == 0 and all[all.size - 1].stretch.end == 20
  for i in 1..all.size { expect all[i - 1].stretch.end == all[i].stretch.start }

  expect sections_with_reach(surveyed.reversed(), reach.distance()).reversed()
    == all.map(each => Section {
      ..each,
      stretch: Stretch { start: 20 - each.stretch.end, end: 20 - each.stretch.start },
    })
}

// Returns the highest grade that's shown at a spot, or 0 if it isn't defective.
fn grade_at(all: [Section], at: Distance) -> Int {
  here = all.filter(each => each.stretch.start <= at <= each.stretch.end)
  here.map(each => if each.condition == :defective { Int(each.grade else 1) } else { 0 }).max()
    else panic("the sections cover the pipe")
}

test "one more defect lowers no grade" (drawing: Drawing, extra: Drawn<2>, reach: Reach) {
  more = Drawing { ..drawing, found: drawing.found + [extra] }
  before = sections_with_reach(drawing.survey(), reach.distance())
  after = sections_with_reach(more.survey(), reach.distance())

  // Each place, and the pipe halfway to the next.
  for half_step in 0..=16 {
    at = Measure.units(1250 * half_step)
    expect grade_at(after, at) >= grade_at(before, at)
  }
}
