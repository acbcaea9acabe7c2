import ./arc { Arc }
import ./samples {
  Place, Trip, county_list, distance_at, entries_of, from_a, graded_from_a, log_between,
  observed_on, refusal_of,
}
import ./writing { write }

const elm_street = """
  # Elm Street, second crew
  length 61.5 FT
  Pipe P-1042
  from MH 104
  to\tMH 105

  0.5 START
  4.2 RF 03 ; at a joint
  12.4 CL S01 12
  13 DS S2
  18 CL F1
  20 DS F2 05-07 ; thinning
  23.5 STOP
  23.5 UNSEEN 61.5
  """

test "a log with every kind of line is read" {
  read = parse(elm_street)
  expect read.pipe == Pipe {
    name: "P-1042",
    start_manhole: "MH 104",
    end_manhole: "MH 105",
    length: 61.5,
    unit: :feet,
  }

  expect read.seen == [Stretch { start: 0.5, end: 23.5 }]

  (right, top, floor) = (Arc.read("3"), Arc.read("12"), Arc.read("5-7"))
  expect read.observations == [
    Observation { code: "RF", start: Mark { distance: 4.2, clock: right, remark: "at a joint" } },
    Observation {
      code: "CL",
      start: Mark { distance: 12.4, clock: top },
      end: Mark { distance: 18, clock: top },
    },
    Observation {
      code: "DS",
      start: Mark { distance: 13, clock: floor },
      end: Mark { distance: 20, clock: floor, remark: "thinning" },
    },
  ]
}

test "a log is read as just what its crew observed" (trips: List<Trip>) {
  expect from_a(entries_of(trips)).observations == observed_on(trips)
}

test "every clock position is kept, at a point and at either marker" {
  (start, sweep) = (each(1..=12), each(0..=12))
  end = (start + sweep - 1) % 12 + 1
  word: Text = if sweep == 0 { "{start}" } else { "{start}-{end}" }
  read = from_a("0 START | 1 A {word} | 2 B S1 {word} | 3 C S2 | 4 B F1 | 5 C F2 {word} | 9 STOP")
  expect read.observations.map(each => each.code) == ["A", "B", "C"]
  for each in read.observations {
    expect each.start.clock == Arc { start, sweep } and each.last().clock == Arc { start, sweep }
  }
}

test "a log that was saved on Windows reads the same" {
  expect parse("\u{feff}{elm_street.replace("\n", "\r\n")}") == parse(elm_street)
}

test "a log of one run that's cut short is refused, or has seen nothing, or has lost nothing" {
  cut = parse(elm_street.bytes[..each(0..elm_street.size)]) catch _ { return }
  expect cut.seen.is_empty() or cut == parse(elm_street)
}

test "a camera may back up, try again, and use a closed marker's number again" {
  read = from_a("0 START | 5 A S1 | 6 A F1 | 2 B S1 | 3 B F1 | 8 STOP | 7 START | 9 STOP")
  expect read.observations.map(each => each.extent())
    == [Stretch { start: 5, end: 6 }, Stretch { start: 2, end: 3 }]
  expect read.seen == [Stretch { start: 0, end: 9 }]
}

fn running_defects(entries: Str) -> List<(Text, Distance, Distance)> {
  from_a(entries).observations
    .filter_map(each => (copy each.code, each.start.distance, try each.end?.distance))
}

test "a running defect that's still open ends at the STOP of its own run" {
  first_run = "0 START | 6 DS S1 | 7 CL S2 12 | 9 STOP"
  expect running_defects("{first_run} | 12 START | 15 DS S1 | 20 STOP")
    == [("DS", 6, 9), ("CL", 7, 9), ("DS", 15, 20)]
  expect body_refusal("{first_run} | 12 START | 15 DS F1 | 20 STOP") == "10 marker_not_open"
  expect running_defects("{first_run} | 8 START | 20 STOP") == [("DS", 6, 9), ("CL", 7, 9)]
  expect running_defects("0 START | 9 DS S1 | 9 STOP") == [("DS", 9, 9)]
  expect running_defects("0 START | 1 A S1 | 2 A F1 | 3 B S1 | 9 STOP")
    == [("A", 1, 2), ("B", 3, 9)]
}

fn log_refusal(log: [u8]) -> Text { refusal_of(() => parse(log)) }

test log_refusal {
  ""                                    => "1 missing_header"
  "pipe P\nfrom A\nlength 9 m\n0 START" => "1 missing_header"
  "pipe P\ncrew Ann"                    => "2 bad_header"
  "pipe"                                => "1 bad_header"
  "pipe P\n\npipe Q"                    => "3 repeated_header"
  "pipe P\nfrom A\nto A\nlength 9 m"    => "3 same_manhole"
  "pipe P\nfrom A\nto B\nlength 9"      => "4 bad_length"
  "pipe P\nfrom A\nto B\nlength 0 m"    => "4 bad_length"
  "pipe P\nfrom A\nto B\nlength +9 m"   => "4 bad_length"
  "pipe P\nfrom A\nto B\nlength 1e1 m"  => "4 bad_length"
  "pipe P\nfrom A\nto B\nlength 9 yd"   => "4 bad_length"
}

expect log_refusal(concat(["pipe P\nfrom ", [0xe9]])) == "2 not_utf8"

fn body_refusal(entries: Str) -> Text { log_refusal(log_between("A", "B", entries)) }

// The first entry is on line 5.
test body_refusal {
  "0 START | 1 CL 13"                     => "6 bad_clock"
  "0 START | length 5 m"                  => "6 bad_distance"
  "0 START | 4 RF ; fine\r9 OB | 20 STOP" => "6 bad_line_ending"
  "0 START | # note\r9 OB | 20 STOP"      => "6 bad_line_ending"
  "0 START | 4 RF ; \u{b}9 OB | 20 STOP"  => "6 bad_line_ending"
  "0 START | #\u{2028}9 OB | 20 STOP"     => "6 bad_line_ending"
  "0 START | 20.001 STOP"                 => "6 beyond_pipe"
  "1 CL"                                  => "5 outside_run"
  "1 STOP"                                => "5 outside_run"
  "2 START | 1 CL | 3 STOP"               => "6 outside_run"
  "0 START | 1 CL S1 | 4 CL F1 | 3 STOP"  => "7 outside_run"
  "2 START | 1 CL S1 | 3 CL F1 | 4 STOP"  => "6 outside_run"
  "0 START | 1 CL"                        => "5 never_stopped"
  "0 START | 1 START | 2 STOP"            => "5 never_stopped"
  "2 START | 1 STOP"                      => "6 ends_before_start"
  "0 START | 2 CL S1 | 1 CL F1"           => "7 ends_before_start"
  "0 START | 1 CL S1 | 2 RF S1"           => "7 marker_in_use"
  "0 START | 1 CL F1"                     => "6 marker_not_open"
  "0 START | 1 CL S1 | 2 RF F1"           => "7 marker_not_open"
  "0 START | 1 CL S1 | 2 STOP"            => "accepted"
  "0 START | 10 DS S1 | 9 STOP"           => "6 outside_run"
  "2 START | 1 DS S1 | 9 STOP"            => "6 outside_run"
  "5 START | 6 DS S1 | 3 STOP"            => "7 ends_before_start"
  "0 START | 6 DS S1"                     => "5 never_stopped"
  "0 START | 6 DS S1 | 7 START | 9 STOP"  => "5 never_stopped"
  "0 START | 1 UNSEEN 2 | 9 STOP"         => "6 unseen_but_not_a_gap"
  "0 START | 9 STOP | 8 UNSEEN 20"        => "7 unseen_but_not_a_gap"
  "0 UNSEEN 21"                           => "5 unseen_but_not_a_gap"
  "0 START | 9 STOP | 10 UNSEEN 11"       => "accepted"
}

test "a run that's too short is blamed on a line that's outside it" (trip: Trip, ends: [Place; 2]) {
  (start, stop) = (distance_at(min(ends[0], ends[1])), distance_at(max(ends[0], ends[1])))
  var lines = entries_of([trip]).split_text(" | ").map(line => "{line}")
  lines[0] = "{start} START"
  lines[lines.size - 1] = "{stop} STOP"

  var due = List<Text>()
  for index, line in lines {
    if not (start <= Entry.read(line).distance() <= stop) { due.push("{5 + index} outside_run") }
  }

  answer = body_refusal(lines.join(" | "))
  if due.is_empty() { expect answer == "accepted" } else { expect due.has(answer) }
}

// Of Unicode's white space, the controls and separators start a new line, apart from a tab.
fn starts_a_line(char: Char) -> Bool {
  char.is_space() and char.is_unsafe_to_print() and char != '\t'
}

// Puts a character between each kind of free text and an entry. Only LF may start a new line, since
// any other would hide the entry. Every other character is just part of the text.
fn expect_nothing_hidden_by(char: Char) {
  if char == '\n' { return }
  for (line, log) in [
    (4, "from A\nto B\nlength 20 m\npipe P{char}0 START"),
    (6, log_between("A", "B", "0 START | 4 RF ; fine{char}9 OB | 20 STOP")),
    (6, log_between("A", "B", "0 START | # note{char}9 OB | 20 STOP")),
  ] {
    due: Text = if starts_a_line(char) { "{line} bad_line_ending" } else { "accepted" }
    expect log_refusal(log) == due
  }
}

test "no space or control character hides an entry" {
  for code in 0..=0xffff {
    char = Char.of(u32(code)) else continue
    if char.is_space() or char.is_unsafe_to_print() { expect_nothing_hidden_by(char) }
  }
}

test "no other character hides an entry, or gets a log refused" (char: Char) {
  expect_nothing_hidden_by(char)
}

test "each observation has its code's grade, if there's a list" {
  entries = "0 START | 4 TF 02 | 5 WL S1 | 8 CL 12 | 15 STOP"
  expect graded_from_a(entries).grades() == [0, 0, 2]
  expect from_a(entries).grades() == [none, none, none]
}

test "a list that has all of a log's codes changes nothing that's read" (trips: List<Trip>) {
  plain = from_a(entries_of(trips))
  graded = graded_from_a(entries_of(trips), "crack 3 | roots 0")
  expect graded.pipe == plain.pipe and graded.seen == plain.seen
  expect graded.observations == plain.observations
  expect write(graded) == write(plain)
}

test "a log is refused at the first line whose code isn't listed" {
  slip = "0 START | 6 CLS1 12 | 9 CLF1 | 20 STOP"
  expect refusal_of(() => graded_from_a(slip)) == "6 unlisted_code"
  expect body_refusal(slip) == "accepted"
  expect refusal_of(() => graded_from_a("0 START | 9 cl S1 | 9 CLF1 | 2 RF | 20 STOP"))
    == "7 unlisted_code"
  expect refusal_of(() => graded_from_a("0 START | 6 CL S1 | 9 CK F1 | 20 STOP"))
    == "7 unlisted_code"
}

test "an empty list allows no code" {
  expect refusal_of(() => graded_from_a("0 START | 20 STOP", list: "")) == "accepted"
  expect refusal_of(() => graded_from_a("0 START | 6 CL | 20 STOP", list: "")) == "6 unlisted_code"
}
