fn tidied(line: Str) -> Text { "{Entry.read(line)}" }

test tidied {
  "0 start"                       => "0.0     START"
  "100 STOP"                      => "100.0   STOP"
  "23.50 UNSEEN 23.501"           => "23.5    UNSEEN 23.501"
  "\t4.2\trf  3"                  => "4.2     RF 03"
  "12.4 CL S01 10-2;Hairline; é " => "12.4    CL S1 10-02 ; Hairline; é"
  "18 cl f1"                      => "18.0    CL F1"
  "5 FC ;"                        => "5.0     FC"
  "9223372036854775.807 STOP"     => "9223372036854775.807 STOP"
}

test read_distance {
  "007"    => some(7)
  ".5"     => some(0.5)
  "5."     => some(5)
  "1.2340" => some(1.234)
}

test "a distance has no sign and no exponent, wherever it stands" {
  word = each("+1", "-0", "-0.0", "1e1", "1E1", "1e-1", "1e0", ".", "1.2.3", "1_000")
  expect Entry.read("{word} CL") fails :bad_distance
  expect Entry.read("0 UNSEEN {word}") fails :bad_distance
}

test "every distance reads back as it was written" (distance: Distance) {
  expect read_distance(distance_text(distance)) == distance
}

// Any text becomes a code, of a letter and then letters or digits. No marker starts with X.
fn code_from(text: Str) -> Text {
  tail = text.upper_ascii().bytes.filter(byte => byte.is_letter() or byte.is_digit())
  "X{tail.utf8_lossy()}"
}

test "every coded line reads back as it was written" (drawn: Coded) {
  remark = drawn.mark.remark.trim()
  coded = Coded { ..drawn, code: code_from(drawn.code), mark: Mark { ..drawn.mark, remark } }
  expect Entry.read("{Entry.coded(coded)}") == :coded(coded)
}

test "every START, STOP and UNSEEN line reads back as it was written" (drawn: Stretch) {
  line = each(Entry.start(drawn.start), Entry.stop(drawn.end), Entry.unseen(drawn))
  expect Entry.read("{line}") == line
}

test "a code that only looks like a marker or a keyword is kept as a code" {
  code = each("S", "F", "SA", "FC", "S1A", "F2B", "STOPS", "START1", "E1")
  expect Entry.read("1 {code} S2")
    == :coded(Coded { code, marker: :opens(2), mark: Mark { distance: 1 } })
}

fn problem_in(line: Str) -> Problem? {
  _ = Entry.read(line) catch problem { return problem }
  none
}

test problem_in {
  "; only a remark"         => some(:bad_distance)
  "-1 CL"                   => some(:bad_distance)
  "1.2345 CL"               => some(:bad_distance)
  "1,5 CL"                  => some(:bad_distance)
  "9223372036854775.808 CL" => some(:bad_distance)
  "1 UNSEEN"                => some(:bad_distance)
  "2 UNSEEN 1"              => some(:ends_before_start)
  "1"                       => some(:bad_code)
  "1 S1 12"                 => some(:bad_code)
  "1 10-02"                 => some(:bad_code)
  "1 CL,S1"                 => some(:bad_code)
  "1 CL 13"                 => some(:bad_clock)
  "1 CL S+1"                => some(:bad_clock)
  "1 CL SX"                 => some(:bad_clock)
  "1 CL 10 02"              => some(:extra_words)
  "1 STOP 12"               => some(:extra_words)
  "1 STOP ; roots"          => some(:remark_without_code)
}
