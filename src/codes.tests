import ./samples { codes_of, county_list, refusal_of }

fn listed(list: Str, code: Str) -> Listing? { codes_of(list).get(code) }

test "a code has its grade, and is its own opposite unless it names another" {
  expect listed(county_list, "OB") == Listing { code: "OB", grade: 5, opposite: "OB" }
  expect listed(county_list, "LL") == Listing { code: "LL", grade: 0, opposite: "LR" }
  expect listed(county_list, "JD") == Listing { code: "JD", grade: 4, opposite: "JU" }
  expect listed(county_list, "RF") is none
}

test "a list has a log's encoding, line ends, blank lines and comments" {
  expect parse_codes("\u{feff}# County é\r\n\r\n  cl\t2 \r\nll 0 Lr\r\nLR 0 ll")
    == codes_of("LR 0 LL | LL 0 LR | CL 2 CL")
  expect parse_codes(concat(["CL 2\n# ", [0xe9]])) fails BadLog { line: 2, problem: :not_utf8 }
}

fn list_refusal(list: Str) -> Text { refusal_of(() => codes_of(list)) }

test list_refusal {
  ""                                      => "accepted"
  "S 1 | F 1 | S1A 1 | STOPS 1 | E1 1"    => "accepted"
  "CL 2 | cl 2"                           => "2 repeated_code"
  "CL 2 | # again |  | DS 1 | CL 3"       => "5 repeated_code"
  "CL"                                    => "1 bad_listing"
  "CL 2 CL X"                             => "1 bad_listing"
  "CL 2 # a crack"                        => "1 bad_listing"
  "CL 6"                                  => "1 bad_grade"
  "CL 02"                                 => "1 bad_grade"
  "CL +2"                                 => "1 bad_grade"
  "CL X"                                  => "1 bad_grade"
  "STOP 0"                                => "1 not_a_code"
  "start 0"                               => "1 not_a_code"
  "CL 2 UNSEEN"                           => "1 not_a_code"
  "S1 2"                                  => "1 not_a_code"
  "CL 2 f1"                               => "1 not_a_code"
  "2 CL"                                  => "1 not_a_code"
  "# note\rCL 2"                          => "1 bad_line_ending"
  "LL 0 LR"                               => "1 unlisted_opposite"
  "LL 0 LR | LR 0"                        => "1 one_way_opposite"
  "LR 0 | LL 0 LR"                        => "2 one_way_opposite"
  "A 1 B | B 1 C | C 1 A"                 => "1 one_way_opposite"
  "A 1 B | B 1 A | # odd | C 1 A | D 1 E" => "4 one_way_opposite"
  "LL 0 LR | LR 1 LL"                     => "1 unequal_grades"
}

type Number = Int where 0 <= it < 40

test "a list finds just its own codes, whatever the order of its lines" (drawn: List<Number>) {
  numbers = Set.of(drawn).keys()
  lines = numbers.map(number => "C{number} {number % 6}")
  list = parse_codes(lines.join("\n"))
  expect list == parse_codes(lines.sorted().join("\n"))
  for number in 0..40 {
    due: Grade? = if numbers.has(number) { Grade.of(number % 6) } else { none }
    expect list.get("C{number}")?.grade == due
  }
}
