import ./samples { from_a, usual }

fn only(entries: Str) -> Observation { from_a("0 START | {entries} | 20 STOP").observations[0] }

fn agree(a: Str, b: Str) -> Bool { usual.compare(only(a), only(b)) is not none }

test agree {
  "5 CL", "5 cl"                                    => true
  "5 CL", "5 CLX"                                   => false
  "5 CL", "5.3 CL"                                  => true
  "5 CL", "5.301 CL"                                => false
  "5 CL", "4.699 CL"                                => false
  "5 CL 12", "5 CL 01"                              => true
  "5 CL 12", "5 CL 02"                              => false
  "5 CL 12", "5 CL"                                 => false
  "5 CL", "5 CL S1 | 5 CL F1"                       => false
  "5 CL S1 | 9 CL F1", "5.3 CL S1 | 8.7 CL F1"      => true
  "5 CL S1 | 9 CL F1", "5 CL S1 | 8 CL F1"          => false
  "5 CL S1 12 | 9 CL F1", "5 CL S1 12 | 9 CL F1 03" => false
}
