fn between(start: Distance, end: Distance) -> Stretch { Stretch { start, end } }

test "stretches that overlap, nest or touch are joined, in whatever order they come" {
  expect union([between(5, 9), between(0, 4), between(1, 2), between(3, 5)]) == [between(0, 9)]
  expect union([]).is_empty()
}

test "a gap of one thousandth is kept" {
  seen = union([between(5.001, 9), between(0, 5)])
  expect gaps(seen, 0, 9) == [between(5, 5.001)]
}

test "there can be a gap at either end of the pipe, or all along it" {
  expect gaps([between(1, 8)], 0, 9) == [between(0, 1), between(8, 9)]
  expect gaps([between(0, 0)], 0, 9) == [between(0, 9)]
  expect gaps([], 0, 9) == [between(0, 9)]
  expect gaps([between(0, 9)], 0, 9).is_empty()
}

test "a hole shortens, splits or removes its stretch, even if either has no length" {
  stretches = [between(0, 4), between(5, 5), between(6, 6), between(7, 9)]
  expect cut_out(stretches, []) == stretches
  expect cut_out(stretches, [between(0, 1), between(2, 2), between(5, 5), between(7, 9)])
    == [between(1, 2), between(2, 4), between(6, 6)]
}

expect between(0.1, 0.3).reversed(61.5) == between(61.2, 61.4)
