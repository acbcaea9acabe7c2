import ./samples { Trip, distance_at, entries_of, from_a, usual }

fn merged_pairs(sources: [Source]) -> List<(Int, Int)> {
  sources.filter_map(source => some((Int(try source.first), Int(try source.second)))).sorted()
}

fn pairs(a: Str, b: Str) -> List<(Int, Int)> {
  (first, second) = (from_a("0 START | {a} | 20 STOP"), from_a("0 START | {b} | 20 STOP"))
  merged_pairs(pair_up(first.observations, second.observations, first.seen, usual))
}

test "an observation goes with the closest that it could, by distance and then by clock" {
  expect pairs("5 CL | 5.2 CL", "5.2 CL") == [(1, 0)]
  expect pairs("5 CL 03", "5 CL 02 | 5 CL 03") == [(0, 1)]
}

test "one that loses its closest partner takes the next" {
  expect pairs("5 CL | 5.1 CL", "5.15 CL | 5.25 CL") == [(0, 1), (1, 0)]
}

test "ties go in the order of the logs, and nothing has two partners" {
  expect pairs("5 CL", "5.1 CL | 4.9 CL") == [(0, 0)]
  expect pairs("5 CL | 5 CL | 5 CL", "5 CL | 5 CL") == [(0, 0), (1, 1)]
}

test "a long chain of ever closer rivals is settled from its far end" {
  var a = List<Text>(), b = List<Text>(), at = 0
  for step in 0..50 {
    a.push("{stretch.Measure.units(at)} CL")
    b.push("{stretch.Measure.units(at + 200 - 2 * step)} CL")
    at += 399 - 4 * step
  }

  expect pairs(a.join(" | "), b.join(" | ")) == List.filled_by(50, i => (Int(i), Int(i)))
}

// The slow, plain way: list each pair that could merge, and take them closest first.
fn pairs_by_sorting(
  first: [Observation],
  second: [Observation],
  seen: [Stretch],
  limit: Tolerance,
) -> List<(Int, Int)> {
  var possible = List<(Difference, Int, Int)>()
  for i, a in first {
    for j, b in second {
      difference = limit.compare(a, b) else continue
      low = min(a.start.distance, b.start.distance)
      high = max(a.last().distance, b.last().distance)
      if seen.any(run => run.start <= low and high <= run.end) { possible.push((difference, i, j)) }
    }
  }

  var chosen = List<(Int, Int)>()
  for (_, i, j) in possible.sorted() {
    if chosen.all(pair => pair.0 != i and pair.1 != j) { chosen.push((i, j)) }
  }

  chosen.sorted()
}

test "the pairs are those that sorting all of them would choose" (a: List<Trip>, b: List<Trip>) {
  (first, second) = (from_a(entries_of(a)), from_a(entries_of(b)))
  seen = stretch.union(first.seen + second.seen)
  for places in 0..=4 {
    limit = Tolerance { distance: distance_at(2 * places), hours: 2 * places }
    expect merged_pairs(pair_up(first.observations, second.observations, seen, limit))
      == pairs_by_sorting(first.observations, second.observations, seen, limit)
  }
}
