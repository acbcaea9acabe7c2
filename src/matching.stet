// Chooses which observations of two surveys to merge.

import ./observation { Observation }
import ./stretch { Stretch, are_separate, is_inside_one }
import ./tolerance { Difference, Tolerance, comparing_is_symmetric, separation }

// Where an observation of a combined survey came from: its index in one survey, or in both if it
// was merged.
pub data Source { first: Size?, second: Size? } where first is not none or second is not none

// Whether the cameras saw both observations and all the pipe between them.
pub spec fn are_connected(seen: [Stretch], a: Observation, b: Observation) -> Bool {
  any run in seen { run.contains(a.extent()) and run.contains(b.extent()) }
}

pub spec fn can_merge(a: Observation, b: Observation, seen: [Stretch], limit: Tolerance) -> Bool {
  limit.allows(a, b) and are_connected(seen, a, b)
}

// Whether `target` would take the observation at `chosen` at least as soon as the one at `other`.
pub spec fn prefers(target: Observation, all: [Observation], chosen: Int, other: Int) -> Bool {
  0 <= chosen < all.size
    and 0 <= other < all.size
    and (separation(target, all[chosen]), chosen) <= (separation(target, all[other]), other)
}

// Whether a source names observations that exist, and that may merge if there are two.
pub spec fn Source.is_allowed(
  self,
  first: [Observation],
  second: [Observation],
  seen: [Stretch],
  limit: Tolerance,
) -> Bool {
  if @first is some(i) and i >= first.size { return false }
  if @second is some(j) and j >= second.size { return false }
  (some(i), some(j)) = (@first, @second) else return true
  can_merge(first[i], second[j], seen, limit)
}

// Whether a source merges first[i] with second[j], or one of them with a partner that it prefers.
pub spec fn Source.settles(
  self,
  i: Int,
  j: Int,
  first: [Observation],
  second: [Observation],
) -> Bool {
  (some(a), some(b)) = (@first, @second) else return false
  (a == i and i < first.size and prefers(first[i], second, b, j))
    or (b == j and j < second.size and prefers(second[j], first, a, i))
}

// Whether each pair that could merge did, unless one of the two went to a closer partner.
pub spec fn are_closest_first(
  sources: [Source],
  first: [Observation],
  second: [Observation],
  seen: [Stretch],
  limit: Tolerance,
) -> Bool {
  every i in 0..first.size {
    every j in 0..second.size {
      if can_merge(first[i], second[j], seen, limit) {
        any source in sources { source.settles(i, j, first, second) }
      }
    }
  }
}

// Pairs observations that are measured from the same end, closest first. Each has at most one
// partner, and a tie goes to the lower index.
pub fn pair_up(
  first: [Observation],
  second: [Observation],
  seen: [Stretch],
  limit: Tolerance,
) -> List<Source> {
  proved require limit.distance >= 0, limit.hours >= 0, are_separate(seen)
  proved require every each in first { is_inside_one(seen, each.extent()) }
  proved require every each in second { is_inside_one(seen, each.extent()) }
  claim every source in result { source.is_allowed(first, second, seen, limit) }
  claim every i in 0..first.size { result.count(source => source.first == i) == 1 }
  claim every j in 0..second.size { result.count(source => source.second == j) == 1 }
  claim are_closest_first(result, first, second, seen, limit)
  claim terminates

  var firsts = Pool.new(first), seconds = Pool.new(second), sources = List<Source>()

  // Two observations pair when each is the other's closest. One that has a closer rival waits until
  // the rival is settled. That's the same as sorting all possible pairs, without storing them.
  var waiting = List<Size>()
  for i in reverse 0..first.size { waiting.push(i) }

  spec var chase: Chase? = none
  spec var unsettled = first.size
  while waiting.pop() is some(i) {
    // Each pass settles an observation, drops one that was settled, or moves on to a closer pair.
    decreases (
      unsettled,
      if chase is none { waiting.size + 1 } else { 0 },
      chase?.separation else 0,
      chase?.rival else 0,
    )
    invariant unsettled == firsts.is_used.count(is_used => not is_used)
    invariant if chase is some(latest) {
      waiting.last() == latest.rival
        and 0 <= latest.rival < first.size
        and not firsts.is_used[latest.rival]
        and seconds.offers(latest.wanted, first[latest.rival], seen, limit)
        and latest.separation == separation(first[latest.rival], second[latest.wanted])
    }

    invariant firsts.is_used.size == first.size and seconds.is_used.size == second.size
    invariant firsts.observations == first and seconds.observations == second
    invariant every k in waiting { k < first.size }
    invariant every k in 0..first.size { firsts.is_used[k] or waiting.has(k) }
    invariant every source in sources { source.is_allowed(first, second, seen, limit) }
    invariant every k in 0..first.size {
      sources.count(source => source.first == k) == firsts.times_used(k)
    }

    invariant every k in 0..second.size {
      sources.count(source => source.second == k) == seconds.times_used(k)
    }

    invariant every a in 0..first.size {
      every b in 0..second.size {
        if (firsts.is_used[a] or seconds.is_used[b])
            and can_merge(first[a], second[b], seen, limit) {
          any source in sources { source.settles(a, b, first, second) }
        }
      }
    }

    if firsts.is_used[i] { continue }
    partner = seconds.closest_to(first[i], seen, limit)
    if partner is some(j) {
      prove every a in 0..first.size {
        can_merge(first[a], second[j], seen, limit) == can_merge(second[j], first[a], seen, limit)
      }

      prove firsts.offers(i, second[j], seen, limit)
      if firsts.closest_to(second[j], seen, limit) is some(rival) and rival != i {
        waiting.extend([i, rival])
        proof comparing_is_symmetric(limit, first[i], second[j])
        proof comparing_is_symmetric(limit, first[rival], second[j])
        spec apart = separation(first[rival], second[j])
        prove (apart, rival) < (separation(first[i], second[j]), i)
        prove if chase is some(latest) {
          latest.rival == i and separation(first[i], second[j]) <= latest.separation
        }

        spec chase = Chase { rival, wanted: j, separation: apart }
        continue
      }

      prove every a in 0..first.size {
        if firsts.offers(a, second[j], seen, limit) { prefers(second[j], first, i, a) }
      }

      seconds.is_used[j] = true
    }

    spec chase = none
    spec unsettled -= 1
    firsts.is_used[i] = true
    sources.push(Source { first: i, second: partner })
  }

  for j in 0..second.size {
    invariant are_closest_first(sources, first, second, seen, limit)
    invariant every source in sources { source.is_allowed(first, second, seen, limit) }
    invariant every k in 0..first.size { sources.count(source => source.first == k) == 1 }
    invariant every k in 0..second.size {
      sources.count(source => source.second == k) == if k < j { 1 } else { seconds.times_used(k) }
    }

    if not seconds.is_used[j] { sources.push(Source { first: none, second: j }) }
  }

  sources
}

// The latest step along a chain of rivals: first[rival] is the closest to second[wanted].
spec data Chase { rival: Int, wanted: Int, separation: Int }

// One survey's observations, while they're being paired.
type Pool { observations: [Observation], is_used: List<Bool>, by_code_and_start: List<Size> }
  claim @is_used.size == @observations.size
  claim every index in @by_code_and_start { index < @observations.size }
  claim every index in 0..@observations.size { @by_code_and_start.has(index) }
  claim every j in 0..@by_code_and_start.size {
    every i in 0..j {
      is_in_order(@observations[@by_code_and_start[i]], @observations[@by_code_and_start[j]])
    }
  }

spec fn is_in_order(a: Observation, b: Observation) -> Bool {
  a.code < b.code or (a.code == b.code and a.start.distance <= b.start.distance)
}

fn Pool.new(observations: [Observation]) -> Pool {
  var order = List<Size>()
  for index in 0..observations.size { order.push(index) }
  order.sort_by(index => (observations[index].code[..], observations[index].start.distance))
  Pool { observations, is_used: List.filled(observations.size, false), by_code_and_start: order }
}

spec fn Pool.times_used(self, index: Int) -> Int {
  if @is_used.get(index) == true { 1 } else { 0 }
}

spec fn Pool.offers(
  self,
  index: Int,
  target: Observation,
  seen: [Stretch],
  limit: Tolerance,
) -> Bool {
  0 <= index < @observations.size
    and not @is_used[index]
    and can_merge(target, @observations[index], seen, limit)
}

// Returns the index of the closest unused observation that may merge with `target`.
fn Pool.closest_to(self, target: Observation, seen: [Stretch], limit: Tolerance) -> Size? {
  proved require limit.distance >= 0, limit.hours >= 0, are_separate(seen)
  proved require is_inside_one(seen, target.extent())
  claim if result is some(index) { @offers(index, target, seen, limit) }
  claim every other in 0..@observations.size {
    if @offers(other, target, seen, limit) {
      result is some(index) and prefers(target, @observations, index, other)
    }
  }

  // What lies on the two sides of an unseen stretch was never in view of the same camera, so it's
  // two defects however short the stretch is.
  run = stretch.enclosing(seen, target.extent()) else never
  earliest = target.start.distance - limit.distance
  skipped = @by_code_and_start.partition_point(index => {
    other = @observations[index]
    if other.code == target.code {
      other.start.distance < earliest
    } else {
      other.code < target.code
    }
  })

  var best: (Difference, Size)? = none
  for at, index in @by_code_and_start[skipped..] {
    invariant if best is some((difference, chosen)) {
      @offers(chosen, target, seen, limit) and difference.is_between(target, @observations[chosen])
    }

    invariant every k in 0..skipped + at {
      if @offers(@by_code_and_start[k], target, seen, limit) {
        best is some((_, chosen)) and prefers(target, @observations, chosen, @by_code_and_start[k])
      }
    }

    other = @observations[index]
    if other.code != target.code or other.start.distance - target.start.distance > limit.distance {
      break
    }

    if @is_used[index] or not run.contains(other.extent()) { continue }
    difference = limit.compare(target, other) else continue
    if best is some(closer) and closer < (difference, index) { continue }
    best = (difference, index)
  }

  best?.1
}
