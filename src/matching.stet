// Chooses which observations of two surveys to merge.

import ./observation { Observation }
import ./stretch { Stretch }
import ./tolerance { Difference, Tolerance }

// Where an observation of a combined survey came from: its index in one survey, or in both if it
// was merged.
pub data Source { first: Size?, second: Size? } where first is not none or second is not none

// Whether the cameras saw both observations and all the pipe between them.
pub spec fn are_connected(seen: [Stretch], a: Observation, b: Observation) -> Bool {
  any run in seen { run.contains(a.extent()) and run.contains(b.extent()) }
}

// Whether a source names observations that exist, and that may merge if there are two.
pub spec fn Source.is_allowed(
  self,
  first: [Observation],
  second: [Observation],
  seen: [Stretch],
  limit: Tolerance,
) -> Bool {
  if @first is some(i) and i >= first.size { return false }
  if @second is some(j) and j >= second.size { return false }
  (some(i), some(j)) = (@first, @second) else return true
  limit.allows(first[i], second[j]) and are_connected(seen, first[i], second[j])
}

// Pairs observations that are measured from the same end, closest first. Each has at most one
// partner, and a tie goes to the lower index.
pub fn pair_up(
  first: [Observation],
  second: [Observation],
  seen: [Stretch],
  limit: Tolerance,
) -> List<Source> {
  proved require limit.distance >= 0
  claim every source in result { source.is_allowed(first, second, seen, limit) }
  claim every i in 0..first.size { result.count(source => source.first == i) == 1 }
  claim every j in 0..second.size { result.count(source => source.second == j) == 1 }

  var firsts = Pool.new(first), seconds = Pool.new(second), sources = List<Source>()

  // Two observations pair when each is the other's closest. One that has a closer rival waits until
  // the rival is settled. That's the same as sorting all possible pairs, without storing them.
  var waiting = List<Size>()
  for i in reverse 0..first.size { waiting.push(i) }
  while waiting.pop() is some(i) {
    invariant firsts.is_used.size == first.size and seconds.is_used.size == second.size
    invariant firsts.observations == first and seconds.observations == second
    invariant every k in waiting { k < first.size }
    invariant every k in 0..first.size { firsts.is_used[k] or waiting.has(k) }
    invariant every source in sources { source.is_allowed(first, second, seen, limit) }
    invariant every k in 0..first.size {
      sources.count(source => source.first == k) == firsts.times_used(k)
    }

    invariant every k in 0..second.size {
      sources.count(source => source.second == k) == seconds.times_used(k)
    }

    if firsts.is_used[i] { continue }
    partner = seconds.closest_to(first[i], seen, limit)
    if partner is some(j) {
      if firsts.closest_to(second[j], seen, limit) is some(rival) and rival != i {
        waiting.extend([i, rival])
        continue
      }

      seconds.is_used[j] = true
    }

    firsts.is_used[i] = true
    sources.push(Source { first: i, second: partner })
  }

  for j in 0..second.size {
    invariant every source in sources { source.is_allowed(first, second, seen, limit) }
    invariant every k in 0..first.size { sources.count(source => source.first == k) == 1 }
    invariant every k in 0..second.size {
      sources.count(source => source.second == k) == if k < j { 1 } else { seconds.times_used(k) }
    }

    if not seconds.is_used[j] { sources.push(Source { first: none, second: j }) }
  }

  sources
}

// One survey's observations, while they're being paired.
type Pool { observations: [Observation], is_used: List<Bool>, by_code_and_start: List<Size> }
  claim @is_used.size == @observations.size
  claim every index in @by_code_and_start { index < @observations.size }

fn Pool.new(observations: [Observation]) -> Pool {
  var order = List<Size>()
  for index in 0..observations.size { order.push(index) }
  order.sort_by(index => (observations[index].code[..], observations[index].start.distance))
  Pool { observations, is_used: List.filled(observations.size, false), by_code_and_start: order }
}

spec fn Pool.times_used(self, index: Int) -> Int {
  if @is_used.get(index) == true { 1 } else { 0 }
}

// Returns the index of the closest unused observation that may merge with `target`.
fn Pool.closest_to(self, target: Observation, seen: [Stretch], limit: Tolerance) -> Size? {
  proved require limit.distance >= 0
  claim if result is some(index) {
    index < @observations.size
      and not @is_used[index]
      and limit.allows(target, @observations[index])
      and are_connected(seen, target, @observations[index])
  }

  // What lies on the two sides of an unseen stretch was never in view of the same camera, so it's
  // two defects however short the stretch is.
  run = stretch.enclosing(seen, target.extent()) else panic("each observation is in a seen stretch")
  earliest = target.start.distance - limit.distance
  skipped = @by_code_and_start.partition_point(index => {
    other = @observations[index]
    if other.code == target.code {
      other.start.distance < earliest
    } else {
      other.code < target.code
    }
  })

  var best: (Difference, Size)? = none
  for index in @by_code_and_start[skipped..] {
    other = @observations[index]
    if other.code != target.code or other.start.distance - target.start.distance > limit.distance {
      break
    }

    if @is_used[index] or not run.contains(other.extent()) { continue }
    difference = limit.compare(target, other) else continue
    if best is some(closer) and closer < (difference, index) { continue }
    best = (difference, index)
  }

  best?.1
}
