// Rewrites surveys that were made from opposite ends of a pipe as one.

import ./arc { Arc }
import ./matching { Source, are_closest_first, pair_up }
import ./observation { Mark, Observation }
import ./refusal { Refusal }
import ./stretch { Distance, Measure, is_inside_one }
import ./survey { Pipe, Survey }
import ./tolerance { Tolerance }

// A combined survey, and where each of its observations came from, at the same index.
pub data Combined { survey: Survey, sources: List<Source> }

// Turns the second survey around, and combines it with the first. The result is measured from the
// first's manhole. Both have to have the same list of codes, or no list.
export fn combine(first: Survey, second: Survey, limit: Tolerance) -> Combined fails Refusal {
  spec ours = first.observations
  spec theirs = second.reversed().observations

  // **Same pipe.**
  claim succeeds
    == (second.pipe == first.pipe.reversed()
      and limit.distance >= 0
      and limit.hours >= 0
      and first.codes == second.codes)
  claim if succeeds { result.survey.pipe == first.pipe }
  claim if succeeds { identical(result.survey.codes, first.codes) }

  // **Unseen.** A part of the pipe counts as seen exactly when one of the cameras saw it.
  claim if succeeds {
    every sliver: Int {
      result.survey.has_seen(sliver)
        == (first.has_seen(sliver) or second.has_seen(first.pipe.length.units - 1 - sliver))
    }
  }

  // **Merging.**
  claim if succeeds {
    every source in result.sources { source.is_allowed(ours, theirs, result.survey.seen, limit) }
  }

  claim if succeeds {
    are_closest_first(result.sources, ours, theirs, result.survey.seen, limit)
  }

  // **Nothing lost.**
  claim if succeeds {
    every i in 0..ours.size { result.sources.count(source => source.first == i) == 1 }
      and every j in 0..theirs.size { result.sources.count(source => source.second == j) == 1 }
  }

  claim if succeeds {
    result.survey.observations.size == result.sources.size and every k, source in result.sources {
      comes_from(result.survey.observations[k], source, ours, theirs)
    }
  }

  // **Nothing lost.** A merge never understates how much of the wall is damaged, or overstates it.
  claim if succeeds {
    every k, source in result.sources {
      if source.first is some(i) and source.second is some(j) {
        made = result.survey.observations[k]
        hours_of(made.start) == max(hours_of(ours[i].start), hours_of(theirs[j].start))
          and hours_of(made.last()) == max(hours_of(ours[i].last()), hours_of(theirs[j].last()))
      }
    }
  }

  // **Grades.** Each observation has the grade that it had in its crew's survey.
  claim if succeeds {
    every k, source in result.sources {
      grade = result.survey.grade_of(result.survey.observations[k])
      (if source.first is some(i) { grade == first.grade_of(first.observations[i]) })
        and (if source.second is some(j) { grade == second.grade_of(second.observations[j]) })
    }
  }

  if mismatch(first.pipe, second.pipe) is some(refusal) { fail refusal }
  if first.pipe.length != second.pipe.length { fail :different_lengths }
  if limit.distance < 0 or limit.hours < 0 { fail :negative_tolerance }
  if first.codes != second.codes { fail :different_lists }

  turned = second.reversed()
  seen = stretch.union(first.seen + turned.seen)
  sources = pair_up(first.observations, turned.observations, seen, limit)
  observations =
    sources.map(source => observation_from(source, first.observations, turned.observations))
  Combined { survey: Survey.new(first.pipe, seen, observations, first.codes), sources }
}

// Combines two surveys as `combine` does, for a pipe of this length, whatever their logs say. Each
// crew's distances stay as written, from its own manhole. The length is taken on trust, and one
// that's too short can hide an unseen stretch.
export fn combine_with_length(
  first: Survey,
  second: Survey,
  limit: Tolerance,
  length: Measure,
) -> Combined fails Refusal {
  // **Same pipe,** and one that's long enough for both cameras' runs.
  claim succeeds
    == (second.pipe == Pipe { ..first.pipe.reversed(), length: second.pipe.length }
      and length > 0
      and every run in first.seen + second.seen { run.end <= length }
      and limit.distance >= 0
      and limit.hours >= 0
      and first.codes == second.codes)
  claim if succeeds { result.survey.pipe == Pipe { ..first.pipe, length } }

  // **Unseen.**
  claim if succeeds {
    every sliver: Int {
      result.survey.has_seen(sliver)
        == (first.has_seen(sliver) or second.has_seen(length.units - 1 - sliver))
    }
  }

  // **Merging** and **Nothing lost,** since all that `combine` claims holds of this result too.
  claim if succeeds {
    combine(first.with_length(length), second.with_length(length), limit) returns due
      and result == due
  }

  if mismatch(first.pipe, second.pipe) is some(refusal) { fail refusal }
  if length <= 0 { fail :length_not_positive }
  if not first.fits_in(length) or not second.fits_in(length) { fail :stop_beyond_length }
  combine(first.with_length(length), second.with_length(length), limit)
}

// Compares all but the lengths.
fn mismatch(first: Pipe, second: Pipe) -> Refusal? {
  if first.name != second.name { return :different_pipes }
  if first.start_manhole != second.end_manhole or first.end_manhole != second.start_manhole {
    return :not_opposite_ends
  }

  if first.unit != second.unit { :different_units } else { none }
}

fn observation_from(source: Source, first: [Observation], second: [Observation]) -> Observation {
  proved require if source.first is some(i) { i < first.size }
  proved require if source.second is some(j) { j < second.size }

  match (source.first, source.second) {
    (some(i), some(j)) => merged(first[i], second[j])
    (some(i), none) => first[i]
    (none, some(j)) => second[j]
    (none, none) => never
  }
}

// Takes the first crew's distance, and not an average that nobody recorded. But a running defect
// takes the outer distance at each end, so that no part of it that either crew saw becomes sound.
fn merged(a: Observation, b: Observation) -> Observation {
  if not a.is_running() {
    return Observation { code: a.code, start: merged_mark(a.start, b.start, a.start.distance) }
  }

  Observation {
    code: a.code,
    start: merged_mark(a.start, b.start, min(a.start.distance, b.start.distance)),
    end: merged_mark(a.last(), b.last(), max(a.last().distance, b.last().distance)),
  }
}

fn merged_mark(a: Mark, b: Mark, distance: Distance) -> Mark {
  Mark { distance, clock: wider_of(a.clock, b.clock), remark: joined_remarks(a.remark, b.remark) }
}

// A tie goes to the first. Two marks only merge if both have a clock position, or neither has.
fn wider_of(a: Arc?, b: Arc?) -> Arc? {
  if a is some(ours) and b is some(theirs) and theirs.sweep > ours.sweep { b } else { a }
}

fn joined_remarks(a: Str, b: Str) -> Text {
  if a.is_empty() or a == b { b } else if b.is_empty() { a } else { "{a} / {b}" }
}

// Whether an observation is a copy of the one that its source names, or a merger of the two.
spec fn comes_from(
  made: Observation,
  source: Source,
  first: [Observation],
  second: [Observation],
) -> Bool {
  match (source.first, source.second) {
    (some(i), some(j)) =>
      i < first.size and j < second.size and stands_for(made, first[i], second[j])
    (some(i), none) => i < first.size and made == first[i]
    (none, some(j)) => j < second.size and made == second[j]
    (none, none) => false
  }
}

spec fn stands_for(made: Observation, a: Observation, b: Observation) -> Bool {
  is_in_place = if a.is_running() {
    made.start.distance == min(a.start.distance, b.start.distance)
      and made.last().distance == max(a.last().distance, b.last().distance)
  } else {
    made.start.distance == a.start.distance
  }

  is_in_place
    and made.code == a.code
    and made.is_running() == a.is_running()
    and has_wider_clock(made.start, a.start, b.start)
    and has_wider_clock(made.last(), a.last(), b.last())
    and keeps_both(made.start.remark, a.start.remark, b.start.remark)
    and keeps_both(made.last().remark, a.last().remark, b.last().remark)
}

spec fn has_wider_clock(made: Mark, a: Mark, b: Mark) -> Bool {
  made.clock == if hours_of(a) >= hours_of(b) { a.clock } else { b.clock }
}

spec fn hours_of(mark: Mark) -> Int { mark.clock?.sweep else 0 }

// Whether a remark says all that two crews said, and nothing else. What both said is said once.
spec fn keeps_both(made: [u8], a: [u8], b: [u8]) -> Bool {
  has_two = a.size > 0 and b.size > 0 and a != b
  made.starts_with(a)
    and made.ends_with(b)
    and if has_two { made == a + " / " + b } else { made.size == max(a.size, b.size) }
}
