// Works out the highest grade at each place where defects overlap.

part proofs/grading

import ./codes { Grade }
import ./findings { Defect, Findings, is_above }
import ./section { Section, are_apart, is_on_the_map, is_shown, labeled }
import ./stretch { Stretch, are_separate, is_covered, is_inside_one }

// Returns the defects' pipe in sections that don't overlap, each with the highest grade that's
// there. They may be in any order.
pub fn defective_sections(found: Findings) -> List<Section> {
  claim are_apart(result)
  claim every section in result {
    section.condition == :defective and section.shows_the_worst(found)
  }

  claim every section in result { section.is_whole(found) }
  claim every section in result {
    any each in found.defects { section.stretch.end <= each.extent.end }
  }

  claim every each in found.defects { is_on_the_map(result, each.extent, each.grade) }

  claim if not found.is_graded {
    every each in found.defects {
      any section in result { section.stretch.contains(each.extent) }
    }
  }

  // With no list all defects are alike, so one union joins them. This path is only for speed: the
  // loop below gives the same sections, but would add 10 to 30% to the work of `sections`.
  if not found.is_graded {
    return labeled(stretch.union(found.defects.map(each => each.extent)), :defective)
  }

  // Each grade gets what's at least that bad, less what's worse.
  worst_first = found.possible_grades()
  var all = List<Section>(), worse = List<Stretch>()
  for at, grade in worst_first {
    // `worse` is the pipe of the grades that are done, which are the ones before `at`.
    invariant joins(worse, found, each => worst_first[..at].has(each.grade))
    invariant are_apart(all) and every section in all { section.condition == :defective }
    invariant every section in all {
      worst_first[..at].has(section.grade) and is_inside_one(worse, section.stretch)
    }

    invariant every each in found.defects {
      if worst_first[..at].has(each.grade) { is_on_the_map(all, each.extent, each.grade) }
    }

    prove every other in worst_first[..at] { is_above(other, grade) }
    as_bad = joined_with(worse, found, grade)
    all.append(sections_between(as_bad, worse, found, grade))
    worse = as_bad

    prove every each in found.defects {
      if each.grade == grade { is_on_the_map(all, each.extent, each.grade) }
    } by {
      covered_defect_is_on_the_map(all, worse, each)
    }
  }

  all
}

// Joins the defects of one grade with the stretches of all that are worse.
fn joined_with(worse: [Stretch], found: Findings, grade: Grade?) -> List<Stretch> {
  proved require joins_all_above(worse, found, grade)
  claim joins_all_as_bad(result, found, grade)
  claim every each in worse { is_inside_one(result, each) }

  var extents = found.extents_of(grade)
  extents.extend(worse)
  stretch.union(extents)
}

// Returns the sections whose highest grade is exactly this one.
fn sections_between(
  as_bad: [Stretch],
  worse: [Stretch],
  found: Findings,
  grade: Grade?,
) -> List<Section> {
  proved require found.is_possible(grade)
  proved require joins_all_above(worse, found, grade), joins_all_as_bad(as_bad, found, grade)
  proved require every each in worse { is_inside_one(as_bad, each) }
  claim are_apart(result)
  claim every section in result {
    section.condition == :defective
      and section.grade == grade
      and is_inside_one(as_bad, section.stretch)
      and section.stretch.is_clear_of_all(worse)
  }

  claim every section in result { section.shows_the_worst(found) }
  claim every section in result { section.is_whole(found) }
  claim every sliver: Int {
    if is_covered(as_bad, sliver) {
      is_covered(worse, sliver) or is_shown(result, sliver, :defective)
    }
  }

  claim every each in as_bad {
    if each.start == each.end {
      worse.has(each) or any section in result { section.stretch == each }
    }
  }

  stretch.cut_out(as_bad, worse)
    .map(part => Section { stretch: part, condition: :defective, grade })
}
