// What a log says about a pipe: which parts of it were seen, and what was found there.

import ./codes { CodeList, Grade, allows }
import ./observation { Observation }
import ./stretch {
  Distance, Stretch, are_in_order, are_separate, is_covered, is_inside_one, is_touched,
}

pub table Unit | symbol: Str {
  metres       | "m"
  feet         | "ft"
}

// A pipe, as it's seen from one end. Distances are from the start manhole, and clock positions are
// as they look when facing the end manhole.
pub data Pipe { name: Text, start_manhole: Text, end_manhole: Text, length: Distance, unit: Unit }

pub fn Pipe.reversed(self) -> Pipe {
  claim result.start_manhole == @end_manhole and result.end_manhole == @start_manhole
  claim result.name == @name and result.length == @length and result.unit == @unit

  Pipe { ..self, start_manhole: @end_manhole, end_manhole: @start_manhole }
}

// One crew's log of a pipe, or several that were combined.
pub type Survey {
  pub readonly pipe: Pipe,
  pub readonly seen: List<Stretch>,
  pub readonly observations: List<Observation>,

  // Its own copy, since threads in C++ couldn't use two surveys that shared one.
  pub readonly codes: CodeList?,
}
  claim are_separate(@seen)
  claim every stretch in @seen { stretch.end <= @pipe.length }
  claim every each in @observations { is_inside_one(@seen, each.extent()) }
  claim every each in @observations { allows(@codes, each.code) }

// Makes a survey from the runs of its cameras, which may overlap.
pub fn Survey.new(
  take pipe: Pipe,
  runs: [Stretch],
  take observations: List<Observation>,
  take codes: CodeList?,
) -> Survey {
  proved require every run in runs { run.end <= pipe.length }
  proved require every each in observations { is_inside_one(runs, each.extent()) }
  proved require every each in observations { allows(codes, each.code) }
  claim result.pipe == old pipe and result.observations == old observations
  claim identical(result.codes, old codes)
  claim every sliver: Int { result.has_seen(sliver) == is_covered(runs, sliver) }
  claim if are_separate(runs) { result.seen == runs }

  Survey { pipe, seen: stretch.union(runs), observations, codes }
}

pub spec fn Survey.has_seen(self, sliver: Int) -> Bool { is_covered(@seen, sliver) }

// Returns the grade of one of the survey's observations, or none if the survey has no list.
pub fn Survey.grade_of(self, observation: Observation) -> Grade? {
  @codes?.get(observation.code)?.grade
}

// Returns each observation's grade, at the same index. With no list of codes, none has one.
export fn Survey.grades(self) -> List<Grade?> {
  claim result.size == @observations.size
  claim every i, each in @observations {
    if @codes is some(list) {
      list.get(each.code) is some(listing) and result[i] == listing.grade
    } else {
      result[i] is none
    }
  }

  @observations.map(each => @grade_of(each))
}

// Whether no camera went beyond this length.
pub fn Survey.fits_in(self, length: Distance) -> Bool { @seen.all(run => run.end <= length) }

// Returns the same log for a pipe of another length. Every distance stays as it was written.
pub fn Survey.with_length(self, length: Distance) -> Survey {
  proved require @fits_in(length)
  claim result.pipe == Pipe { ..@pipe, length }
  claim result.seen == @seen and result.observations == @observations
  claim identical(result.codes, @codes)

  Survey { ..self, pipe: Pipe { ..@pipe, length } }
}

// Returns the stretches that no camera reached, in order.
export fn Survey.unseen(self) -> List<Stretch> {
  // **Unseen.**
  claim every sliver in 0..@pipe.length.units {
    is_covered(result, sliver) == not @has_seen(sliver)
  }

  claim are_in_order(result)
  claim every gap in result {
    gap.start < gap.end <= @pipe.length and gap.is_clear_of_all(@seen)
  }

  claim every gap in result {
    (gap.start == 0 or is_touched(@seen, gap.start.units))
      and (gap.end == @pipe.length or is_touched(@seen, gap.end.units))
  }

  stretch.gaps(@seen, 0, @pipe.length)
}

// Returns the survey as if it had been made from the other manhole. Each observation keeps its
// index, and takes its code's opposite if there's a list.
export fn Survey.reversed(self) -> Survey {
  // **Reversal.** Everything stays at the same spot in the pipe.
  claim result.pipe == @pipe.reversed() and result.observations.size == @observations.size
  claim every i, each in @observations { result.observations[i].faces(each, @pipe.length, @codes) }
  claim every sliver: Int {
    result.has_seen(sliver) == @has_seen(@pipe.length.units - 1 - sliver)
  }

  claim every at: Int {
    is_touched(result.seen, at) == is_touched(@seen, @pipe.length.units - at)
  }

  claim identical(result.codes, @codes) and result.grades() == @grades()

  seen = @seen.reversed().map(each => each.reversed(@pipe.length))
  observations = @observations.map(each => each.reversed(@pipe.length, @codes))

  // Each observation is still in a seen stretch, which is the reversal of the one that it was in.
  prove every i, each in @seen { seen[seen.size - 1 - i] == each.reversed(@pipe.length) }
  prove every each in @observations { is_inside_one(seen, each.extent().reversed(@pipe.length)) }
  Survey { pipe: @pipe.reversed(), seen, observations, codes: @codes }
}
