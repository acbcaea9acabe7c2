// Shows that rows leave no gap, and don't depend on which end they're measured from.

part of rows

// Sections that are in order, and cover each sliver, each start where the last ended.
proof fn leaves_no_gap(all: [Section], length: Distance) {
  require every section in all { section.stretch.end <= length }
  require are_in_sequence(all)
  require every sliver in 0..length.units {
    is_shown(all, sliver, :sound)
      or is_shown(all, sliver, :defective)
      or is_shown(all, sliver, :unseen)
  }

  claim are_chained(all) and end_of(all) == length

  prove every at in 0..=all.size {
    spec reached = end_of(all[..at])
    reached == if at == all.size { length } else { all[at].stretch.start }
  } by {
    spec beyond = end_of(all[..at]).units
    prove if beyond < length.units {
      is_shown(all, beyond, :sound)
        or is_shown(all, beyond, :defective)
        or is_shown(all, beyond, :unseen)
    }
  }
}

// A row is made of the same sections from either end.
proof fn rows_agree(
  ours: [Section],
  theirs: [Section],
  length: Distance,
  reach: Measure,
  first: Int,
  last: Int,
) {
  spec top = ours.size - 1

  require are_mirrored(ours, theirs, length), 0 <= first <= last <= top
  require is_row(ours, first, last, reach)

  claim is_row(theirs, top - last, top - first, reach) and ours[first].is_like(ours[last])

  prove every at: Int { bridges(theirs, at, reach) == bridges(ours, top - at, reach) }

  keeps_its_grade(ours, first, last, reach)
}

// Sections that are joined are like the first of them, but for the bridges.
proof fn keeps_its_grade(all: [Section], first: Int, last: Int, reach: Measure) {
  require 0 <= first <= last < all.size, not bridges(all, first, reach)
  require every at in first + 1..last + 1 { continues(all, at, reach) }
  claim bridges(all, last, reach) or all[first].is_like(all[last])
  decreases last

  if first < last and not bridges(all, last, reach) { keeps_its_grade(all, first, last - 2, reach) }
}

proof fn rows_have_counterparts(
  ours: [Section],
  theirs: [Section],
  our_rows: [Section],
  their_rows: [Section],
  length: Distance,
  reach: Measure,
) {
  require are_mirrored(ours, theirs, length)
  require are_rows_of(our_rows, ours, reach), are_rows_of(their_rows, theirs, reach)
  claim every a in our_rows {
    any b in their_rows { a.faces(b, length) }
  }

  prove every a in our_rows {
    every last in 0..ours.size {
      every first in 0..=last {
        if is_row(ours, first, last, reach) and spans(a, ours[first], ours[last]) {
          any b in their_rows { a.faces(b, length) }
        }
      }
    }
  } by {
    rows_agree(ours, theirs, length, reach, first, last)
  }
}
