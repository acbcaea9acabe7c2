// Shows that rows leave no gap, and don't depend on which end they're measured from.

part of rows

// Sections that are in order, and cover each sliver, each start where the last ended.
proof fn leaves_no_gap(all: [Section], length: Distance) {
  require every section in all { section.stretch.end <= length }
  require are_in_sequence(all)
  require every sliver in 0..length.units {
    is_shown(all, sliver, :sound)
      or is_shown(all, sliver, :defective)
      or is_shown(all, sliver, :unseen)
  }

  claim are_chained(all) and end_of(all) == length

  prove every at in 0..=all.size {
    spec reached = end_of(all[..at])
    reached == if at == all.size { length } else { all[at].stretch.start }
  } by {
    spec beyond = end_of(all[..at]).units
    prove if beyond < length.units {
      is_shown(all, beyond, :sound)
        or is_shown(all, beyond, :defective)
        or is_shown(all, beyond, :unseen)
    }
  }
}
