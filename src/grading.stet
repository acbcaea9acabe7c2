// Works out the highest grade at each place where defects overlap.

import ./codes { Grade }
import ./stretch { Stretch }

pub data Graded { extent: Stretch, grade: Grade }

const worst_first: [Grade] = [5, 4, 3, 2, 1]

// Returns the defects' pipe in parts that don't overlap, each with the highest grade that's there.
// What's graded 0 isn't a defect.
pub fn worst_parts(found: [Graded]) -> List<Graded> {
  var parts = List<Graded>(), worse = List<Stretch>()
  for grade in worst_first {
    var extents = found.filter(each => each.grade == grade).map(each => each.extent)
    extents.extend(worse)
    as_bad = stretch.union(extents)
    parts.append(stretch.cut_out(as_bad, worse).map(extent => Graded { extent, grade }))
    worse = as_bad
  }

  parts
}
