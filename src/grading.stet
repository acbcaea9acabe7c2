// Works out the highest grade at each place where defects overlap.

import ./codes { Grade }
import ./stretch { Stretch }

// Where a defect is, and its grade if there's a list of codes.
pub data Defect { extent: Stretch, grade: Grade? }

const worst_first: [Grade?] = [5, 4, 3, 2, 1, none]

// Returns the defects' pipe in parts that don't overlap, each with the highest grade that's there.
pub fn worst_parts(defects: [Defect]) -> List<Defect> {
  var parts = List<Defect>(), worse = List<Stretch>()
  for grade in worst_first {
    var extents = defects.filter(each => each.grade == grade).map(each => each.extent)
    extents.extend(worse)
    as_bad = stretch.union(extents)
    parts.append(stretch.cut_out(as_bad, worse).map(extent => Defect { extent, grade }))
    worse = as_bad
  }

  parts
}
