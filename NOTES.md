# Notes

## Open questions
- **Should a log have a line that ends it?** It has none, so a file that was cut just after a STOP
  is accepted. If a lost run went over the same pipe as a kept one, its defects are shown as sound.
  A log that this library wrote is safe, since its runs never overlap.
- **What do the county's logs look like?** SPEC.md names no format, so README.md defines one, with
  S and F markers for running defects. No log from a real crew has been tried.
- **Do any codes depend on the direction of travel?** There's no list of codes, so none is
  rewritten. A code or a remark that says "bends left" still says so in a reversed log.
- **Are some codes not defects?** Every code counts as one, so a tap or a joint isn't called sound.
- **Is there a list of codes to check against?** Without one, a slip can pass for a code. `CLS1` and
  `CLF1` are two points with sound pipe between them, and `5 UNSEN 9` in a run is a defect at 9 o'clock.
- **Should a merge keep the second crew's position too?** It keeps the first's, so the spot where
  only the second crew put a point defect, up to one tolerance away, may be shown as sound.
- **What if the two logs give different lengths?** They're refused, since either choice would move
  every defect in one of them, and could hide an unseen stretch.
- **What if a running defect is still open where the camera stops?** The log is refused, since the
  defect may run to the blockage, or the crew may have forgotten to close it long before.

## Rules that must always hold
1. **Reversal.** Reversing a log twice restores every distance and clock position exactly, and
   reversing it once leaves each defect at the same spot on the pipe's wall.
2. **Merging.** Two observations merge only when their codes agree and their positions fall within
   the caller's tolerance.
3. **Unseen.** A stretch that neither camera reached is never shown as sound. It's marked unseen.
4. **Nothing lost.** Every observation of either crew is in the combined log exactly once, and none
   is made up. A merge keeps both crews' remarks.
5. **Same pipe.** Two logs are combined only if they're of one pipe, from its opposite ends.
6. **No hang.** Every call into the library ends.

## Other rules
- A combined log is measured from the first log's manhole.
- An observation merges with at most one other, from the other log. The closest pairs go first, by
  distance, then by clock position, then in the order of the logs.
- A point never merges with a running defect, nor one with a clock position with one that has none.
- Running defects merge only if both ends agree. Two crews' parts of one long crack stay two defects.
- Nothing merges across an unseen stretch, so the two faces of a blockage are both listed.
- Two clock ranges are within n hours if every part of each is within n hours of the other.
- A merged observation has the first log's distance and clock position, and both remarks. A merged
  running defect takes the outer distance at each end.
- A clock position that's given at only one of a running defect's markers holds for both.
- Names of pipes and manholes have to match exactly. Codes and keywords may be in either case, and
  codes are written in capitals.
- A distance may be written `.5`, `5.` or `007`, and may have zeros after its third decimal.
- Lines within a run may be out of order, since a camera can back up. Runs may overlap.
- A run with no STOP is refused, and so is a file that was cut inside a run. If one was cut between
  runs, what only the lost runs saw is unseen.
- A log is refused if an UNSEEN line overlaps a run, or if a line with no code has a remark.
- A log is refused if a line has another of Unicode's line breaks in it, such as CR, a vertical tab
  or U+2028, which could hide the entry after it. A CR or a form feed at either end is just a space.
- Writing a log sorts its lines, joins runs that meet, renumbers its markers and drops `#` comments.
