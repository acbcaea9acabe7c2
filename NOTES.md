# Notes

## Rules that must always hold
1. **Reversal.** Reversing a log twice restores every distance, clock position and code exactly.
   Reversing it once leaves each defect at the same spot on the pipe's wall, and changes no grade.
   With any reach, a reversed survey has the same sections, measured from the other end.
2. **Merging.** Two observations merge only when their codes agree, once the second log is turned
   around, and their positions fall within the caller's tolerance, whether or not the caller gives
   the pipe's length.
3. **Unseen.** A stretch that neither camera reached, in a pipe of the length that's used, is never
   shown as sound, whatever the list of codes says. It's marked unseen, whatever the reach.
4. **Nothing lost.** Every observation of either crew is in the combined log exactly once, and none
   is made up, whether or not the caller gives the length. A merged one keeps both crews' remarks,
   and at each end it spans as many clock hours as the wider of their two readings.
5. **Same pipe.** Two logs are combined only if they're of one pipe, from its opposite ends.
6. **No hang.** Every call into the library ends.
7. **Open defects.** No pipe between an open running defect's S and its run's STOP is shown as sound.
   A feature, which a list of codes grades 0, isn't a defect.
8. **Grades.** Wherever a survey has a defect, its map shows the highest grade of the defects there,
   never lower and never higher. The one exception is that, with a reach, a milder defect within a
   row takes the row's grade.
9. **Whole pipe.** With any reach, the sections run from one manhole to the other, with no gap or
   overlap.
10. **Any module.** A survey or a list gives the same answers in whichever module of a program it's
    used.
11. **One more defect.** With any reach, adding one more defect to the survey whose sections are shown
    never lowers the grade at any spot, or makes it sound.

## Other rules
### Reading and writing
- Codes and keywords may be in either case, and codes are written in capitals. `START`, `STOP` and
  `UNSEEN` aren't codes.
- A distance may be written `.5`, `5.` or `007`, and may have zeros after its third decimal.
- Lines within a run may be out of order, since a camera can back up. Runs may overlap.
- A clock position that's given at only one of a running defect's markers holds for both.
- The number of a running defect that's still open at its run's STOP is free in the next run.
- A log has to fit its own length when it's read, even if another is given later.
- A log is refused if a run has no STOP, as in a file that was cut inside one, if an UNSEEN line
  overlaps a run, or if a line with no code has a remark.
- A log is refused if a line has another of Unicode's line breaks in it, such as CR, a vertical tab
  or U+2028, which could hide the entry after it. A CR or a form feed at either end is just a space.
- A log is refused at the first line whose code isn't listed. A list is refused at a line of the
  wrong form, at a code's second line, or at the first line with a bad opposite. Of several kinds of
  fault in either, any may be given.
- Writing a log joins runs that meet, renumbers its markers and drops `#` comments.

### Combining
- Names of pipes and manholes have to match exactly. An empty list of codes isn't the same as none.
- Of several reasons to refuse two surveys, the first of these is given: the pipe's name, its
  manholes, the unit, the length, the tolerance, the lists of codes.
- A point never merges with a running defect, nor one with a clock position with one that has none.
- Two clock ranges are within n hours if every part of each is within n hours of the other.
- Which pair is closest goes by distance, and then by clock position.
- Features are merged and given sources just as defects are.
