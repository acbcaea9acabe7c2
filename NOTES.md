# Notes

## Rules that must always hold
1. **Reversal.** Reversing a log twice restores every distance, clock position and code exactly.
   Reversing it once leaves each defect at the same spot on the pipe's wall, and changes no grade.
2. **Merging.** Two observations merge only when their codes agree, once the second log is turned
   around, and their positions fall within the caller's tolerance, whether or not the caller gives
   the pipe's length.
3. **Unseen.** A stretch that neither camera reached, in a pipe of the length that's used, is never
   shown as sound, whatever the list of codes says. It's marked unseen, whatever the reach.
4. **Nothing lost.** Every observation of either crew is in the combined log exactly once, and none
   is made up, whether or not the caller gives the length. A merge keeps both crews' remarks.
5. **Same pipe.** Two logs are combined only if they're of one pipe, from its opposite ends.
6. **No hang.** Every call into the library ends.
7. **Open defects.** No pipe between an open running defect's S and its run's STOP is shown as sound.
   A feature, which a list of codes grades 0, isn't a defect.
8. **Grades.** Wherever a survey has a defect, its map shows the highest grade of the defects there,
   never lower and never higher. The one exception is that, with a reach, a milder defect within a
   row takes the row's grade.
9. **Whole pipe.** With any reach, the sections run from one manhole to the other, with no gap or
   overlap.
10. **Either end.** With any reach, a reversed survey has the same sections, measured from the other
    end.
11. **Any module.** A survey or a list gives the same answers in whichever module of a program it's
    used.
12. **One more defect.** With any reach, adding one more defect to the survey whose sections are shown
    never lowers the grade at any spot, or makes it sound.
13. **Wall.** At each end, a merged observation spans as many clock hours as the wider of the two
    crews' readings.

## Other rules
- A combined log is measured from the first log's manhole.
- A length that the caller gives replaces both logs' own. Each crew's distances stay as written, from
  its own manhole. It's refused if it isn't above 0, or if either log has a STOP beyond it.
- Each log still has to fit its own length when it's read, even if another is given later.
- Of several reasons to refuse two surveys, the first of these is given: the pipe's name, its
  manholes, the unit, the length, the tolerance, the lists of codes.
- An observation merges with at most one other, from the other log. The closest pairs go first, by
  distance, then by clock position, then in the order of the logs.
- A point never merges with a running defect, nor one with a clock position with one that has none.
- Running defects merge only if both ends agree. Two crews' parts of one long crack stay two defects.
- Nothing merges across an unseen stretch, so the two faces of a blockage are both listed.
- Two clock ranges are within n hours if every part of each is within n hours of the other.
- A merged observation has the first log's distance, both remarks, and the clock position that spans
  more hours, or the first log's if they span the same. A merged running defect takes the outer
  distance, and chooses its clock position, at each end separately.
- A clock position that's given at only one of a running defect's markers holds for both.
- A running defect that's still open at its run's STOP ends there, as if at an F with no clock
  position and no remark. Its number is free in the next run, where an F can't close it.
- Names of pipes and manholes have to match exactly. Codes and keywords may be in either case, and
  codes are written in capitals.
- A distance may be written `.5`, `5.` or `007`, and may have zeros after its third decimal.
- Lines within a run may be out of order, since a camera can back up. Runs may overlap.
- A run with no STOP is refused, and so is a file that was cut inside a run. If one was cut between
  runs, what only the lost runs saw is unseen.
- A log is refused if an UNSEEN line overlaps a run, or if a line with no code has a remark.
- A log is refused if a line has another of Unicode's line breaks in it, such as CR, a vertical tab
  or U+2028, which could hide the entry after it. A CR or a form feed at either end is just a space.
- Writing a log sorts its lines, joins runs that meet, renumbers its markers and drops `#` comments.
- A list of codes has a log's encoding, line ends, blank lines and comments. Each other line is
  `CODE GRADE [OPPOSITE]`, with a grade of one digit from 0 to 5. `START`, `STOP` and `UNSEEN` aren't codes.
- A list is refused at a line of any other form, at a code's second line, or at the first line whose
  opposite isn't listed, doesn't name it back or has another grade. A code with no opposite is its own.
- A log that's read with a list is refused at the first line whose code isn't listed.
- Of several kinds of fault in a log or a list, any may be given.
- A survey keeps its list, and so do those reversed or combined from it. A written log has no grades.
- Reversing puts each code's opposite in its place, and leaves remarks as written.
- Two surveys combine only if their lists have the same codes, grades and opposites, or neither has
  a list. An empty list is still a list.
- Features are kept, merged and given sources as defects are, but sections are as if they weren't there.
- A defective section ends where the highest grade changes. Other sections have no grade.
- A defect of no length has a section only if it's graded above every longer defect that covers or
  touches its spot. Several at one spot share one, with their highest grade.
- With a reach, two defects of one grade are in a row if the second starts no more than the reach
  after the first ends, and no unseen pipe lies between them. With no list, all have one grade. The
  sections are as if a running defect of that grade covered the pipe between each such two.
- A reach of 0 joins nothing, and a negative one is refused. No reach changes the survey.
