# Reviews

## 2027-01-08, at 0655305: no bug found

### What was tried
All of it ran on a release build, through the small caller or a C++ caller that isn't committed.

- 20,000 drawn pairs of logs, against a separate model of the rules in README.md and NOTES.md. It
  compared reversing once and twice, combining, the written log read back, and the sections, with and
  without a list, a reach and a given length. The logs had many ties, overlapping and empty runs, open
  defects and clock ranges. Distances, tolerances and reaches went up to the limit of 64 bits.
- About 100 odd logs, lists and reaches: signs, long numbers, mistyped markers, Unicode spaces, other
  encodings, two logs in one file, and cut files. Each was read as README.md says, or refused.
- Logs of 300,000 runs, of 300,000 open or nested defects, and with a 40 MB remark, and a list of
  300,000 codes. No command took over 4 s.
- From C++: eight threads that share two surveys, surveys that outlive their text, list and thread,
  and a 64 KB stack. Answers stayed the same, and memory stayed level over 16,000 rounds.
- README.md's commands, and `reverse` piped into itself.

### For the owner to decide
Neither is a bug, since each follows the written rules. Logs are of a 20 m pipe, from A to B, or from
B to A for the second of two. A slash separates lines.

1. **Should a reach join across unseen pipe?** This is the open question in NOTES.md. Combine
   `0 START / 9 RF / 9.8 STOP` with `0 START / 10 RF / 10 STOP`, within 0.3 m. With a reach of 1000, the
   roots at 9 and 10 stay apart, with 9 to 9.8 sound and 9.8 to 10 unseen. The ticket's words give one
   defective section from 9 to 10, but that would leave the unseen stretch unmarked.
2. **Should a milder defect break a row of worse ones?** With `JL` graded 3 and `RF` graded 1,
   `0 START / 3 JL / 4 RF / 5 JL / 20 STOP` has no row at a reach of 5000, and 3 to 4 and 4 to 5 are
   sound. Without the `RF`, 3 to 5 is one section of grade 3. So one more defect can make the stretch
   to line disappear. The ticket asks for this, by joining only the next defective section.

### Limits that README.md gives, and that still hold
The owner has settled these. Each can give a wrong map, or a long wait, with no warning.

- A length that's too short: two logs of `0 START / 9 STOP`, given 18000, are sound throughout, though
  neither camera saw 2 m of the pipe.
- A cut file: `0 START / 20 STOP / 4 START / 5 OB / 6 STOP`, cut after its first `STOP`, is all sound.
- A merged point: `5 OB` and the second crew's `14.7 OB` merge at 5 within 0.3 m, and 5.3 is sound.
- No list: `3 CLS1 / 9 CLF1` is two points with sound pipe between them, and `LL` is still `LL` once
  it's reversed.
- One code within one tolerance: two logs of 8,000 scattered `RF`s with clock positions took 50 s to
  combine in no order, and 10 s in order of distance. That's slower than README.md's 30 s for 16,000,
  but the count of instructions does grow with the square, as it says.
