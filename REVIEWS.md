# Reviews

## 2027-01-08, at 0655305: no bug found

### What was tried
All of it ran on a release build, through the small caller or a C++ caller that isn't committed.

- 20,000 drawn pairs of logs, against a separate model of the rules in README.md and NOTES.md. It
  compared reversing once and twice, combining, the written log read back, and the sections, with and
  without a list, a reach and a given length. The logs had many ties, overlapping and empty runs, open
  defects and clock ranges. Distances, tolerances and reaches went up to the limit of 64 bits.
- About 100 odd logs, lists and reaches: signs, long numbers, mistyped markers, Unicode spaces, other
  encodings, two logs in one file, and cut files. Each was read as README.md says, or refused.
- Logs of 300,000 runs, of 300,000 open or nested defects, and with a 40 MB remark, and a list of
  300,000 codes. No command took over 4 s.
- From C++: eight threads that share two surveys, surveys that outlive their text, list and thread,
  and a 64 KB stack. Answers stayed the same, and memory stayed level over 16,000 rounds.
- README.md's commands, and `reverse` piped into itself.

### For the owner to decide
Neither is a bug, since each follows the written rules. Logs are of a 20 m pipe, from A to B, or from
B to A for the second of two. A slash separates lines.

1. **Should a reach join across unseen pipe?** This is the open question in NOTES.md. Combine
   `0 START / 9 RF / 9.8 STOP` with `0 START / 10 RF / 10 STOP`, within 0.3 m. With a reach of 1000, the
   roots at 9 and 10 stay apart, with 9 to 9.8 sound and 9.8 to 10 unseen. The ticket's words give one
   defective section from 9 to 10, but that would leave the unseen stretch unmarked.
2. **Should a milder defect break a row of worse ones?** With `JL` graded 3 and `RF` graded 1,
   `0 START / 3 JL / 4 RF / 5 JL / 20 STOP` has no row at a reach of 5000, and 3 to 4 and 4 to 5 are
   sound. Without the `RF`, 3 to 5 is one section of grade 3. So one more defect can make the stretch
   to line disappear. The ticket asks for this, by joining only the next defective section.

### Limits that README.md gives, and that still hold
The owner has settled these. Each can give a wrong map, or a long wait, with no warning.

- A length that's too short: two logs of `0 START / 9 STOP`, given 18000, are sound throughout, though
  neither camera saw 2 m of the pipe.
- A cut file: `0 START / 20 STOP / 4 START / 5 OB / 6 STOP`, cut after its first `STOP`, is all sound.
- A merged point: `5 OB` and the second crew's `14.7 OB` merge at 5 within 0.3 m, and 5.3 is sound.
- No list: `3 CLS1 / 9 CLF1` is two points with sound pipe between them, and `LL` is still `LL` once
  it's reversed.
- One code within one tolerance: two logs of 8,000 scattered `RF`s with clock positions took 50 s to
  combine in no order, and 10 s in order of distance. That's slower than README.md's 30 s for 16,000,
  but the count of instructions does grow with the square, as it says.

## 2027-01-08, at f7829ab: one bug found

### Bug: a survey loses its grades when it's passed from a shared library to the main program
It takes a list of nine or more codes, such as examples/codes.txt, and a C++ program whose executable
and shared library each link libsewerlog.a. The executable doesn't link without it.

**Input.** Build the release as README.md says, and then these two files:

```cpp
// load.cpp
#include "sewerlog.hpp"
[[gnu::visibility("default")]] sewerlog::Survey load(const char *log, const char *list) {
  return sewerlog::Survey::parse_with_codes(log, sewerlog::CodeList::parse(list));
}
```

```cpp
// main.cpp
#include "sewerlog.hpp"
#include <iostream>
sewerlog::Survey load(const char *log, const char *list);
int main(int, char **argv) {
  auto survey = load(argv[1], argv[2]);
  for (auto grade : survey.grades()) std::cout << (grade.is_some ? grade.value : -1) << std::endl;
  std::cout << survey.sections().size() << " sections\n";
}
```

    build="c++ -std=c++20 -O2 -Iout -Ihosts/cpp -pthread"
    $build -fPIC -shared load.cpp out/libsewerlog.a -o out/libload.so
    $build main.cpp out/libload.so out/libsewerlog.a -o out/main
    out/main "$(cat examples/from-105.log)" "$(cat examples/codes.txt)"

**The right answer** is `3`, `1`, `5` and `6 sections`, which the same files give as one executable.
README.md says that a survey has its own copy of its list, and that `grades()` gives the listed grades.
The header asks that the library made the survey. Neither says that it has to stay in one module.

**What it did,** in 200 runs of 200: it printed `-1` three times, so even the blockage had no grade,
with no warning. Then `sections()` panicked, and the wrapper threw `MissingKey at src/condition.stet:202`.
With other lists of 9 to 200 codes, and the same way of linking:

- `reversed()` threw `MissingKey at src/codes.stet:33`.
- `combine` refused two surveys that were read with the same list, as having different lists.
- Given a `CodeList` from the shared library, `parse_with_codes` refused a listed code as unlisted.

All of it works with no list, or with eight codes or fewer, so a small trial won't show it. A plugin
that's loaded by `dlopen` fails too.

### What else was tried
This review looked where the last one didn't. Nothing here gave a wrong answer.

- Running out of memory at each allocation of each call in turn, 30,780 faults in all, under six sets
  of compiler flags. Each threw, and the surveys were still good.
- Other C++ hosts: a global list, calls after `main`, threads that race to the first call, `fork`,
  signals, exceptions from a shared library, and surveys that are moved and sorted in a vector.
- The C++ tests from before each of the last three tickets, which still compile and pass. With no list
  or reach, answers and times match builds from before the last two.
- 1,500,000 mutations of the example logs. Each of the 940,000 that were accepted survived being
  written, reversed and read back, and merged wholly with its own reversal.
- 1,500 pipes with known defects, logged by two crews with errors of distance and of length. Each
  combined log had just the true defects, with their codes, clock positions and remarks.
- Times for a chain of 100,000 rival observations, 200,000 runs in awkward orders, marker numbers that
  differ only in their high bits, and tolerances from 0 to 300 m. None took over 6 s.

### For the owner to decide
None is a bug, since each follows the written rules. Logs are written as in the review above.

1. **Should two defects merge if neither camera reached the other's?** Two logs of
   `0 START / 9.9 OB / 10 STOP`, within 0.3 m, give one `OB` at 9.9, and the second crew's 10.1 is sound.
   Given a length of 20001, both are kept, with unseen pipe between them.
2. **Should a merge keep the wider clock range?** `5 CL 12` and the second crew's `15 CL 10-02`, within
   two hours, are written as `CL 12`. The log no longer says that one crew saw a third of the wall cracked.
3. **Should a camera be able to back up before it stops, or measure a defect backward?** NOTES.md lets
   lines be out of order, but `0 START / 9 OB / 8.5 STOP` is refused, and so is `9 CL S1 / 5 CL F1` in a
   run. Each refusal gives a line and a reason.
