# sewerlog

A library for C++ that reads sewer inspection logs, and rewrites two surveys made from opposite
ends of a pipe as one log, with any stretch that neither camera reached marked as unseen.

## Build and try it

    stet release sewerlog.stet --lib c -o out
    c++ -std=c++20 -O2 -Iout hosts/cpp/sewer.cpp out/libsewerlog.a -pthread -o out/sewer

    out/sewer combine examples/from-104.log examples/from-105.log 300 1
    out/sewer reverse examples/from-105.log
    out/sewer sections examples/combined.log

`300 1` is a tolerance of 0.3 m and one clock hour. That command prints:

    pipe P-1042
    from MH-104
    to MH-105
    length 61.5 m

    0.0     START
    4.2     RF 03 ; fine roots at a joint
    12.4    CL S1 12
    18.0    CL F1 12
    23.5    OB 04-08 ; camera can't pass
    23.5    STOP
    23.5    UNSEEN 30.1
    30.1    START
    30.1    OB 04-08
    30.1    DS S2 05-07
    39.5    DS F2 05-07
    52.5    FC 08-11
    61.5    STOP

Logs that give different lengths are refused, unless you give the pipe's length after the hours, as
in `300 1 61800` for 61.8 m. That replaces both logs' own. Each crew's distances stay as written,
from its own manhole. It's refused if it isn't above 0, or if either log has a `STOP` beyond it.
Otherwise **the given length is taken on trust, and one that's too short can hide an unseen stretch.**

## Call it from C++

Include [hosts/cpp/sewerlog.hpp](hosts/cpp/sewerlog.hpp), and link as above, with gcc or clang. If a
class of yours holds one of the library's types, compile with `-fvisibility=hidden`, or gcc warns.

```cpp
#include "sewerlog.hpp"

std::string combined_log(std::string_view first_log, std::string_view second_log) {
  auto first = sewerlog::Survey::parse(first_log); // Throws BadLog, which has the line.
  auto second = sewerlog::Survey::parse(second_log);
  auto combined = sewerlog::combine(first, second, {.distance = 300, .hours = 1}); // Throws Refusal.
  return combined.survey.write();
}
```

To give the pipe's length, write `combine(first, second, tolerance, 61'800)`. That and all distances,
the tolerance's too, are whole thousandths of the logs' unit.

A survey also has `reversed()`, `pipe()`, `observations()`, `unseen()`, and `sections()`, which gives
a map its sound, defective and unseen parts. `combined.sources` says which observation of which log
each one came from, so that you can find its video.

## The log format

A log is UTF-8, and its lines end in LF or CR LF. It begins with the four headers above, in any
order, and its length is in `m` or `ft`. Each line after them starts with a distance from the `from`
manhole, of up to three decimals. Distances and the length are plain digits, with or without a
point, and have no sign or exponent.

| After the distance | Meaning |
|-|-|
| `START`, `STOP` | The camera saw the pipe between the two. A log may have several such runs. |
| `CODE [MARKER] [CLOCK] [; remark]` | An observation, inside a run. A code is a letter, and then letters or digits. |
| `UNSEEN DISTANCE` | No camera saw from here to there. Crews needn't write it: whatever is outside a run is unseen. |

The marker `S1` opens running defect 1, and `F1` with the same code, in the same run, closes it. One
that's still open at its run's `STOP` ends there, and is written with its `F`.

A clock position is an hour, such as `03`, or a clockwise range, such as `10-02`, as seen facing the
`to` manhole. `12-12` is the whole way around. Blank lines and lines that start with `#` are skipped.

## Limits

- The format is this library's own, and has no end line. So a file that's cut just after a `STOP`
  can't be told from a whole one. If a lost run overlapped a kept one, its defects show as sound.
- A merged point is at the first crew's position, so the second crew's spot may show as sound. The
  tolerance is your word that the two are one defect.
- There's no list of codes, so none is checked or turned around, and each counts as a defect. A slip
  such as `CLS1` passes for a code, "bends left" still says so when reversed, and a tap isn't sound.
- The time to combine grows with the square of how many of one code start within one tolerance: 20,000
  at the same spot in each log took 10 s, and 16,000 scattered within one tolerance took 30 s.
  Ordinary logs of 200,000 observations each took 0.6 s.

## What's proved

The proofs start at a log's entries, once each line has been read, and stop at the entries that are
written, before each is spelled out. They take Stet's own libraries on trust.

- **Reading.** If a log is accepted, its survey has each observation in it once and no other, and
  each `F` closes its own `S`. Just what's between a `START` and its `STOP` counts as seen, and
  nothing that's marked `UNSEEN` does.
- **Open defects.** One that's still open at its run's `STOP` is read as if an `F` with no clock
  position and no remark stood there. No pipe that a running defect covers is in a sound section, of
  its own survey or of a combined one.
- **Reversing** a survey twice restores all of it exactly. Reversing it once measures each distance
  from the other end, and mirrors each clock position.
- **Refusing.** Two surveys are refused exactly when they aren't of one pipe, with one length and
  unit, from its opposite ends, or the tolerance is negative. If you give a length, theirs may
  differ, but yours has to be above 0, and no run may end beyond it.
- **A given length** has the same result as if both surveys had had that length, with their distances
  as written. So the next three hold with one too, for a pipe of that length.
- **Merging.** Two observations merge only when their codes agree, their distances and clock
  positions are within the tolerance at both ends, and no unseen stretch lies between them. Two that
  could merge do, unless one of them merged with another that's closer, or as close and earlier in
  its log.
- **Nothing lost.** Each observation of either survey is in the combined one exactly once, alone or
  merged, and none is made up. A merged one has both crews' remarks, at each end, but only the first
  crew's position, except that a running defect takes the outer distance at each end.
- **Unseen.** No part of the pipe that neither camera reached is in a sound section. `unseen()`, the
  unseen sections and the `UNSEEN` entries that are written each cover exactly those parts.
- **Sections** run in order from one manhole to the other, with no gap or overlap. Each defect is in
  a defective section and inside no sound one, even if it's at a single point.
- **Writing.** Entries are in order of distance. Each stretch that was seen has one `START` and one
  `STOP`, with just its own observations between them. Each observation is written once and no other
  is, and each running defect has a number of its own, with its `S` before its `F`.
- **No hang.** Every loop in the library ends, and none of its indexes or sums goes out of range.
  That doesn't say how long a call takes.

## What's only tested

- Splitting a log into lines, and skipping its comments.
- Reading and writing the header, and the words of one entry: its distance, code, marker, clock
  position and remark.
- That a good log is accepted, a written one among them, and which line and problem a bad one is
  refused with.
- Which reason is given when two surveys are refused.
- The C++ wrapper and caller, by test/hosts.sh, and the calls behind `pipe()` and `observations()`.

One lookup that only a bug could fail, of a header line's first word, is checked at run time. The
wrapper throws `std::runtime_error` for that, and if the library runs out of memory. Your surveys are
still good afterward, but what that call had allocated isn't freed.
