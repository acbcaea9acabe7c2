# sewerlog

When a sewer camera meets a blockage, the crew starts again from the next manhole. That leaves two
logs of one pipe, measured from opposite ends. This library turns the second log around and combines
the two. A defect that both crews saw is listed once, and any stretch that neither camera reached is
marked as unseen. The library also divides the pipe into sound, defective and unseen *sections*, for
a map to color.

It's written in Stet, for a C++ program to call. It comes with a small C++ caller, `sewer`, which
the examples here use.

## What a log says

This is [examples/from-104.log](examples/from-104.log), from a crew that was blocked after 23.5 m:

    pipe P-1042
    from MH-104
    to MH-105
    length 61.5 m

    0.0     START
    4.2     RF 03 ; fine roots at a joint
    12.4    CL S1 12
    18.0    CL F1
    23.5    OB 04-08 ; camera can't pass
    23.5    STOP

The header names the pipe and its two manholes, and gives its length. Each line after it starts with
a distance from the `from` manhole.

- A *run* is the pipe that a camera passed, from a `START` to its `STOP`. Whatever is outside every
  run is unseen.
- An *observation* is something that the crew saw. It has a *code*, such as `RF` for roots, `CL` for
  a crack or `OB` for a blockage, and it may have a remark after a semicolon.
- A *clock position* says where on the wall that is, as you face the `to` manhole. `12` is the top,
  `03` is on the right, and `04-08` runs clockwise across the floor.
- A *running defect* has a length, and takes two lines. The *marker* `S1` starts the crack at 12.4 m,
  and `F1` finishes it at 18 m. Any other observation is at a single point.

Once the library has read a log, it calls the result a *survey*.

## Combine two logs, and get the sections

You need `stet`, and gcc or clang. From the top of this project, build the library and its caller:

    stet release sewerlog.stet --lib c -o out
    c++ -std=c++20 -O2 -Iout hosts/cpp/sewer.cpp out/libsewerlog.a -pthread -o out/sewer

The second crew came from the other manhole, and was blocked too:

    $ cat examples/from-105.log
    pipe P-1042
    from MH-105
    to MH-104
    length 61.5 m

    0.0     START
    9.0     FC 01-04
    22.0    DS S1 05-07
    31.4    DS F1
    31.4    OB 04-08
    31.4    STOP

To combine the logs, give a *tolerance*, which says how far apart two readings of one defect may be.
Every distance that you give is in thousandths of the logs' unit, so `300 1` is 0.3 m along the pipe
and one clock hour around it.

    $ out/sewer combine examples/from-104.log examples/from-105.log 300 1 > out/combined.log
    $ cat out/combined.log
    pipe P-1042
    from MH-104
    to MH-105
    length 61.5 m

    0.0     START
    4.2     RF 03 ; fine roots at a joint
    12.4    CL S1 12
    18.0    CL F1 12
    23.5    OB 04-08 ; camera can't pass
    23.5    STOP
    23.5    UNSEEN 30.1
    30.1    START
    30.1    OB 04-08
    30.1    DS S2 05-07
    39.5    DS F2 05-07
    52.5    FC 08-11
    61.5    STOP

The combined log is measured from the first log's manhole. So the second crew's fracture, at 9 m and
`01-04`, is now at 52.5 m and `08-11`. Neither camera saw the pipe from 23.5 to 30.1 m. Now ask for
the sections, each of which is printed as its start, its end and its condition:

    $ out/sewer sections out/combined.log
    0.000 4.200 sound
    4.200 4.200 defective
    4.200 12.400 sound
    12.400 18.000 defective
    18.000 23.500 sound
    23.500 23.500 defective
    23.500 30.100 unseen
    30.100 39.500 defective
    39.500 52.500 sound
    52.500 52.500 defective
    52.500 61.500 sound

To turn one log around without combining it, run `out/sewer reverse examples/from-105.log`.

### When both crews saw a defect

An observation merges with one from the other log if their codes agree, their positions are within
the tolerance, and no unseen pipe lies between them. Running defects have to agree at both ends. Each
observation merges with at most one other, and the closest pairs go first.

A merged observation has both crews' remarks. It has whichever clock position spans more hours, or
the first crew's if they span the same. A merged point is at the first crew's distance, and a merged
running defect covers all that either crew saw of it.

### When the logs give different lengths

Such logs are refused, unless you give the pipe's length after the hours, as in `300 1 61800` for
61.8 m. That replaces both logs' own. Each crew's distances stay as written, from its own manhole.
The length is refused if it isn't above 0, or if either log has a `STOP` beyond it. Otherwise **it's
taken on trust, and one that's too short can hide an unseen stretch.**

## Grade the sections

So far, every code has been a defect, and all defects have looked alike. A *list of codes*, such as
[examples/codes.txt](examples/codes.txt), gives each code a *grade*. A grade of 1 to 5 is a defect,
and 5 is worst. A grade of 0 is a *feature*, such as a tap, which stays in the log but leaves the pipe
sound. Put `--codes LIST` before any command, and each defective section gets its grade:

    $ out/sewer --codes examples/codes.txt sections examples/from-105.log
    0.000 9.000 sound
    9.000 9.000 defective 3
    9.000 22.000 sound
    22.000 31.400 defective 1
    31.400 31.400 defective 5
    31.400 61.500 unseen

Each length of pipe has the highest grade of the defects that cover it. A defect of no length gets a
section only if it's graded above every longer defect that covers or touches its spot, and several at
one spot share a section.

The list also gives a code's *opposite*, which is what a camera from the other end would call the
same thing. A bend to the left, `LL`, is a bend to the right, `LR`. Reversing puts each code's
opposite in its place, and leaves remarks as written. So the first crew's `LL` may merge with the
second's `LR`, and never with its `LL`.

A log with a code that isn't listed is refused, which catches a slip such as `CLS1`. A written log
doesn't hold the list or any grade, so give the list again when you read it.

### Show a row of like defects as one stretch

Roots get in at joint after joint. [examples/roots.log](examples/roots.log) has them at 3, 4, 5 and
6.5 m, which makes nine sections. To join those that are up to 1 m apart, give a *reach* after the
log:

    $ out/sewer --codes examples/codes.txt sections examples/roots.log 1000
    0.000 3.000 sound
    3.000 5.000 defective 1
    5.000 6.500 sound
    6.500 6.500 defective 1
    6.500 20.000 sound

Two defects of one grade are in a row if the second starts no more than the reach after the first
ends, whatever other defects lie between them or over them. The sections are as if a running defect
of that grade covered the pipe between each such two, so a row can be far longer than the reach.
**A defective section can then be longer than its defects.**

- A worse defect still shows within a row, and a milder one takes the row's grade.
- Without a list, all defects count as having the same grade. Features are in no row.
- Nothing joins across unseen pipe, however short. That stays unseen.
- A reach of 0 changes nothing, and a negative one is refused.
- Only the sections change. The survey's observations and its written log are as before.

## Call it from C++

Include [hosts/cpp/sewerlog.hpp](hosts/cpp/sewerlog.hpp), and link as `sewer` does above. If a
class of yours holds one of the library's types, compile with `-fvisibility=hidden`, or gcc warns.

```cpp
#include "sewerlog.hpp"

std::string combined_log(std::string_view first_log, std::string_view second_log) {
  auto first = sewerlog::Survey::parse(first_log); // Throws BadLog, which has the line.
  auto second = sewerlog::Survey::parse(second_log);
  auto combined = sewerlog::combine(first, second, {.distance = 300, .hours = 1}); // Throws Refusal.
  return combined.survey.write();
}
```

To give the pipe's length, write `combine(first, second, tolerance, 61'800)`. That and all distances,
the tolerance's too, are whole thousandths of the logs' unit.

A survey also has `reversed()`, `pipe()`, `observations()`, `unseen()` and `sections()`. The call
`sections_with_reach(1'000)` gives the sections with a reach of 1 m, and throws `Refusal` for a
negative one. For each observation of a combined survey, `combined.sources` says which observation of
which log it came from, so that you can find its video.

To grade a survey, read the list once, and give it with each log:

```cpp
auto codes = sewerlog::CodeList::parse(list); // Throws BadLog too, with the list's line.
auto survey = sewerlog::Survey::parse_with_codes(log, codes);
for (const auto &section : survey.sections()) {
  if (section.grade.is_some) paint(section.stretch, section.grade.value);
}
```

`grades()` has each observation's grade, in the order of `observations()`. A survey has its own copy
of the list, and so do those reversed or combined from it, so you may let the list go. Two surveys
are refused unless their lists have the same codes, grades and opposites, or neither has a list.

A survey or a list may be handed between a program's executable, shared libraries and plugins, even
if each links its own copy of the same build. If you call `sewerlog_use_allocator`, give each copy the
same allocator.

## The formats

### A log

A log is UTF-8, and its lines end in LF or CR LF. Blank lines and lines that start with `#` are
skipped. It begins with the headers `pipe`, `from`, `to` and `length`, in any order, and its length
is in `m` or `ft`. Each line after them is an *entry*, which starts with a distance of up to three
decimals. Distances and the length are plain digits, with or without a point, and have no sign or
exponent.

| After the distance | Meaning |
|-|-|
| `START`, `STOP` | The camera saw the pipe between the two. A log may have several such runs. |
| `CODE [MARKER] [CLOCK] [; remark]` | This is an observation, and has to be inside a run. A code is a letter, and then letters or digits. |
| `UNSEEN DISTANCE` | No camera saw from here to there. Crews needn't write it, since whatever is outside a run is unseen. |

The marker `S1` opens running defect 1, and `F1` with the same code, in the same run, closes it. One
that's still open at its run's `STOP` ends there, and is written with its `F`.

A clock position is an hour, such as `03`, or a clockwise range, such as `10-02`. The range `12-12`
is the whole way around.

### A list of codes

A list has a log's encoding, line ends, blank lines and comments. Each other line is
`CODE GRADE [OPPOSITE]`, and its codes may be in either case.

    # Silt, a fracture, a blockage, a tap and two bends.
    DS 1
    FC 3
    OB 5
    TF 0
    LL 0 LR
    LR 0 LL

A code is listed only once, and its grade is one digit from 0 to 5. Its opposite has to be listed
too, with the same grade, and name this code back. A code with no opposite is its own.

## Limits

- The format is this library's own, and has no end line. So a file that's cut just after a `STOP`
  can't be told from a whole one. If a lost run overlapped a kept one, its defects show as sound.
- A merged point is at the first crew's position, so the second crew's spot may show as sound. The
  tolerance is your word that the two are one defect.
- Two defects within the tolerance may merge though neither camera reached the other's, if no unseen
  pipe lies between them.
- A `STOP` is the farthest that its camera got, so an observation beyond it is refused. So is an `F`
  at a shorter distance than its `S`.
- Without a list, no code is checked or turned around, and each counts as a defect. A slip such as
  `CLS1` passes for a code, "bends left" still says so when reversed, and a tap isn't sound.
- A list is taken on trust. A defect that it grades 0 shows as sound.
- A reach joins nothing across unseen pipe, even where the county would line both sides as one job.
- With a reach, a section doesn't say which of its pipe is sound or milder. Ask again with none to
  see that.
- The time to combine grows with the square of how many of one code start within one tolerance: 20,000
  at the same spot in each log took 10 s, and 16,000 scattered within one tolerance took 30 s.
  Ordinary logs of 200,000 observations each took 0.6 s.

## What's proved

Stet's compiler proves the rules below for every input. The proofs are about what a log's or a list's
lines mean. Reading and writing the words on those lines is only tested, and so is the header, which
gives the pipe's length. The proofs take Stet's own libraries on trust. Where they speak of a defect,
they leave out features, which a list grades 0.

- **Reading.** If a log is accepted, its survey has each observation in it once and no other, and
  each `F` closes its own `S`. Pipe counts as seen exactly when it's between a `START` and its `STOP`,
  and never when it's marked `UNSEEN`.
- **The list.** If one is accepted, it has what each line says and no other code, and each code's
  opposite names it back with the same grade. Every code in a survey is in its list, if it has one,
  and `grades()` gives the listed grades.
- **Open defects.** One that's still open at its run's `STOP` is read as if an `F` with no clock
  position and no remark stood there. No pipe that a running defect covers is in a sound section, of
  its own survey or of a combined one.
- **Reversing** a survey twice restores all of it exactly, codes included. Reversing it once measures
  each distance from the other end, mirrors each clock position, puts each code's listed opposite in
  its place, and changes no grade.
- **Refusing.** Two surveys combine exactly when they're of one pipe, from its opposite ends, with the
  same length, unit and list, and the tolerance isn't negative. If you give a length, theirs may
  differ, but yours has to be above 0, and no run may end beyond it.
- **A given length** has the same result as if both surveys had had that length, with their distances
  as written. The other rules then hold for a pipe of that length, whether or not it's the true one.
- **Merging.** Two observations merge only when, with the second turned around, their codes agree,
  their distances and clock positions are within the tolerance at both ends, and no unseen stretch
  lies between them. Two that could merge do, unless one of them merged with another that's closer,
  or as close and earlier in its log.
- **Nothing lost.** Each observation of either survey is in the combined one exactly once, alone or
  merged, with its grade, and none is made up. A merged one has both crews' remarks. At each end it
  has the clock position that spans more hours, or the first crew's if they span the same. A merged
  running defect covers both crews' stretches. A merged point is at the first crew's distance, so the
  rules below don't keep the second crew's spot from being sound.
- **Unseen.** No part of the pipe that neither camera reached is in a sound section, whatever the
  list or the reach says. `unseen()`, the unseen sections and the `UNSEEN` entries that are written
  each cover exactly those parts.
- **Sections** run in order from one manhole to the other, with no gap or overlap. All of each defect
  is in defective sections, and none of it is inside a sound one, even if it's at a single point. A
  reversed survey has the same sections, measured from the other end. All this holds with any reach.
- **Grades.** With no reach, each part of a defective section has a defect of that section's grade,
  and none worse. Defects of one grade that meet share a section, unless a worse one is at that spot.
  A feature splits no section. Sound and unseen sections have no grade, and nothing has one without a
  list.
- **A defect at a single point** is in, or at an end of, a defective section of at least its grade.
  It gets a section of no length only if it's graded above every longer defect that covers or touches
  its spot.
- **A reach** gives the sections of the survey's own defects, and of running ones that cover the pipe
  between each two in a row, with their grade, and no other pipe. It lowers no grade, and each sound
  or unseen section is one that there is with no reach. A reach of 0 changes nothing, and only a
  negative one is refused.
- **One more defect.** With any reach, if a survey has the same list as another, and all of its
  observations and seen pipe, then each spot that's defective in the other is defective in it too,
  with at least as high a grade.
- **Writing.** Entries are in order of distance. Each stretch that was seen has one `START` and one
  `STOP`, with just its own observations between them. Each observation is written once, and none is
  made up. Each running defect has a number of its own, with its `S` before its `F`.
- **No hang.** Every loop in the library ends, and none of its indexes or sums goes out of range.
  That doesn't say how long a call takes.

## What's only tested

Tests check these on some inputs, and no proof covers them.

- A log or a list is split into lines correctly, and its comments are skipped.
- The header is read and written correctly, and so are an entry's distance, code, marker, clock
  position and remark. The words of a list's line are read correctly.
- A good log or list is accepted, including a log that the library wrote. A bad one is refused with
  the right line and problem.
- The right reason is given when two surveys, or a reach, are refused.
- The C++ wrapper and `sewer` pass on the library's answers, and so do the calls behind `pipe()` and
  `observations()`.
- A survey or a list gives the same answers in every module of a program. The compiler also checks
  that neither holds a `Map` or a `Set`, which only the module that filled it could search.

One lookup that only a bug could fail, of a header line's first word, is checked at run time. The
wrapper throws `std::runtime_error` for that, and if the library runs out of memory. Your surveys are
still good afterward, but what that call had allocated isn't freed.

## Working on it

To check a change, run `stet prove`, and then `stet test --scripts`. [NOTES.md](NOTES.md) has the
rules that must always hold, and the smaller ones that this page leaves out.

- The library is in src/, where each module's tests are beside it, and samples.tests has the helpers
  that they share.
- A rule about one call is a claim at the top of that function. The rules that span several calls are
  in proved.stet, and the lemmas about sections are in src/proofs/.
- The C++ wrapper, `sewer` and the wrapper's tests are in hosts/cpp/. The script test/hosts.sh builds
  them, and runs the checks in test/hosts/.
