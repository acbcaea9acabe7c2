// What a log's entries mean, said plainly for the claims on `parse`. None of this is ever run.

import ./entry { Coded, Entry }
import ./observation { Mark, Observation }
import ./stretch { Distance }

// The line that logs an observation, and the one that closes it, if that has been read.
pub data Logged { opening: Coded, closing: Coded? }

// Groups the coded lines by observation, in the order that they open.
pub spec fn logged_in(entries: [Entry]) -> [Logged] {
  last = entries.last() else return []
  before = logged_in(entries[..entries.size - 1])
  match last {
    :coded(line) => with_line(before, line)
    :stop(end) => with_stop(before, end)
    :start(_) | :unseen(_) => before
  }
}

// A STOP stands for an F, with no clock position and no remark, for each defect that's still open.
pub spec fn with_stop(before: [Logged], end: Distance) -> [Logged] {
  before.map(each => each.stopped_at(end))
}

pub spec fn Logged.stopped_at(self, end: Distance) -> Logged {
  number = @open_number() else return self
  closing = Coded { code: @opening.code, marker: :closes(number), mark: Mark { distance: end } }
  Logged { ..self, closing }
}

// No line is left out. One that closes nothing stands alone, even if its marker is an F.
pub spec fn with_line(before: [Logged], line: Coded) -> [Logged] {
  if before.any(each => each.is_closed_by(line)) {
    before.map(each => if each.is_closed_by(line) {
      Logged { ..each, closing: line }
    } else {
      each
    })
  } else {
    before + [Logged { opening: line, closing: none }]
  }
}

pub spec fn Logged.is_closed_by(self, line: Coded) -> Bool {
  @open_number() is some(number) and line.marker == :closes(number) and line.code == @opening.code
}

pub spec fn Logged.open_number(self) -> u64? {
  if @closing is none and @opening.marker is some(:opens(number)) { number } else { none }
}

// Whether an observation says just what its lines do.
pub spec fn Logged.is_kept_as(self, kept: Observation) -> Bool {
  if kept.code != @opening.code or @opening.marker is some(:closes(_)) { return false }
  start = @opening.mark
  end = @closing?.mark else return kept.start == start and kept.end is none
  kept.start == Mark { ..start, clock: start.clock else end.clock }
    and kept.end == Mark { ..end, clock: end.clock else start.clock }
}

// Whether the observations are the logged ones, in order, with none left open.
pub spec fn are_kept_as(logged: [Logged], kept: [Observation]) -> Bool {
  logged.size == kept.size
    and every i, each in logged { each.open_number() is none and each.is_kept_as(kept[i]) }
}

// Whether a sliver lies between a START and the next STOP.
pub spec fn is_in_a_run(entries: [Entry], sliver: Int) -> Bool {
  last = entries.last() else return false
  before = entries[..entries.size - 1]
  is_in_a_run(before, sliver)
    or (last is :stop(end)
      and open_start(before) is some(start)
      and start.units <= sliver < end.units)
}

// Returns the last START, unless a STOP has followed it.
pub spec fn open_start(entries: [Entry]) -> Distance? {
  match try entries.last() {
    :start(start) => start
    :stop(_) => none
    :coded(_) | :unseen(_) => open_start(entries[..entries.size - 1])
  }
}

// Whether one entry is an S, another is the next STOP, and no F between them has that S's number.
pub spec fn is_left_open(entries: [Entry], opening: Int, stop: Int) -> Bool {
  0 <= opening < stop < entries.size
    and entries[stop] is :stop(_)
    and is_open_before(entries, opening, stop)
}

spec fn is_open_before(entries: [Entry], opening: Int, end: Int) -> Bool {
  0 <= opening < end <= entries.size
    and entries[opening] is :coded(line)
    and line.marker is some(:opens(number))
    and every at in opening + 1..end {
      entries[at] is not :stop(_)
        and not (entries[at] is :coded(later) and later.marker == :closes(number))
    }
}

// Whether a defect runs all the way from each S that's left open to its STOP.
pub spec fn reach_their_stops(entries: [Entry], kept: [Observation]) -> Bool {
  every opening in 0..entries.size {
    every stop in 0..entries.size {
      if is_left_open(entries, opening, stop) {
        any each in kept {
          each.start.distance == entries[opening].distance()
            and each.end?.distance == entries[stop].distance()
        }
      }
    }
  }
}

pub proof fn open_defects_reach_their_stops(entries: [Entry], kept: [Observation]) {
  require are_kept_as(logged_in(entries), kept)
  claim reach_their_stops(entries, kept)

  prove every opening in 0..entries.size {
    every stop in 0..entries.size {
      if is_left_open(entries, opening, stop) {
        any each in logged_in(entries) { each.spans(entries[opening], entries[stop]) }
      }
    }
  } by {
    closed_by_stop(entries, opening, stop)
  }
}

spec fn Logged.spans(self, opening: Entry, stop: Entry) -> Bool {
  opening == :coded(@opening) and stop is :stop(end) and @closing?.mark.distance == end
}

proof fn closed_by_stop(entries: [Entry], opening: Int, stop: Int) {
  claim if is_left_open(entries, opening, stop) {
    any each in logged_in(entries) { each.spans(entries[opening], entries[stop]) }
  }

  if not is_left_open(entries, opening, stop) { return }
  before = entries[..entries.size - 1]
  if stop == before.size {
    stays_open(before, opening)
  } else {
    closed_by_stop(before, opening, stop)
  }
}

proof fn stays_open(entries: [Entry], opening: Int) {
  require is_open_before(entries, opening, entries.size)
  claim any each in logged_in(entries) {
    entries[opening] == :coded(each.opening) and each.closing is none
  }

  if opening < entries.size - 1 { stays_open(entries[..entries.size - 1], opening) }
}
