// Writes a survey as a log.

import ./entry { Coded, Entry, distance_text }
import ./observation { Observation }
import ./stretch { Distance, Stretch, are_separate }
import ./survey { Pipe, Survey }

// Returns the survey's log, in the form that `parse` reads. Its lines are in order of distance, and
// each stretch that no camera reached has an UNSEEN line.
export fn write(survey: Survey) -> Text {
  // Every entry reaches the text, in its order, and nothing else follows the header.
  claim result == header(survey.pipe) + entries(survey).flat_map(each => line_for(each).bytes)

  var log = header(survey.pipe)
  for each in entries(survey) { log.add(line_for(each)) }
  log
}

fn header(pipe: Pipe) -> Text {
  "pipe {pipe.name}\nfrom {pipe.start_manhole}\nto {pipe.end_manhole}\n"
    + "length {distance_text(pipe.length)} {pipe.unit.symbol}\n\n"
}

fn line_for(each: Entry) -> Text { "{each}\n" }

fn entries(survey: Survey) -> List<Entry> {
  // **Unseen.** The UNSEEN lines cover exactly what no camera reached.
  claim every sliver in 0..survey.pipe.length.units {
    (any each in result { each is :unseen(gap) and gap.covers(sliver) })
      == not survey.has_seen(sliver)
  }

  claim every line in result {
    if line is :unseen(gap) { gap.start < gap.end <= survey.pipe.length }
  }

  // Each run has one START and one STOP, and there are no others.
  claim has_runs(result, survey.seen)
  claim is_in_reading_order(result)

  // So whoever reads from a START to the next STOP finds just one run, and all that was seen in it.
  claim every run in survey.seen { is_enclosed(result, run) }
  claim every line in result {
    line is not :coded(_) or any run in survey.seen { run.start <= line.distance() <= run.end }
  }

  // **Nothing lost.** Each observation is written once, and no other is.
  claim every line: Coded {
    result.count_of(:coded(line)) == times_due(line, in_order(survey.observations))
  }

  claim opens_before_closing(result)

  // The sort is stable, so lines at the same distance stay in this order.
  var all = survey.seen.map(run => Entry.start(run.start))
  all.append(coded_lines(in_order(survey.observations)).map(coded => Entry.coded(coded)))
  all.append(survey.seen.map(run => Entry.stop(run.end)))
  all.append(survey.unseen().map(gap => Entry.unseen(gap)))

  // What holds of the lines here still does once they're sorted.
  prove has_runs(all, survey.seen)
  prove every j in 0..all.size {
    every i in 0..j { turn(all[i]) <= turn(all[j]) }
  }

  prove every line in all {
    if line is :unseen(gap) { gap.start < gap.end and gap.is_clear_of_all(survey.seen) }
  }

  prove every line in all {
    line is not :coded(_) or any run in survey.seen { run.start <= line.distance() <= run.end }
  }

  prove every line: Coded {
    all.count_of(:coded(line)) == times_due(line, in_order(survey.observations))
  }

  prove opens_before_closing(all)
  all.sort_by(each => each.distance())
  prove every run in survey.seen { is_enclosed(all, run) } by {
    sorted_lines_enclose(all, survey.seen, run)
  }

  all
}

fn in_order(observations: [Observation]) -> List<Observation> {
  claim is_permutation(result, observations)

  observations.sorted_by(each => (each.start.distance, each.last().distance))
}

// Running defects are numbered afresh, since both crews will have had an S1.
fn coded_lines(observations: [Observation]) -> List<Coded> {
  claim every line in result {
    any each in observations { line.mark == each.start or line.mark == each.last() }
  }

  claim every line: Coded { result.count_of(line) == times_due(line, observations) }
  claim every j, later in result {
    every i, earlier in result {
      if are_paired(earlier, later) { i < j and earlier.mark.distance <= later.mark.distance }
    }
  }

  var lines = List<Coded>(), number: u64 = 0
  for at, each in observations {
    invariant number == observations[..at].filter(each => each.is_running()).size
    invariant every line: Coded { lines.count_of(line) == times_due(line, observations[..at]) }
    invariant every line in lines {
      if line.marker is some(:opens(n) | :closes(n)) { n <= number }
    }

    if each.end is some(end) {
      number += 1
      lines.push(Coded { code: each.code, marker: :opens(number), mark: each.start })
      lines.push(Coded { code: each.code, marker: :closes(number), mark: end })
    } else {
      lines.push(Coded { code: each.code, marker: none, mark: each.start })
    }
  }

  lines
}

// How many times a log of some observations has to have a line. A point has a line with no marker,
// and the nth running defect has one with Sn at its start and one with Fn at its end.
spec fn times_due(line: Coded, observations: [Observation]) -> Int {
  running = observations.filter(each => each.is_running())
  match line.marker {
    none => observations.count_of(Observation { code: line.code, start: line.mark })
    some(:opens(n)) => Int(
      1 <= n <= running.size
        and running[n - 1].code == line.code
        and running[n - 1].start == line.mark
    )
    some(:closes(n)) => Int(
      1 <= n <= running.size
        and running[n - 1].code == line.code
        and running[n - 1].end == line.mark
    )
  }
}

spec fn are_paired(opening: Coded, closing: Coded) -> Bool {
  opening.marker is some(:opens(number)) and closing.marker == :closes(number)
}

spec fn opens_before_closing(lines: [Entry]) -> Bool {
  every j, later in lines {
    every i, earlier in lines {
      if earlier is :coded(opening) and later is :coded(closing) and are_paired(opening, closing) {
        i < j and opening.mark.distance <= closing.mark.distance
      }
    }
  }
}

spec fn has_runs(lines: [Entry], runs: [Stretch]) -> Bool {
  every at: Distance {
    lines.count_of(:start(at)) == runs.count(run => run.start == at)
      and lines.count_of(:stop(at)) == runs.count(run => run.end == at)
  }
}

spec fn is_in_reading_order(lines: [Entry]) -> Bool {
  every j in 0..lines.size {
    every i in 0..j {
      (lines[i].distance(), turn(lines[i])) <= (lines[j].distance(), turn(lines[j]))
    }
  }
}

// The order of lines that are at the same distance.
spec fn turn(line: Entry) -> Int {
  match line {
    :start(_) => 0
    :coded(_) => 1
    :stop(_) => 2
    :unseen(_) => 3
  }
}

// Whether a run's START comes before its STOP, and between them are just the coded lines that lie
// in it.
spec fn is_enclosed(lines: [Entry], run: Stretch) -> Bool {
  any start in 0..lines.size {
    any stop in 0..lines.size { encloses(lines, start, stop, run) }
  }
}

spec fn encloses(lines: [Entry], start: Int, stop: Int, run: Stretch) -> Bool {
  0 <= start < stop < lines.size
    and lines[start] == :start(run.start)
    and lines[stop] == :stop(run.end)
    and every at, line in lines {
      (start < at < stop) == (line is :coded(coded) and run.start <= coded.mark.distance <= run.end)
    }
}

proof fn sorted_lines_enclose(lines: [Entry], runs: [Stretch], run: Stretch) {
  require are_separate(runs), runs.has(run), has_runs(lines, runs), is_in_reading_order(lines)
  require every line in lines {
    if line is :unseen(gap) { gap.start < gap.end and gap.is_clear_of_all(runs) }
  }

  claim is_enclosed(lines, run)

  prove runs.count(each => each.start == run.start) == 1
  prove runs.count(each => each.end == run.end) == 1
  prove lines.count_of(:start(run.start)) == 1 and lines.count_of(:stop(run.end)) == 1

  start = lines.find_where(line => line == :start(run.start)) else 0
  stop = lines.find_where(line => line == :stop(run.end)) else 0
  prove 0 <= start < lines.size and lines[start] == :start(run.start)
  prove 0 <= stop < lines.size and lines[stop] == :stop(run.end)
  prove every at, line in lines { line != :start(run.start) or at == start }
  prove every at, line in lines { line != :stop(run.end) or at == stop }
  prove every line in lines {
    if line is :start(at) {
      any each in runs { each.start == at }
    }
  } by {
    prove lines.count_of(line) > 0
  }

  prove every line in lines {
    if line is :stop(at) {
      any each in runs { each.end == at }
    }
  } by {
    prove lines.count_of(line) > 0
  }

  prove every each in runs { each == run or each.end < run.start or run.end < each.start }
  prove encloses(lines, start, stop, run)
}
