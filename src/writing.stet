// Writes a survey as a log.

import ./entry { Coded, Entry, distance_text }
import ./observation { Observation }
import ./stretch { Distance, Stretch, are_separate }
import ./survey { Survey }

// Returns the survey's log, in the form that `parse` reads. Its lines are in order of distance, and
// each stretch that no camera reached has an UNSEEN line.
export fn write(survey: Survey) -> Text {
  pipe = survey.pipe
  var log = "pipe {pipe.name}\nfrom {pipe.start_manhole}\nto {pipe.end_manhole}\n"
  log.add("length {distance_text(pipe.length)} {pipe.unit.symbol}\n\n")
  for each in entries(survey) { log.add("{each}\n") }
  log
}

fn entries(survey: Survey) -> List<Entry> {
  // **Unseen.** The UNSEEN lines cover exactly what no camera reached.
  claim every sliver in 0..survey.pipe.length.units {
    (any each in result { each is :unseen(gap) and gap.covers(sliver) })
      == not survey.has_seen(sliver)
  }

  // Each run has one START and one STOP, and there are no others.
  claim has_runs(result, survey.seen)
  claim is_in_reading_order(result)

  // So whoever reads from a START to the next STOP finds just one run, and all that was seen in it.
  claim every run in survey.seen { is_enclosed(result, run) }
  claim every line in result {
    line is not :coded(_) or any run in survey.seen { run.start <= line.distance() <= run.end }
  }

  // The sort is stable, so lines at the same distance stay in this order.
  var all = survey.seen.map(run => Entry.start(run.start))
  all.append(coded_lines(survey.observations).map(coded => Entry.coded(coded)))
  all.append(survey.seen.map(run => Entry.stop(run.end)))
  all.append(survey.unseen().map(gap => Entry.unseen(gap)))
  prove has_runs(all, survey.seen)
  prove every j in 0..all.size {
    every i in 0..j { turn(all[i]) <= turn(all[j]) }
  }

  prove every line in all {
    if line is :unseen(gap) { gap.start < gap.end and gap.is_clear_of_all(survey.seen) }
  }

  prove every line in all {
    line is not :coded(_) or any run in survey.seen { run.start <= line.distance() <= run.end }
  }

  all.sort_by(each => each.distance())
  prove every run in survey.seen { is_enclosed(all, run) } by {
    sorted_lines_enclose(all, survey.seen, run)
  }

  all
}

// Running defects are numbered afresh, since both crews will have had an S1.
fn coded_lines(observations: [Observation]) -> List<Coded> {
  claim every line in result {
    any each in observations { line.mark == each.start or line.mark == each.last() }
  }

  var lines = List<Coded>(), number: u64 = 0
  for each in observations.sorted_by(each => (each.start.distance, each.last().distance)) {
    if each.end is some(end) {
      number += 1
      lines.push(Coded { code: each.code, marker: :opens(number), mark: each.start })
      lines.push(Coded { code: each.code, marker: :closes(number), mark: end })
    } else {
      lines.push(Coded { code: each.code, marker: none, mark: each.start })
    }
  }

  lines
}

spec fn has_runs(lines: [Entry], runs: [Stretch]) -> Bool {
  every at: Distance {
    lines.count_of(:start(at)) == runs.count(run => run.start == at)
      and lines.count_of(:stop(at)) == runs.count(run => run.end == at)
  }
}

spec fn is_in_reading_order(lines: [Entry]) -> Bool {
  every j in 0..lines.size {
    every i in 0..j {
      (lines[i].distance(), turn(lines[i])) <= (lines[j].distance(), turn(lines[j]))
    }
  }
}

spec fn turn(line: Entry) -> Int {
  match line {
    :start(_) => 0
    :coded(_) => 1
    :stop(_) => 2
    :unseen(_) => 3
  }
}

// Whether a run's START comes before its STOP, and between them are just the coded lines that lie
// in it.
spec fn is_enclosed(lines: [Entry], run: Stretch) -> Bool {
  any start in 0..lines.size {
    any stop in 0..lines.size { encloses(lines, start, stop, run) }
  }
}

spec fn encloses(lines: [Entry], start: Int, stop: Int, run: Stretch) -> Bool {
  0 <= start < stop < lines.size
    and lines[start] == :start(run.start)
    and lines[stop] == :stop(run.end)
    and every at, line in lines {
      (start < at < stop) == (line is :coded(_) and run.start <= line.distance() <= run.end)
    }
}

proof fn sorted_lines_enclose(lines: [Entry], runs: [Stretch], run: Stretch) {
  require are_separate(runs), runs.has(run), has_runs(lines, runs), is_in_reading_order(lines)
  require every line in lines {
    if line is :unseen(gap) { gap.start < gap.end and gap.is_clear_of_all(runs) }
  }

  claim is_enclosed(lines, run)

  prove runs.count(each => each.start == run.start) == 1
  prove runs.count(each => each.end == run.end) == 1
  prove lines.count_of(:start(run.start)) == 1 and lines.count_of(:stop(run.end)) == 1

  start = lines.find_where(line => line == :start(run.start)) else 0
  stop = lines.find_where(line => line == :stop(run.end)) else 0
  prove 0 <= start < lines.size and lines[start] == :start(run.start)
  prove 0 <= stop < lines.size and lines[stop] == :stop(run.end)
  prove every at, line in lines { line != :start(run.start) or at == start }
  prove every at, line in lines { line != :stop(run.end) or at == stop }
  prove every line in lines {
    if line is :start(at) {
      any each in runs { each.start == at }
    }
  } by {
    prove lines.count_of(line) > 0
  }

  prove every line in lines {
    if line is :stop(at) {
      any each in runs { each.end == at }
    }
  } by {
    prove lines.count_of(line) > 0
  }

  prove every each in runs { each == run or each.end < run.start or run.end < each.start }
  prove encloses(lines, start, stop, run)
}
