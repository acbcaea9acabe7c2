// Writes a survey as a log.

import ./entry { Coded, Entry, distance_text }
import ./observation { Observation }
import ./survey { Survey }

// Returns the survey's log, in the form that `parse` reads. Its lines are in order of distance, and
// each stretch that no camera reached has an UNSEEN line.
export fn write(survey: Survey) -> Text {
  pipe = survey.pipe
  var log = "pipe {pipe.name}\nfrom {pipe.start_manhole}\nto {pipe.end_manhole}\n"
  log.add("length {distance_text(pipe.length)} {pipe.unit.symbol}\n\n")
  for each in entries(survey) { log.add("{each}\n") }
  log
}

fn entries(survey: Survey) -> List<Entry> {
  // **Unseen.** The UNSEEN lines cover exactly what no camera reached.
  claim every sliver in 0..survey.pipe.length.units {
    (any each in result { each is :unseen(gap) and gap.covers(sliver) })
      == not survey.has_seen(sliver)
  }

  // The sort is stable, so lines at the same distance stay in this order.
  var all = survey.seen.map(run => Entry.start(run.start))
  all.append(coded_lines(survey.observations).map(coded => Entry.coded(coded)))
  all.append(survey.seen.map(run => Entry.stop(run.end)))
  all.append(survey.unseen().map(gap => Entry.unseen(gap)))
  all.sort_by(each => each.distance())
  all
}

// Running defects are numbered afresh, since both crews will have had an S1.
fn coded_lines(observations: [Observation]) -> List<Coded> {
  var lines = List<Coded>(), number: u64 = 0
  for each in observations.sorted_by(each => (each.start.distance, each.last().distance)) {
    if each.end is some(end) {
      number += 1
      lines.push(Coded { code: each.code, marker: :opens(number), mark: each.start })
      lines.push(Coded { code: each.code, marker: :closes(number), mark: end })
    } else {
      lines.push(Coded { code: each.code, marker: none, mark: each.start })
    }
  }

  lines
}
