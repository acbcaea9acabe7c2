// Reads a whole log, and checks that its lines fit together.

import ./entry { Coded, Entry, read_distance }
import ./observation { Mark, Observation }
import ./problem { BadLog, Problem }
import ./stretch { Distance, Stretch, is_inside_one }
import ./survey { Pipe, Survey, Unit }

// Reads a log, or says which line is wrong. Any bytes are safe to pass.
export fn parse(log: [u8]) -> Survey fails BadLog {
  lines = content_lines(log)
  body_start = lines.find_where(line => not line.is_header()) else lines.size
  pipe = read_header(lines[..body_start])

  var body = Body { length: pipe.length }
  for line in lines[body_start..] {
    entry = Entry.read(line.text) catch problem { fail BadLog { line: line.number, problem } }
    body.add(entry, line.number)
  }

  // A file that was cut short ends here too, so its lost lines can't pass for sound pipe.
  if body.current is some(run) { fail BadLog { line: run.line, problem: :never_stopped } }
  whole = Survey.new(pipe, body.runs, take body.observations)
  check_unseen(body.marked_unseen, whole.unseen())
  whole
}

data Line { number: Int, text: Str }

// Leaves out blank lines and comments.
fn content_lines(log: [u8]) -> List<Line> fails BadLog {
  byte_order_mark = "\u{feff}"
  var lines = List<Line>()
  for index, bytes in (log.strip_prefix(byte_order_mark) else log).split('\n').list() {
    text = bytes.trim().utf8() else fail BadLog { line: index + 1, problem: :not_utf8 }
    if text.is_empty() or text.starts_with("#") { continue }
    lines.push(Line { number: index + 1, text })
  }

  lines
}

fn Line.is_header(self) -> Bool { @text.get(0) is some(first) and first.is_letter() }

fn read_header(lines: [Line]) -> Pipe fails BadLog {
  var values = Map<Text, Line>()
  for line in lines {
    word = line.text.words().first() else panic("blank lines were left out")
    key = word.lower_ascii()
    value = line.text.trim_prefix(word).trim()
    if key is not "pipe" | "from" | "to" | "length" or value.is_empty() {
      fail BadLog { line: line.number, problem: :bad_header }
    }

    if values.has(key) { fail BadLog { line: line.number, problem: :repeated_header } }
    values[key] = Line { number: line.number, text: value }
  }

  missing = BadLog { line: 1, problem: :missing_header }
  name = values.get("pipe") else fail missing
  start = values.get("from") else fail missing
  end = values.get("to") else fail missing
  size = values.get("length") else fail missing

  // There would be no telling which end such a log was made from.
  if start.text == end.text { fail BadLog { line: end.number, problem: :same_manhole } }
  (length, unit) = read_length(size.text)
    else fail BadLog { line: size.number, problem: :bad_length }
  Pipe { name: name.text, start_manhole: start.text, end_manhole: end.text, length, unit }
}

fn read_length(text: Str) -> (Distance, Unit)? {
  [number, symbol] = text.words().list() else return none
  length = try read_distance(number)
  unit = try Unit.all.first_where(each => symbol.equals_no_case_ascii(each.symbol))
  if length > 0 { (length, unit) } else { none }
}

// An observation, and the line that opened it.
data Found { observation: Observation, line: Int }

// A camera's run, between its START and its STOP.
type Run {
  start: Distance,
  line: Int,
  found: List<Found> = [],
  open: Map<u64, Size> = Map(),  // Where each running defect that's still open is in `found`.
}

fn Run.add(edit self, coded: Coded, line: Int) fails Problem {
  match coded.marker {
    some(:closes(number)) => return @close(number, coded)
    some(:opens(number)) => {
      if @open.has(number) { fail :marker_in_use }
      @open[number] = @found.size
    }
    none => {}
  }

  @found.push(Found { observation: Observation { code: coded.code, start: coded.mark }, line })
}

fn Run.close(edit self, number: u64, closing: Coded) fails Problem {
  index = @open.swap_remove(number) else fail :marker_not_open
  edit opening = @found.get(index) else panic("an open marker's observation is in its run")
  if opening.observation.code != closing.code { fail :marker_not_open }
  start = opening.observation.start
  end = closing.mark
  if end.distance < start.distance { fail :ends_before_start }

  // A clock position that's given at only one marker holds for both.
  opening.observation = Observation {
    code: closing.code,
    start: Mark { ..start, clock: start.clock else end.clock },
    end: Mark { ..end, clock: end.clock else start.clock },
  }
}

// Returns what the run saw, if it can stop at `end`.
fn Run.seen_until(self, end: Distance, line: Int) -> Stretch fails BadLog {
  claim if succeeds {
    result.end == end and every each in @found { result.contains(each.observation.extent()) }
  }

  if @open.values().min() is some(index) {
    unclosed = @found.get(index) else panic("an open marker's observation is in its run")
    fail BadLog { line: unclosed.line, problem: :never_closed }
  }

  if end < @start { fail BadLog { line, problem: :ends_before_start } }
  seen = Stretch { start: @start, end }
  if @found.first_where(each => not seen.contains(each.observation.extent())) is some(stray) {
    fail BadLog { line: stray.line, problem: :outside_run }
  }

  seen
}

// The entries that have been read so far.
type Body {
  length: Distance,
  runs: List<Stretch> = [],
  observations: List<Observation> = [],
  current: Run? = none,
  marked_unseen: List<(Stretch, Int)> = [],  // Each has its line.
}
  claim every run in @runs { run.end <= @length }
  claim every each in @observations { is_inside_one(@runs, each.extent()) }

fn Body.add(edit self, entry: Entry, line: Int) fails BadLog {
  if entry.distance() > @length { fail BadLog { line, problem: :beyond_pipe } }

  match entry {
    :start(start) => {
      if @current is some(run) { fail BadLog { line: run.line, problem: :never_stopped } }
      @current = Run { start, line }
    }
    :coded(coded) => {
      edit run = @current else fail BadLog { line, problem: :outside_run }
      run.add(coded, line) catch problem { fail BadLog { line, problem } }
    }
    :stop(end) => {
      run = @current.take() else fail BadLog { line, problem: :outside_run }
      @runs.push(run.seen_until(end, line))
      @observations.append(run.found.map(each => each.observation))
    }
    :unseen(gap) => @marked_unseen.push((gap, line))
  }
}

// The runs decide what was unseen. An UNSEEN line that disagrees can't just be skipped, or the
// stretch that it warns of would be shown as sound.
fn check_unseen(marked: [(Stretch, Int)], gaps: [Stretch]) fails BadLog {
  for (part, line) in marked {
    if stretch.enclosing(gaps, part) is none {
      fail BadLog { line, problem: :unseen_but_not_a_gap }
    }
  }
}
