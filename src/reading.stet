// Reads a whole log, and checks that its lines fit together.

import ./codes { CodeList, allows }
import ./entry { Coded, Entry, read_distance }
import ./line { Line, content_lines }
import ./meaning { Logged, are_kept_as, is_in_a_run, logged_in, open_start, with_line, with_stop }
import ./observation { Mark, Observation }
import ./problem { BadLog, Problem }
import ./stretch { Distance, Stretch, is_covered, is_inside_one }
import ./survey { Pipe, Survey, Unit }

// Reads a log, or says which line is wrong. Any bytes are safe to pass.
export fn parse(log: [u8]) -> Survey fails BadLog {
  // **Nothing lost** and **Unseen**, from the log's entries on.
  claim if succeeds {
    content_lines(log) returns all and says(all[header_size(all)..], result)
  }

  // **Open defects.** `sections` shows no pipe as sound where a defect runs.
  claim if succeeds {
    content_lines(log) returns all
      and meaning.reach_their_stops(entries_on(all[header_size(all)..]), result.observations)
  }

  claim if succeeds { result.codes is none }

  read_log(log, none)
}

// Reads a log as `parse` does, but refuses a code that isn't listed. The survey has its own copy of
// the list, and so do those that are reversed or combined from it.
export fn parse_with_codes(log: [u8], codes: CodeList) -> Survey fails BadLog {
  // **Nothing lost,** **Unseen** and **Open defects,** whatever the list says.
  claim if succeeds {
    content_lines(log) returns all
      and says(all[header_size(all)..], result)
      and meaning.reach_their_stops(entries_on(all[header_size(all)..]), result.observations)
  }

  claim if succeeds { result.codes == codes }

  read_log(log, codes)
}

fn read_log(log: [u8], take codes: CodeList?) -> Survey fails BadLog {
  lines = content_lines(log)
  body_start = header_size(lines)
  whole = read_body(read_header(lines[..body_start]), lines[body_start..], codes)
  proof meaning.open_defects_reach_their_stops(entries_on(lines[body_start..]), whole.observations)
  whole
}

// Whether each line is an entry, and the survey is just what those entries say.
spec fn says(lines: [Line], survey: Survey) -> Bool {
  entries = entries_on(lines)
  entries.size == lines.size
    and are_kept_as(logged_in(entries), survey.observations)
    and every sliver: Int { survey.has_seen(sliver) == is_in_a_run(entries, sliver) }
    and every each in entries {
      if each is :unseen(gap) { gap.is_clear_of_all(survey.seen) }
    }
}

spec fn entries_on(lines: [Line]) -> [Entry] {
  last = lines.last() else return []
  before = entries_on(lines[..lines.size - 1])
  if Entry.read(last.text) returns entry { before + [entry] } else { before }
}

fn read_body(take pipe: Pipe, lines: [Line], take codes: CodeList?) -> Survey fails BadLog {
  claim if succeeds { says(lines, result) and identical(result.codes, old codes) }

  var body = Body { length: pipe.length }
  for at, line in lines {
    invariant body.length == pipe.length and entries_on(lines[..at]).size == at
    invariant body.logged() == logged_in(entries_on(lines[..at]))
    invariant body.current?.start == open_start(entries_on(lines[..at]))
    invariant every sliver: Int {
      is_covered(body.runs, sliver) == is_in_a_run(entries_on(lines[..at]), sliver)
    }

    invariant every each in entries_on(lines[..at]) {
      if each is :unseen(gap) {
        any marked in body.marked_unseen { marked.0 == gap }
      }
    }

    invariant every each in body.logged() { allows(codes, each.opening.code) }

    entry = Entry.read(line.text) catch problem { fail BadLog { line: line.number, problem } }
    if entry is :coded(coded) and not allows(codes, coded.code) {
      fail BadLog { line: line.number, problem: :unlisted_code }
    }

    body.add(entry, line.number)
  }

  // A file that was cut inside a run ends here too, so that run's lost lines can't pass for sound
  // pipe.
  if body.current is some(run) { fail BadLog { line: run.line, problem: :never_stopped } }
  whole = Survey.new(pipe, body.runs, take body.observations, codes)
  check_unseen(body.marked_unseen, whole.unseen())
  whole
}

fn header_size(lines: [Line]) -> Size {
  lines.find_where(line => not line.is_header()) else lines.size
}

fn read_header(lines: [Line]) -> Pipe fails BadLog {
  var values = Map<Text, Line>()
  for line in lines {
    word = line.text.words().first() else panic("blank lines were left out")
    key = word.lower_ascii()
    value = line.text.trim_prefix(word).trim()
    if key is not "pipe" | "from" | "to" | "length" or value.is_empty() {
      fail BadLog { line: line.number, problem: :bad_header }
    }

    if values.has(key) { fail BadLog { line: line.number, problem: :repeated_header } }
    values[key] = Line { number: line.number, text: value }
  }

  missing = BadLog { line: 1, problem: :missing_header }
  name = values.get("pipe") else fail missing
  start = values.get("from") else fail missing
  end = values.get("to") else fail missing
  size = values.get("length") else fail missing

  // There would be no telling which end such a log was made from.
  if start.text == end.text { fail BadLog { line: end.number, problem: :same_manhole } }
  (length, unit) = read_length(size.text)
    else fail BadLog { line: size.number, problem: :bad_length }
  Pipe { name: name.text, start_manhole: start.text, end_manhole: end.text, length, unit }
}

fn read_length(text: Str) -> (Distance, Unit)? {
  [number, symbol] = text.words().list() else return none
  length = try read_distance(number)
  unit = try Unit.all.first_where(each => symbol.equals_no_case_ascii(each.symbol))
  if length > 0 { (length, unit) } else { none }
}

// An observation, the line that opened it, and the one that closed it, if any has.
data Found { observation: Observation, line: Int, closing_line: Int? = none }

// A camera's run, between its START and its STOP.
type Run {
  start: Distance,
  line: Int,
  found: List<Found> = [],
  open: Map<u64, Size> = Map(),  // Where each running defect that's still open is in `found`.
  logged: ProofOnly<List<Logged>> = proof_only([]),  // The lines that `found` was made from.
}
  claim @logged.size == @found.size
  claim every i, each in @logged { each.is_kept_as(@found[i].observation) }
  claim every i, each in @logged {
    if each.open_number() is some(number) { @open.get(number) == i }
  }
  claim every number, i in @open { i < @logged.size and @logged[i].open_number() == number }

fn Run.add(edit self, coded: Coded, line: Int) fails Problem {
  claim @start == old @start
  claim if succeeds { @logged == with_line(old @logged, coded) }

  match coded.marker {
    some(:closes(number)) => return @close(number, coded, line)
    some(:opens(number)) => {
      if @open.has(number) { fail :marker_in_use }
      @open[number] = @found.size
    }
    none => {}
  }

  @found.push(Found { observation: Observation { code: coded.code, start: coded.mark }, line })
  @logged = proof_only(@logged + [Logged { opening: coded, closing: none }])
}

fn Run.close(edit self, number: u64, closing: Coded, line: Int) fails Problem {
  proved require closing.marker == :closes(number)
  claim @start == old @start
  claim if succeeds { @logged == with_line(old @logged, closing) }

  index = @open.get(number) else fail :marker_not_open
  edit opening = @found[index]
  if opening.observation.code != closing.code { fail :marker_not_open }
  if closing.mark.distance < opening.observation.start.distance { fail :ends_before_start }

  opening.observation = ended_at(opening.observation, closing.mark)
  opening.closing_line = line
  _ = @open.swap_remove(number)
  @logged = proof_only(@logged.with_item_at(index, Logged { ..@logged[index], closing }))
}

// A clock position that's given at only one end of a running defect holds for both.
fn ended_at(opened: Observation, end: Mark) -> Observation {
  proved require opened.start.distance <= end.distance

  Observation {
    code: opened.code,
    start: Mark { ..opened.start, clock: opened.start.clock else end.clock },
    end: Mark { ..end, clock: end.clock else opened.start.clock },
  }
}

// Returns what the run saw, if it can stop at `end`. Of a defect that's still open, only the S has
// to be inside the run.
fn Run.seen_until(self, end: Distance, line: Int) -> Stretch fails BadLog {
  claim if succeeds { result.start == @start and result.end == end }
  claim if succeeds {
    every each in @found { result.contains(each.observation.extent()) }
  }

  if end < @start { fail BadLog { line, problem: :ends_before_start } }
  seen = Stretch { start: @start, end }
  if @found.first_where(each => not seen.contains(each.observation.extent())) is some(stray) {
    opens_inside = @start <= stray.observation.start.distance <= end
    blamed = if opens_inside and stray.closing_line is some(closing) { closing } else { stray.line }
    fail BadLog { line: blamed, problem: :outside_run }
  }

  seen
}

// Returns what the run found. A defect that's still open ends at the STOP, since a crew that's
// blocked never sees its end.
fn Run.observations_in(self, seen: Stretch) -> List<Observation> {
  proved require every each in @found { seen.contains(each.observation.extent()) }
  claim are_kept_as(with_stop(@logged, seen.end), result)
  claim every each in result { seen.contains(each.extent()) }

  var all = @found.map(each => each.observation)
  for _, index in @open {
    invariant all.size == @found.size and every i, each in @logged {
      is_done = each.open_number() is some(number) and not _rest.has(number)
      kept = @found[i].observation
      all[i] == if is_done { ended_at(kept, Mark { distance: seen.end }) } else { kept }
    }

    all[index] = ended_at(@found[index].observation, Mark { distance: seen.end })
  }

  all
}

// The entries that have been read so far.
type Body {
  length: Distance,
  runs: List<Stretch> = [],
  observations: List<Observation> = [],
  current: Run? = none,
  marked_unseen: List<(Stretch, Int)> = [],            // Each has its line.
  finished: ProofOnly<List<Logged>> = proof_only([]),  // The lines of `observations`.
}
  claim are_kept_as(@finished, @observations)
  claim every run in @runs { run.end <= @length }
  claim every each in @observations { is_inside_one(@runs, each.extent()) }

spec fn Body.logged(self) -> [Logged] {
  if @current is some(run) { @finished + run.logged } else { @finished }
}

fn Body.add(edit self, entry: Entry, line: Int) fails BadLog {
  spec before = (old self).logged()
  spec started = old @current?.start
  claim @length == old @length
  claim if succeeds {
    @marked_unseen
      == if entry is :unseen(gap) { old @marked_unseen + [(gap, line)] } else { old @marked_unseen }
  }

  claim if succeeds {
    @logged() == match entry {
      :coded(coded) => with_line(before, coded)
      :stop(end) => with_stop(before, end)
      :start(_) | :unseen(_) => before
    }
  }

  claim if succeeds {
    match entry {
      :start(start) => @current?.start == start and @runs == old @runs
      :stop(end) => @current is none
        and started is some(start)
        and start <= end
        and @runs == old @runs + [Stretch { start, end }]
      :coded(_) | :unseen(_) => @current?.start == started and @runs == old @runs
    }
  }

  if entry.distance() > @length { fail BadLog { line, problem: :beyond_pipe } }

  match entry {
    :start(start) => {
      if @current is some(run) { fail BadLog { line: run.line, problem: :never_stopped } }
      @current = Run { start, line }
    }
    :coded(coded) => {
      edit run = @current else fail BadLog { line, problem: :outside_run }
      run.add(coded, line) catch problem { fail BadLog { line, problem } }
    }
    :stop(end) => {
      run = @current.take() else fail BadLog { line, problem: :outside_run }
      seen = run.seen_until(end, line)
      @runs.push(seen)
      @observations.append(run.observations_in(seen))
      @finished = proof_only(@finished + with_stop(run.logged, end))
    }
    :unseen(gap) => @marked_unseen.push((gap, line))
  }
}

// The runs decide what was unseen. An UNSEEN line that disagrees can't just be skipped, or the
// stretch that it warns of would be shown as sound.
fn check_unseen(marked: [(Stretch, Int)], gaps: [Stretch]) fails BadLog {
  claim if succeeds {
    every each in marked { is_inside_one(gaps, each.0) }
  }

  for (part, line) in marked {
    if stretch.enclosing(gaps, part) is none {
      fail BadLog { line, problem: :unseen_but_not_a_gap }
    }
  }
}
