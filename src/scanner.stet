// Reads a chunk's lines, and passes on their events a batch at a time.
import ./calendar { Calendar, Second }
import ./events { Change, Events }
import ./familiar { Batch, Familiar, LineNumber }
import ./lines { Problem }
import ./period { Period }
import ./teams { Teams, no_team }

// Lines are numbered from 1. A scanner counts from the start of its chunk.
pub data BadLine { line: Int, problem: Problem }

// What's known about a chunk as a whole. `first` has the line and the time of its first event, and
// `last` is the time of its last. If there's a bad line, the rest describes what came before it.
pub data Outline {
  lines: Int = 0,
  events: Int = 0,
  first: (Int, Second)? = none,
  last: Second = 0,
  bad_line: BadLine? = none,
}

// `changes` has what the text of each action so far stands for.
pub type Scanner {
  pub readonly outline: Outline,
  changes: Map<List<u8>, Change>,
  familiar: Box<Familiar>,
  batch: Box<Batch>,
}

pub fn Scanner.new() -> Scanner {
  Scanner {
    outline: Outline {},
    changes: Map(),
    familiar: Box.of(Familiar()),
    batch: Box.of(Batch()),
  }
}

// Begins another chunk, and keeps the actions that it has learned.
pub fn Scanner.restart(edit self) {
  @outline = Outline {}
  @familiar.forget_time()
}

// Takes the chunk's next lines, which have to be whole unless they're too long. It reads nothing
// after a bad one.
pub fn Scanner.scan(
  edit self,
  text: [u8],
  calendar: Calendar,
  add: fn(Events),
  period: Period? = none,
) {
  var at = 0
  while at < text.size and @outline.bad_line is none {
    count = @batch.find_lines(text[at..])
    var line: LineNumber = 0
    while line < count and @outline.bad_line is none {
      end = @scan_events(text[at..], line, count, calendar)
      if period is some(given) { @mark_dates(text[at..], line, end, given) }
      if end > line { add(@batch.events(line, end)) }
      line = min(end + 1, count)
    }

    at += @batch.starts[count]
  }
}

// Marks those of the events just read that are outside the period. Their working time can't tell,
// as it stands still at night. Usually they're all of one day, and only the first is looked at.
fn Scanner.mark_dates(edit self, text: [u8], from: LineNumber, to: LineNumber, period: Period) {
  var line = from
  while line < to {
    at = lines.time_of(text[@batch.starts[line]..])
    turn = period.next_turn(at)
    end = if @outline.last < turn {
      to
    } else {
      line + @batch.starts[line..to].partition_point(start => lines.time_of(text[start..]) < turn)
    }

    if not period.has(at) { @batch.put_outside_period(line, end) }
    line = end
  }
}

// Reads the batch's lines from `from` on, and returns the first that has no event, or `to`.
fn Scanner.scan_events(
  edit self,
  text: [u8],
  from: LineNumber,
  to: LineNumber,
  calendar: Calendar,
) -> LineNumber {
  var line = from
  while line < to {
    end = @familiar.read(text, line, to, edit @batch)
    if end > line {
      @outline.lines += end - line
      @outline.events += end - line
      @outline.last = @familiar.last_time()
    }

    if end == to { break }

    @outline.lines += 1
    line_text = text[@batch.starts[end]..@batch.starts[end + 1] - 1]
    has_event = @scan_line(line_text, end, calendar) catch problem {
      @outline.bad_line = BadLine { line: @outline.lines, problem }
      false
    }

    if not has_event { return end }
    line = end + 1
  }

  to
}

// The plain path. It returns false for a blank line or a header.
fn Scanner.scan_line(edit self, text: [u8], number: LineNumber, calendar: Calendar) -> Bool {
  line = lines.parse_line(text) else return false
  change = @change_of(line.action)
  if line.at < @outline.last { fail Problem.out_of_order }

  if @outline.first is none { @outline.first = (@outline.lines, line.at) }
  @outline.last = line.at
  @outline.events += 1
  @familiar.learn(text, line.at, change, calendar)
  @batch.set(number, line.ticket, calendar.working_minute(line.at), change)
  true
}

fn Scanner.change_of(edit self, text: [u8]) -> Change {
  if @changes.get(text) is some(known) { return known }

  action = lines.parse_action(text)
  team = if action.team is some(name) { Teams.number(name) } else { no_team }
  change = Change(action.kind, team, action.priority)
  @changes.put(text, change)
  change
}
