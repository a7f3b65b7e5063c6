// The log's format: `time,ticket,event,team,priority` on each line.
import time
import unicode
import zone
import ./calendar { Second }
import ./clock { Kind }

pub const header = "time,ticket,event,team,priority"

// Not counting its LF. No more of a line than this has to be held to judge it.
pub const max_line_bytes = 1 << 20

pub type Priority = p1 | p2 | p3 | p4

pub fn Priority.label(self) -> Text { "P{Int(self) + 1}" }

// What a line says after its time and ticket. A log has few different ones.
pub data Action { kind: Kind, team: Text?, priority: Priority? }

// `action` is the rest of the line, which `parse_action` reads.
pub data Line { at: Second, ticket: Int, action: [u8] }

pub table Problem     | message: LogLine {
  too_long            | "expected a line of at most 1 MiB, which ends with LF or CR LF"
  columns             | "expected five columns: time,ticket,event,team,priority"
  time                | "expected a time from 1970 on, such as 2024-03-04T09:00:00Z"
  ticket              | "expected a ticket number, from 0 to 9223372036854775807"
  event               | "expected open, assign, priority, wait, resume, close or reopen"
  team                | "expected a team's name, in UTF-8, with no quotes, control characters or spaces around it"
  priority            | "expected a priority from P1 to P4"
  unexpected_team     | "only open and assign take a team"
  unexpected_priority | "only open and priority take a priority"
  out_of_order        | "this event is earlier than the one before it"
}

// Takes a line without its LF, and returns none if it's blank or a header. A header may come
// anywhere, so that exports can be put end to end.
pub fn parse_line(raw: [u8]) -> Line? {
  // The readers rely on this when they pass on just the start of a line that's too long.
  claim if raw.size > max_line_bytes { fails }

  if raw.size > max_line_bytes { fail Problem.too_long }

  line = raw.strip_suffix("\r") else raw
  if line.is_empty() or (line.strip_prefix("\u{feff}") else line) == header.bytes { return none }

  (time_text, some(after_time)) = line.cut(',') else fail Problem.columns
  (digits, some(action)) = after_time.cut(',') else fail Problem.columns
  at = parse_time(time_text) else fail Problem.time
  ticket = digits.parse_digits(10) else fail Problem.ticket
  Line { at, ticket, action }
}

// Returns the time of the line at the start of `text`, which has been accepted as an event.
pub fn time_of(text: [u8]) -> Second {
  parse_time(text.cut(',').0) else panic("the line was accepted")
}

// `time.parse` accepts many other forms, and this accepts just one.
fn parse_time(text: [u8]) -> Second? {
  if text.size != 20 or text[10] != 'T' or text[13] != ':' or text[16] != ':' or text[19] != 'Z' {
    return none
  }

  date = try time.Date.parse(text[..10])
  hour = try text[11..13].parse_digits_max(10, 23)
  minute = try text[14..16].parse_digits_max(10, 59)
  second = try text[17..19].parse_digits_max(10, 59)
  Second.of(((date.day_number() * 24 + hour) * 60 + minute) * 60 + second)
}

pub fn format_time(at: Second) -> Text { zone.format("%FT%TZ", Moment.from_seconds(at)) }

pub fn parse_action(text: [u8]) -> Action {
  [event, team, priority] = text.split(',').list() else fail Problem.columns
  kind = Kind.from_name(event.utf8() else fail Problem.event) else fail Problem.event

  takes_team = kind is :open | :assign
  takes_priority = kind is :open | :priority
  if not takes_team and not team.is_empty() { fail Problem.unexpected_team }
  if not takes_priority and not priority.is_empty() { fail Problem.unexpected_priority }

  Action {
    kind,
    team: if takes_team { parse_team(team) } else { none },
    priority: if takes_priority { parse_priority(priority) } else { none },
  }
}

// Names are printed without escapes, in tables and in CSV. One that's quoted or padded is refused,
// as it would otherwise count as a second team.
fn parse_team(text: [u8]) -> Text {
  name = text.utf8() else fail Problem.team
  if name.is_empty()
      or unicode.trim(name) != name
      or name.chars.any(c => c == '"' or (c.is_unsafe_to_print() and not is_direction_mark(c))) {
    fail Problem.team
  }

  name
}

// Hebrew and Arabic names often have one. Unlike the other direction controls, it opens no span
// that could run on past the name.
fn is_direction_mark(c: Char) -> Bool { c is '\u{200e}' | '\u{200f}' | '\u{61c}' }

fn parse_priority(text: [u8]) -> Priority {
  Priority.all.first_where(priority => priority.label().bytes == text) else fail Problem.priority
}
