import unicode
import zone { Zone }
import ./calendar { Calendar }
import ./deadlines { Limits }
import ./office { Hours, Office }
import ./request { Request }
import ./scanner { Scanner }
import ./summary { Earlier, Sizes, Summarizer, Summary }

// A calendar in which every minute is a working minute.
pub fn always_open() -> Calendar {
  Calendar(Office(Hours { opens: 0, closes: 24 * 60 }, [true; 7], []), Zone.new_utc())
}

// Asks for a report on all the tickets, at a desk that's always open.
pub fn plain_request() -> Request {
  Request {
    calendar: always_open(),
    zone: Zone.new_utc(),
    limits: Limits { minutes: [0, 9, 90, 900] },
    late_count: 999,
    wants_tables: true,
  }
}

// Makes a log of lines such as "00:05,1,wait,,", on the first day of 1970.
pub fn log_of(events: [Str]) -> Text {
  events.map(event => "1970-01-01T{event[..5]}:00Z{event[5..]}\n").join("")
}

// Summarizes a chunk that's in memory. It has to consist of whole lines.
pub fn summary_of(
  chunk: [u8],
  request: Request,
  earlier: Earlier = :unordered,
  sizes: Sizes = Sizes {},
) -> Summary {
  keeping = request.keeping()
  var scanner = Scanner(), summarizer = Summarizer(earlier, keeping, sizes)
  scanner.scan(chunk, request.calendar, events => summarizer.add(events), keeping.period)
  summarizer.finish(scanner.outline)
}

// A team's name is drawn as a few of these, so that it's often on the edge of needing quotes, or
// has a character that can't be seen.
pub table Scrap | text: Str {
  letter        | "A"
  long_word     | "Telecommunications and Networks"
  accent        | "é"
  space         | " "
  arrow         | ">"
  handoff       | " > "
  equals        | "="
  plus          | "+"
  minus         | "-"
  at            | "@"
  bracket       | "("
  word          | "or"
  spaced_word   | " or "
  capitals      | "OR"
  hard_space    | "\u{a0}"
  no_width      | "\u{200b}"
  left_to_right | "\u{200e}"
  right_to_left | "\u{200f}"
  arabic_mark   | "\u{61c}"
}

pub data Name { first: Scrap, rest: [Scrap?; 3] }

pub fn Name.text(self) -> Text {
  text = @first.text + @rest[..].filter_map(scrap => scrap?.text).join("")
  if unicode.trim(text).is_empty() { "Desk" } else { unicode.trim(text) }
}
