// The first phase: a thread reads one chunk of the log, knowing nothing of the others, and sums up
// its piece of each ticket's history.
import ./calendar { Calendar }
import ./clock { Lanes, Minute, Span }
import ./events { Change, Events }
import ./index { Index }
import ./lines { Priority }
import ./scanner { Outline, Scanner }
import ./teams { Team, no_team }

const shard_bits = 6
pub const shard_count = 1 << shard_bits

inline fn shard_of(ticket: Int) -> Int { Int(index.hash(u64(ticket)) >> (64 - shard_bits)) }

data Event { ticket: Int, at: Minute, change: Change }

// All that one chunk says about one ticket, apart from its handoffs. `priority` is the last one
// that the chunk gave it.
pub data Piece { ticket: Int, span: Span, priority: Priority?, starts_with_open: Bool }

// The ticket of the piece at position `piece` went to a team, when its span had
// counted `worked`. Only the join can tell whether that team had it already.
pub data Assignment { piece: u32, team: Team, worked: Lanes }

// A chunk's pieces for one shard, and their assignments in the log's order.
pub data Part { pieces: List<Piece>, assignments: List<Assignment> }

// `parts` has an item for each shard.
pub data Summary { outline: Outline, parts: List<Part> }

// Summarizes a chunk that's in memory. It has to consist of whole lines.
pub fn Summary.of(chunk: [u8], calendar: Calendar) -> Summary {
  var scanner = Scanner(), summarizer = Summarizer()
  scanner.scan(chunk, calendar, events => summarizer.add(events))
  summarizer.finish(scanner.outline)
}

// Takes a chunk's events in order, and sorts them into shards by ticket.
pub type Summarizer { shards: List<List<Event>> }

pub fn Summarizer.new() -> Summarizer {
  Summarizer { shards: List.filled_by(shard_count, _ => List<Event>()) }
}

pub fn Summarizer.add(edit self, events: Events) {
  for k, ticket in events.tickets {
    @shards[shard_of(ticket)].push(Event {
      ticket,
      at: events.minutes[k],
      change: events.changes[k],
    })
  }
}

pub fn Summarizer.finish(self, outline: Outline) -> Summary {
  Summary { outline, parts: @shards.map(events => summarize(events)) }
}

// One shard's share of a chunk is small enough for all of this to stay in the nearest cache.
fn summarize(events: [Event]) -> Part {
  var pieces = List<Piece>(), assignments = List<Assignment>(), seen = Index(2 * events.size)
  pieces.reserve(events.size / 2)
  assignments.reserve(events.size / 2)
  for event in events {
    change = event.change
    position =
      seen.find_or_add(index.hash(u64(event.ticket)), at => pieces[at].ticket == event.ticket)
    if position == pieces.size {
      pieces.push(Piece {
        ticket: event.ticket,
        span: Span.empty(event.at),
        priority: none,
        starts_with_open: change.kind == :open,
      })
    }

    edit piece = pieces[position]
    piece.span.add(change.kind, event.at)
    piece.priority = change.priority else piece.priority
    if change.team != no_team {
      assignments.push(Assignment { piece: position, team: change.team, worked: piece.span.worked })
    }
  }

  Part { pieces, assignments }
}
