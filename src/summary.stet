// The first phase: a thread reads one chunk of the log, knowing nothing of the others, and sums up
// its piece of each ticket's history.
import ./calendar { Calendar }
import ./clock { Lanes, Span }
import ./index { Index }
import ./lines { Action, Priority }
import ./scanner { Event, Outline, Scanner }

// All that one chunk says about one ticket, apart from its handoffs. `priority` is the last one
// that the chunk gave it.
pub data Piece { ticket: Int, span: Span, priority: Priority?, starts_with_open: Bool }

// The ticket of the piece at position `piece` went to the team of an action, when its span had
// counted `worked`. Only the join can tell whether that team had it already.
pub data Assignment { piece: u32, action: u32, worked: Lanes }

// A chunk's pieces for one shard, and their assignments in the log's order.
pub data Part { pieces: List<Piece>, assignments: List<Assignment> }

// `parts` has an item for each shard.
pub data Summary { outline: Outline, parts: List<Part> }

// Summarizes a chunk that's in memory. It has to consist of whole lines.
pub fn Summary.of(chunk: [u8], calendar: Calendar) -> Summary {
  var scanner = Scanner()
  scanner.scan(chunk, calendar)
  Summary.of_scanned(scanner)
}

pub fn Summary.of_scanned(scanner: Scanner) -> Summary {
  parts = scanner.shards.map(events => summarize(events, scanner.outline.actions))
  Summary { outline: scanner.outline, parts }
}

// One shard's share of a chunk is small enough for all of this to stay in the nearest cache.
fn summarize(events: [Event], actions: [Action]) -> Part {
  var pieces = List<Piece>(), assignments = List<Assignment>(), seen = Index(2 * events.size)
  pieces.reserve(events.size / 2)
  assignments.reserve(events.size / 2)
  for event in events {
    action = actions[event.action]
    position =
      seen.find_or_add(index.hash(u64(event.ticket)), at => pieces[at].ticket == event.ticket)
    if position == pieces.size {
      pieces.push(Piece {
        ticket: event.ticket,
        span: Span.empty(event.at),
        priority: none,
        starts_with_open: action.kind == :open,
      })
    }

    edit piece = pieces[position]
    piece.span.add(action.kind, event.at)
    piece.priority = action.priority else piece.priority
    if action.team is not none {
      assignments.push(Assignment {
        piece: position,
        action: event.action,
        worked: piece.span.worked,
      })
    }
  }

  Part { pieces, assignments }
}
