// The first phase: a thread reads one chunk of the log, knowing little of the others, and sums up
// its piece of each ticket's history. A ticket that begins in the chunk is followed by a window,
// and ends up on a shelf. The window's strays are summed up as spans, which fit any earlier
// history.
part proofs/pieces

import system
import ./archive { Shelf }
import ./clock { Clock, Lanes, Span }
import ./events { Event, Events, TicketNumber }
import ./history { Life, Stays, first_of }
import ./index { Index }
import ./lines { Priority }
import ./pairs { PairSums }
import ./request { Keeping }
import ./scanner { Outline }
import ./teams { Team, no_team }
import ./window { Capacity, Window }

const shard_bits = 5
pub const shard_count = 1 << shard_bits

inline fn shard_of(ticket: Int) -> Int { Int(index.hash(u64(ticket)) >> (64 - shard_bits)) }

// All that one chunk says about one ticket, apart from its handoffs. `priority` is the last one
// that the chunk gave it.
pub data Piece {
  ticket: TicketNumber,
  span: Span,
  priority: Priority?,
  starts_with_open: Bool,
  starts_in_period: Bool,
}

// The ticket of the piece at position `piece` went to a team, when its span had
// counted `worked`. Only the join can tell whether that team had it already.
pub data Assignment { piece: u32, team: Team, worked: Lanes }

// A chunk's pieces for one shard, and their assignments in the log's order.
pub type Part { pub readonly pieces: List<Piece>, pub readonly assignments: List<Assignment> }
  claim fit_together(@pieces, @assignments)

pub spec fn fit_together(pieces: [Piece], assignments: [Assignment]) -> Bool {
  (every j, piece in pieces {
    piece.span.is_possible() and every i in 0..j { pieces[i].ticket != piece.ticket }
  })
    and every assignment in assignments {
      assignment.piece < pieces.size and assignment.team != no_team
    }
}

// Says that each ticket has a piece, which does what its events would to any earlier history.
pub spec fn sums_up(pieces: [Piece], assignments: [Assignment], log: [Event]) -> Bool {
  (every event in log {
    any piece in pieces { piece.ticket == event.ticket }
  }) and (every k, piece in pieces { piece.stands_for(k, assignments, log) })
}

pub spec fn Piece.stands_for(self, position: Int, assignments: [Assignment], log: [Event]) -> Bool {
  first_of(log, @ticket) is some(first)
    and @starts_with_open == first.change.is_open()
    and @starts_in_period == first.change.is_in_period
    and @span.first == first.at
    and @span.is_possible()
    and every life: Life {
      if life.number == @ticket and life.clock.now <= @span.first {
        life.through(log) == @carries(life, position, assignments)
      }
    }
}

// What the join makes of an earlier history and the piece at `position`.
pub spec fn Piece.carries(self, life: Life, position: Int, assignments: [Assignment]) -> Life {
  require @span.is_possible(), life.clock.now <= @span.first

  Life {
    number: life.number,
    clock: life.clock.through(@span),
    priority: @priority else life.priority,
    stays: assigned(life.stays, life.clock.at(@span.first), position, assignments),
  }
}

// Applies one piece's assignments to a ticket whose clock showed `start` as the piece began.
pub spec fn assigned(stays: Stays, start: Clock, piece: Int, assignments: [Assignment]) -> Stays {
  claim if every assignment in assignments { assignment.piece != piece } { result == stays }

  last = assignments.last() else return stays
  before = assigned(stays, start, piece, assignments[..assignments.size - 1])
  if last.piece != piece { return before }
  before.given_to(last.team, start.worked +% last.worked[Int(start.status)])
}

// Each of the `rounds` has a part for each shard. A ticket's pieces there come after all that's on
// the shelves about it. `highest` is the highest number that the chunk has or was told of.
pub data Summary {
  outline: Outline,
  shelves: List<Shelf>,
  stay_minutes: PairSums,
  highest: Int,
  rounds: List<List<Part>>,
}

pub type ChunkBytes = Size where it > 0

// These change only the speed and the memory. Tests make them small.
pub data Sizes {
  // How much of the log a thread takes at a time. Without it, the reader decides.
  chunk_bytes: ChunkBytes? = none,
  // How much of a file is read at a time. This much is still in the cache when it's scanned.
  block_bytes: Size = 128 << 10,
  // How much of a pipe is read at a time. This much is still in the cache when it's parsed.
  portion_bytes: Size = 512 << 10,
  // How many tickets the window holds. That's two months' at a large desk.
  window: Capacity = 1 << 20,
  // How many events it takes to get a good idea of the highest number so far.
  warm_up: Size = 2048,
  // How many strays are summed up at a time.
  round: Size = 1 << 16,
  // How many strays it's worth holding until the join, when they're more than a quarter of the
  // events.
  strays: Size = 1 << 21,
}

// What a thread knows about the tickets before its chunk. With `at_least`, it has to guess which
// tickets are new, and the join checks that. With `unordered`, it takes none for new.
pub type Earlier = highest(Int) | at_least(Int) | unordered

// Takes a chunk's events in order. `pending` has the strays since the last round, by shard.
pub type Summarizer {
  sizes: Sizes,
  window: Window,
  warm_up: Size,
  pending: List<List<Event>>,
  rounds: List<List<Part>> = [],
  events: Size = 0,
  pub readonly strays: Size = 0,
  next_round: Size,
}
  claim @window.is_settled()

pub fn Summarizer.new(earlier: Earlier, keeping: Keeping, sizes: Sizes) -> Summarizer {
  (highest, warm_up) = match earlier {
    :highest(number) => (number, 0)
    :at_least(number) => (number, sizes.warm_up)
    :unordered => (Int.max_value(), system.no_limit)
  }

  Summarizer {
    sizes,
    window: Window(highest, sizes.window, keeping.credits_teams, keeping.keeps_timesheet),
    warm_up,
    pending: List.filled_by(shard_count, _ => List<Event>()),
    next_round: sizes.round,
  }
}

pub spec fn Summarizer.highest(self) -> Int { @window.highest }

pub fn Summarizer.add(edit self, events: Events) {
  // The join relies on this to tell whether a later chunk was right about its new tickets.
  claim @highest() == window.highest_of((old self).highest(), events.tickets)

  edit pending = @pending
  var strays = 0
  if @events < @warm_up {
    @window.pass_over(events)
    for k in 0..events.tickets.size { add_stray(edit pending, events, k) }
    strays = events.tickets.size
  } else {
    @window.follow(events, k => {
      add_stray(edit pending, events, k)
      strays += 1
    })
  }

  @events += events.tickets.size
  @strays += strays
  if @strays >= @next_round { @end_round() }
}

inline fn add_stray(edit pending: [List<Event>], events: Events, k: Size) {
  ticket = events.tickets[k]
  pending[shard_of(ticket)].push(Event { ticket, at: events.minutes[k], change: events.changes[k] })
}

fn Summarizer.end_round(edit self) {
  @rounds.push(@pending.map(events => summarize(events)))
  for edit events in @pending { events.clear() }
  @next_round = @strays + @sizes.round
}

// Says that so few tickets are being followed that a long chunk's summary would be huge.
pub fn Summarizer.is_swamped(self) -> Bool { @strays > @sizes.strays + @events / 4 }

pub fn Summarizer.finish(take self, outline: Outline) -> Summary {
  claim result.highest == (old self).highest()

  @end_round()
  followed = @window.finish()
  Summary {
    outline,
    shelves: take followed.shelves,
    stay_minutes: take followed.stay_minutes,
    highest: followed.highest,
    rounds: take @rounds,
  }
}

// One shard's share of a chunk is small enough for all of this to stay in the nearest cache.
fn summarize(events: [Event]) -> Part {
  claim sums_up(result.pieces, result.assignments, events)

  var pieces = List<Piece>(), assignments = List<Assignment>(), seen = Index(2 * events.size)
  pieces.reserve(events.size / 2)
  assignments.reserve(events.size / 2)
  for done, event in events {
    invariant fit_together(pieces, assignments) and sums_up(pieces, assignments, events[..done])
    invariant seen.hashes.size == pieces.size
    invariant every k, piece in pieces { seen.hashes[k] == index.hash(u64(piece.ticket)) }

    spec (pieces_before, assignments_before) = (pieces, assignments)
    change = event.change
    position =
      seen.find_or_add(index.hash(u64(event.ticket)), at => pieces[at].ticket == event.ticket)
    if position == pieces.size {
      pieces.push(Piece {
        ticket: event.ticket,
        span: Span.empty(event.at),
        priority: none,
        starts_with_open: change.kind() == :open,
        starts_in_period: change.is_in_period,
      })
    }

    edit piece = pieces[position]
    piece.span.add(change.kind(), event.at)
    piece.priority = change.priority() else piece.priority
    if change.team != no_team {
      assignments.push(Assignment { piece: position, team: change.team, worked: piece.span.worked })
    }

    prove every k, other in pieces { other.stands_for(k, assignments, events[..done + 1]) } by {
      prove events[..done + 1] == events[..done] + [event]
      if k != position {
        other_events_are_no_matter(other, k, assignments_before, assignments, events[..done], event)
      } else {
        a_piece_takes_an_event(
          pieces_before.get(k),
          other,
          position,
          assignments_before,
          assignments,
          events[..done],
          event,
        )
      }
    }
  }

  // Parts are kept until the join, so they leave the spare room behind.
  Part { pieces: copy pieces[..], assignments: copy assignments[..] }
}
