// The second phase: a shard joins its tickets' pieces in the log's order. Every piece of a ticket
// comes to the same shard, so shards share nothing and need no locks.
import ./clock { Clock, Minute }
import ./deadlines { LateTicket, Limits, is_later }
import ./index { Index }
import ./lines { Priority }
import ./ranking { Best }
import ./routes { Route, Routes, no_route }
import ./summary { Part, Piece }

const prefetch_distance = 24

// `credited` is how much of the clock's worked time has been given to teams so far. The rest
// belongs to the route's last team. A ticket isn't whole if its history began before the log did.
type Ticket {
  number: Int,
  clock: Clock,
  route: Route = no_route,
  credited: u32 = 0,
  priority: Priority? = none,
  is_whole: Bool,
}

// A closed ticket is kept too, since it may be reopened years later.
pub type Shard { tickets: List<Ticket>, by_number: Index, routes: Routes }

pub fn Shard.new() -> Shard { Shard { tickets: [], by_number: Index(), routes: Routes() } }

// Joins the next chunk's part.
pub fn Shard.join(edit self, part: Part) {
  positions = @find_tickets(part.pieces)

  for assignment in part.assignments {
    edit ticket = @tickets[positions[assignment.piece]]
    team = assignment.team
    if not ticket.is_whole or @routes.ends_with(ticket.route, team) { continue }

    start = ticket.clock.at(part.pieces[assignment.piece].span.first)
    ticket.credit(start.worked + assignment.worked[Int(start.status)], edit @routes)
    ticket.route = @routes.extend(ticket.route, team)
    @routes.tally(ticket.route).stays += 1
  }

  // The clocks move last, as the assignments needed each ticket's status at the cut.
  for k, piece in part.pieces {
    edit ticket = @tickets[positions[k]]
    ticket.clock = ticket.clock.through(piece.span)
    ticket.priority = piece.priority else ticket.priority
  }
}

// Returns the position of each piece's ticket, and adds those that are new.
fn Shard.find_tickets(edit self, pieces: [Piece]) -> List<u32> {
  List.filled_by(pieces.size, k => {
    pieces.prefetch(k + 2 * prefetch_distance)
    if pieces.get(k + prefetch_distance) is some(later) {
      @by_number.prefetch(index.hash(u64(later.ticket)))
    }

    if pieces.get(k + prefetch_distance / 2) is some(soon) {
      @tickets.prefetch(@by_number.guess(index.hash(u64(soon.ticket))))
    }

    piece = pieces[k]
    position = @by_number.find_or_add(
      index.hash(u64(piece.ticket)),
      at => @tickets[at].number == piece.ticket,
    )
    if position == @tickets.size {
      @tickets.push(Ticket {
        number: piece.ticket,
        clock: Clock.unopened(piece.span.first),
        is_whole: piece.starts_with_open,
      })
    }

    position
  })
}

// Gives the team that has the ticket all of its worked time that no team has been given yet.
inline fn Ticket.credit(edit self, worked: u32, edit routes: Routes) {
  routes.tally(@route).stay_minutes += worked - @credited
  @credited = worked
}

// What's left of some shards once the log has ended. `worst` has the tickets that were latest in
// each, in no order.
pub data Outcome {
  routes: Routes,
  left_out: Int = 0,
  still_open: Int = 0,
  waited: Int = 0,
  worst: List<LateTicket> = [],
}

// Runs the clocks of the open tickets on to `end`, and counts every ticket.
pub fn Shard.settle(take self, end: Minute, limits: Limits, worst_count: Size) -> Outcome {
  var outcome = Outcome { routes: take @routes }, worst = Best<LateTicket>(worst_count)
  for edit ticket in @tickets {
    if not ticket.is_whole {
      outcome.left_out += 1
      continue
    }

    clock = ticket.clock.at(end)
    ticket.credit(clock.worked, edit outcome.routes)
    outcome.still_open += Int(clock.status != :closed)
    outcome.waited += clock.waited

    edit tally = outcome.routes.tally(ticket.route)
    tally.tickets += 1
    tally.worked += clock.worked
    priority = ticket.priority else panic("opening a ticket gives it a priority")
    if limits.overrun(priority, clock) is some(over) {
      tally.late += 1
      worst.offer(
        LateTicket { number: ticket.number, priority, clock, over, route: ticket.route },
        is_later,
      )
    }
  }

  outcome.worst = worst.into_sorted(is_later)
  outcome
}

pub fn Outcome.absorb(edit self, other: Outcome) {
  numbers = @routes.absorb(other.routes)
  @left_out += other.left_out
  @still_open += other.still_open
  @waited += other.waited
  for late in other.worst {
    @worst.push(LateTicket { ..late, route: numbers[late.route] })
  }
}
