// The second phase: a shard joins its tickets' pieces in the log's order. Every piece of a ticket
// comes to the same shard, so shards share nothing and need no locks.
import ./archive { Archive, Place }
import ./census { Census, Ticket }
import ./clock { Clock }
import ./index { Index }
import ./lines { Priority }
import ./pairs { PairSums }
import ./routes { Route, Routes, no_route }
import ./summary { Part, Piece }

const prefetch_distance = 24

// A ticket as far as it's known. It isn't whole if its history began before the log did.
type History {
  number: Int,
  clock: Clock,
  route: Route = no_route,
  credited: u32 = 0,
  priority: Priority? = none,
  is_whole: Bool,
}

// A closed ticket is kept too, since it may be reopened years later. `withdrawn` says where on the
// shelves its tickets came from.
pub type Shard {
  pub readonly left_out: Int = 0,
  pub readonly stay_minutes: PairSums = PairSums(),
  withdrawn: List<Place> = [],
  tickets: List<History> = [],
  by_number: Index = Index(),
  routes: Routes = Routes(),
}

pub fn Shard.new() -> Shard { Shard {} }

pub fn Shard.size(self) -> Size { @tickets.size }

// Joins the next part. A ticket that's new to the shard may have begun on the shelves.
pub fn Shard.join(edit self, part: Part, archive: Archive) {
  known = @tickets.size
  positions = @find_tickets(part.pieces)
  @take_over(known, archive)

  for assignment in part.assignments {
    edit ticket = @tickets[positions[assignment.piece]]
    handoff = @routes.last_handoff(ticket.route)
    if not ticket.is_whole or handoff.1 == assignment.team { continue }

    start = ticket.clock.at(part.pieces[assignment.piece].span.first)
    worked = start.worked + assignment.worked[Int(start.status)]
    @stay_minutes.add(handoff, worked - ticket.credited)
    ticket.credited = worked
    ticket.route = @routes.extend(ticket.route, assignment.team)
  }

  // The clocks move last, as the assignments needed each ticket's status at the cut.
  for k, piece in part.pieces {
    edit ticket = @tickets[positions[k]]
    ticket.clock = ticket.clock.through(piece.span)
    ticket.priority = piece.priority else ticket.priority
  }
}

// Returns the position of each piece's ticket, and adds those that are new.
fn Shard.find_tickets(edit self, pieces: [Piece]) -> List<u32> {
  List.filled_by(pieces.size, k => {
    pieces.prefetch(k + 2 * prefetch_distance)
    if pieces.get(k + prefetch_distance) is some(later) {
      @by_number.prefetch(index.hash(u64(later.ticket)))
    }

    if pieces.get(k + prefetch_distance / 2) is some(soon) {
      @tickets.prefetch(@by_number.guess(index.hash(u64(soon.ticket))))
    }

    piece = pieces[k]
    position = @by_number.find_or_add(
      index.hash(u64(piece.ticket)),
      at => @tickets[at].number == piece.ticket,
    )
    if position == @tickets.size {
      @tickets.push(History {
        number: piece.ticket,
        clock: Clock.unopened(piece.span.first),
        is_whole: piece.starts_with_open,
      })
    }

    position
  })
}

// Gives the tickets from `first` on what the archive has of their histories.
fn Shard.take_over(edit self, first: Size, archive: Archive) {
  edit added = @tickets[first..]
  for found in archive.find(added.map(history => history.number)) {
    Ticket { number, clock, credited, priority, .. } = found.ticket
    route = if found.ticket.route == no_route {
      @routes.keep_long(found.long)
    } else {
      found.ticket.route
    }

    added[found.asked] = History { number, clock, route, credited, priority, is_whole: true }
    @withdrawn.push(found.place)
  }

  @left_out += added.count(history => not history.is_whole)
}

// Takes the tickets that it has taken over since the last call off the shelves.
pub fn Shard.withdraw_from(edit self, edit archive: Archive) {
  for place in @withdrawn.take() { archive.withdraw(place) }
}

pub fn Shard.count_into(self, edit census: Census) {
  for history in @tickets {
    if not history.is_whole { continue }
    History { number, clock, route, credited, .. } = history
    priority = history.priority else panic("opening a ticket gives it a priority")
    census.count(Ticket { number, clock, route, credited, priority }, @routes)
  }
}
