// The second phase: a shard joins its tickets' pieces in the log's order. Every piece of a ticket
// comes to the same shard, so shards share nothing and need no locks.
part proofs/joining

import ./archive { Archive, Found, Place }
import ./census { Census, Question, Ticket }
import ./clock { Clock }
import ./events { TicketNumber }
import ./history { Life, Standing, Stays }
import ./index { Index }
import ./lines { Priority }
import ./pairs { PairSums }
import ./routes { Route, Routes, no_route }
import ./summary { Assignment, Part, Piece, assigned }
import ./teams { Handoff, Team, no_team }
import ./timesheet { Note, Timesheet }

const prefetch_distance = 24

// A ticket as far as it's known. It isn't whole if its history began before the log did.
type History {
  number: TicketNumber,
  clock: Clock,
  route: Route = no_route,
  credited: u32 = 0,
  priority: Priority? = none,
  is_whole: Bool,
  opened_in_period: Bool,
}

// Its ended stays have been credited, and so are left out.
spec fn History.life(self, book: Routes) -> Life {
  stays = Stays { teams: book.spelled(@route), began: @credited }
  Life { number: @number, clock: @clock, priority: @priority, stays }
}

// A closed ticket is kept too, since it may be reopened years later. `withdrawn` says where on the
// shelves its tickets came from. If it keeps a timesheet, `notes` has its tickets' handoff times,
// including those that were on a shelf.
pub type Shard {
  pub readonly left_out: Int = 0,
  pub readonly stay_minutes: PairSums = PairSums(),
  keeps_timesheet: Bool,
  notes: List<Note> = [],
  withdrawn: List<Place> = [],
  tickets: List<History> = [],
  by_number: Index = Index(),
  routes: Routes = Routes(),
}
  claim are_indexed(@tickets, @by_number) and have_own_routes(@tickets, @routes)

// No ticket has two histories.
spec fn are_indexed(tickets: [History], by_number: Index) -> Bool {
  by_number.hashes.size == tickets.size and every j, ticket in tickets {
    by_number.hashes[j] == index.hash(u64(ticket.number))
      and every i in 0..j { tickets[i].number != ticket.number }
  }
}

spec fn have_own_routes(tickets: [History], book: Routes) -> Bool {
  every j, ticket in tickets {
    book.has(ticket.route) and every i in 0..j {
      routes.is_short(ticket.route) or tickets[i].route != ticket.route
    }
  }
}

spec fn Shard.life(self, position: Int) -> Life {
  require 0 <= position < @tickets.size

  @tickets[position].life(@routes)
}

spec fn Shard.are_positions(self, positions: [u32], pieces: [Piece]) -> Bool {
  positions.size == pieces.size and every k, position in positions {
    position < @tickets.size and @tickets[position].number == pieces[k].ticket
  }
}

pub fn Shard.new(keeps_timesheet: Bool) -> Shard { Shard { keeps_timesheet } }

pub fn Shard.size(self) -> Size { @tickets.size }

// Joins the next part. A ticket that's new to the shard may have begun on the shelves.
pub fn Shard.join(edit self, part: Part, archive: Archive) {
  positions = @gather(part.pieces, archive)
  @carry_on(part, positions)
}

// Returns the position of each piece's ticket, and adds those that are new.
fn Shard.gather(edit self, pieces: [Piece], archive: Archive) -> List<u32> {
  spec before = old self
  claim @are_positions(result, pieces) and identical(@stay_minutes, before.stay_minutes)
  claim @tickets.size >= before.tickets.size
    and every k, ticket in before.tickets { @tickets[k] == ticket and @life(k) == before.life(k) }

  // A new ticket is as the archive has it. If it isn't there, its history starts with its piece.
  claim every k in before.tickets.size..@tickets.size {
    if archive.has(@tickets[k].number) {
      @tickets[k].is_from(archive, @routes)
    } else {
      any piece in pieces { @tickets[k] == History.new(piece) }
    }
  }

  // A ticket that isn't whole is counted as left out, once.
  claim @left_out
    == before.left_out + @tickets[before.tickets.size..].count(ticket => not ticket.is_whole)

  known = @tickets.size
  positions = @find_tickets(pieces)
  @take_over(known, archive)
  positions
}

fn History.new(piece: Piece) -> History {
  // It starts from nothing, as the rules say, and counts exactly if its first event is `open`.
  claim every book: Routes { result.life(book) == Life(piece.ticket).at(piece.span.first) }
  claim result.is_whole == piece.starts_with_open
  claim result.opened_in_period == piece.starts_in_period

  History {
    number: piece.ticket,
    clock: Clock.unopened(piece.span.first),
    is_whole: piece.starts_with_open,
    opened_in_period: piece.starts_in_period,
  }
}

spec fn History.is_from(self, archive: Archive, book: Routes) -> Bool {
  @is_whole
    and @credited == @clock.worked
    and @priority is some(priority)
    and any shelf in archive.shelves {
      shelf.now == @clock.now and shelf.tickets.has(Standing {
        number: @number,
        status: @clock.status,
        worked: @clock.worked,
        waited: @clock.waited,
        priority,
        teams: book.spelled(@route),
        opened_in_period: @opened_in_period,
      })
    }
}

fn Shard.carry_on(edit self, part: Part, positions: [u32]) {
  spec before = old self
  proved require before.are_positions(positions, part.pieces)
  claim @tickets.size == before.tickets.size and every k, ticket in @tickets {
    ticket.is_whole == before.tickets[k].is_whole
      and ticket.opened_in_period == before.tickets[k].opened_in_period
      and (positions.has(u32(k)) or @life(k) == before.life(k))
  }

  // Each ticket ends up as its piece says, which is as its events would have left it.
  claim every k, piece in part.pieces {
    spec was = before.life(positions[k])
    was.clock.now <= piece.span.first
      and (not before.tickets[positions[k]].is_whole
        or @life(positions[k]) == piece.carries(was, k, part.assignments).credited())
  }

  // The stays that end are credited, each to the handoff that began it, and nothing else is.
  claim every pair: Handoff {
    @stay_minutes.of(pair)
      == before.stay_minutes.of(pair)
        + before.ended_minutes(part, positions, part.assignments, pair)
  }

  for done, assignment in part.assignments {
    invariant @tickets.size == before.tickets.size and have_own_routes(@tickets, @routes)
    invariant every k, ticket in @tickets {
      ticket == History { ..before.tickets[k], route: ticket.route, credited: ticket.credited }
        and (positions.has(u32(k)) or ticket.life(@routes) == before.life(k))
    }

    invariant every k in 0..positions.size {
      spec ticket = @tickets[positions[k]]
      not ticket.is_whole
        or ticket.life(@routes).stays
          == before.stays_after(part, positions, k, part.assignments[..done]).credited()
    }

    invariant every pair: Handoff {
      @stay_minutes.of(pair)
        == before.stay_minutes.of(pair)
          + before.ended_minutes(part, positions, part.assignments[..done], pair)
    }

    proof one_more_assignment(before, part, positions, done)
    edit ticket = @tickets[positions[assignment.piece]]
    if not ticket.is_whole { continue }

    start = ticket.clock.at(part.pieces[assignment.piece].span.first)
    worked = start.worked + assignment.worked[Int(start.status)]
    if @keeps_timesheet
        and ticket.opened_in_period
        and @routes.is_handoff(ticket.route, assignment.team) {
      @notes.push(Note { position: positions[assignment.piece], worked })
    }

    ticket.give_to(assignment.team, worked, edit @routes, edit @stay_minutes)
  }

  // The clocks move last, as the assignments needed each ticket's status at the cut.
  spec given = @tickets
  for k, piece in part.pieces {
    invariant @tickets.size == given.size and every j, ticket in @tickets {
      ticket == History { ..given[j], clock: ticket.clock, priority: ticket.priority }
        and (positions[..k].has(u32(j)) or ticket == given[j])
    }

    invariant every j in 0..k {
      spec (was, ticket) = (given[positions[j]], @tickets[positions[j]])
      was.clock.now <= part.pieces[j].span.first
        and ticket.clock == was.clock.through(part.pieces[j].span)
        and ticket.priority == (part.pieces[j].priority else was.priority)
    }

    edit ticket = @tickets[positions[k]]
    ticket.clock = ticket.clock.through(piece.span)
    ticket.priority = piece.priority else ticket.priority
  }
}

inline fn History.give_to(
  edit self,
  team: Team,
  worked: u32,
  edit book: Routes,
  edit sums: PairSums,
) {
  spec stays = (old self).life(old book).stays.given_to(team, worked)
  proved require team != no_team and book.has(@route)
  claim self == History { ..old self, route: @route, credited: @credited } and book.has(@route)
  claim @life(book).stays == stays.credited()
  claim every pair: Handoff {
    sums.of(pair) == (old sums).of(pair) + stays.ended_minutes(pair)
  }

  claim every other: Route { other == old @route or book.kept(old book, other, @route) }

  handoff = book.last_handoff(@route)
  if handoff.1 == team { return }

  sums.add(handoff, worked - @credited)
  @credited = worked
  @route = book.extend(@route, team)
}

fn Shard.find_tickets(edit self, pieces: [Piece]) -> List<u32> {
  spec known = old @tickets.size
  claim @are_positions(result, pieces) and (old @tickets).is_prefix_of(@tickets)
  claim every k in known..@tickets.size {
    any piece in pieces { @tickets[k] == History.new(piece) }
  }

  var positions = List<u32>()
  positions.reserve(pieces.size)
  for k, piece in pieces {
    invariant positions.size == k and every j, position in positions {
      position < @tickets.size and @tickets[position].number == pieces[j].ticket
    }

    pieces.prefetch(k + 2 * prefetch_distance)
    if pieces.get(k + prefetch_distance) is some(later) {
      @by_number.prefetch(index.hash(u64(later.ticket)))
    }

    if pieces.get(k + prefetch_distance / 2) is some(soon) {
      @tickets.prefetch(@by_number.guess(index.hash(u64(soon.ticket))))
    }

    position = @by_number.find_or_add(
      index.hash(u64(piece.ticket)),
      at => @tickets[at].number == piece.ticket,
    )
    if position == @tickets.size { @tickets.push(History(piece)) }
    positions.push(position)
  }

  positions
}

// Gives the tickets from `first` on what the archive has of their histories.
fn Shard.take_over(edit self, first: Size, archive: Archive) {
  spec before = old self
  claim @tickets.size == before.tickets.size and every k, ticket in @tickets {
    ticket.number == before.tickets[k].number
      and if k >= first and archive.has(ticket.number) {
        ticket.is_from(archive, @routes)
      } else {
        ticket == before.tickets[k] and @life(k) == before.life(k)
      }
  }

  claim @left_out == before.left_out + @tickets[first..].count(ticket => not ticket.is_whole)

  all = archive.find(@tickets[first..].map(history => history.number))
  for done, found in all {
    invariant have_own_routes(@tickets, @routes)
    invariant @tickets.size == before.tickets.size and every k, ticket in @tickets {
      ticket.number == before.tickets[k].number
        and if (any j in 0..done { first + all[j].asked == k }) {
          ticket.is_from(archive, @routes)
        } else {
          ticket == before.tickets[k] and ticket.life(@routes) == before.life(k)
        }
    }

    Ticket { clock, credited, priority, opened_in_period, .. } = found.ticket
    route = if found.ticket.route == no_route {
      @routes.keep_long(found.long)
    } else {
      found.ticket.route
    }

    edit ticket = @tickets[first + found.asked]
    ticket = History {
      number: ticket.number,
      clock,
      route,
      credited,
      priority,
      is_whole: true,
      opened_in_period,
    }

    @withdrawn.push(found.place)
    for worked in archive.shelves[found.place.shelf].timesheet.handoff_times(found.place.position) {
      @notes.push(Note { position: u32(first + found.asked), worked })
    }
  }

  @left_out += @tickets[first..].count(history => not history.is_whole)
}

// Takes the tickets that it has taken over since the last call off the shelves.
pub fn Shard.withdraw_from(edit self, edit archive: Archive) {
  for place in @withdrawn.take() { archive.withdraw(place) }
}

spec fn History.counts(self, question: Question, book: Routes) -> Bool {
  @is_whole
    and @priority is some(priority)
    and question.chooses(@opened_in_period, priority, book.spelled(@route))
}

pub fn Shard.count_into(self, edit census: Census) {
  spec before = old census

  // Each whole ticket that's chosen has its last stay run to the end, for the team that has it.
  claim every pair: Handoff {
    not before.question.wants_tables
      or census.minutes(pair)
        == before.minutes(pair)
          + @tickets.sum(ticket => if ticket.counts(before.question, @routes) {
            ticket.life(@routes).at(before.end).minutes(pair)
          } else {
            0
          })
  }

  claim not before.question.wants_tables
    or census.subtotals.waited
      == before.subtotals.waited
        + @tickets.sum(ticket => if ticket.counts(before.question, @routes) {
          ticket.life(@routes).at(before.end).clock.waited
        } else {
          0
        })

  timesheet = Timesheet(@notes, @tickets.size)
  for position, history in @tickets {
    if not history.is_whole { continue }
    History { number, clock, route, credited, opened_in_period, .. } = history
    priority = history.priority else panic("opening a ticket gives it a priority")
    ticket = Ticket { number, clock, route, credited, priority, opened_in_period }
    if census.choose(ticket, @routes, timesheet, position) {
      census.count(ticket, @routes, timesheet.handoff_times(position))
    }
  }
}
