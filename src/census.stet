// The last phase: once the log has ended, each thread counts a share of the tickets.
import ./clock { Clock, Minute }
import ./deadlines { LateTicket, Limits, is_later }
import ./lines { Priority }
import ./pairs { PairSums }
import ./ranking { Best }
import ./routes { Route, Routes }
import ./tallies { Sheet }

// What a command wants to know. It gets the `late_count` tickets that were latest.
pub data Question { limits: Limits, late_count: Size, counts_routes: Bool }

// `credited` is how much of the clock's worked time has been given to teams so far. The rest
// belongs to the route's last team.
pub data Ticket { number: Int, clock: Clock, route: Route, credited: u32, priority: Priority }

// Late tickets, with the latest first, and the long routes among theirs.
pub data Latest { tickets: List<LateTicket>, routes: Routes }

// What one thread found. `stay_minutes` has just the time that hadn't been credited before.
pub data Outcome {
  still_open: Int,
  waited: Int,
  stay_minutes: PairSums,
  sheet: Sheet,
  latest: Latest,
}

pub type Census {
  question: Question,
  end: Minute,
  sheet: Sheet,
  worst: Best<LateTicket>,
  late_routes: Routes = Routes(),
  stay_minutes: PairSums = PairSums(),
  still_open: Int = 0,
  waited: Int = 0,
}

// `end` is the time of the log's last event.
pub fn Census.new(question: Question, end: Minute, tickets: Size, bin_count: Size) -> Census {
  require bin_count > 0

  Census { question, end, sheet: Sheet(tickets, bin_count), worst: Best(question.late_count) }
}

// Runs an open ticket's clock on to the end, and counts it. Its route comes from `book`.
pub inline fn Census.count(edit self, ticket: Ticket, book: Routes) {
  clock = ticket.clock.at(@end)
  overrun = @question.limits.overrun(ticket.priority, clock)
  if @question.counts_routes {
    @still_open += Int(clock.status != :closed)
    @waited += clock.waited
    if clock.worked != ticket.credited {
      @stay_minutes.add(book.last_handoff(ticket.route), clock.worked - ticket.credited)
    }

    if routes.is_short(ticket.route) {
      @sheet.add_short(ticket.route, clock.worked, overrun is not none)
    } else {
      @sheet.add_long(book.teams(ticket.route), clock.worked, overrun is not none)
    }
  }

  over = overrun else return
  var late = LateTicket {
    number: ticket.number,
    route: ticket.route,
    over,
    worked: clock.worked,
    waited: clock.waited,
    status: clock.status,
    priority: ticket.priority,
  }

  if @worst.bar() is some(bar) and not is_later(late, bar) { return }
  if not routes.is_short(late.route) { late.route = @late_routes.keep_long(book.teams(late.route)) }
  @worst.offer(late, is_later)
}

pub fn Census.finish(take self) -> Outcome {
  @sheet.close()
  Outcome {
    still_open: @still_open,
    waited: @waited,
    stay_minutes: take @stay_minutes,
    sheet: take @sheet,
    latest: Latest {
      tickets: @worst.into_sorted_by(deadlines.sort_latest_first),
      routes: take @late_routes,
    },
  }
}
