// The last phase: once the log has ended, each thread counts a share of the tickets.
import ./choice { Sieve }
import ./clock { Clock, Minute }
import ./deadlines { LateTicket, Limits, is_later }
import ./history { last_handoff_of }
import ./lines { Priority }
import ./pairs { PairSums }
import ./ranking { Best }
import ./routes { Route, Routes }
import ./suppliers { Suppliers }
import ./tallies { Sheet }
import ./teams { Handoff, Team, no_team }
import ./timesheet { Timesheet }

// What a command wants to know. It gets the `late_count` tickets that were latest. If it
// `wants_tables`, it also gets all that `report`'s tables need: the routes' tallies, and the
// teams', suppliers' and customer's minutes. With a `sieve`, it's only about the tickets that were
// opened in the period and pass.
pub data Question {
  limits: Limits,
  late_count: Size,
  wants_tables: Bool,
  sieve: Sieve? = none,
  suppliers: Suppliers? = none,
}

pub spec fn Question.chooses(
  self,
  opened_in_period: Bool,
  priority: Priority,
  teams: [Team],
) -> Bool {
  if @sieve is some(sieve) { opened_in_period and sieve.admits(priority, teams) } else { true }
}

// The minutes of a ticket that count against its limit.
spec fn Question.unpaused(self, clock: Clock, teams: [Team], handoff_times: [u32]) -> Int {
  suppliers = @suppliers else return clock.worked
  suppliers.own_minutes(teams, handoff_times + [clock.worked], teams.size)
}

// `credited` is how much of the clock's worked time has been given to teams so far. The rest
// belongs to the route's last team.
pub data Ticket {
  number: Int,
  clock: Clock,
  route: Route,
  credited: u32,
  priority: Priority,
  opened_in_period: Bool = true,
}

// Late tickets, with the latest first, and the long routes among theirs.
pub data Latest { tickets: List<LateTicket>, routes: Routes }

// The sums that are kept as tickets are counted, since no route's tally has them. All but the first
// are of the chosen tickets. `waited` is the customer's minutes.
pub data Subtotals {
  not_chosen: Int = 0,
  still_open: Int = 0,
  waited: Int = 0,
  with_suppliers: Int = 0,
}

pub fn Subtotals.add(edit self, other: Subtotals) {
  @not_chosen += other.not_chosen
  @still_open += other.still_open
  @waited += other.waited
  @with_suppliers += other.with_suppliers
}

// What one thread found. `stay_minutes` has just the time that hadn't been credited before, which
// is too little for a grid. `kept_minutes` has the rest of the time of the tickets that were
// chosen.
pub data Outcome {
  subtotals: Subtotals,
  stay_minutes: Map<(Team, Team), Int>,
  kept_minutes: PairSums,
  sheet: Sheet,
  latest: Latest,
}

type Overrun = u32 where it > 0

// A ticket that's less than `least_over` late can't be among the `worst`.
pub type Census {
  pub readonly question: Question,
  pub readonly end: Minute,
  sheet: Sheet,
  worst: Best<LateTicket>,
  least_over: Overrun = 1,
  late_routes: Routes = Routes(),
  stay_minutes: Map<(Team, Team), Int> = Map(),
  pub readonly kept_minutes: PairSums = PairSums(),
  pub readonly subtotals: Subtotals = Subtotals {},
}
  claim @least_over == if @worst.bar() is some(bar) { bar.over } else { 1 }

pub spec fn Census.minutes(self, pair: Handoff) -> Int { @stay_minutes.get(pair) else 0 }

// `end` is the time of the log's last event.
pub fn Census.new(question: Question, end: Minute, tickets: Size, bin_count: Size) -> Census {
  require bin_count > 0

  Census { question, end, sheet: Sheet(tickets, bin_count), worst: Best(question.late_count) }
}

// Returns whether a ticket is to be counted. If it's been chosen, its stays so far are credited
// from its `position` in the timesheet.
pub inline fn Census.choose(
  edit self,
  ticket: Ticket,
  book: Routes,
  timesheet: Timesheet,
  position: Size,
) -> Bool {
  claim result
    == @question.chooses(ticket.opened_in_period, ticket.priority, book.spelled(ticket.route))

  // Any other ticket counts for nothing, except as one that wasn't chosen.
  claim result or identical(self, Census { ..old self, subtotals: @subtotals })
  claim @subtotals
    == Subtotals { ..old @subtotals, not_chosen: old @subtotals.not_chosen + Int(not result) }
  claim identical(self, Census { ..old self, subtotals: @subtotals, kept_minutes: @kept_minutes })
  claim if succeeds and result and @question.sieve is not none and @question.wants_tables {
    credit_stays called
  }

  claim credit_stays.calls.size <= 1
  claim before credit_stays(_, credited, _, handoff_times) {
    credited == ticket and handoff_times == timesheet.handoff_times(position)
  }

  sieve = @question.sieve else return true
  if not (ticket.opened_in_period and sieve.passes(ticket.priority, ticket.route, book)) {
    @subtotals.not_chosen += 1
    return false
  }

  if @question.wants_tables {
    credit_stays(edit @kept_minutes, ticket, book, timesheet.handoff_times(position))
  }

  true
}

// The minutes that one handoff began, among a route's first stays. They ended at the times `ends`.
spec fn minutes_of(teams: [Team], ends: [u32], stays: Int, pair: Handoff) -> Int {
  if not (0 < stays <= min(teams.size, ends.size)) { return 0 }

  minutes = ends[stays - 1] - (if stays > 1 { ends[stays - 2] } else { 0 })
  minutes_of(teams, ends, stays - 1, pair)
    + pairs.share(minutes, last_handoff_of(teams[..stays]), pair)
}

// Shares out a ticket's `credited` time. Each of the `handoff_times` is when a stay ended.
fn credit_stays(edit sums: PairSums, ticket: Ticket, book: Routes, handoff_times: [u32]) {
  require book.length(ticket.route) == handoff_times.size + 1

  // Each stay is credited once, to the handoff that began it, and nothing else is.
  spec teams = book.spelled(ticket.route)
  spec ends = handoff_times + [ticket.credited]
  claim every pair: Handoff {
    sums.of(pair) == (old sums).of(pair) + minutes_of(teams, ends, teams.size, pair)
  }

  var from = no_team, began: u32 = 0
  for k in 0..handoff_times.size + 1 {
    invariant from == (if k == 0 { no_team } else { teams[k - 1] })
      and began == (if k == 0 { 0 } else { ends[k - 1] })
    invariant every pair: Handoff {
      sums.of(pair) == (old sums).of(pair) + minutes_of(teams, ends, k, pair)
    }

    (team, ended) = (book.team(ticket.route, k), handoff_times.get(k) else ticket.credited)
    sums.add((from, team), ended - began)
    (from, began) = (team, ended)
  }
}

// Runs an open ticket's clock on to the end, and counts it. Its route comes from `book`, and
// `handoff_times` is empty unless a timesheet was kept.
pub fn Census.count(edit self, ticket: Ticket, book: Routes, handoff_times: [u32]) {
  spec last = ticket.clock.at(old @end)
  spec handoff = last_handoff_of(book.spelled(ticket.route))
  claim @subtotals.still_open == old @subtotals.still_open + Int(last.status != :closed)
  claim if @question.wants_tables { @subtotals.waited == old @subtotals.waited + last.waited }

  // The time that's still to be credited goes to the team that has the ticket, and to no other.
  claim every pair: Handoff {
    if @question.wants_tables {
      @minutes(pair) - (old self).minutes(pair)
        == pairs.share(last.worked - ticket.credited, handoff, pair)
    }
  }

  // It's judged by its own priority, and by its clock as the log ends.
  claim before Census.count_settled(_, settled, _, times) {
    settled == Ticket { ..ticket, clock: last } and times == handoff_times
  }

  claim if succeeds { Census.count_settled called }

  clock = ticket.clock.at(@end)
  @subtotals.still_open += Int(clock.status != :closed)
  if @question.wants_tables and clock.worked != ticket.credited {
    @stay_minutes.get_or_insert(book.last_handoff(ticket.route), 0) += clock.worked
      - ticket.credited
  }

  @count_settled(Ticket { ..ticket, clock }, book, handoff_times)
}

// Counts a ticket whose clock won't run any more, and whose teams have been credited.
pub inline fn Census.count_settled(edit self, ticket: Ticket, book: Routes, handoff_times: [u32]) {
  claim every pair: Handoff { @minutes(pair) == (old self).minutes(pair) }
  claim @subtotals.waited
    == old @subtotals.waited + (if @question.wants_tables { ticket.clock.waited } else { 0 })

  // Its worked time is split between the desk's own teams and the suppliers.
  spec teams = book.spelled(ticket.route)
  spec own = (old @question).unpaused(ticket.clock, teams, handoff_times)
  spec theirs = ticket.clock.worked - own
  claim if succeeds and @question.wants_tables {
    @subtotals.with_suppliers == old @subtotals.with_suppliers + theirs
  }

  // A ticket that never went to a supplier is judged and listed as if there were none.
  claim if succeeds and @question.suppliers is some(suppliers) {
    theirs == 0 or (theirs > 0 and any team in teams { suppliers.has(team) })
  }

  // A ticket is counted as late exactly when it's over its limit, and only then can it be listed.
  spec limit = (old @question).limits.minutes[Int(ticket.priority)]
  claim before Sheet.add_short(_, _, minutes, is_late) {
    minutes == own and is_late == (minutes > limit)
  }

  claim before Sheet.add_long(_, _, minutes, is_late) {
    minutes == own and is_late == (minutes > limit)
  }

  claim Sheet.add_short.calls.size + Sheet.add_long.calls.size <= 1
  claim if succeeds and @question.wants_tables { Sheet.add_short called or Sheet.add_long called }
  claim before Best<LateTicket>.offer(_, late, _) {
    late.number == ticket.number
      and late.over > 0
      and limit + late.over == own
      and late.unpaused == own
      and late.paused == ticket.clock.waited + theirs
      and late.status == ticket.clock.status
      and late.priority == ticket.priority
  }

  // A late ticket is passed over only if it's less late than the last one on a full list.
  spec is_outdone = (old @worst).bar() is some(bar) and own - limit < bar.over
  claim if succeeds and own > limit and not is_outdone { Best<LateTicket>.offer called }

  Clock { status, worked, waited, .. } = ticket.clock
  with_suppliers: u32 = if @question.suppliers is some(suppliers) {
    suppliers.minutes(worked, ticket.route, book, handoff_times)
  } else {
    0
  }

  unpaused = worked - with_suppliers
  over = @question.limits.overrun(ticket.priority, unpaused) else 0
  if @question.wants_tables {
    @subtotals.waited += waited
    @subtotals.with_suppliers += with_suppliers
    if routes.is_short(ticket.route) {
      @sheet.add_short(ticket.route, unpaused, over > 0)
    } else {
      @sheet.add_long(book.teams(ticket.route), unpaused, over > 0)
    }
  }

  if over < @least_over { return }
  var late = LateTicket {
    number: ticket.number,
    route: ticket.route,
    over,
    unpaused,
    paused: waited + with_suppliers,
    status,
    priority: ticket.priority,
  }

  if not routes.is_short(late.route) { late.route = @late_routes.keep_long(book.teams(late.route)) }
  @worst.offer(late, is_later)
  if @worst.bar() is some(bar) { @least_over = bar.over }
}

pub fn Census.finish(take self) -> Outcome {
  @sheet.close()
  Outcome {
    subtotals: @subtotals,
    stay_minutes: take @stay_minutes,
    kept_minutes: take @kept_minutes,
    sheet: take @sheet,
    latest: Latest {
      tickets: @worst.into_sorted_by(deadlines.sort_latest_first),
      routes: take @late_routes,
    },
  }
}
