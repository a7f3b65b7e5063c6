// The rules for one ticket, an event at a time, with no chunks, meters or shelves. None of this
// runs. The claims in the other modules say that they keep to it.
import ./clock { Clock, Minute, Status }
import ./events { Event, TicketNumber }
import ./lines { Priority }
import ./teams { Handoff, Team, no_team }

// One team's turn with a ticket, and the handoff that began it.
pub spec data Stay { handoff: Handoff, minutes: Int }

// The teams that a ticket has been to. The last stay began when it had been worked on for `began`.
pub spec data Stays { teams: List<Team> = [], began: u32 = 0, ended: List<Stay> = [] }

pub spec data Life { number: TicketNumber, clock: Clock, priority: Priority?, stays: Stays }

// What's left of a ticket once its teams have been credited.
pub spec data Standing {
  number: Int,
  status: Status,
  worked: u32,
  waited: u32,
  priority: Priority,
  teams: List<Team>,
  opened_in_period: Bool,
}

pub spec fn Standing.waited_after(self, minutes: Int) -> Int {
  @waited + (if @status == :waiting { minutes } else { 0 })
}

// How many of the next minutes belong to the stays that a handoff began.
pub spec fn Standing.share_of(self, minutes: Int, handoff: Handoff) -> Int {
  if @status == :working and last_handoff_of(@teams) == handoff { minutes } else { 0 }
}

// Before its first event.
pub spec fn Life.new(number: TicketNumber) -> Life {
  Life { number, clock: Clock.unopened(0), priority: none, stays: Stays {} }
}

pub spec fn last_handoff_of(teams: [Team]) -> Handoff {
  (
    if teams.size > 1 { teams[teams.size - 2] } else { no_team },
    if teams.size > 0 { teams[teams.size - 1] } else { no_team },
  )
}

pub spec fn Stays.handoff(self) -> Handoff { last_handoff_of(@teams) }

pub spec fn Stays.given_to(self, team: Team, worked: u32) -> Stays {
  if team == no_team or team == @handoff().1 { return self }

  stay = Stay { handoff: @handoff(), minutes: worked - @began }
  Stays { teams: @teams + [team], began: worked, ended: @ended + [stay] }
}

// A stay is forgotten once it has been credited.
pub spec fn Stays.credited(self) -> Stays { Stays { ..self, ended: [] } }
pub spec fn Life.credited(self) -> Life { Life { ..self, stays: @stays.credited() } }

// Lets time pass with no event.
pub spec fn Life.at(self, now: Minute) -> Life {
  Life { ..self, clock: @clock.at(max(now, @clock.now)) }
}

pub spec fn Life.after(self, event: Event) -> Life {
  now = @at(event.at).clock
  Life {
    number: @number,
    clock: Clock { ..now, status: clock.status_after(now.status, event.change.kind()) },
    priority: event.change.priority() else @priority,
    stays: @stays.given_to(event.change.team, now.worked),
  }
}

// Follows the ticket's own events in a log.
pub spec fn Life.through(self, log: [Event]) -> Life {
  claim result.number == @number
  claim if first_of(log, @number) is none { result == self }

  last = log.last() else return self
  before = @through(log[..log.size - 1])
  if last.ticket == @number { before.after(last) } else { before }
}

pub spec fn first_of(log: [Event], number: Int) -> Event? {
  claim (result is none) == every event in log { event.ticket != number }

  last = log.last() else return none
  first_of(log[..log.size - 1], number) else (if last.ticket == number { last } else { none })
}

// The minutes of the stays that a handoff began, leaving out the one that's going on.
pub spec fn Stays.ended_minutes(self, handoff: Handoff) -> Int {
  @ended.sum(stay => if stay.handoff == handoff { stay.minutes } else { 0 })
}

pub spec fn Life.minutes(self, handoff: Handoff) -> Int {
  @stays.ended_minutes(handoff)
    + (if @stays.handoff() == handoff { @clock.worked - @stays.began } else { 0 })
}

pub proof fn no_minute_counts_before_the_first_event(number: TicketNumber, now: Minute) {
  claim Life(number).at(now).clock.worked == 0 and Life(number).at(now).clock.waited == 0
}

// A minute goes to the team that has the ticket if it's being worked on, and to no other, ever.
pub proof fn a_minute_goes_to_the_team_that_has_it(life: Life, now: Minute, handoff: Handoff) {
  require life.clock.now <= now
  claim life.at(now).minutes(handoff) - life.minutes(handoff)
    == if life.clock.status == :working and life.stays.handoff() == handoff {
      now - life.clock.now
    } else {
      0
    }
}

// No event moves a minute from one team to another.
pub proof fn an_event_moves_no_minutes(life: Life, event: Event, handoff: Handoff) {
  claim life.after(event).minutes(handoff) == life.at(event.at).minutes(handoff)
}

pub proof fn the_stays_add_up_to_the_worked_time(number: TicketNumber, log: [Event]) {
  spec life = Life(number).through(log)
  claim life.stays.ended.sum(stay => stay.minutes) == life.stays.began
    and life.stays.began <= life.clock.worked
}

pub proof fn a_log_can_be_cut_anywhere(life: Life, first: [Event], second: [Event]) {
  claim life.through(first + second) == life.through(first).through(second)
}
