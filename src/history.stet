// The rules for one ticket, an event at a time, with no chunks, meters or shelves. None of this
// runs. The claims in the other modules say that they keep to it.
import ./clock { Clock, Minute, Status }
import ./events { Event, TicketNumber }
import ./lines { Priority }
import ./teams { Handoff, Team, no_team }

// One team's turn with a ticket, and the handoff that began it.
pub spec data Stay { handoff: Handoff, minutes: Int }

// `stay` is the minutes of the stay that's going on, and `ended` has those before it.
pub spec data Life {
  number: TicketNumber,
  clock: Clock,
  priority: Priority?,
  teams: List<Team>,
  stay: Int,
  ended: List<Stay>,
}

// What's left of a ticket once its teams have been credited.
pub spec data Standing {
  number: Int,
  status: Status,
  worked: u32,
  waited: u32,
  priority: Priority,
  teams: List<Team>,
}

pub spec fn Standing.waited_after(self, minutes: Int) -> Int {
  @waited + (if @status == :waiting { minutes } else { 0 })
}

// How many of the next minutes belong to the stays that a handoff began.
pub spec fn Standing.share_of(self, minutes: Int, handoff: Handoff) -> Int {
  if @status == :working and last_handoff_of(@teams) == handoff { minutes } else { 0 }
}

// Before its first event.
pub spec fn Life.new(number: TicketNumber) -> Life {
  Life { number, clock: Clock.unopened(0), priority: none, teams: [], stay: 0, ended: [] }
}

pub spec fn last_handoff_of(teams: [Team]) -> Handoff {
  (
    if teams.size > 1 { teams[teams.size - 2] } else { no_team },
    if teams.size > 0 { teams[teams.size - 1] } else { no_team },
  )
}

pub spec fn Life.handoff(self) -> Handoff { last_handoff_of(@teams) }

// Lets time pass with no event.
pub spec fn Life.at(self, now: Minute) -> Life {
  later = @clock.at(max(now, @clock.now))
  Life { ..self, clock: later, stay: @stay + later.worked - @clock.worked }
}

pub spec fn Life.given_to(self, team: Team) -> Life {
  if team == no_team or team == @handoff().1 { return self }
  if @teams.is_empty() { return Life { ..self, teams: [team] } }

  ended = @ended + [Stay { handoff: @handoff(), minutes: @stay }]
  Life { ..self, teams: @teams + [team], stay: 0, ended }
}

pub spec fn Life.after(self, event: Event) -> Life {
  life = @at(event.at).given_to(event.change.team)
  Life {
    ..life,
    clock: Clock {
      ..life.clock,
      status: clock.status_after(life.clock.status, event.change.kind()),
    },
    priority: event.change.priority() else life.priority,
  }
}

// Follows the ticket's own events in a log.
pub spec fn Life.through(self, log: [Event]) -> Life {
  claim result.number == @number

  last = log.last() else return self
  before = @through(log[..log.size - 1])
  if last.ticket == @number { before.after(last) } else { before }
}

// The minutes of the stays that a handoff began, leaving out the one that's going on.
pub spec fn Life.ended_minutes(self, handoff: Handoff) -> Int {
  @ended.sum(stay => if stay.handoff == handoff { stay.minutes } else { 0 })
}

pub spec fn Life.minutes(self, handoff: Handoff) -> Int {
  @ended_minutes(handoff) + (if @handoff() == handoff { @stay } else { 0 })
}

// A minute goes to the team that has the ticket if it's being worked on, and to no other, ever.
pub proof fn a_minute_goes_to_the_team_that_has_it(life: Life, now: Minute, handoff: Handoff) {
  require life.clock.now <= now
  claim life.at(now).minutes(handoff) - life.minutes(handoff)
    == if life.clock.status == :working and life.handoff() == handoff {
      now - life.clock.now
    } else {
      0
    }
}

// No event moves a minute from one team to another.
pub proof fn an_event_moves_no_minutes(life: Life, event: Event, handoff: Handoff) {
  require not life.teams.is_empty() or (life.stay == 0 and life.clock.status == :closed)
  claim life.after(event).minutes(handoff) == life.at(event.at).minutes(handoff)
}

pub proof fn the_stays_add_up_to_the_worked_time(number: TicketNumber, log: [Event]) {
  spec life = Life(number).through(log)
  claim life.ended.sum(stay => stay.minutes) + life.stay == life.clock.worked
}

pub proof fn a_log_can_be_cut_anywhere(life: Life, first: [Event], second: [Event]) {
  claim life.through(first + second) == life.through(first).through(second)
}
