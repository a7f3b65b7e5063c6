// Which tickets are late.
import ./clock { Clock, Status }
import ./lines { Priority }
import ./routes { Route }

// The unpaused working minutes that a ticket may take, for each priority from P1 on.
pub data Limits { minutes: [u32; 4] }

// `unpaused` has the minutes with the desk's own teams, and `paused` those with suppliers or
// waiting on the customer. The output calls them "worked" and "waited".
pub data LateTicket {
  number: Int,
  route: Route,
  over: u32,
  unpaused: u32,
  paused: u32,
  status: Status,
  priority: Priority,
}

// Returns the minutes by which a ticket is late, or none if it isn't.
pub fn Limits.overrun(self, priority: Priority, unpaused: u32) -> u32? {
  claim (result is not none) == (unpaused > @minutes[Int(priority)])
  claim if result is some(over) { @minutes[Int(priority)] + over == unpaused }

  limit = @minutes[Int(priority)]
  if unpaused > limit { unpaused - limit } else { none }
}

// However long the customer takes, or a ticket stays closed, that never makes it late.
pub proof fn a_pause_is_harmless(limits: Limits, priority: Priority, clock: Clock, later: u32) {
  require clock.status != :working, clock.now <= later
  claim limits.overrun(priority, clock.at(later).worked) == limits.overrun(priority, clock.worked)
}

pub fn is_later(a: LateTicket, b: LateTicket) -> Bool {
  a.over > b.over or (a.over == b.over and a.number < b.number)
}

// Sorts as `is_later` would. It's quickest if the tickets are in order of their numbers.
pub fn sort_latest_first(edit tickets: [LateTicket]) {
  if not tickets.is_sorted_by(ticket => ticket.number) {
    tickets.sort_by_int(ticket => ticket.number)
  }

  tickets.sort_by_int(ticket => -Int(ticket.over))
}

test "a ticket that takes exactly its limit is on time" {
  limits = Limits { minutes: [0, 60, 120, 240] }
  expect limits.overrun(:p2, 60) is none
  expect limits.overrun(:p2, 61) == 1
  expect limits.overrun(:p1, 60) == 60
}
