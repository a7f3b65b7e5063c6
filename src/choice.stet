// Which tickets a command is asked about. A ticket is judged once, when the log has ended.
import time
import zone { Zone }
import ./lines { Priority }
import ./period { Period }
import ./routes { Route, Routes }

// The options as they were given. An empty list rules out no ticket.
pub data Choice {
  from: time.Date? = none,
  to: time.Date? = none,
  priorities: List<Priority> = [],
  teams: List<Text> = [],
}

// Returns none if no date is given.
pub fn Choice.period(self, zone: Zone) -> Period? {
  if @from is none and @to is none { none } else { Period { from: @from, to: @to, zone } }
}

pub data UnknownTeam { name: Text }

// A choice apart from its period, with its teams numbered. Each Bool says whether that priority or
// team is wanted.
pub data Sieve { priorities: [Bool; 4], teams: List<Bool>? }

// A Team is a position in `names`, whose empty name stands for no team.
pub fn Choice.sieve(self, names: [Text]) -> Sieve {
  if @teams.first_where(name => name.is_empty() or not names.has(name)) is some(name) {
    fail UnknownTeam { name }
  }

  var priorities = [@priorities.is_empty(); 4]
  for priority in @priorities { priorities[Int(priority)] = true }
  teams = if @teams.is_empty() { none } else { names.map(name => @teams.has(name)) }
  Sieve { priorities, teams }
}

pub inline fn Sieve.passes(self, priority: Priority, route: Route, book: Routes) -> Bool {
  if not @priorities[Int(priority)] { return false }

  wanted = @teams else return true
  for k in 0..book.length(route) {
    if wanted[book.team(route, k)] { return true }
  }

  false
}

test "the first team that the log doesn't name is refused" {
  names: List<Text> = ["", "Desk", "Network"]
  unknown = each("desk", "", "Desk ")
  expect Choice { teams: ["Network", unknown, "Apps"] }.sieve(names) fails UnknownTeam(found)
    and found.name == unknown
}
