// Which tickets a command is asked about. A ticket is judged once, when the log has ended.
import time
import zone { Zone }
import ./lines { Priority }
import ./period { Period }
import ./routes { Route, Routes }
import ./teams { Team, UnknownTeam, mark_teams }

// The options as they were given. An empty list rules out no ticket.
pub data Choice {
  from: time.Date? = none,
  to: time.Date? = none,
  priorities: List<Priority> = [],
  teams: List<Text> = [],
}

// Returns none if no date is given.
pub fn Choice.period(self, zone: Zone) -> Period? {
  if @from is none and @to is none { none } else { Period { from: @from, to: @to, zone } }
}

// A choice apart from its period, with its teams numbered. Each Bool says whether that priority or
// team is wanted.
pub data Sieve { priorities: [Bool; 4], teams: List<Bool>? }

pub spec fn Sieve.admits(self, priority: Priority, teams: [Team]) -> Bool {
  @priorities[Int(priority)]
    and if @teams is some(wanted) {
      any team in teams { team < wanted.size and wanted[team] }
    } else {
      true
    }
}

// A Team is a position in `names`, whose empty name stands for no team.
pub fn Choice.sieve(self, names: [Text]) -> Sieve {
  claim fails == any name in @teams { name.is_empty() or not names.has(name) }

  // A ticket has to pass each kind of option that's given, with any one of its values.
  claim if succeeds {
    every priority: Priority, teams: List<Team> {
      result.admits(priority, teams)
        == ((@priorities.is_empty() or @priorities.has(priority))
          and (@teams.is_empty()
            or any team in teams { team < names.size and @teams.has(names[team]) }))
    }
  }

  var priorities = [@priorities.is_empty(); 4]
  for done, priority in @priorities {
    invariant every other: Priority {
      priorities[Int(other)] == (@priorities.is_empty() or @priorities[..done].has(other))
    }

    priorities[Int(priority)] = true
  }

  teams = if @teams.is_empty() { none } else { mark_teams(@teams, names) }
  Sieve { priorities, teams }
}

pub inline fn Sieve.passes(self, priority: Priority, route: Route, book: Routes) -> Bool {
  claim result == @admits(priority, book.spelled(route))

  if not @priorities[Int(priority)] { return false }

  wanted = @teams else return true
  for k in 0..book.length(route) {
    if wanted[book.team(route, k)] { return true }
  }

  false
}

test "the first team that the log doesn't name is refused" {
  names: List<Text> = ["", "Desk", "Network"]
  unknown = each("desk", "", "Desk ")
  expect Choice { teams: ["Network", unknown, "Apps"] }.sieve(names) fails UnknownTeam(found)
    and found.name == unknown
}
