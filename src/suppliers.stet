// A ticket's deadline doesn't run while an outside supplier has it. Until the log ends, a supplier
// is a team like any other, and so it keeps its stays and their minutes. Those are taken off a
// ticket's worked time just before it's judged, which leaves its unpaused time.
import ./routes { Route, Routes }
import ./teams { Team, mark_teams }

// Says whether each team is a supplier.
pub data Suppliers { teams: List<Bool> }

pub spec fn Suppliers.has(self, team: Team) -> Bool { team < @teams.size and @teams[team] }

// A Team is a position in `names`.
pub fn Suppliers.named(given: [Text], names: [Text]) -> Suppliers {
  claim fails == any name in given { name.is_empty() or not names.has(name) }
  claim if succeeds {
    every team: Team {
      result.has(team) == (team < names.size and given.has(names[team]))
    }
  }

  Suppliers { teams: mark_teams(given, names) }
}

// The length of the kth of the stays that ended at the times `ends`.
spec fn stay_length(ends: [u32], k: Int) -> Int {
  if not (0 <= k < ends.size) { return 0 }

  ends[k] - (if k > 0 { ends[k - 1] } else { 0 })
}

// The minutes that the desk's own teams had, among a route's first stays.
pub spec fn Suppliers.own_minutes(self, teams: [Team], ends: [u32], stays: Int) -> Int {
  if not (0 < stays <= teams.size) { return 0 }

  @own_minutes(teams, ends, stays - 1)
    + (if @has(teams[stays - 1]) { 0 } else { stay_length(ends, stays - 1) })
}

// Returns how many of a ticket's `worked` minutes were with suppliers. Each of the `handoff_times`
// is when a stay ended, in worked time, so none of a stay's minutes is the customer's as well.
pub fn Suppliers.minutes(
  self,
  worked: u32,
  route: Route,
  book: Routes,
  handoff_times: [u32],
) -> u32 {
  require book.length(route) == handoff_times.size + 1

  // Each worked minute is either a supplier's or one of the desk's own teams'.
  spec teams = book.spelled(route)
  spec ends = handoff_times + [worked]
  claim result <= worked and result + @own_minutes(teams, ends, teams.size) == worked
  claim if every team in teams { not @has(team) } { result == 0 }

  var theirs: u32 = 0, began: u32 = 0
  for k in 0..handoff_times.size + 1 {
    invariant began == (if k == 0 { 0 } else { ends[k - 1] })
    invariant began - theirs == @own_minutes(teams, ends, k)

    ended = handoff_times.get(k) else worked
    minutes = ended - began
    if @teams[book.team(route, k)] { theirs += minutes }
    began = ended
  }

  theirs
}

// However long the suppliers take, wherever they are in a route, its unpaused time is the same. So
// they never make a ticket late.
pub proof fn slow_suppliers_are_harmless(
  suppliers: Suppliers,
  teams: [Team],
  quick: [u32],
  slow: [u32],
  stays: Int,
) {
  require every k, team in teams {
    suppliers.has(team) or stay_length(quick, k) == stay_length(slow, k)
  }

  claim suppliers.own_minutes(teams, slow, stays) == suppliers.own_minutes(teams, quick, stays)
}

test "a supplier's stays are paused, whether first, last or between others" {
  suppliers = Suppliers.named(["Acme"], ["", "Desk", "Acme"])
  var book = Routes(), route = routes.no_route
  for team in [2, 1, 2, 1, 2] { route = book.extend(route, u32(team)) }
  expect suppliers.minutes(31, route, book, [1, 3, 7, 15]) == 1 + 4 + 16
}
