// A route is the teams that a ticket went to, in order. Nearly every route is short, and is held in
// one word, with a byte for each team and the last team lowest. So a handoff is just a shift.
import ./teams { Team, no_team }

pub type Route = u64

// The route of a ticket that no team has had yet.
pub const no_route: Route = 0

// A short route has only teams below this number.
pub const small_teams = 0xff

// Any other route is this plus a position in the `Routes` that made it.
const first_long: Route = u64(small_teams) << 56

pub inline fn is_short(route: Route) -> Bool { route < first_long }

pub inline fn short_length(route: Route) -> Int { (route.bit_width() + 7) / 8 }

// Returns the team that comes `back` places before the last, or `no_team`.
pub inline fn short_team(route: Route, back: Int) -> Team {
  require 0 <= back < 8

  Team(u8.wrap(route >> (8 * back)))
}

// Keeps the long routes of some tickets. Each belongs to one ticket, and changes in place.
pub type Routes { long: List<List<Team>> = [], unused: List<Route> = [] }

pub fn Routes.new() -> Routes { Routes {} }

// Returns a route's last team but one, and its last. Where there's none, that's `no_team`.
pub inline fn Routes.last_handoff(self, route: Route) -> (Team, Team) {
  if is_short(route) { return (short_team(route, 1), short_team(route, 0)) }

  teams = @long[Int(route - first_long)]
  (teams.get(teams.size - 2) else no_team, teams[teams.size - 1])
}

// Returns the route that goes on from `route` to `team`. A long `route` is used up.
pub inline fn Routes.extend(edit self, route: Route, team: Team) -> Route {
  require team != no_team

  if route >> 56 == 0 and team < small_teams {
    (route << 8) | u64(team)
  } else {
    @extend_long(route, team)
  }
}

fn Routes.extend_long(edit self, route: Route, team: Team) -> Route {
  long = if is_short(route) { @keep_long(@teams(route)) } else { route }
  @long[Int(long - first_long)].push(team)
  long
}

// Takes over the teams of a route that isn't short, such as one from another `Routes`.
pub fn Routes.keep_long(edit self, take teams: List<Team>) -> Route {
  route = @unused.pop() else first_long + u64(@long.size)
  @long.grow_to(Int(route - first_long) + 1, [])
  @long[Int(route - first_long)] = teams
  route
}

// Gives up a route that isn't short, and returns its teams.
pub fn Routes.remove_long(edit self, route: Route) -> List<Team> {
  @unused.push(route)
  @long[Int(route - first_long)].take()
}

pub fn Routes.teams(self, route: Route) -> List<Team> {
  if not is_short(route) { return @long[Int(route - first_long)] }

  length = short_length(route)
  List.filled_by(length, k => short_team(route, length - 1 - k))
}
