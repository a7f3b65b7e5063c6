// A route is the teams that a ticket went to, in order. Nearly every route is short, and is held in
// one word, with a byte for each team and the last team lowest. So a handoff is just a shift.
import ./history { last_handoff_of }
import ./teams { Handoff, Team, no_team }

pub type Route = u64

// The route of a ticket that no team has had yet.
pub const no_route: Route = 0

// A short route has only teams below this number.
pub const small_teams = 0xff

// Any other route is this plus a position in the `Routes` that made it.
const first_long: Route = u64(small_teams) << 56

pub inline fn is_short(route: Route) -> Bool { route < first_long }

pub inline fn short_length(route: Route) -> Int { (route.bit_width() + 7) / 8 }

// Returns the team that comes `back` places before the last, or `no_team`.
pub inline fn short_team(route: Route, back: Int) -> Team {
  require 0 <= back < 8

  Team(u8.wrap(route >> (8 * back)))
}

// Keeps the long routes of some tickets. Each belongs to one ticket, and changes in place.
pub type Routes { long: List<List<Team>> = [], unused: List<Route> = [] }
  // No place is given to two tickets.
  claim every route in @unused {
    not is_short(route) and route - first_long < @long.size and @long[route - first_long].is_empty()
  }
  claim every j in 0..@unused.size {
    every i in 0..j { @unused[i] != @unused[j] }
  }

// The teams that a route stands for. A long one that's been given up has none.
pub spec fn Routes.spelled(self, route: Route) -> [Team] {
  if is_short(route) { return spelled_short(route) }
  if route - first_long < @long.size { @long[route - first_long] } else { [] }
}

pub spec fn spelled_short(route: Route) -> [Team] {
  claim result.size == short_length(route)
  claim every k in 0..result.size { result[k] == short_team(route, result.size - 1 - k) }

  range_list(0, short_length(route)).map(k => short_team(route, short_length(route) - 1 - k))
}

pub spec fn Routes.has(self, route: Route) -> Bool {
  is_short(route) or not @spelled(route).is_empty()
}

// Says that a route has been left alone, and that `made` isn't the same long one.
pub spec fn Routes.kept(self, before: Routes, route: Route, made: Route) -> Bool {
  is_short(route)
    or not before.has(route)
    or (@spelled(route) == before.spelled(route) and route != made)
}

pub fn Routes.new() -> Routes { Routes {} }

// Returns a route's last team but one, and its last. Where there's none, that's `no_team`.
pub inline fn Routes.last_handoff(self, route: Route) -> Handoff {
  claim result == last_handoff_of(@spelled(route))

  if is_short(route) { return (short_team(route, 1), short_team(route, 0)) }

  teams = @long[Int(route - first_long)]
  (teams.get(teams.size - 2) else no_team, teams[teams.size - 1])
}

// Says whether giving a ticket to a team would end another team's stay.
pub inline fn Routes.is_handoff(self, route: Route, team: Team) -> Bool {
  holder = @last_handoff(route).1
  holder != no_team and holder != team
}

// Returns the route that goes on from `route` to `team`. A long `route` is used up.
pub inline fn Routes.extend(edit self, route: Route, team: Team) -> Route {
  require team != no_team
  claim @spelled(result) == (old self).spelled(route) + [team]
  claim every other: Route { other == route or @kept(old self, other, result) }

  if route < first_long >> 8 and team < small_teams {
    proof a_shift_adds_a_team(route, team)
    (route << 8) | u64(team)
  } else {
    @extend_long(route, team)
  }
}

fn Routes.extend_long(edit self, route: Route, team: Team) -> Route {
  claim @spelled(result) == (old self).spelled(route) + [team]
  claim every other: Route { other == route or @kept(old self, other, result) }

  if is_short(route) { return @keep_long(@teams(route) + [team]) }

  edit teams = @long[Int(route - first_long)]
  if teams.is_empty() { panic("a route that's been given up isn't used") }
  teams.push(team)
  route
}

proof fn a_shift_adds_a_team(route: Route, team: Team) {
  require route < first_long >> 8, 0 < team < small_teams

  spec longer = (route << 8) | u64(team)
  claim is_short(longer) and spelled_short(longer) == spelled_short(route) + [team]

  prove short_length(longer) == short_length(route) + 1 by bits
  prove short_team(longer, 0) == team by bits
  prove every back in 0..7 { short_team(longer, back + 1) == short_team(route, back) } by bits
}

// Takes over the teams of a route that isn't short, such as one from another `Routes`.
pub fn Routes.keep_long(edit self, take teams: List<Team>) -> Route {
  require not teams.is_empty()
  claim not is_short(result) and @spelled(result) == old teams
  claim every other: Route { @kept(old self, other, result) }

  route = @unused.pop() else first_long + u64(@long.size)
  @long.grow_to(Int(route - first_long) + 1, [])
  @long[Int(route - first_long)] = teams
  route
}

// Gives up a route that isn't short, and returns its teams.
pub fn Routes.remove_long(edit self, route: Route) -> List<Team> {
  claim result == (old self).spelled(route) and not result.is_empty() and @spelled(route).is_empty()
  claim every other: Route {
    other == route or @spelled(other) == (old self).spelled(other)
  }

  teams = @long[Int(route - first_long)].take()
  if teams.is_empty() { panic("a route is only given up once") }
  @unused.push(route)
  teams
}

pub fn Routes.teams(self, route: Route) -> List<Team> {
  claim result == @spelled(route)

  if not is_short(route) { return @long[Int(route - first_long)] }

  length = short_length(route)
  List.filled_by(length, k => short_team(route, length - 1 - k))
}

pub inline fn Routes.length(self, route: Route) -> Size {
  claim result == @spelled(route).size

  if is_short(route) { short_length(route) } else { @long[Int(route - first_long)].size }
}

// Returns a route's kth team, without copying the others.
pub inline fn Routes.team(self, route: Route, k: Size) -> Team {
  claim k < @spelled(route).size and result == @spelled(route)[k]

  if is_short(route) { return short_team(route, short_length(route) - 1 - k) }
  @long[Int(route - first_long)][k]
}
