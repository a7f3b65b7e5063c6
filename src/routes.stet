// A tree of all the routes that tickets have taken. A route is a sequence of teams, and its parent
// is the same route without its last team. So a ticket holds its whole route in one number, and
// handing it off takes one lookup.
import ./index { Index }
import ./teams { Team }

pub type Route = u32

// The route of a ticket that no team has had yet.
pub const no_route: Route = 0

// `stays` counts the tickets that reached a route, and `stay_minutes` is their working time with
// its last team. The other fields are about the tickets that went no further, over their whole
// lives.
pub data Tally {
  stays: Int = 0,
  stay_minutes: Int = 0,
  tickets: Int = 0,
  worked: Int = 0,
  late: Int = 0,
}

pub data Node { parent: Route, team: Team, length: u32, tally: Tally }

// A route is a position in `nodes`, and comes after its parent.
pub type Routes { pub readonly nodes: List<Node>, children: Index }

pub fn Routes.new() -> Routes {
  var children = Index()
  _ = children.find_or_add(0, _ => false)  // This keeps position 0 for `no_route`.
  Routes { nodes: [Node { parent: no_route, team: 0, length: 0, tally: Tally {} }], children }
}

pub inline fn Routes.tally(self, route: Route) -> edit Tally { @nodes[route].tally }

pub inline fn Routes.ends_with(self, route: Route, team: Team) -> Bool {
  route != no_route and @nodes[route].team == team
}

// Returns the route that goes on from `parent` to `team`.
pub inline fn Routes.extend(edit self, parent: Route, team: Team) -> Route {
  hash = index.hash((u64(parent) << 32) | u64(team))
  route = @children.find_or_add(
    hash,
    at => at != no_route and @nodes[at].parent == parent and @nodes[at].team == team,
  )
  if route == @nodes.size {
    @nodes.push(Node { parent, team, length: @nodes[parent].length + 1, tally: Tally {} })
  }

  route
}

pub fn Routes.teams(self, route: Route) -> List<Team> {
  var teams = List<Team>(), at = route
  while at != no_route {
    teams.push(@nodes[at].team)
    at = @nodes[at].parent
  }

  teams.reverse()
  teams
}

// Adds another tree's routes and tallies, and returns the number that each of its routes has here.
pub fn Routes.absorb(edit self, other: Routes) -> List<Route> {
  var numbers: List<Route> = [no_route]
  for node in other.nodes[1..] {
    route = @extend(numbers[node.parent], node.team)
    numbers.push(route)

    edit tally = @tally(route)
    tally.stays += node.tally.stays
    tally.stay_minutes += node.tally.stay_minutes
    tally.tickets += node.tally.tickets
    tally.worked += node.tally.worked
    tally.late += node.tally.late
  }

  numbers
}

// `is_return` says that a route's last team had the ticket before, and `has_loop` that any did.
pub data Looping { is_return: Bool = false, has_loop: Bool = false }

// Returns an item for each route. Searching each route for its last team would take quadratic time
// on a ticket that bounces forever, so this walks the tree once, and counts the teams above it.
pub fn Routes.find_loops(self, team_count: Size) -> List<Looping> {
  var first_child = List.filled(@nodes.size, no_route)
  var next_sibling = List.filled(@nodes.size, no_route)
  for route in 1..@nodes.size {
    next_sibling[route] = replace(edit first_child[@nodes[route].parent], Route(route))
  }

  var found = List.filled(@nodes.size, Looping {})
  var visits = List.filled(team_count, 0)
  var at = no_route
  loop {
    child = first_child[at]
    if child != no_route {
      first_child[at] = next_sibling[child]
      is_return = visits[@nodes[child].team] > 0
      found[child] = Looping { is_return, has_loop: is_return or found[at].has_loop }
      visits[@nodes[child].team] += 1
      at = child
    } else if at != no_route {
      visits[@nodes[at].team] -= 1
      at = @nodes[at].parent
    } else {
      return found
    }
  }
}
