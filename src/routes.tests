// Teams on both sides of the line between small and large.
type Edge = Int where 0 <= it < 6

fn team_of(edge: Edge) -> Team { [Team(1), 2, 254, 255, 256, u32.max_value()][edge] }

test "a route gives its teams back, however many others there are" (paths: List<List<Edge>>) {
  var routes = Routes(), made = List<Route>()
  for path in paths {
    var route = no_route, last = no_team
    for edge in path {
      route = routes.extend(route, team_of(edge))
      expect routes.last_handoff(route) == (last, team_of(edge))
      last = team_of(edge)
    }

    made.push(route)
  }

  for k, path in paths {
    expect routes.teams(made[k]) == path.map(edge => team_of(edge))
  }
}

test "a route is short up to eight small teams" {
  team = each(Team(1), 254)
  var routes = Routes(), route = no_route
  for length in 1..=10 {
    route = routes.extend(route, team)
    expect is_short(route) == (length <= 8) and routes.teams(route) == List.filled(length, team)
  }
}

test "a long route's place is used again" {
  var routes = Routes()
  (first, second) = (routes.keep_long([300]), routes.keep_long([301]))
  expect routes.remove_long(first) == [300]
  expect routes.keep_long([302]) == first
  expect routes.teams(first) == [302] and routes.teams(second) == [301]
}
