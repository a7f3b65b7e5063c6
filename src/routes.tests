type FewTeams = u32 where it < 4

fn Routes.add(edit self, teams: [FewTeams]) -> Route {
  var route = no_route
  for team in teams { route = @extend(route, team) }
  @tally(route).tickets += 1
  route
}

test "each route has one number, which gives its teams back" (paths: List<List<FewTeams>>) {
  var routes = Routes()
  for path in paths {
    route = routes.add(path)
    expect routes.teams(route) == path
    expect routes.add(path) == route
  }
}

test "a loop is a team that comes twice" (paths: List<List<FewTeams>>) {
  var routes = Routes()
  for path in paths { _ = routes.add(path) }
  for route, looping in routes.find_loops(4) {
    teams = routes.teams(Route(route))
    expect looping.has_loop == (Set.of(teams).size < teams.size)
    expect looping.is_return == (teams.count(team => team == teams.last()) > 1)
  }
}

test "absorbing a tree adds up the routes that both have" {
  var ours = Routes(), theirs = Routes()
  common = ours.add([0, 1])
  other = theirs.add([1, 0])
  again = theirs.add([0, 1])
  numbers = ours.absorb(theirs)
  expect numbers[again] == common and ours.tally(common).tickets == 2
  expect ours.teams(numbers[other]) == [1, 0] and ours.tally(numbers[other]).tickets == 1
}
