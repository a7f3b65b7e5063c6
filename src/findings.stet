// Turns a log's totals into the rows of the report. All times are in unpaused working minutes,
// apart from `waited`. Every ranking has a last tie-breaker, so its order depends only on the log.
import ./calendar { Second }
import ./deadlines { LateTicket }
import ./ledger { Totals }
import ./ranking { Best }
import ./routes { Looping, Route, no_route }
import ./teams { Team }

// A stay lasts from when a team gets a ticket until it hands it off.
pub data TeamRow { name: Text, stays: Int = 0, minutes: Int = 0 }

// `minutes` is the time of the stays that these handoffs began. `returns` counts the handoffs to a
// team that had had the ticket before.
pub data HandoffRow { from: Text, to: Text, count: Int = 0, returns: Int = 0, minutes: Int = 0 }

pub data RouteRow { teams: List<Text>, tickets: Int, late: Int, minutes: Int }

// `ticket.route` means nothing outside the totals, so its teams are spelled out.
pub data LateRow { ticket: LateTicket, teams: List<Text> }

pub fn LateRow.of(ticket: LateTicket, totals: Totals) -> LateRow {
  LateRow { ticket, teams: totals.names(ticket.route) }
}

pub data Counts {
  events: Int = 0,
  tickets: Int = 0,
  left_out: Int = 0,
  still_open: Int = 0,
  looped: Int = 0,
  late: Int = 0,
  worked: Int = 0,
  waited: Int = 0,
}

// `teams` has every team that had a ticket. Each other list has just its top rows.
pub data Findings {
  period: (Second, Second)?,
  counts: Counts,
  teams: List<TeamRow>,
  routes: List<RouteRow>,
  loops: List<RouteRow>,
  handoffs: List<HandoffRow>,
  late: List<LateRow>,
}

pub fn Findings.of(totals: Totals, top: Size) -> Findings {
  looping = totals.outcome.routes.find_loops(totals.team_names.size)
  Findings {
    period: totals.period,
    counts: count(totals, looping),
    teams: busiest_teams(totals),
    routes: commonest_routes(totals, top, _ => true),
    loops: commonest_routes(totals, top, route => looping[route].has_loop),
    handoffs: costliest_handoffs(totals, top, looping),
    late: totals.outcome.worst.first_items(top).map(ticket => LateRow.of(ticket, totals)),
  }
}

fn count(totals: Totals, looping: [Looping]) -> Counts {
  outcome = totals.outcome
  var counts = Counts {
    events: totals.events,
    left_out: outcome.left_out,
    still_open: outcome.still_open,
    waited: outcome.waited,
  }

  for route, node in outcome.routes.nodes {
    counts.tickets += node.tally.tickets
    counts.late += node.tally.late
    counts.worked += node.tally.worked
    if looping[route].has_loop { counts.looped += node.tally.tickets }
  }

  counts
}

fn busiest_teams(totals: Totals) -> List<TeamRow> {
  var rows = totals.team_names.map(name => TeamRow { name })
  for node in totals.outcome.routes.nodes[1..] {
    rows[node.team].stays += node.tally.stays
    rows[node.team].minutes += node.tally.stay_minutes
  }

  rows.retain(row => row.stays > 0)
  rows.sorted_by(row => (-row.minutes, row.name[..]))
}

fn commonest_routes(totals: Totals, top: Size, is_wanted: fn(Route) -> Bool) -> List<RouteRow> {
  nodes = totals.outcome.routes.nodes
  var best = Best<Route>(top)
  for position, node in nodes {
    route = Route(position)
    if node.tally.tickets > 0 and is_wanted(route) {
      best.offer(route, (a, b) => is_commoner(totals, a, b))
    }
  }

  best.into_sorted((a, b) => is_commoner(totals, a, b)).map(route => {
    tally = nodes[route].tally
    RouteRow {
      teams: totals.names(route),
      tickets: tally.tickets,
      late: tally.late,
      minutes: tally.worked,
    }
  })
}

// Lengths are compared before names, so that one very long route isn't spelled out over and over.
fn is_commoner(totals: Totals, a: Route, b: Route) -> Bool {
  (x, y) = (totals.outcome.routes.nodes[a], totals.outcome.routes.nodes[b])
  x_rank = (-x.tally.tickets, -x.tally.worked, x.length)
  y_rank = (-y.tally.tickets, -y.tally.worked, y.length)
  if x_rank != y_rank { x_rank < y_rank } else { totals.names(a) < totals.names(b) }
}

fn costliest_handoffs(totals: Totals, top: Size, looping: [Looping]) -> List<HandoffRow> {
  nodes = totals.outcome.routes.nodes
  var pairs = Map<(Team, Team), HandoffRow>()
  for route, node in nodes {
    if node.parent == no_route { continue }
    from = nodes[node.parent].team
    edit row = pairs.get_or_insert_by((from, node.team), () => HandoffRow {
      from: totals.team_names[from],
      to: totals.team_names[node.team],
    })

    row.count += node.tally.stays
    row.minutes += node.tally.stay_minutes
    if looping[route].is_return { row.returns += node.tally.stays }
  }

  var rows = pairs.values().sorted_by(row => (-row.minutes, -row.count, row.from[..], row.to[..]))
  rows.truncate(top)
  rows
}
