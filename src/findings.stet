// Turns a log's totals into the rows of the report. All times are in working minutes. Every
// ranking has a last tie-breaker, so its order depends only on the log.
import parallel
import ./census { Subtotals }
import ./deadlines { LateTicket, is_later }
import ./ledger { Extent, Totals }
import ./pairs { PairSums }
import ./ranking { Best }
import ./routes { no_route }
import ./tallies { Tally }
import ./teams { Team, no_team }

const bins_per_job = 16

// A stay lasts from when a team gets a ticket until it hands it off. Its minutes leave out waits on
// the customer, and no others, so a supplier has its own.
pub data TeamRow { name: Text, stays: Int = 0, minutes: Int = 0 }

// `minutes` is the time of the stays that these handoffs began. `returns` counts the handoffs to a
// team that had had the ticket before.
pub data HandoffRow { from: Text, to: Text, count: Int = 0, returns: Int = 0, minutes: Int = 0 }

// `minutes` is the tickets' unpaused time.
pub data RouteRow { teams: List<Text>, tickets: Int, late: Int, minutes: Int }

// `ticket.route` would mean nothing outside the totals, so it's cleared and its teams are spelled
// out.
pub data LateRow { ticket: LateTicket, teams: List<Text> }

// Apart from `events` and `left_out`, these are of the chosen tickets alone. Each minute of theirs
// is in just one of `unpaused` and the subtotals' `with_suppliers` and `waited`.
pub data Counts {
  events: Int = 0,
  tickets: Int = 0,
  left_out: Int = 0,
  looped: Int = 0,
  late: Int = 0,
  unpaused: Int = 0,
  subtotals: Subtotals = Subtotals {},
}

// `teams` has every team that had a ticket. Each other list has just its top rows.
pub data Findings {
  extent: Extent?,
  counts: Counts,
  teams: List<TeamRow>,
  routes: List<RouteRow>,
  loops: List<RouteRow>,
  handoffs: List<HandoffRow>,
  late: List<LateRow>,
}

pub fn Findings.of(totals: Totals, top: Size) -> Findings {
  survey = parallel.fold(
    totals.bin_count,
    totals.bin_count.ceil_div(bins_per_job),
    Survey(totals.team_names.size, top),
    (edit own, bin) => {
      tallies.for_each_route(
        totals.sheets,
        bin,
        (teams, tally) => own.add(teams, tally, totals.team_names),
      )
    },
    (edit own, take later) => own.absorb(later),
  )

  Findings {
    extent: totals.extent,
    counts: Counts {
      events: totals.events,
      tickets: survey.all.tickets,
      left_out: totals.left_out,
      looped: survey.looped,
      late: survey.all.late,
      unpaused: survey.all.unpaused,
      subtotals: totals.subtotals,
    },
    teams: busiest_teams(totals, survey),
    handoffs: costliest_handoffs(totals, survey, top),
    routes: survey.routes.into_sorted(is_commoner),
    loops: survey.loops.into_sorted(is_commoner),
    late: latest_tickets(totals, top),
  }
}

// What some routes add up to. `last_seen` has the latest route that each team was in, counting from
// 1, since searching a route for each team would take quadratic time on one that bounces forever.
type Survey {
  routes: Best<RouteRow>,
  loops: Best<RouteRow>,
  last_seen: List<Int>,
  route_count: Int = 0,
  all: Tally = Tally {},
  looped: Int = 0,
  stays: PairSums = PairSums(),
  returns: PairSums = PairSums(),
}

fn Survey.new(team_count: Size, top: Size) -> Survey {
  Survey { routes: Best(top), loops: Best(top), last_seen: List.filled(team_count, 0) }
}

inline fn Survey.add(edit self, teams: [Team], tally: Tally, names: [Text]) {
  @route_count += 1
  var from = no_team, has_loop = false
  for team in teams {
    @stays.add((from, team), tally.tickets)
    if replace(edit @last_seen[team], @route_count) == @route_count {
      @returns.add((from, team), tally.tickets)
      has_loop = true
    }

    from = team
  }

  @all.add(tally)
  offer_route(edit @routes, teams, tally, names)
  if has_loop {
    @looped += tally.tickets
    offer_route(edit @loops, teams, tally, names)
  }
}

fn Survey.absorb(edit self, take other: Survey) {
  @all.add(other.all)
  @looped += other.looped
  @stays.absorb(other.stays)
  @returns.absorb(other.returns)
  for row in other.routes.into_sorted(is_commoner) { @routes.offer(row, is_commoner) }
  for row in other.loops.into_sorted(is_commoner) { @loops.offer(row, is_commoner) }
}

inline fn offer_route(edit best: Best<RouteRow>, teams: [Team], tally: Tally, names: [Text]) {
  if best.bar() is some(bar) and (tally.tickets, tally.unpaused) < (bar.tickets, bar.minutes) {
    return
  }

  row = RouteRow {
    teams: teams.map(team => names[team]),
    tickets: tally.tickets,
    late: tally.late,
    minutes: tally.unpaused,
  }

  best.offer(row, is_commoner)
}

fn is_commoner(a: RouteRow, b: RouteRow) -> Bool {
  (-a.tickets, -a.minutes, a.teams.size, a.teams[..])
    < (-b.tickets, -b.minutes, b.teams.size, b.teams[..])
}

fn busiest_teams(totals: Totals, survey: Survey) -> List<TeamRow> {
  var rows = totals.team_names.map(name => TeamRow { name })
  survey.stays.for_each((from, to, count) => {
    rows[to].stays += count
    rows[to].minutes += totals.stay_minutes.get(from, to)
  })

  rows.retain(row => row.stays > 0)
  rows.sorted_by(row => (-row.minutes, row.name[..]))
}

fn costliest_handoffs(totals: Totals, survey: Survey, top: Size) -> List<HandoffRow> {
  var best = Best<HandoffRow>(top)
  survey.stays.for_each((from, to, count) => {
    minutes = totals.stay_minutes.get(from, to)
    if from == no_team or (best.bar() is some(bar) and minutes < bar.minutes) { return }

    names = totals.team_names
    returns = survey.returns.get(from, to)
    best.offer(
      HandoffRow { from: names[from], to: names[to], count, returns, minutes },
      is_costlier,
    )
  })

  best.into_sorted(is_costlier)
}

fn is_costlier(a: HandoffRow, b: HandoffRow) -> Bool {
  (-a.minutes, -a.count, a.from[..], a.to[..]) < (-b.minutes, -b.count, b.from[..], b.to[..])
}

fn latest_tickets(totals: Totals, top: Size) -> List<LateRow> {
  var best = Best<(LateTicket, Int)>(top)
  for share, latest in totals.latest {
    for ticket in latest.tickets { best.offer((ticket, share), (a, b) => is_later(a.0, b.0)) }
  }

  best.into_sorted((a, b) => is_later(a.0, b.0)).map(((ticket, share)) => LateRow {
    ticket: LateTicket { ..ticket, route: no_route },
    teams: totals.latest[share].routes.teams(ticket.route).map(team => totals.team_names[team]),
  })
}
