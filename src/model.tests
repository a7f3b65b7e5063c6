// A slow and obvious version of the whole analysis, written from README.md. It follows one ticket
// at a time through every minute of the log, and calls none of the program's code.
import time
import zone
import ./clock { Kind }
import ./findings { Counts, HandoffRow, RouteRow, TeamRow }

// The log starts ten minutes before the weekend, on Friday 2024-03-01.
const start_seconds = 1_709_336_400

// The desk is open from midnight to 23:50, Monday to Friday.
fn is_working(minute: Int) -> Bool {
  moment = Moment.from_seconds(start_seconds + 60 * minute)
  wall = time.time_of_day(moment)
  time.date(moment).weekday() <= 5 and wall.hour * 60 + wall.minute < 23 * 60 + 50
}

pub const limits: [u32; 4] = [0, 3, 8, 20]

pub type Few = Int where 0 <= it < 4

// With so few tickets and teams, random histories are long and full of loops.
pub data Step { gap: Few, ticket: Few, kind: Kind, team: Few, priority: Few }

pub data Entry { minute: Int, ticket: Int, kind: Kind, team: Text, priority: Int }

// Most tickets are opened first, or few would count. The weekend comes after 20 minutes, and
// passes in one gap.
pub fn entries_of(steps: [Step]) -> List<Entry> {
  var entries = List.filled_by(3, ticket => Entry {
    minute: 0,
    ticket,
    kind: :open,
    team: "Desk",
    priority: ticket + 1,
  })

  var minute = 0
  for step in steps {
    minute += step.gap
    if 20 <= minute < 30 { minute += 2 * 24 * 60 }
    team = ["Desk", "Apps", "Network", "Apps 2"][step.team]
    entries.push(Entry {
      minute,
      ticket: step.ticket,
      kind: step.kind,
      team,
      priority: step.priority,
    })
  }

  entries
}

pub fn Entry.line(self) -> Text {
  team = if @kind is :open | :assign { @team[..] } else { "" }
  priority = if @kind is :open | :priority { "P{@priority + 1}" } else { "" }
  "{zone.format("%FT%TZ", Moment.from_seconds(start_seconds + 60 * @minute))},{@ticket},{@kind.name},{team},{priority}\n"
}

// `stays` has each team that the ticket went to, with its minutes there.
data History {
  ticket: Int,
  stays: List<(Text, Int)> = [],
  priority: Int = 0,
  waited: Int = 0,
  is_open: Bool = false,
  is_waiting: Bool = false,
}

fn History.teams(self) -> List<Text> { @stays.map(stay => stay.0) }
fn History.worked(self) -> Int { @stays.sum(stay => stay.1) }
fn History.over(self) -> Int { @worked() - limits[@priority] }
fn has_loop(teams: [Text]) -> Bool { Set.of(teams).size < teams.size }

fn History.apply(edit self, entry: Entry) {
  if entry.kind is :open | :assign and @teams().last() != entry.team {
    @stays.push((entry.team, 0))
  }

  if entry.kind is :open | :priority { @priority = entry.priority }
  if entry.kind is :open | :reopen { @is_open = true }
  if entry.kind == :close { @is_open = false }
  if entry.kind is :close | :resume { @is_waiting = false }
  if entry.kind == :wait and @is_open { @is_waiting = true }
}

fn follow(ticket: Int, entries: [Entry], working_minutes: [Int]) -> History {
  var history = History { ticket }, left = entries.filter(entry => entry.ticket == ticket)
  for minute in working_minutes {
    while left.first() is some(next) and next.minute <= minute { history.apply(left.remove(0)) }
    if history.is_waiting {
      history.waited += 1
    } else if history.is_open {
      history.stays[history.stays.size - 1].1 += 1
    }
  }

  for entry in left { history.apply(entry) }
  history
}

// A late ticket is its number, its minutes over, its minutes waited and its route.
pub data Expected {
  counts: Counts,
  teams: List<TeamRow>,
  routes: List<RouteRow>,
  loops: List<RouteRow>,
  handoffs: List<HandoffRow>,
  late: List<(Int, Int, Int, List<Text>)>,
}

pub fn analyze(entries: [Entry], top: Size) -> Expected {
  working_minutes = List
    .filled_by(entries.last()?.minute else 0, minute => minute)
    .filter(minute => is_working(minute))
  tickets = Set.of(entries.map(entry => entry.ticket)).keys()
  histories = tickets
    .filter(ticket => entries.first_where(entry => entry.ticket == ticket)?.kind == :open)
    .map(ticket => follow(ticket, entries, working_minutes))

  var teams = Map<Text, TeamRow>()
  var routes = Map<List<Text>, RouteRow>()
  var handoffs = Map<(Text, Text), HandoffRow>()
  for history in histories {
    path = history.teams()
    edit route =
      routes.get_or_insert(path, RouteRow { teams: path, tickets: 0, late: 0, minutes: 0 })
    route.tickets += 1
    route.late += Int(history.over() > 0)
    route.minutes += history.worked()
    for k, (name, minutes) in history.stays {
      edit team = teams.get_or_insert(name, TeamRow { name })
      team.stays += 1
      team.minutes += minutes
      if k == 0 { continue }
      edit handoff =
        handoffs.get_or_insert((path[k - 1], name), HandoffRow { from: path[k - 1], to: name })
      handoff.count += 1
      handoff.returns += Int(path[..k].has(name))
      handoff.minutes += minutes
    }
  }

  late = histories
    .filter(history => history.over() > 0)
    .sorted_by(history => (-history.over(), history.ticket))
  ranked =
    routes.values().sorted_by(row => (-row.tickets, -row.minutes, row.teams.size, row.teams[..]))
  Expected {
    counts: Counts {
      events: entries.size,
      tickets: histories.size,
      left_out: tickets.size - histories.size,
      still_open: histories.count(history => history.is_open),
      looped: histories.count(history => has_loop(history.teams())),
      late: late.size,
      worked: histories.sum(history => history.worked()),
      waited: histories.sum(history => history.waited),
    },
    teams: teams.values().sorted_by(row => (-row.minutes, row.name[..])),
    routes: ranked.first_items(top),
    loops: ranked.filter(row => has_loop(row.teams)).first_items(top),
    handoffs: handoffs.values()
      .sorted_by(row => (-row.minutes, -row.count, row.from[..], row.to[..]))
      .first_items(top),
    late: late.first_items(top)
      .map(history => (history.ticket, history.over(), history.waited, history.teams())),
  }
}
