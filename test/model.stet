// A slow and obvious version of the whole analysis, written from README.md. It follows one ticket
// at a time through every minute of the log, and calls none of the program's code.
import shlex
import time
import tzdata
import zone
import /src/census { Subtotals }
import /src/choice { Choice }
import /src/clock { Kind }
import /src/deadlines { LateTicket }
import /src/findings { Counts, Findings, HandoffRow, LateRow, RouteRow, TeamRow }
import /src/lines { Priority }

// What the options say, and the second at which the log's minute 0 begins. `opens` and `closes` are
// in minutes after midnight, and the week starts on Monday.
pub data Desk {
  start: Int,
  zone: Text,
  opens: Int,
  closes: Int,
  week: [Bool; 7],
  holidays: List<time.Date>,
  limits: [u32; 4],
  suppliers: List<Text> = [],
}

// Its log starts ten minutes before the weekend, on Friday 2024-03-01.
pub fn friday_night() -> Desk {
  Desk {
    start: 1_709_336_400,
    zone: "UTC",
    opens: 0,
    closes: 23 * 60 + 50,
    week: [true, true, true, true, true, false, false],
    holidays: [],
    limits: [0, 3, 8, 20],
  }
}

pub fn Desk.options(self) -> Text {
  hours = [@opens, @closes][..].map(at => "{at / 60}:{(at % 60).zero_pad(2)}").join("-")
  names = ["mon", "tue", "wed", "thu", "fri", "sat", "sun"]
  days = List.filled_by(7, k => k).filter(k => @week[k]).map(k => names[k]).join(",")
  limits = @limits.map(limit => "{limit}m").join(",")
  holidays = @holidays.map(day => " --holiday {day}").join("")
  suppliers = @suppliers.map(name => " " + shlex.join(["--supplier", name])).join("")
  "--zone {@zone} --hours {hours} --days {days} --limits {limits}{holidays}{suppliers}"
}

// The arguments that ask for a choice.
pub fn arguments(choice: Choice) -> List<Text> {
  var words = List<Text>()
  if choice.from is some(first) { words.append(["--from", "{first}"]) }
  if choice.to is some(last) { words.append(["--to", "{last}"]) }
  for priority in choice.priorities { words.append(["--priority", "P{Int(priority) + 1}"]) }
  for team in choice.teams { words.append(["--team", team]) }
  words
}

// Looks at the desk's wall clock in each minute before `end`.
pub fn Desk.working_minutes(self, end: Size) -> List<Int> {
  desk_zone = tzdata.load(@zone) else panic("no such zone")
  List.filled_by(end, minute => minute).filter(minute => {
    wall = desk_zone.to_local(Moment.from_seconds(@start + 60 * minute))
    @week[wall.date.weekday() - 1]
      and not @holidays.has(wall.date)
      and @opens <= wall.time.hour * 60 + wall.time.minute < @closes
  })
}

pub type Few = Int where 0 <= it < 4

// With so few tickets and teams, random histories are long and full of loops.
pub data Step { gap: Few, ticket: Few, kind: Kind, team: Few, priority: Few }

// A made-up team's name. Some need quotes, though never the first two, and some differ from the one
// before by just a direction mark.
pub fn team_name(nth: Size) -> Text {
  match nth % 12 {
    2 => "Team > {nth}"
    4 => "{["=", "+", "-", "@", "("][nth / 12 % 5]}{nth}"
    6 => "Team {nth - 1}{["\u{200f}", "\u{200e}", "\u{61c}"][nth / 12 % 3]}"
    else => "Team {nth}"
  }
}

pub data Entry { minute: Int, second: Int = 0, ticket: Int, kind: Kind, team: Text, priority: Int }

// Most tickets are opened first, or few would count. The weekend comes after 20 minutes, and
// passes in one gap.
pub fn entries_of(steps: [Step]) -> List<Entry> {
  var entries = List.filled_by(3, ticket => Entry {
    minute: 0,
    ticket,
    kind: :open,
    team: "Desk",
    priority: ticket + 1,
  })

  var minute = 0
  for step in steps {
    minute += step.gap
    if 20 <= minute < 30 { minute += 2 * 24 * 60 }
    team = ["Desk", "Apps", "Network", "Apps 2"][step.team]
    entries.push(Entry {
      minute,
      ticket: step.ticket,
      kind: step.kind,
      team,
      priority: step.priority,
    })
  }

  entries
}

pub fn Entry.time(self, desk: Desk) -> Int { desk.start + 60 * @minute + @second }

pub fn Entry.line(self, desk: Desk) -> Text {
  team = if @kind is :open | :assign { @team[..] } else { "" }
  priority = if @kind is :open | :priority { "P{@priority + 1}" } else { "" }
  "{time_text(@time(desk))},{@ticket},{@kind.name},{team},{priority}\n"
}

fn time_text(second: Int) -> Text { zone.format("%FT%TZ", Moment.from_seconds(second)) }

// `stays` has each team that the ticket went to, with its minutes there. `opened` is the second of
// its first `open`. `unpaused` has the minutes in which its clock ran, and `waited` the customer's.
pub data History {
  ticket: Int,
  opened: Int? = none,
  stays: List<(Text, Int)> = [],
  priority: Int = 0,
  limit: u32 = 0,
  unpaused: Int = 0,
  with_suppliers: Int = 0,
  waited: Int = 0,
  is_open: Bool = false,
  is_waiting: Bool = false,
  is_with_supplier: Bool = false,
}

fn History.teams(self) -> List<Text> { @stays.map(stay => stay.0) }
fn History.over(self) -> Int { @unpaused - @limit }
fn has_loop(teams: [Text]) -> Bool { Set.of(teams).size < teams.size }

pub fn History.apply(edit self, entry: Entry, desk: Desk) {
  if entry.kind is :open | :assign and @teams().last() != entry.team {
    @stays.push((entry.team, 0))
    @is_with_supplier = desk.suppliers.has(entry.team)
  }

  if entry.kind is :open | :priority {
    (@priority, @limit) = (entry.priority, desk.limits[entry.priority])
  }

  if entry.kind == :open and @opened is none { @opened = entry.time(desk) }
  if entry.kind is :open | :reopen { @is_open = true }
  if entry.kind == :close { @is_open = false }
  if entry.kind is :close | :resume { @is_waiting = false }
  if entry.kind == :wait and @is_open { @is_waiting = true }
}

pub fn History.spend(edit self, minutes: Int) {
  if @is_waiting {
    @waited += minutes
  } else if @is_open {
    @stays[@stays.size - 1].1 += minutes
    if @is_with_supplier { @with_suppliers += minutes } else { @unpaused += minutes }
  }
}

fn follow(take left: List<Entry>, desk: Desk, working_minutes: [Int]) -> History {
  var history = History { ticket: left[0].ticket }
  for minute in working_minutes {
    while left.first() is some(next) and next.minute <= minute {
      history.apply(left.remove(0), desk)
    }

    history.spend(1)
  }

  for entry in left { history.apply(entry, desk) }
  history
}

pub fn chosen(histories: [History], desk: Desk, choice: Choice) -> List<History> {
  desk_zone = tzdata.load(desk.zone) else panic("no such zone")
  histories.filter(history => history.is_chosen(choice, desk_zone))
}

fn History.is_chosen(self, choice: Choice, desk_zone: zone.Zone) -> Bool {
  date = desk_zone.to_local(Moment.from_seconds(@opened else panic("it was left out"))).date
  (choice.from else date) <= date
    and date <= (choice.to else date)
    and (choice.priorities.is_empty() or choice.priorities.has(Priority.all[@priority]))
    and (choice.teams.is_empty() or @teams().any(team => choice.teams.has(team)))
}

fn History.late_row(self) -> LateRow {
  ticket = LateTicket {
    number: @ticket,
    route: 0,
    over: u32(@over()),
    unpaused: u32(@unpaused),
    paused: u32(@waited + @with_suppliers),
    status: if @is_waiting { :waiting } else if @is_open { :working } else { :closed },
    priority: Priority.all[@priority],
  }

  LateRow { ticket, teams: @teams() }
}

pub fn late_rows(histories: [History], top: Size) -> List<LateRow> {
  histories
    .filter(history => history.over() > 0)
    .sorted_by(history => (-history.over(), history.ticket))
    .first_items(top)
    .map(history => history.late_row())
}

pub fn analyze(entries: [Entry], desk: Desk, top: Size, choice: Choice = Choice {}) -> Findings {
  working_minutes = desk.working_minutes(entries.last()?.minute else 0)
  tickets = entries.group_by(entry => entry.ticket).values()
  histories =
    tickets.filter(own => own[0].kind == :open).map(own => follow(own, desk, working_minutes))
  extent = entries.last().map(last => (entries[0].time(desk), last.time(desk)))
  picked = chosen(histories, desk, choice)
  findings_of(
    picked,
    entries.size,
    tickets.size - histories.size,
    histories.size - picked.size,
    extent,
    top,
  )
}

pub fn findings_of(
  histories: [History],
  events: Int,
  left_out: Int,
  not_chosen: Int,
  extent: (Int, Int)?,
  top: Size,
) -> Findings {
  var teams = Map<Text, TeamRow>()
  var routes = Map<List<Text>, RouteRow>()
  var handoffs = Map<(Text, Text), HandoffRow>()
  for history in histories {
    path = history.teams()
    edit route =
      routes.get_or_insert(path, RouteRow { teams: path, tickets: 0, late: 0, minutes: 0 })
    route.tickets += 1
    route.late += Int(history.over() > 0)
    route.minutes += history.unpaused
    for k, (name, minutes) in history.stays {
      edit team = teams.get_or_insert(name, TeamRow { name })
      team.stays += 1
      team.minutes += minutes
      if k == 0 { continue }
      edit handoff =
        handoffs.get_or_insert((path[k - 1], name), HandoffRow { from: path[k - 1], to: name })
      handoff.count += 1
      handoff.returns += Int(path[..k].has(name))
      handoff.minutes += minutes
    }
  }

  ranked =
    routes.values().sorted_by(row => (-row.tickets, -row.minutes, row.teams.size, row.teams[..]))
  Findings {
    extent,
    counts: Counts {
      events,
      tickets: histories.size,
      left_out,
      looped: histories.count(history => has_loop(history.teams())),
      late: histories.count(history => history.over() > 0),
      unpaused: histories.sum(history => history.unpaused),
      subtotals: Subtotals {
        not_chosen,
        still_open: histories.count(history => history.is_open),
        waited: histories.sum(history => history.waited),
        with_suppliers: histories.sum(history => history.with_suppliers),
      },
    },
    teams: teams.values().sorted_by(row => (-row.minutes, row.name[..])),
    routes: ranked.first_items(top),
    loops: ranked.filter(row => has_loop(row.teams)).first_items(top),
    handoffs: handoffs.values()
      .sorted_by(row => (-row.minutes, -row.count, row.from[..], row.to[..]))
      .first_items(top),
    late: late_rows(histories, top),
  }
}

// How either command prints a team's name.
pub fn printed(name: Str) -> Text {
  can_mislead = name.contains(">") or ["=", "+", "-", "@", "("].any(sign => name.starts_with(sign))
  if can_mislead { "\"{name}\"" } else { name }
}

// What `late` prints.
pub fn csv(late: [LateRow]) -> Text {
  var text = "ticket,priority,status,over_minutes,worked_minutes,waited_minutes,route\n"
  for row in late {
    LateTicket { number, priority, status, over, unpaused, paused, .. } = row.ticket
    var route = row.teams.map(name => printed(name)).join(" > ")
    if route.has('"') { route = "\"{route.replace("\"", "\"\"")}\"" }
    text.add("{number},P{Int(priority) + 1},{status.name},{over},{unpaused},{paused},{route}\n")
  }

  text
}

// What `late` writes to standard error.
pub fn preface(findings: Findings) -> Text {
  (first, last) = findings.extent else return "ticket-paths: the log has no events\n"
  Counts { events, left_out, .. } = findings.counts
  var text = "ticket-paths: {events.with_commas()} {if events == 1 { "event" } else { "events" }}"
  text.add(", from {time_text(first)} to {time_text(last)}\n")
  if left_out > 0 {
    text.add("ticket-paths: tickets left out, as they don't begin with open: ")
    text.add("{left_out.with_commas()}\n")
  }

  text
}
