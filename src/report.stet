// Lays out the findings, as tables for a person to read.
import ./calendar { Second }
import ./census { Subtotals }
import ./choice { Choice }
import ./findings { Counts, Findings, HandoffRow, LateRow, RouteRow, TeamRow }
import ./lines { Priority }
import ./teams { printed, printed_as_alternative }

// A longer route is shown without its middle.
const max_teams_shown = 8

pub fn text(findings: Findings, choice: Choice? = none) -> Text {
  (first, last) = findings.extent else return "The log has no events.\n"
  [
    events_line(findings.counts.events, first, last),
    if choice is some(given) { choice_line(given, findings.counts) } else { "" },
    overview(findings.counts),
    time_table(findings.teams, findings.counts),
    route_table("Commonest routes", findings.routes, findings.counts),
    route_table("Commonest routes with a loop", findings.loops, findings.counts),
    handoff_table(findings.handoffs),
    late_table(findings.late),
  ].join("")
}

// The report's first line, which `late` gives too.
pub fn events_line(events: Int, first: Second, last: Second) -> Text {
  "{events.with_noun("event")}, from {lines.format_time(first)} to {lines.format_time(last)}\n"
}

fn choice_line(choice: Choice, counts: Counts) -> Text {
  all = counts.tickets + counts.subtotals.not_chosen
  var line = "Tickets chosen: {counts.tickets.with_commas()} of {all.with_commas()}"
  if choice.from is not none or choice.to is not none { line.add(", opened") }
  if choice.from is some(first) { line.add(" from {first}") }
  if choice.to is some(last) { line.add(" to {last}") }

  labels = Priority.all
    .filter(priority => choice.priorities.has(priority))
    .map(priority => priority.label())
  if not labels.is_empty() { line.add(", priority {labels.join(" or ")}") }

  names = Set.of(choice.teams).keys().sorted().map(name => printed_as_alternative(name))
  if not names.is_empty() { line.add(", team {names.join(" or ")}") }
  line + "\n"
}

fn overview(counts: Counts) -> Text {
  share = [
    ("still open", counts.subtotals.still_open),
    ("came back to a team", counts.looped),
    ("late", counts.late),
  ]
  var rows: List<List<Text>> = [["opened", counts.tickets.with_commas()]]
  for (name, count) in share {
    rows.push([name, count.with_commas(), percent(count, counts.tickets)])
  }

  if counts.left_out > 0 {
    rows.push(["left out, as they don't begin with open", counts.left_out.with_commas()])
  }

  section("Tickets", rows, [:left, :right, :right])
}

fn time_table(teams: [TeamRow], counts: Counts) -> Text {
  if teams.is_empty() { return "" }

  Subtotals { waited, with_suppliers, .. } = counts.subtotals
  life = counts.unpaused + with_suppliers + waited
  var rows: List<List<Text>> = [["time", "share", "stays", "average", "with"]]
  for team in teams {
    rows.push([
      hours(team.minutes),
      percent(team.minutes, life),
      team.stays.with_commas(),
      average(team.minutes, team.stays),
      printed(team.name),
    ])
  }

  rows.push([hours(waited), percent(waited, life), "", "", "(the customer)"])
  rows.push([hours(life), percent(life, life), "", "", "(total)"])
  section("Where the working time went", rows, [:right; 4])
}

fn route_table(title: Str, routes: [RouteRow], counts: Counts) -> Text {
  ranked_table(title, ["tickets", "share", "late", "average", "route"], routes.map(route => [
    route.tickets.with_commas(),
    percent(route.tickets, counts.tickets),
    percent(route.late, route.tickets),
    average(route.minutes, route.tickets),
    short_route(route.teams),
  ]))
}

fn handoff_table(handoffs: [HandoffRow]) -> Text {
  ranked_table(
    "Costliest handoffs",
    ["time", "handoffs", "returns", "average", "handoff"],
    handoffs.map(handoff => [
      hours(handoff.minutes),
      handoff.count.with_commas(),
      percent(handoff.returns, handoff.count),
      average(handoff.minutes, handoff.count),
      whole_route([handoff.from, handoff.to]),
    ]),
  )
}

fn late_table(late: [LateRow]) -> Text {
  ranked_table(
    "Tickets that missed their deadlines by most",
    ["ticket", "priority", "status", "over", "worked", "waited", "route"],
    late.map(row => [
      "{row.ticket.number}",
      row.ticket.priority.label(),
      row.ticket.status.name,
      hours(row.ticket.over),
      hours(row.ticket.unpaused),
      hours(row.ticket.paused),
      short_route(row.teams),
    ]),
  )
}

// A table whose last column is a route. It's left out if it has no rows.
fn ranked_table(title: Str, take heading: List<Text>, take rows: List<List<Text>>) -> Text {
  if rows.is_empty() { return "" }

  alignments = List.filled(heading.size - 1, Align.right)
  rows.insert(0, heading)
  section(title, rows, alignments)
}

type Align = left | right

// The columns that have an alignment are in ASCII. Names come in one more, which is printed just as
// it is: `unicode.format_table` would drop their direction marks.
fn section(title: Str, rows: [List<Text>], alignments: [Align]) -> Text {
  widths =
    List.filled_by(alignments.size, k => rows.filter_map(row => row.get(k)?.size).max() else 0)
  var text = "\n{title}\n"
  for row in rows {
    for k, cell in row {
      text.add("  ")
      match alignments.get(k) {
        some(:left) => text.add(cell.pad_end(widths[k]))
        some(:right) => text.add(cell.pad_start(widths[k]))
        none => text.add(cell)
      }
    }

    text.add("\n")
  }

  text
}

fn whole_route(teams: [Text]) -> Text { teams.map(name => printed(name)).join(" > ") }

fn short_route(teams: [Text]) -> Text {
  if teams.size <= max_teams_shown { return whole_route(teams) }

  (start, end) = (teams.first_items(max_teams_shown - 3), teams.last_items(2))
  hidden = teams.size - start.size - end.size
  "{whole_route(start)} > ({hidden.with_commas()} more) > {whole_route(end)}"
}

fn hours(minutes: Int) -> Text {
  "{(minutes / 60).with_commas()}h{(minutes % 60).zero_pad(2)}m"
}

fn average(minutes: Int, count: Int) -> Text { hours((minutes + count / 2) / count) }

fn percent(part: Int, whole: Int) -> Text {
  require 0 <= part <= whole

  // It prints the tenth of a percent that's nearest the exact share, or the higher of two.
  claim every tenths in 0..=1000 {
    if whole > 0 and (2 * tenths - 1) * whole <= 2000 * part < (2 * tenths + 1) * whole {
      result == "{tenths / 10}.{tenths % 10}%"
    }
  }

  if whole == 0 { return "-" }

  rounded = part.mul_div(1000, whole, :half_up) else never
  "{rounded / 10}.{rounded % 10}%"
}
