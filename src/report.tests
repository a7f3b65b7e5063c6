import ./deadlines { LateTicket }
import ./helpers { Name }
import /test/model

fn letters(count: Size) -> List<Text> { List.filled_by(count, k => "{Char(u8(65 + k))}") }

expect hours(0) == "0h00m" and hours(60_005) == "1,000h05m"
expect average(3, 2) == "0h02m" and average(4, 3) == "0h01m"
expect percent(1, 3) == "33.3%" and percent(0, 0) == "-"
expect short_route(letters(8)) == "A > B > C > D > E > F > G > H"
expect short_route(letters(9)) == "A > B > C > D > E > (2 more) > H > I"

test "a table with no rows is left out" {
  counts = Counts { events: 1, left_out: 1 }
  findings = Findings {
    extent: (0, 0),
    counts,
    teams: [],
    routes: [],
    loops: [],
    handoffs: [],
    late: [],
  }

  expect text(findings) == """
    1 event, from 1970-01-01T00:00:00Z to 1970-01-01T00:00:00Z

    Tickets
      opened                                   0
      still open                               0  -
      came back to a team                      0  -
      late                                     0  -
      left out, as they don't begin with open  1

    """
}

// Has the name in every place that holds one, in routes that are shown whole and shortened.
fn findings_about(name: Str) -> Findings {
  paths = [1, 8, 9][..].map(size => List.filled(size, Text(name)))
  routes = paths.map(teams => RouteRow { teams, tickets: 1, late: 1, minutes: 1 })
  ticket = LateTicket {
    number: 1,
    route: 0,
    over: 1,
    unpaused: 1,
    paused: 0,
    status: :closed,
    priority: :p1,
  }

  Findings {
    extent: (0, 0),
    counts: Counts { tickets: 3, unpaused: 3 },
    teams: [TeamRow { name, stays: 1 }],
    routes,
    loops: routes,
    handoffs: [HandoffRow { from: name, to: name, count: 1 }],
    late: paths.map(teams => LateRow { ticket, teams }),
  }
}

test "every table prints a name as the model does" (name: Name) {
  expect text(findings_about(name.text()))
    == text(findings_about("NAME")).replace("NAME", model.printed(name.text()))
}

test "priorities and teams come once each, ranked by their names without quotes" {
  choice = Choice { priorities: [:p4, :p1, :p4], teams: ["Z > A", "b", "B", "=1", "b"] }
  counts = Counts { tickets: 1204, left_out: 7, subtotals: Subtotals { not_chosen: 198_796 } }
  expect choice_line(choice, counts)
    == `Tickets chosen: 1,204 of 200,000, priority P1 or P4, team "=1" or B or "Z > A" or b` + "\n"
}

// Returns what's in brackets, with the brackets, leaving out whatever is in quotes.
fn labels_in(report: Str) -> List<Text> {
  var labels = List<Text>()
  for k, part in report.split('"').list() {
    if k % 2 == 1 { continue }
    for rest in part.split('(').list()[1..] { labels.push("({rest.cut(')').0})") }
  }

  labels
}

test "a team that's named after any of the report's labels doesn't add another" {
  labels = labels_in(text(findings_about("Desk")))
  expect labels.has("(total)")
  for label in labels { expect labels_in(text(findings_about(label))) == labels }
}

// Reads a list of teams as a person would: the word `or` outside quotes comes between two.
fn read_teams(list: Str) -> List<Text> {
  var teams: List<List<Text>> = [[]], is_in_quotes = false
  for word in list.split(' ') {
    if word == "or" and not is_in_quotes {
      teams.push([])
    } else {
      teams[teams.size - 1].push(word)
    }

    if word.count("\"") == 1 { is_in_quotes = not is_in_quotes }
  }

  teams.map(words => Text(words.join(" ").trim_chars("\"")))
}

test "whatever the names, the teams chosen read back" (first: Name, rest: List<Name>) {
  teams = ([first] + rest).map(name => name.text())
  list = choice_line(Choice { teams }, Counts {}).trim_prefix("Tickets chosen: 0 of 0, team ")
  expect read_teams(list.trim_suffix("\n")) == Set.of(teams).keys().sorted()
}

test "the teams chosen are quoted for the word or, just once, and for nothing like it" {
  for name in ["or", "or B", "A or", "A  or  B", "(A or B)", "A > B or C"] {
    expect choice_line(Choice { teams: [name] }, Counts {}).ends_with(", team \"{name}\"\n")
  }

  for name in ["A OR B", "A Or B", "A/or B", "A or\u{a0}B", "for", "A orb", "A (or) B"] {
    expect choice_line(Choice { teams: [name] }, Counts {}).ends_with(", team {name}\n")
  }
}
