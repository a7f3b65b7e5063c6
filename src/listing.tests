import csv
import system { FakeStdout }
import ./helpers { Name }
import ./routes { no_route }

with Stdout, Console = FakeStdout.new()

type Few = Int where 0 <= it < 4

data Row {
  share: Few,
  over: Few,
  unpaused: u32,
  status: Status,
  priority: Priority,
  route: List<Few>,
}

const names: List<Text> = ["", "A", "b".repeat(61), "c".repeat(62), "Network ".repeat(40)]

test "the shares' rows are merged, however they're cut into pages" (
  rows: List<Row>,
  page_rows: u8,
  top: u8,
) {
  var shares = List.filled_by(4, _ => Latest { tickets: [], routes: Routes() })
  var plain = List<(Int, Int, Text)>()
  for k, row in rows {
    Row { over, unpaused, status, priority, .. } = row
    number = (k * 7919) % 10_007
    var teams: List<Team> = [1], route = no_route
    teams.extend(row.route.map(team => Team(team + 1)))
    edit share = shares[row.share]
    for team in teams { route = share.routes.extend(route, team) }
    share.tickets.push(LateTicket {
      number,
      route,
      over: u32(over),
      unpaused,
      paused: unpaused / 3,
      status,
      priority,
    })

    spelled = teams.map(team => names[team]).join(" > ")
    plain.push(
      (
        -over,
        number,
        "{number},{priority.label()},{status.name},{over},{unpaused},{unpaused / 3},{spelled}\n",
      )
    )
  }

  for edit share in shares { share.tickets.sort_with(is_later) }
  print(shares, names, top, 1 + page_rows % 20)
  expect Stdout.write.calls.map(call => call.args.data).flatten()
    == plain.sorted().first_items(top).map(row => row.2).join("").bytes
}

// Reads a route as a person would: a > outside quotes is a handoff.
fn read_route(route: Str) -> List<Text> {
  var teams: List<Text> = [""], is_in_quotes = false
  for c in route.chars {
    if c == '>' and not is_in_quotes { teams.push("") } else { teams[teams.size - 1].push_char(c) }
    if c == '"' { is_in_quotes = not is_in_quotes }
  }

  teams.map(team => Text(team.trim().trim_chars("\"")))
}

test "whatever the names, a line has seven fields, none is a formula, and its route reads back" (
  drawn: [Name; 4],
  paths: List<(Few, List<Few>)>,
) {
  team_names: List<Text> = [""] + drawn[..].map(name => name.text())
  var share = Latest { tickets: [], routes: Routes() }, expected = List<List<Text>>()
  for number, (first, rest) in paths {
    teams = ([first] + rest).map(team => Team(team + 1))
    var route = no_route
    for team in teams { route = share.routes.extend(route, team) }
    share.tickets.push(LateTicket {
      number,
      route,
      over: 1,
      unpaused: 1,
      paused: 0,
      status: :closed,
      priority: :p1,
    })

    expected.push(teams.map(team => team_names[team]))
  }

  print([share], team_names, paths.size)
  rows = csv.rows(Stdout.write.calls.map(call => call.args.data).flatten().utf8_lossy(), ',')
  for fields in rows {
    expect fields.size == 7 and not fields.any(field => "=+-@".has(field[0]))
  }

  expect rows.map(fields => read_route(fields[6])) == expected
}

fn written(number: u64) -> List<u8> {
  var out = List.filled(32, u8(0))
  out.truncate(put_number(edit out, 0, number))
  out
}

test "a number is written as the library writes it" (number: u64, shift: u8) {
  shifted = number >> (shift % 64)
  expect written(shifted) == "{shifted}".bytes
}

test "so is each power of ten, and the number before it" {
  number = u64(10).pow(each(0..20)) - u64(each(0, 1))
  expect written(number) == "{number}".bytes
}
