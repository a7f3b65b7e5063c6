// Pausing a ticket's clock while a --supplier has it.
import random
import shlex
import server/scenarios { CommandResult, run_command, write_file }
import ../made_up { Numbering, Scene }
import ../main { events_read, five_and_one_left_out, late_list, with_tool }
import /test/model { Desk, Entry }

const two_went_to_acme = """
  time,ticket,event,team,priority
  2024-03-04T09:00:00Z,1,open,Desk,P1
  2024-03-04T09:00:00Z,2,open,Desk,P1
  2024-03-04T09:00:00Z,3,open,Network,P1
  2024-03-04T10:00:00Z,1,assign,Acme,
  2024-03-04T12:00:00Z,2,assign,Acme,
  2024-03-04T14:00:00Z,3,close,,
  2024-03-04T16:00:00Z,2,assign,Network,
  2024-03-05T09:00:00Z,2,wait,,
  2024-03-05T09:30:00Z,2,resume,,
  2024-03-05T10:00:00Z,1,assign,Desk,
  2024-03-05T11:00:00Z,1,close,,
  2024-03-05T11:00:00Z,2,close,,

  """

fn number_in(field: Str) -> Int { field.to_int() else panic("not a number") }

// Returns the fields of each line that `late` prints, by ticket.
fn late_lines(entries: [Entry], desk: Desk) -> Map<Int, List<Text>> {
  listed = run_command("late {desk.options()}", input: made_up.log_text(entries, desk))
  expect listed.exit_code == 0
  Map.of(listed.stdout.lines()[1..], line => {
    fields = line.split(',').map(field => Text(field))
    (number_in(fields[0]), fields)
  })
}

test "time with a supplier moves from worked to waited" with scenarios {
  rows = ["2,P1,closed,90,330,270,Desk > Acme > Network", "3,P1,closed,60,300,0,Network"]
  with_tool(() => {
    write_file("log.csv", two_went_to_acme)
    expect run_command("late log.csv --supplier Acme")
      == CommandResult { stdout: late_list(rows), stderr: events_read(two_went_to_acme) }
  })
}

test "a supplier keeps its rows and times, but isn't in a route's average" with scenarios {
  stdout = """
    12 events, from 2024-03-04T09:00:00Z to 2024-03-05T11:00:00Z

    Tickets
      opened               3
      still open           0   0.0%
      came back to a team  1  33.3%
      late                 2  66.7%

    Where the working time went
        time   share  stays  average  with
      12h00m   48.0%      2    6h00m  Acme
       7h30m   30.0%      2    3h45m  Network
       5h00m   20.0%      3    1h40m  Desk
       0h30m    2.0%                  (the customer)
      25h00m  100.0%                  (total)

    Commonest routes
      tickets  share    late  average  route
            1  33.3%  100.0%    5h30m  Desk > Acme > Network
            1  33.3%  100.0%    5h00m  Network
            1  33.3%    0.0%    2h00m  Desk > Acme > Desk

    Commonest routes with a loop
      tickets  share  late  average  route
            1  33.3%  0.0%    2h00m  Desk > Acme > Desk

    Costliest handoffs
        time  handoffs  returns  average  handoff
      12h00m         2     0.0%    6h00m  Desk > Acme
       2h30m         1     0.0%    2h30m  Acme > Network
       1h00m         1   100.0%    1h00m  Acme > Desk

    Tickets that missed their deadlines by most
      ticket  priority  status   over  worked  waited  route
           2        P1  closed  1h30m   5h30m   4h30m  Desk > Acme > Network
           3        P1  closed  1h00m   5h00m   0h00m  Network

    """
  with_tool(() => {
    write_file("log.csv", two_went_to_acme)
    expect run_command("report log.csv --supplier Acme") == CommandResult { stdout }
  })
}

test "opening with a supplier pauses the clock, and a second supplier keeps it paused"
    with scenarios {
  log = """
    time,ticket,event,team,priority
    2024-03-04T09:00:00Z,1,open,Acme,P1
    2024-03-04T09:00:00Z,2,open,Acme,P1
    2024-03-04T09:00:00Z,3,open,Acme,P1
    2024-03-04T10:00:00Z,1,assign,IT > Telco,
    2024-03-04T10:00:00Z,2,assign,IT > Telco,
    2024-03-04T11:00:00Z,1,assign,Desk,
    2024-03-04T11:00:00Z,2,assign,Desk,
    2024-03-04T15:00:00Z,1,close,,
    2024-03-04T15:01:00Z,2,close,,
    2024-03-06T17:00:00Z,3,close,,

    """
  rows = [`2,P1,closed,1,241,120,"Acme > ""IT > Telco"" > Desk"`]
  with_tool(() => {
    write_file("log.csv", log)
    expect run_command("late log.csv --supplier 'IT > Telco' --supplier Acme --supplier Acme")
      == CommandResult { stdout: late_list(rows), stderr: events_read(log) }
  })
}

test "a supplier's pause outlasts reopening, and changes no status" with scenarios {
  log = """
    time,ticket,event,team,priority
    2024-03-01T09:00:00Z,1,open,Desk,P1
    2024-03-01T09:00:00Z,2,open,Desk,P1
    2024-03-01T14:00:00Z,1,assign,Acme,
    2024-03-01T15:00:00Z,2,assign,Acme,
    2024-03-01T16:00:00Z,2,close,,
    2024-03-04T10:00:00Z,2,reopen,,
    2024-03-04T11:00:00Z,2,assign,Desk,
    2024-03-04T11:30:00Z,2,assign,Acme,
    2024-03-04T12:00:00Z,2,close,,

    """
  rows = [
    "2,P1,closed,150,390,150,Desk > Acme > Desk > Acme",
    "1,P1,working,60,300,360,Desk > Acme",
  ]
  with_tool(() => {
    expect run_command("late --supplier Acme --chunk-bytes 50", input: log)
      == CommandResult { stdout: late_list(rows), stderr: events_read(log) }
  })
}

test "a wait on the customer and a supplier's pause neither end each other nor count twice"
    with scenarios {
  log = """
    time,ticket,event,team,priority
    2024-03-04T09:00:00Z,1,open,Acme,P1
    2024-03-04T09:01:00Z,1,wait,,
    2024-03-04T09:03:00Z,1,resume,,
    2024-03-04T09:07:00Z,1,wait,,
    2024-03-04T09:15:00Z,1,assign,Desk,
    2024-03-04T09:31:00Z,1,resume,,
    2024-03-04T14:31:00Z,1,open,Acme,P1
    2024-03-04T15:00:00Z,1,wait,,

    """
  with_tool(() => {
    expect run_command("late --supplier Acme", input: log) == CommandResult {
      stdout: late_list(["1,P1,waiting,60,300,60,Acme > Desk > Acme"]),
      stderr: events_read(log),
    }
  })
}

test "suppliers work together with choosing, and --top comes after both" with scenarios {
  log = """
    time,ticket,event,team,priority
    2024-03-04T09:00:00Z,1,open,Network,P1
    2024-03-04T09:00:00Z,2,open,Network,P1
    2024-03-04T09:00:00Z,3,open,Desk,P1
    2024-03-04T09:00:00Z,4,open,Network,P2
    2024-03-04T14:00:00Z,1,assign,Acme,
    2024-03-04T15:00:00Z,2,assign,Acme,
    2024-03-04T16:00:00Z,2,close,,
    2024-03-06T16:00:00Z,1,close,,
    2024-03-06T16:00:00Z,3,close,,
    2024-03-06T16:00:00Z,4,close,,

    """
  rows = ["2,P1,closed,120,360,60,Network > Acme"]
  with_tool(() => {
    write_file("log.csv", log)
    expect run_command("late log.csv --supplier Acme --team Network --priority P1 --top 1")
      == CommandResult { stdout: late_list(rows), stderr: events_read(log) }
  })
}

test "suppliers make no ticket later, and change no line of one that never went to them" (
  seed: Int,
  scene: Scene,
  numbering: Numbering,
) with scenarios {
  set_time_limit(120s)
  var rng = random.new(seed)
  desk = made_up.any_desk(edit rng, scene)
  entries = made_up.any_entries(edit rng, numbering, 500)
  suppliers = made_up.any_suppliers(edit rng, entries)
  went = Set.of(
    entries
      .filter(entry => entry.kind is :open | :assign and suppliers.has(entry.team))
      .map(entry => entry.ticket)
  )
  with_tool(() => {
    (plain, paused) = (late_lines(entries, desk), late_lines(entries, Desk { ..desk, suppliers }))
    for ticket, fields in plain { expect went.has(ticket) or paused.get(ticket) == fields }
    for ticket, fields in paused {
      expect plain.get(ticket) is some(before)
        and number_in(fields[3]) <= number_in(before[3])
        and number_in(fields[4]) + number_in(fields[5])
          == number_in(before[4]) + number_in(before[5])
        and (fields[1], fields[2], fields[6]) == (before[1], before[2], before[6])
    }

    // Whatever the limits, a ticket that only suppliers had is on time.
    everyone = entries.filter(entry => entry.kind is :open | :assign).map(entry => entry.team)
    expect late_lines(entries, Desk { ..desk, limits: [0; 4], suppliers: everyone }).is_empty()
  })
}

test "the first unknown supplier is refused, unless a team is unknown too" with scenarios {
  with_tool(() => {
    write_file("log.csv", two_went_to_acme)
    for (command, name) in [
      ("late log.csv --supplier Acme --supplier Globex --supplier Initech", "Globex"),
      ("report log.csv --supplier Globex --team Storage", "Storage"),
      ("late log.csv --supplier acme", "acme"),
    ] {
      stderr = "ticket-paths: no line of the log names the team {name}\n"
      expect run_command(command) == CommandResult { exit_code: 2, stderr }
    }
  })
}

test "a supplier's name is taken or refused just as a team's is" with scenarios {
  with_tool(() => {
    for name in ["-x", "--top", "-", "@home", "a=b c", "é", "\u{10fe00}"] {
      log = two_went_to_acme.replace("Acme", name)
      expect run_command(shlex.join(["late", "--supplier", name]), input: log).stdout
        .contains("2,P1,closed,90,330,270,")
    }

    // Only a ticket that's left out has this one.
    expect run_command("late --supplier Telephony", input: five_and_one_left_out)
      == run_command("late", input: five_and_one_left_out)

    for (name, log, exit_code) in [
      ("''", five_and_one_left_out[..], 2),
      ("Desk", "", 2),
      ("Nobody", "a bad line\n", 1),
    ] {
      refused = run_command("late --supplier {name}", input: log)
      expect refused.exit_code == exit_code
        and refused == run_command("late --team {name}", input: log)
    }
  })
}
