// Choosing tickets by --from, --to, --priority and --team.
import server/scenarios { CommandResult, run_command, write_file }
import ../main { events_read, five_and_one_left_out, late_header, with_tool }

test "a ticket is chosen by its first open, and counts whole" with scenarios {
  log = """
    time,ticket,event,team,priority
    2024-02-29T09:00:00Z,1,open,Desk,P1
    2024-02-29T10:00:00Z,1,close,,
    2024-03-01T09:00:00Z,2,open,Desk,P2
    2024-03-01T09:30:00Z,1,open,Network,P1
    2024-03-01T10:00:00Z,2,assign,Network,
    2024-03-01T16:00:00Z,3,open,Desk,P3
    2024-03-04T09:00:00Z,4,open,Storage,P1
    2024-03-04T10:00:00Z,3,wait,,
    2024-03-04T11:00:00Z,2,assign,Desk,
    2024-03-04T12:00:00Z,2,close,,
    2024-03-04T15:00:00Z,1,close,,

    """
  stdout = """
    11 events, from 2024-02-29T09:00:00Z to 2024-03-04T15:00:00Z
    Tickets chosen: 2 of 4, opened from 2024-03-01 to 2024-03-01

    Tickets
      opened               2
      still open           1  50.0%
      came back to a team  1  50.0%
      late                 1  50.0%

    Where the working time went
        time   share  stays  average  with
       9h00m   50.0%      1    9h00m  Network
       4h00m   22.2%      3    1h20m  Desk
       5h00m   27.8%                  (the customer)
      18h00m  100.0%                  (total)

    Commonest routes
      tickets  share    late  average  route
            1  50.0%  100.0%   11h00m  Desk > Network > Desk
            1  50.0%    0.0%    2h00m  Desk

    Commonest routes with a loop
      tickets  share    late  average  route
            1  50.0%  100.0%   11h00m  Desk > Network > Desk

    Costliest handoffs
       time  handoffs  returns  average  handoff
      9h00m         1     0.0%    9h00m  Desk > Network
      1h00m         1   100.0%    1h00m  Network > Desk

    Tickets that missed their deadlines by most
      ticket  priority  status   over  worked  waited  route
           2        P2  closed  3h00m  11h00m   0h00m  Desk > Network > Desk

    """
  with_tool(() => {
    write_file("log.csv", log)
    expect run_command("report log.csv --from 2024-03-01 --to 2024-03-01")
      == CommandResult { stdout }
  })
}

test "the date is the wall clock's, even while the desk is closed" with scenarios {
  log = """
    time,ticket,event,team,priority
    2024-03-30T22:59:59Z,40,open,Desk,P1
    2024-03-30T23:00:00Z,41,open,Desk,P1
    2024-03-31T21:59:59Z,7,open,Desk,P1
    2024-03-31T22:00:00Z,42,open,Desk,P1
    2024-04-01T12:00:00Z,41,close,,
    2024-04-01T13:00:00Z,40,close,,

    """
  stdout = """
    ticket,priority,status,over_minutes,worked_minutes,waited_minutes,route
    7,P1,working,120,360,0,Desk
    41,P1,closed,60,300,0,Desk

    """
  with_tool(() => {
    write_file("log.csv", log)
    expect run_command(
      "late log.csv --from 2024-03-31 --to 2024-03-31 --zone Europe/Berlin --chunk-bytes 40"
    ) == CommandResult { stdout, stderr: events_read(log) }
  })
}

test "a period that ends before it begins is refused" with scenarios {
  command = each("report", "late")
  with_tool(() => {
    expect run_command("{command} log --from 2024-03-02 --to 2024-03-01")
      == CommandResult { exit_code: 2, stderr: "ticket-paths: --from is after --to (see --help)\n" }
  })
}

test "a ticket is chosen by its last priority, even one given after closing" with scenarios {
  log = """
    time,ticket,event,team,priority
    2024-03-04T09:00:00Z,1,open,Desk,P1
    2024-03-04T09:00:00Z,2,open,Desk,P4
    2024-03-04T09:00:00Z,3,open,Desk,P2
    2024-03-04T09:30:00Z,1,assign,Storage,
    2024-03-04T10:00:00Z,2,assign,Network,
    2024-03-04T11:00:00Z,3,close,,
    2024-03-04T12:00:00Z,1,priority,,P3
    2024-03-04T14:00:00Z,2,close,,
    2024-03-04T15:00:00Z,1,close,,
    2024-03-05T09:00:00Z,2,priority,,P1

    """
  stdout = """
    10 events, from 2024-03-04T09:00:00Z to 2024-03-05T09:00:00Z
    Tickets chosen: 2 of 3, priority P1 or P2

    Tickets
      opened               2
      still open           0   0.0%
      came back to a team  0   0.0%
      late                 1  50.0%

    Where the working time went
       time   share  stays  average  with
      4h00m   57.1%      1    4h00m  Network
      3h00m   42.9%      2    1h30m  Desk
      0h00m    0.0%                  (the customer)
      7h00m  100.0%                  (total)

    Commonest routes
      tickets  share    late  average  route
            1  50.0%  100.0%    5h00m  Desk > Network
            1  50.0%    0.0%    2h00m  Desk

    Costliest handoffs
       time  handoffs  returns  average  handoff
      4h00m         1     0.0%    4h00m  Desk > Network

    Tickets that missed their deadlines by most
      ticket  priority  status   over  worked  waited  route
           2        P1  closed  1h00m   5h00m   0h00m  Desk > Network

    """
  with_tool(() => {
    expect run_command("report --priority P2 --priority P1 --priority P2", input: log)
      == CommandResult { stdout }
  })
}

test "a ticket is chosen by any team in its route, even for no minutes" with scenarios {
  log = """
    time,ticket,event,team,priority
    2024-03-04T09:00:00Z,1,open,Desk,P1
    2024-03-04T09:00:00Z,2,open,IT,P1
    2024-03-04T09:00:00Z,3,open,Desk,P2
    2024-03-04T10:00:00Z,1,assign,IT > Desk,
    2024-03-04T10:00:20Z,1,assign,Desk,
    2024-03-04T10:30:00Z,2,assign,Desk,
    2024-03-04T11:00:00Z,3,assign,Storage,
    2024-03-04T13:00:00Z,3,close,,
    2024-03-04T14:00:00Z,1,close,,
    2024-03-04T16:00:00Z,3,assign,Network,

    """
  stdout = """
    10 events, from 2024-03-04T09:00:00Z to 2024-03-04T16:00:00Z
    Tickets chosen: 2 of 3, team "IT > Desk" or Network

    Tickets
      opened               2
      still open           0   0.0%
      came back to a team  1  50.0%
      late                 1  50.0%

    Where the working time went
       time   share  stays  average  with
      7h00m   77.8%      3    2h20m  Desk
      2h00m   22.2%      1    2h00m  Storage
      0h00m    0.0%      1    0h00m  "IT > Desk"
      0h00m    0.0%      1    0h00m  Network
      0h00m    0.0%                  (the customer)
      9h00m  100.0%                  (total)

    Commonest routes
      tickets  share    late  average  route
            1  50.0%  100.0%    5h00m  Desk > "IT > Desk" > Desk
            1  50.0%    0.0%    4h00m  Desk > Storage > Network

    Commonest routes with a loop
      tickets  share    late  average  route
            1  50.0%  100.0%    5h00m  Desk > "IT > Desk" > Desk

    Costliest handoffs
       time  handoffs  returns  average  handoff
      4h00m         1   100.0%    4h00m  "IT > Desk" > Desk
      2h00m         1     0.0%    2h00m  Desk > Storage
      0h00m         1     0.0%    0h00m  Desk > "IT > Desk"
      0h00m         1     0.0%    0h00m  Storage > Network

    Tickets that missed their deadlines by most
      ticket  priority  status   over  worked  waited  route
           1        P1  closed  1h00m   5h00m   0h00m  Desk > "IT > Desk" > Desk

    """
  with_tool(() => {
    write_file("log.csv", log)
    expect run_command("report log.csv --team Network --team 'IT > Desk' --chunk-bytes 100")
      == CommandResult { stdout }
  })
}

test "a ticket has to pass every option, and --top comes after choosing" with scenarios {
  stdout = """
    ticket,priority,status,over_minutes,worked_minutes,waited_minutes,route
    13,P1,working,1140,1380,0,Desk > Network > Desk

    """
  stderr = events_read(five_and_one_left_out)
    + "ticket-paths: tickets left out, as they don't begin with open: 1\n"
  with_tool(() => {
    write_file("log.csv", five_and_one_left_out)
    expect run_command("late log.csv --from 2024-03-02 --priority P1 --team Network --top 1")
      == CommandResult { stdout, stderr }
  })
}

test "choosing no tickets is no error, nor is a team that only a left-out ticket has"
    with scenarios {
  stdout = """
    9 events, from 2024-03-01T09:00:00Z to 2024-03-06T17:00:00Z
    Tickets chosen: 0 of 5, opened to 2024-03-03, priority P1, team Telephony

    Tickets
      opened                                   0
      still open                               0  -
      came back to a team                      0  -
      late                                     0  -
      left out, as they don't begin with open  1

    """
  with_tool(() => {
    write_file("log.csv", five_and_one_left_out)
    expect run_command("report log.csv --to 2024-03-03 --priority P1 --team Telephony")
      == CommandResult { stdout }
  })
}

test "an empty log prints as ever, but names no team" with scenarios {
  with_tool(() => {
    expect run_command("report --priority P1")
      == CommandResult { stdout: "The log has no events.\n" }
    expect run_command("late --priority P1")
      == CommandResult { stdout: late_header, stderr: "ticket-paths: the log has no events\n" }
    for command in ["report", "late"] {
      expect run_command("{command} --team Desk --team Apps") == CommandResult {
        exit_code: 2,
        stderr: "ticket-paths: no line of the log names the team Desk\n",
      }
    }
  })
}

test "an unknown team is refused, with no word of the tickets left out" with scenarios {
  stderr = "ticket-paths: no line of the log names the team network\n"
  with_tool(() => {
    write_file("log.csv", five_and_one_left_out)
    expect run_command("late log.csv --team Desk --team network")
      == CommandResult { exit_code: 2, stderr }
  })
}

test "a bad line outside the period refuses the log, ahead of an unknown team" with scenarios {
  log = """
    time,ticket,event,team,priority
    2024-02-29T09:00:00Z,1,open,Desk,P1
    2024-02-29T10:00:00Z,1,close,,
    2024-03-01T09:00:00Z,2,open,Desk,P2
    2024-03-01T09:30:00Z,1,open,Network,P1
    2024-03-01T10:00:00Z,2,assign,Network,
    2024-03-01T16:00:00Z,3,open,Desk,P3
    2024-03-04T09:00:00Z,4,open,Storage,P1
    2024-03-04T10:00:00Z,3,wait,,
    2024-03-04T11:00:00Z,2,assign,Desk,
    2024-03-04T12:00:00Z,2,close,,
    2024-03-04T15:00:00Z,1,close,,
    2024-03-04T14:00:00Z,4,close,,

    """
  stderr = "ticket-paths: line 13: this event is earlier than the one before it\n"
  with_tool(() => {
    write_file("log.csv", log)
    expect run_command("report log.csv --to 2024-02-29 --team Nobody")
      == CommandResult { exit_code: 1, stderr }
  })
}
