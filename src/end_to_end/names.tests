// How teams' names are printed, and how they're given on the command line.
import shlex
import server/scenarios { CommandResult, run_command, write_file }
import ../main { events_read, example, late_list, with_tool }

test "a name that holds > doesn't pass for a handoff" with scenarios {
  log = """
    time,ticket,event,team,priority
    2024-03-04T09:00:00Z,1,open,IT > Desk,P1
    2024-03-04T09:00:00Z,2,open,IT,P1
    2024-03-04T09:00:00Z,3,open,Desk,P1
    2024-03-04T10:00:00Z,2,assign,Desk,
    2024-03-04T10:00:00Z,3,assign,IT > Desk,
    2024-03-04T14:00:00Z,1,close,,
    2024-03-04T14:00:00Z,2,close,,
    2024-03-04T14:00:00Z,3,close,,

    """
  stdout = """
    8 events, from 2024-03-04T09:00:00Z to 2024-03-04T14:00:00Z

    Tickets
      opened               3
      still open           0    0.0%
      came back to a team  0    0.0%
      late                 3  100.0%

    Where the working time went
        time   share  stays  average  with
       9h00m   60.0%      2    4h30m  "IT > Desk"
       5h00m   33.3%      2    2h30m  Desk
       1h00m    6.7%      1    1h00m  IT
       0h00m    0.0%                  (the customer)
      15h00m  100.0%                  (total)

    Commonest routes
      tickets  share    late  average  route
            1  33.3%  100.0%    5h00m  "IT > Desk"
            1  33.3%  100.0%    5h00m  Desk > "IT > Desk"
            1  33.3%  100.0%    5h00m  IT > Desk

    Costliest handoffs
       time  handoffs  returns  average  handoff
      4h00m         1     0.0%    4h00m  Desk > "IT > Desk"
      4h00m         1     0.0%    4h00m  IT > Desk

    Tickets that missed their deadlines by most
      ticket  priority  status   over  worked  waited  route
           1        P1  closed  1h00m   5h00m   0h00m  "IT > Desk"
           2        P1  closed  1h00m   5h00m   0h00m  IT > Desk
           3        P1  closed  1h00m   5h00m   0h00m  Desk > "IT > Desk"

    """
  rows = [
    `1,P1,closed,60,300,0,"""IT > Desk"""`,
    `2,P1,closed,60,300,0,IT > Desk`,
    `3,P1,closed,60,300,0,"Desk > ""IT > Desk"""`,
  ]
  with_tool(() => {
    expect run_command("report", input: log) == CommandResult { stdout }
    expect run_command("late", input: log)
      == CommandResult { stdout: late_list(rows), stderr: events_read(log) }
  })
}

test "a name doesn't pass for a formula, and no other is quoted" with scenarios {
  log = """
    time,ticket,event,team,priority
    2024-03-04T09:00:00Z,1,open,=1+1,P1
    2024-03-04T09:00:00Z,2,open,+44 Support,P1
    2024-03-04T09:00:00Z,3,open,-,P1
    2024-03-04T09:00:00Z,4,open,@home,P1
    2024-03-04T09:00:00Z,5,open,Tier-2,P1
    2024-03-04T09:00:00Z,6,open,A=B,P1
    2024-03-04T09:00:00Z,7,open,Desk,P1
    2024-03-04T10:00:00Z,6,assign,L1>L2,
    2024-03-04T10:00:00Z,7,assign,@home,
    2024-03-04T13:01:00Z,5,wait,,

    """
  rows = [
    `1,P1,working,1,241,0,"""=1+1"""`,
    `2,P1,working,1,241,0,"""+44 Support"""`,
    `3,P1,working,1,241,0,"""-"""`,
    `4,P1,working,1,241,0,"""@home"""`,
    `5,P1,waiting,1,241,0,Tier-2`,
    `6,P1,working,1,241,0,"A=B > ""L1>L2"""`,
    `7,P1,working,1,241,0,"Desk > ""@home"""`,
  ]
  with_tool(() => {
    expect run_command("late", input: log)
      == CommandResult { stdout: late_list(rows), stderr: events_read(log) }
  })
}

test "late quotes a name that begins with (, but not one that has it later, or has or"
    with scenarios {
  log = """
    time,ticket,event,team,priority
    2024-03-04T09:00:00Z,1,open,Desk (EU),P1
    2024-03-04T09:00:00Z,2,open,Moves or Changes,P1
    2024-03-04T10:00:00Z,1,assign,(2 more),
    2024-03-04T14:00:00Z,1,close,,

    """
  rows = [
    `1,P1,closed,60,300,0,"Desk (EU) > ""(2 more)"""`,
    `2,P1,working,60,300,0,Moves or Changes`,
  ]
  with_tool(() => {
    write_file("log.csv", log)
    expect run_command("late log.csv") == CommandResult {
      stdout: late_list(rows),
      stderr: "ticket-paths: 4 events, from 2024-03-04T09:00:00Z to 2024-03-04T14:00:00Z\n",
    }
  })
}

test "names are quoted in loops, and at both ends of a shortened route" with scenarios {
  log = """
    time,ticket,event,team,priority
    2024-03-04T09:00:00Z,1,open,IT > Desk,P1
    2024-03-04T09:30:00Z,1,assign,@home,
    2024-03-04T10:00:00Z,1,assign,IT > Desk,
    2024-03-04T10:30:00Z,1,assign,@home,
    2024-03-04T11:00:00Z,1,assign,IT > Desk,
    2024-03-04T11:30:00Z,1,assign,@home,
    2024-03-04T12:00:00Z,1,assign,IT > Desk,
    2024-03-04T12:30:00Z,1,assign,@home,
    2024-03-04T13:00:00Z,1,assign,IT > Desk,
    2024-03-04T13:30:00Z,1,close,,

    """
  route =
    `"IT > Desk" > "@home" > "IT > Desk" > "@home" > "IT > Desk" > (2 more) > "@home" > "IT > Desk"`
  stdout = """
    10 events, from 2024-03-04T09:00:00Z to 2024-03-04T13:30:00Z

    Tickets
      opened               1
      still open           0    0.0%
      came back to a team  1  100.0%
      late                 1  100.0%

    Where the working time went
       time   share  stays  average  with
      2h30m   55.6%      5    0h30m  "IT > Desk"
      2h00m   44.4%      4    0h30m  "@home"
      0h00m    0.0%                  (the customer)
      4h30m  100.0%                  (total)

    Commonest routes
      tickets   share    late  average  route
            1  100.0%  100.0%    4h30m  {route}

    Commonest routes with a loop
      tickets   share    late  average  route
            1  100.0%  100.0%    4h30m  {route}

    Costliest handoffs
       time  handoffs  returns  average  handoff
      2h00m         4   100.0%    0h30m  "@home" > "IT > Desk"
      2h00m         4    75.0%    0h30m  "IT > Desk" > "@home"

    Tickets that missed their deadlines by most
      ticket  priority  status   over  worked  waited  route
           1        P1  closed  0h30m   4h30m   0h00m  {route}

    """
  with_tool(() => {
    expect run_command("report", input: log) == CommandResult { stdout }
  })
}

test "a name doesn't pass for the customer, or for two of the teams chosen" with scenarios {
  log = """
    time,ticket,event,team,priority
    2024-03-04T09:00:00Z,1,open,(the customer),P1
    2024-03-04T09:00:00Z,2,open,Major orders,P2
    2024-03-04T10:00:00Z,2,close,,
    2024-03-04T12:00:00Z,1,assign,Moves or Changes,
    2024-03-04T14:00:00Z,1,wait,,
    2024-03-04T16:00:00Z,1,close,,

    """
  stdout = """
    6 events, from 2024-03-04T09:00:00Z to 2024-03-04T16:00:00Z
    Tickets chosen: 2 of 2, team "(the customer)" or Major orders or "Moves or Changes"

    Tickets
      opened               2
      still open           0   0.0%
      came back to a team  0   0.0%
      late                 1  50.0%

    Where the working time went
       time   share  stays  average  with
      3h00m   37.5%      1    3h00m  "(the customer)"
      2h00m   25.0%      1    2h00m  Moves or Changes
      1h00m   12.5%      1    1h00m  Major orders
      2h00m   25.0%                  (the customer)
      8h00m  100.0%                  (total)

    Commonest routes
      tickets  share    late  average  route
            1  50.0%  100.0%    5h00m  "(the customer)" > Moves or Changes
            1  50.0%    0.0%    1h00m  Major orders

    Costliest handoffs
       time  handoffs  returns  average  handoff
      2h00m         1     0.0%    2h00m  "(the customer)" > Moves or Changes

    Tickets that missed their deadlines by most
      ticket  priority  status   over  worked  waited  route
           1        P1  closed  1h00m   5h00m   2h00m  "(the customer)" > Moves or Changes

    """
  with_tool(() => {
    write_file("log.csv", log)
    flags = "--team 'Moves or Changes' --team 'Major orders' --team '(the customer)'"
    expect run_command("report log.csv {flags}") == CommandResult { stdout }
  })
}

test "any name that a log can have can be chosen" with scenarios {
  name = each("-x", "--top", "-", "@home", "a=b c", "é", "\u{10fe7f}", "\u{10ff00}")
  log = example.replace("Servers", name)
  with_tool(() => {
    chosen = run_command(shlex.join(["late", "--team", name]), input: log)
    expect chosen == run_command("late", input: log)
    expect chosen.exit_code == 0 and chosen.stdout.contains("101,P2,closed,225,705,300,")
  })
}

test "a name with one of the characters that stand for bytes is in no log, and so is unknown"
    with scenarios {
  (name, spelled) = each(("\u{10fe80}", `"\x{80}"`), ("\u{10feff}", `"\x{ff}"`))
  with_tool(() => {
    refused = run_command("late --team {name}", input: example.replace("Servers", name))
    expect refused.exit_code == 1 and refused.stderr.contains("line 6: expected a team's name")
    expect run_command("late log --team {name}") == CommandResult {
      exit_code: 2,
      stderr: "ticket-paths: no line of the log names the team {spelled}\n",
    }
  })
}

test "a direction mark is part of a name, in the log, in the options and in the list"
    with scenarios {
  (hebrew, arabic) = ("תמיכה", "دعم")
  log = """
    time,ticket,event,team,priority
    2024-03-04T09:00:00Z,1,open,{hebrew}\u{200f},P1
    2024-03-04T09:00:00Z,2,open,{hebrew},P1
    2024-03-04T10:00:00Z,1,assign,Acme\u{200e},
    2024-03-04T12:00:00Z,1,assign,Acme,
    2024-03-04T14:00:00Z,1,assign,{arabic}\u{61c},
    2024-03-04T16:00:00Z,1,close,,

    """
  route = "{hebrew}\u{200f} > Acme\u{200e} > Acme > {arabic}\u{61c}"
  with_tool(() => {
    write_file("log.csv", log)
    flags = "--supplier Acme\u{200e} --team {hebrew}\u{200f}"
    expect run_command("late log.csv {flags}") == CommandResult {
      stdout: late_list(["1,P1,closed,60,300,120,{route}"]),
      stderr: "ticket-paths: 6 events, from 2024-03-04T09:00:00Z to 2024-03-04T16:00:00Z\n",
    }

    printed = run_command("report log.csv {flags}").stdout
    expect printed.contains(", team {hebrew}\u{200f}\n") and printed.ends_with("2h00m  {route}\n")
  })
}

test "a name with a mark that the log's lacks is unknown, and the error shows the mark"
    with scenarios {
  stderr = `ticket-paths: no line of the log names the team "Desk\xe2\x80\x8f"` + "\n"
  with_tool(() => {
    expect run_command("late log --team Desk\u{200f}") == CommandResult { exit_code: 2, stderr }
  })
}
