// Which minutes count against a ticket.
import server/scenarios { CommandResult, run_command, write_file }
import ../main { events_read, late_list, with_tool }

test "only the desk's own days and hours count, and a ticket at its limit is on time"
    with scenarios {
  log = """
    time,ticket,event,team,priority
    2024-02-29T11:00:00Z,1,open,Desk,P1
    2024-02-29T11:00:00Z,2,open,Desk,P1
    2024-02-29T11:30:00Z,3,open,Desk,P2
    2024-03-03T09:00:00Z,1,close,,
    2024-03-03T09:01:00Z,2,close,,
    2024-03-05T13:00:00Z,3,close,,

    """
  rows = ["3,P2,closed,30,450,0,Desk", "2,P1,closed,1,91,0,Desk"]
  with_tool(() => {
    write_file("log.csv", log)
    expect run_command(
      "late log.csv --days sun-thu --hours 08:30-12:00 --holiday 2024-03-04 --limits 90m,7h,24h,40h"
    ) == CommandResult { stdout: late_list(rows), stderr: events_read(log) }
  })
}

test "an hour that the clocks skip isn't worked, and one that they repeat is worked twice"
    with scenarios {
  log = """
    time,ticket,event,team,priority
    2024-03-30T12:00:00Z,1,open,Desk,P1
    2024-04-01T12:00:00Z,1,close,,
    2024-10-26T12:00:00Z,2,open,Desk,P3
    2024-10-28T12:00:00Z,2,close,,

    """
  rows = ["1,P1,closed,1140,1380,0,Desk", "2,P3,closed,60,1500,0,Desk"]
  with_tool(() => {
    write_file("log.csv", log)
    expect run_command("late log.csv --zone Europe/Berlin --days sun --hours 00:00-24:00")
      == CommandResult { stdout: late_list(rows), stderr: events_read(log) }
  })
}

test "a ticket's clock stands while it's closed, and its last priority sets its limit"
    with scenarios {
  log = """
    time,ticket,event,team,priority
    2024-03-04T09:00:00Z,1,open,Desk,P3
    2024-03-04T10:00:00Z,1,wait,,
    2024-03-04T10:30:00Z,1,close,,
    2024-03-04T11:00:00Z,1,wait,,
    2024-03-04T11:30:00Z,1,assign,Network,
    2024-03-04T12:00:00Z,1,reopen,,
    2024-03-04T12:30:00Z,1,reopen,,
    2024-03-04T14:00:00Z,1,close,,
    2024-03-04T15:00:00Z,1,open,Servers,P2
    2024-03-04T16:30:00Z,1,close,,
    2024-03-05T10:00:00Z,1,priority,,P1

    """
  rows = ["1,P1,closed,30,270,30,Desk > Network > Servers"]
  with_tool(() => {
    write_file("log.csv", log)
    expect run_command("late log.csv")
      == CommandResult { stdout: late_list(rows), stderr: events_read(log) }
  })
}

test "time is counted in whole minutes" with scenarios {
  log = """
    time,ticket,event,team,priority
    2024-03-04T09:00:00Z,2,open,Desk,P1
    2024-03-04T09:00:59Z,1,open,Desk,P1
    2024-03-04T11:00:00Z,1,wait,,
    2024-03-04T12:00:59Z,1,resume,,
    2024-03-04T13:00:59Z,2,close,,
    2024-03-04T14:01:00Z,1,close,,

    """
  rows = ["1,P1,closed,1,241,60,Desk"]
  with_tool(() => {
    write_file("log.csv", log)
    expect run_command("late log.csv")
      == CommandResult { stdout: late_list(rows), stderr: events_read(log) }
  })
}
