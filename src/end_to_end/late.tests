// The list that `late` prints, and the lines that it first writes to standard error.
import server/scenarios { CommandResult, run_command, write_file }
import ../main { events_read, example, late_header, late_list, with_tool }

test "late lists every late ticket, with the latest first" with scenarios {
  with_tool(() => {
    first = "101,P2,closed,645,705,300,Desk > Network > Servers > Network\n"
    second = "103,P1,closed,1,180,0,Desk > Network\n"
    stderr = events_read(example)
    expect run_command("late log --limits 179m,1h,110m,0m")
      == CommandResult { stdout: late_header + first + second, stderr }
    expect run_command("late log --limits 179m,1h,110m,0m --top 1")
      == CommandResult { stdout: late_header + first, stderr }
    expect run_command("late log --holiday 2024-03-04") == CommandResult {
      stdout: late_header + "101,P2,closed,45,525,0,Desk > Network > Servers > Network\n",
      stderr,
    }

    expect run_command("late log --zone America/Los_Angeles --days sat --hours 00:00-01:00")
      == CommandResult { stdout: late_header, stderr }
  })
}

test "late first says which events it read, of the whole log" with scenarios {
  log = """
    time,ticket,event,team,priority
    2024-06-28T15:00:07Z,9,close,,
    2024-07-01T13:00:00Z,1,open,Desk,P1
    2024-07-01T17:30:00Z,1,close,,
    2042-07-01T13:31:00Z,2,open,Desk,P4

    """
  stderr = """
    ticket-paths: 4 events, from 2024-06-28T15:00:07Z to 2042-07-01T13:31:00Z
    ticket-paths: tickets left out, as they don't begin with open: 1

    """
  with_tool(() => {
    write_file("log.csv", log)
    desk = "--zone America/New_York --holiday 2024-07-04 --holiday 2024-07-05"
    expect run_command("late log.csv {desk} --priority P1 --priority P1 --to 2024-07-01")
      == CommandResult { stdout: late_list(["1,P1,closed,30,270,0,Desk"]), stderr }
  })
}

test "late says so if it read no events, or just one" with scenarios {
  with_tool(() => {
    write_file("log.csv", "time,ticket,event,team,priority\n")
    expect run_command("late log.csv")
      == CommandResult { stdout: late_header, stderr: "ticket-paths: the log has no events\n" }
    expect run_command("late", input: "2024-07-01T13:00:00Z,1,open,Desk,P1") == CommandResult {
      stdout: late_header,
      stderr: "ticket-paths: 1 event, from 2024-07-01T13:00:00Z to 2024-07-01T13:00:00Z\n",
    }
  })
}

test "late says how many tickets it left out" with scenarios {
  log = """
    time,ticket,event,team,priority
    2024-03-04T09:00:00Z,7,assign,Network,
    2024-03-04T09:00:00Z,20,open,Desk,P1
    2024-03-04T09:30:00Z,8,resume,,
    2024-03-04T10:00:00Z,7,close,,
    2024-03-04T11:00:00Z,7,open,Desk,P1
    2024-03-04T14:00:00Z,20,close,,
    2024-03-05T16:00:00Z,7,close,,

    """
  with_tool(() => {
    write_file("log.csv", log)
    expect run_command("late log.csv") == CommandResult {
      stdout: late_header + "20,P1,closed,60,300,0,Desk\n",
      stderr: events_read(log)
        + "ticket-paths: tickets left out, as they don't begin with open: 2\n",
    }
  })
}

test "it says so even if it lists no ticket, but not if it refuses the log" with scenarios {
  log = """
    time,ticket,event,team,priority
    2024-03-04T09:00:00Z,1,assign,Network,
    2024-03-04T09:00:00Z,1,open,Desk,P1
    2024-03-05T16:00:00Z,1,close,,

    """
  with_tool(() => {
    for command in ["late", "late --top 0"] {
      expect run_command(command, input: log) == CommandResult {
        stdout: late_header,
        stderr: events_read(log)
          + "ticket-paths: tickets left out, as they don't begin with open: 1\n",
      }
    }

    expect run_command("late", input: log + "2024-03-05T15:00:00Z,2,open,Desk,P1\n")
      == CommandResult {
        exit_code: 1,
        stderr: "ticket-paths: line 5: this event is earlier than the one before it\n",
      }
  })
}
