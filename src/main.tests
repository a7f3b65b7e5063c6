// These tests run the real main on a simulated machine. The helpers at the top also serve the tests
// in end_to_end/, which has a file for each subject.
import server/scenarios { CommandResult, run_command, start_command, write_file }

pub const example: [u8] = embed "../example.csv"

pub const late_header = "ticket,priority,status,over_minutes,worked_minutes,waited_minutes,route\n"

// Five tickets, and one more that doesn't begin with `open`.
pub const five_and_one_left_out = """
  time,ticket,event,team,priority
  2024-03-01T09:00:00Z,9,assign,Telephony,
  2024-03-01T09:00:00Z,10,open,Network,P1
  2024-03-04T09:00:00Z,11,open,Desk,P1
  2024-03-04T09:10:00Z,12,open,Network,P2
  2024-03-04T10:00:00Z,13,open,Desk,P1
  2024-03-04T11:00:00Z,14,open,Network,P1
  2024-03-04T12:00:00Z,13,assign,Network,
  2024-03-04T13:00:00Z,13,assign,Desk,
  2024-03-06T17:00:00Z,11,close,,

  """

// Runs a scene on a machine that has example.csv in the file `log`.
pub fn with_tool(scene: fn()) {
  scenarios.run(main, autostart: false, files: [("log", example)], scene)
}

// The line that `late` first writes to standard error, for a log of several events.
pub fn events_read(log: [u8]) -> Text {
  times = log.utf8_lossy().lines().filter(line => line[0].is_digit()).map(line => Text(line[..20]))
  "ticket-paths: {times.size} events, from {times[0]} to {times[times.size - 1]}\n"
}

pub fn late_list(rows: [Str]) -> Text { late_header + rows.join("\n") + "\n" }

// These numbers were worked out by hand.
const example_report = """
  15 events, from 2024-03-01T09:00:00Z to 2024-03-05T15:00:00Z

  Tickets
    opened               3
    still open           0   0.0%
    came back to a team  1  33.3%
    late                 1  33.3%

  Where the working time went
      time   share  stays  average  with
    11h45m   28.3%      4    2h56m  Network
     3h00m    7.2%      1    3h00m  Servers
     1h50m    4.4%      3    0h37m  Desk
    25h00m   60.1%                  (the customer)
    41h35m  100.0%                  (total)

  Commonest routes
    tickets  share    late  average  route
          2  66.7%    0.0%    2h25m  Desk > Network
          1  33.3%  100.0%   11h45m  Desk > Network > Servers > Network

  Commonest routes with a loop
    tickets  share    late  average  route
          1  33.3%  100.0%   11h45m  Desk > Network > Servers > Network

  Costliest handoffs
     time  handoffs  returns  average  handoff
    9h00m         3     0.0%    3h00m  Desk > Network
    3h00m         1     0.0%    3h00m  Network > Servers
    2h45m         1   100.0%    2h45m  Servers > Network

  Tickets that missed their deadlines by most
    ticket  priority  status   over  worked  waited  route
       101        P2  closed  3h45m  11h45m   5h00m  Desk > Network > Servers > Network

  """

test "the example's report, from a file or a pipe, whatever the size of a chunk" with scenarios {
  with_tool(() => {
    for size in [1, 31, 32, 33, 70, 200, 4096, Int.max_value()] {
      expect run_command("report log --chunk-bytes {size}")
        == CommandResult { stdout: example_report }
      expect run_command("report - --chunk-bytes {size}", input: example)
        == CommandResult { stdout: example_report }
    }
  })
}

test "CR LF, a byte-order mark and a missing last newline change nothing" with scenarios {
  with_tool(() => {
    write_file("windows", concat(["\u{feff}", example.trim_end().replace("\n", "\r\n")]))
    for size in [1, 100, 4096] {
      expect run_command("report windows --chunk-bytes {size}")
        == CommandResult { stdout: example_report }
    }
  })
}

test "nor do a blank line, a second header and zeros before a ticket's number" with scenarios {
  header = "time,ticket,event,team,priority\r\n"
  log = "\u{feff}{header}2024-03-04T09:00:00Z,007,open,Desk,P1\r\n\r\n"
    + "{header}2024-03-04T14:00:00Z,7,close,,"
  with_tool(() => {
    expect run_command("late -", input: log) == CommandResult {
      stdout: late_list(["7,P1,closed,60,300,0,Desk"]),
      stderr: "ticket-paths: 2 events, from 2024-03-04T09:00:00Z to 2024-03-04T14:00:00Z\n",
    }
  })
}

test "the first bad line is named, whatever the size of a chunk, and nothing is reported"
    with scenarios {
  with_tool(() => {
    damaged = example.replace("03-04T11", "03-04T09").replace("102,close", "102,shut")
    write_file("damaged", damaged)
    stderr = "ticket-paths: line 10: this event is earlier than the one before it\n"
    for size in [1, 100, 4096] {
      expect run_command("report damaged --chunk-bytes {size}")
        == CommandResult { exit_code: 1, stderr }
      expect run_command("report --chunk-bytes {size}", input: damaged)
        == CommandResult { exit_code: 1, stderr }
    }
  })
}

test "ties are ranked by time, then by name or number" with scenarios {
  log = """
    time,ticket,event,team,priority
    2024-03-04T09:00:00Z,10,open,Apps,P1
    2024-03-04T09:00:00Z,9,open,Desk,P1
    2024-03-04T09:00:00Z,11,open,Storage,P4
    2024-03-04T10:00:00Z,9,assign,Network,
    2024-03-04T10:00:00Z,10,assign,Network,
    2024-03-04T14:00:00Z,10,close,,
    2024-03-04T14:00:00Z,9,close,,
    2024-03-04T14:00:00Z,11,close,,

    """
  stdout = """
    8 events, from 2024-03-04T09:00:00Z to 2024-03-04T14:00:00Z

    Tickets
      opened               3
      still open           0   0.0%
      came back to a team  0   0.0%
      late                 2  66.7%

    Where the working time went
        time   share  stays  average  with
       8h00m   53.3%      2    4h00m  Network
       5h00m   33.3%      1    5h00m  Storage
       1h00m    6.7%      1    1h00m  Apps
       1h00m    6.7%      1    1h00m  Desk
       0h00m    0.0%                  (the customer)
      15h00m  100.0%                  (total)

    Commonest routes
      tickets  share  late  average  route
            1  33.3%  0.0%    5h00m  Storage

    Costliest handoffs
       time  handoffs  returns  average  handoff
      4h00m         1     0.0%    4h00m  Apps > Network

    Tickets that missed their deadlines by most
      ticket  priority  status   over  worked  waited  route
           9        P1  closed  1h00m   5h00m   0h00m  Desk > Network

    """
  with_tool(() => {
    write_file("log.csv", log)
    expect run_command("report log.csv --top 1") == CommandResult { stdout }
  })
}

test "shares of 90.55%, 6.25%, 3.05% and 0.15% all round up" with scenarios {
  log = """
    time,ticket,event,team,priority
    2024-03-04T00:00:00Z,1,open,Desk,P4
    2024-03-04T01:01:00Z,1,assign,Network,
    2024-03-04T03:06:00Z,1,assign,Servers,
    2024-03-05T09:17:00Z,1,wait,,
    2024-03-05T09:20:00Z,1,close,,

    """
  stdout = """
    5 events, from 2024-03-04T00:00:00Z to 2024-03-05T09:20:00Z

    Tickets
      opened               1
      still open           0  0.0%
      came back to a team  0  0.0%
      late                 0  0.0%

    Where the working time went
        time   share  stays  average  with
      30h11m   90.6%      1   30h11m  Servers
       2h05m    6.3%      1    2h05m  Network
       1h01m    3.1%      1    1h01m  Desk
       0h03m    0.2%                  (the customer)
      33h20m  100.0%                  (total)

    Commonest routes
      tickets   share  late  average  route
            1  100.0%  0.0%   33h17m  Desk > Network > Servers

    Costliest handoffs
        time  handoffs  returns  average  handoff
      30h11m         1     0.0%   30h11m  Network > Servers
       2h05m         1     0.0%    2h05m  Desk > Network

    """
  with_tool(() => {
    expect run_command("report --hours 00:00-24:00", input: log) == CommandResult { stdout }
  })
}

test "an empty log, a missing one and a bad option" with scenarios {
  with_tool(() => {
    for contents in ["", "time,ticket,event,team,priority\n"] {
      write_file("empty", contents)
      expect run_command("report empty") == CommandResult { stdout: "The log has no events.\n" }
    }

    expect run_command("report x")
      == CommandResult { exit_code: 2, stderr: "ticket-paths: \"x\": no such file or folder\n" }
    expect run_command("report log --hours 17:00-09:00").exit_code == 2
  })
}

test "a reader that goes away ends the tool with 141" with scenarios {
  with_tool(() => {
    process = start_command("report log")
    process.close_output()
    expect process.wait_for_exit(1m) == 141
  })
}
