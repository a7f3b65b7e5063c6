// Options that are refused, as they would mislead.
import server/scenarios { CommandResult, run_command, write_file }
import ../main { example, late_list, with_tool }

const late_in_new_york = """
  time,ticket,event,team,priority
  2024-07-01T13:00:00Z,1,open,Desk,P1
  2024-07-01T17:30:00Z,1,close,,

  """

// A good value for each option of each command.
const good_values: Map<Text, Text> = Map.of_pairs([
  ("--hours", "09:00-12:00"),
  ("--days", "sat"),
  ("--holiday", "2024-03-04"),
  ("--zone", "UTC"),
  ("--limits", "1h,2h,3h,4h"),
  ("--from", "2024-03-01"),
  ("--to", "2024-03-31"),
  ("--priority", "P1"),
  ("--team", "Desk"),
  ("--supplier", "Servers"),
  ("--top", "10"),
  ("--threads", "1"),
  ("--chunk-bytes", "100"),
  ("--tickets", "5"),
  ("--years", "5"),
  ("--seed", "1"),
])

test "a second --hours is refused, and doesn't replace the first" with scenarios {
  with_tool(() => {
    write_file("log.csv", late_in_new_york)
    expect run_command("late log.csv --hours 09:00-12:00 --hours 13:00-17:00") == CommandResult {
      exit_code: 2,
      stderr: "ticket-paths: --hours was given twice (see --help)\n",
    }
  })
}

test "every option in a command's help is refused a second time, but for the four lists"
    with scenarios {
  command = each("report", "late", "sample")
  with_tool(() => {
    help = run_command("{command} --help").stdout
    options = help.lines().filter_map(line => line.words().first()).filter(w => w.starts_with("--"))
    expect not options.is_empty()
    for option in options {
      value = good_values.get(option) else panic("add a good value for {option}")
      once = run_command("{command} {option} {value}", input: example)
      expect once.exit_code == 0
      expected = if option is "--holiday" | "--priority" | "--team" | "--supplier" {
        once
      } else {
        CommandResult {
          exit_code: 2,
          stderr: "ticket-paths: {option} was given twice (see --help)\n",
        }
      }

      for again in ["{option} {value}", "{option}={value}"] {
        expect run_command("{command} {option} {value} {again}", input: example) == expected
      }
    }
  })
}

test "a zone's name that would hide late tickets is refused, and a place is asked for"
    with scenarios {
  stderr = "ticket-paths: --zone: that name is easily misread, so give a place, such as America/New_York, or UTC (see --help)\n"
  with_tool(() => {
    write_file("log.csv", late_in_new_york)
    for command in ["late log.csv --zone EST", "report log.csv --zone Etc/GMT+1"] {
      expect run_command(command) == CommandResult { exit_code: 2, stderr }
    }

    // Neither of these is in the database.
    expect run_command("late log.csv --zone GMT+1") == CommandResult { exit_code: 2, stderr }
    expect run_command("late log.csv --zone Mars/Olympus").stderr
      == "ticket-paths: --zone: isn't a known time zone (see --help)\n"

    expect run_command("late log.csv --zone America/New_York").stdout
      == late_list(["1,P1,closed,30,270,0,Desk"])
  })
}
