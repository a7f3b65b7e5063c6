// ticket-paths: finds the routes, loops and delays in a help desk's log. README.md has the details.
import cli
import cores
import io
import system
import unix { Stderr }
import ./findings { Findings }
import ./ledger { Totals }
import ./lines
import ./listing
import ./options { Options }
import ./reading
import ./report
import ./sample
import ./scanner { BadLine }
import ./teams { UnknownTeam }

const default_rows = 10

// Finds the routes, loops and delays in a help desk's log.
type Command =
  // print the commonest routes, costliest handoffs and latest tickets
  | report(log: cli.FileOrDash?, Options)
  // list every ticket that missed its deadline, as CSV
  | late(log: cli.FileOrDash?, Options)
  // print a made-up log
  | sample(sample.Plan)

Command is cli.Cli

fn analyze(log: Path?, options: Options, late_count: Size, wants_tables: Bool) -> Totals {
  if options.threads is some(threads) { cores.at_most(threads) }
  cores.use_huge_pages()
  reading.read_log(log, options.request(late_count, wants_tables), options.sizes()).finish()
}

// This and the next don't use `io.print_error`, which wouldn't tell if a line was lost.
fn say_what_was_read(totals: Totals) -> Stderr.write {
  (first, last) = totals.extent else return Stderr.write("ticket-paths: the log has no events\n")
  Stderr.write("ticket-paths: {report.events_line(totals.events, first, last)}")
}

fn warn_of_left_out(count: Int) -> Stderr.write {
  if count == 0 { return :done }

  Stderr.write(
    "ticket-paths: tickets left out, as they don't begin with open: {count.with_commas()}\n"
  )
}

fn run(command: Command) {
  // Before `late` prints anything, it has said which events it read.
  claim before Stdout.write(_) {
    command is not :late(_, _) or any analyze(_, _, _, _) returned totals {
      any Stderr.write(line) returned _ {
        if totals.extent is some((first, last)) {
          line
            == "ticket-paths: {totals.events.with_noun("event")}, from {lines.format_time(first)} to {lines.format_time(last)}\n".bytes
        } else {
          line == "ticket-paths: the log has no events\n".bytes
        }
      }
    }
  }

  // Before `late` prints anything, it has said how many tickets it left out, if it left any.
  claim before Stdout.write(_) {
    command is not :late(_, _) or any analyze(_, _, _, _) returned totals {
      totals.left_out == 0
        or any Stderr.write(line) returned _ {
          line
            == "ticket-paths: tickets left out, as they don't begin with open: {totals.left_out.with_commas()}\n".bytes
        }
    }
  }

  // If either line is lost, the run doesn't pass for a good one.
  claim if succeeds {
    every Stderr.write(_) returned outcome { outcome is :done }
  }

  match command {
    :report(log, options) => {
      rows = options.top else default_rows
      found = Findings.of(analyze(log?.path(), options, rows, wants_tables: true), rows)
      io.with_stdout(add => add(report.text(found, options.choice())))
    }
    :sample(plan) => io.with_stdout(add => sample.write(plan, add))
    :late(log, options) => {
      rows = options.top else system.no_limit
      totals = analyze(log?.path(), options, rows, wants_tables: false)
      said = say_what_was_read(totals)
      warned = warn_of_left_out(totals.left_out)
      io.with_stdout(add => {
        add(listing.header)
        listing.print(totals.latest, totals.team_names, rows)
      })

      if (said, warned) is (:failed(reason), _) | (_, :failed(reason)) {
        fail io.Error { path: "standard error", reason }
      }
    }
  }
}

fn main() -> u8 {
  command = cli.read<Command>("ticket-paths", reject_repeats: true) catch e { return cli.report(e) }
  run(command) catch failure {
    return match failure {
      BadLine(bad) => io.report(1, "ticket-paths: line {bad.line}: {bad.problem.message}")
      UnknownTeam(team) =>
        io.report(2, "ticket-paths: no line of the log names the team {team.name}")
      io.Error(e) => io.report(2, "ticket-paths: {e}")
    }
  }

  0
}
