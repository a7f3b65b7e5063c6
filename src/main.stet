// ticket-paths: finds the routes, loops and delays in a help desk's log. README.md has the details.
import cli
import cores
import io
import system
import unix { Stderr }
import ./findings { Findings }
import ./ledger { Totals }
import ./lines
import ./listing
import ./options { Options }
import ./reading
import ./report
import ./sample
import ./scanner { BadLine }
import ./teams { UnknownTeam }

const default_rows = 10

// Finds the routes, loops and delays in a help desk's log.
type Command =
  // print the commonest routes, costliest handoffs and latest tickets
  | report(log: cli.FileOrDash?, Options)
  // list every ticket that missed its deadline, as CSV
  | late(log: cli.FileOrDash?, Options)
  // print a made-up log
  | sample(sample.Plan)

Command is cli.Cli

fn analyze(log: Path?, options: Options, late_count: Size, wants_tables: Bool) -> Totals {
  if options.threads is some(threads) { cores.at_most(threads) }
  cores.use_huge_pages()
  reading.read_log(log, options.request(late_count, wants_tables), options.sizes()).finish()
}

fn print_report(log: Path?, options: Options) {
  rows = options.top else default_rows
  found = Findings.of(analyze(log, options, rows, wants_tables: true), rows)
  io.with_stdout(add => add(report.text(found, options.choice())))
}

fn list_late_tickets(log: Path?, options: Options) {
  // Before it prints anything, it has said which events it read.
  claim before Stdout.write(_) {
    any analyze(_, _, _, _) returned totals {
      any Stderr.write(line) returned _ {
        if totals.extent is some((first, last)) {
          line
            == "ticket-paths: {totals.events.with_noun("event")}, from {lines.format_time(first)} to {lines.format_time(last)}\n".bytes
        } else {
          line == "ticket-paths: the log has no events\n".bytes
        }
      }
    }
  }

  // Before it prints anything, it has said how many tickets it left out, if it left any.
  claim before Stdout.write(_) {
    any analyze(_, _, _, _) returned totals {
      totals.left_out == 0
        or any Stderr.write(line) returned _ {
          line
            == "ticket-paths: tickets left out, as they don't begin with open: {totals.left_out.with_commas()}\n".bytes
        }
    }
  }

  rows = options.top else system.no_limit
  totals = analyze(log, options, rows, wants_tables: false)
  preface = write_preface(totals)
  io.with_stdout(add => {
    add(listing.header)
    listing.print(totals.latest, totals.team_names, rows)
  })

  if preface is :failed(reason) { fail io.Error { path: "standard error", reason } }
}

// Writes the lines that come before the late list, and returns the first failure if there's one.
// `io.print_error` wouldn't tell if a line was lost.
fn write_preface(totals: Totals) -> Stderr.write {
  said = if totals.extent is some((first, last)) {
    Stderr.write("ticket-paths: {report.events_line(totals.events, first, last)}")
  } else {
    Stderr.write("ticket-paths: the log has no events\n")
  }

  if totals.left_out == 0 { return said }

  count = totals.left_out.with_commas()
  warned = Stderr.write("ticket-paths: tickets left out, as they don't begin with open: {count}\n")
  if said is :done { warned } else { said }
}

fn print_sample(plan: sample.Plan) { io.with_stdout(add => sample.write(plan, add)) }

fn run(command: Command) {
  // All that `late` prints comes from `list_late_tickets`, and so is covered by its claims.
  claim never uses Stdout except [print_report, list_late_tickets, print_sample]
  claim if command is :late(_, _) { print_report never called and print_sample never called }

  // If a line for standard error is lost, the run doesn't pass for a good one.
  claim if succeeds {
    every Stderr.write(_) returned outcome { outcome is :done }
  }

  match command {
    :report(log, options) => print_report(log?.path(), options)
    :late(log, options) => list_late_tickets(log?.path(), options)
    :sample(plan) => print_sample(plan)
  }
}

fn main() -> u8 {
  command = cli.read<Command>("ticket-paths", reject_repeats: true) catch e { return cli.report(e) }
  run(command) catch failure {
    return match failure {
      BadLine(bad) => io.report(1, "ticket-paths: line {bad.line}: {bad.problem.message}")
      UnknownTeam(team) =>
        io.report(2, "ticket-paths: no line of the log names the team {team.name}")
      io.Error(e) => io.report(2, "ticket-paths: {e}")
    }
  }

  0
}
