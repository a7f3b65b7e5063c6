// ticket-paths: finds the routes, loops and delays in a help desk's log. README.md has the details.
import cli
import cores
import io
import ./findings { Findings }
import ./ledger { Totals }
import ./options { Options }
import ./reading
import ./report
import ./scanner { BadLine }

const default_rows = 10

// Finds the routes, loops and delays in a help desk's log.
type Command =
  // print the commonest routes, costliest handoffs and latest tickets
  | report(log: cli.FileOrDash?, Options)

Command is cli.Cli

fn analyze(log: Path?, options: Options, late_count: Size) -> Totals {
  if options.threads is some(threads) { cores.at_most(threads) }
  calendar = options.calendar()
  reading.read_log(log, options.chunk_bytes, calendar)
    .finish(calendar, options.limits.limits, late_count)
}

fn run(command: Command) {
  match command {
    :report(log, options) => {
      rows = options.top else default_rows
      text = report.text(Findings.of(analyze(log?.path(), options, rows), rows))
      io.with_stdout(add => add(text))
    }
  }
}

fn main() -> u8 {
  command = cli.read<Command>("ticket-paths") catch e { return cli.report(e) }
  run(command) catch failure {
    return match failure {
      BadLine(bad) => io.report(1, "ticket-paths: line {bad.line}: {bad.problem.message}")
      io.Error(e) => io.report(2, "ticket-paths: {e}")
    }
  }

  0
}
