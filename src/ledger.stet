// Takes the chunks' summaries in the log's order, and has every shard join its part of them.
import parallel
import ./calendar { Calendar, Second }
import ./deadlines { Limits, is_later }
import ./routes { Route }
import ./scanner { BadLine, Outline }
import ./shard { Outcome, Shard }
import ./summary { Summary, shard_count }
import ./teams { Teams }

// `period` has the times of the first event and the last.
pub type Ledger {
  shards: List<Shard>,
  lines: Int = 0,
  events: Int = 0,
  period: (Second, Second)? = none,
}

// A whole log, added up. A Team is a position in `team_names`, and `outcome.worst` is sorted.
pub data Totals { events: Int, period: (Second, Second)?, team_names: List<Text>, outcome: Outcome }

pub fn Totals.names(self, route: Route) -> List<Text> {
  @outcome.routes.teams(route).map(team => @team_names[team])
}

pub fn Ledger.new() -> Ledger { Ledger { shards: List.filled_by(shard_count, _ => Shard()) } }

// Joins the next chunks. It fails with the first bad line, numbered from the start of the log.
pub fn Ledger.join(edit self, summaries: [Summary]) {
  for summary in summaries { @accept(summary.outline) }
  @shards.parallel_each((k, edit shard) => {
    for summary in summaries { shard.join(summary.parts[k]) }
  })
}

// Checks that a chunk follows on from the one before.
fn Ledger.accept(edit self, outline: Outline) {
  if outline.first is some((line, first)) {
    (start, last) = @period else (first, first)
    if first < last { fail BadLine { line: @lines + line, problem: :out_of_order } }
    @period = (start, outline.last)
  }

  if outline.bad_line is some(bad) { fail BadLine { ..bad, line: @lines + bad.line } }

  @lines += outline.lines
  @events += outline.events
}

// Ends the log at its last event, and keeps the `worst_count` tickets that were latest.
pub fn Ledger.finish(take self, calendar: Calendar, limits: Limits, worst_count: Size) -> Totals {
  end = calendar.working_minute(if @period is some((_, last)) { last } else { 0 })
  outcomes = parallel.map_parts(
    edit @shards,
    List.filled_by(shard_count + 1, k => k),
    (_, edit own) => {
      replace(edit own[0], Shard()).settle(end, limits, worst_count)
    },
  )

  var outcome = merge(outcomes)
  parallel.sort_with(edit outcome.worst, is_later)
  outcome.worst.truncate(worst_count)
  Totals { events: @events, period: @period, team_names: Teams.names(), outcome }
}

// Merges the outcomes in pairs, so that all but the last rounds use every core.
fn merge(take outcomes: List<Outcome>) -> Outcome {
  while outcomes.size > 1 {
    later = outcomes.split_off(outcomes.size.ceil_div(2))
    outcomes[..later.size].parallel_each((k, edit outcome) => outcome.absorb(later[k]))
  }

  outcomes.remove(0)
}
