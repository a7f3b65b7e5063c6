// Takes the chunks' summaries in the log's order, and has every shard join its part of them.
import parallel
import ./calendar { Calendar, Second }
import ./census { Census, Latest, Question }
import ./pairs { PairSums }
import ./scanner { BadLine, Outline }
import ./shard { Shard }
import ./summary { Summary, shard_count }
import ./tallies { Sheet }
import ./teams { Teams }

// `period` has the times of the first event and the last.
pub type Ledger {
  shards: List<Shard>,
  lines: Int = 0,
  events: Int = 0,
  period: (Second, Second)? = none,
}

// A whole log, added up. A Team is a position in `team_names`. The last two lists have an item for
// each share of the tickets.
pub data Totals {
  events: Int,
  period: (Second, Second)?,
  team_names: List<Text>,
  bin_count: Size,
  left_out: Int = 0,
  still_open: Int = 0,
  waited: Int = 0,
  stay_minutes: PairSums = PairSums(),
  sheets: List<Sheet> = [],
  latest: List<Latest> = [],
}

pub fn Ledger.new() -> Ledger { Ledger { shards: List.filled_by(shard_count, _ => Shard()) } }

// Joins the next chunks. It fails with the first bad line, numbered from the start of the log.
pub fn Ledger.join(edit self, summaries: [Summary]) {
  for summary in summaries { @accept(summary.outline) }
  @shards.parallel_each((k, edit shard) => {
    for summary in summaries { shard.join(summary.parts[k]) }
  })
}

// Checks that a chunk follows on from the one before.
fn Ledger.accept(edit self, outline: Outline) {
  if outline.first is some((line, first)) {
    (start, last) = @period else (first, first)
    if first < last { fail BadLine { line: @lines + line, problem: :out_of_order } }
    @period = (start, outline.last)
  }

  if outline.bad_line is some(bad) { fail BadLine { ..bad, line: @lines + bad.line } }

  @lines += outline.lines
  @events += outline.events
}

// Ends the log at its last event, and counts the tickets.
pub fn Ledger.finish(take self, calendar: Calendar, question: Question) -> Totals {
  end = calendar.working_minute(if @period is some((_, last)) { last } else { 0 })
  bin_count = if question.counts_routes {
    tallies.bins_for(@shards.sum(shard => shard.size()))
  } else {
    1
  }

  var totals = Totals { events: @events, period: @period, team_names: Teams.names(), bin_count }
  for shard in @shards {
    totals.left_out += shard.left_out
    totals.stay_minutes.absorb(shard.stay_minutes)
  }

  outcomes = parallel.map_parts(
    edit @shards,
    List.filled_by(shard_count + 1, k => k),
    (_, edit own) => {
      shard = replace(edit own[0], Shard())
      var census = Census(question, end, shard.size(), bin_count)
      shard.count_into(edit census)
      census.finish()
    },
  )

  for outcome in take outcomes {
    totals.still_open += outcome.still_open
    totals.waited += outcome.waited
    totals.stay_minutes.absorb(outcome.stay_minutes)
    totals.sheets.push(take outcome.sheet)
    totals.latest.push(take outcome.latest)
  }

  totals
}
