// Takes the chunks' summaries in the log's order, and has every shard join its part of them.
import parallel
import ./archive { Archive, Shelf }
import ./calendar { Second }
import ./census { Census, Latest, Outcome, Question, Subtotals }
import ./clock { Minute }
import ./pairs { PairSums }
import ./request { Request }
import ./scanner { BadLine, Outline }
import ./shard { Shard }
import ./summary { Part, Summary, shard_count }
import ./tallies { Sheet }
import ./teams { Handoff, Teams }

// A thread counts this many shelves at a time.
const shelves_per_share = 64

// The times of a log's first event and its last.
pub type Extent = (Second, Second)

// No ticket so far is above `highest`.
pub type Ledger {
  request: Request,
  shards: List<Shard>,
  archive: Archive = Archive(),
  stay_minutes: PairSums = PairSums(),
  pub readonly highest: Int = -1,
  lines: Int = 0,
  events: Int = 0,
  extent: Extent? = none,
}

// A whole log, added up. A Team is a position in `team_names`. The last two lists have an item for
// each share of the tickets.
pub data Totals {
  events: Int,
  extent: Extent?,
  team_names: List<Text>,
  bin_count: Size,
  left_out: Int = 0,
  subtotals: Subtotals = Subtotals {},
  stay_minutes: PairSums = PairSums(),
  sheets: List<Sheet> = [],
  latest: List<Latest> = [],
}

pub fn Ledger.new(request: Request) -> Ledger {
  keeps_timesheet = request.keeping().keeps_timesheet
  Ledger { request, shards: List.filled_by(shard_count, _ => Shard(keeps_timesheet)) }
}

// Joins the next chunks, and returns how many. It stops at one that may have taken an old ticket
// for a new one. It fails with the first bad line, numbered from the start of the log.
pub fn Ledger.join(edit self, take summaries: List<Summary>) -> Size {
  spec given = old summaries
  claim if succeeds {
    result <= given.size and @highest == highest_after(old @highest, given[..result])
  }

  // No ticket on a joined chunk's shelves has the number of an event in an earlier chunk.
  claim if succeeds {
    every k in 0..result {
      every shelf in given[k].shelves {
        every ticket in shelf.tickets { ticket.number > highest_after(old @highest, given[..k]) }
      }
    }
  }

  // It stops only where that wouldn't be so.
  claim if succeeds and result < given.size {
    any shelf in given[result].shelves { shelf.tickets[0].number <= @highest }
  }

  claim if succeeds {
    every pair: Handoff {
      @stay_minutes.of(pair)
        == (old @stay_minutes).of(pair)
          + given[..result].sum(summary => summary.stay_minutes.of(pair))
    }
  }

  claim if succeeds {
    every summary in given[..result] { summary.outline.bad_line is none }
  }

  var rounds = List<List<Part>>(), joined = 0
  for k, summary in take summaries {
    invariant joined == k and @highest == highest_after(old @highest, given[..k])

    if summary.shelves.first() is some(shelf) and shelf.lowest <= @highest { break }

    @accept(summary.outline)
    @highest = max(@highest, summary.highest)
    @stay_minutes.absorb(summary.stay_minutes)
    @archive.add(take summary.shelves)
    rounds.append(take summary.rounds)
    joined += 1
  }

  // A shelved ticket has no pieces from before it was shelved, so it's no harm that the shards can
  // see the shelves of later chunks.
  archive = @archive
  @shards.parallel_each((own, edit shard) => {
    for parts in rounds { shard.join(parts[own], archive) }
  })

  for edit shard in @shards { shard.withdraw_from(edit @archive) }
  joined
}

spec fn highest_after(before: Int, summaries: [Summary]) -> Int {
  claim result >= before and every summary in summaries { summary.highest <= result }

  last = summaries.last() else return before
  max(highest_after(before, summaries[..summaries.size - 1]), last.highest)
}

// Checks that some lines follow on from those before, and counts them.
pub fn Ledger.accept(edit self, outline: Outline) {
  spec goes_back =
    outline.first is some((_, first)) and old @extent is some((_, last)) and first < last
  claim fails == (goes_back or outline.bad_line is not none)

  if outline.first is some((line, first)) {
    (start, last) = @extent else (first, first)
    if first < last { fail BadLine { line: @lines + line, problem: :out_of_order } }
    @extent = (start, outline.last)
  }

  if outline.bad_line is some(bad) { fail BadLine { ..bad, line: @lines + bad.line } }

  @lines += outline.lines
  @events += outline.events
}

// Ends the log at its last event, and counts the tickets. It fails if the request names a team that
// the log doesn't.
pub fn Ledger.finish(take self) -> Totals {
  team_names = Teams.names()
  question = @request.question(team_names)
  end = @request.calendar.working_minute(if @extent is some((_, last)) { last } else { 0 })
  bin_count = if question.wants_tables { tallies.bins_for(@ticket_count()) } else { 1 }
  var totals = Totals {
    events: @events,
    extent: @extent,
    team_names,
    bin_count,
    left_out: @shards.sum(shard => shard.left_out),
    // What's been credited so far is of all the tickets. The census credits chosen ones afresh.
    stay_minutes: if question.sieve is none { @take_credits() } else { PairSums() },
  }

  outcomes = count_shares(@into_shares(), question, end, bin_count)
  for outcome in take outcomes { totals.add(outcome) }
  totals
}

// A ticket that a shard has taken off its shelf is counted twice, which is near enough for sizing.
fn Ledger.ticket_count(self) -> Size {
  @shards.sum(shard => shard.size()) + @archive.shelves.sum(shelf => shelf.size())
}

// Returns the minutes that the chunks and the shards have credited.
fn Ledger.take_credits(edit self) -> PairSums {
  var credits = replace(edit @stay_minutes, PairSums())
  for shard in @shards { credits.absorb(shard.stay_minutes) }
  credits
}

fn Totals.add(edit self, take outcome: Outcome) {
  @subtotals.add(outcome.subtotals)
  for pair, minutes in outcome.stay_minutes { @stay_minutes.add(pair, minutes) }
  @stay_minutes.absorb(outcome.kept_minutes)
  @sheets.push(take outcome.sheet)
  @latest.push(take outcome.latest)
}

// The tickets that one thread counts at a time.
type Share = shard(Shard) | shelves(List<Shelf>)

fn Ledger.into_shares(take self) -> List<Share> {
  var shares = List<Share>(), shelves = @archive.into_shelves()
  for shard in take @shards { shares.push(:shard(shard)) }
  while not shelves.is_empty() {
    shares.push(:shelves(shelves.split_off(max(shelves.size - shelves_per_share, 0))))
  }

  shares
}

// Each share is dropped as soon as it's counted, so that its memory can hold the outcomes.
fn count_shares(
  take shares: List<Share>,
  question: Question,
  end: Minute,
  bin_count: Size,
) -> List<Outcome> {
  parallel.map_parts(
    edit shares,
    List.filled_by(shares.size + 1, k => k),
    (_, edit own) => replace(edit own[0], :shelves([])).count(question, end, bin_count),
  )
}

fn Share.count(self, question: Question, end: Minute, bin_count: Size) -> Outcome {
  match self {
    :shard(shard) => {
      var census = Census(question, end, shard.size(), bin_count)
      shard.count_into(edit census)
      census.finish()
    }
    :shelves(shelves) => {
      var census = Census(question, end, shelves.sum(shelf => shelf.size()), bin_count)
      for shelf in shelves { shelf.count_into(edit census) }
      census.finish()
    }
  }
}
