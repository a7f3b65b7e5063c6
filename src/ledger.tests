import ./deadlines { Limits }
import ./helpers { log_of, plain_request, summary_of }
import ./summary { Earlier }

// Each chunk is a list of events.
fn totals_of(chunks: [List<Str>]) -> Totals {
  request = Request { ..plain_request(), limits: Limits { minutes: [10, 20, 30, 40] } }
  var ledger = Ledger(request)
  follows = each(false, true)
  for events in chunks {
    earlier: Earlier = if follows { :highest(ledger.highest) } else { :unordered }
    joined = ledger.join([summary_of(log_of(events), request, earlier)])
    expect joined == 1
  }

  ledger.finish()
}

// Returns the minutes of the stays that each handoff began.
fn Totals.stays(self) -> List<(Text, Text, Int)> {
  var stays = List<(Text, Text, Int)>()
  @stay_minutes.for_each(
    (from, to, minutes) => stays.push((@team_names[from], @team_names[to], minutes))
  )
  stays.sorted()
}

test "a handoff during a wait gives the right minutes to each team, wherever the cut is" {
  events: List<Str> = [
    "00:00,1,open,Desk,P1",
    "00:04,1,assign,Desk,",
    "00:05,1,wait,,",
    "00:20,1,assign,Network,",
    "00:30,1,resume,,",
    "00:37,1,assign,Desk,",
    "00:38,1,close,,",
  ]
  cut = each(0..=7)
  totals = totals_of([events[..cut], events[cut..]])
  expect totals.stays() == [("", "Desk", 5), ("Desk", "Network", 7), ("Network", "Desk", 1)]
  expect totals.subtotals.waited == 25
  expect totals.latest.flat_map(share => share.tickets.map(late => (late.number, late.over)))
    == [(1, 3)]
}

test "an open ticket's clock runs to the log's last event" {
  totals = totals_of([["00:00,1,open,Desk,P1"], [], ["00:50,2,close,,"], []])
  expect totals.stays() == [("", "Desk", 50)]
  expect totals.subtotals.still_open == 1 and totals.left_out == 1
}

test "time can't go back across a cut, and lines are numbered across cuts" {
  expect totals_of([
    ["00:01,1,wait,,", "00:05,1,wait,,"],
    [],
    ["00:04,2,wait,,", "00:06,x,wait,,"],
  ]) fails BadLine { line: 3, problem: :out_of_order }
  expect totals_of([["00:01,1,wait,,"], ["00:01,2,wait,,", "00:06,x,wait,,"]]) fails BadLine {
    line: 3,
    problem: :ticket,
  }
}

test "a chunk that took a second open for a new ticket isn't joined, nor any after it" {
  summaries = [
    "00:01,5,wait,,", "00:02,6,open,Desk,P1", "00:03,5,open,Desk,P1", "00:04,7,open,Desk,P1",
  ].map(event => summary_of(log_of([event]), plain_request(), :highest(-1)))
  var ledger = Ledger(plain_request())
  expect ledger.join(summaries) == 2 and ledger.events == 2
}

test "every shelf is counted, when there are more than one share holds" {
  count = shelves_per_share + each(0, 1, shelves_per_share + 1)
  events = List.filled_by(count, k => "00:00,{k},open,Desk,P1")
  var chunks = List<List<Str>>()
  for event in events { chunks.push([event]) }
  chunks.push(["00:03,0,priority,,P2"])
  totals = totals_of(chunks)
  expect totals.subtotals.still_open == count and totals.stays() == [("", "Desk", 3 * count)]
}
