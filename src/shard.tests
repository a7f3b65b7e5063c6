import ./helpers { log_of, plain_request, summary_of }
import ./request { Request }

test "a ticket's handoffs are all kept, wherever it leaves its shelf" {
  events: List<Str> = [
    "00:00,1,open,Desk,P1",
    "00:04,1,assign,Desk,",
    "00:05,1,wait,,",
    "00:20,1,assign,Network,",
    "00:30,1,resume,,",
    "00:37,1,open,Desk,P2",
    "00:38,1,close,,",
  ]
  cut = each(0..events.size)
  var archive = Archive(), shard = Shard(keeps_timesheet: true)
  request = Request { ..plain_request(), suppliers: ["Network"] }
  archive.add(summary_of(log_of(events[..cut]), request, :highest(-1)).shelves)
  for part in summary_of(log_of(events[cut..]), request).rounds.flatten() {
    shard.join(part, archive)
  }

  expect shard.notes == [Note { position: 0, worked: 5 }, Note { position: 0, worked: 12 }]
}
