import ./helpers { always_open, log_of, summary_of }

test "a ticket's handoffs are all kept, wherever it leaves its shelf" {
  events: List<Str> = [
    "00:00,1,open,Desk,P1",
    "00:04,1,assign,Desk,",
    "00:05,1,wait,,",
    "00:20,1,assign,Network,",
    "00:30,1,resume,,",
    "00:37,1,open,Desk,P2",
    "00:38,1,close,,",
  ]
  cut = each(0..events.size)
  var archive = Archive(), shard = Shard(keeps_timesheet: true)
  setup = summary.Setup { keeps_timesheet: true }
  archive.add(summary_of(log_of(events[..cut]), always_open(), :highest(-1), setup).shelves)
  for part in summary_of(log_of(events[cut..]), always_open()).rounds.flatten() {
    shard.join(part, archive)
  }

  expect shard.notes == [Note { position: 0, worked: 5 }, Note { position: 0, worked: 12 }]
}
