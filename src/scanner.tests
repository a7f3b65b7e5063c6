import ./helpers { always_open, log_of }

fn scanned(text: [u8]) -> Scanner {
  var scanner = Scanner()
  scanner.scan(text, always_open())
  scanner
}

test "a ticket's events go to one shard, in order, and each action is listed once" {
  scanner =
    scanned(lines.header + "\n" + log_of(["00:01,7,wait,,", "00:02,7,resume,,", "00:05,7,wait,,"]))
  expect scanner.shards[shard_of(7)].map(event => (event.at, event.action))
    == [(1, 0), (2, 1), (5, 0)]
  expect scanner.outline.actions.map(action => action.kind) == [:wait, :resume]
  expect scanner.outline
    is Outline { lines: 4, events: 3, first: some((2, 60)), last: 300, bad_line: none, .. }
}

test "it stops at the first bad line" {
  scanner =
    scanned(log_of(["00:02,1,wait,,", "00:02,2,wait,,", "00:01,3,wait,,", "00:03,x,wait,,"]))
  expect scanner.outline.bad_line == BadLine { line: 3, problem: :out_of_order }
  expect scanner.outline.events == 2
}

test "tickets with regular numbers are spread over the shards" {
  stride = each(1, 64, 1000, 1 << 32)
  var sizes = [0; shard_count]
  for n in 0..6400 { sizes[shard_of(n * stride)] += 1 }
  expect sizes.all(size => 50 <= size <= 150)
}
